// Starring a note, and the warnings about those that are starred.
import icons { Icon }
import ../../src/notes { ListedNote }
import ../../src/stars { StarredNote }
import ./as_on { same_date }

// It shows the value that's being saved until the server replies. If that refuses, it goes back.
pub view StarButton(id: Text, title: Str, is_starred: Bool) {
  live is_on = Server.stars.set.pending_for(id)?.is_starred else is_starred

  <button
    class="ghost icon star"
    aria-label="Star {title}"
    aria-pressed={@is_on}
    data-tip="Star this note, to be warned if it isn't safe"
    on.click={Server.stars.set(id, not @is_on)}
  >
    <Icon name={icons.star}/>
  </button>
}

pub view UnsafeStars(notes: [ListedNote]) {
  live shaky = notes.filter(note => note.verdict is not :current)

  if @shaky.is_empty() { return }
  <div class="alert danger">
    <div>
      <strong>
        "Don't rely on {if @shaky.size == 1 { "this starred note" } else { "these starred notes" }} for this date"
      </strong>
      for note in @shaky {
        <p><a href={same_date("/notes/{note.id}")}>{note.text.title}</a></p>
      }
    </div>
  </div>
}

pub view WithdrawnStars(starred: [StarredNote]) {
  for note in starred {
    <div class="alert warning row">
      <p>"“{note.title}”, which you starred, has been withdrawn. Don't rely on it."</p>
      <button
        class="small end"
        aria-label="Dismiss {note.title}"
        on.click={await Server.stars.set(note.id, false)}
      >
        "Dismiss"
      </button>
    </div>
  }
}
