// The first screen has every published note, and whether it's safe on the chosen date.
import icons { Icon }
import text_search
import time { Date }
import ../../share/dates
import ../../share/statuses { Verdict }
import ../../share/topics { Topic }
import ../../src/account
import ../../src/notes { ListedNote }
import ../../src/stars
import ./as_on { DateChooser, same_date }
import ./first_steps { FirstSteps }
import ./layout { Shell }
import ./note_parts { VerdictBadge }
import ./star_parts { StarButton, UnsafeStars, WithdrawnStars }

view LibraryScreen(
  edit date: Date? = none,
  edit search: Text = "",
  edit topic: Topic? = none,
  edit show: Verdict? = none,
  edit starred: Bool = false,
) at "/" in Shell {
  live me = await Server.account.me()
  live library = await Server.notes.list(@date)
  live my_stars = await Server.stars.mine()
  live star_ids = @my_stars.map(star => star.id)
  live starred_notes = @library.notes.filter(note => @star_ids.has(note.id))
  live found = (if @starred { @starred_notes } else { @library.notes }).filter(
    note => is_match(note, @search, @topic)
  )
  live shown = @found.filter(note => @show is none or @show == note.verdict)

  <title>"Advice notes"</title>
  <header>
    <hgroup>
      <h1>"Advice notes"</h1>
      <p>"Which are safe to rely on, as on {dates.written(@library.day)}."</p>
    </hgroup>
    <DateChooser date={edit @date} day={@library.day}/>
    if @me.may.has(:write_notes) {
      <a class="button primary" href="/drafts/new"><Icon name={icons.plus}/>"Write a note"</a>
    }
  </header>
  <UnsafeStars notes={@starred_notes}/>
  <WithdrawnStars
    starred={@my_stars.filter(star => not @library.notes.any(note => note.id == star.id))}
  />
  if @library.notes.is_empty() {
    if @me.may.has(:keep_rulings) {
      <FirstSteps writes_notes={@me.may.has(:write_notes)}/>
    } else {
      <p class="empty">"The consultant hasn't published any notes yet."</p>
    }
    return
  }

  <Tallies notes={@found} show={edit @show}/>
  <div class="row finders">
    <input type="search" aria-label="Search" placeholder="Search the notes" value={edit @search}/>
    <select aria-label="Topic" value={edit @topic}>
      <option value="">"All topics"</option>
      for choice in Topic.all {
        <option value={choice.name}>{choice.label}</option>
      }
    </select>
    <button class="star" aria-pressed={@starred} on.click={@starred = not @starred}>
      <Icon name={icons.star}/>"Starred"
    </button>
  </div>
  if @starred and @starred_notes.is_empty() {
    <p class="empty">
      "Star the notes that your shop relies on, and you'll be warned here if one isn't safe."
    </p>
  } else if @shown.is_empty() {
    <p class="empty">"No notes match."</p>
  }
  <ul class="note-cards">
    for note in @shown {
      <NoteCard note={note} is_starred={@star_ids.has(note.id)}/>
    }
  </ul>
}

fn is_match(note: ListedNote, search: Str, topic: Topic?) -> Bool {
  words = "{note.text.title} {note.text.advice}"
  (topic is none or topic == note.text.topic)
    and search.words().all(word => text_search.contains(words, word))
}

// How many notes have each verdict. Pressing one shows just those, and pressing it again shows all.
view Tallies(notes: [ListedNote], edit show: Verdict?) {
  <div class="tallies" role="group" aria-label="Show only">
    for verdict in Verdict.all {
      <button
        class="plain tally"
        data-tone={verdict.tone}
        aria-pressed={@show == verdict}
        on.click={@show = if @show == verdict { none } else { verdict }}
      >
        <strong>"{notes.count(note => note.verdict == verdict)}"</strong>
        <span>{verdict.label}</span>
      </button>
    }
  </div>
}

view NoteCard(note: ListedNote, is_starred: Bool) {
  <li class="card note-card" data-tone={note.verdict.tone}>
    <div class="row">
      <VerdictBadge verdict={note.verdict}/>
      <small class="muted">{note.text.topic.label}</small>
      <StarButton id={note.id} title={note.text.title} is_starred={is_starred}/>
    </div>
    <h2><a href={same_date("/notes/{note.id}")}>{note.text.title}</a></h2>
    <p class="excerpt" class.muted={note.verdict is not :current}>{note.text.advice}</p>
    if note.ends is some(end) {
      <p class="ends warning">"Stops being current on {dates.written(end)}."</p>
    }
  </li>
}
