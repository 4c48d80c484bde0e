// What the office can do to a ruling that's already in the library.
import calls
import widgets/dialog
import ../../src/entries { SavedEntry }
import ./impact_panel { StrikingImpact }
import ./layout { Field }

pub view RulingButtons(id: Text) {
  live saved = Server.entries.saved(id)

  if @saved is some(ruling) {
    <StrikeButton id={id} saved={ruling}/>
    <a class="button" href="/rulings/{id}/correct">"Correct"</a>
  }
}

view StrikeButton(id: Text, saved: SavedEntry) {
  live decision = calls.deciding_on(saved)
  var is_asking = false

  if saved.is_struck_out {
    <button class="ghost" on.click={await Server.entries.put_back(id, @decision.seen)}>
      "Put back"
    </button>
  } else {
    <button class="ghost" on.click={@is_asking = true}>"Strike out"</button>
  }
  if @is_asking {
    <dialog.Dialog aria-label="Strike out this ruling" on.close={@is_asking = false}>
      <form
        on.submit={
          await Server.entries.strike_out(id, @decision.seen, form)
          @is_asking = false
        }
      >
        <h2>"Strike out this ruling?"</h2>
        <p>
          "Do this only if it was entered by mistake, since it will then count on no date at all. If it has been overturned, replaced or stayed, enter the ruling that did that. If it has run out, give it a last day."
        </p>
        <StrikingImpact id={id}/>
        <Field label="Reason" name="reason" required autofocus/>
        <footer>
          <button class="danger">"Strike it out"</button>
          <button type="button" on.click={@is_asking = false}>"Cancel"</button>
        </footer>
      </form>
    </dialog.Dialog>
  }
}
