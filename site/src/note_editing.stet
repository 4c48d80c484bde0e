// What the consultant can do to a note that's already published.
import calls
import editing { Draft }
import router
import widgets/dialog
import ../../src/notes
import ../../src/publishing
import ../../src/rulings
import ../../src/writing { NoteText }
import ./layout { Shell }
import ./note_parts { NoteFields }

pub view NoteButtons(id: Text, text: NoteText) {
  live decision = calls.deciding_on(text)

  action withdraw() {
    skip if running

    detail = "Clients will no longer see it. It goes back to your drafts."
    if await dialog.confirm("Withdraw this note?", detail: detail, accept: "Withdraw it") {
      await Server.publishing.withdraw(id, @decision.seen)
      router.push("/drafts/{id}")
    }
  }

  <button class="ghost" on.click={withdraw()}>"Withdraw"</button>
  <a class="button" href="/notes/{id}/edit">"Edit"</a>
}

view NoteEditor(id: Text) at "/notes/{id}/edit" in Shell {
  live saved = await Server.publishing.text_to_edit(id)
  live choices = await Server.rulings.to_pick_from(:write_notes)
  var draft = Draft.of(@saved)

  <title>"Edit a published note"</title>
  <hgroup>
    <h1>"Edit a published note"</h1><p>"Clients see your changes as soon as you save."</p>
  </hgroup>
  <form
    class="long-form"
    edits={edit @draft}
    key={id}
    on.submit={
      await Server.publishing.reword(id, form)
      router.push("/notes/{id}")
    }
  >
    <NoteFields text={edit @draft} rulings={@choices}/>
    <footer>
      <button class="primary">"Save"</button>
      <button type="button" on.click={router.push("/notes/{id}")}>"Cancel"</button>
    </footer>
  </form>
}
