// A ruling's history, in which the office can undo its latest correction.
import widgets/dialog
import widgets/toasts
import ../../src/entries { Undo }
import ../../src/history
import ./history_screen { HappeningRow }
import ./impact_panel { EntryImpact }

pub view RulingHistory(id: Text) {
  live happenings = Server.history.of_one(id)
  live offered = Server.entries.to_undo(id)

  // This doesn't follow `offered`, so a question that's open never turns to a later correction.
  var asking: Undo? = none

  <section>
    <h2>"History"</h2>
    <ul class="list history">
      for happening in @happenings else [] {
        <HappeningRow happening={happening}>
          if @offered is some(some(undo)) and undo.correction_id == happening.id {
            <button on.click={@asking = undo}>"Undo"</button>
          }
        </HappeningRow>
      }
    </ul>
  </section>
  if @asking is some(undo) {
    <UndoDialog id={id} undo={undo} on.close={@asking = none}/>
  }
}

view UndoDialog(id: Text, undo: Undo, on.close) {
  <dialog.Dialog aria-label="Undo this correction" on.close={on.close()}>
    <form
      on.submit={
        await Server.entries.undo(id, undo.correction_id)
        toasts.show("The correction has been undone.", kind: :success)
        await on.close()
      }
    >
      // With the focus here, a long question opens at its top, and a second Enter doesn't answer
      // it.
      <h2 tabindex="-1" autofocus>"Undo this correction?"</h2>
      <div class="put-back"><h3>"What will be put back"</h3><p>{undo.detail}</p></div>
      <EntryImpact id={id} outline={undo.outline}/>
      <footer>
        <button class="primary">"Undo the correction"</button>
        <button type="button" on.click={on.close()}>"Cancel"</button>
      </footer>
    </form>
  </dialog.Dialog>
}
