// What the office sees in place of a library that has no notes yet.
import widgets/dialog
import ../../src/example
import ../../src/rulings

pub view FirstSteps(writes_notes: Bool) {
  live library = Server.rulings.list(none)

  <div class="card stack long-form">
    <h2>"Nothing is published yet"</h2>
    <ol>
      <li>
        <a href="/rulings/new">"Enter the rulings"</a> ", each with its rank and starting date."
      </li>
      <li>"The consultant writes a note, rests it on those rulings, and publishes it."</li>
      <li>"Clients choose a date, and see whether the note is safe."</li>
    </ol>
    if writes_notes and @library?.rulings.is_empty() == true {
      <div><button on.click={await load_example()}>"Load an example library"</button></div>
    }
  </div>
}

fn load_example() {
  detail = "Its rulings are made up, and clients will see its notes. You can withdraw those and strike the rulings out, but they stay in the history."
  if await dialog.confirm("Load the example?", detail: detail, accept: "Load it") {
    await Server.example.load()
  }
}
