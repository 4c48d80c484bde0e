// The office's work on rulings and notes, sent as the page would send it.
import calls { Edit, Seen }
import server/scenarios { TestClient }
import ../../share/ranks { Rank }
import ../../share/statuses { Verdict }
import ../entries
import ../notes
import ../publishing
import ../shapes { Entry }
import ../writing
import ./samples { day, note_text, ruling }

// ## Rulings

// Enters a ruling, and returns its id.
pub fn entered(
  by: TestClient,
  citation: Str,
  rank: Rank,
  starts: Str,
  sets_aside: List<Text> = [],
  replaces: List<Text> = [],
  stays: List<Text> = [],
  last_day: Str = "",
) -> Text {
  typed = ruling(
    citation,
    rank,
    starts,
    sets_aside: sets_aside,
    replaces: replaces,
    stays: stays,
    last_day: last_day,
  )
  by.send(Server.entries.enter(Entry(typed)))
}

pub fn correct_by(by: TestClient, id: Str, make_edit: fn(edit Entry)) {
  was = by.send(Server.entries.saved(id)).entry
  var corrected = copy was
  make_edit(edit corrected)
  _ = by.send(Server.entries.correct(id, Edit.of(was, corrected)))
}

pub fn strike_out_by(by: TestClient, id: Str) {
  by.send(Server.entries.strike_out(id, Seen.of(by.send(Server.entries.saved(id))), "A mistake."))
}

pub fn put_back_by(by: TestClient, id: Str) {
  by.send(Server.entries.put_back(id, Seen.of(by.send(Server.entries.saved(id)))))
}

// What a confirmation that's shown now would send.
pub fn undo_call(by: TestClient, id: Str) -> calls.ExportCall<()> {
  shown = by.send(Server.entries.to_undo(id)) else panic("it has nothing to undo")
  Server.entries.undo(id, shown.correction_id)
}

pub fn undo_by(by: TestClient, id: Str) { by.send(undo_call(by, id)) }

// ## Notes

// Saves a draft, and returns its id.
pub fn drafted(meera: TestClient, title: Str, rests_on: List<Text>) -> Text {
  meera.send(Server.writing.start(note_text(title, rests_on)))
}

pub fn publish_call(meera: TestClient, id: Str) -> calls.ExportCall<()> {
  Server.publishing.publish(Seen.of(meera.send(Server.writing.one(id)).proposal))
}

// Writes and publishes a note, and returns its id.
pub fn published(meera: TestClient, title: Str, rests_on: List<Text>) -> Text {
  id = drafted(meera, title, rests_on)
  meera.send(publish_call(meera, id))
  id
}

pub fn verdict_on(reader: TestClient, id: Str, date: Str) -> Verdict {
  reader.send(Server.notes.one(id, day(date))).note.verdict
}
