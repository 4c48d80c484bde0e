// A consultant, an assistant and a client, and what each of them is shown.
import calls { Seen }
import test_tabs { BrowserTab }
import server/scenarios { TestClient }
import ../../share/ranks { Rank }
import ../../share/statuses { RulingStatus, Verdict }
import ../notes
import ../reviews
import ../rulings
import ./accounts { assistant, consultant, joined }
import ./forms { fill_in }
import ./samples { day, spans }
import ./work { entered, published, verdict_on }

// The day on which a scene starts.
pub const today = "2027-03-01"

pub data Office { meera: TestClient, arjun: TestClient, ravi: TestClient }

pub fn Office.new() -> Office {
  Office { meera: consultant(), arjun: assistant(), ravi: joined("ravi") }
}

// In the order that they were entered.
pub fn Office.statuses(self, date: Str) -> List<RulingStatus> {
  @ravi.send(Server.rulings.list(day(date))).rulings.map(it => it.status)
}

pub fn Office.verdict(self, note: Str, date: Str = today) -> Verdict {
  verdict_on(@ravi, note, date)
}

pub fn Office.verdicts(self, note: Str, dates: [Str]) -> List<Verdict> {
  dates.map(date => @verdict(note, date: date))
}

// The days on which a client is told that the note is current, awaiting review and unsafe.
pub fn Office.told(self, note: Str) -> (Text, Text, Text) {
  verdicts = @ravi.send(Server.notes.one(note, none)).verdicts
  (spans(verdicts.current), spans(verdicts.awaiting_review), spans(verdicts.unsafe))
}

pub fn Office.to_review(self) -> List<Text> {
  @meera.send(Server.reviews.list()).map(it => it.changes.id)
}

// What her card for this note would send, as it is now.
pub fn Office.accepting(self, note: Str) -> calls.ExportCall<()> {
  review = @meera.send(Server.reviews.of_note(note)) else panic("it isn't on her list")
  Server.reviews.accept(Seen.of(review.changes))
}

pub fn Office.new_entry(self, citation: Str, rank: Rank, starts: Str) -> BrowserTab {
  tab = @arjun.open_tab("/rulings/new")
  fill_in(tab, citation, rank, starts)
  tab
}

// ## Notes that several tests start from

// The note rests on A, which B sets aside from 2020.
pub data UnsafeNote { id: Text, a: Text, b: Text }

pub fn Office.unsafe_note(self) -> UnsafeNote {
  a = entered(@arjun, "A", :circular, "2018-01-01")
  id = published(@meera, "Sweets", [a])
  UnsafeNote { id, a, b: entered(@arjun, "B", :tribunal, "2020-01-01", sets_aside: [a]) }
}

// Enters C, which sets B aside, and returns its id.
pub fn Office.restore(self, note: UnsafeNote, starts: Str = "2022-01-01") -> Text {
  entered(@arjun, "C", :high_court, starts, sets_aside: [note.b])
}

// She has approved a note on A, which H set aside for 2020 and 2021. Returns the note, A and H.
pub fn Office.note_with_a_reviewed_gap(self) -> (Text, Text, Text) {
  a = entered(@arjun, "A", :circular, "2018-01-01")
  note = published(@meera, "Sweets", [a])
  h = entered(@arjun, "H", :high_court, "2020-01-01", sets_aside: [a])
  _ = entered(@arjun, "S", :supreme_court, "2022-01-01", sets_aside: [h])
  @meera.send(@accepting(note))
  (note, a, h)
}
