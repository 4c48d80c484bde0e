// Takes the plain model's steps on the real server, and compares all that the two then say.
import calls { Edit, Seen }
import tasks
import server/scenarios { TestClient }
import ../../share/days { Days, is_tidy, nth_day }
import ../../share/deeds { Deed }
import ../../share/ranks { Rank }
import ../entries
import ../history
import ../impact { Impact }
import ../notes
import ../publishing
import ../reviews { Changes }
import ../rulings
import ../shapes { Entry, Outline }
import ../writing { NoteText }
import ./accounts { assistant, consultant, joined }
import ./plain_office { Person, PlainEntry, PlainOffice, PlainReview, PlainText, Step, days_where }
import ./samples { note_text }

pub data RealOffice {
  clients: List<TestClient>,  // one for each Person
  ruling_ids: List<Text> = [],
  note_ids: List<Text> = [],
  shown: List<(PlainReview, Changes)> = [],  // each review that the list has had
}

pub fn RealOffice.new() -> RealOffice {
  RealOffice { clients: [consultant(), assistant("arjun"), assistant("divya"), joined("ravi")] }
}

pub fn RealOffice.client(self, person: Person) -> read TestClient { @clients[Int(person)] }

pub fn RealOffice.entry(self, plain: PlainEntry) -> Entry {
  ranks: [Rank] = [:supreme_court, :high_court, :tribunal, :circular, :appellate_advance, :advance]
  Entry {
    citation: "Ruling {plain.citation}",
    holding: "It holds {plain.holding}.",
    rank: ranks[plain.rank],
    starts: nth_day(plain.starts),
    sets_aside: plain.sets_aside.map(ruling => @ruling_ids[ruling]),
    replaces: plain.replaces.map(ruling => @ruling_ids[ruling]),
    stays: plain.stays.map(ruling => @ruling_ids[ruling]),
    last_day: plain.last_day.map(day => nth_day(day)),
  }
}

fn RealOffice.text(self, plain: PlainText) -> NoteText {
  note_text("Note {plain.title}", plain.rests_on.map(ruling => @ruling_ids[ruling]))
}

// ## Steps

// The step is taken from a screen that shows `was`. Returns false if it's refused, as a step may
// be. Any other failure fails the test.
pub fn RealOffice.takes(edit self, was: PlainOffice, by: Person, step: Step) -> Bool {
  @send(was, copy @client(by), step) catch e {
    expect e.kind is :invalid | :forbidden | :not_found or e.code == "changed_elsewhere"
    return false
  }

  true
}

// Sends all the steps at the same time, and returns whether each was taken.
pub fn RealOffice.races(edit self, was: PlainOffice, steps: [(Person, Step)]) -> List<Bool> {
  office = copy self
  taken = simulate(only: [], () => tasks.map_index(steps.size, i => {
    var own = copy office
    own.takes(was, steps[i].0, steps[i].1)
  }))

  @ruling_ids = @client(:meera).send(Server.rulings.list(none)).rulings.map(it => it.id)
  taken
}

fn RealOffice.send(edit self, was: PlainOffice, by: TestClient, step: Step) {
  match step {
    :enter(entry) => @ruling_ids.push(by.send(Server.entries.enter(@entry(entry))))
    :correct(ruling, entry) => {
      change = Edit.of(@entry(was.rulings[ruling].entry), @entry(entry))
      _ = by.send(Server.entries.correct(@ruling_ids[ruling], change))
    }
    :strike_out(ruling) => {
      by.send(Server.entries.strike_out(@ruling_ids[ruling], @seen(was, ruling), "A mistake."))
    }
    :put_back(ruling) => by.send(Server.entries.put_back(@ruling_ids[ruling], @seen(was, ruling)))
    :undo(ruling, line) => {
      id = @ruling_ids[ruling]
      lines = @client(:meera).send(Server.history.of_one(id)).reversed()
      position = was.lines_about(ruling).find(line) else panic("that line is about another")
      by.send(Server.entries.undo(id, lines[position].id))
    }
    :draft(text) => @note_ids.push(by.send(Server.writing.start(@text(text))))
    :publish(note) => {
      page = @client(:meera).send(Server.writing.one(@note_ids[note]))
      by.send(Server.publishing.publish(Seen.of(page.proposal)))
    }
    :reword(note, text) => {
      change = Edit.of(@text(was.notes[note].text), @text(text))
      _ = by.send(Server.publishing.reword(@note_ids[note], change))
    }
    :withdraw(note) => {
      by.send(Server.publishing.withdraw(@note_ids[note], Seen.of(@text(was.notes[note].text))))
    }
    :review(seen) => {
      (_, changes) = @shown.last_where(it => it.0 == seen) else panic("she hasn't been shown that")
      by.send(Server.reviews.accept(Seen.of(changes)))
    }
  }
}

fn RealOffice.seen(self, was: PlainOffice, ruling: Int) -> Seen<entries.SavedEntry> {
  saved = was.rulings[ruling]
  Seen.of(entries.SavedEntry { entry: @entry(saved.entry), is_struck_out: saved.is_struck_out })
}

// ## Answers

pub fn numbered(days: Days) -> List<Int> {
  expect is_tidy(days)
  days_where(day => days.has(nth_day(day)))
}

// What a client is told on one day.
pub fn RealOffice.check_day(self, plain: PlainOffice, day: Int) {
  library = @client(:ravi).send(Server.notes.list(nth_day(day)))
  expect library.notes.map(it => (it.id, it.text, it.verdict, it.ends)).sorted_by(it => it.0)
    == plain.published().map(
      note => (
        @note_ids[note],
        @text(plain.notes[note].text),
        plain.verdict(note, day),
        plain.ends(note, day).map(nth_day),
      )
    )

  statuses =
    List.filled_by(plain.rulings.size, ruling => (@ruling_ids[ruling], plain.status(ruling, day)))
  listed = @client(:ravi).send(Server.rulings.list(nth_day(day))).rulings
  expect listed.map(it => (it.id, it.status)) == statuses.filter(it => it.1 is not :struck_out)
}

// Every field of a ruling, and whether it has a correction to undo.
pub fn RealOffice.check_entry(self, plain: PlainOffice, ruling: Int) {
  id = @ruling_ids[ruling]
  expect @client(:arjun).send(Server.entries.saved(id)) == @seen(plain, ruling).value
  expect (@client(:arjun).send(Server.entries.to_undo(id)) is none)
    == (plain.to_undo(ruling) is none)
}

// A note's page has every day's verdict, and its rulings' standing.
pub fn RealOffice.check_timelines(self, plain: PlainOffice) {
  for note in plain.published() {
    page = @client(:ravi).send(Server.notes.one(@note_ids[note], none))
    expect page.note.verdict == plain.verdict(note, plain_office.day_count - 1)
    expect numbered(page.verdicts.current)
      == days_where(day => plain.verdict(note, day) is :current)
    expect numbered(page.verdicts.unsafe) == days_where(day => plain.verdict(note, day) is :unsafe)
    expect numbered(page.verdicts.awaiting_review)
      == days_where(day => plain.verdict(note, day) is :awaiting_review)
    expect Set.of(page.threads.filter_map(it => @ruling_ids.find(it.id)).map(it => Int(it)))
      == plain.timeline(note)
    for thread in page.threads {
      ruling = @ruling_ids.find(thread.id) else panic("not a ruling")
      expect numbered(thread.stands) == days_where(day => plain.stands(ruling, day))
      expect thread.falls.map(it => (it.status, numbered(it.days))) == plain.falls(ruling)
    }
  }
}

pub fn RealOffice.check_review_list(edit self, plain: PlainOffice) {
  listed = @client(:meera).send(Server.reviews.list())
  expected = plain.to_review().sorted_by(it => (it.returned.is_empty(), it.lost.is_empty()))
  expect listed.map(it => it.changes.id) == expected.map(it => @note_ids[it.note])
  for i, review in expected {
    changes = listed[i].changes
    expect changes.text == @text(review.text)
    expect numbered(changes.lost) == review.lost and numbered(changes.returned) == review.returned
    expect listed[i].causes.map(it => (it.deed, it.subject_id))
      == review.causes.map(line => (plain.history[line].1, @ruling_ids[plain.history[line].2]))
    if not @shown.any(it => it.0 == review) { @shown.push((review, changes)) }
  }
}

// Who did what to which ruling or note, oldest first.
pub fn RealOffice.history(self) -> List<(Person, Deed, Text)> {
  var lines = List<history.Happening>(), next: Text? = none
  loop {
    page = @client(:meera).send(Server.history.latest(next))
    lines += page.happenings
    next = page.next else break
  }

  lines.reversed().map(it => (person_called(it.who), it.deed, it.subject_id))
}

fn person_called(name: Str) -> Person {
  if name == "The consultant" { :meera } else { Person.from_name(name) else panic("a stranger") }
}

pub fn RealOffice.check_everything(edit self, plain: PlainOffice) {
  for day in 0..plain_office.day_count { @check_day(plain, day) }
  for ruling in 0..plain.rulings.size { @check_entry(plain, ruling) }
  @check_timelines(plain)
  @check_review_list(plain)
  expect @history() == plain.history.map(((by, deed, subject)) => {
    (by, deed, if deed.is_about_a_ruling { @ruling_ids[subject] } else { @note_ids[subject] })
  })
}

// ## Previews

// What an assistant is shown before taking this step, if it has a preview.
pub fn RealOffice.preview(self, step: Step) -> Impact? {
  @client(:arjun).send(match step {
    :enter(entry) => Server.impact.of_entry(none, @outline(entry))
    :correct(ruling, entry) => Server.impact.of_entry(@ruling_ids[ruling], @outline(entry))
    :strike_out(ruling) => Server.impact.of_striking_out(@ruling_ids[ruling])
    :undo(ruling, _) => {
      shown = try @client(:arjun).send(Server.entries.to_undo(@ruling_ids[ruling]))
      Server.impact.of_entry(@ruling_ids[ruling], shown.outline)
    }
    else => return none
  })
}

fn RealOffice.outline(self, plain: PlainEntry) -> Outline {
  Entry { rank, starts, sets_aside, replaces, stays, last_day, .. } = @entry(plain)
  Outline { rank, starts, sets_aside, replaces, stays, last_day }
}

// A preview has each published note that the step went on to affect, and each other ruling.
pub fn RealOffice.check_preview(self, shown: Impact, was: PlainOffice, plain: PlainOffice) {
  expect shown.notes.map(it => (it.id, numbered(it.lost), numbered(it.gained)))
    == was.published().filter_map(note => {
      lost = was.support(note).filter(day => not plain.support(note).has(day))
      held_back = days_where(day => {
        plain.verdict(note, day) is :awaiting_review
          and was.verdict(note, day) is not :awaiting_review
      })

      if lost.is_empty() and held_back.is_empty() { return none }
      some((@note_ids[note], lost, held_back))
    })

  others = List
    .filled_by(was.rulings.size, ruling => ruling)
    .filter(ruling => was.rulings[ruling] == plain.rulings[ruling])
  expect shown.rulings.map(
    it => (it.id, it.falls.map(fall => (fall.status, numbered(fall.days))), numbered(it.gained))
  )
    == others.filter_map(ruling => {
      falls = plain.falls(ruling)
        .map(((way, days)) => (way, days.filter(day => was.status(ruling, day) != way)))
        .filter(it => not it.1.is_empty())
      gained = days_where(day => plain.stands(ruling, day) and not was.stands(ruling, day))
      if falls.is_empty() and gained.is_empty() { return none }
      some((@ruling_ids[ruling], falls, gained))
    })
}
