// These tests break each rule in `State.rules` on purpose. The mutations never do, so nothing else
// would notice if a rule were weakened or removed.
import ../share/days { Days }
import ./advice
import ./helpers/samples { day, naming, ruling, wording }

// A note rests on A. It was approved from 2019, and so 2018 is waiting for a review.
fn sample_state() -> State {
  var sample = State {}
  sample.rulings.insert("a", ruling("A", :circular, "2018-01-01"))
  note = advice.reviewed(sample.casebook(), wording("Sweets", ["a"]), Moment.epoch())
  sample.notes.insert("n", Note { ..note, approved: Days.since(day("2019-01-01")) })
  sample.history.insert(("a", "1"), event_by("ann"))
  sample
}

// Returns whether the rules let Ann, in this role, make this edit to the sample.
fn is_allowed(role: Role, make_edit: fn(edit State)) -> Bool {
  broken_rule(role, (edit current, edit _) => make_edit(edit current)) is none
}

fn broken_rule(role: Role, make_edit: fn(edit State, edit Tx)) -> Text? {
  before = sample_state()
  var after = copy before, tx = saved_state.fake_tx("ann", Moment.epoch(), role.rank())
  make_edit(edit after, edit tx)
  saved_state.run_rules(before, after, edit tx)
  tx.broken_rule.map(rule => "{rule.text()}")
}

test "only the office can set someone else's name" {
  expect is_allowed(:client, current => current.names.put("ann", "Ann"))
  expect not is_allowed(:client, current => current.names.put("bo", "Bo"))
  expect is_allowed(:assistant, current => current.names.put("bo", "Bo"))
}

// The sample has no accounts. invitations.tests has senders who are disabled and demoted.
test "no invitation outlasts its sender" {
  expect broken_rule(:consultant, (edit current, edit _) => {
    current.invitations.put("bo", Sender { id: "gone", rank: Role.consultant.rank() })
  }) == "no invitation outlasts its sender's being disabled or demoted"
}

fn may_put(role: Role, id: Str, new_ruling: Ruling) -> Bool {
  broken_rule(
    role,
    (edit current, edit tx) => current.put_ruling(edit tx, id, new_ruling, :entered),
  ) is none
}

test "only the office changes rulings" {
  (id, other) = (each("a", "b"), ruling("B", :circular, "2019-01-01"))
  expect may_put(:assistant, id, other) and not may_put(:client, id, other)
}

test "a ruling is never deleted" {
  expect broken_rule(:consultant, (edit current, edit tx) => {
    current.notes.remove("n")
    current.rulings.remove("a")
    _ = current.record(edit tx, "a", :entered, "A")
  }) == "a ruling is never deleted"
}

test "only the consultant changes drafts" {
  expect is_allowed(:consultant, current => current.put_draft("d", wording("Sweets", [])))
  expect not is_allowed(:assistant, current => current.put_draft("d", wording("Sweets", [])))
}

fn edit_note(edit current: State, make_edit: fn(edit Note)) {
  _ = current.notes.update("n", make_edit)
}

test "only the consultant publishes, rewords, withdraws or approves a note" {
  role: Role = each(:client, :assistant, :consultant)
  may = role is :consultant
  expect may
    == is_allowed(role, current => current.notes.put("m", current.notes.get("n") else never))
  expect may == is_allowed(role, current => current.notes.remove("n"))
  expect may == is_allowed(role, current => edit_note(edit current, note => {
    note.wording.title = "Mithai"
  }))

  expect may == is_allowed(role, current => edit_note(edit current, note => {
    note.reviewed_support = Days.empty()
  }))

  expect may == is_allowed(role, current => edit_note(edit current, note => {
    note.approved = note.reviewed_support
  }))

  expect may == is_allowed(role, current => edit_note(edit current, note => {
    note.unsafe_at_review = each(none, some(Days.always()))
  }))
}

test "only a review approves more days of a note" {
  rule = "only a review approves more days of a note"
  all_days = Days.since(day("2018-01-01"))
  expect is_allowed(:consultant, current => edit_note(edit current, note => {
    note.approved = all_days
  }))

  expect broken_rule(:consultant, (edit current, edit _) => edit_note(edit current, note => {
    (note.approved, note.wording.title) = (all_days, "Mithai")
  })) == rule

  expect broken_rule(:consultant, (edit current, edit tx) => edit_note(edit current, note => {
    (note.approved, note.reviewed_at) = (all_days, tx.now - 1s)
  })) == rule

  expect broken_rule(:consultant, (edit current, edit tx) => {
    current.put_ruling(edit tx, "b", ruling("B", :circular, "2019-01-01"), :entered)
    edit_note(edit current, note => { note.approved = all_days })
  }) == rule
}

test "only a review changes which unsafe days she has seen" {
  days = each(none, some(Days.always()))
  expect broken_rule(:consultant, (edit current, edit _) => edit_note(edit current, note => {
    (note.unsafe_at_review, note.wording.title) = (days, "Mithai")
  })) == "only a review approves more days of a note"
}

test "a note is only approved for days on which it's supported" {
  overturning = ruling("B", :tribunal, "2020-01-01", sets_aside: ["a"])
  expect may_put(:assistant, "b", overturning)
  expect broken_rule(:assistant, (edit current, edit tx) => {
    current.rulings.put("b", overturning)
    _ = current.record(edit tx, "b", :entered, "B")
  }) == "a note is only approved for days on which it's supported"

  too_early = Days.since(day("2017-12-31"))
  expect not is_allowed(:consultant, current => edit_note(edit current, note => {
    note.approved = too_early
  }))
}

test "a note rests on rulings that are in the library" {
  expect not is_allowed(:consultant, current => {
    current.notes.put(
      "m",
      advice.reviewed(current.casebook(), wording("Air", ["nothing"]), Moment.epoch()),
    )
  })
}

test "every change to a ruling is in the history" {
  other = ruling("B", :circular, "2018-01-01")
  expect not is_allowed(:consultant, current => current.rulings.put(each("a", "b"), other))
}

fn event_by(author_id: Str, subject: Str = "A") -> Private<Event> {
  Private(author_id, Event { at: Moment.epoch(), deed: :entered, subject, detail: "" })
}

test "the history is never rewritten, or written in another's name" {
  expect is_allowed(:consultant, current => current.history.put(("a", "2"), event_by("ann")))
  expect not is_allowed(:consultant, current => current.history.put(("a", "2"), event_by("bo")))
  expect not is_allowed(
    :consultant,
    current => current.history.put(("a", "1"), event_by("ann", "B")),
  )
  expect not is_allowed(:consultant, current => current.history.remove(("a", "1")))
}

test "a ruling only sets aside, replaces or stays earlier ones" {
  link: Link = each(:sets_aside, :replaces, :stays)
  expect may_put(:consultant, "b", naming("B", :tribunal, "2018-01-02", link, "a"))
  expect not may_put(:consultant, "b", naming("B", :tribunal, "2018-01-01", link, "a"))
  expect not may_put(:consultant, "b", naming("B", :tribunal, "2020-01-01", link, "nothing"))
}

test "a ruling names none in two lists" {
  twice = each(
    ruling("B", :tribunal, "2020-01-01", sets_aside: ["a"], replaces: ["a"]),
    ruling("B", :tribunal, "2020-01-01", sets_aside: ["a"], stays: ["a"]),
    ruling("B", :tribunal, "2020-01-01", replaces: ["a"], stays: ["a"]),
  )
  expect not may_put(:consultant, "b", twice)
}

test "a ruling's last day isn't before its starting date" {
  expect may_put(:consultant, "b", ruling("B", :tribunal, "2020-01-01", last_day: "2020-01-01"))
  expect not may_put(:consultant, "b", ruling("B", :tribunal, "2020-01-01", last_day: "2019-12-31"))
}

test "nobody changes another person's stars" {
  starred: List<Star> = [Star { note_id: "n", title: "Sweets" }]
  expect is_allowed(:client, current => current.stars.put("ann", Private("ann", starred)))
  expect not is_allowed(:consultant, current => current.stars.put("bo", Private("bo", starred)))
}

test "only a ruling's latest change can be undone" {
  rule = "only a ruling's latest change can be undone"
  (first, second) = (ruling("A", :circular, "2018-01-01"), ruling("B", :circular, "2018-01-01"))
  var corrected = sample_state()
  var tx = saved_state.fake_tx("ann", Moment.epoch(), Role.assistant.rank())
  corrected.put_ruling(edit tx, "a", second, :corrected)
  saved_state.run_rules(sample_state(), corrected, edit tx)
  expect tx.broken_rule is none and corrected.undoable.get("a")?.was == first

  // What's kept isn't what the ruling was.
  expect broken_rule(:assistant, (edit current, edit own_tx) => {
    current.put_ruling(edit own_tx, "a", second, :corrected)
    _ = current.undoable.update("a", it => { it.was.rank = :tribunal })
  }) == rule

  // It's kept for an old line of the history, or for none.
  line = each("1", "nothing")
  expect broken_rule(:assistant, (edit current, edit _) => {
    current.undoable.put("a", Correction { id: line, was: first })
  }) == rule

  // A later change leaves it there.
  var later = copy corrected
  later.rulings.put("a", Ruling { ..second, is_struck_out: true })
  _ = later.record(edit tx, "a", :struck_out, "B")
  saved_state.run_rules(corrected, later, edit tx)
  expect tx.broken_rule.map(it => "{it.text()}") == rule
}
