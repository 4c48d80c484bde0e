// What the office does to the rulings.
import calls { Edit, Seen }
import server/backend { Tx, User }
import ../share/citations { citation_key }
import ../share/dates
import ../share/links { Link }
import ../share/ranks { Rank }
import ./access
import ./impact { Outline }
import ./law { Citation, Holding, LastDay, Ruling, StartingDate }
import ./state { State }

// A ruling as someone types it in.
pub data Entry {
  citation: Citation,
  holding: Holding,
  rank: Rank,
  starts: StartingDate,
  sets_aside: List<Text> = [],
  replaces: List<Text> = [],
  stays: List<Text> = [],
  last_day: LastDay? = none,
}

pub fn Entry.new(ruling: Ruling) -> Entry {
  Ruling { citation, holding, rank, starts, sets_aside, replaces, stays, last_day, .. } = ruling
  Entry { citation, holding, rank, starts, sets_aside, replaces, stays, last_day }
}

fn Entry.to_ruling(self) -> Ruling {
  Entry { citation, holding, rank, starts, sets_aside, replaces, stays, last_day } = self
  Ruling {
    citation,
    holding,
    rank,
    starts,
    sets_aside: law.without_repeats(sets_aside),
    replaces: law.without_repeats(replaces),
    stays: law.without_repeats(stays),
    last_day,
  }
}

export mutation enter(edit db: State, edit tx: Tx, entry: Entry) -> Text {
  access.permit(tx.role, :keep_rulings)
  (id, ruling) = (tx.new_id(), entry.to_ruling())
  check_fits(db, id, ruling)
  db.put_ruling(edit tx, id, ruling, :entered)
  id
}

pub data SavedEntry { entry: Entry, is_struck_out: Bool }

fn SavedEntry.new(ruling: Ruling) -> SavedEntry {
  SavedEntry { entry: Entry(ruling), is_struck_out: ruling.is_struck_out }
}

export query saved(user: User, db: State, id: Text) -> SavedEntry {
  SavedEntry(access.ruling_to_change(db, user.role, id))
}

export mutation correct(edit db: State, edit tx: Tx, id: Text, entry: Edit<Entry>) -> Entry {
  claim if db.rulings.row(id) != (old db).rulings.row(id) {
    db.undoable.row(id) is some(correction) and (old db).rulings.row(id) == correction.was
  }

  was = access.ruling_to_change(db, tx.role, id)
  ruling = Ruling { ..entry.over(Entry(was)).to_ruling(), is_struck_out: was.is_struck_out }
  if ruling != was {
    check_fits(db, id, ruling)
    db.put_ruling(edit tx, id, ruling, :corrected, detail: differences(db, was, ruling))
  }

  Entry(ruling)
}

pub type Reason = Text
  where not it.is_blank() and it.char_count() <= 500, "Give a reason, in up to 500 characters."

// For a ruling that should never have been entered. It then counts on no day at all.
export mutation strike_out(
  edit db: State,
  edit tx: Tx,
  id: Text,
  seen: Seen<SavedEntry>,
  reason: Reason,
) {
  was = access.ruling_to_change(db, tx.role, id)
  seen.check_unchanged(SavedEntry(was))
  if was.is_struck_out { fail calls.invalid("It has already been struck out.") }
  db.put_ruling(edit tx, id, Ruling { ..was, is_struck_out: true }, :struck_out, detail: reason)
}

export mutation put_back(edit db: State, edit tx: Tx, id: Text, seen: Seen<SavedEntry>) {
  was = access.ruling_to_change(db, tx.role, id)
  seen.check_unchanged(SavedEntry(was))
  if not was.is_struck_out { fail calls.invalid("It isn't struck out.") }
  db.put_ruling(edit tx, id, Ruling { ..was, is_struck_out: false }, :put_back)
}

// ## Undoing a correction

// `detail` says what would be put back, and `outline` is for the preview.
pub data Undo { correction_id: Text, detail: Text, outline: Outline }

// This is none unless the ruling's latest change is a correction that can be undone.
export query to_undo(user: User, db: State, id: Text) -> Undo? {
  correction = try access.correction_to_undo(db, user.role, id)
  Ruling { rank, starts, sets_aside, replaces, stays, last_day, .. } = correction.was
  Undo {
    correction_id: correction.id,
    detail: what_is_put_back(db, access.ruling_to_change(db, user.role, id), correction.was),
    outline: Outline { rank, starts, sets_aside, replaces, stays, last_day },
  }
}

// It goes by the correction's id, since a ruling may have changed and still look as it did.
export mutation undo(edit db: State, edit tx: Tx, id: Text, correction_id: Text) {
  // rules.stet proves that `was` is the ruling as it was just before its latest change.
  claim if succeeds {
    (old db).undoable.row(id) is some(latest)
      and latest.id == correction_id
      and db.rulings.row(id) == latest.was
      and db.undoable.row(id) is none
  }

  claim db.rulings.differs_only_at((old db).rulings, id)

  corrected = access.ruling_to_change(db, tx.role, id)
  correction = access.correction_to_undo(db, tx.role, id) else fail changed_meanwhile()
  if correction.id != correction_id { fail changed_meanwhile() }

  // The other rulings may have changed since. There's no form here, so this names no field.
  check_fits(db, id, correction.was) catch refusal {
    fail calls.invalid("This can't be undone as the library now stands. {refusal.message}")
  }

  detail = what_is_put_back(db, corrected, correction.was)
  db.put_ruling(edit tx, id, correction.was, :undid, detail: detail)
}

fn changed_meanwhile() -> calls.CallError {
  calls.invalid("This ruling has changed since you pressed “Undo”, so nothing was undone.")
}

// ## What's refused

fn check_fits(db: State, id: Str, ruling: Ruling) {
  check_is_not_a_copy(db, id, ruling.citation)
  if ruling.ends_before_it_starts() {
    fail calls.invalid("The last day can't be before the starting date.", field: "last_day")
  }

  for link in Link.all { check_names_earlier_ones(db, id, ruling, link) }
  if ruling.named_twice() is some((link, other_id)) {
    fail calls.invalid(
      "“{citation_of(db, other_id)}” is in two lists. Keep it in just one.",
      field: link.name,
    )
  }

  check_comes_before_its_challengers(db, id, ruling)
}

// If a ruling were here twice, setting one copy aside would leave the other standing.
fn check_is_not_a_copy(db: State, id: Str, citation: Str) {
  (other_id, other) = db.rulings.find(it => it.citation, citation_key(citation)) else return
  if other_id == id { return }
  hint = if other.is_struck_out { " It was struck out, and can be put back." } else { "" }
  fail calls.invalid("“{other.citation}” is already in the library.{hint}", field: "citation")
}

// A ruling may go against a higher one. That's worth recording, though it has no effect.
fn check_names_earlier_ones(db: State, id: Str, ruling: Ruling, link: Link) {
  for other_id in ruling.named(link) {
    if other_id == id {
      fail calls.invalid("A ruling can't {link.do_to("itself")}.", field: link.name)
    }

    other = db.rulings.get(other_id)
      else fail calls.invalid("One of those rulings isn't in the library.", field: link.name)
    if other.starts >= ruling.starts {
      fail calls.invalid(
        "“{other.citation}” starts on {dates.written(other.starts)}. A ruling can only {link.verb}{link.particle} one that starts earlier.",
        field: link.name,
      )
    }
  }
}

// Otherwise moving a date would quietly undo another ruling's effect.
fn check_comes_before_its_challengers(db: State, id: Str, ruling: Ruling) {
  for later in db.rulings.all().values() {
    if later.starts > ruling.starts { continue }
    link = Link.all.first_where(it => later.named(it).has(id)) else continue
    fail calls.invalid(
      "“{later.citation}” names this ruling under “{link.label}” and starts on {dates.written(later.starts)}, so this one has to start before then.{why_it_has_no_say(later, ruling)}",
      field: "starts",
    )
  }
}

// This is a sentence to add, or "" if the later ruling could count against the other.
fn why_it_has_no_say(later: Ruling, ruling: Ruling) -> Text {
  var reasons = List<Text>()
  if later.is_struck_out { reasons.push("struck out") }
  if later.rank.height < ruling.rank.height { reasons.push("too low in rank to count") }
  if reasons.is_empty() { return "" }
  " That's so even though “{later.citation}” is {reasons.join(" and ")}."
}

// ## What the history says of a correction or an undo

fn differences(db: State, was: Ruling, ruling: Ruling) -> Text {
  var lines = List<Text>()
  if ruling.citation != was.citation { lines.push("It was cited as “{was.citation}”.") }
  lines += rank_and_date_differences(was, ruling)
  for link in Link.all {
    for id in ruling.named(link).filter(it => not was.named(link).has(it)) {
      lines.push("It now {link.does} “{citation_of(db, id)}”.")
    }

    for id in was.named(link).filter(it => not ruling.named(link).has(it)) {
      lines.push("It no longer {link.does} “{citation_of(db, id)}”.")
    }
  }

  if ruling.holding != was.holding { lines.push("It used to read: {was.holding}") }
  lines.join("\n")
}

// This gives the mistaken words too, since no other line of the history has them.
fn what_is_put_back(db: State, corrected: Ruling, ruling: Ruling) -> Text {
  var lines = List<Text>()
  if ruling.citation != corrected.citation {
    lines.push("Citation: “{corrected.citation}” → “{ruling.citation}”")
  }

  lines += rank_and_date_differences(corrected, ruling)
  for link in Link.all {
    (mistaken, right) = (corrected.named(link), ruling.named(link))
    if mistaken != right {
      lines.push("{link.label}: {written_list(db, mistaken)} → {written_list(db, right)}.")
    }
  }

  if ruling.holding != corrected.holding {
    lines.push("What it holds: “{corrected.holding}” → “{ruling.holding}”")
  }

  lines.join("\n")
}

fn rank_and_date_differences(was: Ruling, ruling: Ruling) -> List<Text> {
  var lines = List<Text>()
  if ruling.rank != was.rank { lines.push("Rank: {was.rank.label} → {ruling.rank.label}.") }
  if ruling.starts != was.starts {
    lines.push("Starting date: {dates.written(was.starts)} → {dates.written(ruling.starts)}.")
  }

  if ruling.last_day != was.last_day {
    lines.push("Last day: {written_last_day(was)} → {written_last_day(ruling)}.")
  }

  lines
}

fn written_last_day(ruling: Ruling) -> Text {
  ruling.last_day.map(last => dates.written(last)) else "none"
}

fn written_list(db: State, ids: [Text]) -> Text {
  if ids.is_empty() { "none" } else { ids.map(id => "“{citation_of(db, id)}”").join(", ") }
}

fn citation_of(db: State, id: Str) -> Text {
  db.rulings.get(id)?.citation else panic("a ruling is never deleted")
}
