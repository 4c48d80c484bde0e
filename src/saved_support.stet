// What the saved rulings support, said without any of the code that works it out. The rules for
// saved data are proved in these terms.
import time { Date }
import ./advice { Note }
import ./casebook { Casebook }
import ./law { Ruling }
import ./standing

pub type SavedRulings = SpecMap<Text, Ruling>

// A ruling has effect once it has started, unless a later one of its rank or higher sets it aside
// and has effect, or stays it and stands.
spec fn has_effect_among(rulings: SavedRulings, id: Str, day: Date) -> Bool {
  decreases (time_left(rulings, id), 0)

  ruling = rulings.get(id) else return false
  not ruling.is_struck_out
    and ruling.starts <= day
    and not (any later_id: Text {
      rulings.get(later_id) is some(later)
        and prevails(later, ruling)
        and ((later.sets_aside.has(id) and has_effect_among(rulings, later_id, day))
          or (later.stays.has(id) and stands_among(rulings, later_id, day)))
    })
}

// It stands while it has effect, up to its last day, unless such a ruling replaces it and has
// effect.
spec fn stands_among(rulings: SavedRulings, id: Str, day: Date) -> Bool {
  decreases (time_left(rulings, id), 1)

  ruling = rulings.get(id) else return false
  has_effect_among(rulings, id, day)
    and not (ruling.last_day is some(last) and last < day)
    and not (any later_id: Text {
      rulings.get(later_id) is some(later)
        and prevails(later, ruling)
        and later.replaces.has(id)
        and has_effect_among(rulings, later_id, day)
    })
}

spec fn prevails(later: Ruling, ruling: Ruling) -> Bool {
  later.starts > ruling.starts and later.rank.height >= ruling.rank.height
}

// This gets smaller with each later ruling, so a chain of them comes to an end.
spec fn time_left(rulings: SavedRulings, id: Str) -> Int {
  starts = rulings.get(id)?.starts else return 0
  (10_000 - Int(starts.year)) * 1_000 - Int(starts.month) * 32 - Int(starts.day)
}

pub spec fn is_supported(note: Note, rulings: SavedRulings, day: Date) -> Bool {
  every id in note.wording.rests_on { stands_among(rulings, id, day) }
}

pub spec fn approves_only_supported_days(note: Note, rulings: SavedRulings) -> Bool {
  opaque

  every day: Date {
    if note.approved.has(day) { is_supported(note, rulings, day) }
  }
}

// All of the note's rulings have started, and one of them doesn't stand.
spec fn is_unsafe(note: Note, rulings: SavedRulings, day: Date) -> Bool {
  not is_supported(note, rulings, day)
    and every id in note.wording.rests_on { rulings.get(id) is some(it) and it.starts <= day }
}

// Until a note from an earlier release has its unsafe days recorded, only its supported ones are
// known.
spec fn was_not_unsafe(note: Note, day: Date) -> Bool {
  if note.unsafe_at_review is some(days) {
    not days.has(day)
  } else {
    note.reviewed_support.has(day)
  }
}

// If the note is unsafe on a day when it wasn't at its last review, no later day is approved.
pub spec fn approves_no_unseen_return(note: Note, rulings: SavedRulings) -> Bool {
  opaque

  every fell: Date, later: Date {
    if fell < later and was_not_unsafe(note, fell) and is_unsafe(note, rulings, fell) {
      not note.approved.has(later)
    }
  }
}

// A casebook of these rulings comes to the same answers.
pub proof fn casebook_agrees(book: Casebook, rulings: SavedRulings) {
  require every id: Text { book.rulings.get(id) == rulings.get(id) }
  claim every note: Note, day: Date {
    advice.all_stand(book, note.wording.rests_on, day) == is_supported(note, rulings, day)
  }

  claim every note: Note {
    note.is_approved_only_if_supported(book) == approves_only_supported_days(note, rulings)
  }

  claim every note: Note {
    note.approves_no_unseen_return(book) == approves_no_unseen_return(note, rulings)
  }

  prove every id: Text, day: Date {
    standing.stands(book.standing, id, day) == stands_among(rulings, id, day)
  } by {
    ruling_agrees(book, rulings, id, day)
  }
}

proof fn ruling_agrees(book: Casebook, rulings: SavedRulings, id: Text, day: Date) {
  require every other: Text { book.rulings.get(other) == rulings.get(other) }
  claim standing.stands(book.standing, id, day) == stands_among(rulings, id, day)
  claim standing.has_effect(book.standing, id, day) == has_effect_among(rulings, id, day)
  decreases time_left(rulings, id)

  ruling = rulings.get(id) else return
  prove every later_id: Text {
    if rulings.get(later_id) is some(later) and later.starts > ruling.starts {
      standing.stands(book.standing, later_id, day) == stands_among(rulings, later_id, day)
        and standing.has_effect(book.standing, later_id, day)
          == has_effect_among(rulings, later_id, day)
    }
  } by {
    ruling_agrees(book, rulings, later_id, day)
  }
}
