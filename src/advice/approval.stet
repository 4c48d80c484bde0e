// What's left of a note's approval as its rulings or its wording change between reviews.
part of advice

pub spec fn Note.is_approved_only_if_supported(self, book: Casebook) -> Bool {
  opaque

  every day: Date {
    if @approved.has(day) { all_stand(book, @wording.rests_on, day) }
  }
}

// It's unsafe on this day, and wasn't at its last review.
spec fn Note.has_fallen(self, book: Casebook, day: Date) -> Bool {
  is_unsafe(book, @wording.rests_on, day)
    and if @reviewed_gaps is some(gaps) { not gaps.has(day) } else { @reviewed_support.has(day) }
}

pub spec fn Note.approves_no_unseen_return(self, book: Casebook) -> Bool {
  opaque

  every fell: Date, later: Date {
    if fell < later and @has_fallen(book, fell) { not @approved.has(later) }
  }
}

pub spec fn Note.approves_no_more_than(self, was: Note) -> Bool {
  @keeps_the_gaps_of(was) and every day: Date { was.approved.has(day) or not @approved.has(day) }
}

pub fn Note.keeps_the_gaps_of(self, was: Note) -> Bool {
  was.reviewed_gaps is none or @reviewed_gaps == was.reviewed_gaps
}

// Earlier releases didn't record a review's gaps, so this has to come before any change to a note
// or its rulings. Of the days that weren't supported then, those after one that was were unsafe.
// There's no telling with the rest, so she's taken to have seen those that are unsafe now.
pub fn Note.with_gaps_recorded(self, book: Casebook) -> Note {
  claim result == Note { ..self, reviewed_gaps: result.reviewed_gaps }
  claim result.reviewed_gaps is not none and result.keeps_the_gaps_of(self)
  claim if @reviewed_gaps is none and result.reviewed_gaps is some(gaps) {
    every day: Date {
      gaps.has(day)
        == (not @reviewed_support.has(day)
          and (is_unsafe(book, @wording.rests_on, day)
            or any earlier: Date { earlier < day and @reviewed_support.has(earlier) }))
    }
  }

  if @reviewed_gaps is not none { return self }
  in_force = @reviewed_support.onwards().joined_with(unsafe_days(book, @wording.rests_on))
  Note { ..self, reviewed_gaps: in_force.without(@reviewed_support) }
}

// The days on which it's unsafe, and wasn't at its last review.
fn Note.fallen(self, book: Casebook) -> Days {
  claim every day: Date { result.has(day) == @has_fallen(book, day) }

  unsafe = unsafe_days(book, @wording.rests_on)
  gaps = @reviewed_gaps else return unsafe.shared_with(@reviewed_support)
  unsafe.without(gaps)
}

// The note as it is after a change to its rulings. A day that has lost its support loses its
// approval too, which doesn't come back when the support does. So does every day after one that has
// become unsafe, since the same change may have brought both the loss and a return.
pub fn Note.reassessed(self, book: Casebook) -> Note {
  proved require @reviewed_gaps is not none
  claim result == Note { ..self, approved: result.approved }
  claim result.is_approved_only_if_supported(book) and result.approves_no_unseen_return(book)
  claim every day: Date {
    result.approved.has(day)
      == (@approved.has(day)
        and all_stand(book, @wording.rests_on, day)
        and not (any fell: Date { fell < day and @has_fallen(book, fell) }))
  }

  supported = support(book, @wording.rests_on)
  Note { ..self, approved: @approved.shared_with(supported).without(@fallen(book).onwards()) }
}

// This is all that a change by anyone but the consultant may do to a note.
pub fn Note.has_gained_nothing_since(self, was: Note) -> Bool {
  claim if result { @approves_no_more_than(was) }

  @wording == was.wording
    and @reviewed_at == was.reviewed_at
    and @reviewed_support == was.reviewed_support
    and @keeps_the_gaps_of(was)
    and @approved.is_within(was.approved)
    and @causes.size >= was.causes.size
}

// ## The harm that mustn't happen

// Whatever is done to the rulings, no client is then told that a note is current on a day when it
// wasn't before. rules.stet proves that every saved note is as this requires.
pub proof fn no_entry_makes_a_note_current(
  note: Note,
  before: Casebook,
  after: Casebook,
  day: Date,
) {
  require note.approved.is_within(support(before, note.wording.rests_on))
  claim if note.with_gaps_recorded(before).reassessed(after).verdict(after, day) is :current {
    note.verdict(before, day) is :current
  }
}

// Whatever she reviewed, and whatever was changed in between, a client who is told that a note is
// unsafe on some day isn't told that it's current on a later one, unless she saw it unsafe that
// day.
pub proof fn no_unseen_gap_is_followed_by_current_days(
  wording: Wording,
  now: Moment,
  first: Casebook,
  between: Casebook,
  last: Casebook,
  fell: Date,
  later: Date,
) {
  require not wording.rests_on.is_empty() and fell < later
  require wording.rests_on.all(id => first.rulings.has(id) and last.rulings.has(id))

  spec seen = reviewed(first, wording, now)
  spec note = seen.reassessed(between).reassessed(last)
  claim if note.verdict(last, fell) is :unsafe and note.verdict(last, later) is :current {
    seen.verdict(first, fell) is :unsafe
  }
}
