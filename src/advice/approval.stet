// What's left of a note's approval as its rulings or its wording change between reviews.
part of advice

pub spec fn Note.is_approved_only_if_supported(self, book: Casebook) -> Bool {
  opaque

  every day: Date {
    if @approved.has(day) { all_stand(book, @wording.rests_on, day) }
  }
}

spec fn Note.is_newly_unsafe(self, book: Casebook, day: Date) -> Bool {
  is_unsafe(book, @wording.rests_on, day) and not @was_unsafe_at_review(book, day)
}

pub spec fn Note.approves_no_unseen_return(self, book: Casebook) -> Bool {
  opaque

  every fell: Date, later: Date {
    if fell < later and @is_newly_unsafe(book, fell) { not @approved.has(later) }
  }
}

// Once they're recorded, only a review changes them.
pub fn Note.keeps_unsafe_days_of(self, was: Note) -> Bool {
  was.unsafe_at_review is none or @unsafe_at_review == was.unsafe_at_review
}

// The days on which it's unsafe, and wasn't at its last review.
fn Note.newly_unsafe_days(self, book: Casebook) -> Days {
  claim every day: Date { result.has(day) == @is_newly_unsafe(book, day) }

  unsafe_days(book, @wording.rests_on).without(@days_unsafe_at_review(book))
}

// The note as it is once its rulings have changed from `was` to `book`.
pub fn Note.reassessed(self, was: Casebook, book: Casebook) -> Note {
  claim result.wording == @wording and result.unsafe_at_review == @days_unsafe_at_review(was)

  @after_change(was, @wording, book)
}

pub fn Note.reworded(self, book: Casebook, wording: Wording) -> Note {
  require not wording.rests_on.is_empty()
  claim result.wording == wording and result.unsafe_at_review == @days_unsafe_at_review(book)

  @after_change(book, wording, book)
}

// A day that has lost its support loses its approval too, which doesn't come back when the support
// does. So does every day after one that's newly unsafe, since the same change may have brought
// both the loss and a return.
fn Note.after_change(self, was: Casebook, wording: Wording, book: Casebook) -> Note {
  require not wording.rests_on.is_empty()
  claim result == Note {
    ..self,
    wording,
    approved: result.approved,
    unsafe_at_review: result.unsafe_at_review,
  }

  claim result.keeps_unsafe_days_of(self)
  claim result.unsafe_at_review is some(days)
    and every day: Date { days.has(day) == @was_unsafe_at_review(was, day) }

  claim result.is_approved_only_if_supported(book) and result.approves_no_unseen_return(book)
  claim every day: Date {
    result.approved.has(day)
      == (@approved.has(day)
        and all_stand(book, wording.rests_on, day)
        and not (any fell: Date { fell < day and result.is_newly_unsafe(book, fell) }))
  }

  var note = Note { ..self, wording, unsafe_at_review: @days_unsafe_at_review(was) }
  held_back = note.newly_unsafe_days(book).onwards()
  note.approved = @approved.shared_with(support(book, wording.rests_on)).without(held_back)
  note
}

// This is all that a change by anyone but the consultant may do to a note.
pub spec fn Note.has_gained_nothing_since(self, was: Note) -> Bool {
  @wording == was.wording
    and @reviewed_at == was.reviewed_at
    and @reviewed_support == was.reviewed_support
    and @keeps_unsafe_days_of(was)
    and @causes.size >= was.causes.size
    and every day: Date { was.approved.has(day) or not @approved.has(day) }
}

// The same test, in a form that rules.stet can run.
pub fn Note.is_within(self, was: Note) -> Bool {
  claim result == @has_gained_nothing_since(was)

  @wording == was.wording
    and @reviewed_at == was.reviewed_at
    and @reviewed_support == was.reviewed_support
    and @keeps_unsafe_days_of(was)
    and @approved.is_within(was.approved)
    and @causes.size >= was.causes.size
}

// ## The harm that mustn't happen

// Whatever is done to the rulings, no client is then told that a note is current on a day when it
// wasn't before. rules.stet proves that every saved note is as this requires.
pub proof fn no_entry_makes_a_note_current(
  note: Note,
  before: Casebook,
  after: Casebook,
  day: Date,
) {
  require note.approved.is_within(support(before, note.wording.rests_on))
  claim if note.reassessed(before, after).verdict(after, day) is :current {
    note.verdict(before, day) is :current
  }
}

// Whatever she reviewed, and whatever was changed in between, a client who is told that a note is
// unsafe on some day isn't told that it's current on a later one, unless she saw it unsafe that
// day.
pub proof fn no_unseen_gap_is_followed_by_current_days(
  wording: Wording,
  now: Moment,
  first: Casebook,
  between: Casebook,
  last: Casebook,
  fell: Date,
  later: Date,
) {
  require not wording.rests_on.is_empty() and fell < later
  require wording.rests_on.all(id => first.rulings.has(id) and last.rulings.has(id))

  spec seen = reviewed(first, wording, now)
  spec note = seen.reassessed(first, between).reassessed(between, last)
  claim if note.verdict(last, fell) is :unsafe and note.verdict(last, later) is :current {
    seen.verdict(first, fell) is :unsafe
  }
}
