// What a note is, and when a client may rely on it.
import time { Date }
import ../share/days { Days }
import ../share/deeds { Deed }
import ../share/statuses { Verdict }
import ../share/topics { Topic }
import ./casebook { Casebook, Factor }
import ./standing { stands }

pub type Title = Text
  where not it.is_blank() and it.char_count() <= 150, "Enter a title of up to 150 characters."

pub type AdviceText = Text
  where not it.is_blank() and it.char_count() <= 5_000,
    "Write the advice, in up to 5,000 characters."

// What the consultant writes. `rests_on` has the ids of rulings.
pub data Wording { title: Title, topic: Topic, advice: AdviceText, rests_on: List<Text> = [] }

// A published note.
pub data Note {
  wording: Wording,
  reviewed_at: Moment,
  reviewed_support: Days,           // when it was supported, as things stood at that review
  approved: Days,                   // what `reassessed` has left of those days since
  causes: List<(Text, Text)> = [],  // the keys of the events that have touched it since
  reviewed_gaps: Days? = none,      // when it was unsafe at that review, if that was recorded
} where not wording.rests_on.is_empty()

// A note that rests on nothing isn't supported.
pub spec fn all_stand(book: Casebook, ids: [Text], day: Date) -> Bool {
  ids.size > 0 and (every id in ids { stands(book.standing, id, day) })
}

// One of these rulings only starts after this day.
pub spec fn any_yet_to_start(book: Casebook, ids: [Text], day: Date) -> Bool {
  any id in ids { book.rulings.get(id) is some(ruling) and day < ruling.starts }
}

spec fn have_started(book: Casebook, ids: [Text], day: Date) -> Bool {
  every id in ids { book.rulings.get(id) is some(it) and it.starts <= day }
}

spec fn is_unsafe(book: Casebook, ids: [Text], day: Date) -> Bool {
  have_started(book, ids, day) and not all_stand(book, ids, day)
}

// The days on which every one of these rulings stands.
pub fn support(book: Casebook, ids: [Text]) -> Days {
  claim every day: Date { result.has(day) == all_stand(book, ids, day) }

  first = ids.first() else return Days.empty()
  var shared = book.days_standing(first)
  for id in ids { shared = shared.shared_with(book.days_standing(id)) }
  shared
}

fn unsafe_days(book: Casebook, ids: [Text]) -> Days {
  claim every day: Date { result.has(day) == is_unsafe(book, ids, day) }

  all_started(book, ids).without(support(book, ids))
}

pub spec fn Note.is_approved_only_if_supported(self, book: Casebook) -> Bool {
  opaque

  every day: Date {
    if @approved.has(day) { all_stand(book, @wording.rests_on, day) }
  }
}

// It's unsafe on this day, and wasn't at its last review.
spec fn Note.has_fallen(self, book: Casebook, day: Date) -> Bool {
  is_unsafe(book, @wording.rests_on, day)
    and if @reviewed_gaps is some(gaps) { not gaps.has(day) } else { @reviewed_support.has(day) }
}

pub spec fn Note.approves_no_unseen_return(self, book: Casebook) -> Bool {
  opaque

  every fell: Date, later: Date {
    if fell < later and @has_fallen(book, fell) { not @approved.has(later) }
  }
}

pub spec fn Note.approves_no_more_than(self, was: Note) -> Bool {
  @keeps_the_gaps_of(was) and every day: Date { was.approved.has(day) or not @approved.has(day) }
}

pub fn Note.keeps_the_gaps_of(self, was: Note) -> Bool {
  was.reviewed_gaps is none or @reviewed_gaps == was.reviewed_gaps
}

// The note as it is once the consultant has published or reviewed it.
pub fn reviewed(book: Casebook, wording: Wording, now: Moment) -> Note {
  require not wording.rests_on.is_empty()
  claim result.wording == wording and not result.needs_review(book)
  claim result.reviewed_support == result.approved and result.is_approved_only_if_supported(book)
  claim result.approves_no_unseen_return(book)
  claim every day: Date {
    result.approved.has(day) == all_stand(book, wording.rests_on, day)
  }

  claim result.reviewed_gaps is some(gaps)
    and every day: Date { gaps.has(day) == (result.verdict(book, day) is :unsafe) }

  supported = support(book, wording.rests_on)
  Note {
    wording,
    reviewed_at: now,
    reviewed_support: supported,
    approved: supported,
    reviewed_gaps: unsafe_days(book, wording.rests_on),
  }
}

// Earlier releases didn't record a review's gaps, so this has to come before any change to a note
// or its rulings. Of the days that weren't supported then, those after one that was were unsafe.
// There's no telling with the rest, so she's taken to have seen those that are unsafe now.
pub fn Note.with_gaps_recorded(self, book: Casebook) -> Note {
  claim result == Note { ..self, reviewed_gaps: result.reviewed_gaps }
  claim result.reviewed_gaps is not none and result.keeps_the_gaps_of(self)
  claim if @reviewed_gaps is none and result.reviewed_gaps is some(gaps) {
    every day: Date {
      gaps.has(day)
        == (not @reviewed_support.has(day)
          and (is_unsafe(book, @wording.rests_on, day)
            or any earlier: Date { earlier < day and @reviewed_support.has(earlier) }))
    }
  }

  if @reviewed_gaps is not none { return self }
  in_force = @reviewed_support.onwards().joined_with(unsafe_days(book, @wording.rests_on))
  Note { ..self, reviewed_gaps: in_force.without(@reviewed_support) }
}

// The days on which it's unsafe, and wasn't at its last review.
fn Note.fallen(self, book: Casebook) -> Days {
  claim every day: Date { result.has(day) == @has_fallen(book, day) }

  unsafe = unsafe_days(book, @wording.rests_on)
  gaps = @reviewed_gaps else return unsafe.shared_with(@reviewed_support)
  unsafe.without(gaps)
}

// The note as it is after a change to its rulings. A day that has lost its support loses its
// approval too, which doesn't come back when the support does. So does every day after one that has
// become unsafe, since the same change may have brought both the loss and a return.
pub fn Note.reassessed(self, book: Casebook) -> Note {
  proved require @reviewed_gaps is not none
  claim result == Note { ..self, approved: result.approved }
  claim result.is_approved_only_if_supported(book) and result.approves_no_unseen_return(book)
  claim every day: Date {
    result.approved.has(day)
      == (@approved.has(day)
        and all_stand(book, @wording.rests_on, day)
        and not (any fell: Date { fell < day and @has_fallen(book, fell) }))
  }

  supported = support(book, @wording.rests_on)
  Note { ..self, approved: @approved.shared_with(supported).without(@fallen(book).onwards()) }
}

// The same, and the event is noted for the consultant if it disturbs the note. The first part of an
// event's key is the ruling's id.
pub fn Note.after_event(
  self,
  event: (Text, Text),
  was: Casebook,
  book: Casebook,
  deed: Deed,
) -> Note {
  claim result.has_gained_nothing_since(self) and result.is_approved_only_if_supported(book)
  claim result == Note { ..@with_gaps_recorded(was).reassessed(book), causes: result.causes }
  claim result.approves_no_more_than(self) and result.approves_no_unseen_return(book)
  claim if disturbs(event.0, deed, was, book, @wording.rests_on) {
    result.causes == @causes + [event]
  } else {
    result.causes == @causes
  }

  var note = @with_gaps_recorded(was).reassessed(book)
  if disturbs(event.0, deed, was, book, @wording.rests_on) { note.causes.push(event) }
  note
}

// The changed ruling was in the timeline of a note that rests on `ids`. Or it has joined it, and
// one that was there now counts on other days. The note's own days don't tell, since one ruling can
// take over from another. They're compared so that no change to them relies on finding the
// timeline. Unless it's a new entry, joining is enough, or she might see that a ruling was struck
// out or corrected, and not that it's back.
fn disturbs(changed_id: Str, deed: Deed, was: Casebook, book: Casebook, ids: [Text]) -> Bool {
  spec was_there = any it in was.behind_note(ids) { it.id == changed_id }
  spec is_there = any it in book.behind_note(ids) { it.id == changed_id }
  spec has_shifted = any it in was.behind_note(ids) {
    any day: Date { was.counts(it, day) != book.counts(it, day) }
  }

  spec has_other_support = any day: Date { all_stand(was, ids, day) != all_stand(book, ids, day) }
  claim result
    == (was_there or (is_there and (deed is not :entered or has_shifted)) or has_other_support)
  claim if ids.has(changed_id) { result }

  factors = was.behind_note(ids)
  if factors.any(it => it.id == changed_id) { return true }
  if deed is not :entered and book.behind_note(ids).any(it => it.id == changed_id) { return true }
  if factors.all(it => counts_as_before(was, book, it)) { return false }
  book.behind_note(ids).any(it => it.id == changed_id)
    or not support(was, ids).is_same_as(support(book, ids))
}

fn counts_as_before(was: Casebook, book: Casebook, factor: Factor) -> Bool {
  claim result == every day: Date { was.counts(factor, day) == book.counts(factor, day) }

  was.standing.get(factor.id) == book.standing.get(factor.id)
    or was.days_counting(factor).is_same_as(book.days_counting(factor))
}

// This is all that a change by anyone but the consultant may do to a note.
pub fn Note.has_gained_nothing_since(self, was: Note) -> Bool {
  claim if result { @approves_no_more_than(was) }

  @wording == was.wording
    and @reviewed_at == was.reviewed_at
    and @reviewed_support == was.reviewed_support
    and @keeps_the_gaps_of(was)
    and @approved.is_within(was.approved)
    and @causes.size >= was.causes.size
}

pub fn Note.verdict(self, book: Casebook, day: Date) -> Verdict {
  spec is_supported = all_stand(book, @wording.rests_on, day)
  claim (result is :current) == (is_supported and @approved.has(day))
  claim (result is :awaiting_review) == (is_supported and not @approved.has(day))

  // `State.invariants` keeps every saved note resting on rulings that are in the library.
  claim if @wording.rests_on.all(id => book.rulings.has(id)) {
    (result is :not_started) == any_yet_to_start(book, @wording.rests_on, day)
  }

  if support(book, @wording.rests_on).has(day) {
    return if @approved.has(day) { :current } else { :awaiting_review }
  }

  if all_started(book, @wording.rests_on).has(day) { :unsafe } else { :not_started }
}

// A note is about the time from when the last of its rulings starts.
fn all_started(book: Casebook, ids: [Text]) -> Days {
  claim every day: Date { result.has(day) == have_started(book, ids, day) }

  var started = Days.always()
  for done, id in ids {
    invariant every day: Date { started.has(day) == have_started(book, ids[..done], day) }

    ruling = book.rulings.get(id) else return Days.empty()
    started = started.shared_with(Days.since(ruling.starts))
  }

  started
}

// The days that get each verdict. Any other is before the note's time.
pub data Verdicts { current: Days, awaiting_review: Days, unsafe: Days }

pub fn Note.verdicts(self, book: Casebook) -> Verdicts {
  claim every day: Date { result.current.has(day) == (@verdict(book, day) is :current) }
  claim every day: Date {
    result.awaiting_review.has(day) == (@verdict(book, day) is :awaiting_review)
  }

  claim every day: Date { result.unsafe.has(day) == (@verdict(book, day) is :unsafe) }

  supported = support(book, @wording.rests_on)
  Verdicts {
    current: supported.shared_with(@approved),
    awaiting_review: supported.without(@approved),
    unsafe: unsafe_days(book, @wording.rests_on),
  }
}

// The first day after this one on which a note that's current will no longer be.
pub fn Note.ends(self, book: Casebook, day: Date) -> Date? {
  claim if result is some(end) { day < end and @verdict(book, end) is not :current }
  claim if @verdict(book, day) is not :current { result is none }
  claim every later: Date {
    if @verdict(book, day) is :current
        and day <= later
        and not (result is some(end) and end <= later) {
      @verdict(book, later) is :current
    }
  }

  @verdicts(book).current.period_of(day)?.until
}

// ## Reviewing

pub fn Note.lost(self, book: Casebook) -> Days {
  claim every day: Date {
    result.has(day)
      == (@has_fallen(book, day)
        or (@reviewed_support.has(day) and not all_stand(book, @wording.rests_on, day)))
  }

  @fallen(book).joined_with(@reviewed_support.without(support(book, @wording.rests_on)))
}

pub fn Note.returned(self, book: Casebook) -> Days {
  claim every day: Date { result.has(day) == (@verdict(book, day) is :awaiting_review) }

  support(book, @wording.rests_on).without(@approved)
}

pub fn Note.needs_review(self, book: Casebook) -> Bool {
  // A note isn't left off the list while clients are waiting for it, or while it has a loss that
  // the consultant hasn't seen.
  claim every day: Date {
    if all_stand(book, @wording.rests_on, day) {
      @approved.has(day) or result
    } else {
      not (@reviewed_support.has(day) or @has_fallen(book, day)) or result
    }
  }

  // Otherwise it's on the list just if an event has touched it.
  claim if every day: Date { not @lost(book).has(day) and not @returned(book).has(day) } {
    result == (not @causes.is_empty())
  }

  not (@causes.is_empty() and @lost(book).is_empty() and @returned(book).is_empty())
}

// ## The harm that mustn't happen

// Whatever is done to the rulings, no client is then told that a note is current on a day when it
// wasn't before. rules.stet proves that every saved note is as this requires.
pub proof fn no_entry_makes_a_note_current(
  note: Note,
  before: Casebook,
  after: Casebook,
  day: Date,
) {
  require note.approved.is_within(support(before, note.wording.rests_on))
  claim if note.with_gaps_recorded(before).reassessed(after).verdict(after, day) is :current {
    note.verdict(before, day) is :current
  }
}

// Whatever she reviewed, and whatever was changed in between, a client who is told that a note is
// unsafe on some day isn't told that it's current on a later one, unless she saw it unsafe that
// day.
pub proof fn no_unseen_gap_is_followed_by_current_days(
  wording: Wording,
  now: Moment,
  first: Casebook,
  between: Casebook,
  last: Casebook,
  fell: Date,
  later: Date,
) {
  require not wording.rests_on.is_empty() and fell < later
  require wording.rests_on.all(id => first.rulings.has(id) and last.rulings.has(id))

  spec seen = reviewed(first, wording, now)
  spec note = seen.reassessed(between).reassessed(last)
  claim if note.verdict(last, fell) is :unsafe and note.verdict(last, later) is :current {
    seen.verdict(first, fell) is :unsafe
  }
}
