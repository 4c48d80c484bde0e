// Which changes to the rulings are listed on a note's card.
part of advice

// The note is reassessed, and the event is listed if it disturbs the note. The first part of an
// event's key is the ruling's id.
pub fn Note.after_event(
  self,
  event: (Text, Text),
  was: Casebook,
  book: Casebook,
  deed: Deed,
) -> Note {
  claim result.has_gained_nothing_since(self)
  claim result.is_approved_only_if_supported(book) and result.approves_no_unseen_return(book)
  claim result == Note { ..@reassessed(was, book), causes: result.causes }
  claim if disturbs(event.0, deed, was, book, @wording.rests_on) {
    result.causes == @causes + [event]
  } else {
    result.causes == @causes
  }

  var note = @reassessed(was, book)
  if disturbs(event.0, deed, was, book, @wording.rests_on) { note.causes.push(event) }
  note
}

// The consultant approves a note's reasons as well as its days, and one ruling can take over from
// another without changing a day. So a change disturbs a note that rests on `ids` if its ruling is
// in the note's timeline, before or after, or if it alters the note's support. The one exception is
// a new entry that makes no ruling there count on other days, which tells her nothing.
fn disturbs(changed_id: Str, deed: Deed, was: Casebook, book: Casebook, ids: [Text]) -> Bool {
  spec was_there = any it in was.behind_note(ids) { it.id == changed_id }
  spec is_there = any it in book.behind_note(ids) { it.id == changed_id }
  spec has_shifted = any it in was.behind_note(ids) {
    any day: Date { was.counts(it, day) != book.counts(it, day) }
  }

  spec has_other_support = any day: Date { all_stand(was, ids, day) != all_stand(book, ids, day) }
  claim result
    == (was_there or (is_there and (deed is not :entered or has_shifted)) or has_other_support)
  claim if ids.has(changed_id) { result }

  factors = was.behind_note(ids)
  if factors.any(it => it.id == changed_id) { return true }
  if deed is not :entered and book.behind_note(ids).any(it => it.id == changed_id) { return true }
  if factors.all(it => counts_as_before(was, book, it)) { return false }

  // Comparing the support means that no change to it is missed, even if a timeline is wrong.
  book.behind_note(ids).any(it => it.id == changed_id)
    or not support(was, ids).is_same_as(support(book, ids))
}

fn counts_as_before(was: Casebook, book: Casebook, factor: Factor) -> Bool {
  claim result == every day: Date { was.counts(factor, day) == book.counts(factor, day) }

  was.standing.get(factor.id) == book.standing.get(factor.id)
    or was.days_counting(factor).is_same_as(book.days_counting(factor))
}
