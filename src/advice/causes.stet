// Which changes to the rulings are listed on a note's card.
part of advice

// The same, and the event is noted for the consultant if it disturbs the note. The first part of an
// event's key is the ruling's id.
pub fn Note.after_event(
  self,
  event: (Text, Text),
  was: Casebook,
  book: Casebook,
  deed: Deed,
) -> Note {
  claim result.has_gained_nothing_since(self) and result.is_approved_only_if_supported(book)
  claim result == Note { ..@reassessed(was, book), causes: result.causes }
  claim result.approves_no_more_than(self) and result.approves_no_unseen_return(book)
  claim if disturbs(event.0, deed, was, book, @wording.rests_on) {
    result.causes == @causes + [event]
  } else {
    result.causes == @causes
  }

  var note = @reassessed(was, book)
  if disturbs(event.0, deed, was, book, @wording.rests_on) { note.causes.push(event) }
  note
}

// The changed ruling was in the timeline of a note that rests on `ids`. Or it has joined it, and
// one that was there now counts on other days. The note's own days don't tell, since one ruling can
// take over from another. They're compared so that no change to them relies on finding the
// timeline. Unless it's a new entry, joining is enough, or she might see that a ruling was struck
// out or corrected, and not that it's back.
fn disturbs(changed_id: Str, deed: Deed, was: Casebook, book: Casebook, ids: [Text]) -> Bool {
  spec was_there = any it in was.behind_note(ids) { it.id == changed_id }
  spec is_there = any it in book.behind_note(ids) { it.id == changed_id }
  spec has_shifted = any it in was.behind_note(ids) {
    any day: Date { was.counts(it, day) != book.counts(it, day) }
  }

  spec has_other_support = any day: Date { all_stand(was, ids, day) != all_stand(book, ids, day) }
  claim result
    == (was_there or (is_there and (deed is not :entered or has_shifted)) or has_other_support)
  claim if ids.has(changed_id) { result }

  factors = was.behind_note(ids)
  if factors.any(it => it.id == changed_id) { return true }
  if deed is not :entered and book.behind_note(ids).any(it => it.id == changed_id) { return true }
  if factors.all(it => counts_as_before(was, book, it)) { return false }
  book.behind_note(ids).any(it => it.id == changed_id)
    or not support(was, ids).is_same_as(support(book, ids))
}

fn counts_as_before(was: Casebook, book: Casebook, factor: Factor) -> Bool {
  claim result == every day: Date { was.counts(factor, day) == book.counts(factor, day) }

  was.standing.get(factor.id) == book.standing.get(factor.id)
    or was.days_counting(factor).is_same_as(book.days_counting(factor))
}
