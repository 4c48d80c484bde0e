// What a review approves, and what the consultant has to look at before the next one.
part of advice

// The note as it is once the consultant has published or reviewed it.
pub fn reviewed(book: Casebook, wording: Wording, now: Moment) -> Note {
  require not wording.rests_on.is_empty()
  claim result.wording == wording and not result.needs_review(book)
  claim result.reviewed_support == result.approved and result.is_approved_only_if_supported(book)
  claim result.approves_no_unseen_return(book)
  claim every day: Date {
    result.approved.has(day) == all_stand(book, wording.rests_on, day)
  }

  claim result.unsafe_at_review is some(days)
    and every day: Date { days.has(day) == (result.verdict(book, day) is :unsafe) }

  supported = support(book, wording.rests_on)
  Note {
    wording,
    reviewed_at: now,
    reviewed_support: supported,
    approved: supported,
    unsafe_at_review: unsafe_days(book, wording.rests_on),
  }
}

// The days that her card gives as not supported. Beside those that are newly unsafe, it has any
// that were supported at that review, and are now before the note's time.
pub fn Note.lost_since_review(self, book: Casebook) -> Days {
  claim every day: Date {
    result.has(day)
      == (@is_newly_unsafe(book, day)
        or (@reviewed_support.has(day) and not all_stand(book, @wording.rests_on, day)))
  }

  @newly_unsafe_days(book).joined_with(@reviewed_support.without(support(book, @wording.rests_on)))
}

// The days that her card gives as waiting for her approval.
pub fn Note.returned(self, book: Casebook) -> Days {
  claim every day: Date { result.has(day) == (@verdict(book, day) is :awaiting_review) }

  support(book, @wording.rests_on).without(@approved)
}

pub fn Note.needs_review(self, book: Casebook) -> Bool {
  // A note isn't left off the list while clients are waiting for it, or while it has a loss that
  // the consultant hasn't seen.
  claim every day: Date {
    if all_stand(book, @wording.rests_on, day) {
      @approved.has(day) or result
    } else {
      not (@reviewed_support.has(day) or @is_newly_unsafe(book, day)) or result
    }
  }

  // Otherwise it's on the list just if an event has touched it.
  claim if every day: Date {
    not @lost_since_review(book).has(day) and not @returned(book).has(day)
  } {
    result == (not @causes.is_empty())
  }

  not (@causes.is_empty() and @lost_since_review(book).is_empty() and @returned(book).is_empty())
}
