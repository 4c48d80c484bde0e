// What a client is told about a note.
part of advice

pub fn Note.verdict(self, book: Casebook, day: Date) -> Verdict {
  spec is_supported = all_stand(book, @wording.rests_on, day)
  claim (result is :current) == (is_supported and @approved.has(day))
  claim (result is :awaiting_review) == (is_supported and not @approved.has(day))

  // `State.invariants` keeps every saved note resting on rulings that are in the library.
  claim if @wording.rests_on.all(id => book.rulings.has(id)) {
    (result is :not_started) == any_yet_to_start(book, @wording.rests_on, day)
  }

  if support(book, @wording.rests_on).has(day) {
    return if @approved.has(day) { :current } else { :awaiting_review }
  }

  if all_started(book, @wording.rests_on).has(day) { :unsafe } else { :not_started }
}

// The days that get each verdict. Any other is before the note's time.
pub data Verdicts { current: Days, awaiting_review: Days, unsafe: Days }

pub fn Note.verdicts(self, book: Casebook) -> Verdicts {
  claim every day: Date { result.current.has(day) == (@verdict(book, day) is :current) }
  claim every day: Date {
    result.awaiting_review.has(day) == (@verdict(book, day) is :awaiting_review)
  }

  claim every day: Date { result.unsafe.has(day) == (@verdict(book, day) is :unsafe) }

  supported = support(book, @wording.rests_on)
  Verdicts {
    current: supported.shared_with(@approved),
    awaiting_review: supported.without(@approved),
    unsafe: unsafe_days(book, @wording.rests_on),
  }
}

// The first day after this one on which a note that's current will no longer be.
pub fn Note.ends(self, book: Casebook, day: Date) -> Date? {
  claim if result is some(end) { day < end and @verdict(book, end) is not :current }
  claim if @verdict(book, day) is not :current { result is none }
  claim every later: Date {
    if @verdict(book, day) is :current
        and day <= later
        and not (result is some(end) and end <= later) {
      @verdict(book, later) is :current
    }
  }

  @verdicts(book).current.period_of(day)?.until
}
