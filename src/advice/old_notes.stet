// Earlier releases didn't record which days were unsafe at a review, so for their notes those days
// are worked out. Of the days that weren't supported then, any after one that was must have been
// unsafe. There's no telling with the rest, so she's taken to have seen those that are unsafe in
// `book`. `after_change` saves that answer, so it doesn't follow later changes.
part of advice

spec fn Note.was_unsafe_at_review(self, book: Casebook, day: Date) -> Bool {
  if @unsafe_at_review is some(recorded) { return recorded.has(day) }
  not @reviewed_support.has(day)
    and (is_unsafe(book, @wording.rests_on, day)
      or any earlier: Date { earlier < day and @reviewed_support.has(earlier) })
}

fn Note.days_unsafe_at_review(self, book: Casebook) -> Days {
  claim every day: Date { result.has(day) == @was_unsafe_at_review(book, day) }
  claim if @unsafe_at_review is some(recorded) { result == recorded }

  if @unsafe_at_review is some(recorded) { return recorded }
  in_force = @reviewed_support.onwards().joined_with(unsafe_days(book, @wording.rests_on))
  in_force.without(@reviewed_support)
}
