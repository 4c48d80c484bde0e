// Sets of days, such as those on which a ruling stands.
import time { Date }
import ./dates

// `until` is the first day that's left out, or none if the period has no end.
pub data Period { from: Date, until: Date? = none } where is_before(from, until)

fn is_before(day: Date, end: Date?) -> Bool {
  if end is some(first_after) { day < first_after } else { true }
}

pub fn Period.has(self, day: Date) -> Bool { @from <= day and is_before(day, @until) }

// Returns what's left on each side of `cut`.
fn Period.without(self, cut: Period) -> List<Period> {
  claim every day: Date {
    result.any(part => part.has(day)) == (@has(day) and not cut.has(day))
  }

  var parts = List<Period>()
  if @from < cut.from {
    parts.push(Period { from: @from, until: min(cut.from, @until else cut.from) })
  }

  if cut.until is some(cut_end) and is_before(cut_end, @until) {
    parts.push(Period { from: max(cut_end, @from), until: @until })
  }

  parts
}

// Every operation here keeps the periods in order, with a gap after each. Screens rely on that to
// list them, but nothing that decides a note's safety does.
pub data Days { periods: List<Period> = [] }

pub fn Days.since(first: Date) -> Days {
  claim every day: Date { result.has(day) == (first <= day) }

  Days { periods: [Period { from: first }] }
}

pub fn Days.has(self, day: Date) -> Bool { @periods.any(period => period.has(day)) }

pub fn Days.is_empty(self) -> Bool {
  claim result == (every day: Date { not @has(day) })

  if @periods.size > 0 {
    prove @has(@periods[0].from)
  }

  @periods.is_empty()
}

pub fn Days.without(self, other: Days) -> Days {
  claim every day: Date { result.has(day) == (@has(day) and not other.has(day)) }

  var left = copy self
  for cut in other.periods { left = left.without_period(cut) }
  left
}

fn Days.without_period(self, cut: Period) -> Days {
  claim every day: Date { result.has(day) == (@has(day) and not cut.has(day)) }

  Days { periods: @periods.flat_map(period => period.without(cut)) }
}

pub fn Days.shared_with(self, other: Days) -> Days {
  claim every day: Date { result.has(day) == (@has(day) and other.has(day)) }

  @without(@without(other))
}

pub fn Days.is_within(self, other: Days) -> Bool {
  claim result == (every day: Date { not @has(day) or other.has(day) })

  @without(other).is_empty()
}

// The days on which a period begins or ends, in order.
pub fn Days.changes(self) -> List<Date> {
  @periods.flat_map(period => if period.until is some(end) {
    [period.from, end]
  } else {
    [period.from]
  })
}

pub fn Days.last_change(self, day: Date) -> Date? { @changes().last_where(change => change <= day) }

// As in "1 Jul 2017 to 2 Mar 2020", where both of those days are included.
pub fn Period.written(self) -> Text {
  end = @until else return "{dates.written(@from)} onwards"
  last = end.plus_days(-1) else panic("the period's first day comes before its end")
  if last == @from {
    dates.written(last)
  } else {
    "{dates.written(@from)} to {dates.written(last)}"
  }
}

pub fn Days.written(self) -> Text { @periods.map(period => period.written()).join(", and ") }
