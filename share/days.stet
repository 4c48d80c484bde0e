// Sets of days, such as those on which a ruling stands.
import json { Json }
import time { Date }
import server/store
import ./dates

// `until` is the first day that's left out, or none if the period has no end.
pub data Period { from: Date, until: Date? = none } where is_before(from, until)

fn is_before(day: Date, end: Date?) -> Bool {
  if end is some(first_after) { day < first_after } else { true }
}

pub fn Period.has(self, day: Date) -> Bool { @from <= day and is_before(day, @until) }

// Returns what's left before, between and after the cuts.
fn Period.without(self, cuts: [Period]) -> List<Period> {
  proved require are_in_order(cuts)
  claim are_in_order(result)
  claim every day: Date {
    result.any(part => part.has(day)) == (@has(day) and not cuts.any(cut => cut.has(day)))
  }

  claim every part in result {
    @from <= part.from and if @until is some(end) { part.until is some(it) and it <= end }
  }

  proof all_in_order(cuts)
  var parts = List<Period>(), from = @from
  for done, cut in cuts {
    invariant @has(from) and are_in_order(parts)
    invariant every part in parts {
      @from <= part.from and part.until is some(end) and end < from
    }

    invariant every i in 0..done { cuts[i].until is some(end) and end <= from }
    invariant every day: Date {
      parts.any(part => part.has(day)) == (@from <= day < from and not cuts.any(it => it.has(day)))
    }

    if not is_before(cut.from, @until) { break }
    if from < cut.from { parts.push(Period { from, until: cut.from }) }
    cut_end = cut.until else return parts
    if not is_before(cut_end, @until) { return parts }
    from = max(from, cut_end)
  }

  parts.push(Period { from, until: @until })
  parts
}

// There's a day between the two that's in neither.
fn Period.is_well_before(self, later: Period) -> Bool { @until is some(end) and end < later.from }

fn are_in_order(periods: [Period]) -> Bool {
  every i in 1..periods.size { periods[i - 1].is_well_before(periods[i]) }
}

// With a gap after each period, its ends are days on which something really changes.
pub type Days { pub readonly periods: List<Period> = [] }
  claim are_in_order(@periods)

pub Days is Json
pub Days is store.Row

pub fn Days.empty() -> Days {
  claim every day: Date { not result.has(day) }

  Days {}
}

pub fn Days.since(first: Date) -> Days {
  claim every day: Date { result.has(day) == (first <= day) }

  Days { periods: [Period { from: first }] }
}

pub fn Days.always() -> Days {
  claim every day: Date { result.has(day) }

  Days.since(Date { year: 0, month: 1, day: 1 })
}

pub fn Days.has(self, day: Date) -> Bool { @periods.any(period => period.has(day)) }

// The whole of the unbroken stretch that has this day.
pub fn Days.period_of(self, day: Date) -> Period? {
  claim (result is none) == not @has(day)
  claim if result is some(period) {
    period.has(day) and every other: Date { period.has(other) == @has_all_between(day, other) }
  }

  at = try @periods.find_where(period => period.has(day))
  proof all_in_order(@periods)
  prove if @periods[at].until is some(end) { not @has(end) }
  prove if at > 0 { @periods[at - 1].until is some(end) and not @has(end) }
  @periods[at]
}

// It has both of these days, and all that come between them.
pub spec fn Days.has_all_between(self, one: Date, other: Date) -> Bool {
  every day: Date {
    if one <= day <= other or other <= day <= one { @has(day) }
  }
}

pub fn Days.is_empty(self) -> Bool {
  claim result == (every day: Date { not @has(day) })

  if @periods.size > 0 {
    prove @has(@periods[0].from)
  }

  @periods.is_empty()
}

pub fn Days.without(self, other: Days) -> Days {
  claim every day: Date { result.has(day) == (@has(day) and not other.has(day)) }

  var left = List<Period>()
  for done, period in @periods {
    invariant are_in_order(left)
    invariant if left.last() is some(last) and @periods.get(done) is some(next) {
      last.is_well_before(next)
    }

    invariant every day: Date {
      left.any(part => part.has(day))
        == (@periods[..done].any(it => it.has(day)) and not other.has(day))
    }

    left += period.without(other.periods)
  }

  Days { periods: left }
}

pub fn Days.shared_with(self, other: Days) -> Days {
  claim every day: Date { result.has(day) == (@has(day) and other.has(day)) }

  @without(@without(other))
}

pub fn Days.joined_with(self, other: Days) -> Days {
  claim every day: Date { result.has(day) == (@has(day) or other.has(day)) }

  if @is_empty() { return other }
  Days.always().without(Days.always().without(self).without(other))
}

pub fn Days.is_within(self, other: Days) -> Bool {
  claim result == (every day: Date { not @has(day) or other.has(day) })

  @without(other).is_empty()
}

pub fn Days.is_same_as(self, other: Days) -> Bool {
  claim result == (every day: Date { @has(day) == other.has(day) })

  prove if every day: Date { @has(day) == other.has(day) } { self == other } by {
    same_days_are_equal(self, other)
  }

  self == other
}

pub fn Days.first(self) -> Date {
  require not @is_empty()

  @periods[0].from
}

// Its first day, and all that follow.
pub fn Days.onwards(self) -> Days {
  claim every day: Date {
    result.has(day) == (any earlier: Date { @has(earlier) and earlier <= day })
  }

  first = @periods.first() else return Days.empty()
  proof all_in_order(@periods)
  prove @has(first.from)
  Days.since(first.from)
}

// The days on which a period begins or ends, in order.
pub fn Days.changes(self) -> List<Date> {
  @periods.flat_map(period => if period.until is some(end) {
    [period.from, end]
  } else {
    [period.from]
  })
}

pub fn Days.last_change(self, day: Date) -> Date? { @changes().last_where(change => change <= day) }

// As in "1 Jul 2017 to 2 Mar 2020", where both of those days are included.
pub fn Period.written(self) -> Text {
  end = @until else return "{dates.written(@from)} onwards"
  last = end.plus_days(-1) else panic("the period's first day comes before its end")
  if last == @from {
    dates.written(last)
  } else {
    "{dates.written(@from)} to {dates.written(last)}"
  }
}

pub fn Days.written(self) -> Text { @periods.map(period => period.written()).join(", and ") }

proof fn all_in_order(periods: [Period]) {
  require are_in_order(periods)
  claim every j in 0..periods.size {
    every i in 0..j { periods[i].is_well_before(periods[j]) }
  }
}

// The same days can only be written in one way, so `==` compares the days themselves.
pub proof fn same_days_are_equal(one: Days, other: Days) {
  require every day: Date { one.has(day) == other.has(day) }
  claim one == other

  all_in_order(one.periods)
  all_in_order(other.periods)
  prove every i in 0..min(one.periods.size, other.periods.size) {
    one.periods[i] == other.periods[i]
  }
}
