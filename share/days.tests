// A few days are enough to give every way in which periods can overlap or touch.
pub type SmallDay = Int where 0 <= it <= 7

pub fn nth_day(n: Int) -> Date { Date.of(2020, 1, n + 1) else panic("not in January") }

// Every SmallDay, and two after them.
pub fn some_days() -> List<Date> { List.filled_by(10, nth_day) }

// The days from each odd mark up to the next mark.
fn days_between(marks: List<SmallDay>) -> Days {
  edges = some_days().filter(day => marks.any(n => nth_day(n) == day))
  Days { periods: edges.chunks(2).map(pair => Period { from: pair[0], until: pair.get(1) }) }
}

pub fn is_tidy(days: Days) -> Bool {
  periods = days.periods
  every i in 1..periods.size { periods[i - 1].until is some(end) and end < periods[i].from }
}

test "a period has its first day, and not the one that ends it" {
  period = Period { from: nth_day(2), until: nth_day(4) }
  expect some_days().filter(day => period.has(day)) == [nth_day(2), nth_day(3)]
}

test "sets of days combine day by day, and stay in order" (xs: List<SmallDay>, ys: List<SmallDay>) {
  (a, b) = (days_between(xs), days_between(ys))
  for day in some_days() {
    expect a.without(b).has(day) == (a.has(day) and not b.has(day))
    expect a.onwards().has(day) == some_days().any(earlier => earlier <= day and a.has(earlier))
    expect a.shared_with(b).has(day) == (a.has(day) and b.has(day))
    expect a.joined_with(b).has(day) == (a.has(day) or b.has(day))
  }

  expect a.is_within(b) == some_days().all(day => b.has(day) or not a.has(day))
  expect is_tidy(a.without(b)) and is_tidy(a.shared_with(b)) and is_tidy(a.joined_with(b))
}

test "the last change is the latest day that differs from its eve" (marks: List<SmallDay>) {
  days = days_between(marks)
  changes = some_days().filter(day => days.has(day) != days.has(day.plus_days(-1) else never))
  for day in some_days() {
    expect days.last_change(day) == changes.filter(change => change <= day).max()
  }
}

test "a period is written with its last day" {
  expect days_between([0, 1, 3, 5, 7]).written()
    == "1 Jan 2020, and 4 Jan 2020 to 5 Jan 2020, and 8 Jan 2020 onwards"
}

test "periods that touch, overlap or are out of order aren't read" {
  second = each("2020-01-01", "2020-01-03", "2020-01-05", "2020-01-06")
  text = `{"periods":[{"from":"2020-01-02","until":"2020-01-05"},{"from":"` + second + `"}]}`
  expect (json.try_decode<Days>(text) is not none) == (second == "2020-01-06")
}
