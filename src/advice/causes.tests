import ../helpers/samples { day, ruling }
import ../law { Ruling }

// Whether entering one more ruling puts a note that rests on A on the review list.
fn is_listed_by(entered: Ruling, rulings: List<Ruling>) -> Bool {
  (was, book) = (book_of(rulings), book_of(rulings + [entered]))
  published(was, ["A"]).after_event((entered.citation, "1"), was, book, :entered).needs_review(book)
}

test "a dead note isn't listed when its ruling's successor is replaced, but is when that falls" {
  yearly: List<Ruling> = [a(), ruling("B", :circular, "2019-01-01", replaces: ["A"])]
  expect not is_listed_by(ruling("C", :circular, "2020-01-01", replaces: ["B"]), yearly)

  // C keeps A replaced, so its support is the same.
  twice = yearly + [ruling("C", :circular, "2020-01-01", replaces: ["A"])]
  expect is_listed_by(ruling("H", :high_court, "2021-01-01", sets_aside: ["B"]), twice)
}

test "a note isn't listed for what happens after its ruling's last day" {
  relief = ruling("A", :circular, "2018-01-01", last_day: "2019-12-31")
  overturning = ruling("H", :high_court, "2020-01-01", sets_aside: ["B"])
  before_it_ends = ruling("B", :circular, "2019-01-01", replaces: ["A"])
  expect not is_listed_by(overturning, [relief, before_it_ends])
  expect is_listed_by(Ruling { ..overturning, starts: day("2019-12-31") }, [relief, before_it_ends])
}
