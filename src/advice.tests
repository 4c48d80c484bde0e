import ../share/days { some_days }
import ./law { Ruling, day, ruling }
import ./standing { DrawnRuling, drawn_library, library, slowly_stands, spans }

pub fn wording(title: Str, rests_on: List<Text>) -> Wording {
  Wording { title, topic: :rates, advice: "What to do about {title}.", rests_on }
}

fn book_of(rulings: [Ruling]) -> Casebook { Casebook(library(rulings)) }

fn published(book: Casebook, rests_on: List<Text>) -> Note {
  reviewed(book, wording("Sweets", rests_on), Moment.epoch())
}

fn a() -> Ruling { ruling("A", :circular, "2018-01-01") }
fn b() -> Ruling { ruling("B", :tribunal, "2020-01-01", sets_aside: ["A"]) }
fn c() -> Ruling { ruling("C", :high_court, "2022-01-01", sets_aside: ["B"]) }

test "a note is supported only while all its rulings stand" {
  book = book_of([a(), b(), ruling("X", :advance, "2019-01-01")])
  note = published(book, each(["A", "X"], ["X", "A"]))
  asked = ["2018-12-31", "2019-01-01", "2019-12-31", "2020-01-01"]
  expect asked.map(it => note.verdict(book, day(it))) == [:not_started, :current, :current, :unsafe]
  expect support(book, []).is_empty()
}

test "support that returns waits for a review, and the days before the loss stay current" {
  restored = book_of([a(), b(), c()])
  note = published(book_of([a()]), ["A"]).reassessed(book_of([a(), b()])).reassessed(restored)
  verdicts = note.verdicts(restored)
  expect spans(verdicts.current) == "2018-01-01..2020-01-01"
  expect spans(verdicts.unsafe) == "2020-01-01..2022-01-01"
  expect spans(verdicts.awaiting_review) == "2022-01-01.."
}

// Whether entering one more ruling puts a note that rests on A on the review list.
fn is_listed_by(entered: Ruling, rulings: List<Ruling>) -> Bool {
  (was, book) = (book_of(rulings), book_of(rulings + [entered]))
  published(was, ["A"]).after_event((entered.citation, "1"), was, book, :entered).needs_review(book)
}

test "a dead note isn't listed when its ruling's successor is replaced, but is when that falls" {
  yearly: List<Ruling> = [a(), ruling("B", :circular, "2019-01-01", replaces: ["A"])]
  expect not is_listed_by(ruling("C", :circular, "2020-01-01", replaces: ["B"]), yearly)

  // C keeps A replaced, so its support is the same.
  twice = yearly + [ruling("C", :circular, "2020-01-01", replaces: ["A"])]
  expect is_listed_by(ruling("H", :high_court, "2021-01-01", sets_aside: ["B"]), twice)
}

test "a note isn't listed for what happens after its ruling's last day" {
  relief = ruling("A", :circular, "2018-01-01", last_day: "2019-12-31")
  overturning = ruling("H", :high_court, "2020-01-01", sets_aside: ["B"])
  before_it_ends = ruling("B", :circular, "2019-01-01", replaces: ["A"])
  expect not is_listed_by(overturning, [relief, before_it_ends])
  expect is_listed_by(Ruling { ..overturning, starts: day("2019-12-31") }, [relief, before_it_ends])
}

// The model remembers every version of the library since the note was published.
test "a note is current on just the days that have been supported all along, with no loss before" (
  versions: List<List<DrawnRuling>>,
  first: DrawnRuling,
) {
  books = ([List<DrawnRuling>()] + versions).map(it => Casebook(drawn_library([first] + it)))
  var note = published(books[0], ["0"])
  for book in books { note = note.reassessed(book) }

  latest = books[books.size - 1]
  verdicts = note.verdicts(latest)
  for on_day in some_days() {
    verdict = note.verdict(latest, on_day)
    reviewed_days =
      some_days().filter(it => it <= on_day and slowly_stands(books[0].rulings, "0", it))
    expect (verdict is :current)
      == (reviewed_days.has(on_day)
        and books.all(book => reviewed_days.all(it => slowly_stands(book.rulings, "0", it))))
    expect (verdict is :current | :awaiting_review) == slowly_stands(latest.rulings, "0", on_day)
    expect (verdict is :awaiting_review) == verdicts.awaiting_review.has(on_day)
    expect (verdict is :unsafe) == verdicts.unsafe.has(on_day)
  }
}
