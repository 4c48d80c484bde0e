import ../../share/days { some_days }
import ../helpers/samples { spans }
import ../helpers/slow_standing { DrawnRuling, drawn_library, slowly_stands }

test "support that returns waits for a review, and the days before the loss stay current" {
  (first, set_aside, restored) = (book_of([a()]), book_of([a(), b()]), book_of([a(), b(), c()]))
  note = published(first, ["A"]).reassessed(first, set_aside).reassessed(set_aside, restored)
  verdicts = note.verdicts(restored)
  expect spans(verdicts.current) == "2018-01-01..2020-01-01"
  expect spans(verdicts.unsafe) == "2020-01-01..2022-01-01"
  expect spans(verdicts.awaiting_review) == "2022-01-01.."
}

// The model remembers every version of the library since the note was published.
test "a note is current on just the days that have been supported all along, with no loss before" (
  versions: List<List<DrawnRuling>>,
  first: DrawnRuling,
) {
  books = ([List<DrawnRuling>()] + versions).map(it => Casebook(drawn_library([first] + it)))
  var note = published(books[0], ["0"])
  for i, book in books { note = note.reassessed(books[max(i - 1, 0)], book) }

  latest = books[books.size - 1]
  verdicts = note.verdicts(latest)
  for on_day in some_days() {
    verdict = note.verdict(latest, on_day)
    reviewed_days =
      some_days().filter(it => it <= on_day and slowly_stands(books[0].rulings, "0", it))
    expect (verdict is :current)
      == (reviewed_days.has(on_day)
        and books.all(book => reviewed_days.all(it => slowly_stands(book.rulings, "0", it))))
    expect (verdict is :current | :awaiting_review) == slowly_stands(latest.rulings, "0", on_day)
    expect (verdict is :awaiting_review) == verdicts.awaiting_review.has(on_day)
    expect (verdict is :unsafe) == verdicts.unsafe.has(on_day)
  }
}
