import ../helpers/samples { day, ruling }

test "a note is supported only while all its rulings stand" {
  book = book_of([a(), b(), ruling("X", :advance, "2019-01-01")])
  note = published(book, each(["A", "X"], ["X", "A"]))
  asked = ["2018-12-31", "2019-01-01", "2019-12-31", "2020-01-01"]
  expect asked.map(it => note.verdict(book, day(it))) == [:not_started, :current, :current, :unsafe]
  expect support(book, []).is_empty()
}
