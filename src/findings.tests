import ./law { day, ruling }
import ./standing { library }

test "a reason names only the rulings that matter on that day" {
  book = Casebook(library([
    ruling("A", :circular, "2018-01-01"),
    ruling("B1", :tribunal, "2019-01-01", sets_aside: ["A"]),
    ruling("B2", :tribunal, "2020-01-01", sets_aside: ["A"]),
    ruling("Too low", :advance, "2020-01-01", sets_aside: ["A"]),
    ruling("C1", :high_court, "2021-01-01", sets_aside: ["B1"]),
    ruling("C2", :high_court, "2023-01-01", sets_aside: ["B2"]),
    ruling("B3", :tribunal, "2025-01-01", sets_aside: ["A"]),
  ]))
  expect ["2020-01-01", "2021-01-01", "2023-01-01"].map(it => reason(book, "A", day(it))) == [
    "It hasn't stood since 1 Jan 2019. It's set aside by “B1” and “B2”.",
    "It hasn't stood since 1 Jan 2019. It's set aside by “B2”.",
    "It has stood again since 1 Jan 2023. It was set aside by “B1” and “B2”, which have themselves been overturned.",
  ]
}
