import ./law { day, ruling }
import ./standing { library }

test "a ruling's status changes on the very day that another starts" {
  book = Casebook(library([
    ruling("A", :circular, "2018-01-01"),
    ruling("B", :tribunal, "2020-01-01", sets_aside: ["A"]),
    ruling("C", :high_court, "2022-01-01", sets_aside: ["B"]),
  ]))
  eves = ["2017-12-31", "2019-12-31", "2021-12-31"].map(text => book.status("A", day(text)))
  firsts = ["2018-01-01", "2020-01-01", "2022-01-01"].map(text => book.status("A", day(text)))
  expect eves == [:not_started, :stands, :set_aside]
  expect firsts == [:stands, :set_aside, :restored]
}

test "a chain has each ruling that matters once, and no other" {
  book = Casebook(library([
    ruling("A", :circular, "2018-01-01"),
    ruling("both", :supreme_court, "2023-01-01", sets_aside: ["A", "B"]),
    ruling("C", :high_court, "2022-01-01", sets_aside: ["B"]),
    ruling("B", :tribunal, "2020-01-01", sets_aside: ["A", "unrelated"]),
    ruling("too low", :advance, "2021-01-01", sets_aside: ["A"]),
    ruling("unrelated", :circular, "2017-01-01"),
  ]))
  expect book.chain(["A"]) == ["A", "B", "C", "both"]
  expect book.challengers("A") == ["B", "too low", "both"]
}
