import ./law { day, ruling }
import ./standing { library }

test "a ruling's status changes on the very day that another starts" {
  book = Casebook(library([
    ruling("A", :circular, "2018-01-01"),
    ruling("B", :tribunal, "2020-01-01", sets_aside: ["A"]),
    ruling("C", :high_court, "2022-01-01", sets_aside: ["B"]),
  ]))
  eves = ["2017-12-31", "2019-12-31", "2021-12-31"].map(text => book.status("A", day(text)))
  firsts = ["2018-01-01", "2020-01-01", "2022-01-01"].map(text => book.status("A", day(text)))
  expect eves == [:not_started, :stands, :set_aside]
  expect firsts == [:stands, :set_aside, :restored]
}

test "a ruling that has fallen in several ways is shown in the first of them" {
  var rulings = library([
    ruling("A", :circular, "2018-01-01", last_day: "2019-12-31"),
    ruling("S", :high_court, "2019-01-01", stays: ["A"]),
    ruling("R", :circular, "2021-01-01", replaces: ["A"]),
    ruling("H", :high_court, "2022-01-01", sets_aside: ["A"]),
  ])
  book = Casebook(rulings)
  expect List.filled_by(6, i => book.status("A", day("{2017 + i}-01-01")))
    == [:not_started, :stands, :stayed, :ended, :replaced, :set_aside]

  rulings["A"].is_struck_out = true
  expect Casebook(rulings).status("A", day(each("2017-01-01", "2022-01-01"))) is :struck_out
}

test "a chain has each ruling that matters once, and no other" {
  book = Casebook(library([
    ruling("A", :circular, "2018-01-01"),
    ruling("both", :supreme_court, "2023-01-01", sets_aside: ["A", "B"]),
    ruling("C", :high_court, "2022-01-01", sets_aside: ["B"]),
    ruling("B", :tribunal, "2020-01-01", sets_aside: ["A", "unrelated"]),
    ruling("too low", :advance, "2021-01-01", sets_aside: ["A"]),
    ruling("unrelated", :circular, "2017-01-01"),
  ]))
  expect book.chain(["A"]) == ["A", "B", "C", "both"]
  expect book.challengers("A") == ["B", "too low", "both"]
}
