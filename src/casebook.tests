import ../share/days { SmallDay, some_days }
import ./helpers/samples { day, library, ruling }
import ./helpers/slow_standing { DrawnRuling, drawn_library, slowly_stands }

test "a ruling's status changes on the very day that another starts" {
  book = Casebook(library([
    ruling("A", :circular, "2018-01-01"),
    ruling("B", :tribunal, "2020-01-01", sets_aside: ["A"]),
    ruling("C", :high_court, "2022-01-01", sets_aside: ["B"]),
  ]))
  eves = ["2017-12-31", "2019-12-31", "2021-12-31"].map(text => book.status("A", day(text)))
  firsts = ["2018-01-01", "2020-01-01", "2022-01-01"].map(text => book.status("A", day(text)))
  expect eves == [:not_started, :stands, :set_aside]
  expect firsts == [:stands, :set_aside, :restored]
}

test "a ruling that has fallen in several ways is shown in the first of them" {
  var rulings = library([
    ruling("A", :circular, "2018-01-01", last_day: "2019-12-31"),
    ruling("S", :high_court, "2019-01-01", stays: ["A"]),
    ruling("R", :circular, "2021-01-01", replaces: ["A"]),
    ruling("H", :high_court, "2022-01-01", sets_aside: ["A"]),
  ])
  book = Casebook(rulings)
  expect List.filled_by(6, i => book.status("A", day("{2017 + i}-01-01")))
    == [:not_started, :stands, :stayed, :ended, :replaced, :set_aside]

  rulings["A"].is_struck_out = true
  expect Casebook(rulings).status("A", day(each("2017-01-01", "2022-01-01"))) is :struck_out
}

fn Casebook.timeline(self, ids: [Text]) -> List<Text> { @behind_note(ids).map(it => it.id) }

test "a timeline has each ruling that matters once, and no other" {
  book = Casebook(library([
    ruling("A", :circular, "2018-01-01"),
    ruling("both", :supreme_court, "2023-01-01", sets_aside: ["A", "B"]),
    ruling("C", :high_court, "2022-01-01", sets_aside: ["B"]),
    ruling("B", :tribunal, "2020-01-01", sets_aside: ["A", "unrelated"]),
    ruling("too low", :advance, "2021-01-01", sets_aside: ["A"]),
    ruling("unrelated", :circular, "2017-01-01"),
  ]))
  expect book.timeline(["A"]) == ["A", "B", "C", "both"]
  expect book.challengers("A", :sets_aside) == ["B", "too low", "both"]
}

test "a timeline has what replaces a note's ruling or a stay, and not what replaces any other" {
  book = Casebook(library([
    ruling("A", :circular, "2018-01-01"),
    ruling("B", :circular, "2019-01-01", replaces: ["A"]),
    ruling("H", :high_court, "2020-01-01", sets_aside: ["A"]),
    ruling("replaces both", :high_court, "2021-01-01", replaces: ["B", "H"]),
    ruling("S", :supreme_court, "2022-01-01", stays: ["H"]),
    ruling("F", :supreme_court, "2023-01-01", replaces: ["S"]),
    ruling("replaces F", :supreme_court, "2024-01-01", replaces: ["F"]),
  ]))
  expect book.timeline(["A"]) == ["A", "B", "H", "S", "F"]
  expect book.timeline(["B"]) == ["B", "replaces both"]
}

test "a timeline leaves out a ruling that only acts on days that are ruled out already" {
  book = Casebook(library([
    ruling("A", :circular, "2018-01-01", last_day: "2022-12-31"),
    ruling("X", :circular, "2020-01-01"),
    ruling("short", :high_court, "2019-01-01", stays: ["A"], last_day: "2019-12-31"),
    ruling("after the stay", :high_court, "2020-01-01", sets_aside: ["short"]),
    ruling("just in time", :high_court, "2022-12-31", sets_aside: ["A"]),
    ruling("too late", :high_court, "2023-01-01", sets_aside: ["A", "X", "just in time"]),
  ]))
  expect book.timeline(["A"]) == ["A", "short", "just in time"]
  expect book.timeline(["A", "X"]) == ["A", "X", "just in time"]
  expect book.behind(["A"], Days.always()).any(it => it.id == "too late")
}

test "no ruling that's left out of a note's timeline makes a difference to its support" (
  drawn: List<DrawnRuling>,
  rests_on: List<SmallDay>,
) {
  rulings = drawn_library(drawn)
  ids = rests_on.map(n => "{n}").filter(id => rulings.has(id))
  timeline = Casebook(rulings).timeline(ids)
  var kept = copy rulings
  kept.retain((id, _) => timeline.has(id))
  for on_day in some_days() {
    expect ids.all(id => slowly_stands(kept, id, on_day))
      == ids.all(id => slowly_stands(rulings, id, on_day))
  }
}
