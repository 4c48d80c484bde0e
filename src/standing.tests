import ../share/days { Period, SmallDay, is_tidy, nth_day, some_days }
import ../share/ranks { Rank }
import ./law { day, ruling }

// Each ruling's id is its citation.
pub fn library(rulings: [Ruling]) -> Rulings { Map.of(rulings, it => (it.citation, it)) }

// As in "2018-01-01..2020-01-01 2022-01-01..", where each end is the first day that's left out.
pub fn spans(days: Days) -> Text {
  days.periods.map(it => "{it.from}..{it.until.map(end => "{end}") else ""}").join(" ")
}

test "a ruling is restored when the one that set it aside is overturned, and can fall again" {
  standing = work_out(library([
    ruling("C", :high_court, "2022-01-01", sets_aside: ["B"]),
    ruling("A", :circular, "2018-01-01"),
    ruling("D", :supreme_court, "2024-01-01", sets_aside: ["C"]),
    ruling("B", :tribunal, "2020-01-01", sets_aside: ["A"]),
  ]))
  expect spans(standing["A"]) == "2018-01-01..2020-01-01 2022-01-01..2024-01-01"
  expect spans(standing["B"]) == "2020-01-01..2022-01-01 2024-01-01.."
  expect spans(standing["C"]) == "2022-01-01..2024-01-01"
  expect spans(standing["D"]) == "2024-01-01.."
}

test "a ruling that two others set aside isn't restored until both have fallen" {
  standing = work_out(library([
    ruling("A", :circular, "2018-01-01"),
    ruling("B1", :tribunal, "2019-01-01", sets_aside: ["A"]),
    ruling("B2", :tribunal, "2020-01-01", sets_aside: ["A"]),
    ruling("C1", :high_court, "2021-01-01", sets_aside: ["B1"]),
    ruling("C2", :high_court, "2023-01-01", sets_aside: ["B2"]),
  ]))
  expect spans(standing["A"]) == "2018-01-01..2019-01-01 2023-01-01.."
}

test "a ruling is set aside by its own rank or a higher one, and never by a lower" {
  // From the highest to the lowest, as NOTES.md lists them.
  ranks: [Rank] = [:supreme_court, :high_court, :tribunal, :circular, :appellate_advance, :advance]
  (first, second) = (each(0..6), each(0..6))
  standing = work_out(library([
    ruling("A", ranks[first], "2018-01-01"),
    ruling("B", ranks[second], "2020-01-01", sets_aside: ["A"]),
  ]))
  expect stands(standing, "A", day("2020-01-01")) == (second > first)
}

test "rulings of the same day don't set each other aside" {
  standing = work_out(library([
    ruling("A", :circular, "2018-01-01", sets_aside: ["A", "B"]),
    ruling("B", :circular, "2018-01-01", sets_aside: ["A", "nothing"]),
  ]))
  expect spans(standing["A"]) == "2018-01-01.." and spans(standing["B"]) == "2018-01-01.."
}

// ## Against a slow model

pub data DrawnRuling { rank: Rank, starts: SmallDay, sets_aside: List<SmallDay>, luck: SmallDay }

// The ids are "0", "1" and so on. A ruling may name itself, a later one, or one that isn't there,
// and about one in eight is struck out.
pub fn drawn_library(drawn: [DrawnRuling]) -> Rulings {
  library(List.filled_by(min(drawn.size, 8), i => Ruling {
    citation: "{i}",
    holding: "Something.",
    rank: drawn[i].rank,
    starts: nth_day(drawn[i].starts),
    sets_aside: drawn[i].sets_aside.map(n => "{n}"),
    is_struck_out: drawn[i].luck == 7,
  }))
}

// Asks about one ruling on one day, as a person would.
pub fn slowly_stands(rulings: Rulings, id: Str, on_day: Date) -> Bool {
  asked = rulings.get(id) else return false
  if on_day < asked.starts or asked.is_struck_out { return false }
  for other_id, other in rulings {
    if not other.sets_aside.has(id) or other.starts <= asked.starts { continue }
    if Int(other.rank) <= Int(asked.rank) and slowly_stands(rulings, other_id, on_day) {
      return false
    }
  }

  true
}

test "any library stands as the slow model says" (drawn: List<DrawnRuling>) {
  rulings = drawn_library(drawn)
  standing = work_out(rulings)
  for id in rulings.keys() {
    expect is_tidy(standing[id])
    for on_day in some_days() {
      expect stands(standing, id, on_day) == slowly_stands(rulings, id, on_day)
    }
  }
}
