import ../share/days { Period, SmallDay, is_tidy, nth_day, some_days }
import ../share/ranks { Rank }
import ./law { day, ruling }

// Each ruling's id is its citation.
pub fn library(rulings: [Ruling]) -> Rulings { Map.of(rulings, it => (it.citation, it)) }

// As in "2018-01-01..2020-01-01 2022-01-01..", where each end is the first day that's left out.
pub fn spans(days: Days) -> Text {
  days.periods.map(it => "{it.from}..{it.until.map(end => "{end}") else ""}").join(" ")
}

test "a ruling is restored when the one that set it aside is overturned, and can fall again" {
  standing = work_out(library([
    ruling("C", :high_court, "2022-01-01", sets_aside: ["B"]),
    ruling("A", :circular, "2018-01-01"),
    ruling("D", :supreme_court, "2024-01-01", sets_aside: ["C"]),
    ruling("B", :tribunal, "2020-01-01", sets_aside: ["A"]),
  ]))
  expect spans(standing["A"].stands) == "2018-01-01..2020-01-01 2022-01-01..2024-01-01"
  expect spans(standing["B"].stands) == "2020-01-01..2022-01-01 2024-01-01.."
  expect spans(standing["C"].stands) == "2022-01-01..2024-01-01"
  expect spans(standing["D"].stands) == "2024-01-01.."
}

test "a ruling that two others set aside isn't restored until both have fallen" {
  standing = work_out(library([
    ruling("A", :circular, "2018-01-01"),
    ruling("B1", :tribunal, "2019-01-01", sets_aside: ["A"]),
    ruling("B2", :tribunal, "2020-01-01", sets_aside: ["A"]),
    ruling("C1", :high_court, "2021-01-01", sets_aside: ["B1"]),
    ruling("C2", :high_court, "2023-01-01", sets_aside: ["B2"]),
  ]))
  expect spans(standing["A"].stands) == "2018-01-01..2019-01-01 2023-01-01.."
}

// A ruling that names one other.
pub fn naming(citation: Str, rank: Rank, starts: Str, link: Link, other: Str) -> Ruling {
  match link {
    :sets_aside => ruling(citation, rank, starts, sets_aside: [other])
    :replaces => ruling(citation, rank, starts, replaces: [other])
    :stays => ruling(citation, rank, starts, stays: [other])
  }
}

test "a ruling yields to its own rank or a higher one, and never to a lower" {
  // From the highest to the lowest, as NOTES.md lists them.
  ranks: [Rank] = [:supreme_court, :high_court, :tribunal, :circular, :appellate_advance, :advance]
  (first, second) = (each(0..6), each(0..6))
  standing = work_out(library([
    ruling("A", ranks[first], "2018-01-01"),
    naming("B", ranks[second], "2020-01-01", each(:sets_aside, :replaces, :stays), "A"),
  ]))
  expect stands(standing, "A", day("2020-01-01")) == (second > first)
}

test "rulings of the same day don't set each other aside" {
  standing = work_out(library([
    ruling("A", :circular, "2018-01-01", sets_aside: ["A", "B"]),
    ruling("B", :circular, "2018-01-01", sets_aside: ["A", "nothing"]),
  ]))
  expect spans(standing["A"].stands) == "2018-01-01.."
    and spans(standing["B"].stands) == "2018-01-01.."
}

test "of seven yearly circulars that each replace the last, only one stands at a time" {
  standing = work_out(library(List.filled_by(7, i => {
    ruling("{i}", :circular, "{2019 + i}-04-01", replaces: ["{i - 1}"])
  })))

  for i in 0..6 {
    expect spans(standing["{i}"].stands) == "{2019 + i}-04-01..{2020 + i}-04-01"
  }

  expect spans(standing["6"].stands) == "2025-04-01.."
}

test "a ruling's being replaced, or ending, lifts its stays and brings back nothing else" {
  link: Link = each(:sets_aside, :replaces, :stays)
  var rulings =
    library([ruling("A", :circular, "2018-01-01"), naming("B", :circular, "2020-01-01", link, "A")])
  if each(false, true) {
    rulings["B"].last_day = day("2021-12-31")
  } else {
    rulings["C"] = ruling("C", :circular, "2022-01-01", replaces: ["B"])
  }

  standing = work_out(rulings)
  expect spans(standing["B"].stands) == "2020-01-01..2022-01-01"
  expect spans(standing["A"].stands)
    == if link is :stays { "2018-01-01..2020-01-01 2022-01-01.." } else { "2018-01-01..2020-01-01" }
}

test "overturning or staying a ruling brings back whatever it names, even after it has ended" {
  b = naming("B", :circular, "2020-01-01", each(:sets_aside, :replaces, :stays), "A")
  standing = work_out(library([
    ruling("A", :circular, "2018-01-01"),
    Ruling { ..b, last_day: if b.stays.is_empty() { day("2020-06-30") } else { none } },
    naming("C", :high_court, "2022-01-01", each(:sets_aside, :stays), "B"),
  ]))
  expect spans(standing["A"].stands) == "2018-01-01..2020-01-01 2022-01-01.."
}

// ## Against a slow model

pub data DrawnRuling {
  rank: Rank,
  starts: SmallDay,
  sets_aside: List<SmallDay>,
  replaces: List<SmallDay>,
  stays: List<SmallDay>,
  last_day: SmallDay?,
  luck: SmallDay,
}

// The ids are "0", "1" and so on. A ruling may name itself, a later one, or one that isn't there,
// and about one in eight is struck out.
pub fn drawn_library(drawn: [DrawnRuling]) -> Rulings {
  library(List.filled_by(min(drawn.size, 8), i => Ruling {
    citation: "{i}",
    holding: "Something.",
    rank: drawn[i].rank,
    starts: nth_day(drawn[i].starts),
    sets_aside: drawn[i].sets_aside.map(n => "{n}"),
    replaces: drawn[i].replaces.map(n => "{n}"),
    stays: drawn[i].stays.map(n => "{n}"),
    last_day: drawn[i].last_day.map(n => nth_day(min(drawn[i].starts + n, 8))),
    is_struck_out: drawn[i].luck == 7,
  }))
}

// Asks about one ruling on one day, as a person would.
pub fn slowly_stands(rulings: Rulings, id: Str, on_day: Date) -> Bool {
  asked = rulings.get(id) else return false
  if not slowly_has_effect(rulings, id, on_day) { return false }
  if asked.last_day is some(last) and on_day > last { return false }
  not those_over(rulings, asked).any(other => {
    rulings[other].replaces.has(id) and slowly_has_effect(rulings, other, on_day)
  })
}

fn slowly_has_effect(rulings: Rulings, id: Str, on_day: Date) -> Bool {
  asked = rulings[id]
  if on_day < asked.starts or asked.is_struck_out { return false }
  for other in those_over(rulings, asked) {
    if rulings[other].sets_aside.has(id) and slowly_has_effect(rulings, other, on_day) {
      return false
    }

    if rulings[other].stays.has(id) and slowly_stands(rulings, other, on_day) { return false }
  }

  true
}

fn those_over(rulings: Rulings, asked: Ruling) -> List<Text> {
  rulings.keys()
    .filter(id => rulings[id].starts > asked.starts and Int(rulings[id].rank) <= Int(asked.rank))
}

test "any library stands as the slow model says" (drawn: List<DrawnRuling>) {
  rulings = drawn_library(drawn)
  standing = work_out(rulings)
  for id in rulings.keys() {
    expect is_tidy(standing[id].stands)
    for on_day in some_days() {
      expect stands(standing, id, on_day) == slowly_stands(rulings, id, on_day)
    }
  }
}
