import ../share/days { is_tidy, some_days }
import ../share/ranks { Rank }
import ./helpers/samples { day, library, naming, ruling, spans }
import ./helpers/slow_standing { DrawnRuling, drawn_library, slowly_stands }

test "a ruling is restored when the one that set it aside is overturned, and can fall again" {
  standing = work_out(library([
    ruling("C", :high_court, "2022-01-01", sets_aside: ["B"]),
    ruling("A", :circular, "2018-01-01"),
    ruling("D", :supreme_court, "2024-01-01", sets_aside: ["C"]),
    ruling("B", :tribunal, "2020-01-01", sets_aside: ["A"]),
  ]))
  expect spans(standing["A"].stands) == "2018-01-01..2020-01-01 2022-01-01..2024-01-01"
  expect spans(standing["B"].stands) == "2020-01-01..2022-01-01 2024-01-01.."
  expect spans(standing["C"].stands) == "2022-01-01..2024-01-01"
  expect spans(standing["D"].stands) == "2024-01-01.."
}

test "a ruling that two others set aside isn't restored until both have fallen" {
  standing = work_out(library([
    ruling("A", :circular, "2018-01-01"),
    ruling("B1", :tribunal, "2019-01-01", sets_aside: ["A"]),
    ruling("B2", :tribunal, "2020-01-01", sets_aside: ["A"]),
    ruling("C1", :high_court, "2021-01-01", sets_aside: ["B1"]),
    ruling("C2", :high_court, "2023-01-01", sets_aside: ["B2"]),
  ]))
  expect spans(standing["A"].stands) == "2018-01-01..2019-01-01 2023-01-01.."
}

test "a ruling yields to its own rank or a higher one, and never to a lower" {
  // From the highest to the lowest, as NOTES.md lists them.
  ranks: [Rank] = [:supreme_court, :high_court, :tribunal, :circular, :appellate_advance, :advance]
  (first, second) = (each(0..6), each(0..6))
  standing = work_out(library([
    ruling("A", ranks[first], "2018-01-01"),
    naming("B", ranks[second], "2020-01-01", each(:sets_aside, :replaces, :stays), "A"),
  ]))
  expect stands(standing, "A", day("2020-01-01")) == (second > first)
}

test "rulings of the same day don't set each other aside" {
  standing = work_out(library([
    ruling("A", :circular, "2018-01-01", sets_aside: ["A", "B"]),
    ruling("B", :circular, "2018-01-01", sets_aside: ["A", "nothing"]),
  ]))
  expect spans(standing["A"].stands) == "2018-01-01.."
    and spans(standing["B"].stands) == "2018-01-01.."
}

test "of seven yearly circulars that each replace the last, only one stands at a time" {
  standing = work_out(library(List.filled_by(7, i => {
    ruling("{i}", :circular, "{2019 + i}-04-01", replaces: ["{i - 1}"])
  })))

  for i in 0..6 {
    expect spans(standing["{i}"].stands) == "{2019 + i}-04-01..{2020 + i}-04-01"
  }

  expect spans(standing["6"].stands) == "2025-04-01.."
}

test "a ruling's being replaced, or ending, lifts its stays and brings back nothing else" {
  link: Link = each(:sets_aside, :replaces, :stays)
  var rulings =
    library([ruling("A", :circular, "2018-01-01"), naming("B", :circular, "2020-01-01", link, "A")])
  if each(false, true) {
    rulings["B"].last_day = day("2021-12-31")
  } else {
    rulings["C"] = ruling("C", :circular, "2022-01-01", replaces: ["B"])
  }

  standing = work_out(rulings)
  expect spans(standing["B"].stands) == "2020-01-01..2022-01-01"
  expect spans(standing["A"].stands)
    == if link is :stays { "2018-01-01..2020-01-01 2022-01-01.." } else { "2018-01-01..2020-01-01" }
}

test "overturning or staying a ruling brings back whatever it names, even after it has ended" {
  b = naming("B", :circular, "2020-01-01", each(:sets_aside, :replaces, :stays), "A")
  standing = work_out(library([
    ruling("A", :circular, "2018-01-01"),
    Ruling { ..b, last_day: if b.stays.is_empty() { day("2020-06-30") } else { none } },
    naming("C", :high_court, "2022-01-01", each(:sets_aside, :stays), "B"),
  ]))
  expect spans(standing["A"].stands) == "2018-01-01..2020-01-01 2022-01-01.."
}

// ## Against a slow model

test "any library stands as the slow model says" (drawn: List<DrawnRuling>) {
  rulings = drawn_library(drawn)
  standing = work_out(rulings)
  for id in rulings.keys() {
    expect is_tidy(standing[id].stands)
    for on_day in some_days() {
      expect stands(standing, id, on_day) == slowly_stands(rulings, id, on_day)
    }
  }
}
