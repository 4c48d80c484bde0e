import ../share/days { some_days }
import ./helpers/samples { day, library, naming, ruling }
import ./helpers/slow_standing { DrawnRuling, drawn_library }
import ./law { Ruling }

test "a reason names only the rulings that matter on that day" {
  book = Casebook(library([
    ruling("A", :circular, "2018-01-01"),
    ruling("B1", :tribunal, "2019-01-01", sets_aside: ["A"]),
    ruling("B2", :tribunal, "2020-01-01", sets_aside: ["A"]),
    ruling("Too low", :advance, "2020-01-01", sets_aside: ["A"]),
    ruling("C1", :high_court, "2021-01-01", sets_aside: ["B1"]),
    ruling("C2", :high_court, "2023-01-01", sets_aside: ["B2"]),
    ruling("B3", :tribunal, "2025-01-01", sets_aside: ["A"]),
  ]))
  expect ["2020-01-01", "2021-01-01", "2023-01-01"].map(it => reason(book, "A", day(it))) == [
    "It hasn't stood since 1 Jan 2019. It's set aside by “B1” and “B2”.",
    "It hasn't stood since 1 Jan 2019. It's set aside by “B2”.",
    "It has stood again since 1 Jan 2023. It was set aside by “B1” and “B2”, which have themselves been overturned.",
  ]
}

fn reason_on(date: Str, id: Str, rulings: [Ruling]) -> Text {
  reason(Casebook(library(rulings)), id, day(date))
}

fn stayed_for_six_months() -> List<Ruling> {
  [
    ruling("T", :tribunal, "2020-01-01"),
    ruling("S", :high_court, "2021-03-01", stays: ["T"], last_day: "2021-08-31"),
  ]
}

test "a stay that ran out is said to have, whatever happens to its order afterwards" {
  later = each("2021-09-01", "2022-01-01")
  rulings = stayed_for_six_months() + [ruling("F", :supreme_court, later, sets_aside: ["S"])]
  expect reason_on("2021-08-31", "T", rulings)
    == "It hasn't stood since 1 Mar 2021. It's stayed by “S” (last day 31 Aug 2021)."
  expect reason_on(each("2021-09-01", "2023-01-01"), "T", rulings)
    == "It has stood again since 1 Sep 2021. It was stayed by “S” (last day 31 Aug 2021), which has run out."
}

test "a stay that was cut short isn't said to have run out, even after its last day" {
  link: Link = each(:sets_aside, :replaces, :stays)
  rulings = stayed_for_six_months() + [naming("F", :supreme_court, "2021-08-31", link, "S")]
  expect reason_on("2023-01-01", "T", rulings)
    == "It has stood again since 31 Aug 2021. It was stayed by “S” (last day 31 Aug 2021), which was itself {link.done} by “F”."
}

test "a ruling that fell in one way, and is down in others, has the date of each" {
  rulings = stayed_for_six_months() + [
    ruling("R", :tribunal, "2021-09-01", replaces: ["T"]),
    ruling("H", :high_court, "2022-01-01", sets_aside: ["T"]),
  ]
  expect reason_on("2022-01-01", "T", rulings)
    == "It hasn't stood since 1 Mar 2021. It has been set aside by “H” since 1 Jan 2022. It has been replaced by “R” since 1 Sep 2021. It was stayed by “S” (last day 31 Aug 2021), which has run out."
}

test "a ruling that has ended gives its last day, and still sets another aside" {
  rulings = [
    ruling("V", :advance, "2019-01-01"),
    ruling("A", :circular, "2020-01-01", sets_aside: ["V"], last_day: "2020-06-30"),
  ]
  expect reason_on("2020-06-30", "A", rulings) == "It has stood since 1 Jan 2020."
  expect reason_on("2020-07-01", "A", rulings)
    == "It hasn't stood since 1 Jul 2020. It has ended: its last day was 30 Jun 2020."
  expect reason_on("2020-07-01", "V", rulings)
    == "It hasn't stood since 1 Jan 2020. It's set aside by “A”."
}

// B is shown as replaced, but it's the stay that brings A back.
test "a ruling that's back because another is stayed doesn't call that one overturned" {
  link: Link = each(:sets_aside, :replaces)
  rulings = [
    ruling("A", :circular, "2018-01-01"),
    naming("B", :circular, "2019-01-01", link, "A"),
    ruling("C", :circular, "2020-01-01", replaces: ["B"]),
    ruling("S", :high_court, "2021-01-01", stays: ["B"], last_day: "2021-12-31"),
  ]
  expect reason_on("2021-01-01", "A", rulings)
    == "It has stood again since 1 Jan 2021. It was {link.done} by “B”, which was itself stayed by “S” (last day 31 Dec 2021)."
  expect reason_on("2022-01-01", "A", rulings)
    == "It hasn't stood since 1 Jan 2022. It's {link.done} by “B”."
}

test "every ruling of any library has a reason that fits its status" (drawn: List<DrawnRuling>) {
  book = Casebook(drawn_library(drawn))
  for id in book.rulings.keys() {
    for on_day in some_days() {
      (status, words) = (book.status(id, on_day), reason(book, id, on_day))
      expect words.ends_with(".") and not words.contains("by .") and not words.contains("by ,")
      if status is :restored { expect words.contains(". It was ") }
      if status is :set_aside | :replaced | :ended | :stayed {
        expect words.split_text(". ").list()[1].contains(status.label.lower_ascii())
      }
    }
  }
}
