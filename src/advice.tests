import ./helpers/samples { library, ruling, wording }
import ./law { Ruling }

fn book_of(rulings: [Ruling]) -> Casebook { Casebook(library(rulings)) }

fn published(book: Casebook, rests_on: List<Text>) -> Note {
  reviewed(book, wording("Sweets", rests_on), Moment.epoch())
}

fn a() -> Ruling { ruling("A", :circular, "2018-01-01") }
fn b() -> Ruling { ruling("B", :tribunal, "2020-01-01", sets_aside: ["A"]) }
fn c() -> Ruling { ruling("C", :high_court, "2022-01-01", sets_aside: ["B"]) }
