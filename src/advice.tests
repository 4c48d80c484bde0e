import ./law { Ruling, ruling }
import ./standing { library }

pub fn wording(title: Str, rests_on: List<Text>) -> Wording {
  Wording { title, topic: :rates, advice: "What to do about {title}.", rests_on }
}

fn book_of(rulings: [Ruling]) -> Casebook { Casebook(library(rulings)) }

fn published(book: Casebook, rests_on: List<Text>) -> Note {
  reviewed(book, wording("Sweets", rests_on), Moment.epoch())
}

fn a() -> Ruling { ruling("A", :circular, "2018-01-01") }
fn b() -> Ruling { ruling("B", :tribunal, "2020-01-01", sets_aside: ["A"]) }
fn c() -> Ruling { ruling("C", :high_court, "2022-01-01", sets_aside: ["B"]) }
