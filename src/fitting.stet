// Whether an entry fits the library, and what's said if it doesn't.
import calls
import ../share/citations { citation_key }
import ../share/dates
import ../share/links { Link }
import ./differences { citation_of }
import ./law { Ruling }
import ./state { State }

pub fn check_fits(db: State, id: Str, ruling: Ruling) {
  check_is_not_a_copy(db, id, ruling.citation)
  if ruling.ends_before_it_starts() {
    fail calls.invalid("The last day can't be before the starting date.", field: "last_day")
  }

  for link in Link.all { check_names_earlier_ones(db, id, ruling, link) }
  if ruling.named_twice() is some((link, other_id)) {
    fail calls.invalid(
      "“{citation_of(db, other_id)}” is in two lists. Keep it in just one.",
      field: link.name,
    )
  }

  check_comes_before_its_challengers(db, id, ruling)
}

// If a ruling were here twice, setting one copy aside would leave the other standing.
fn check_is_not_a_copy(db: State, id: Str, citation: Str) {
  (other_id, other) = db.rulings.find(it => it.citation, citation_key(citation)) else return
  if other_id == id { return }
  hint = if other.is_struck_out { " It was struck out, and can be put back." } else { "" }
  fail calls.invalid("“{other.citation}” is already in the library.{hint}", field: "citation")
}

// A ruling may go against a higher one. That's worth recording, though it has no effect.
fn check_names_earlier_ones(db: State, id: Str, ruling: Ruling, link: Link) {
  for other_id in ruling.named(link) {
    if other_id == id {
      fail calls.invalid("A ruling can't {link.do_to("itself")}.", field: link.name)
    }

    other = db.rulings.get(other_id)
      else fail calls.invalid("One of those rulings isn't in the library.", field: link.name)
    if other.starts >= ruling.starts {
      fail calls.invalid(
        "“{other.citation}” starts on {dates.written(other.starts)}. A ruling can only {link.verb}{link.particle} one that starts earlier.",
        field: link.name,
      )
    }
  }
}

// Otherwise moving a date would quietly undo another ruling's effect.
fn check_comes_before_its_challengers(db: State, id: Str, ruling: Ruling) {
  for later in db.rulings.all().values() {
    if later.starts > ruling.starts { continue }
    link = Link.all.first_where(it => later.named(it).has(id)) else continue
    fail calls.invalid(
      "“{later.citation}” names this ruling under “{link.label}” and starts on {dates.written(later.starts)}, so this one has to start before then.{why_it_has_no_say(later, ruling)}",
      field: "starts",
    )
  }
}

// This is a sentence to add, or "" if the later ruling could count against the other.
fn why_it_has_no_say(later: Ruling, ruling: Ruling) -> Text {
  var reasons = List<Text>()
  if later.is_struck_out { reasons.push("struck out") }
  if later.rank.height < ruling.rank.height { reasons.push("too low in rank to count") }
  if reasons.is_empty() { return "" }
  " That's so even though “{later.citation}” is {reasons.join(" and ")}."
}
