// Whether an entry fits the library: what's refused when it's saved, and what its preview warns of.
import calls { CallError }
import time { Date }
import ../share/citations { citation_key }
import ../share/dates
import ../share/links { Link }
import ./law { Ruling }
import ./state { State }

// `id` is the ruling's own.
pub fn check_fits(db: State, id: Str, ruling: Ruling) {
  check_is_not_a_copy(db, id, ruling.citation)

  // The form has the last day above the lists, so that's refused first.
  for flaw in flaws(db, id, ruling).sorted_by(it => it is not :ends_before_it_starts) {
    if flaw.refusal() is some(refusal) { fail refusal }
  }

  check_starts_before_all_that_name_it(db, id, ruling)
}

pub fn warnings(db: State, id: Str, ruling: Ruling) -> List<Text> {
  flaws(db, id, ruling).filter_map(flaw => flaw.warning())
}

// ## An entry's lists and its last day

// A citation or a starting date here is that of the ruling that's named.
type Flaw =
  | names_itself(Link)
  | names_an_unknown_one(Link)
  | names_one_not_earlier(link: Link, citation: Text, starts: Date)
  | names_a_higher_one(link: Link, citation: Text)
  | names_one_twice(link: Link, citation: Text)
  | ends_before_it_starts

fn flaws(db: State, id: Str, ruling: Ruling) -> List<Flaw> {
  var found = List<Flaw>()
  for link in Link.all {
    for other_id in ruling.named(link) {
      if other_id == id { found.push(:names_itself(link)) }
      other = db.rulings.get(other_id) else {
        found.push(:names_an_unknown_one(link))
        continue
      }

      if other.starts >= ruling.starts {
        found.push(:names_one_not_earlier(link, other.citation, other.starts))
      } else if ruling.ranks_below(other) {
        found.push(:names_a_higher_one(link, other.citation))
      }
    }
  }

  if ruling.named_twice() is some((link, other_id)) and db.rulings.get(other_id) is some(other) {
    found.push(:names_one_twice(link, other.citation))
  }

  if ruling.ends_before_it_starts() { found.push(:ends_before_it_starts) }
  found
}

fn Flaw.refusal(self) -> CallError? {
  match self {
    :names_itself(link) => calls.invalid("A ruling can't {link.do_to("itself")}.", field: link.name)
    :names_an_unknown_one(link) =>
      calls.invalid("One of those rulings isn't in the library.", field: link.name)
    :names_one_not_earlier(link, citation, starts) => calls.invalid(
      "“{citation}” starts on {dates.written(starts)}. A ruling can only {link.verb}{link.particle} one that starts earlier.",
      field: link.name,
    )
    :names_a_higher_one(_, _) => none  // That's worth recording, though it does nothing.
    :names_one_twice(link, citation) =>
      calls.invalid("“{citation}” is in two lists. Keep it in just one.", field: link.name)
    :ends_before_it_starts =>
      calls.invalid("The last day can't be before the starting date.", field: "last_day")
  }
}

fn Flaw.warning(self) -> Text? {
  match self {
    :names_itself(_) | :names_an_unknown_one(_) => none  // The form offers neither.
    :names_one_not_earlier(link, citation, _) =>
      "“{citation}” doesn't start before this ruling, so it can't be {link.done} by it."
    :names_a_higher_one(link, citation) =>
      "“{citation}” ranks higher, so this will be recorded but won't {link.do_to("it")}."
    :names_one_twice(_, citation) => "“{citation}” is in two lists, so this can't be saved."
    :ends_before_it_starts => "The last day is before the starting date, so this can't be saved."
  }
}

// ## What's only checked on saving

// If a ruling were here twice, setting one copy aside would leave the other standing.
fn check_is_not_a_copy(db: State, id: Str, citation: Str) {
  (other_id, other) = db.rulings.find(it => it.citation, citation_key(citation)) else return
  if other_id == id { return }
  hint = if other.is_struck_out { " It was struck out, and can be put back." } else { "" }
  fail calls.invalid("“{other.citation}” is already in the library.{hint}", field: "citation")
}

// Otherwise moving a date would quietly undo what another ruling does. One that's struck out or
// ranks too low counts here too, since it may be put back or corrected.
fn check_starts_before_all_that_name_it(db: State, id: Str, ruling: Ruling) {
  for later in db.rulings.all().values() {
    if later.starts > ruling.starts { continue }
    link = Link.all.first_where(it => later.named(it).has(id)) else continue
    fail calls.invalid(
      "“{later.citation}” names this ruling under “{link.label}” and starts on {dates.written(later.starts)}, so this one has to start before then.{why_it_has_no_say(later, ruling)}",
      field: "starts",
    )
  }
}

// This is a sentence to add, or "" if the later ruling could count against the other.
fn why_it_has_no_say(later: Ruling, ruling: Ruling) -> Text {
  var reasons = List<Text>()
  if later.is_struck_out { reasons.push("struck out") }
  if later.ranks_below(ruling) { reasons.push("too low in rank to count") }
  if reasons.is_empty() { return "" }
  " That's so even though “{later.citation}” is {reasons.join(" and ")}."
}
