// Works out the days on which each ruling stands.
import time { Date }
import ../share/days { Days }
import ./law { Ruling, Rulings }

// The days on which each ruling stands, by its id.
pub type Standing = Map<Text, Days>

// An id that isn't a ruling's never stands.
pub fn stands(standing: Standing, id: Str, day: Date) -> Bool {
  standing.get(id) is some(days) and days.has(day)
}

// Only a later ruling, of the same rank or a higher one, can defeat another.
spec fn defeats(rulings: Rulings, later_id: Str, id: Str) -> Bool {
  rulings.get(later_id) is some(later)
    and rulings.get(id) is some(earlier)
    and later.sets_aside.has(id)
    and later.starts > earlier.starts
    and later.rank.height >= earlier.rank.height
}

spec fn has_started(rulings: Rulings, id: Str, day: Date) -> Bool {
  rulings.get(id) is some(ruling) and not ruling.is_struck_out and ruling.starts <= day
}

// The rule itself. A ruling stands once it has started, unless one that defeats it stands.
pub spec fn follows_the_rule(rulings: Rulings, standing: Standing) -> Bool {
  every id: Text, day: Date {
    stands(standing, id, day)
      == (has_started(rulings, id, day)
        and not (any later: Text { defeats(rulings, later, id) and stands(standing, later, day) }))
  }
}

// This goes from the newest ruling to the oldest. Only a later ruling can set one aside, so each
// one's days are settled by the time that its turn comes.
pub fn work_out(rulings: Rulings) -> Standing {
  claim follows_the_rule(rulings, result)

  var standing = if_unopposed(rulings)
  ids = newest_first(rulings)
  for done, later_id in ids {
    invariant every id: Text, day: Date {
      stands(standing, id, day)
        == (has_started(rulings, id, day)
          and not (any i in 0..done {
            defeats(rulings, ids[i], id) and stands(standing, ids[i], day)
          }))
    }

    prove every i in 0..=done { not defeats(rulings, later_id, ids[i]) }
    apply(rulings, later_id, edit standing)
  }

  standing
}

fn if_unopposed(rulings: Rulings) -> Standing {
  claim every id: Text, day: Date { stands(result, id, day) == has_started(rulings, id, day) }

  var standing = Standing()
  for id, ruling in rulings {
    standing[id] = if ruling.is_struck_out { Days.empty() } else { Days.since(ruling.starts) }
  }

  standing
}

fn newest_first(rulings: Rulings) -> List<Text> {
  claim every id: Text { result.has(id) == rulings.has(id) }
  claim every j in 0..result.size {
    every i in 0..=j { not defeats(rulings, result[j], result[i]) }
  }

  rulings.keys().sorted_by(id => rulings[id].starts.day_number()).reversed()
}

// Takes the days on which this ruling stands away from each one that it defeats.
fn apply(rulings: Rulings, later_id: Str, edit standing: Standing) {
  claim every id: Text, day: Date {
    stands(standing, id, day)
      == (stands(old standing, id, day)
        and not (defeats(rulings, later_id, id) and stands(old standing, later_id, day)))
  }

  (later, its_days) = (rulings[later_id], copy standing[later_id])
  for done, id in later.sets_aside {
    invariant every other: Text, day: Date {
      stands(standing, other, day)
        == (stands(old standing, other, day)
          and not (later.sets_aside[..done].has(other)
            and defeats(rulings, later_id, other)
            and its_days.has(day)))
    }

    if rulings.get(id) is some(earlier) and later.can_set_aside(earlier) {
      standing[id] = standing[id].without(its_days)
    }
  }
}

// ## The harm that mustn't happen

// Whatever is done to the rulings below some rank, whether they're added, changed or taken away, it
// makes no difference to any ruling of that rank or above, even through a chain of others.
pub proof fn lower_ranks_make_no_difference(
  before: Rulings,
  after: Rulings,
  stood: Standing,
  standing: Standing,
  height: Int,
  id: Text,
  day: Date,
) {
  require follows_the_rule(before, stood) and follows_the_rule(after, standing)
  require every other: Text {
    if reaches(before, other, height) or reaches(after, other, height) {
      before.get(other) == after.get(other)
    }
  }

  require reaches(before, id, height)
  claim stands(stood, id, day) == stands(standing, id, day)
  decreases (
    2100 - before[id].starts.year,
    12 - before[id].starts.month,
    31 - before[id].starts.day,
  )

  prove every later: Text { defeats(before, later, id) == defeats(after, later, id) }
  prove every later: Text {
    if defeats(before, later, id) { stands(stood, later, day) == stands(standing, later, day) }
  } by {
    if defeats(before, later, id) {
      lower_ranks_make_no_difference(before, after, stood, standing, height, later, day)
    }
  }
}

spec fn reaches(rulings: Rulings, id: Str, height: Int) -> Bool {
  rulings.get(id) is some(ruling) and ruling.rank.height >= height
}
