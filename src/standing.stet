// Works out the days on which each ruling has effect, and those on which it stands.
import time { Date }
import ../share/days { Days }
import ../share/links { Link }
import ./law { Ruling, Rulings }

// The days on which each of these is true of one ruling. Several may be true at once.
pub data Fate {
  has_effect: Days,
  stands: Days,
  set_aside: Days = Days.empty(),
  replaced: Days = Days.empty(),
  stayed: Days = Days.empty(),
}

// The days on which some later ruling acts on it in this way.
pub fn Fate.under(self, link: Link) -> read Days {
  match link {
    :sets_aside => @set_aside
    :replaces => @replaced
    :stays => @stayed
  }
}

// The days on which it acts on the rulings that it names in this way.
pub fn Fate.acting(self, link: Link) -> read Days {
  if link is :stays { @stands } else { @has_effect }
}

// Each ruling's fate, by its id.
pub type Standing = Map<Text, Fate>

// An id that isn't a ruling's never stands.
pub fn stands(standing: Standing, id: Str, day: Date) -> Bool {
  standing.get(id) is some(fate) and fate.stands.has(day)
}

pub spec fn has_effect(standing: Standing, id: Str, day: Date) -> Bool {
  standing.get(id) is some(fate) and fate.has_effect.has(day)
}

pub spec fn is_under(standing: Standing, link: Link, id: Str, day: Date) -> Bool {
  standing.get(id) is some(fate) and fate.under(link).has(day)
}

// Only a later ruling, of the same rank or a higher one, can act on another.
spec fn binds(rulings: Rulings, later_id: Str, link: Link, id: Str) -> Bool {
  rulings.get(later_id) is some(later)
    and rulings.get(id) is some(earlier)
    and match link {
      :sets_aside => later.sets_aside.has(id)
      :replaces => later.replaces.has(id)
      :stays => later.stays.has(id)
    }
    and later.starts > earlier.starts
    and later.rank.height >= earlier.rank.height
}

// A stay lasts while its order stands. The others outlast their ruling's end or replacement.
spec fn is_acting(standing: Standing, id: Str, link: Link, day: Date) -> Bool {
  if link is :stays { stands(standing, id, day) } else { has_effect(standing, id, day) }
}

spec fn has_started(rulings: Rulings, id: Str, day: Date) -> Bool {
  rulings.get(id) is some(ruling) and not ruling.is_struck_out and ruling.starts <= day
}

pub spec fn has_ended(rulings: Rulings, id: Str, day: Date) -> Bool {
  rulings.get(id) is some(ruling) and ruling.last_day is some(last) and last < day
}

// The rule itself. A ruling is set aside, replaced or stayed while a later one is acting on it.
pub spec fn follows_the_rule(rulings: Rulings, standing: Standing) -> Bool {
  adds_up(rulings, standing) and every id: Text, link: Link, day: Date {
    is_under(standing, link, id, day) == (any later: Text {
      binds(rulings, later, link, id) and is_acting(standing, later, link, day)
    })
  }
}

// A ruling has effect once it has started, unless it's set aside or stayed. It stands if it's also
// neither replaced nor ended.
spec fn adds_up(rulings: Rulings, standing: Standing) -> Bool {
  every id: Text, day: Date {
    has_effect(standing, id, day)
        == (has_started(rulings, id, day)
          and not is_under(standing, :sets_aside, id, day)
          and not is_under(standing, :stays, id, day))
      and stands(standing, id, day)
        == (has_effect(standing, id, day)
          and not is_under(standing, :replaces, id, day)
          and not has_ended(rulings, id, day))
  }
}

// This goes from the newest ruling to the oldest. Only a later ruling can act on one, so each one's
// days are settled by the time that its turn comes.
pub fn work_out(rulings: Rulings) -> Standing {
  claim follows_the_rule(rulings, result)

  var standing = if_unopposed(rulings)
  ids = newest_first(rulings)
  for done, later_id in ids {
    invariant adds_up(rulings, standing)
    invariant every id: Text, link: Link, day: Date {
      is_under(standing, link, id, day) == (any i in 0..done {
        binds(rulings, ids[i], link, id) and is_acting(standing, ids[i], link, day)
      })
    }

    prove every i in 0..=done {
      every link: Link { not binds(rulings, later_id, link, ids[i]) }
    }

    spec before = standing
    apply(rulings, later_id, edit standing)
    prove every i in 0..=done {
      every link: Link, day: Date {
        is_acting(standing, ids[i], link, day) == is_acting(before, ids[i], link, day)
      }
    }
  }

  standing
}

fn if_unopposed(rulings: Rulings) -> Standing {
  claim adds_up(rulings, result)
  claim every id: Text, link: Link, day: Date { not is_under(result, link, id, day) }

  var standing = Standing()
  for id, ruling in rulings {
    invariant every other: Text, link: Link, day: Date { not is_under(standing, link, other, day) }
    invariant every other: Text, day: Date {
      has_effect(standing, other, day)
          == (not _rest.has(other) and has_started(rulings, other, day))
        and stands(standing, other, day)
          == (has_effect(standing, other, day) and not has_ended(rulings, other, day))
    }

    standing[id] = if ruling.is_struck_out {
      Fate { has_effect: Days.empty(), stands: Days.empty() }
    } else {
      Fate { has_effect: Days.since(ruling.starts), stands: ruling.term() }
    }
  }

  standing
}

fn newest_first(rulings: Rulings) -> List<Text> {
  claim every id: Text { result.has(id) == rulings.has(id) }
  claim every j in 0..result.size {
    every i in 0..=j {
      every link: Link { not binds(rulings, result[j], link, result[i]) }
    }
  }

  rulings.keys().sorted_by(id => rulings[id].starts.day_number()).reversed()
}

// Has this ruling act on each one that it names, where its rank and date allow.
fn apply(rulings: Rulings, later_id: Str, edit standing: Standing) {
  proved require adds_up(rulings, standing)
  claim adds_up(rulings, standing)
  claim every id: Text, link: Link, day: Date {
    is_under(standing, link, id, day)
      == (is_under(old standing, link, id, day)
        or (binds(rulings, later_id, link, id) and is_acting(old standing, later_id, link, day)))
  }

  apply_list(rulings, later_id, :sets_aside, edit standing)
  apply_list(rulings, later_id, :replaces, edit standing)
  apply_list(rulings, later_id, :stays, edit standing)
}

fn apply_list(rulings: Rulings, later_id: Str, link: Link, edit standing: Standing) {
  proved require adds_up(rulings, standing)
  claim adds_up(rulings, standing)
  claim every id: Text, kind: Link, day: Date {
    is_under(standing, kind, id, day)
      == (is_under(old standing, kind, id, day)
        or (kind == link
          and binds(rulings, later_id, link, id)
          and is_acting(old standing, later_id, link, day)))
  }

  later = rulings[later_id]
  if later.named(link).is_empty() { return }
  its_days = copy standing[later_id].acting(link)
  for done, id in later.named(link) {
    invariant adds_up(rulings, standing)
    invariant every other: Text, kind: Link, day: Date {
      is_under(standing, kind, other, day)
        == (is_under(old standing, kind, other, day)
          or (kind == link
            and later.named(link)[..done].has(other)
            and binds(rulings, later_id, link, other)
            and its_days.has(day)))
    }

    if rulings.get(id) is some(earlier) and later.can_act_on(earlier) {
      standing[id].put_under(link, its_days)
    }
  }
}

fn Fate.put_under(edit self, link: Link, days: Days) {
  match link {
    :sets_aside => @set_aside = @set_aside.joined_with(days)
    :replaces => @replaced = @replaced.joined_with(days)
    :stays => @stayed = @stayed.joined_with(days)
  }

  if link is not :replaces { @has_effect = @has_effect.without(days) }
  @stands = @stands.without(days)
}

// ## The harm that mustn't happen

// Whatever is done to the rulings below some rank, whether they're added, changed or taken away, it
// makes no difference to any ruling of that rank or above, even through a chain of others.
pub proof fn lower_ranks_make_no_difference(
  before: Rulings,
  after: Rulings,
  stood: Standing,
  standing: Standing,
  height: Int,
  id: Text,
  day: Date,
) {
  require follows_the_rule(before, stood) and follows_the_rule(after, standing)
  require every other: Text {
    if reaches(before, other, height) or reaches(after, other, height) {
      before.get(other) == after.get(other)
    }
  }

  require reaches(before, id, height)
  claim stands(stood, id, day) == stands(standing, id, day)
  claim has_effect(stood, id, day) == has_effect(standing, id, day)
  claim every link: Link {
    is_under(stood, link, id, day) == is_under(standing, link, id, day)
  }

  decreases (
    2100 - before[id].starts.year,
    12 - before[id].starts.month,
    31 - before[id].starts.day,
  )

  prove every later: Text, link: Link {
    binds(before, later, link, id) == binds(after, later, link, id)
  }

  prove every later: Text, link: Link {
    if binds(before, later, link, id) {
      is_acting(stood, later, link, day) == is_acting(standing, later, link, day)
    }
  } by {
    if binds(before, later, link, id) {
      lower_ranks_make_no_difference(before, after, stood, standing, height, later, day)
    }
  }

  prove every link: Link {
    is_under(stood, link, id, day) == is_under(standing, link, id, day)
  }

  prove has_effect(stood, id, day) == has_effect(standing, id, day)
}

spec fn reaches(rulings: Rulings, id: Str, height: Int) -> Bool {
  rulings.get(id) is some(ruling) and ruling.rank.height >= height
}

// A ruling that's replaced or has ended still holds down all that it set aside or replaced. Only
// its being struck out, set aside or stayed can let one of those stand.
pub proof fn replacing_or_ending_brings_nothing_back(
  rulings: Rulings,
  standing: Standing,
  later_id: Text,
  id: Text,
  day: Date,
) {
  require follows_the_rule(rulings, standing)
  require rulings.has(later_id) and rulings.has(id)

  spec (later, earlier) = (rulings[later_id], rulings[id])

  require later.sets_aside.has(id) or later.replaces.has(id)
  require earlier.starts < later.starts <= day and earlier.rank.height <= later.rank.height

  claim if stands(standing, id, day) {
    later.is_struck_out
      or is_under(standing, :sets_aside, later_id, day)
      or is_under(standing, :stays, later_id, day)
  }
}
