// The rulings together with their standing, which is what the screens ask about.
import time { Date }
import ../share/days { Days }
import ../share/links { Link }
import ../share/statuses { RulingStatus }
import ./law { Ruling, Rulings }
import ./standing { Standing }

pub type Casebook {
  pub readonly rulings: Rulings,
  pub readonly standing: Standing,
  named_by: Map<Text, List<(Link, Text)>>,  // for each ruling, those that name it, and how
}
  claim standing.follows_the_rule(@rulings, @standing)

pub fn Casebook.new(take rulings: Rulings) -> Casebook {
  claim identical(result.rulings, rulings)

  Casebook { standing: standing.work_out(rulings), named_by: who_names_each(rulings), rulings }
}

fn who_names_each(rulings: Rulings) -> Map<Text, List<(Link, Text)>> {
  var named_by = Map<Text, List<(Link, Text)>>()
  for later_id, later in rulings {
    for link in Link.all {
      for id in later.named(link) { named_by.get_or_insert(id, []).push((link, later_id)) }
    }
  }

  named_by
}

pub fn Casebook.days_standing(self, id: Str) -> Days { @standing.get(id)?.stands else Days.empty() }

pub fn Casebook.status(self, id: Str, day: Date) -> RulingStatus {
  spec ruling = @rulings[id]
  spec is_standing = standing.stands(@standing, id, day)
  spec has_always_stood = every earlier: Date {
    if ruling.starts <= earlier <= day { standing.stands(@standing, id, earlier) }
  }

  claim (result is :stands | :restored) == is_standing
  claim (result is :restored) == (is_standing and not has_always_stood)
  claim (result is :struck_out) == ruling.is_struck_out
  claim (result is :not_started) == (not ruling.is_struck_out and day < ruling.starts)

  // Of the other ways not to stand, it's the first that applies.
  spec has_fallen = not is_standing and not ruling.is_struck_out and ruling.starts <= day
  spec is_set_aside = standing.is_under(@standing, :sets_aside, id, day)
  spec is_replaced = standing.is_under(@standing, :replaces, id, day)
  spec has_ended = standing.has_ended(@rulings, id, day)
  claim (result is :set_aside) == (has_fallen and is_set_aside)
  claim (result is :replaced) == (has_fallen and is_replaced and not is_set_aside)
  claim (result is :ended) == (has_fallen and has_ended and not (is_set_aside or is_replaced))
  claim if result is :stayed { standing.is_under(@standing, :stays, id, day) }

  asked = @rulings[id]
  fate = @standing[id]
  if fate.stands.period_of(day) is some(period) {
    return if period.from == asked.starts { :stands } else { :restored }
  }

  if asked.is_struck_out { return :struck_out }
  if day < asked.starts { return :not_started }
  if fate.set_aside.has(day) { return :set_aside }
  if fate.replaced.has(day) { return :replaced }
  if asked.term().has(day) { :stayed } else { :ended }
}

// The days on which a ruling has started, and is shown as not standing in one way.
pub data Fall { key status: RulingStatus, days: Days }

// It has one for each way in which the ruling ever falls.
pub fn Casebook.falls(self, id: Str) -> List<Fall> {
  claim every fall in result {
    every day: Date {
      fall.days.has(day) == (@rulings[id].starts <= day and @status(id, day) == fall.status)
    }
  }

  claim every day: Date {
    result.any(fall => fall.days.has(day))
      == (@rulings[id].starts <= day and not standing.stands(@standing, id, day))
  }

  ruling = @rulings[id]
  fate = @standing[id]
  fallen = Days.since(ruling.starts).without(fate.stands)
  if ruling.is_struck_out { return [Fall { status: :struck_out, days: fallen }] }
  rest = fallen.without(fate.set_aside).without(fate.replaced)
  [
    Fall { status: :set_aside, days: fallen.shared_with(fate.set_aside) },
    Fall { status: :replaced, days: fallen.without(fate.set_aside).shared_with(fate.replaced) },
    Fall { status: :ended, days: rest.without(ruling.term()) },
    Fall { status: :stayed, days: rest.shared_with(ruling.term()) },
  ].filter(fall => not fall.days.is_empty())
}

// The rulings that name this one in this way, whether or not their rank lets them, oldest first.
pub fn Casebook.challengers(self, id: Str, link: Link) -> List<Text> {
  naming = @named_by.get(id) else return []
  found = law.without_repeats(naming.filter(it => it.0 == link).map(it => it.1))
  found
    .filter(other => not @rulings[other].is_struck_out)
    .sorted_by(other => @rulings[other].starts)
}

// The challengers whose rank does let them.
pub fn Casebook.actors(self, id: Str, link: Link) -> List<Text> {
  @challengers(id, link).filter(other => @rulings[other].can_act_on(@rulings[id]))
}

// ## What depends on what

// A ruling that something depends on. It counts while it stands, as a note's own ruling or a stay
// does, or else while it has effect.
pub data Factor { id: Text, must_stand: Bool }

pub spec fn Casebook.counts(self, factor: Factor, day: Date) -> Bool {
  if factor.must_stand {
    standing.stands(@standing, factor.id, day)
  } else {
    standing.has_effect(@standing, factor.id, day)
  }
}

pub fn Casebook.days_counting(self, factor: Factor) -> Days {
  claim every day: Date { result.has(day) == @counts(factor, day) }

  fate = @standing.get(factor.id) else return Days.empty()
  if factor.must_stand { fate.stands } else { fate.has_effect }
}

// The rulings that can affect the support of a note that rests on `ids`. Nothing can on a day
// that's outside the term of one of those.
pub fn Casebook.behind_note(self, ids: [Text]) -> List<Factor> {
  claim every id in ids { result.has(Factor { id, must_stand: true }) }

  var days = Days.always()
  for id in ids { days = days.shared_with(@rulings[id].term()) }
  @behind(ids, days)
}

// These rulings, and then every other that has a say in them on any of these days, oldest first. A
// ruling that counts in both ways is there twice.
pub fn Casebook.behind(self, ids: [Text], days: Days) -> List<Factor> {
  claim every id in ids { result.has(Factor { id, must_stand: true }) }

  own = ids.map(id => Factor { id, must_stand: true })
  var to_visit = own.map(factor => (factor, days)), others = List<Factor>()
  var visited = Map<Factor, Days>()  // A ruling is visited again only for other days.
  while to_visit.pop() is some((factor, asked)) {
    for next in @next_factors(factor) {
      ruling = @rulings[next.id]
      reach = if next.must_stand { ruling.term() } else { Days.since(ruling.starts) }
      edit seen = visited.get_or_insert(next, Days.empty())
      fresh = asked.shared_with(reach).without(seen)
      if fresh.is_empty() { continue }
      if seen.is_empty() and not own.has(next) { others.push(next) }
      seen = seen.joined_with(fresh)
      to_visit.push((next, fresh))
    }
  }

  own + others.sorted_by(it => @rulings[it.id].starts)
}

// The rulings that act on this one, oldest first. Being replaced doesn't take away its effect.
fn Casebook.next_factors(self, factor: Factor) -> List<Factor> {
  naming = @named_by.get(factor.id) else return []
  ruling = @rulings[factor.id]
  var next = List<Factor>()
  for (link, id) in naming {
    if link is :replaces and not factor.must_stand { continue }
    later = @rulings[id]
    if later.can_act_on(ruling) and not later.is_struck_out {
      next.push(Factor { id, must_stand: link is :stays })
    }
  }

  if next.size > 1 { next.sort_by(it => @rulings[it.id].starts) }
  next
}
