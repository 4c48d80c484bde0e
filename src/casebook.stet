// The rulings together with their standing, which is what the screens ask about.
import time { Date }
import ../share/days { Days }
import ../share/statuses { RulingStatus }
import ./law { Ruling, Rulings }
import ./standing { Standing }

pub type Casebook {
  pub readonly rulings: Rulings,
  pub readonly standing: Standing,
  named_by: Map<Text, List<Text>>,  // for each ruling, those that name it as set aside
}
  claim standing.follows_the_rule(@rulings, @standing)

pub fn Casebook.new(take rulings: Rulings) -> Casebook {
  claim identical(result.rulings, rulings)

  Casebook { standing: standing.work_out(rulings), named_by: who_names_each(rulings), rulings }
}

fn who_names_each(rulings: Rulings) -> Map<Text, List<Text>> {
  var named_by = Map<Text, List<Text>>()
  for later_id, later in rulings {
    for id in later.sets_aside { named_by.get_or_insert(id, []).push(later_id) }
  }

  named_by
}

pub fn Casebook.days_standing(self, id: Str) -> Days { @standing.get(id)?.stands else Days.empty() }

pub fn Casebook.status(self, id: Str, day: Date) -> RulingStatus {
  spec ruling = @rulings[id]
  spec is_standing = standing.stands(@standing, id, day)
  spec has_always_stood = every earlier: Date {
    if ruling.starts <= earlier <= day { standing.stands(@standing, id, earlier) }
  }

  claim (result is :stands | :restored) == is_standing
  claim (result is :restored) == (is_standing and not has_always_stood)
  claim (result is :struck_out) == ruling.is_struck_out
  claim (result is :not_started) == (not ruling.is_struck_out and day < ruling.starts)

  // Of the other ways not to stand, it's the first that applies.
  spec has_fallen = not is_standing and not ruling.is_struck_out and ruling.starts <= day
  spec is_set_aside = standing.is_under(@standing, :sets_aside, id, day)
  spec is_replaced = standing.is_under(@standing, :replaces, id, day)
  spec has_ended = standing.has_ended(@rulings, id, day)
  claim (result is :set_aside) == (has_fallen and is_set_aside)
  claim (result is :replaced) == (has_fallen and is_replaced and not is_set_aside)
  claim (result is :ended) == (has_fallen and has_ended and not (is_set_aside or is_replaced))
  claim if result is :stayed { standing.is_under(@standing, :stays, id, day) }

  asked = @rulings[id]
  fate = @standing[id]
  if fate.stands.period_of(day) is some(period) {
    return if period.from == asked.starts { :stands } else { :restored }
  }

  if asked.is_struck_out { return :struck_out }
  if day < asked.starts { return :not_started }
  if fate.set_aside.has(day) { return :set_aside }
  if fate.replaced.has(day) { return :replaced }
  if asked.term().has(day) { :stayed } else { :ended }
}

// The rulings that go against this one, whether or not their rank lets them, oldest first.
pub fn Casebook.challengers(self, id: Str) -> List<Text> {
  naming = @named_by.get(id) else return []
  found = law.without_repeats(naming).filter(other => not @rulings[other].is_struck_out)
  found.sorted_by(other => @rulings[other].starts)
}

// The challengers that do set this one aside, on the days when they stand.
pub fn Casebook.overturners(self, id: Str) -> List<Text> {
  @challengers(id).filter(other => @rulings[other].can_act_on(@rulings[id]))
}

// These rulings, and then every other that their standing depends on, oldest first.
pub fn Casebook.chain(self, ids: [Text]) -> List<Text> {
  claim every id in ids { result.has(id) }

  var found = Set.of(ids), to_visit: List<Text> = ids, others = List<Text>()
  while to_visit.pop() is some(id) {
    for other in @overturners(id) {
      if not found.add(other) { continue }
      others.push(other)
      to_visit.push(other)
    }
  }

  ids + others.sorted_by(id => @rulings[id].starts)
}
