// The rulings together with their standing, which is what the screens ask about.
import time { Date }
import ../share/statuses { RulingStatus }
import ./law { Ruling, Rulings }
import ./standing { Standing }

pub type Casebook { pub readonly rulings: Rulings, pub readonly standing: Standing }
  claim standing.follows_the_rule(@rulings, @standing)

pub fn Casebook.new(take rulings: Rulings) -> Casebook {
  claim identical(result.rulings, rulings)

  Casebook { standing: standing.work_out(rulings), rulings }
}

pub fn Casebook.status(self, id: Str, day: Date) -> RulingStatus {
  claim (result is :stands | :restored) == standing.stands(@standing, id, day)

  starts = @rulings[id].starts
  if @standing[id].periods.first_where(period => period.has(day)) is some(period) {
    return if period.from == starts { :stands } else { :restored }
  }

  if day < starts { :not_started } else { :set_aside }
}
