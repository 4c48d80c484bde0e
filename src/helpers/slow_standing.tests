// Drawn libraries, and a slow model of what stands in them. It uses none of the server's logic.
import time { Date }
import ../../share/days { SmallDay, nth_day }
import ../../share/ranks { Rank }
import ../law { Ruling, Rulings }
import ./samples { library }

pub data DrawnRuling {
  rank: Rank,
  starts: SmallDay,
  sets_aside: List<SmallDay>,
  replaces: List<SmallDay>,
  stays: List<SmallDay>,
  last_day: SmallDay?,
  luck: SmallDay,
}

// The ids are "0", "1" and so on. A ruling may name itself, a later one, or one that isn't there,
// and about one in eight is struck out.
pub fn drawn_library(drawn: [DrawnRuling]) -> Rulings {
  library(List.filled_by(min(drawn.size, 8), i => Ruling {
    citation: "{i}",
    holding: "Something.",
    rank: drawn[i].rank,
    starts: nth_day(drawn[i].starts),
    sets_aside: drawn[i].sets_aside.map(n => "{n}"),
    replaces: drawn[i].replaces.map(n => "{n}"),
    stays: drawn[i].stays.map(n => "{n}"),
    last_day: drawn[i].last_day.map(n => nth_day(min(drawn[i].starts + n, 8))),
    is_struck_out: drawn[i].luck == 7,
  }))
}

// Asks about one ruling on one day, as a person would.
pub fn slowly_stands(rulings: Rulings, id: Str, on_day: Date) -> Bool {
  asked = rulings.get(id) else return false
  if not slowly_has_effect(rulings, id, on_day) { return false }
  if asked.last_day is some(last) and on_day > last { return false }
  not those_over(rulings, asked).any(other => {
    rulings[other].replaces.has(id) and slowly_has_effect(rulings, other, on_day)
  })
}

fn slowly_has_effect(rulings: Rulings, id: Str, on_day: Date) -> Bool {
  asked = rulings[id]
  if on_day < asked.starts or asked.is_struck_out { return false }
  for other in those_over(rulings, asked) {
    if rulings[other].sets_aside.has(id) and slowly_has_effect(rulings, other, on_day) {
      return false
    }

    if rulings[other].stays.has(id) and slowly_stands(rulings, other, on_day) { return false }
  }

  true
}

fn those_over(rulings: Rulings, asked: Ruling) -> List<Text> {
  rulings.keys()
    .filter(id => rulings[id].starts > asked.starts and Int(rulings[id].rank) <= Int(asked.rank))
}
