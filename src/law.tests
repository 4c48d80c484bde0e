pub fn day(text: Str) -> Date { Date.parse(text) else panic("not a date") }

pub fn ruling(
  citation: Str,
  rank: Rank,
  starts: Str,
  sets_aside: List<Text> = [],
  replaces: List<Text> = [],
  stays: List<Text> = [],
  last_day: Str = "",
) -> Ruling {
  Ruling {
    citation,
    holding: "What {citation} holds.",
    rank,
    starts: day(starts),
    sets_aside,
    replaces,
    stays,
    last_day: if last_day.is_empty() { none } else { day(last_day) },
  }
}
