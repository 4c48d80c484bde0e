// Plain values for any test, which need no server.
import time { Date }
import ../../share/days { Days }
import ../../share/links { Link }
import ../../share/ranks { Rank }
import ../advice { Wording }
import ../law { Ruling, Rulings }
import ../shapes { Entry }
import ../writing { NoteText }

pub fn day(text: Str) -> Date { Date.parse(text) else panic("not a date") }

// As in "2018-01-01..2020-01-01 2022-01-01..", where each end is the first day that's left out.
pub fn spans(days: Days) -> Text {
  days.periods.map(it => "{it.from}..{it.until.map(end => "{end}") else ""}").join(" ")
}

pub fn ruling(
  citation: Str,
  rank: Rank,
  starts: Str,
  sets_aside: List<Text> = [],
  replaces: List<Text> = [],
  stays: List<Text> = [],
  last_day: Str = "",
) -> Ruling {
  Ruling {
    citation,
    holding: "What {citation} holds.",
    rank,
    starts: day(starts),
    sets_aside,
    replaces,
    stays,
    last_day: if last_day.is_empty() { none } else { day(last_day) },
  }
}

// A ruling that names one other.
pub fn naming(citation: Str, rank: Rank, starts: Str, link: Link, other: Str) -> Ruling {
  match link {
    :sets_aside => ruling(citation, rank, starts, sets_aside: [other])
    :replaces => ruling(citation, rank, starts, replaces: [other])
    :stays => ruling(citation, rank, starts, stays: [other])
  }
}

// Each ruling's id is its citation.
pub fn library(rulings: [Ruling]) -> Rulings { Map.of(rulings, it => (it.citation, it)) }

pub fn entry(citation: Str, rank: Rank, starts: Str, sets_aside: List<Text> = []) -> Entry {
  Entry(ruling(citation, rank, starts, sets_aside: sets_aside))
}

pub fn wording(title: Str, rests_on: List<Text>) -> Wording {
  Wording { title, topic: :rates, advice: "What to do about {title}.", rests_on }
}

pub fn note_text(title: Str, rests_on: List<Text>) -> NoteText {
  NoteText { title, topic: :rates, advice: "What to do about {title}.", rests_on }
}
