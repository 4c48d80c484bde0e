// What a ruling is.
import time { Date }
import unicode
import ../share/ranks { Rank }

// A form shows the message that follows each `where`.
pub type Citation = Text
  where not it.is_blank() and it.char_count() <= 200, "Enter a citation of up to 200 characters."

pub type Holding = Text
  where not it.is_blank() and it.char_count() <= 2_000,
    "Say what it holds, in up to 2,000 characters."

// India's first income tax dates from 1860, so anything outside this range is a slip in typing.
pub type StartingDate = Date where 1860 <= it.year <= 2100, "Enter a date from 1860 to 2100."

// `sets_aside` has the ids of the rulings that it goes against. standing.stet decides whether that
// has any effect. One that was entered by mistake is struck out, and then never stands.
pub data Ruling {
  citation: Citation,
  holding: Holding,
  rank: Rank,
  starts: StartingDate,
  sets_aside: List<Text> = [],
  is_struck_out: Bool = false,
}

// By id.
pub type Rulings = Map<Text, Ruling>

pub fn Ruling.can_set_aside(self, other: Ruling) -> Bool {
  other.starts < @starts and other.rank.height <= @rank.height
}

// Two citations are the same if they differ only in capitals, spaces, commas and full stops.
pub fn citation_key(citation: Str) -> Text {
  unicode.name_key(citation).replace(" ", "").replace(".", "").replace(",", "")
}

pub fn without_repeats(ids: [Text]) -> List<Text> {
  var seen = Set<Text>()
  ids.filter(id => seen.add(id))
}
