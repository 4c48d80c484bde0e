// What a ruling is.
import time { Date }
import ../share/days { Days }
import ../share/links { Link }
import ../share/ranks { Rank }

// A form shows the message that follows each `where`.
pub type Citation = Text
  where not it.is_blank() and it.char_count() <= 200, "Enter a citation of up to 200 characters."

pub type Holding = Text
  where not it.is_blank() and it.char_count() <= 2_000,
    "Say what it holds, in up to 2,000 characters."

// India's first income tax dates from 1860, so anything outside this range is a slip in typing.
pub type StartingDate = Date where 1860 <= it.year <= 2100, "Enter a date from 1860 to 2100."
pub type LastDay = Date where it.year <= 2100, "Enter a date in 2100 at the latest."

// The three lists have the ids of earlier rulings, and standing.stet decides what comes of them. A
// ruling that was entered by mistake is struck out, and then counts on no day.
pub data Ruling {
  citation: Citation,
  holding: Holding,
  rank: Rank,
  starts: StartingDate,
  sets_aside: List<Text> = [],
  is_struck_out: Bool = false,
  replaces: List<Text> = [],
  stays: List<Text> = [],
  last_day: LastDay? = none,
}

// By id.
pub type Rulings = Map<Text, Ruling>

pub fn Ruling.named(self, link: Link) -> [Text] {
  match link {
    :sets_aside => @sets_aside
    :replaces => @replaces
    :stays => @stays
  }
}

// A ruling that's in two of its lists, if there is one, and the second of those.
pub fn Ruling.named_twice(self) -> (Link, Text)? {
  if @replaces.first_where(id => @sets_aside.has(id)) is some(id) { return (:replaces, id) }
  (:stays, try @stays.first_where(id => @sets_aside.has(id) or @replaces.has(id)))
}

pub fn Ruling.ends_before_it_starts(self) -> Bool { @last_day is some(last) and last < @starts }

pub fn Ruling.ranks_below(self, other: Ruling) -> Bool { @rank.height < other.rank.height }

pub fn Ruling.can_act_on(self, other: Ruling) -> Bool {
  other.starts < @starts and not @ranks_below(other)
}

// The days from its starting date to its last day.
pub fn Ruling.term(self) -> Days {
  claim every day: Date {
    result.has(day) == (@starts <= day and not (@last_day is some(last) and last < day))
  }

  last = @last_day else return Days.since(@starts)
  first_after = last.plus_days(1) else panic("the calendar goes on after 2100")
  Days.since(@starts).without(Days.since(first_after))
}

pub fn without_repeats(ids: [Text]) -> List<Text> {
  var seen = Set<Text>()
  ids.filter(id => seen.add(id))
}
