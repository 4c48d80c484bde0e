// What a ruling is.
import time { Date }
import unicode
import ../share/days { Days }
import ../share/links { Link }
import ../share/ranks { Rank }

// A form shows the message that follows each `where`.
pub type Citation = Text
  where not it.is_blank() and it.char_count() <= 200, "Enter a citation of up to 200 characters."

pub type Holding = Text
  where not it.is_blank() and it.char_count() <= 2_000,
    "Say what it holds, in up to 2,000 characters."

// India's first income tax dates from 1860, so anything outside this range is a slip in typing.
pub type StartingDate = Date where 1860 <= it.year <= 2100, "Enter a date from 1860 to 2100."
pub type LastDay = Date where it.year <= 2100, "Enter a date in 2100 at the latest."

// The three lists have the ids of earlier rulings, and standing.stet decides what comes of them. A
// ruling that was entered by mistake is struck out, and then counts on no day.
pub data Ruling {
  citation: Citation,
  holding: Holding,
  rank: Rank,
  starts: StartingDate,
  sets_aside: List<Text> = [],
  is_struck_out: Bool = false,
  replaces: List<Text> = [],
  stays: List<Text> = [],
  last_day: LastDay? = none,
}

// By id.
pub type Rulings = Map<Text, Ruling>

pub fn Ruling.named(self, link: Link) -> [Text] {
  match link {
    :sets_aside => @sets_aside
    :replaces => @replaces
    :stays => @stays
  }
}

// A ruling that's in two of its lists, if there is one, and the second of those.
pub fn Ruling.named_twice(self) -> (Link, Text)? {
  if @replaces.first_where(id => @sets_aside.has(id)) is some(id) { return (:replaces, id) }
  (:stays, try @stays.first_where(id => @sets_aside.has(id) or @replaces.has(id)))
}

pub fn Ruling.ends_before_it_starts(self) -> Bool { @last_day is some(last) and last < @starts }

pub fn Ruling.can_act_on(self, other: Ruling) -> Bool {
  other.starts < @starts and other.rank.height <= @rank.height
}

// The days from its starting date to its last day.
pub fn Ruling.term(self) -> Days {
  claim every day: Date {
    result.has(day) == (@starts <= day and not (@last_day is some(last) and last < day))
  }

  last = @last_day else return Days.since(@starts)
  first_after = last.plus_days(1) else panic("the calendar goes on after 2100")
  Days.since(@starts).without(Days.since(first_after))
}

// Two citations are the same if they differ only in capitals, spaces, commas, full stops and
// quotation marks, or in which form of a letter, a dash or a digit they use.
pub fn citation_key(citation: Str) -> Text {
  // Spelling out a character such as "…" can bring more that don't count.
  spelled_out = unicode.nfkc(what_counts(citation))
  unicode.name_key(Text.from_chars(what_counts(spelled_out).char_list().map(plain_form)))
}

fn what_counts(citation: Str) -> Text {
  Text.from_chars(citation.char_list().filter(tells_citations_apart))
}

// Text that's pasted from a website may have any kind of space, and characters that can't be seen.
fn tells_citations_apart(c: Char) -> Bool {
  not (c is '.' | ','
    or c.is_space()
    or unicode.is_default_ignorable(c)
    or unicode.category(c) is :control
    or is_among(quotation_marks, c))
}

fn plain_form(c: Char) -> Char {
  if unicode.digit_value(c) is some(value) { return Char(u8('0') + u8(value)) }
  if is_among(dashes, c) { '-' } else { c }
}

// Each has the first and the last code of each of its ranges.
const quotation_marks: List<Int> = unicode.property_ranges("Quotation_Mark") else never
const dashes: List<Int> = unicode.property_ranges("Dash") else never

fn is_among(ranges: [Int], c: Char) -> Bool {
  any i in 0..ranges.size / 2 { ranges[2 * i] <= Int(c) <= ranges[2 * i + 1] }
}

pub fn without_repeats(ids: [Text]) -> List<Text> {
  var seen = Set<Text>()
  ids.filter(id => seen.add(id))
}

// ## The harm that mustn't happen

// Whatever kind of space is put into a citation, and wherever, it doesn't become another one.
pub proof fn a_space_makes_no_new_citation(plain: Str, spaced: Str, at: Size, space: Char) {
  require is_blank_char(Int(space)) and at <= plain.char_list().size
  require spaced.char_list() == plain.char_list()[..at] + [space] + plain.char_list()[at..]
  claim citation_key(spaced) == citation_key(plain)
}
