// What a ruling is.
import time { Date }
import unicode
import ../share/ranks { Rank }

// A form shows the message that follows each `where`.
pub type Citation = Text
  where not it.is_blank() and it.char_count() <= 200, "Enter a citation of up to 200 characters."

pub type Holding = Text
  where not it.is_blank() and it.char_count() <= 2_000,
    "Say what it holds, in up to 2,000 characters."

// India's first income tax dates from 1860, so anything outside this range is a slip in typing.
pub type StartingDate = Date where 1860 <= it.year <= 2100, "Enter a date from 1860 to 2100."

pub data Ruling { citation: Citation, holding: Holding, rank: Rank, starts: StartingDate }

// Two citations are the same if they differ only in capitals, spaces, commas and full stops.
pub fn citation_key(citation: Str) -> Text {
  unicode.name_key(citation).replace(" ", "").replace(".", "").replace(",", "")
}
