pub fn day(text: Str) -> Date { Date.parse(text) else panic("not a date") }

pub fn ruling(citation: Str, rank: Rank, starts: Str, sets_aside: List<Text> = []) -> Ruling {
  Ruling { citation, holding: "What {citation} holds.", rank, starts: day(starts), sets_aside }
}

expect citation_key(" Circular No. 12/2019") == citation_key("circular no 12/2019")
expect citation_key("Circular 1/22") != citation_key("Circular 12/2")

// Every one of Unicode's spaces and line breaks, and then some characters that can't be seen: those
// of no width, a soft hyphen, and marks for the direction of text.
const pasted_gaps = "\t\n\u{b}\u{c}\r \u{85}\u{a0}\u{1680}\u{2000}\u{2001}\u{2002}\u{2003}\u{2004}"
  + "\u{2005}\u{2006}\u{2007}\u{2008}\u{2009}\u{200a}\u{2028}\u{2029}\u{202f}\u{205f}\u{3000}"
  + "\u{200b}\u{200c}\u{200d}\u{2060}\u{feff}\u{ad}\u{200e}\u{200f}\u{202a}\u{202c}"

test "a citation is the same whatever kind of space it was pasted with" {
  for gap in pasted_gaps.chars {
    expect citation_key("Circular{gap}1/2018") == citation_key("Circular 1/2018")
    expect citation_key("{gap}CIRCULAR {gap}1/{gap}2018,{gap}") == citation_key("Circular 1/2018")
  }
}

test "citations that differ in a letter, a digit or a dash stay apart" {
  citations = [
    "Circular 1/2018", "Circular 1-2018", "Circular 12018", "Circular 11/2018", "Circular 1/2018 A",
    "परिपत्र 1/2018", "परपत्र 1/2018", "परिपत्र १/2018",
  ]
  expect Set.of(citations.map(it => citation_key(it))).size == citations.size
}
