expect citation_key(" Circular No. 12/2019") == citation_key("circular no 12/2019")
expect citation_key("Circular 1/22") != citation_key("Circular 12/2")

// Every one of Unicode's spaces and line breaks, and then some characters that can't be seen: those
// of no width, a soft hyphen, and marks for the direction of text.
const pasted_gaps = "\t\n\u{b}\u{c}\r \u{85}\u{a0}\u{1680}\u{2000}\u{2001}\u{2002}\u{2003}\u{2004}"
  + "\u{2005}\u{2006}\u{2007}\u{2008}\u{2009}\u{200a}\u{2028}\u{2029}\u{202f}\u{205f}\u{3000}"
  + "\u{200b}\u{200c}\u{200d}\u{2060}\u{feff}\u{ad}\u{200e}\u{200f}\u{202a}\u{202c}"

test "a citation is the same whatever kind of space it was pasted with" {
  for gap in pasted_gaps.chars {
    expect citation_key("Circular{gap}1/2018") == citation_key("Circular 1/2018")
    expect citation_key("{gap}CIRCULAR {gap}1/{gap}2018,{gap}") == citation_key("Circular 1/2018")
  }
}

// Every character that Unicode gives this property.
fn all_with(property: Str) -> List<Char> {
  ranges = unicode.property_ranges(property) else panic("not a property")
  var found = List<Char>()
  for range in ranges.chunks(2) {
    for code in range[0]..=range[1] { found.push(Char.of(code) else panic("not a character")) }
  }

  found
}

test "a citation is the same with any kind of dash, quotation mark or control character" {
  for dash in all_with("Dash") { expect citation_key("1{dash}GST") == citation_key("1-GST") }
  for mark in all_with("Quotation_Mark") + all_with("Control") {
    expect citation_key("Raju{mark}s") == citation_key("Raju's")
  }
}

test "a digit in any script counts as its value, and as no other" {
  for digit in all_with("Decimal_Number") {
    for value in 0..10 {
      expect (citation_key("{digit}/2018") == citation_key("{value}/2018"))
        == (unicode.digit_value(digit) == value)
    }
  }
}

test "a citation is the same in wide letters, or with the ligatures of a PDF" {
  for code in 0x21..0x7f {
    (plain, wide) = (Char.of(code) else never, Char.of(code + 0xfee0) else never)
    expect citation_key("A{wide}1") == citation_key("A{plain}1")
  }

  expect citation_key("Notiﬁcation № 1") == citation_key("Notification No. 1")
}

test "citations that differ in a letter, a number or a slash stay apart" {
  citations = [
    "Circular 1/2018", "Circular 1-2018", "Circular 12018", "Circular 11/2018", "Circular 1/2018 A",
    "परिपत्र 1/2018", "परपत्र 1/2018", "परिपत्र २/2018",
  ]
  expect Set.of(citations.map(it => citation_key(it))).size == citations.size
}
