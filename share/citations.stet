// When two citations are the same. The server refuses a copy by this, and the page picks by it.
import unicode

// Two citations are the same if they differ only in capitals, spaces, commas, full stops and
// quotation marks, or in which form of a letter, a dash or a digit they use.
pub fn citation_key(citation: Str) -> Text {
  // Spelling out a character such as "…" can bring more that don't count.
  spelled_out = unicode.nfkc(what_counts(citation))
  unicode.name_key(Text.from_chars(what_counts(spelled_out).char_list().map(plain_form)))
}

fn what_counts(citation: Str) -> Text {
  Text.from_chars(citation.char_list().filter(tells_citations_apart))
}

// Text that's pasted from a website may have any kind of space, and characters that can't be seen.
fn tells_citations_apart(c: Char) -> Bool {
  not (c is '.' | ','
    or c.is_space()
    or unicode.is_default_ignorable(c)
    or unicode.category(c) is :control
    or is_among(quotation_marks, c))
}

fn plain_form(c: Char) -> Char {
  if unicode.digit_value(c) is some(value) { return Char(u8('0') + u8(value)) }
  if is_among(dashes, c) { '-' } else { c }
}

// Each has the first and the last code of each of its ranges.
const quotation_marks: List<Int> = unicode.property_ranges("Quotation_Mark") else never
const dashes: List<Int> = unicode.property_ranges("Dash") else never

fn is_among(ranges: [Int], c: Char) -> Bool {
  any i in 0..ranges.size / 2 { ranges[2 * i] <= Int(c) <= ranges[2 * i + 1] }
}

// ## The harm that mustn't happen

// Whatever kind of space is put into a citation, and wherever, it doesn't become another one.
pub proof fn a_space_makes_no_new_citation(plain: Str, spaced: Str, at: Size, space: Char) {
  require is_blank_char(Int(space)) and at <= plain.char_list().size
  require spaced.char_list() == plain.char_list()[..at] + [space] + plain.char_list()[at..]
  claim citation_key(spaced) == citation_key(plain)
}
