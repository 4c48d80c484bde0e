pub fn day(text: Str) -> Date { Date.parse(text) else panic("not a date") }

pub fn ruling(citation: Str, rank: Rank, starts: Str, sets_aside: List<Text> = []) -> Ruling {
  Ruling { citation, holding: "What {citation} holds.", rank, starts: day(starts), sets_aside }
}

expect citation_key(" Circular No. 12/2019") == citation_key("circular no 12/2019")
expect citation_key("Circular 1/22") != citation_key("Circular 12/2")
