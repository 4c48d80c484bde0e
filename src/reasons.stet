// The sentences that say why a ruling stands on some day, or doesn't.
import time { Date }
import ../share/dates
import ../share/links { Link }
import ./casebook { Casebook }

pub fn reason(book: Casebook, id: Str, day: Date) -> Text {
  changed = book.standing[id].stands.last_change(day) else book.rulings[id].starts
  since = dates.written(changed)
  match book.status(id, day) {
    :not_started => "It comes into force on {since}."
    :struck_out => "It was entered by mistake, so it counts on no date."
    :stands => "It has stood since {since}."
    :restored => "It has stood again since {since}. {why_it_is_back(book, id, day).join(" ")}"
    :set_aside | :replaced | :ended | :stayed =>
      "It hasn't stood since {since}. {why_it_is_down(book, id, changed, day).join(" ")}"
  }
}

// All that keeps it from standing, in the order of the statuses. Then what it fell to at first, if
// that's over.
fn why_it_is_down(book: Casebook, id: Str, fell: Date, day: Date) -> List<Text> {
  var sentences =
    in_force(book, id, :sets_aside, fell, day) + in_force(book, id, :replaces, fell, day)
  if book.rulings[id].last_day is some(last) and last < day {
    sentences.push("It has ended: its last day was {dates.written(last)}.")
  }

  sentences += in_force(book, id, :stays, fell, day)
  for link in Link.all {
    if book.standing[id].under(link).period_of(fell) is some(period) and not period.has(day) {
      still = acting(book, id, link, day)
      sentences += lifted(
        book,
        link,
        acting(book, id, link, fell).filter(it => not still.has(it)),
        day,
      )
    }
  }

  sentences
}

// Each of these acted on it, if only on its own first day, and none does now.
fn why_it_is_back(book: Casebook, id: Str, day: Date) -> List<Text> {
  Link.all.flat_map(link => {
    lifted(
      book,
      link,
      book.actors(id, link).filter(other => book.rulings[other].starts <= day),
      day,
    )
  })
}

// What didn't bring the ruling down when it fell has a date of its own.
fn in_force(book: Casebook, id: Str, link: Link, fell: Date, day: Date) -> List<Text> {
  period = book.standing[id].under(link).period_of(day) else return []
  others = acting(book, id, link, day)
  if period.from == fell { return ["It's {done_by(book, link, others)}."] }
  others.map(other => {
    "It has been {done_by(book, link, [other])} since {dates.written(last_change(book, other, link, day))}."
  })
}

// Says what has become of these rulings, which no longer act on it.
fn lifted(book: Casebook, link: Link, others: [Text], day: Date) -> List<Text> {
  overturned = others.filter(it => link is :sets_aside and book.standing[it].set_aside.has(day))
  sentences = others.filter(it => not overturned.has(it)).map(other => {
    "It was {done_by(book, link, [other])}, which {downfall(book, other, link, day)}."
  })

  if overturned.is_empty() { return sentences }
  have = if overturned.size == 1 { "has itself" } else { "have themselves" }
  ["It was {done_by(book, link, overturned)}, which {have} been overturned."] + sentences
}

// A stay is judged on the day that it lifted, since what befell its order later made no difference.
// Nor does it make any that one of the others was replaced, or has ended.
fn downfall(book: Casebook, id: Str, link: Link, day: Date) -> Text {
  judged = if link is :stays { last_change(book, id, link, day) } else { day }
  if link is :stays and not book.rulings[id].term().has(judged) { return "has run out" }
  how = Link.all.first_where(it => {
    (link is :stays or it is not :replaces) and book.standing[id].under(it).has(judged)
  }) else panic("something stopped it from acting")

  "was itself {done_by(book, how, acting(book, id, how, judged))}"
}

// The rulings that are acting on this one in this way.
fn acting(book: Casebook, id: Str, link: Link, day: Date) -> List<Text> {
  book.actors(id, link).filter(other => book.standing[other].acting(link).has(day))
}

// The latest day on which a ruling began to act, or stopped.
fn last_change(book: Casebook, id: Str, link: Link, day: Date) -> Date {
  book.standing[id].acting(link).last_change(day) else panic("a ruling acts on its first day")
}

// As in "stayed by “S” (last day 31 Aug 2021)".
fn done_by(book: Casebook, link: Link, ids: [Text]) -> Text {
  cited = ids.map(id => {
    ruling = book.rulings[id]
    if link is :stays and ruling.last_day is some(last) {
      "“{ruling.citation}” (last day {dates.written(last)})"
    } else {
      "“{ruling.citation}”"
    }
  })

  "{link.done} by {cited.join(" and ")}"
}
