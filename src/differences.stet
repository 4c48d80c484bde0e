// The sentences in which the history says what a correction or an undo changed.
import ../share/dates
import ../share/links { Link }
import ./law { Ruling }
import ./state { State }

pub fn of_correction(db: State, was: Ruling, ruling: Ruling) -> Text {
  var lines = List<Text>()
  if ruling.citation != was.citation { lines.push("It was cited as “{was.citation}”.") }
  lines += rank_and_date_differences(was, ruling)
  for link in Link.all {
    for id in ruling.named(link).filter(it => not was.named(link).has(it)) {
      lines.push("It now {link.does} “{citation_of(db, id)}”.")
    }

    for id in was.named(link).filter(it => not ruling.named(link).has(it)) {
      lines.push("It no longer {link.does} “{citation_of(db, id)}”.")
    }
  }

  if ruling.holding != was.holding { lines.push("It used to read: {was.holding}") }
  lines.join("\n")
}

// This gives the mistaken words too, since no other line of the history has them.
pub fn of_undo(db: State, corrected: Ruling, ruling: Ruling) -> Text {
  var lines = List<Text>()
  if ruling.citation != corrected.citation {
    lines.push("Citation: “{corrected.citation}” → “{ruling.citation}”")
  }

  lines += rank_and_date_differences(corrected, ruling)
  for link in Link.all {
    (mistaken, right) = (corrected.named(link), ruling.named(link))
    if mistaken != right {
      lines.push("{link.label}: {written_list(db, mistaken)} → {written_list(db, right)}.")
    }
  }

  if ruling.holding != corrected.holding {
    lines.push("What it holds: “{corrected.holding}” → “{ruling.holding}”")
  }

  lines.join("\n")
}

fn rank_and_date_differences(was: Ruling, ruling: Ruling) -> List<Text> {
  var lines = List<Text>()
  if ruling.rank != was.rank { lines.push("Rank: {was.rank.label} → {ruling.rank.label}.") }
  if ruling.starts != was.starts {
    lines.push("Starting date: {dates.written(was.starts)} → {dates.written(ruling.starts)}.")
  }

  if ruling.last_day != was.last_day {
    lines.push("Last day: {written_last_day(was)} → {written_last_day(ruling)}.")
  }

  lines
}

fn written_last_day(ruling: Ruling) -> Text {
  ruling.last_day.map(last => dates.written(last)) else "none"
}

fn written_list(db: State, ids: [Text]) -> Text {
  if ids.is_empty() { "none" } else { ids.map(id => "“{citation_of(db, id)}”").join(", ") }
}

fn citation_of(db: State, id: Str) -> Text {
  db.rulings.get(id)?.citation else panic("a ruling is never deleted")
}
