// How a ruling stands on some day. A `tone` is one of the look's classes.
pub table RulingStatus | label: Str         | tone: Literal {
  stands               | "Stands"           | "success"
  restored             | "Restored"         | "success"
  set_aside            | "Set aside"        | "danger"
  replaced             | "Replaced"         | "danger"
  ended                | "Ended"            | "danger"
  stayed               | "Stayed"           | "danger"
  not_started          | "Not yet in force" | "muted"
  struck_out           | "Struck out"       | "danger"
}

// What a client is told about a note on some day.
pub table Verdict | label: Str         | tone: Literal | meaning: Str {
  current         | "Current"          | "success"     | "Every ruling behind this note stands, and the consultant has reviewed it."
  awaiting_review | "Awaiting review"  | "warning"     | "Its rulings stand, but the consultant hasn't reviewed it since they changed. Don't rely on it yet."
  unsafe          | "Unsafe"           | "danger"      | "A ruling behind this note doesn't stand. Ask the consultant before you act on it."
  not_started     | "Not yet in force" | "muted"       | "A ruling behind this note only starts after this date."
}
