// How a ruling stands on some day. A `tone` is one of the look's classes.
pub table RulingStatus | label: Str         | tone: Literal {
  stands               | "Stands"           | "success"
  restored             | "Restored"         | "success"
  set_aside            | "Set aside"        | "danger"
  not_started          | "Not yet in force" | "muted"
}
