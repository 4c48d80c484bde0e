// What a ruling can do to an earlier one. Each case has the name of the field that lists them.
pub table Link | done: Str {
  sets_aside   | "set aside"
  replaces     | "replaced"
  stays        | "stayed"
}
