// What a ruling can do to an earlier one. Each case has the name of the field that lists them.
pub table Link | label: Str   | label_back: Str | does: Str    | done: Str   | verb: Str | particle: Str {
  sets_aside   | "Sets aside" | "Set aside by"  | "sets aside" | "set aside" | "set"     | " aside"
  replaces     | "Replaces"   | "Replaced by"   | "replaces"   | "replaced"  | "replace" | ""
  stays        | "Stays"      | "Stayed by"     | "stays"      | "stayed"    | "stay"    | ""
}

// As in "set it aside" and "replace it".
pub fn Link.do_to(self, object: Str) -> Text { "{@verb} {object}{@particle}" }
