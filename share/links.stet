// What a ruling can do to an earlier one. Each case has the name of the field that lists them.
pub type Link = sets_aside | replaces | stays
