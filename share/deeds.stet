// What the office's history records.
pub table Deed | verb: Str               | is_about_a_ruling: Bool {
  entered      | "entered"               | true
  corrected    | "corrected"             | true
  struck_out   | "struck out"            | true
  put_back     | "put back"              | true
  undid        | "undid a correction to" | true
  published    | "published"             | false
  reworded     | "edited"                | false
  reviewed     | "reviewed"              | false
  withdrew     | "withdrew"              | false
}
