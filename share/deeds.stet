// What the office's history records.
pub table Deed | verb: Str   | is_about_a_ruling: Bool {
  entered      | "entered"   | true
  published    | "published" | false
  reworded     | "edited"    | false
  withdrew     | "withdrew"  | false
}
