// Who gave a ruling. A greater `height` outranks a smaller one.
pub table Rank      | height: Int | label: Str {
  supreme_court     | 6           | "Supreme Court"
  high_court        | 5           | "High Court"
  tribunal          | 4           | "Appellate Tribunal"
  circular          | 3           | "Board circular"
  appellate_advance | 2           | "Appellate advance ruling"
  advance           | 1           | "Advance ruling"
}
