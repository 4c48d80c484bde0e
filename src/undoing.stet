// Undoing a ruling's latest correction.
part of entries

// `detail` says what would be put back, and `outline` is for the preview.
pub data Undo { correction_id: Text, detail: Text, outline: Outline }

// This is none unless the ruling's latest change is a correction that can be undone.
export query to_undo(user: User, db: State, id: Text) -> Undo? {
  correction = try access.correction_to_undo(db, user.role, id)
  Undo {
    correction_id: correction.id,
    detail: differences.of_undo(db, access.ruling_to_change(db, user.role, id), correction.was),
    outline: Outline(correction.was),
  }
}

// It goes by the correction's id, since a ruling may have changed and still look as it did.
export mutation undo(edit db: State, edit tx: Tx, id: Text, correction_id: Text) {
  // rules.stet proves that `was` is the ruling as it was just before its latest change.
  claim if succeeds {
    (old db).undoable.row(id) is some(latest)
      and latest.id == correction_id
      and db.rulings.row(id) == latest.was
      and db.undoable.row(id) is none
  }

  claim db.rulings.differs_only_at((old db).rulings, id)

  corrected = access.ruling_to_change(db, tx.role, id)
  correction = access.correction_to_undo(db, tx.role, id) else fail changed_meanwhile()
  if correction.id != correction_id { fail changed_meanwhile() }

  // The other rulings may have changed since. There's no form here, so this names no field.
  check_fits(db, id, correction.was) catch refusal {
    fail calls.invalid("This can't be undone as the library now stands. {refusal.message}")
  }

  detail = differences.of_undo(db, corrected, correction.was)
  db.put_ruling(edit tx, id, correction.was, :undid, detail: detail)
}

fn changed_meanwhile() -> calls.CallError {
  calls.invalid("This ruling has changed since you pressed “Undo”, so nothing was undone.")
}
