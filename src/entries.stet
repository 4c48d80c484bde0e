// What the office does to the rulings.
part undoing

import calls { Edit, Seen }
import server/backend { Tx, User }
import ./access
import ./differences
import ./fitting { check_fits }
import ./law { Ruling }
import ./shapes { Entry, Outline }
import ./state { State }

export mutation enter(edit db: State, edit tx: Tx, entry: Entry) -> Text {
  access.permit(tx.role, :keep_rulings)
  (id, ruling) = (tx.new_id(), entry.to_ruling())
  check_fits(db, id, ruling)
  db.put_ruling(edit tx, id, ruling, :entered)
  id
}

pub data SavedEntry { entry: Entry, is_struck_out: Bool }

fn SavedEntry.new(ruling: Ruling) -> SavedEntry {
  SavedEntry { entry: Entry(ruling), is_struck_out: ruling.is_struck_out }
}

export query saved(user: User, db: State, id: Text) -> SavedEntry {
  SavedEntry(access.ruling_to_change(db, user.role, id))
}

export mutation correct(edit db: State, edit tx: Tx, id: Text, entry: Edit<Entry>) -> Entry {
  claim if db.rulings.row(id) != (old db).rulings.row(id) {
    db.undoable.row(id) is some(correction) and (old db).rulings.row(id) == correction.was
  }

  was = access.ruling_to_change(db, tx.role, id)
  ruling = entry.over(Entry(was)).to_ruling(is_struck_out: was.is_struck_out)
  if ruling != was {
    check_fits(db, id, ruling)
    db.put_ruling(
      edit tx,
      id,
      ruling,
      :corrected,
      detail: differences.of_correction(db, was, ruling),
    )
  }

  Entry(ruling)
}

pub type Reason = Text
  where not it.is_blank() and it.char_count() <= 500, "Give a reason, in up to 500 characters."

// For a ruling that should never have been entered. It then counts on no day at all.
export mutation strike_out(
  edit db: State,
  edit tx: Tx,
  id: Text,
  seen: Seen<SavedEntry>,
  reason: Reason,
) {
  was = access.ruling_to_change(db, tx.role, id)
  seen.check_unchanged(SavedEntry(was))
  if was.is_struck_out { fail calls.invalid("It has already been struck out.") }
  db.put_ruling(edit tx, id, Ruling { ..was, is_struck_out: true }, :struck_out, detail: reason)
}

export mutation put_back(edit db: State, edit tx: Tx, id: Text, seen: Seen<SavedEntry>) {
  was = access.ruling_to_change(db, tx.role, id)
  seen.check_unchanged(SavedEntry(was))
  if not was.is_struck_out { fail calls.invalid("It isn't struck out.") }
  db.put_ruling(edit tx, id, Ruling { ..was, is_struck_out: false }, :put_back)
}
