// What a change to a ruling would do, so that the office can see that before saving it.
import server/backend { User }
import ../share/days { Days }
import ./access
import ./advice
import ./casebook { Casebook, Fall }
import ./fitting
import ./law { Ruling }
import ./shapes { Outline }
import ./state { State }

// The days on which a ruling would come to fall in each way, and those on which it would be back.
pub data RulingShift { key id: Text, name: Text, falls: List<Fall>, gained: Days }

// The days that a note's support would lose and gain. Its gains are the days that would come to
// await a review, which include those after a new gap in its support.
pub data NoteShift { key id: Text, name: Text, lost: Days, gained: Days }

// `warnings` has a sentence for each part of the entry that would be refused, or have no effect.
pub data Impact { rulings: List<RulingShift>, notes: List<NoteShift>, warnings: List<Text> }

// A ruling has no id until it's saved, but a casebook needs one. `tx.new_id` never gives this.
const unsaved_id = "new"

// `id` is that of the ruling that's being corrected, or none for a new one.
export query of_entry(user: User, db: State, id: Text?, outline: Outline) -> Impact {
  access.permit(user.role, :keep_rulings)
  is_struck_out =
    id is some(saved_id) and access.ruling_to_change(db, user.role, saved_id).is_struck_out
  (own_id, ruling) = (id else unsaved_id, outline.to_ruling(is_struck_out: is_struck_out))
  compare(db, user, own_id, ruling, warnings: fitting.warnings(db, own_id, ruling))
}

// This has no warnings, since it doesn't matter what a ruling names once it's struck out.
export query of_striking_out(user: User, db: State, id: Text) -> Impact {
  ruling = access.ruling_to_change(db, user.role, id)
  compare(db, user, id, Ruling { ..ruling, is_struck_out: true })
}

fn compare(db: State, user: User, id: Str, ruling: Ruling, warnings: List<Text> = []) -> Impact {
  was = access.casebook(db, user)
  var changed = copy was.rulings
  changed[id] = ruling
  book = Casebook(changed)

  others =
    was.rulings.keys().filter(other => other != id and was.standing[other] != book.standing[other])
  ruling_shifts = others.map(other => ruling_shift(was, book, other))
  note_shifts = access.notes(db, user).map((note_id, note) => {
    ids = note.wording.rests_on
    NoteShift {
      id: note_id,
      name: note.wording.title,
      lost: advice.support(was, ids).without(advice.support(book, ids)),
      gained: note.reassessed(was, book).returned(book).without(note.returned(was)),
    }
  })

  Impact {
    rulings: ruling_shifts.filter(it => not (it.falls.is_empty() and it.gained.is_empty())),
    notes: note_shifts.filter(it => not (it.lost.is_empty() and it.gained.is_empty())),
    warnings,
  }
}

fn ruling_shift(was: Casebook, book: Casebook, id: Str) -> RulingShift {
  old_falls = was.falls(id)
  new_falls = book.falls(id).map(fall => {
    already = old_falls.first_where(it => it.status == fall.status)?.days else Days.empty()
    Fall { status: fall.status, days: fall.days.without(already) }
  })

  RulingShift {
    id,
    name: was.rulings[id].citation,
    falls: new_falls.filter(fall => not fall.days.is_empty()),
    gained: book.days_standing(id).without(was.days_standing(id)),
  }
}
