// What a change to a ruling would do, so that the office can see that before saving it.
import server/backend { User }
import ../share/days { Days }
import ../share/ranks { Rank }
import ./access
import ./advice
import ./casebook { Casebook, Fall }
import ./fitting
import ./law { LastDay, Ruling, StartingDate }
import ./state { State }

// The days on which a ruling would come to fall in each way, and those on which it would be back.
pub data RulingShift { key id: Text, name: Text, falls: List<Fall>, gained: Days }

// The days that a note's support would lose and gain. Its gains are the days that would come to
// await a review, which include those after a new gap in its support.
pub data NoteShift { key id: Text, name: Text, lost: Days, gained: Days }

// `warnings` has a sentence for each part of the entry that would be refused, or have no effect.
pub data Impact { rulings: List<RulingShift>, notes: List<NoteShift>, warnings: List<Text> }

// The parts of an entry that bear on what stands.
pub data Outline {
  rank: Rank,
  starts: StartingDate,
  sets_aside: List<Text>,
  replaces: List<Text> = [],
  stays: List<Text> = [],
  last_day: LastDay? = none,
}

// `id` is that of the ruling that's being corrected, or none for a new one.
export query of_entry(user: User, db: State, id: Text?, outline: Outline) -> Impact {
  access.permit(user.role, :keep_rulings)
  Outline { rank, starts, sets_aside, replaces, stays, last_day } = outline
  var ruling = Ruling {
    citation: "This ruling",
    holding: "Not saved yet.",
    rank,
    starts,
    sets_aside,
    replaces,
    stays,
    last_day,
  }

  if id is some(saved_id) {
    ruling.is_struck_out = access.ruling_to_change(db, user.role, saved_id).is_struck_out
  }

  compare(db, user, id else "new", ruling)
}

export query of_striking_out(user: User, db: State, id: Text) -> Impact {
  ruling = access.ruling_to_change(db, user.role, id)
  compare(db, user, id, Ruling {
    ..ruling,
    sets_aside: [],
    replaces: [],
    stays: [],
    is_struck_out: true,
  })
}

fn compare(db: State, user: User, id: Str, ruling: Ruling) -> Impact {
  was = access.casebook(db, user)
  var changed = copy was.rulings
  changed[id] = ruling
  book = Casebook(changed)

  others =
    was.rulings.keys().filter(other => other != id and was.standing[other] != book.standing[other])
  ruling_shifts = others.map(other => ruling_shift(was, book, other))
  note_shifts = access.notes(db, user).map((note_id, note) => {
    ids = note.wording.rests_on
    NoteShift {
      id: note_id,
      name: note.wording.title,
      lost: advice.support(was, ids).without(advice.support(book, ids)),
      gained: note.reassessed(was, book).returned(book).without(note.returned(was)),
    }
  })

  Impact {
    rulings: ruling_shifts.filter(it => not (it.falls.is_empty() and it.gained.is_empty())),
    notes: note_shifts.filter(it => not (it.lost.is_empty() and it.gained.is_empty())),
    warnings: fitting.warnings(db, id, ruling),
  }
}

fn ruling_shift(was: Casebook, book: Casebook, id: Str) -> RulingShift {
  old_falls = was.falls(id)
  new_falls = book.falls(id).map(fall => {
    already = old_falls.first_where(it => it.status == fall.status)?.days else Days.empty()
    Fall { status: fall.status, days: fall.days.without(already) }
  })

  RulingShift {
    id,
    name: was.rulings[id].citation,
    falls: new_falls.filter(fall => not fall.days.is_empty()),
    gained: book.days_standing(id).without(was.days_standing(id)),
  }
}
