// What a change to a ruling would do, so that the office can see that before saving it.
import server/backend { User }
import ../share/days { Days }
import ../share/ranks { Rank }
import ./access
import ./advice
import ./casebook { Casebook }
import ./law { Ruling, StartingDate }
import ./state { State }

// The days that a ruling's standing, or a note's support, would lose and gain. A note's gains are
// the days that would come to await a review, which include those after a new gap in its support.
pub data Shift { key id: Text, name: Text, lost: Days, gained: Days }

// `warnings` has a sentence for each ruling that's named as set aside, but wouldn't be.
pub data Impact { rulings: List<Shift>, notes: List<Shift>, warnings: List<Text> }

// The parts of an entry that bear on what stands.
pub data Outline { rank: Rank, starts: StartingDate, sets_aside: List<Text> }

// `id` is that of the ruling that's being corrected, or none for a new one.
export query of_entry(user: User, db: State, id: Text?, outline: Outline) -> Impact {
  access.permit(user.role, :keep_rulings)
  Outline { rank, starts, sets_aside } = outline
  var ruling = Ruling {
    citation: "This ruling",
    holding: "Not saved yet.",
    rank,
    starts,
    sets_aside,
  }

  if id is some(saved_id) {
    ruling.is_struck_out = access.ruling_to_change(db, user.role, saved_id).is_struck_out
  }

  compare(db, user, id else "new", ruling)
}

export query of_striking_out(user: User, db: State, id: Text) -> Impact {
  ruling = access.ruling_to_change(db, user.role, id)
  compare(db, user, id, Ruling { ..ruling, sets_aside: [], is_struck_out: true })
}

fn compare(db: State, user: User, id: Str, ruling: Ruling) -> Impact {
  was = access.casebook(db, user)
  var changed = copy was.rulings
  changed[id] = ruling
  book = Casebook(changed)

  others = was.rulings.keys().filter(other => other != id)
  ruling_shifts = others.map(other => {
    shift(
      other,
      was.rulings[other].citation,
      was.standing[other].stands,
      book.standing[other].stands,
    )
  })

  note_shifts = access.notes(db, user).map((note_id, note) => {
    ids = note.wording.rests_on
    Shift {
      id: note_id,
      name: note.wording.title,
      lost: advice.support(was, ids).without(advice.support(book, ids)),
      gained: note.reassessed(book).returned(book).without(note.returned(was)),
    }
  })

  Impact {
    rulings: ruling_shifts.filter(is_a_change),
    notes: note_shifts.filter(is_a_change),
    warnings: ruling.sets_aside.filter_map(other => warning(ruling, try was.rulings.get(other))),
  }
}

fn shift(id: Str, name: Str, was: Days, will_be: Days) -> Shift {
  Shift { id, name, lost: was.without(will_be), gained: will_be.without(was) }
}

fn is_a_change(it: Shift) -> Bool { not (it.lost.is_empty() and it.gained.is_empty()) }

fn warning(ruling: Ruling, other: Ruling) -> Text? {
  if ruling.can_act_on(other) { return none }
  if other.starts >= ruling.starts {
    return "“{other.citation}” doesn't start before this ruling, so it can't be set aside by it."
  }

  "“{other.citation}” ranks higher, so this will be recorded but won't set it aside."
}
