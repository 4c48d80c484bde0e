// The consultant's list of notes whose rulings have changed under them.
import calls { Seen }
import time { Date }
import server/backend { Now, Tx, User }
import ../share/dates
import ../share/days { Days }
import ../share/statuses { Verdict }
import ./access
import ./advice { Note }
import ./casebook { Casebook }
import ./history { Happening }
import ./roles { Role }
import ./state { State }
import ./writing { NoteText }

// What the consultant is asked to accept. Each change to a ruling in the note's timeline adds to
// `cause_ids`, so she can't accept one unseen, even if it leaves the same days supported.
pub data Changes { id: Text, text: NoteText, lost: Days, returned: Days, cause_ids: List<Text> }

fn Changes.new(book: Casebook, id: Str, note: Note) -> Changes {
  claim result.text.is_of(note.wording) and result.cause_ids == note.causes.map(key => key.1)
  claim result.lost == note.lost_since_review(book) and result.returned == note.returned(book)

  Changes {
    id,
    text: NoteText(note.wording),
    lost: note.lost_since_review(book),
    returned: note.returned(book),
    cause_ids: note.causes.map(key => key.1),
  }
}

pub data Review { changes: Changes, verdict_today: Verdict, causes: List<Happening> }

fn review(db: State, user: User, book: Casebook, id: Str, now: Moment) -> Review {
  claim if succeeds { result.changes.id == id }

  note = access.note(db, user, id)
  Review {
    changes: Changes(book, id, note),
    verdict_today: note.verdict(book, dates.today(now)),
    causes: note.causes.map(key => history.happening(db, user, key)),
  }
}

fn waiting_ids(db: State, user: User, book: Casebook) -> List<Text> {
  claim if succeeds {
    every id: Text {
      result.has(id) == (db.notes.row(id) is some(note) and note.needs_review(book))
    }
  }

  access.permit(user.role, :review_notes)
  notes = access.notes(db, user)
  notes.keys().filter(id => notes[id].needs_review(book))
}

// Notes whose support has returned come first, since clients are waiting for those.
export query list(user: User, db: State, now: Now) -> List<Review> {
  claim if succeeds {
    every id: Text {
      result.any(it => it.changes.id == id)
        == (db.notes.row(id) is some(note) and note.needs_review(db.casebook()))
    }
  }

  book = access.casebook(db, user)
  waiting = waiting_ids(db, user, book).map(id => review(db, user, book, id, now))
  waiting.sorted_by(it => (it.changes.returned.is_empty(), it.changes.lost.is_empty()))
}

export query count(user: User, db: State) -> Int {
  waiting_ids(db, user, access.casebook(db, user)).size
}

// This is none if the note needs no review.
export query of_note(user: User, db: State, now: Now, id: Text) -> Review? {
  book = access.casebook(db, user)
  if waiting_ids(db, user, book).has(id) { review(db, user, book, id, now) } else { none }
}

// Clients then see the note as current on every day on which it's supported.
export mutation accept(user: User, edit db: State, edit tx: Tx, seen: Seen<Changes>) {
  spec shown = seen.value

  // She only approves the words that she saw, on the days that she was shown as waiting.
  claim if succeeds {
    db.notes.row(shown.id) is some(note) and shown.text.is_of(note.wording) and every day: Date {
      db.is_current(shown.id, day)
        == ((old db).is_current(shown.id, day) or shown.returned.has(day))
    }
  }

  claim db.notes.differs_only_at((old db).notes, shown.id)

  // It goes through just when nothing that she was shown has changed, not even the list of causes.
  claim succeeds
    == (tx.role >= Role.consultant.rank()
      and (old db).notes.row(shown.id) is some(note)
      and shown == Changes((old db).casebook(), shown.id, note))

  access.permit(tx.role, :review_notes)
  id = seen.value.id
  (book, note) = (access.casebook(db, user), access.note(db, user, id))
  changes = Changes(book, id, note)
  seen.check_unchanged(changes)
  db.notes.put(id, advice.reviewed(book, note.wording, tx.now))
  detail = if changes.returned.is_empty() {
    ""
  } else {
    "Approved for {changes.returned.written()}."
  }

  _ = db.record(edit tx, id, :reviewed, note.wording.title, detail: detail)
}
