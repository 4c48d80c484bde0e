// Reading the published notes. A `date` that's none means today.
import time { Date }
import server/backend { Now, User }
import ../share/dates
import ../share/statuses { Verdict }
import ./access
import ./advice { Note, Verdicts }
import ./casebook { Casebook }
import ./findings { Finding, Thread }
import ./state { State }
import ./writing { NoteText }

// A note as it stands on one day. `ends` is when a current note will stop being so, if that's
// known.
pub data ListedNote { key id: Text, text: NoteText, verdict: Verdict, ends: Date? }

pub fn listed(book: Casebook, id: Str, note: Note, day: Date) -> ListedNote {
  claim (result.verdict is :current)
    == (advice.all_stand(book, note.wording.rests_on, day) and note.approved.has(day))
  claim result.id == id and result.text == NoteText(note.wording)
  claim result.verdict == note.verdict(book, day) and result.ends == note.ends(book, day)

  ListedNote {
    id,
    text: NoteText(note.wording),
    verdict: note.verdict(book, day),
    ends: note.ends(book, day),
  }
}

pub data Library { day: Date, notes: List<ListedNote> }

// The newest note comes first.
export query list(user: User, db: State, now: Now, date: Date?) -> Library {
  claim succeeds and result.day == (date else dates.today(now))
  claim succeeds and every id: Text {
    result.notes.any(it => it.id == id) == (db.notes.row(id) is not none)
  }

  claim succeeds and every it in result.notes {
    db.notes.row(it.id) is some(note) and it == listed(db.casebook(), it.id, note, result.day)
  }

  claim succeeds
    and every it in result.notes { (it.verdict is :current) == db.is_current(it.id, result.day) }

  (book, day) = (access.casebook(db, user), date else dates.today(now))
  Library {
    day,
    notes: access.notes(db, user).map((id, note) => listed(book, id, note, day)).reversed(),
  }
}

pub data NotePage {
  day: Date,
  note: ListedNote,
  reviewed_on: Date,
  basis: List<Finding>,
  verdicts: Verdicts,
  threads: List<Thread>,
}

export query one(user: User, db: State, now: Now, id: Text, date: Date?) -> NotePage {
  claim succeeds == (db.notes.row(id) is not none)
  claim if succeeds and db.notes.row(id) is some(saved) {
    result.day == (date else dates.today(now))
      and result.note == listed(db.casebook(), id, saved, result.day)
      and result.verdicts == saved.verdicts(db.casebook())
  }

  claim if succeeds {
    (result.note.verdict is :current) == db.is_current(id, result.day)
  }

  (book, day) = (access.casebook(db, user), date else dates.today(now))
  note = access.note(db, user, id)
  NotePage {
    day,
    note: listed(book, id, note, day),
    reviewed_on: dates.today(note.reviewed_at),
    basis: note.wording.rests_on.map(ruling_id => findings.about(book, ruling_id, day)),
    verdicts: note.verdicts(book),
    threads: findings.note_threads(book, note.wording.rests_on),
  }
}
