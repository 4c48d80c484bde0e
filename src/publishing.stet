// Putting a note before clients, changing it there, and taking it back.
import calls { Edit, Seen }
import time { Date }
import server/backend { Tx, User }
import ../share/dates
import ./access
import ./state { State }
import ./writing { NoteText, Proposal }

// Publishing counts as a review, so it's refused if the support isn't what the consultant saw.
export mutation publish(user: User, edit db: State, edit tx: Tx, seen: Seen<Proposal>) {
  spec shown = seen.value

  // Clients get the words that she saw, as current on just the days that she was shown.
  claim if succeeds {
    db.notes.row(shown.id) is some(note)
      and shown.text.is_of(note.wording)
      and every day: Date { db.is_current(shown.id, day) == shown.support.has(day) }
  }

  claim db.notes.differs_only_at((old db).notes, shown.id)

  access.permit(tx.role, :write_notes)
  id = seen.value.id
  (book, wording) = (access.casebook(db, user), access.draft(db, user, id))
  seen.check_unchanged(writing.proposal(book, id, wording, dates.today(tx.now)))
  if wording.rests_on.is_empty() {
    fail calls.invalid("Rest this note on at least one ruling before you publish it.")
  }

  db.drafts.remove(id)
  db.publish(edit tx, id, wording)
}

export query text_to_edit(user: User, db: State, id: Text) -> NoteText {
  access.permit(user.role, :write_notes)
  NoteText(access.note(db, user, id).wording)
}

// This isn't a review, so mending a typing mistake doesn't approve support that has returned.
export mutation reword(
  user: User,
  edit db: State,
  edit tx: Tx,
  id: Text,
  text: Edit<NoteText>,
) -> NoteText {
  access.permit(tx.role, :write_notes)
  note = access.note(db, user, id)
  wording = text.over(NoteText(note.wording)).to_wording(db)
  if wording.rests_on.is_empty() {
    fail calls.invalid("A published note has to rest on at least one ruling.", field: "rests_on")
  }

  if wording != note.wording {
    db.notes.put(id, note.reworded(access.casebook(db, user), wording))
    _ = db.record(edit tx, id, :reworded, wording.title)
  }

  NoteText(wording)
}

// The note becomes a draft again.
export mutation withdraw(user: User, edit db: State, edit tx: Tx, id: Text, seen: Seen<NoteText>) {
  access.permit(tx.role, :write_notes)
  note = access.note(db, user, id)
  seen.check_unchanged(NoteText(note.wording))
  db.notes.remove(id)
  db.put_draft(id, note.wording)
  _ = db.record(edit tx, id, :withdrew, note.wording.title)
}
