// What the server saves. Rows are held in memory, and each change is synced to a log on disk before
// the reply is sent. rules.stet has the rules that every change follows.
part rules

import time { Date }
import server/members
import server/private_rows { Private }
import server/saved_state { Tx }
import server/store
import ../share/citations { citation_key }
import ../share/deeds { Deed }
import ../share/links { Link }
import ./access
import ./advice { Note, Wording }
import ./casebook { Casebook }
import ./law { Ruling }
import ./roles { Role }
import ./saved_support

pub type UserName = Text
  where not it.is_blank() and it.char_count() <= 100, "Enter a name of up to 100 characters."

pub data RulingIndexes { citation: store.Index<Text> }

pub RulingIndexes is store.Indexes<Text, Ruling> {
  fn add_keys(edit self, _id: Text, ruling: Ruling) {
    @citation.add_unique(citation_key(ruling.citation))
  }
}

// A line of the history. `subject` is what the ruling or the note was called at the time. Anyone
// can change their name, but not their email address, which the oldest lines don't have.
pub data Event { at: Moment, deed: Deed, subject: Text, detail: Text, author_email: Text? = none }

// The id of the ruling or the note, and then the event's own.
pub type EventKey = (Text, Text)

pub data EventIndexes { in_order: store.Index<Text> }

pub EventIndexes is store.Indexes<EventKey, Private<Event>> {
  fn add_keys(edit self, key: EventKey, _event: Private<Event>) { @in_order.add(key.1) }
}

// A correction that can be undone. `id` is that of its event, and `was` is the ruling just before
// it.
pub data Correction { id: Text, was: Ruling }

pub data Star { note_id: Text, title: Text }

// Who last sent an invitation, and the rank that they had then.
pub data Sender { id: Text, rank: Int }

pub type State {
  // By user id. Show these to others, and not email addresses.
  pub names: store.Table<Text, UserName> = store.Table(),
  pub rulings: store.Table<Text, Ruling, store.InMemory, RulingIndexes> = store.Table(),
  pub drafts: store.Table<Text, Private<Wording>> = store.Table(),
  pub notes: store.Table<Text, Note> = store.Table(),  // A note keeps the id that its draft had.

  // An event's owner is whoever did it.
  pub history: store.Table<EventKey, Private<Event>, store.InMemory, EventIndexes> = store.Table(),
  pub stars: store.Table<Text, Private<List<Star>>> = store.Table(),  // by user id

  // By ruling id, for each ruling whose latest change is a correction.
  pub undoable: store.Table<Text, Correction> = store.Table(),

  // By the id of whoever is invited, until they accept. Earlier releases didn't record these.
  pub invitations: store.Table<Text, Sender> = store.Table(),
}

pub State is store.Tables

pub fn State.casebook(self) -> Casebook {
  claim every id: Text { result.rulings.get(id) == @rulings.row(id) }
  claim every note: Note {
    note.is_approved_only_if_supported(result)
      == saved_support.approves_only_supported_days(note, @rulings.contents())
  }

  claim every note: Note {
    note.approves_no_unseen_return(result)
      == saved_support.approves_no_unseen_return(note, @rulings.contents())
  }

  claim every note: Note, day: Date {
    advice.all_stand(result, note.wording.rests_on, day)
      == saved_support.is_supported(note, @rulings.contents(), day)
  }

  book = Casebook(@rulings.all().to_map())
  proof saved_support.casebook_agrees(book, @rulings.contents())
  book
}

// Adds a line to the history.
pub fn State.record(
  edit self,
  edit tx: Tx,
  id: Str,
  deed: Deed,
  subject: Str,
  detail: Str = "",
) -> EventKey {
  key: EventKey = (id, tx.new_id())
  author_email = tx.members.get(tx.user_id)?.name
  @history.insert(key, Private(tx.user_id, Event {
    at: tx.now,
    deed,
    subject,
    detail,
    author_email,
  }))

  key
}

// Every change to a ruling goes through here, so that the notes hear of it, and no earlier
// correction can be undone over it.
pub fn State.put_ruling(
  edit self,
  edit tx: Tx,
  id: Str,
  take ruling: Ruling,
  deed: Deed,
  detail: Str = "",
) {
  claim @is_valid() and @holds_back_returns()
  claim @undoable.differs_only_at(old @undoable, id)
  claim deed is :corrected or @undoable.row(id) is none
  claim @has_approved_nothing_since(old self)
  claim @has_recorded_changes_since(old self)

  event = @record(edit tx, id, deed, ruling.citation, detail: detail)
  if deed is :corrected and @rulings.get(id) is some(earlier) {
    @undoable.put(id, Correction { id: event.1, was: earlier })
  } else {
    @undoable.remove(id)
  }

  was = @casebook()
  @rulings.put(id, ruling)
  book = @casebook()
  tell_notes(edit @notes, event, deed, was, book)
}

fn tell_notes(
  edit notes: store.Table<Text, Note>,
  event: EventKey,
  deed: Deed,
  was: Casebook,
  book: Casebook,
) {
  claim every key: Text {
    notes.row(key) == (old notes).row(key)
      or ((old notes).row(key) is some(earlier)
        and notes.row(key) is some(later)
        and later.has_gained_nothing_since(earlier))
  }

  claim every key: Text {
    if notes.row(key) is some(note) {
      note.is_approved_only_if_supported(book) and note.approves_no_unseen_return(book)
    }
  }

  rows = notes.all().to_list()
  for done, (id, note) in rows {
    invariant every key: Text {
      notes.row(key) == (old notes).row(key)
        or ((old notes).row(key) is some(earlier)
          and notes.row(key) is some(later)
          and later.has_gained_nothing_since(earlier))
    }

    invariant every i in done..rows.size { notes.row(rows[i].0) == rows[i].1 }
    invariant every i in 0..done {
      notes.row(rows[i].0) is some(it)
        and it.is_approved_only_if_supported(book)
        and it.approves_no_unseen_return(book)
    }

    told = note.after_event(event, was, book, deed)
    if told != note { notes.put(id, told) }
  }
}

pub fn State.publish(edit self, edit tx: Tx, id: Str, wording: Wording) {
  require not wording.rests_on.is_empty()
  claim @has_approved_nothing_since(old self) and @has_recorded_changes_since(old self)

  @notes.insert(id, advice.reviewed(@casebook(), wording, tx.now))
  _ = @record(edit tx, id, :published, wording.title)
}

// Drafts belong to the role, so that a partner or a successor can carry on with them.
pub fn State.put_draft(edit self, id: Str, take wording: Wording) {
  @drafts.put(id, Private(Role.consultant.name, wording))
}

pub const database = saved_state.Database<State>.new()

// Users sign in with an email address that they've shown is theirs. Their session is in a cookie.
pub const store_options: saved_state.Options = saved_state.Options {
  members: members.Options {
    token_transport: :cookie,
    names: :confirmed_emails,
    top_role: access.top_rank,
  },
}
