// Proves that no query's reply, or its refusal, depends on what its caller may not see. Nothing
// calls this code.
import time { Date }
import server/backend { Now, User }
import server/private_rows { Private }
import server/store
import ./access { Action }
import ./account
import ./advice { Wording }
import ./entries
import ./history
import ./impact
import ./notes
import ./publishing
import ./reviews
import ./roles { Role }
import ./rulings
import ./shapes { Outline }
import ./stars
import ./state { Correction, Event, EventIndexes, EventKey, Star, State }
import ./writing

// Every query that's given the State, with its arguments. Add a case for each new one.
pub type Query =
  | me
  | saved_entry(id: Text)
  | to_undo(id: Text)
  | latest_history(before: Text?)
  | history_of(id: Text)
  | impact_of_entry(id: Text?, outline: Outline)
  | impact_of_striking_out(id: Text)
  | all_notes(date: Date?)
  | one_note(id: Text, date: Date?)
  | text_to_edit(id: Text)
  | all_reviews
  | review_count
  | review_of(id: Text)
  | all_rulings(date: Date?)
  | one_ruling(id: Text, date: Date?)
  | rulings_to_pick(purpose: Action)
  | my_stars
  | all_drafts
  | one_draft(id: Text)

// Nobody but the consultant would get another answer if the drafts were any others, or none.
pub fn drafts_change_no_answer(
  edit db: State,
  user: User,
  now: Now,
  query: Query,
  take drafts: store.Table<Text, Private<Wording>>,
) -> ProofOnly<Bool> fails nothing {
  claim result

  if user.role >= Role.consultant.rank() { return proof_only(true) }
  was = copy db
  db.drafts = drafts
  has_same_answer(was, db, user, now, query)
}

// A client wouldn't get another answer if the history were any other, with other names in it and
// other corrections to undo.
pub fn history_changes_no_answer(
  edit db: State,
  user: User,
  now: Now,
  query: Query,
  take events: store.Table<EventKey, Private<Event>, store.InMemory, EventIndexes>,
  take undoable: store.Table<Text, Correction>,
) -> ProofOnly<Bool> fails nothing {
  claim result

  if user.role >= Role.assistant.rank() { return proof_only(true) }
  was = copy db
  db.history = events
  db.undoable = undoable
  has_same_answer(was, db, user, now, query)
}

// Nobody would get another answer if someone else had starred other notes.
pub fn stars_change_no_answer(
  edit db: State,
  user: User,
  now: Now,
  query: Query,
  owner_id: Text,
  take starred: Private<List<Star>>,
) -> ProofOnly<Bool> fails nothing {
  claim result

  if user.id == owner_id { return proof_only(true) }
  was = copy db
  db.stars.put(owner_id, starred)
  has_same_answer(was, db, user, now, query)
}

fn has_same_answer(
  one: State,
  other: State,
  user: User,
  now: Now,
  query: Query,
) -> ProofOnly<Bool> {
  match query {
    :me => agree(one, other, db => account.me(user, db))
    :saved_entry(id) => agree(one, other, db => entries.saved(user, db, id))
    :to_undo(id) => agree(one, other, db => entries.to_undo(user, db, id))
    :latest_history(before) => agree(one, other, db => history.latest(user, db, before))
    :history_of(id) => agree(one, other, db => history.of_one(user, db, id))
    :impact_of_entry(id, outline) => agree(one, other, db => impact.of_entry(user, db, id, outline))
    :impact_of_striking_out(id) => agree(one, other, db => impact.of_striking_out(user, db, id))
    :all_notes(date) => agree(one, other, db => notes.list(user, db, now, date))
    :one_note(id, date) => agree(one, other, db => notes.one(user, db, now, id, date))
    :text_to_edit(id) => agree(one, other, db => publishing.text_to_edit(user, db, id))
    :all_reviews => agree(one, other, db => reviews.list(user, db, now))
    :review_count => agree(one, other, db => reviews.count(user, db))
    :review_of(id) => agree(one, other, db => reviews.of_note(user, db, now, id))
    :all_rulings(date) => agree(one, other, db => rulings.list(user, db, now, date))
    :one_ruling(id, date) => agree(one, other, db => rulings.one(user, db, now, id, date))
    :rulings_to_pick(purpose) =>
      agree(one, other, db => rulings.to_pick_from(user, db, now, purpose))
    :my_stars => agree(one, other, db => stars.mine(user, db))
    :all_drafts => agree(one, other, db => writing.list(user, db, now))
    :one_draft(id) => agree(one, other, db => writing.one(user, db, now, id))
  }
}

type Outcome<T, E> = replied(T) | refused(E)

fn outcome<T, E>(db: State, ask: fn(State) -> T fails E) -> Outcome<T, E> {
  :replied(ask(db) catch refusal { return :refused(refusal) })
}

fn agree<T, E>(one: State, other: State, ask: fn(State) -> T fails E) -> ProofOnly<Bool> {
  (first, second) = (outcome(one, ask), outcome(other, ask))
  proof_only(identical(first, second))
}
