// Who may see and do what. Queries and mutations get their rows from these functions, and don't
// test the user themselves. rules.stet states the ranks again on purpose, to check this file.
import calls
import server/backend { Staff, User }
import server/members { Member }
import server/private_rows { Private }
import ./advice { Note, Wording }
import ./casebook { Casebook }
import ./law { Ruling }
import ./roles { Role }
import ./state { Correction, Event, EventKey, Star, State }

pub type Action =
  | keep_rulings
  | read_history
  | manage_clients
  | write_notes
  | review_notes
  | give_roles

table least_role(action: Action) -> Role {
  :keep_rulings or :read_history or :manage_clients => :assistant
  :write_notes or :review_notes or :give_roles      => :consultant
}

// `:manage_clients` only gets its sentence from `rulings.to_pick_from`, which takes any action. See
// `staff_rank` for how people.stet is refused.
table refusal(action: Action) -> Str {
  :keep_rulings   => "Only the office can enter or change a ruling."
  :read_history   => "Only the office can read the history."
  :manage_clients => "Only the office can manage accounts."
  :write_notes    => "Only the consultant can work on notes."
  :review_notes   => "Only the consultant can review a note."
  :give_roles     => "Only the consultant can give someone a role."
}

// `rank` is the caller's role, as it's saved.
pub fn may(rank: Int, action: Action) -> Bool { rank >= least_role(action).rank() }

pub fn permit(rank: Int, action: Action) {
  if not may(rank, action) { fail calls.forbidden(refusal(action)) }
}

// ## Accounts

// The exports in people.stet take `Staff`, which Stet's accounts need in order to change someone.
// The server refuses anyone below this rank before such an export runs, and in words of its own.
pub const staff_rank = least_role(:manage_clients).rank()

// Those of this rank can change each other, so that a consultant who leaves can be removed.
pub const top_rank = Role.consultant.rank()

// Nobody can change their own account, so a consultant is always left. Stet's accounts enforce all
// this themselves, given `top_rank`, so it only tells the page what to offer.
pub fn may_change(staff: Staff, member: Member) -> Bool {
  member.role < staff.role
    or (member.role == staff.role and staff.role >= top_rank and member.id != staff.id)
}

// ## Rows

// Rulings are public documents, so everyone who is signed in may read them all.
pub fn casebook(db: State, _user: User) -> Casebook { db.casebook() }

// A client only comes across a ruling that's struck out if a note or a ruling still names it.
pub fn lists_ruling(user: User, ruling: Ruling) -> Bool {
  not ruling.is_struck_out or may(user.role, :keep_rulings)
}

pub fn ruling_to_change(db: State, rank: Int, id: Str) -> Ruling {
  permit(rank, :keep_rulings)
  db.rulings.get(id) else fail calls.not_found("There's no such ruling.")
}

pub fn correction_to_undo(db: State, rank: Int, id: Str) -> Correction? {
  permit(rank, :keep_rulings)
  db.undoable.get(id)
}

// A published note is written for every client.
pub fn notes(db: State, _user: User) -> Map<Text, Note> { db.notes.all().to_map() }

pub fn note(db: State, _user: User, id: Str) -> Note {
  db.notes.get(id)
    else fail calls.not_found("That note isn't published. It may have been withdrawn.")
}

pub fn draft_ids(db: State, user: User) -> List<Text> {
  permit(user.role, :write_notes)
  db.drafts.all().keys()
}

pub fn draft(db: State, user: User, id: Str) -> Wording {
  claim if succeeds { user.role >= Role.consultant.rank() }

  permit(user.role, :write_notes)
  stored = db.drafts.get(id) else fail calls.not_found("That draft has been published or deleted.")
  stored.read(private_rows.read_as(stored.owner)) else panic("an owner can read their own row")
}

// Returns the id of whoever did it, too.
pub fn event(db: State, user: User, key: EventKey) -> (Text, Event) {
  claim if succeeds { user.role >= Role.assistant.rank() }

  permit(user.role, :read_history)
  stored = db.history.get(key) else fail calls.not_found()
  event =
    stored.read(private_rows.read_as(stored.owner)) else panic("an owner can read their own row")
  (stored.owner, event)
}

pub fn stars(db: State, user: User) -> List<Star> {
  stored = db.stars.get(user.id) else return []
  own(user, stored) else []
}

// Returns none if the row is someone else's.
pub fn own<T>(user: User, stored: Private<T>) -> read T? {
  from stored

  claim if result is not none { stored.owner == user.id }

  stored.read(private_rows.read_as(user.id))
}
