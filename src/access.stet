// Who may see and do what. Queries and mutations get their rows from these functions, and don't
// test the user themselves.
import calls
import server/backend { User }
import ./casebook { Casebook }
import ./roles { Role }
import ./state { State }

pub type Action = keep_rulings | manage_clients | give_roles

table least_role(action: Action) -> Role {
  :keep_rulings or :manage_clients => :assistant
  :give_roles                      => :consultant
}

table refusal(action: Action) -> Str {
  :keep_rulings   => "Only the office can enter or change a ruling."
  :manage_clients => "Only the office can manage accounts."
  :give_roles     => "Only the consultant can give someone a role."
}

// `rank` is the caller's role, as it's saved.
pub fn may(rank: Int, action: Action) -> Bool { rank >= least_role(action).rank() }

pub fn permit(rank: Int, action: Action) {
  if not may(rank, action) { fail calls.forbidden(refusal(action)) }
}

// Rulings are public documents, so everyone who is signed in may read them all.
pub fn casebook(db: State, _user: User) -> Casebook { db.casebook() }
