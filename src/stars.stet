// The notes that someone has starred, because their shop relies on them.
import server/backend { Tx, User }
import server/private_rows { Private }
import ./access
import ./state { State }

// The ids of the notes.
export query mine(user: User, db: State) -> List<Text> { access.stars(db, user) }

// A star outlasts a note's withdrawal, so it's still there if the note is published again.
export mutation set(user: User, edit db: State, edit tx: Tx, id: Text, is_starred: Bool) {
  var ids = access.stars(db, user).filter(other => other != id)
  if is_starred {
    _ = access.note(db, user, id)
    ids.push(id)
  }

  db.stars.put(tx.user_id, Private(tx.user_id, ids))
}
