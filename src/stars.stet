// The notes that someone has starred, because their shop relies on them.
import server/backend { Tx, User }
import server/private_rows { Private }
import ./access
import ./state { Star, State }

// `title` is what the note was called when it was starred. If it has been withdrawn since, that's
// all that its reader can be told of it.
pub data StarredNote { key id: Text, title: Text }

export query mine(user: User, db: State) -> List<StarredNote> {
  access.stars(db, user).map(star => StarredNote { id: star.note_id, title: star.title })
}

// An argument that's called `id` would go in the log, beside the caller.
export mutation set(user: User, edit db: State, edit tx: Tx, note_id: Text, is_starred: Bool) {
  var stars = access.stars(db, user).filter(star => star.note_id != note_id)
  if is_starred {
    stars.push(Star { note_id, title: access.note(db, user, note_id).wording.title })
  }

  db.stars.put(tx.user_id, Private(tx.user_id, stars))
}
