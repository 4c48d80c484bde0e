// Who did what, which only the office sees.
import server/backend { User }
import ../share/deeds { Deed }
import ./access
import ./account
import ./state { EventKey, State }

pub data Happening {
  key id: Text,
  at: Moment,
  who: Text,
  email: Text?,
  deed: Deed,
  subject_id: Text,
  subject: Text,
  detail: Text,
}

pub fn happening(db: State, user: User, key: EventKey) -> Happening {
  (author_id, event) = access.event(db, user, key)
  Happening {
    id: key.1,
    at: event.at,
    who: account.name_of(db, author_id),
    email: event.author_email,
    deed: event.deed,
    subject_id: key.0,
    subject: event.subject,
    detail: event.detail,
  }
}

// `next` is what to pass as `before` for the following page, if there is one.
pub data HistoryPage { happenings: List<Happening>, next: Text? }

const page_size = 50

// The newest comes first.
export query latest(user: User, db: State, before: Text?) -> HistoryPage {
  access.permit(user.role, :read_history)
  newest_first = db.history.all_by(it => it.in_order).reversed()
  page = newest_first.page(before else "", page_size, (key, _) => some(copy key))
  HistoryPage { happenings: page.items.map(key => happening(db, user, key)), next: page.next }
}

// All that has happened to one ruling or note, newest first.
export query of_one(user: User, db: State, id: Text) -> List<Happening> {
  access.permit(user.role, :read_history)
  db.history.all().under(id).reversed().keys().map(key => happening(db, user, key))
}
