// Reading the rulings. A `date` that's none means today.
import fields
import time { Date }
import server/backend { Now, User }
import ../share/dates
import ../share/ranks { Rank }
import ../share/statuses { RulingStatus }
import ./access
import ./casebook { Casebook }
import ./state { State }

// A ruling as it stands on one day.
pub data ListedRuling {
  key id: Text,
  citation: Text,
  holding: Text,
  rank: Rank,
  starts: Date,
  status: RulingStatus,
}

pub ListedRuling is fields.Fields

pub fn listed(book: Casebook, id: Str, day: Date) -> ListedRuling {
  ruling = book.rulings[id]
  ListedRuling {
    id,
    citation: ruling.citation,
    holding: ruling.holding,
    rank: ruling.rank,
    starts: ruling.starts,
    status: book.status(id, day),
  }
}

pub data RulingList { day: Date, rulings: List<ListedRuling> }

export query list(user: User, db: State, now: Now, date: Date?) -> RulingList {
  (book, day) = (access.casebook(db, user), date else dates.today(now))
  RulingList { day, rulings: book.rulings.keys().map(id => listed(book, id, day)) }
}
