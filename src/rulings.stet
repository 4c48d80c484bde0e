// Reading the rulings. A `date` that's none means today.
import calls
import json { Json }
import time { Date }
import server/backend { Now, User }
import ../share/dates
import ../share/links { Link }
import ./access { Action }
import ./casebook { Casebook }
import ./findings { Finding, ListedRuling, Thread }
import ./notes { ListedNote }
import ./state { State }

pub data RulingList { day: Date, rulings: List<ListedRuling> }

export query list(user: User, db: State, now: Now, date: Date?) -> RulingList {
  (book, day) = (access.casebook(db, user), date else dates.today(now))
  ids = book.rulings.keys().filter(id => access.lists_ruling(user, book.rulings[id]))
  RulingList { day, rulings: ids.map(id => findings.listed(book, id, day)) }
}

// One end of a link. The later ruling can't act on the earlier if it ranks below it.
pub data Challenge { other: ListedRuling, link: Link, can_act: Bool }

// A page that was opened before the field was renamed still reads this name.
pub Challenge is Json { can_act as "has_effect" }

pub data RulingPage {
  day: Date,
  finding: Finding,
  threads: List<Thread>,
  names: List<Challenge>,
  challenged_by: List<Challenge>,
  notes: List<ListedNote>,  // the published ones that rest on it
}

export query one(user: User, db: State, now: Now, id: Text, date: Date?) -> RulingPage {
  (book, day) = (access.casebook(db, user), date else dates.today(now))
  ruling = book.rulings.get(id) else fail calls.not_found("There's no such ruling.")
  var resting = access.notes(db, user)
  resting.retain((_, note) => note.wording.rests_on.has(id))
  RulingPage {
    day,
    finding: findings.about(book, id, day),
    threads: findings.ruling_threads(book, id),
    names: Link.all.flat_map(link => ruling.named(link).map(other => Challenge {
      other: findings.listed(book, other, day),
      link,
      can_act: ruling.can_act_on(book.rulings[other]),
    })),
    challenged_by: Link.all.flat_map(link => book.challengers(id, link).map(other => Challenge {
      other: findings.listed(book, other, day),
      link,
      can_act: book.rulings[other].can_act_on(ruling),
    })),
    notes: resting.map((note_id, note) => notes.listed(book, note_id, note, day)),
  }
}

// The rulings for a form to offer. Asking for them is also what keeps the form from anyone who
// couldn't send it.
export query to_pick_from(user: User, db: State, now: Now, purpose: Action) -> List<ListedRuling> {
  access.permit(user.role, purpose)
  book = access.casebook(db, user)
  book.rulings.keys().map(id => findings.listed(book, id, dates.today(now)))
}
