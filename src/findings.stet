// What the screens are told about a ruling: how it stands, why, and how that has changed over time.
import fields
import time { Date }
import ../share/days { Days }
import ../share/links { Link }
import ../share/ranks { Rank }
import ../share/statuses { RulingStatus }
import ./casebook { Casebook, Factor, Fall }
import ./law
import ./reasons

// A ruling as it stands on one day.
pub data ListedRuling {
  key id: Text,
  citation: Text,
  holding: Text,
  rank: Rank,
  starts: Date,
  last_day: Date?,
  status: RulingStatus,
}

pub ListedRuling is fields.Fields

pub fn listed(book: Casebook, id: Str, day: Date) -> ListedRuling {
  claim result.id == id and result.status == book.status(id, day)

  ruling = book.rulings[id]
  ListedRuling {
    id,
    citation: ruling.citation,
    holding: ruling.holding,
    rank: ruling.rank,
    starts: ruling.starts,
    last_day: ruling.last_day,
    status: book.status(id, day),
  }
}

// `reason` says why the ruling stands or doesn't.
pub data Finding { ruling: ListedRuling, reason: Text }

pub fn about(book: Casebook, id: Str, day: Date) -> Finding {
  Finding { ruling: listed(book, id, day), reason: reasons.reason(book, id, day) }
}

// One ruling's line on a timeline. `acts_on` has the citations of the other lines that it acts on.
pub data Thread {
  key id: Text,
  citation: Text,
  rank: Rank,
  acts_on: List<(Link, Text)>,
  stands: Days,
  falls: List<Fall>,
}

// A line for each ruling that can affect the support of a note that rests on `ids`.
pub fn note_threads(book: Casebook, ids: [Text]) -> List<Thread> {
  threads(book, book.behind_note(ids))
}

// A line for this ruling, and for each that has a say in its status, even after its last day.
pub fn ruling_threads(book: Casebook, id: Str) -> List<Thread> {
  threads(book, book.behind([id], Days.always()))
}

fn threads(book: Casebook, factors: [Factor]) -> List<Thread> {
  chain = law.without_repeats(factors.map(it => it.id))
  chain.map(id => {
    ruling = book.rulings[id]
    acts_on = Link.all.flat_map(link => {
      ruling.named(link)
        .filter(other => chain.has(other) and ruling.can_act_on(book.rulings[other]))
        .map(other => (link, "{book.rulings[other].citation}"))
    })

    Thread {
      id,
      citation: ruling.citation,
      rank: ruling.rank,
      acts_on,
      stands: book.standing[id].stands,
      falls: book.falls(id),
    }
  })
}
