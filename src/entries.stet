// What the office does to the rulings.
import calls
import server/backend { Tx }
import ../share/dates
import ../share/ranks { Rank }
import ./access
import ./law { Citation, Holding, Ruling, StartingDate }
import ./state { State }

// A ruling as someone types it in.
pub data Entry {
  citation: Citation,
  holding: Holding,
  rank: Rank,
  starts: StartingDate,
  sets_aside: List<Text> = [],
}

export mutation enter(edit db: State, edit tx: Tx, entry: Entry) -> Text {
  access.permit(tx.role, :keep_rulings)
  id = tx.new_id()
  ruling = entry.to_ruling()
  check_is_not_a_copy(db, ruling.citation)
  check_sets_aside_earlier_ones(db, ruling)
  db.put_ruling(edit tx, id, ruling, :entered)
  id
}

fn Entry.to_ruling(self) -> Ruling {
  Entry { citation, holding, rank, starts, sets_aside } = self
  Ruling { citation, holding, rank, starts, sets_aside: law.without_repeats(sets_aside) }
}

// A ruling may go against a higher one. That's worth recording, though it has no effect.
fn check_sets_aside_earlier_ones(db: State, ruling: Ruling) {
  for id in ruling.sets_aside {
    other = db.rulings.get(id)
      else fail calls.invalid("One of those rulings isn't in the library.", field: "sets_aside")
    if other.starts >= ruling.starts {
      fail calls.invalid(
        "“{other.citation}” starts on {dates.written(other.starts)}. A ruling can only set aside one that starts earlier.",
        field: "sets_aside",
      )
    }
  }
}

// If a ruling were here twice, setting one copy aside would leave the other standing.
fn check_is_not_a_copy(db: State, citation: Str) {
  if db.rulings.find(it => it.citation, law.citation_key(citation)) is some((_, other)) {
    fail calls.invalid("“{other.citation}” is already in the library.", field: "citation")
  }
}
