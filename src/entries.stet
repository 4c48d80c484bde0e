// What the office does to the rulings.
import calls
import server/backend { Tx }
import ../share/ranks { Rank }
import ./access
import ./law { Citation, Holding, Ruling, StartingDate }
import ./state { State }

// A ruling as someone types it in.
pub data Entry { citation: Citation, holding: Holding, rank: Rank, starts: StartingDate }

export mutation enter(edit db: State, edit tx: Tx, entry: Entry) -> Text {
  access.permit(tx.role, :keep_rulings)
  id = tx.new_id()
  Entry { citation, holding, rank, starts } = entry
  check_is_not_a_copy(db, citation)
  db.rulings.insert(id, Ruling { citation, holding, rank, starts })
  id
}

// If a ruling were here twice, setting one copy aside would leave the other standing.
fn check_is_not_a_copy(db: State, citation: Str) {
  if db.rulings.find(it => it.citation, law.citation_key(citation)) is some((_, other)) {
    fail calls.invalid("“{other.citation}” is already in the library.", field: "citation")
  }
}
