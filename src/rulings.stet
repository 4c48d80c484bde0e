// Reading the rulings.
import fields
import time { Date }
import server/backend { User }
import ../share/ranks { Rank }
import ./access
import ./state { State }

pub data ListedRuling { key id: Text, citation: Text, holding: Text, rank: Rank, starts: Date }

pub ListedRuling is fields.Fields

export query list(user: User, db: State) -> List<ListedRuling> {
  access.rulings(db, user).map((id, ruling) => ListedRuling {
    id,
    citation: ruling.citation,
    holding: ruling.holding,
    rank: ruling.rank,
    starts: ruling.starts,
  })
}
