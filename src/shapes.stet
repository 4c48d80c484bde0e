// The two shapes in which the page has a ruling, which are kept apart from how it's saved. All of
// the server's conversions are here. Each names every field that it's given, so a new field won't
// compile until it has been thought about.
import ../share/ranks { Rank }
import ./law { Citation, Holding, LastDay, Ruling, StartingDate }

// A ruling as someone types it in.
pub data Entry {
  citation: Citation,
  holding: Holding,
  rank: Rank,
  starts: StartingDate,
  sets_aside: List<Text> = [],
  replaces: List<Text> = [],
  stays: List<Text> = [],
  last_day: LastDay? = none,
}

pub fn Entry.new(ruling: Ruling) -> Entry {
  Ruling {
    citation,
    holding,
    rank,
    starts,
    sets_aside,
    replaces,
    stays,
    last_day,
    is_struck_out: _,
  } = ruling

  Entry { citation, holding, rank, starts, sets_aside, replaces, stays, last_day }
}

pub fn Entry.to_ruling(self, is_struck_out: Bool = false) -> Ruling {
  Entry { citation, holding, rank, starts, sets_aside, replaces, stays, last_day } = self
  Ruling {
    citation,
    holding,
    rank,
    starts,
    sets_aside: law.without_repeats(sets_aside),
    replaces: law.without_repeats(replaces),
    stays: law.without_repeats(stays),
    last_day,
    is_struck_out,
  }
}

// The parts of an entry that bear on what stands, so that it can be previewed before its citation
// and its holding are typed.
pub data Outline {
  rank: Rank,
  starts: StartingDate,
  sets_aside: List<Text>,
  replaces: List<Text> = [],
  stays: List<Text> = [],
  last_day: LastDay? = none,
}

pub fn Outline.new(ruling: Ruling) -> Outline {
  Ruling {
    rank,
    starts,
    sets_aside,
    replaces,
    stays,
    last_day,
    citation: _,
    holding: _,
    is_struck_out: _,
  } = ruling

  Outline { rank, starts, sets_aside, replaces, stays, last_day }
}

// A Ruling can't have a blank citation or holding, so these stand in. Nobody sees them, since a
// preview only names the other rulings.
pub fn Outline.to_ruling(self, is_struck_out: Bool = false) -> Ruling {
  Outline { rank, starts, sets_aside, replaces, stays, last_day } = self
  (citation, holding) = ("This ruling", "Not saved yet.")
  Ruling { citation, holding, rank, starts, sets_aside, replaces, stays, last_day, is_struck_out }
}
