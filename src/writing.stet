// The consultant's drafts, which nobody else sees.
import calls { Edit, Seen }
import time { Date }
import server/backend { Now, Tx, User }
import ../share/dates
import ../share/days { Days }
import ../share/topics { Topic }
import ./access
import ./advice { AdviceText, Title, Wording }
import ./casebook { Casebook }
import ./findings { Finding, Thread }
import ./law
import ./state { State }

// A note's wording as the page has it, which is kept apart from how it's saved.
pub data NoteText { title: Title, topic: Topic, advice: AdviceText, rests_on: List<Text> = [] }

pub spec fn NoteText.is_of(self, wording: Wording) -> Bool {
  @title == wording.title
    and @topic == wording.topic
    and @advice == wording.advice
    and @rests_on == wording.rests_on
}

pub fn NoteText.new(wording: Wording) -> NoteText {
  claim result.is_of(wording)

  Wording { title, topic, advice: words, rests_on } = wording
  NoteText { title, topic, advice: words, rests_on }
}

pub fn NoteText.to_wording(self, db: State) -> Wording {
  if not @rests_on.all(id => db.rulings.has(id)) {
    fail calls.invalid("One of those rulings isn't in the library.", field: "rests_on")
  }

  Wording {
    title: @title,
    topic: @topic,
    advice: @advice,
    rests_on: law.without_repeats(@rests_on),
  }
}

pub data ListedDraft { key id: Text, text: NoteText, is_supported: Bool }

// The newest comes first.
export query list(user: User, db: State, now: Now) -> List<ListedDraft> {
  book = access.casebook(db, user)
  access.draft_ids(db, user).reversed().map(id => {
    wording = access.draft(db, user, id)
    is_supported = advice.support(book, wording.rests_on).has(dates.today(now))
    ListedDraft { id, text: NoteText(wording), is_supported }
  })
}

// All that the consultant goes by when she decides what to do with a draft. `threads` has every
// ruling that its support depends on, so one can't take another's place unseen.
pub data Proposal {
  id: Text,
  text: NoteText,
  support: Days,
  basis: List<Finding>,
  threads: List<Thread>,
}

pub data DraftPage { day: Date, proposal: Proposal }

export query one(user: User, db: State, now: Now, id: Text) -> DraftPage {
  (book, wording, day) = (access.casebook(db, user), access.draft(db, user, id), dates.today(now))
  DraftPage { day, proposal: proposal(book, id, wording, day) }
}

pub fn proposal(book: Casebook, id: Str, wording: Wording, day: Date) -> Proposal {
  Proposal {
    id,
    text: NoteText(wording),
    support: advice.support(book, wording.rests_on),
    basis: wording.rests_on.map(ruling_id => findings.about(book, ruling_id, day)),
    threads: findings.note_threads(book, wording.rests_on),
  }
}

export mutation start(edit db: State, edit tx: Tx, text: NoteText) -> Text {
  access.permit(tx.role, :write_notes)
  id = tx.new_id()
  db.put_draft(id, text.to_wording(db))
  id
}

export mutation change(
  user: User,
  edit db: State,
  edit tx: Tx,
  id: Text,
  text: Edit<NoteText>,
) -> NoteText {
  access.permit(tx.role, :write_notes)
  changed = text.over(NoteText(access.draft(db, user, id))).to_wording(db)
  db.put_draft(id, changed)
  NoteText(changed)
}

export mutation discard(user: User, edit db: State, edit tx: Tx, id: Text, seen: Seen<NoteText>) {
  access.permit(tx.role, :write_notes)
  seen.check_unchanged(NoteText(access.draft(db, user, id)))
  db.drafts.remove(id)
}
