// What a note is. Its parts say when a client may rely on it, and when it needs a review.
part advice/support, advice/verdicts, advice/reviewing, advice/approval, advice/causes
part advice/old_notes

import time { Date }
import server/store
import ../share/days { Days }
import ../share/deeds { Deed }
import ../share/statuses { Verdict }
import ../share/topics { Topic }
import ./casebook { Casebook, Factor }
import ./standing { stands }

pub type Title = Text
  where not it.is_blank() and it.char_count() <= 150, "Enter a title of up to 150 characters."

pub type AdviceText = Text
  where not it.is_blank() and it.char_count() <= 5_000,
    "Write the advice, in up to 5,000 characters."

// What the consultant writes. `rests_on` has the ids of rulings.
pub data Wording { title: Title, topic: Topic, advice: AdviceText, rests_on: List<Text> = [] }

// A published note. Publishing counts as its first review.
pub data Note {
  wording: Wording,
  reviewed_at: Moment,
  reviewed_support: Days,           // when it was supported, as things stood at that review
  approved: Days,                   // what approval.stet has left of those days since
  causes: List<(Text, Text)> = [],  // the keys of the events that have disturbed it since
  unsafe_at_review: Days? = none,   // when it was unsafe then, unless it's one of the old notes
} where not wording.rests_on.is_empty()

pub Note is store.Row { unsafe_at_review as "reviewed_gaps" }
