// A slow, plain model of the office, written from NOTES.md. It uses none of the server's logic, so
// keep it that way. Days, rulings, notes and texts are all small numbers.
import ../share/deeds { Deed }
import ../share/statuses { RulingStatus, Verdict }

// Rulings start on days 1 to 8, so there's a day before them all and a day after.
pub const day_count = 10

pub fn days_where(is_wanted: fn(Int) -> Bool) -> List<Int> {
  List.filled_by(day_count, day => day).filter(is_wanted)
}

pub type Person = meera | arjun | divya | ravi  // the consultant, two assistants and a client

// `rank` counts down from the Supreme Court, which is 0.
pub data PlainEntry { citation: Int, holding: Int, rank: Int, starts: Int, sets_aside: List<Int> }
pub data PlainText { title: Int, rests_on: List<Int> }

// What the review list says of a note. `causes` are positions in the history.
pub data PlainReview {
  note: Int,
  text: PlainText,
  lost: List<Int>,
  returned: List<Int>,
  causes: List<Int>,
}

pub type Step =
  | enter(PlainEntry)
  | correct(Int, PlainEntry)
  | strike_out(Int)
  | put_back(Int)
  | draft(PlainText)
  | publish(Int)
  | reword(Int, PlainText)
  | withdraw(Int)
  | review(PlainReview)  // as she saw it, perhaps some time ago

pub data PlainRuling { entry: PlainEntry, is_struck_out: Bool = false }

// `supports` has the days that were supported at its last review. Then, for each step since, it has
// those that were supported without coming after a loss that she hadn't seen. A draft has none.
pub data PlainNote { text: PlainText, supports: List<List<Int>> = [], causes: List<Int> = [] }

pub fn PlainNote.is_published(self) -> Bool { not @supports.is_empty() }

pub data PlainOffice {
  rulings: List<PlainRuling> = [],
  notes: List<PlainNote> = [],
  history: List<(Person, Deed, Int)> = [],
}

// ## What it says

pub fn PlainOffice.stands(self, ruling: Int, day: Int) -> Bool {
  PlainRuling { entry, is_struck_out } = @rulings[ruling]
  if is_struck_out or day < entry.starts { return false }
  for later, other in @rulings {
    if other.entry.sets_aside.has(ruling)
        and other.entry.rank <= entry.rank
        and @stands(later, day) {
      return false
    }
  }

  true
}

pub fn PlainOffice.status(self, ruling: Int, day: Int) -> RulingStatus {
  starts = @rulings[ruling].entry.starts
  if @rulings[ruling].is_struck_out { return :struck_out }
  if day < starts { return :not_started }
  if not @stands(ruling, day) { return :set_aside }
  if every earlier in starts..day { @stands(ruling, earlier) } { :stands } else { :restored }
}

// Each way in which it doesn't stand once it has started, with the days.
pub fn PlainOffice.falls(self, ruling: Int) -> List<(RulingStatus, List<Int>)> {
  ways: [RulingStatus] = [:struck_out, :set_aside, :replaced, :ended, :stayed]
  ways
    .map(
      way => (
        way,
        days_where(day => day >= @rulings[ruling].entry.starts and @status(ruling, day) == way),
      )
    )
    .filter(it => not it.1.is_empty())
}

// The ruling itself, and every other that has a say in whether it stands.
fn PlainOffice.behind(self, ruling: Int) -> List<Int> {
  var found: List<Int> = [ruling]
  for later, other in @rulings {
    if other.entry.sets_aside.has(ruling)
        and other.entry.rank <= @rulings[ruling].entry.rank
        and not other.is_struck_out {
      found += @behind(later)
    }
  }

  found
}

pub fn PlainOffice.support(self, note: Int) -> List<Int> {
  days_where(day => @notes[note].text.rests_on.all(ruling => @stands(ruling, day)))
}

pub fn PlainOffice.verdict(self, note: Int, day: Int) -> Verdict {
  PlainNote { text, supports, .. } = @notes[note]
  if text.rests_on.any(ruling => day < @rulings[ruling].entry.starts) { return :not_started }
  if not text.rests_on.all(ruling => @stands(ruling, day)) { return :unsafe }
  if supports.all(days => days.has(day)) { :current } else { :awaiting_review }
}

pub fn PlainOffice.ends(self, note: Int, day: Int) -> Int? {
  if @verdict(note, day) is not :current { return none }
  days_where(later => later > day and @verdict(note, later) is not :current).first()
}

pub fn PlainOffice.published(self) -> List<Int> {
  List.filled_by(@notes.size, note => note).filter(note => @notes[note].is_published())
}

fn PlainOffice.review_of(self, note: Int) -> PlainReview {
  PlainNote { text, supports, causes } = @notes[note]
  supported = @support(note)
  PlainReview {
    note,
    text,
    lost: supports[0].filter(day => not supported.has(day)),
    returned: days_where(day => @verdict(note, day) is :awaiting_review),
    causes,
  }
}

pub fn PlainOffice.to_review(self) -> List<PlainReview> {
  @published()
    .map(note => @review_of(note))
    .filter(it => it.lost.size + it.returned.size + it.causes.size > 0)
}

// ## What it does

// Returns none if the step is refused.
pub fn PlainOffice.after(self, by: Person, step: Step) -> PlainOffice? {
  var next = copy self
  is_about_rulings = step is :enter(_) | :correct(_, _) | :strike_out(_) | :put_back(_)
  may = if is_about_rulings { by is not :ravi } else { by is :meera }
  if not (may and next.try_step(by, step) and next.is_in_order()) { return none }

  for note in next.published() {
    supported = next.support(note)
    if is_about_rulings and next.rulings != @rulings {
      relied_on = @notes[note].text.rests_on.flat_map(ruling => @behind(ruling))
      is_as_before = relied_on.all(ruling => {
        next.rulings[ruling] == @rulings[ruling]
          and days_where(day => next.stands(ruling, day) != @stands(ruling, day)).is_empty()
      })

      if not is_as_before { next.notes[note].causes.push(@history.size) }
    }

    unseen_losses = next.notes[note].supports[0].filter(day => next.verdict(note, day) is :unsafe)
    next.notes[note].supports.push(supported.filter(day => unseen_losses.all(fell => day < fell)))
  }

  next
}

fn PlainOffice.try_step(edit self, by: Person, step: Step) -> Bool {
  match step {
    :enter(entry) => {
      @history.push((by, :entered, @rulings.size))
      @rulings.push(PlainRuling { entry })
    }
    :correct(ruling, entry) => {
      if entry != @rulings[ruling].entry { @history.push((by, :corrected, ruling)) }
      @rulings[ruling].entry = entry
    }
    :strike_out(ruling) => {
      if @rulings[ruling].is_struck_out { return false }
      @history.push((by, :struck_out, ruling))
      @rulings[ruling].is_struck_out = true
    }
    :put_back(ruling) => {
      if not @rulings[ruling].is_struck_out { return false }
      @history.push((by, :put_back, ruling))
      @rulings[ruling].is_struck_out = false
    }
    :draft(text) => @notes.push(PlainNote { text })
    :publish(note) => {
      @history.push((by, :published, note))
      @start_afresh(note)
    }
    :reword(note, text) => {
      if text != @notes[note].text { @history.push((by, :reworded, note)) }
      @notes[note].text = text
    }
    :withdraw(note) => {
      @history.push((by, :withdrew, note))
      @notes[note] = PlainNote { text: @notes[note].text }
    }
    :review(seen) => {
      if not @notes[seen.note].is_published() or seen != @review_of(seen.note) { return false }
      @history.push((by, :reviewed, seen.note))
      @start_afresh(seen.note)
    }
  }

  true
}

fn PlainOffice.start_afresh(edit self, note: Int) {
  @notes[note] = PlainNote { text: @notes[note].text, supports: [@support(note)] }
}

fn PlainOffice.is_in_order(self) -> Bool {
  entries = @rulings.map(it => it.entry)
  entries.all(it => entries.count(other => other.citation == it.citation) == 1)
    and entries.all(it => it.sets_aside.all(other => entries[other].starts < it.starts))
    and @published().all(note => not @notes[note].text.rests_on.is_empty())
}
