// A slow, plain model of the office, written from NOTES.md. It uses none of the server's logic, so
// keep it that way. Days, rulings, notes and texts are all small numbers.
import ../../share/deeds { Deed }
import ../../share/statuses { RulingStatus, Verdict }

// Rulings start and end on days 1 to 8, so there's a day before them all and a day after.
pub const day_count = 10

pub fn days_where(is_wanted: fn(Int) -> Bool) -> List<Int> {
  List.filled_by(day_count, day => day).filter(is_wanted)
}

pub type Person = meera | arjun | divya | ravi  // the consultant, two assistants and a client

// `rank` counts down from the Supreme Court, which is 0.
pub data PlainEntry {
  citation: Int,
  holding: Int,
  rank: Int,
  starts: Int,
  sets_aside: List<Int>,
  replaces: List<Int>,
  stays: List<Int>,
  last_day: Int?,
}

fn PlainEntry.has_ended(self, day: Int) -> Bool { @last_day is some(last) and day > last }

pub data PlainText { title: Int, rests_on: List<Int> }

// What the review list says of a note. `causes` are positions in the history.
pub data PlainReview {
  note: Int,
  text: PlainText,
  lost: List<Int>,
  returned: List<Int>,
  causes: List<Int>,
}

pub type Step =
  | enter(PlainEntry)
  | correct(Int, PlainEntry)
  | strike_out(Int)
  | put_back(Int)
  | undo(ruling: Int, line: Int)  // `line` is a position in the history
  | draft(PlainText)
  | publish(Int)
  | reword(Int, PlainText)
  | withdraw(Int)
  | review(PlainReview)  // as she saw it, perhaps some time ago

// `earlier` has its entry as it was before each correction.
pub data PlainRuling {
  entry: PlainEntry,
  is_struck_out: Bool = false,
  earlier: List<PlainEntry> = [],
}

// `supports` has the days that were supported at its last review. Then, for each step since, it has
// those that were supported without coming after a loss that she hadn't seen. A draft has none.
pub data PlainNote {
  text: PlainText,
  supports: List<List<Int>> = [],
  unsafe_at_review: List<Int> = [],
  causes: List<Int> = [],
}

pub fn PlainNote.is_published(self) -> Bool { not @supports.is_empty() }

pub data PlainOffice {
  rulings: List<PlainRuling> = [],
  notes: List<PlainNote> = [],
  history: List<(Person, Deed, Int)> = [],
}

// ## What it says

// The rulings, of this one's rank or higher, that have it in some list.
fn PlainOffice.over(self, ruling: Int, list_of: fn(PlainEntry) -> List<Int>) -> List<Int> {
  List.filled_by(@rulings.size, later => later).filter(later => {
    PlainRuling { entry, is_struck_out, .. } = @rulings[later]
    list_of(entry).has(ruling) and entry.rank <= @rulings[ruling].entry.rank and not is_struck_out
  })
}

fn PlainOffice.is_set_aside(self, ruling: Int, day: Int) -> Bool {
  @over(ruling, it => it.sets_aside).any(later => @has_effect(later, day))
}

fn PlainOffice.is_replaced(self, ruling: Int, day: Int) -> Bool {
  @over(ruling, it => it.replaces).any(later => @has_effect(later, day))
}

fn PlainOffice.is_stayed(self, ruling: Int, day: Int) -> Bool {
  @over(ruling, it => it.stays).any(later => @stands(later, day))
}

fn PlainOffice.has_effect(self, ruling: Int, day: Int) -> Bool {
  PlainRuling { entry, is_struck_out, .. } = @rulings[ruling]
  day >= entry.starts
    and not (is_struck_out or @is_set_aside(ruling, day) or @is_stayed(ruling, day))
}

pub fn PlainOffice.stands(self, ruling: Int, day: Int) -> Bool {
  @has_effect(ruling, day)
    and not @is_replaced(ruling, day)
    and not @rulings[ruling].entry.has_ended(day)
}

pub fn PlainOffice.status(self, ruling: Int, day: Int) -> RulingStatus {
  starts = @rulings[ruling].entry.starts
  if @rulings[ruling].is_struck_out { return :struck_out }
  if day < starts { return :not_started }
  if @is_set_aside(ruling, day) { return :set_aside }
  if @is_replaced(ruling, day) { return :replaced }
  if @rulings[ruling].entry.has_ended(day) { return :ended }
  if @is_stayed(ruling, day) { return :stayed }
  if every earlier in starts..day { @stands(ruling, earlier) } { :stands } else { :restored }
}

// Each way in which it doesn't stand once it has started, with the days.
pub fn PlainOffice.falls(self, ruling: Int) -> List<(RulingStatus, List<Int>)> {
  ways: [RulingStatus] = [:struck_out, :set_aside, :replaced, :ended, :stayed]
  ways
    .map(
      way => (
        way,
        days_where(day => day >= @rulings[ruling].entry.starts and @status(ruling, day) == way),
      )
    )
    .filter(it => not it.1.is_empty())
}

// What someone may have to find out about a ruling.
type Question = does_it_stand(Int) | has_it_effect(Int)

fn Question.ruling(self) -> Int {
  match self {
    :does_it_stand(ruling) | :has_it_effect(ruling) => ruling
  }
}

fn PlainOffice.answer(self, question: Question) -> List<Int> {
  match question {
    :does_it_stand(ruling) => days_where(day => @stands(ruling, day))
    :has_it_effect(ruling) => days_where(day => @has_effect(ruling, day))
  }
}

// This question and all that it leads to on one day, unless its own ruling's dates settle it.
fn PlainOffice.to_ask(self, question: Question, day: Int) -> List<Question> {
  ruling = question.ruling()
  if day < @rulings[ruling].entry.starts { return [] }
  var next = @over(ruling, it => it.sets_aside).map(later => Question.has_it_effect(later))
  next += @over(ruling, it => it.stays).map(later => Question.does_it_stand(later))
  if question is :does_it_stand(_) {
    if @rulings[ruling].entry.has_ended(day) { return [] }
    next += @over(ruling, it => it.replaces).map(later => Question.has_it_effect(later))
  }

  [question] + next.flat_map(it => @to_ask(it, day))
}

// Whether each of a note's rulings stands, and what that leads to on any day that their own dates
// leave open.
fn PlainOffice.questions(self, note: Int) -> List<Question> {
  own = @notes[note].text.rests_on.map(ruling => Question.does_it_stand(ruling))
  open_days = days_where(day => own.all(it => not @to_ask(it, day).is_empty()))
  own + open_days.flat_map(day => own.flat_map(it => @to_ask(it, day)))
}

pub fn PlainOffice.timeline(self, note: Int) -> Set<Int> {
  Set.of(@questions(note).map(it => it.ruling()))
}

pub fn PlainOffice.support(self, note: Int) -> List<Int> {
  days_where(day => @notes[note].text.rests_on.all(ruling => @stands(ruling, day)))
}

pub fn PlainOffice.verdict(self, note: Int, day: Int) -> Verdict {
  PlainNote { text, supports, .. } = @notes[note]
  if text.rests_on.any(ruling => day < @rulings[ruling].entry.starts) { return :not_started }
  if not text.rests_on.all(ruling => @stands(ruling, day)) { return :unsafe }
  if supports.all(days => days.has(day)) { :current } else { :awaiting_review }
}

pub fn PlainOffice.ends(self, note: Int, day: Int) -> Int? {
  if @verdict(note, day) is not :current { return none }
  days_where(later => later > day and @verdict(note, later) is not :current).first()
}

pub fn PlainOffice.published(self) -> List<Int> {
  List.filled_by(@notes.size, note => note).filter(note => @notes[note].is_published())
}

// The days on which it's unsafe, and wasn't at its last review.
pub fn PlainOffice.unseen_losses(self, note: Int) -> List<Int> {
  days_where(day => @verdict(note, day) is :unsafe and not @notes[note].unsafe_at_review.has(day))
}

fn PlainOffice.review_of(self, note: Int) -> PlainReview {
  PlainNote { text, supports, causes, .. } = @notes[note]
  supported = @support(note)
  PlainReview {
    note,
    text,
    lost: days_where(day => {
      (supports[0].has(day) and not supported.has(day)) or @unseen_losses(note).has(day)
    }),
    returned: days_where(day => @verdict(note, day) is :awaiting_review),
    causes,
  }
}

pub fn PlainOffice.to_review(self) -> List<PlainReview> {
  @published()
    .map(note => @review_of(note))
    .filter(it => it.lost.size + it.returned.size + it.causes.size > 0)
}

// The positions in the history of the changes to this ruling.
pub fn PlainOffice.lines_about(self, ruling: Int) -> List<Int> {
  List
    .filled_by(@history.size, line => line)
    .filter(line => @history[line].1.is_about_a_ruling and @history[line].2 == ruling)
}

pub fn PlainOffice.to_undo(self, ruling: Int) -> Int? {
  latest = try @lines_about(ruling).last()
  if @history[latest].1 is :corrected { latest } else { none }
}

// ## What it does

// Returns none if the step is refused.
pub fn PlainOffice.after(self, by: Person, step: Step) -> PlainOffice? {
  var next = copy self
  is_about_rulings =
    step is :enter(_) | :correct(_, _) | :strike_out(_) | :put_back(_) | :undo(_, _)
  may = if is_about_rulings { by is not :ravi } else { by is :meera }
  if not (may and next.try_step(by, step) and next.is_in_order()) { return none }

  for note in next.published() {
    supported = next.support(note)
    if is_about_rulings and next.rulings != @rulings {
      changed = next.history[@history.size].2
      has_shifted = @questions(note).any(it => next.answer(it) != @answer(it))
      has_joined = next.timeline(note).has(changed) and (has_shifted or step is not :enter(_))
      if @timeline(note).has(changed) or has_joined { next.notes[note].causes.push(@history.size) }
    }

    unseen_losses = next.unseen_losses(note)
    next.notes[note].supports.push(supported.filter(day => unseen_losses.all(fell => day < fell)))
  }

  next
}

fn PlainOffice.try_step(edit self, by: Person, step: Step) -> Bool {
  match step {
    :enter(entry) => {
      @history.push((by, :entered, @rulings.size))
      @rulings.push(PlainRuling { entry })
    }
    :correct(ruling, entry) => {
      if entry == @rulings[ruling].entry { return true }
      @history.push((by, :corrected, ruling))
      @rulings[ruling].earlier.push(@rulings[ruling].entry)
      @rulings[ruling].entry = entry
    }
    :undo(ruling, line) => {
      if @to_undo(ruling) != line { return false }
      @history.push((by, :undid, ruling))
      @rulings[ruling].entry = @rulings[ruling].earlier.pop() else panic("it was corrected")
    }
    :strike_out(ruling) => {
      if @rulings[ruling].is_struck_out { return false }
      @history.push((by, :struck_out, ruling))
      @rulings[ruling].is_struck_out = true
    }
    :put_back(ruling) => {
      if not @rulings[ruling].is_struck_out { return false }
      @history.push((by, :put_back, ruling))
      @rulings[ruling].is_struck_out = false
    }
    :draft(text) => @notes.push(PlainNote { text })
    :publish(note) => {
      @history.push((by, :published, note))
      @start_afresh(note)
    }
    :reword(note, text) => {
      if text != @notes[note].text { @history.push((by, :reworded, note)) }
      @notes[note].text = text
    }
    :withdraw(note) => {
      @history.push((by, :withdrew, note))
      @notes[note] = PlainNote { text: @notes[note].text }
    }
    :review(seen) => {
      if not @notes[seen.note].is_published() or seen != @review_of(seen.note) { return false }
      @history.push((by, :reviewed, seen.note))
      @start_afresh(seen.note)
    }
  }

  true
}

fn PlainOffice.start_afresh(edit self, note: Int) {
  @notes[note] = PlainNote {
    text: @notes[note].text,
    supports: [@support(note)],
    unsafe_at_review: days_where(day => @verdict(note, day) is :unsafe),
  }
}

fn PlainOffice.is_in_order(self) -> Bool {
  entries = @rulings.map(it => it.entry)
  entries.all(it => entries.count(other => other.citation == it.citation) == 1)
    and entries.all(it => {
      named = it.sets_aside + it.replaces + it.stays
      named.all(other => entries[other].starts < it.starts and named.count(n => n == other) == 1)
    })
    and entries.all(it => not it.has_ended(it.starts))
    and @published().all(note => not @notes[note].text.rests_on.is_empty())
}
