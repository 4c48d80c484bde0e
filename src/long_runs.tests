// Long runs of the office's work, in which the server has to answer as the plain model does.
import random
import server/scenarios { kill, start }
import ./helpers/plain_office {
  Person, PlainEntry, PlainOffice, PlainReview, PlainText, Step, day_count,
}
import ./helpers/real_office { RealOffice }
import ./main { play }

const run_length = 100

// With so few, most steps make a difference to some note.
const most_rulings = 8
const most_notes = 3

test "the server agrees with the plain model through a long run of work" (seed: u32)
    with scenarios {
  set_time_limit(5m)
  play(() => {
    var real = RealOffice(), plain = PlainOffice {}, dice = Dice(seed)
    for _ in 0..run_length {
      (by, step) = dice.next_step(plain)
      (preview, next) = (real.preview(step), plain.after(by, step))
      expect real.takes(plain, by, step) == (next is not none)
      if next is some(changed) {
        if preview is some(shown) { real.check_preview(shown, plain, changed) }
        plain = changed
      }

      if dice.one_in(50) {
        kill()
        start([])
      }

      if changed_ruling(step) is some(ruling) { real.check_entry(plain, ruling) }
      real.check_day(plain, dice.below(day_count))
      real.check_timelines(plain)
      real.check_review_list(plain)
    }

    real.check_everything(plain)
  })
}

// Otherwise the test above could pass by never getting anywhere.
test "the runs reach each kind of step, refusal and answer" {
  var reached = Set<Text>()
  for seed in 0..4 {
    var plain = PlainOffice {}, dice = Dice(u32(seed))
    for _ in 0..run_length {
      (by, step) = dice.next_step(plain)
      if plain.after(by, step) is some(changed) {
        plain = changed
      } else if by is :meera {
        if step is :review(_) { _ = reached.add("a stale review") }
        if step is :enter(_) | :correct(_, _) { _ = reached.add("a bad entry") }
        if step is :undo(_, _) { _ = reached.add("a refused undo") }
      }

      for note in plain.published() {
        for day in 0..day_count { _ = reached.add("note {plain.verdict(note, day).name}") }
        if plain.unseen_losses(note).any(day => not plain.notes[note].supports[0].has(day)) {
          _ = reached.add("a loss before the note's time at its review")
        }
      }

      for ruling in 0..plain.rulings.size {
        _ = reached.add("ruling {plain.status(ruling, 5).name}")
      }
    }

    for (_, deed, _) in plain.history { _ = reached.add(deed.name) }
  }

  expect reached == Set.of<Text>([
    "entered",
    "corrected",
    "struck_out",
    "put_back",
    "published",
    "reworded",
    "reviewed",
    "withdrew",
    "undid",
    "a stale review",
    "a bad entry",
    "a refused undo",
    "a loss before the note's time at its review",
    "note current",
    "note awaiting_review",
    "note unsafe",
    "note not_started",
    "ruling stands",
    "ruling restored",
    "ruling set_aside",
    "ruling not_started",
    "ruling struck_out",
    "ruling replaced",
    "ruling ended",
    "ruling stayed",
  ])
}

// ## Between people

test "a review and two changes to the rulings, all at once, end as they would in some order" (
  seed: u32,
) with scenarios {
  set_time_limit(5m)
  play(() => {
    var real = RealOffice(), plain = PlainOffice {}, dice = Dice(seed)
    for _ in 0..5 {
      while plain.to_review().is_empty() or not dice.one_in(4) {
        (by, step) = dice.next_step(plain)
        next = plain.after(by, step) else continue
        real.check_review_list(plain)
        expect real.takes(plain, by, step)
        plain = next
      }

      real.check_review_list(plain)
      steps = dice.racing_steps(plain)
      taken = real.races(plain, steps)

      // The history tells apart the orders that would give the same replies.
      authors = real.history().map(line => line.0)
      plain = endings(plain, steps, taken)
          .first_where(it => it.history.map(line => line.0) == authors)
        else panic("no order of the steps gives these replies")
      real.check_everything(plain)
    }
  })
}

// The office after each order of three steps in which just those that are marked would be taken.
fn endings(was: PlainOffice, steps: [(Person, Step)], taken: [Bool]) -> List<PlainOffice> {
  orders = [[0, 1, 2], [0, 2, 1], [1, 0, 2], [1, 2, 0], [2, 0, 1], [2, 1, 0]]
  orders.filter_map(order => {
    var plain = copy was
    for i in order {
      next = plain.after(steps[i].0, steps[i].1)
      if (next is not none) != taken[i] { return none }
      if next is some(changed) { plain = changed }
    }

    some(plain)
  })
}

// The assistants work on different rulings, since the model doesn't know what's on their screens.
// entries.tests has two who change the same one.
fn Dice.racing_steps(edit self, plain: PlainOffice) -> List<(Person, Step)> {
  his = @ruling_step(plain)
  var hers = @ruling_step(plain)
  while changed_ruling(his) is some(ruling) and changed_ruling(hers) == ruling {
    hers = @ruling_step(plain)
  }

  [(:meera, :review(plain.to_review()[0])), (:arjun, his), (:divya, hers)]
}

fn changed_ruling(step: Step) -> Int? {
  match step {
    :correct(ruling, _) | :strike_out(ruling) | :put_back(ruling) | :undo(ruling, _) => ruling
    else => none
  }
}

// ## Drawing steps

// `open_review` is the one that the consultant has on her screen.
type Dice { rng: random.Rng, open_review: PlainReview? = none }

fn Dice.new(seed: u32) -> Dice { Dice { rng: random.new(seed) } }
fn Dice.below(edit self, count: Int) -> Int { @rng.below(count) }
fn Dice.one_in(edit self, count: Int) -> Bool { @below(count) == 0 }

// Most steps are by someone who may take them.
fn Dice.next_step(edit self, plain: PlainOffice) -> (Person, Step) {
  if @one_in(2) and @note_step(plain) is some(step) {
    return (if @one_in(8) { Person.all[@below(4)] } else { :meera }, step)
  }

  (Person.all[@below(if @one_in(4) { 4 } else { 3 })], @ruling_step(plain))
}

fn Dice.ruling_step(edit self, plain: PlainOffice) -> Step {
  count = plain.rulings.size
  if count < 2 or (count < most_rulings and @one_in(3)) { return :enter(@entry(plain, count)) }
  ruling = @below(count)
  if plain.rulings[ruling].is_struck_out != @one_in(12) { return :put_back(ruling) }
  if plain.to_undo(ruling) is some(line) and @one_in(2) { return :undo(ruling, line) }
  lines = plain.lines_about(ruling)
  if @one_in(12) { return :undo(ruling, lines[@below(lines.size)]) }

  var entry = copy plain.rulings[ruling].entry
  other = @entry(plain, ruling)
  match @below(9) {
    0 | 1 => return :strike_out(ruling)
    2 => entry.rank = other.rank
    3 => entry.starts = other.starts
    4 => entry.holding = other.holding
    5 => entry.last_day = @last_day(entry.starts)
    6 | 7 => {
      named = @earlier_than(plain, entry.starts)
      @link(edit entry, named)
    }
    else => entry = other
  }

  :correct(ruling, entry)
}

// Later entries tend to start later and rank higher, so that disputes go several deep. A few are
// copies, name a ruling that isn't earlier or is in another list, or end before they start.
fn Dice.entry(edit self, plain: PlainOffice, position: Int) -> PlainEntry {
  starts = if @one_in(3) { 1 + @below(8) } else { 1 + position }
  var entry = PlainEntry {
    citation: if @one_in(10) { @below(most_rulings) } else { position },
    holding: @below(3),
    rank: if @one_in(3) { @below(6) } else { max(5 - starts, 0) },
    starts,
    sets_aside: [],
    replaces: [],
    stays: [],
    last_day: @last_day(starts),
  }

  named = @earlier_than(plain, if @one_in(8) { starts + 1 } else { starts })
  @link(edit entry, named)
  entry
}

fn Dice.last_day(edit self, starts: Int) -> Int? {
  if not @one_in(3) { return none }
  if @one_in(8) { starts - 1 } else { min(starts + @below(4), 8) }
}

// Shares these rulings out among the entry's lists.
fn Dice.link(edit self, edit entry: PlainEntry, named: [Int]) {
  (entry.sets_aside, entry.replaces, entry.stays) = ([], [], [])
  for ruling in named {
    (kind, also) = (@below(3), @below(60))
    if kind == 0 or also == 0 { entry.sets_aside.push(ruling) }
    if kind == 1 or also == 1 { entry.replaces.push(ruling) }
    if kind == 2 or also == 2 { entry.stays.push(ruling) }
  }
}

fn Dice.earlier_than(edit self, plain: PlainOffice, day: Int) -> List<Int> {
  var chosen = List<Int>()
  for ruling, it in plain.rulings {
    gap = day - it.entry.starts
    if gap > 0 and @below(gap * 3) < 2 { chosen.push(ruling) }
  }

  chosen
}

fn Dice.note_step(edit self, plain: PlainOffice) -> Step? {
  if plain.rulings.is_empty() { return none }
  if plain.notes.is_empty() or (plain.notes.size < most_notes and @one_in(3)) {
    return :draft(@text(plain, 1 + @below(2)))
  }

  note = @below(plain.notes.size)
  if not plain.notes[note].is_published() { return :publish(note) }
  if @one_in(12) { return :withdraw(note) }
  if @one_in(4) { return :reword(note, @text(plain, @below(3))) }
  if @open_review.take() is some(seen) { return :review(seen) }

  // She opens a review, and either accepts it at once or leaves it on her screen.
  waiting = plain.to_review()
  if waiting.is_empty() { return none }
  seen = waiting[@below(waiting.size)]
  if @one_in(2) { return :review(seen) }
  @open_review = seen
  none
}

fn Dice.text(edit self, plain: PlainOffice, ruling_count: Int) -> PlainText {
  var rulings = List.filled_by(plain.rulings.size, ruling => ruling)
  @rng.shuffle(edit rulings)
  rulings.truncate(ruling_count)
  PlainText { title: @below(2), rests_on: rulings }
}
