// Draws what held when, with a lane for each note or ruling, and a line at the chosen date.
import time { Date }
import ../../share/dates
import ../../share/days { Days, Period }
import ../../share/links { Link }
import ../../src/casebook { Fall }
import ../../src/findings { Thread }
import ./as_on { same_date }

// `pattern` names the way in which a ruling has fallen, for timeline.css.
pub data Stretch { period: Period, label: Text, tone: Literal, pattern: Text? = none }

// A lane with a `ruling_id` links to that ruling. Its `falls` are spelled out under it.
pub data Lane {
  title: Text,
  caption: Text,
  ruling_id: Text? = none,
  stretches: List<Stretch>,
  falls: List<Fall> = [],
}

pub fn stretches(when: Days, label: Str, tone: Literal, pattern: Text? = none) -> List<Stretch> {
  when.periods.map(period => Stretch { period, label, tone, pattern })
}

pub fn ruling_lane(thread: Thread) -> Lane {
  effects = Link.all.filter_map(link => {
    citations = thread.acts_on.filter(it => it.0 == link).map(it => it.1)
    if citations.is_empty() { none } else { some(", {link.does} {citations.join("; ")}") }
  })

  fallen = thread.falls.flat_map(fall => {
    stretches(fall.days, fall.status.label, fall.status.tone, pattern: fall.status.name)
  })

  Lane {
    title: thread.citation,
    caption: "{thread.rank.label}{effects.join("")}",
    ruling_id: thread.id,
    stretches: stretches(thread.stands, "Stands", "success") + fallen,
    falls: thread.falls.sorted_by(fall => fall.days.first()),
  }
}

// Whole years, from the start of `first_year` to the start of `end_year`.
data Axis { first_year: Int, end_year: Int }

const most_year_labels = 8

// It runs a year past the last change, so that the last stretch is wide enough to read.
fn axis_for(lanes: [Lane], day: Date) -> Axis {
  var first = Int(day.year), last = Int(day.year)
  for stretch in lanes.flat_map(lane => lane.stretches) {
    first = min(first, stretch.period.from.year)
    last = max(last, (stretch.period.until else stretch.period.from).year + 1)
  }

  Axis { first_year: first, end_year: last + 1 }
}

fn Axis.years(self) -> List<Int> {
  count = @end_year - @first_year
  step = count.ceil_div(most_year_labels)
  List.filled_by(count.ceil_div(step), i => @first_year + i * step)
}

// How far along the axis a day is, as a percentage.
fn Axis.place(self, day_number: Int) -> F64 {
  start = new_year(@first_year)
  100.0 * F64(day_number - start) / F64(new_year(@end_year) - start)
}

// This goes by the year before, since the year after the calendar's last has no first day.
fn new_year(year: Int) -> Int {
  if Date.of(year, 1, 1) is some(first_day) { return first_day.day_number() }
  (Date.of(year - 1, 12, 31) else panic("an axis ends just after a real year")).day_number() + 1
}

pub view Timeline(lanes: [Lane], day: Date) {
  live axis = axis_for(lanes, day)

  <div class="timeline">
    <div class="years" aria-hidden="true">
      for year in @axis.years() {
        <span class="year" style.left="{@axis.place(new_year(year)).round_to(2)}%">"{year}"</span>
      }
    </div>
    for i, lane in lanes key i { <LaneRow lane={lane} axis={@axis}/> }
    <div class="markers">
      // The label slides along as the line does, so that it never sticks out at either end.
      place = @axis.place(day.day_number()).round_to(2)
      <div class="marker" style.left="{place}%">
        <span style.translate="{-place}%">{dates.written(day)}</span>
      </div>
    </div>
  </div>
}

view LaneRow(lane: Lane, axis: Axis) {
  <div class="lane">
    <div class="lane-name">
      if lane.ruling_id is some(id) {
        <a href={same_date("/rulings/{id}")}>{lane.title}</a>
      } else {
        <strong>{lane.title}</strong>
      }
      <small>{lane.caption}</small>
    </div>
    <ul class="track">
      for i, stretch in lane.stretches.sorted_by(it => it.period.from) key i {
        left = axis.place(stretch.period.from.day_number())
        right = stretch.period.until.map(end => axis.place(end.day_number())) else 100.0
        <li
          class="stretch"
          tabindex="0"
          data-tone={stretch.tone}
          data-pattern={stretch.pattern}
          data-tip="{stretch.label}: {stretch.period.written()}"
          style.left="{left.round_to(2)}%"
          style.width="{(right - left).round_to(2)}%"
        >
          <span>{stretch.label} <span class="when">": {stretch.period.written()}"</span></span>
        </li>
      }
    </ul>
    // A stretch can be too short for its words or its pattern. A screen reader has the words
    // anyway.
    if not lane.falls.is_empty() {
      <ul class="key" aria-hidden="true">
        for fall in lane.falls {
          <li>
            <span
              class="swatch"
              data-tone={fall.status.tone}
              data-pattern={fall.status.name}
            ></span>
            "{fall.status.label}: {fall.days.written()}"
          </li>
        }
      </ul>
    }
  </div>
}
