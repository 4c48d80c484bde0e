// Dates as the office reads them.
import time { Date }
import zone

// India has one time zone, and doesn't change its clocks.
const india_offset = 330m

pub fn today(now: Moment) -> Date { time.date(now + india_offset) }

// The day comes first whatever the browser's language is, as it does on a ruling.
pub fn written(day: Date) -> Text { zone.format("%-d %b %Y", day.start_of_day()) }

pub fn written_with_time(at: Moment) -> Text {
  zone.format("%-d %b %Y, %-I:%M %P", at + india_offset)
}
