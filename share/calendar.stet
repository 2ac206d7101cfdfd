// Dates as they're kept and written in Singapore, wherever the server or the reader may be.
import time { Date }

// Singapore has no summer time.
const ahead_of_utc = 8h

pub fn day_of(moment: Moment) -> Date {
  // The rules about dates all rely on this. A day in Singapore begins at 16:00 UTC the day before.
  spec micros_per_hour = 3_600_000_000
  claim if 0 <= moment.micros() < 8_000 * 365 * 24 * micros_per_hour {
    -8 * micros_per_hour <= moment.micros() - result.start_of_day().micros() < 16 * micros_per_hour
  }

  time.date(moment + ahead_of_utc)
}

// As in "5 Mar 2027".
pub fn written(day: Date) -> Text { "{day_and_month(day)} {day.year}" }

// As in "5 Mar 2027, 14:30".
pub fn written_moment(moment: Moment) -> Text {
  clock = time.time_of_day(moment + ahead_of_utc)
  "{written(day_of(moment))}, {clock.hour.zero_pad(2)}:{clock.minute.zero_pad(2)}"
}

// As in "5 Mar".
fn day_and_month(day: Date) -> Text { "{day.day} {time.month_names[day.month - 1].first_bytes(3)}" }

// As in "5 to 19 Mar 2027", which doesn't repeat what the two days share.
pub fn written_span(first: Date, last: Date) -> Text {
  if first == last { return written(last) }
  if first.year != last.year { return "{written(first)} to {written(last)}" }
  if first.month != last.month { return "{day_and_month(first)} to {written(last)}" }
  "{first.day} to {written(last)}"
}

// As in "tomorrow" or "in 12 days", for a day that hasn't passed.
pub fn how_soon(day: Date, today: Date) -> Text {
  match time.days_between(today, day) {
    0 => "today"
    1 => "tomorrow"
    days if days < 60 => "in {days} days"
    days if days < 730 => "in {days * 12 / 360} months"
    days => "in {days / 365} years"
  }
}
