// Reads and writes times. Minutes are counted from the start of 1970, and every day has 24 hours.
import time { Date }
import unicode
import ./punctuation { is_dash, items_in }
import ./sheet { Column, Row }
import ./spans { Span }

pub const minutes_per_day = 24 * 60

const weekdays: [Str; 7] = ["Mon", "Tue", "Wed", "Thu", "Fri", "Sat", "Sun"]

// A span with no date, in minutes from the midnight before it starts. It may end the next day.
pub type Hours = Span where 0 <= it.start < minutes_per_day and it.end < it.start + minutes_per_day

pub type RepairMinutes = Int where 1 <= it <= minutes_per_day
pub type RefillMinutes = Int where 0 <= it <= minutes_per_day

data Time { written: Str, minute: Int }  // `minute` counts from midnight, on a 24-hour clock.

// Reads a time such as 08:30 or 8:30.
fn parse_time(text: Str) -> Time? {
  written = unicode.trim(text)
  (before, some(after)) = written.cut(':') else return none
  if before.size > 2 or after.size != 2 { return none }
  hour = try before.parse_digits(10)
  minute = try after.parse_digits(10)
  if hour < 24 and minute < 60 { Time { written, minute: hour * 60 + minute } } else { none }
}

// Someone who writes 5:00 may mean 17:00, but someone who writes 05:00 doesn't.
fn Time.may_be_afternoon(self) -> Bool { @written[0] != '0' and 60 <= @minute < 7 * 60 }

fn parse_ends(text: Str) -> (Time, Time)? {
  (at, dash) = try unicode.char_indices(text).first_where(((_, char)) => is_dash(char))
  (try parse_time(text[..at]), try parse_time(text[at + dash.utf8_size()..]))
}

// Reads a cell such as "8:00-12:30; 22:00-04:00".
pub fn read_hours(row: Row, column: Column) -> List<Hours> {
  listed = items_in(row.text(column))
  if listed.is_empty() { fail row.refusal("the {column.name} cell has no times") }
  listed.map(written => {
    (from, to) = parse_ends(written) else fail row.refusal(
      "the {column.name} cell must have spans like 08:00-12:30, from 00:00 to 23:59, but it has {written}"
    )

    for end in [from, to] {
      if not end.may_be_afternoon() { continue }
      spellings = "{time_text(end.minute)} or {time_text(end.minute + 12 * 60)}"
      fail row.refusal(
        "the {column.name} cell has {end.written}, which could be night or afternoon, so write {spellings}"
      )
    }

    (start, end) = (from.minute, to.minute)
    if start == end {
      fail row.refusal("the {column.name} cell has {written}, whose ends are equal")
    }

    Span { start, end: if end < start { end + minutes_per_day } else { end } }
  })
}

// Reads a length of time, which is at most a day.
pub fn read_minutes(row: Row, column: Column, least: Int) -> Int {
  claim if succeeds { least <= result <= minutes_per_day }

  written = row.text(column)
  if written.parse_digits(10) is some(minutes) and least <= minutes <= minutes_per_day {
    return minutes
  }

  fail row.refusal(
    "the {column.name} cell must be a whole number from {least} to {minutes_per_day}, but it's {written}"
  )
}

pub fn read_date(row: Row, column: Column) -> Date {
  written = row.text(column)
  if Date.parse(written) is some(date) and 2000 <= date.year <= 2099 { return date }
  fail row.refusal(
    "the {column.name} cell must be a real date from 2000 to 2099, like 2027-01-11, but it's {written}"
  )
}

// Writes a span as in "Mon 2027-01-11 09:00 to 10:30". An end on a later date has that date too.
pub fn span_text(span: Span) -> Text {
  (first, last) = (day_text(span.start), day_text(span.end))
  end = if first == last { time_text(span.end) } else { "{last} {time_text(span.end)}" }
  "{first} {time_text(span.start)} to {end}"
}

fn day_text(minute: Int) -> Text {
  date = Date.from_day_number(minute.floor_div(minutes_per_day))
  "{weekdays[date.weekday() - 1]} {date}"
}

fn time_text(minute: Int) -> Text {
  since_midnight = minute.floor_mod(minutes_per_day)
  "{(since_midnight / 60).zero_pad(2)}:{(since_midnight % 60).zero_pad(2)}"
}
