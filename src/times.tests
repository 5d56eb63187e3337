import ./input
import ./sheet { BadLine, Sheet }

fn shifts(date: Str, hours: Str) -> List<Text> {
  var sheet = Sheet.open("date,hours\n{date},\"{hours}\"\n")
  input.read_shifts(edit sheet).map(span => span_text(span))
}

test "spans are listed with the separators, dashes and spaces of room ranges" {
  dash = each("-", "–", " — ", "\u{a0}-")
  separator = each(",", " ; ", ";;")
  expect shifts("2027-01-11", "13:00{dash}23:59{separator}0:00{dash}8:05{separator}")
    == ["Mon 2027-01-11 13:00 to 23:59", "Mon 2027-01-11 00:00 to 08:05"]
}

test "an end that's earlier than its start is on the next day, even if it's midnight" {
  expect shifts("2000-01-01", "22:00-00:00") == ["Sat 2000-01-01 22:00 to Sun 2000-01-02 00:00"]
  expect shifts("2028-02-29", "08:00-07:59") == ["Tue 2028-02-29 08:00 to Wed 2028-03-01 07:59"]
  expect shifts("2099-12-31", "23:59-00:01") == ["Thu 2099-12-31 23:59 to Fri 2100-01-01 00:01"]
}

test "a time that isn't from 00:00 to 23:59 is refused" {
  bad = each("24:00", "8:60", "8:5", "008:00", "8", ":30", "+8:00", "8:+5", "8 :00", "8:00:00", "")
  expect shifts("2027-01-11", each("{bad}-12:00", "07:00-{bad}")) fails BadLine { line: 2, .. }
}

test "a cell is refused unless it lists spans, each with two different ends" {
  hours = each("", ";", "09:00", "9:00-09:00", "9:00-10:00-11:00", "9:00-10:00; late")
  expect shifts("2027-01-11", hours) fails BadLine { line: 2, .. }
}

test "a date has to be a real one from 2000 to 2099" {
  date = each("1999-12-31", "2100-01-01", "2027-02-29", "2027-13-01", "2027-1-11", "11/01/2027", "")
  expect shifts(date, "09:00-17:00") fails BadLine { line: 2, .. }
}

// The minutes from midnight that someone may mean by a time. 7:00 is always morning.
fn meanings(hour: Str, minute: Int) -> List<Int> {
  plain = (hour.to_int() else panic("an hour is a number")) * 60 + minute
  if ["1", "2", "3", "4", "5", "6"].has(hour) { [plain, plain + 12 * 60] } else { [plain] }
}

test "every time, at either end of a span, is read as its one meaning or refused with both" {
  (width, is_start) = (each(1, 2), each(true, false))
  for hour in List.filled_by(24, number => number.zero_pad(width)) {
    for minute in 0..60 {
      written = "{hour}:{minute.zero_pad(2)}"
      meant = meanings(hour, minute)
      other = if minute == 0 { "12:30" } else { "12:00" }
      span = if is_start { "{written} - {other}" } else { "{other} - {written}" }
      var sheet = Sheet.open("hours\n8:00-9:00; {span}\n")
      column = sheet.column("hours")
      row = sheet.read_rows()[0]
      hours = read_hours(row, column) catch refused {
        expect meant.size == 2 and refused.line == 2
        expect refused.problem.ends_with(meant.map(each => time_text(each)).join(" or "))
        continue
      }

      found = if is_start { hours[1].start } else { hours[1].end % minutes_per_day }
      expect meant == [found]
    }
  }
}
