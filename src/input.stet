// Reads the hotel's four files.
//
// A refusal names the first mistake that's found. The column that only `schedule` reads is looked
// at last, after every row's other cells, so a file that `plan` refuses gets the same message here.
import unicode
import ./corridor { Corridor, Room }
import ./plumbing { Plumbing, Valve }
import ./punctuation { separators }
import ./ranges
import ./rounds { Repair }
import ./sheet { Column, Row, Sheet }
import ./spans { Span }
import ./times { minutes_per_day }
import ./timetable { TimedRepair }
import ./version_order { Order, answers_follow }

// Without times, a file is read as if it had no column of promises or refills.
pub type Scope = without_times | with_times

pub fn read_rooms(edit sheet: Sheet, scope: Scope) -> Corridor {
  claim if succeeds {
    every order: Order {
      if answers_follow(order) { result.is_sorted_by(order) }
    }
  }

  (room_name, occupied) = (sheet.column("room"), sheet.column("occupied"))
  rows = sheet.read_rows()
  var listed = List<Room>(), names = Set<Text>()
  for row in rows {
    invariant every room in listed { names.has(room.name) }

    name = read_room_name(row, room_name)
    if not names.add(name) { fail row.refusal("room {name} is listed twice") }
    listed.push(Room { name, is_occupied: row.yes_or_no(occupied), promised: [] })
  }

  if scope is :with_times and sheet.optional_column("needs water") is some(needs_water) {
    for at, row in rows {
      if not row.is_blank(needs_water) { listed[at].promised = times.read_hours(row, needs_water) }
    }
  }

  Corridor.new(listed)
}

fn read_room_name(row: Row, column: Column) -> Text {
  name = row.text(column)
  if name.find_in(separators) is not none {
    fail row.refusal("a room's name can't have a comma or a semicolon")
  }

  if name.chars.any(char => unicode.is_default_ignorable(char)) {
    fail row.refusal("the room's name has an invisible character, so type it again")
  }

  name
}

pub fn read_valves(edit sheet: Sheet, corridor: Corridor, scope: Scope) -> Plumbing {
  (valve_name, rooms, stuck) = (sheet.column("valve"), sheet.column("rooms"), sheet.column("stuck"))
  rows = sheet.read_rows()
  var valves = List<Valve>(), names = Set<Text>()
  for row in rows {
    name = row.text(valve_name)
    if not names.add(name) { fail row.refusal("valve {name} is listed twice") }
    tag = ranges.expand(corridor, row.text(rooms))
    is_stuck = row.yes_or_no(stuck)
    valves.push(Valve { name, rooms: tag.rooms, is_stuck, flags: tag.flags, refill: 0 })
  }

  if scope is :with_times and sheet.optional_column("refill") is some(refill) {
    for at, row in rows {
      if not row.is_blank(refill) {
        valves[at].refill = times.read_minutes(row, refill, least: 0)
      }
    }
  }

  Plumbing.new(valves)
}

pub fn read_repairs(edit sheet: Sheet, corridor: Corridor) -> List<Repair> {
  repairs_with_rows(edit sheet, corridor).map(((repair, _)) => repair)
}

pub fn read_timed_repairs(edit sheet: Sheet, corridor: Corridor) -> List<TimedRepair> {
  repairs = repairs_with_rows(edit sheet, corridor)
  minutes = sheet.column("minutes")
  repairs.map(((repair, row)) => TimedRepair {
    repair,
    minutes: times.read_minutes(row, minutes, least: 1),
  })
}

fn repairs_with_rows(edit sheet: Sheet, corridor: Corridor) -> List<(Repair, Row)> {
  (repair_name, rooms) = (sheet.column("repair"), sheet.column("rooms"))
  var repairs = List<(Repair, Row)>()
  for row in take sheet.read_rows() {
    name = row.text(repair_name)
    place = ranges.expand(corridor, row.text(rooms))
    repairs.push((Repair { name, rooms: place.rooms, flags: place.flags }, row))
  }

  repairs
}

pub fn read_shifts(edit sheet: Sheet) -> List<Span> {
  (date, hours) = (sheet.column("date"), sheet.column("hours"))
  sheet.read_rows().flat_map(row => {
    midnight = times.read_date(row, date).day_number() * minutes_per_day
    times.read_hours(row, hours)
      .map(span => Span { start: midnight + span.start, end: midnight + span.end })
  })
}
