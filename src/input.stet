// Reads the hotel's four files.
import unicode
import ./corridor { Corridor, Room, separators }
import ./plumbing { Plumbing, Valve }
import ./ranges
import ./rounds { Repair }
import ./sheet
import ./spans { Span }
import ./times { Hours, minutes_per_day }
import ./timetable { RefillMinutes, RepairMinutes }
import ./version_order { Order, answers_follow }

pub const room_columns: [Str; 2] = ["room", "occupied"]

pub fn read_rooms(csv: Str) -> Corridor {
  claim if succeeds {
    every order: Order {
      if answers_follow(order) { result.is_sorted_by(order) }
    }
  }

  var listed = List<Room>(), names = Set<Text>()
  for row in sheet.rows(csv, room_columns) {
    invariant every room in listed { names.has(room.name) }

    name = row.text("room")
    if name.find_in(separators) is not none {
      fail row.refusal("a room's name can't have a comma or a semicolon")
    }

    if name.chars.any(char => unicode.is_default_ignorable(char)) {
      fail row.refusal("the room's name has an invisible character, so type it again")
    }

    if not names.add(name) { fail row.refusal("room {name} is listed twice") }
    listed.push(Room { name, is_occupied: row.yes_or_no("occupied") })
  }

  Corridor.new(listed)
}

pub const promise_column = "needs water"

// Returns each room's promises, in corridor order. The corridor was read from the same text.
pub fn read_promises(csv: Str, corridor: Corridor) -> List<List<Hours>> {
  var by_room = List.filled(corridor.rooms.size, List<Hours>())
  for row in sheet.rows(csv, ["room"], optional: [promise_column]) {
    if row.is_blank(promise_column) { continue }
    room = corridor.find(row.text("room")) else panic("the corridor has each row's room")
    by_room[room] = times.read_hours(row, promise_column)
  }

  by_room
}

pub const valve_columns: [Str; 3] = ["valve", "rooms", "stuck"]

pub fn read_valves(csv: Str, corridor: Corridor) -> Plumbing {
  var valves = List<Valve>(), names = Set<Text>()
  for row in sheet.rows(csv, valve_columns) {
    name = row.text("valve")
    if not names.add(name) { fail row.refusal("valve {name} is listed twice") }
    tag = ranges.expand(corridor, row.text("rooms"))
    valves.push(Valve {
      name,
      rooms: tag.rooms,
      is_stuck: row.yes_or_no("stuck"),
      flags: tag.flags,
    })
  }

  Plumbing.new(valves)
}

pub const refill_column = "refill"

pub fn read_refills(csv: Str) -> List<RefillMinutes> {
  sheet.rows(csv, [], optional: [refill_column]).map(row => {
    if row.is_blank(refill_column) { return 0 }
    written = row.text(refill_column)
    parse_refill(written) else fail row.refusal(
      "the refill cell must be a whole number from 0 to 1440, but it's {written}"
    )
  })
}

fn parse_refill(text: Str) -> RefillMinutes? { RefillMinutes.of(try text.parse_digits(10)) }

pub fn read_repairs(csv: Str, corridor: Corridor) -> List<Repair> {
  sheet.rows(csv, ["repair", "rooms"]).map(row => {
    name = row.text("repair")
    place = ranges.expand(corridor, row.text("rooms"))
    Repair { name, rooms: place.rooms, flags: place.flags }
  })
}

pub fn read_minutes(csv: Str) -> List<RepairMinutes> {
  sheet.rows(csv, ["minutes"]).map(row => {
    written = row.text("minutes")
    parse_minutes(written) else fail row.refusal(
      "the minutes cell must be a whole number from 1 to 1440, but it's {written}"
    )
  })
}

fn parse_minutes(text: Str) -> RepairMinutes? { RepairMinutes.of(try text.parse_digits(10)) }

pub fn read_shifts(csv: Str) -> List<Span> {
  sheet.rows(csv, ["date", "hours"]).flat_map(row => {
    midnight = times.read_date(row).day_number() * minutes_per_day
    times.read_hours(row, "hours")
      .map(hours => Span { start: midnight + hours.start, end: midnight + hours.end })
  })
}
