import ./fixtures { hours, plumbing_of, rooms_1_to_9 }
import ./sheet { BadLine }
import ./times { Hours }

fn corridor_in(csv: Str) -> Corridor {
  var sheet = Sheet.open(csv)
  read_rooms(edit sheet, :with_times)
}

fn promises_in(csv: Str) -> List<List<Hours>> { corridor_in(csv).rooms.map(room => room.promised) }

fn refills_in(csv: Str) -> List<Int> {
  plumbing_of(csv, rooms_1_to_9()).valves.map(valve => valve.refill)
}

fn minutes_in(csv: Str) -> List<Int> {
  var sheet = Sheet.open(csv)
  read_timed_repairs(edit sheet, rooms_1_to_9()).map(repair => repair.minutes)
}

test "rooms are put in corridor order, each with its own occupancy" {
  corridor = corridor_in("room,occupied\n1001,no\n201,yes\n3B,no\n3A,yes\n")
  expect corridor.rooms.map(room => "{room.name} {room.is_occupied}")
    == ["3A true", "3B false", "201 true", "1001 false"]
  expect corridor.find("201") == 2 and corridor.find("0201") is none
}

test "a room that's listed twice, or that no tag could name, is refused" {
  expect corridor_in("room,occupied\n1,no\n1,yes\n") fails BadLine {
    line: 3,
    problem: "room 1 is listed twice",
  }

  expect corridor_in("room,occupied\n1;2,no\n") fails BadLine { line: 2, .. }
}

test "a room's name can't hide a character that would move it out of its range" {
  unseen = each("\u{200b}", "\u{feff}", "\u{ad}", "\u{2060}")
  name = each("{unseen}202", "2{unseen}02", "202{unseen}")
  expect corridor_in("room,occupied\n201,yes\n{name},yes\n203,yes\n") fails BadLine {
    line: 3,
    problem: "the room's name has an invisible character, so type it again",
  }
}

test "each room keeps its own promises, in whatever order the rooms are listed" {
  expect promises_in(
    "room,occupied,Needs Water\n10,y,21:00-03:00;8:00-9:00\n11,y,\n9,n,01:00-02:00\n"
  ) == [[hours(1, 2)], [hours(21, 27), hours(8, 9)], []]
  expect promises_in("room,occupied\n1,y\n") == [[]]
}

test "a vacant room's spans have to be valid too" {
  expect promises_in(
    "room,occupied,needs water\n1,y,\n2,n,{each("mornings", ";")}\n"
  ) fails BadLine { line: 3, .. }
}

test "a valve that's listed twice is refused" {
  expect plumbing_of("valve,rooms,stuck\na,1,no\na,2,no\n", rooms_1_to_9()) fails BadLine {
    line: 3,
    problem: "valve a is listed twice",
  }
}

test "a repair takes a whole number of minutes, from 1 to 1440" {
  expect minutes_in("repair,rooms,minutes\na,1,1\n\nb,1, 1440\nc,1,030\n") == [1, 1440, 30]
  bad = each("0", "1441", "-5", "+30", "30.0", "an hour", "99999999999999999999", "")
  expect minutes_in("repair,rooms,minutes\na,1,{bad}\n") fails BadLine { line: 2, .. }
}

test "a refill takes a whole number of minutes, from 0 to 1440, and 0 if none is given" {
  expect refills_in("valve,rooms,stuck,Refill\na,1,n,0\n\nb,1,n, 1440\nc,1,n,\nd,1,n,020\n")
    == [0, 1440, 0, 20]
  expect refills_in("valve,rooms,stuck\na,1,n\nb,1,n\n") == [0, 0]
  bad = each("1441", "-5", "-0", "+20", "20.0", "2 0", "1_0", "slow", "99999999999999999999")
  expect refills_in("valve,rooms,stuck,refill\na,1,n,{bad}\n") fails BadLine { line: 2, .. }
}
