import ./sheet { BadLine }

test "rooms are put in corridor order, each with its own occupancy" {
  corridor = Corridor.read("room,occupied\n1001,no\n201,yes\n3B,no\n3A,yes\n")
  expect corridor.rooms.map(room => "{room.name} {room.is_occupied}")
    == ["3A true", "3B false", "201 true", "1001 false"]
  expect corridor.find("201") == 2 and corridor.find("0201") is none
}

test "a room that's listed twice, or that no tag could name, is refused" {
  expect Corridor.read("room,occupied\n1,no\n1,yes\n") fails BadLine {
    line: 3,
    problem: "room 1 is listed twice",
  }

  expect Corridor.read("room,occupied\n1;2,no\n") fails BadLine { line: 2, .. }
}

test "a room's name can't hide a character that would move it out of its range" {
  unseen = each("\u{200b}", "\u{feff}", "\u{ad}", "\u{2060}")
  name = each("{unseen}202", "2{unseen}02", "202{unseen}")
  expect Corridor.read("room,occupied\n201,yes\n{name},yes\n203,yes\n") fails BadLine {
    line: 3,
    problem: "the room's name has an invisible character, so type it again",
  }
}
