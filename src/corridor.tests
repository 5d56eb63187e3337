import ./sheet { BadLine }

test "rooms are put in corridor order, each with its own occupancy" {
  corridor = Corridor.read("room,occupied\n1001,no\n201,yes\n3B,no\n3A,yes\n")
  expect corridor.rooms.map(room => "{room.name} {room.is_occupied}")
    == ["3A true", "3B false", "201 true", "1001 false"]
  expect corridor.find("201") == 2 and corridor.find("0201") is none
}

test "a room that's listed twice, or that no tag could name, is refused" {
  expect Corridor.read("room,occupied\n1,no\n1,yes\n") fails BadLine {
    line: 3,
    problem: "room 1 is listed twice",
  }

  expect Corridor.read("room,occupied\n1;2,no\n") fails BadLine { line: 2, .. }
}
