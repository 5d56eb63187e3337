import ./fixtures { corridor_of, plumbing_of, rooms_1_to_9 }

fn plumbing(rows: [Str]) -> Plumbing {
  plumbing_of("valve,rooms,stuck\n" + rows.join("\n"), rooms_1_to_9())
}

fn Plumbing.trusted_names(self) -> List<Text> {
  List.filled_by(@valves.size, id => id).filter(id => @is_trusted(id)).map(id => @valves[id].name)
}

test "nested, equal and separate ranges are trusted" {
  expect plumbing(["a,1-9,no", "b,1-4,yes", "c,1-4,no", "d,5-9,no"]).trusted_names()
    == ["a", "b", "c", "d"]
  expect plumbing(["odd,1;3;5,no", "even,2;4,no"]).trusted_names() == ["odd", "even"]
}

test "both sides of an overlap are distrusted, even if one is stuck" {
  found = plumbing(["main,1-9,no", "a,1-5,no", "b,5-8,yes", "inner,2-3,no", "riser,1;8,no"])
  expect found.overlaps == [[], [2, 4], [1, 4], [], [1, 2]]
  expect found.trusted_names() == ["main", "inner"]
}

test "an overlap is found even if it's only in the middle of a range" {
  expect plumbing(["wing,1-5,no", "riser,3;8,no"]).overlaps == [[1], [0]]
  expect plumbing(["a,1-3;7,no", "b,2;6-8,no"]).overlaps == [[1], [0]]
}

test "a tag that's backwards or has a missing end is distrusted" {
  expect plumbing(["a,0-4,no", "b,9-5,no", "c,5-99,no", "d,1;12,no", "e,1-4,no"]).trusted_names()
    == ["e"]
}

test "padding and dashes leave a tag in doubt only if they could change its rooms" {
  corridor = corridor_of(["01", "2", "03", "4", "5", "4-5"])
  tags = "valve,rooms,stuck\nuneven,01-5,no\nmisplaced,2-4,no\nambiguous,2;4-5,no\n"
  found = plumbing_of(tags, corridor)
  expect found.overlaps.all(ids => ids.is_empty()) and found.trusted_names() == ["uneven"]
}

fn Plumbing.name(self, id: ValveId?) -> Text {
  if id is some(found) { @valves[found].name } else { "-" }
}

fn Plumbing.choice(self, rooms: [Int]) -> Text {
  @name(@valve_for(RoomSet.of(rooms.map(room => room - 1))))
}

test "a repair gets the smallest valve that covers all of it" {
  found = plumbing(["main,1-8,no", "bath,2,no", "wing,1-4,no"])
  expect found.choice([2]) == "bath" and found.choice([2, 3]) == "wing"
  expect found.choice([4, 5]) == "main"
  expect found.choice([9]) == "-" and found.choice([8, 9]) == "-"
}

test "stuck and untrusted valves are skipped" {
  found =
    plumbing(["main,1-9,no", "wing,1-3,yes", "bath,2,yes", "a,4-6,no", "b,6-8,no", "c,9;99,no"])
  expect found.choice([each(1..=9)]) == "main"
  expect plumbing(["main,1-9,yes"]).choice([1]) == "-"
}

test "of equal valves, one with a clean tag is preferred, and then the first listed" {
  corridor = corridor_of(["01", "2", "3"])
  tags = "valve,rooms,stuck\na,01-3,no\nb,01;2-3,no\nc,01;2-3,no\nbath,3,no\n"
  found = plumbing_of(tags, corridor)
  expect found.is_trusted(0) and found.choice([2]) == "b" and found.name(found.feeder(3)) == "b"
}

test "a valve is fed by the smallest trusted one around it, even if that's stuck" {
  found = plumbing([
    "bath,2,no", "wing,1-4,yes", "main,1-9,no", "twin,1-4,no", "a,5-7,no", "b,7-9,no", "tap,5,no",
  ])
  expect [0, 1, 2, 3, 6].map(id => found.name(found.feeder(id)))
    == ["wing", "main", "-", "main", "main"]
}
