import ./plumbing { Valve }

// The plumber works from minute 0 to 100. Room 1 is vacant, and room 3 has no promise.
fn one_round(dry: [RoomId], minutes: [RepairMinutes], refill: RefillMinutes = 0) -> Timetable {
  promised: List<List<Hours>> = [
    [Span { start: 0, end: 20 }],
    [Span { start: 0, end: 90 }],
    [Span { start: 600, end: 700 }],
    [],
  ]
  rooms =
    List.filled_by(4, id => Room { name: "{id}", is_occupied: id != 1, promised: promised[id] })
  valve = Valve { name: "v", rooms: RoomSet.of(dry), is_stuck: false, flags: [], refill }
  repair = Repair { name: "r", rooms: valve.rooms, flags: [] }
  repairs = minutes.map(length => TimedRepair { repair, minutes: length })
  round = Round { valve: 0, repairs: List.filled_by(minutes.size, id => id) }
  for_rounds(rooms, Plumbing([valve]), repairs, [round], [Span { start: 0, end: 100 }])
}

test "a round lasts for all of its repairs, and waits only for the guests that it leaves dry" {
  expect one_round([0, 1], [30, 50]).booked[0].span == Span { start: 20, end: 100 }
  expect one_round([1, 3], [30, 50]).booked[0].span == Span { start: 0, end: 80 }
}

test "a round that only promises keep out names all of its guests who have one" {
  expect one_round([0, 1, 2, 3], [81]).missed[0].water_needed_in == [0, 2]
  expect one_round([0, 1, 2, 3], [101]).missed[0].water_needed_in.is_empty()
}

test "a round whose refill would break a promise is missed, with just its repairs' minutes" {
  expect one_round([2], [30], refill: 570).booked[0].span == Span { start: 0, end: 30 }
  miss = one_round([2], [30], refill: 571).missed[0]
  expect miss.minutes == 30 and miss.water_needed_in == [2]
}
