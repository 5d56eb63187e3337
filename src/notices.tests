import ./plumbing { Valve }
import ./room_set { RoomSet }

// Rooms 0 to 4 are occupied, apart from room 1.
fn hotel() -> (List<Room>, Plumbing) {
  rooms = List.filled_by(5, id => Room { name: "{id}", is_occupied: id != 1, promised: [] })
  tags: List<List<Int>> = [[3, 2, 1, 0], [2], [1]]
  plumbing = Plumbing.new(tags.map(tag => Valve {
    name: "v",
    rooms: RoomSet.of(tag),
    is_stuck: false,
    flags: [],
    refill: 0,
  }))

  (rooms, plumbing)
}

fn notices_when_closed(valves: [Int]) -> List<Notice> {
  (rooms, plumbing) = hotel()
  for_rounds(rooms, plumbing, valves.map(valve => Round { valve, repairs: [0] }))
}

test "a room that loses water twice gets one notice, which names both rounds" {
  expect notices_when_closed([0, 1]) == [
    Notice { room: 0, rounds: [0] },
    Notice { room: 2, rounds: [0, 1] },
    Notice { room: 3, rounds: [0] },
  ]
}

test "a vacant room, or one that keeps its water, gets no notice" {
  expect notices_when_closed([2, 1]) == [Notice { room: 2, rounds: [1] }]
  expect notices_when_closed([2]).is_empty() and notices_when_closed([]).is_empty()
}

test "a notice's times are in time order, and those that touch are joined" {
  (rooms, plumbing) = hotel()
  booked = [(0, 40), (1, 30), (2, 20), (1, 10)].map(((valve, start)) => Booking {
    round: Round { valve, repairs: [0] },
    span: Span { start, end: start + 10 },
    refill: 0,
  })

  expect for_bookings(rooms, plumbing, booked) == [
    TimedNotice { room: 0, times: [Span { start: 40, end: 50 }] },
    TimedNotice { room: 2, times: [Span { start: 10, end: 20 }, Span { start: 30, end: 50 }] },
    TimedNotice { room: 3, times: [Span { start: 40, end: 50 }] },
  ]
}
