// Decides which guests are told that their water will be off.
import ./corridor { Room, RoomId }
import ./plumbing { Plumbing }
import ./room_index { RoomIndex, is_rising }
import ./rounds { Round }
import ./spans { Span, are_apart, is_inside }
import ./timetable { Booking }

// `rounds` has the positions of the rounds that leave the room dry.
pub data Notice { room: RoomId, rounds: List<Int> }

spec fn is_dry(room: RoomId, round: Round, plumbing: Plumbing) -> Bool {
  0 <= round.valve < plumbing.valves.size and plumbing.valves[round.valve].rooms.has(room)
}

spec fn is_owed_notice(id: RoomId, rooms: [Room], work: [Round], plumbing: Plumbing) -> Bool {
  0 <= id < rooms.size
    and rooms[id].is_occupied
    and any round in work { is_dry(id, round, plumbing) }
}

pub fn for_rounds(rooms: [Room], plumbing: Plumbing, work: [Round]) -> List<Notice> {
  // Exactly the occupied rooms that lose water get a notice.
  claim every id: RoomId {
    (any notice in result { notice.room == id }) == is_owed_notice(id, rooms, work, plumbing)
  }

  // They're in corridor order, and no room gets two.
  claim every at in 1..result.size { result[at - 1].room < result[at].room }

  // No guest is surprised by a round, or warned of one that leaves the water on.
  claim every notice in result { lists_dry_rounds(notice, work, plumbing) }

  // A notice names each of its rounds once, in order.
  claim every notice in result { is_rising(notice.rounds) }

  dry_rounds = RoomIndex.of(work.map(round => plumbing.valves[round.valve].rooms))
  var notices = List<Notice>()
  for id, room in rooms {
    // The rooms so far have just the notices that they're owed, each with the right rounds.
    invariant every other: RoomId {
      (any notice in notices { notice.room == other })
        == (0 <= other < id and is_owed_notice(other, rooms, work, plumbing))
    }

    invariant every notice in notices { lists_dry_rounds(notice, work, plumbing) }

    notice = Notice { room: id, rounds: dry_rounds.having(id) }
    prove lists_dry_rounds(notice, work, plumbing)
    prove if not notice.rounds.is_empty() { notice.rounds.has(notice.rounds[0]) }
    if room.is_occupied and not notice.rounds.is_empty() { notices.push(notice) }
  }

  notices
}

spec fn lists_dry_rounds(notice: Notice, work: [Round], plumbing: Plumbing) -> Bool {
  every at: Int {
    notice.rounds.has(at) == (0 <= at < work.size and is_dry(notice.room, work[at], plumbing))
  }
}

pub data TimedNotice { room: RoomId, times: List<Span> }

pub fn for_bookings(rooms: [Room], plumbing: Plumbing, booked: [Booking]) -> List<TimedNotice> {
  // Exactly the occupied rooms that lose water get a notice, one each and in corridor order.
  claim every id: RoomId {
    (any notice in result { notice.room == id })
      == is_owed_notice(id, rooms, booked.map(booking => booking.round), plumbing)
  }

  claim every at in 1..result.size { result[at - 1].room < result[at].room }

  // A notice gives exactly the minutes when its room has no water, refills included.
  claim every notice in result {
    every minute: Int {
      is_inside(minute, notice.times) == is_off(notice.room, minute, booked, plumbing)
    }
  }

  claim every notice in result { are_apart(notice.times) }

  for_rounds(rooms, plumbing, booked.map(booking => booking.round))
    .map(notice => TimedNotice { room: notice.room, times: times_of(notice.rounds, booked) })
}

fn times_of(rounds: [Int], booked: [Booking]) -> List<Span> {
  claim are_apart(result)
  claim every minute: Int {
    is_inside(minute, result) == any at, booking in booked {
      rounds.has(at) and booking.span.start <= minute < booking.span.end + booking.refill
    }
  }

  spans.joined(rounds.map(at => booked[at].dry_span()))
}

spec fn is_off(room: RoomId, minute: Int, booked: [Booking], plumbing: Plumbing) -> Bool {
  any booking in booked {
    is_dry(room, booking.round, plumbing)
      and booking.span.start <= minute < booking.span.end + booking.refill
  }
}
