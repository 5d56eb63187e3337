// Gives a plan's rounds their times.
import ./corridor { Room, RoomId }
import ./diary
import ./plumbing { Plumbing }
import ./promises { Shutoff, is_promised }
import ./room_set { RoomSet }
import ./rounds { Repair, Round }
import ./spans { Span, is_inside }
import ./times { Hours, RefillMinutes, RepairMinutes }

pub data TimedRepair { repair: Repair, minutes: RepairMinutes }

// The plumber works during `span`, and the rooms stay dry for `refill` minutes after it.
pub data Booking { round: Round, span: Span, refill: RefillMinutes }

pub fn Booking.dry_span(self) -> Span { Span { start: @span.start, end: @span.end + @refill } }

// A round that fits nowhere. It only names rooms if it would have fitted but for promises.
pub data Miss { round: Round, minutes: Int, water_needed_in: List<RoomId> }

// Both lists are in the plan's order.
pub data Timetable { booked: List<Booking>, missed: List<Miss> }

pub fn for_rounds(
  rooms: [Room],
  plumbing: Plumbing,
  repairs: [TimedRepair],
  work: [Round],
  shifts: [Span],
) -> Timetable {
  require every round in work {
    0 <= round.valve < plumbing.valves.size and every id in round.repairs { 0 <= id < repairs.size }
  }

  // The rounds are the plan's, and none is forgotten.
  claim result.booked.size + result.missed.size == work.size
  claim every round in work { is_listed(round, result.booked, result.missed) }

  // Every round lies within the shifts, lasts as long as its repairs need, and overlaps no other.
  claim every booking in result.booked {
    every minute in booking.span.start..booking.span.end { is_inside(minute, shifts) }
  }

  claim every booking in result.booked {
    booking.span.end - booking.span.start == booking.round.repairs.sum(id => repairs[id].minutes)
  }

  claim never_overlap(result.booked)

  // Only the closed valve's own refill counts.
  claim every booking in result.booked {
    booking.refill == plumbing.valves[booking.round.valve].refill
  }

  // No occupied room is without water at a time when it was promised water.
  claim every booking in result.booked {
    every id, room in rooms {
      if room.is_occupied and plumbing.valves[booking.round.valve].rooms.has(id) {
        every minute in booking.span.start..booking.span.end + booking.refill {
          not is_promised(minute, room.promised)
        }
      }
    }
  }

  shutoffs = work.map(round => {
    valve = plumbing.valves[round.valve]
    minutes = round.repairs.sum(id => repairs[id].minutes)
    Shutoff(minutes, promises_in(rooms, valve.rooms), valve.refill)
  })

  outcomes = diary.book_all(shutoffs, shifts)
  var booked = List<Booking>(), missed = List<Miss>()
  for at, outcome in outcomes {
    invariant booked.size + missed.size == at

    // Each round so far is in one of the lists, and each booking has its own round's outcome.
    invariant every round in work[..at] { is_listed(round, booked, missed) }
    invariant every booking in booked {
      any id in 0..at {
        booking.round == work[id] and outcomes[id] == :booked(booking.span)
      }
    }

    (round, minutes) = (work[at], shutoffs[at].minutes)
    valve = plumbing.valves[round.valve]
    match outcome {
      :booked(span) => booked.push(Booking { round, span, refill: valve.refill })
      :no_time => missed.push(Miss { round, minutes, water_needed_in: [] })
      :water_needed => {
        missed.push(Miss { round, minutes, water_needed_in: promised_rooms(rooms, valve.rooms) })
      }
    }
  }

  Timetable { booked, missed }
}

// Returns the dry rooms that are occupied and have a promise.
fn promised_rooms(rooms: [Room], dry: RoomSet) -> List<RoomId> {
  dry.rooms().filter(id => rooms[id].is_occupied and not rooms[id].promised.is_empty())
}

fn promises_in(rooms: [Room], dry: RoomSet) -> List<Hours> {
  claim every id, room in rooms {
    if room.is_occupied and dry.has(id) {
      every hours in room.promised { result.has(hours) }
    }
  }

  promised_rooms(rooms, dry).flat_map(id => rooms[id].promised)
}

spec fn is_listed(round: Round, booked: [Booking], missed: [Miss]) -> Bool {
  (any booking in booked { booking.round == round }) or any miss in missed { miss.round == round }
}

spec fn never_overlap(booked: [Booking]) -> Bool {
  every at, booking in booked {
    every other in booked[..at] {
      other.span.end <= booking.span.start or booking.span.end <= other.span.start
    }
  }
}
