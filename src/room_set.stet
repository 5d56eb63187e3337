// Sets of rooms, as runs of neighbors. A tag may cover thousands of rooms, but in only a few runs,
// so this is the quick way to compare two tags.
import ./corridor { RoomId }
import ./spans { Span, are_apart, is_inside }

pub type RoomSet { pub readonly runs: List<Span> }
  claim are_apart(@runs)

pub spec fn RoomSet.has(self, room: RoomId) -> Bool { is_inside(room, @runs) }

pub spec fn RoomSet.holds_just(self, rooms: Set<RoomId>) -> Bool {
  every room: RoomId { @has(room) == rooms.has(room) }
}

pub spec fn RoomSet.meets(self, other: RoomSet) -> Bool {
  any room: RoomId { @has(room) and other.has(room) }
}

pub spec fn RoomSet.covers(self, inner: RoomSet) -> Bool {
  every room: RoomId {
    if inner.has(room) { @has(room) }
  }
}

pub fn RoomSet.of(rooms: Set<RoomId>) -> RoomSet {
  claim result.holds_just(rooms)

  RoomSet { runs: spans.joined(rooms.keys().map(room => Span { start: room, end: room + 1 })) }
}

pub fn RoomSet.rooms(self) -> List<RoomId> {
  claim every room: RoomId { result.has(room) == @has(room) }
  claim result.all_distinct(room => room)

  var found = List<RoomId>()
  for at, run in @runs {
    for next in run.start..run.end {
      invariant every room: RoomId {
        found.has(room) == (is_inside(room, @runs[..at]) or run.start <= room < next)
      }

      found.push(next)
    }
  }

  found
}

// Keeps just the first room of each run.
pub fn RoomSet.starts(self) -> RoomSet {
  claim every room: RoomId {
    result.has(room) == any run in @runs { run.start == room }
  }

  RoomSet { runs: @runs.map(run => Span { start: run.start, end: run.start + 1 }) }
}

// If two share a room, one of them has the start of a run of the other.
pub proof fn meet_at_a_start(a: RoomSet, b: RoomSet) {
  claim a.meets(b) == (a.starts().meets(b) or a.meets(b.starts()))

  prove every one in a.runs {
    every other in b.runs {
      if one.start < other.end and other.start < one.end {
        a.starts().meets(b) or a.meets(b.starts())
      }
    }
  } by {
    prove a.starts().has(one.start) and b.starts().has(other.start)
  }
}

pub fn RoomSet.has_all(self, other: RoomSet) -> Bool {
  claim result == @covers(other)

  other.runs.all(run => spans.first_outside(@runs, run.start) >= run.end)
}

pub fn RoomSet.intersection(self, other: RoomSet) -> RoomSet {
  (few, many) = if @runs.size <= other.runs.size {
    (@runs[..], other.runs[..])
  } else {
    (other.runs[..], @runs[..])
  }

  var shared = List<Span>()
  for run in few {
    for met in many[many.partition_point(each => each.end <= run.start)..] {
      if met.start >= run.end { break }
      shared.push(Span { start: max(run.start, met.start), end: min(run.end, met.end) })
    }
  }

  RoomSet { runs: spans.joined(shared) }
}
