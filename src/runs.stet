// Sets of rooms, as runs of neighbors. A tag may cover thousands of rooms, but in only a few runs,
// so this is the quick way to compare two tags.
import ./corridor { RoomId }
import ./spans { Span, are_apart, is_during }

pub type Runs { pub readonly spans: List<Span> }
  claim are_apart(@spans)

pub spec fn Runs.has(self, room: RoomId) -> Bool { is_during(room, @spans) }

pub spec fn Runs.holds_just(self, rooms: Set<RoomId>) -> Bool {
  every room: RoomId { @has(room) == rooms.has(room) }
}

pub spec fn Runs.meets(self, other: Runs) -> Bool {
  any room: RoomId { @has(room) and other.has(room) }
}

pub spec fn Runs.covers(self, inner: Runs) -> Bool {
  every room: RoomId {
    if inner.has(room) { @has(room) }
  }
}

pub fn Runs.of(rooms: Set<RoomId>) -> Runs {
  claim result.holds_just(rooms)

  Runs { spans: spans.joined(rooms.keys().map(room => Span { start: room, end: room + 1 })) }
}

pub fn Runs.rooms(self) -> List<RoomId> {
  claim every room: RoomId { result.has(room) == @has(room) }
  claim result.all_distinct(room => room)

  var found = List<RoomId>()
  for at, run in @spans {
    for next in run.start..run.end {
      invariant every room: RoomId {
        found.has(room) == (is_during(room, @spans[..at]) or run.start <= room < next)
      }

      found.push(next)
    }
  }

  found
}

// Keeps just the first room of each run.
pub fn Runs.starts(self) -> Runs {
  claim every room: RoomId {
    result.has(room) == any run in @spans { run.start == room }
  }

  Runs { spans: @spans.map(run => Span { start: run.start, end: run.start + 1 }) }
}

// If two share a room, one of them has the start of a run of the other.
pub proof fn meet_at_a_start(a: Runs, b: Runs) {
  claim a.meets(b) == (a.starts().meets(b) or a.meets(b.starts()))

  prove every one in a.spans {
    every other in b.spans {
      if one.start < other.end and other.start < one.end {
        a.starts().meets(b) or a.meets(b.starts())
      }
    }
  } by {
    prove a.starts().has(one.start) and b.starts().has(other.start)
  }
}

pub fn Runs.has_all(self, other: Runs) -> Bool {
  claim result == @covers(other)

  other.spans.all(run => spans.first_outside(@spans, run.start) >= run.end)
}

pub fn Runs.intersection(self, other: Runs) -> Runs {
  (few, many) = if @spans.size <= other.spans.size {
    (@spans[..], other.spans[..])
  } else {
    (other.spans[..], @spans[..])
  }

  var shared = List<Span>()
  for run in few {
    for met in many[many.partition_point(each => each.end <= run.start)..] {
      if met.start >= run.end { break }
      shared.push(Span { start: max(run.start, met.start), end: min(run.end, met.end) })
    }
  }

  Runs { spans: spans.joined(shared) }
}
