// Sets of rooms, as runs of neighbors. A tag may cover thousands of rooms, but in only a few runs,
// so this is the quick way to compare two tags.
import ./corridor { RoomId }
import ./spans { Span, are_apart, is_during }

pub type Runs { pub readonly spans: List<Span> }
  claim are_apart(@spans)

pub spec fn Runs.has(self, room: RoomId) -> Bool { is_during(room, @spans) }

pub spec fn Runs.holds_just(self, rooms: Set<RoomId>) -> Bool {
  every room: RoomId { @has(room) == rooms.has(room) }
}

pub spec fn Runs.meets(self, other: Runs) -> Bool {
  any room: RoomId { @has(room) and other.has(room) }
}

pub fn Runs.of(rooms: Set<RoomId>) -> Runs {
  claim result.holds_just(rooms)

  Runs { spans: spans.joined(rooms.keys().map(room => Span { start: room, end: room + 1 })) }
}

pub fn Runs.rooms(self) -> List<RoomId> {
  claim every room: RoomId { result.has(room) == @has(room) }

  @spans.flat_map(run => List.filled_by(run.end - run.start, at => run.start + at))
}

// Keeps just the first room of each run.
pub fn Runs.starts(self) -> Runs {
  Runs { spans: @spans.map(run => Span { start: run.start, end: run.start + 1 }) }
}

pub fn Runs.has_all(self, other: Runs) -> Bool {
  claim result == every room: RoomId {
    if other.has(room) { @has(room) }
  }

  other.spans.all(run => spans.first_outside(@spans, run.start) >= run.end)
}

pub fn Runs.intersection(self, other: Runs) -> Runs {
  (few, many) = if @spans.size <= other.spans.size {
    (@spans[..], other.spans[..])
  } else {
    (other.spans[..], @spans[..])
  }

  var shared = List<Span>()
  for run in few {
    for met in many[many.partition_point(each => each.end <= run.start)..] {
      if met.start >= run.end { break }
      shared.push(Span { start: max(run.start, met.start), end: min(run.end, met.end) })
    }
  }

  Runs { spans: spans.joined(shared) }
}
