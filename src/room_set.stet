// Sets of rooms, as runs of neighbors. A tag may cover thousands of rooms, but in only a few runs,
// so this is small to keep and quick to compare.
import ./corridor { RoomId }
import ./spans { Span, are_apart, is_inside }

pub type RoomSet { pub readonly runs: List<Span>, pub readonly size: Int }
  claim are_apart(@runs)
  claim @size == @runs.sum(run => run.end - run.start)

pub spec fn RoomSet.has(self, room: RoomId) -> Bool { is_inside(room, @runs) }

pub spec fn RoomSet.meets(self, other: RoomSet) -> Bool {
  any room: RoomId { @has(room) and other.has(room) }
}

pub spec fn RoomSet.covers(self, inner: RoomSet) -> Bool {
  every room: RoomId {
    if inner.has(room) { @has(room) }
  }
}

fn RoomSet.from_spans(stretches: [Span]) -> RoomSet {
  claim every room: RoomId { result.has(room) == is_inside(room, stretches) }

  runs = spans.joined(stretches)
  RoomSet { runs, size: runs.sum(run => run.end - run.start) }
}

pub fn RoomSet.of(rooms: [RoomId]) -> RoomSet {
  claim every room: RoomId { result.has(room) == rooms.has(room) }

  RoomSet.from_spans(rooms.map(room => Span { start: room, end: room + 1 }))
}

pub fn RoomSet.union_of(sets: [RoomSet]) -> RoomSet {
  claim every room: RoomId {
    result.has(room) == any set in sets { set.has(room) }
  }

  RoomSet.from_spans(sets.flat_map(set => set.runs))
}

pub fn RoomSet.is_empty(self) -> Bool {
  claim result == (@size == 0) and result == every room: RoomId { not @has(room) }

  @first() is none
}

// Returns the room that comes first in corridor order.
pub fn RoomSet.first(self) -> RoomId? {
  claim (result is none) == (@size == 0)
  claim if result is some(first) { @has(first) }
  claim every room: RoomId {
    if @has(room) { result is some(first) and first <= room }
  }

  @runs.first()?.start
}

pub fn RoomSet.rooms(self) -> List<RoomId> {
  claim every room: RoomId { result.has(room) == @has(room) }
  claim result.all_distinct(room => room) and result.size == @size

  var found = List<RoomId>()
  for at, run in @runs {
    invariant found.size == @runs[..at].sum(each => each.end - each.start)

    for next in run.start..run.end {
      invariant every room: RoomId {
        found.has(room) == (is_inside(room, @runs[..at]) or run.start <= room < next)
      }

      found.push(next)
    }
  }

  found
}

// Keeps just the first room of each run.
pub fn RoomSet.starts(self) -> RoomSet {
  claim every room: RoomId {
    result.has(room) == any run in @runs { run.start == room }
  }

  RoomSet {
    runs: @runs.map(run => Span { start: run.start, end: run.start + 1 }),
    size: @runs.size,
  }
}

pub fn RoomSet.has_all(self, other: RoomSet) -> Bool {
  claim result == @covers(other)

  other.runs.all(run => spans.first_outside(@runs, run.start) >= run.end)
}

pub fn RoomSet.intersection(self, other: RoomSet) -> RoomSet {
  (few, many) = if @runs.size <= other.runs.size {
    (@runs[..], other.runs[..])
  } else {
    (other.runs[..], @runs[..])
  }

  var shared = List<Span>()
  for run in few {
    for met in many[many.partition_point(each => each.end <= run.start)..] {
      if met.start >= run.end { break }
      shared.push(Span { start: max(run.start, met.start), end: min(run.end, met.end) })
    }
  }

  RoomSet.from_spans(shared)
}

// The rest is for proofs.

// If two share a room, one of them has the start of a run of the other.
pub proof fn meet_at_a_start(a: RoomSet, b: RoomSet) {
  claim a.meets(b) == (a.starts().meets(b) or a.meets(b.starts()))

  prove every one in a.runs {
    every other in b.runs {
      if one.start < other.end and other.start < one.end {
        a.starts().meets(b) or a.meets(b.starts())
      }
    }
  } by {
    prove a.starts().has(one.start) and b.starts().has(other.start)
  }
}

// A set has no part that's as large as itself, apart from the whole.
pub proof fn large_part_is_whole(whole: RoomSet, part: RoomSet) {
  require whole.covers(part), whole.size <= part.size
  claim part.covers(whole)

  pigeonhole(rooms_in(part.runs), room => room, rooms_in(whole.runs))
}

spec fn rooms_in(runs: [Span]) -> [RoomId] {
  claim every room: RoomId { result.has(room) == is_inside(room, runs) }
  claim result.size == runs.sum(run => run.end - run.start)
  claim if are_apart(runs) { result.all_distinct(room => room) }

  last = runs.last() else return []
  newest = range_list(last.start, last.end)
  prove every room in last.start..last.end { newest.has(room) } by {
    prove newest[room - last.start] == room
  }

  rooms_in(runs[..runs.size - 1]) + newest
}
