// Finds the sets of rooms that overlap without nesting, as the tags 101-103 and 103-104 do.
import ./corridor { RoomId }
import ./room_index { RoomIndex, is_rising }
import ./room_set { RoomSet, large_part_is_whole, meet_at_a_start }

pub spec fn overlap_without_nesting(a: RoomSet, b: RoomSet) -> Bool {
  a.meets(b) and not a.covers(b) and not b.covers(a)
}

// `listed` has the positions of exactly the sets that overlap `own` without nesting, and none
// twice.
pub spec fn lists_overlaps(listed: [Int], own: RoomSet, sets: [RoomSet]) -> Bool {
  is_rising(listed) and every at: Int {
    listed.has(at) == (0 <= at < sets.size and overlap_without_nesting(own, sets[at]))
  }
}

// Returns, for each of the index's sets, those that it overlaps without nesting.
pub fn find_overlaps(index: RoomIndex) -> List<List<Int>> {
  claim result.size == index.sets.size
  claim every at, own in index.sets { lists_overlaps(result[at], own, index.sets) }

  search = Search { by_room: index, by_start: RoomIndex.of(index.sets.map(set => set.starts())) }
  index.sets.map(own => search.overlapping(own))
}

type Search { by_room: read RoomIndex, by_start: RoomIndex }
  claim @by_start.sets == @by_room.sets.map(set => set.starts())

fn Search.overlapping(self, own: RoomSet) -> List<Int> {
  claim lists_overlaps(result, own, @by_room.sets)

  @touching(own).keys().filter(at => not are_nested(own, @by_room.sets[at])).sorted()
}

// Returns the sets that share a room with `own`. If two do, one of them has the start of a run of
// the other. Looking only there meets each set about once, and not once for each shared room.
fn Search.touching(self, own: RoomSet) -> Set<Int> {
  claim every at: Int {
    result.has(at) == (0 <= at < @by_room.sets.size and own.meets(@by_room.sets[at]))
  } by {
    if 0 <= at < @by_room.sets.size { meet_at_a_start(own, @by_room.sets[at]) }
  }

  @by_room.having_any(own.starts()).union(@by_start.having_any(own))
}

fn are_nested(a: RoomSet, b: RoomSet) -> Bool {
  claim result == (a.covers(b) or b.covers(a))

  a.has_all(b) or b.has_all(a)
}

pub proof fn smaller_is_inside(small: RoomSet, large: RoomSet, shared: RoomId) {
  require small.has(shared), large.has(shared), small.size <= large.size
  require not overlap_without_nesting(small, large)
  claim large.covers(small)

  if small.covers(large) { large_part_is_whole(small, large) }
}
