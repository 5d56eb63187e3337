// Finds which of many sets have a room, so that nothing has to look through all of them. A set is
// known by its position in the list that was indexed.
import ./corridor { RoomId }
import ./room_set { RoomSet }

type ByRoom = Map<RoomId, List<Int>>

pub type RoomIndex { pub readonly sets: List<RoomSet>, by_room: ByRoom }
  claim is_index_of(@by_room, @sets)

pub fn RoomIndex.of(take sets: List<RoomSet>) -> RoomIndex {
  claim result.sets == old sets

  var by_room = ByRoom()
  for position, set in sets {
    invariant is_index_of(by_room, sets[..position])

    spec before = by_room
    rooms = set.rooms()
    for at, room in rooms {
      invariant are_all_rising(by_room)
      invariant every place: RoomId {
        every other: Int {
          is_indexed(by_room, place, other)
            == (is_indexed(before, place, other) or (other == position and rooms[..at].has(place)))
        }
      }

      by_room.get_or_insert(room, []).push(position)
    }
  }

  RoomIndex { sets, by_room }
}

pub fn RoomIndex.having(self, room: RoomId) -> List<Int> {
  claim every at: Int {
    result.has(at) == (0 <= at < @sets.size and @sets[at].has(room))
  }

  claim is_rising(result)

  @by_room.get(room) else []
}

pub fn RoomIndex.having_any(self, wanted: RoomSet) -> Set<Int> {
  claim every at: Int {
    result.has(at) == (0 <= at < @sets.size and wanted.meets(@sets[at]))
  }

  rooms = wanted.rooms()
  var found = Set<Int>()
  for at, room in rooms {
    invariant every position: Int {
      found.has(position) == any done in rooms[..at] { is_indexed(@by_room, done, position) }
    }

    if @by_room.get(room) is some(positions) { found.extend(positions) }
  }

  found
}

// In order, with no repeats.
pub spec fn is_rising(positions: [Int]) -> Bool {
  every later in 0..positions.size {
    every earlier in 0..later { positions[earlier] < positions[later] }
  }
}

spec fn is_indexed(by_room: ByRoom, room: RoomId, at: Int) -> Bool {
  by_room.get(room) is some(positions) and positions.has(at)
}

spec fn are_all_rising(by_room: ByRoom) -> Bool {
  every _, positions in by_room { is_rising(positions) }
}

spec fn is_index_of(by_room: ByRoom, sets: [RoomSet]) -> Bool {
  are_all_rising(by_room) and every room: RoomId {
    every at: Int {
      is_indexed(by_room, room, at) == (0 <= at < sets.size and sets[at].has(room))
    }
  }
}
