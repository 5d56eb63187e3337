// Works out which valves can be trusted, which feed which, and which to close for a repair.
import ./corridor { Corridor, RoomId }
import ./ranges { Flag }
import ./sheet

// A valve's position in its file.
pub type ValveId = Int

pub data Valve { name: Text, rooms: Set<RoomId>, is_stuck: Bool, flags: List<Flag> }

pub type Plumbing {
  pub readonly valves: List<Valve>,
  // For each valve, those that it overlaps without nesting.
  pub readonly overlaps: List<List<ValveId>>,
  // The valves whose tags cover each room, so that nothing has to compare every pair of valves.
  by_room: Map<RoomId, Set<ValveId>>,
}
  claim @overlaps.size == @valves.size
  claim is_index_of(@by_room, @valves)
  // Exactly the pairs that overlap without nesting are recorded.
  claim every id, valve in @valves { lists_overlaps(@overlaps[id], valve, @valves) }

pub spec fn covers(outer: Set<RoomId>, inner: Set<RoomId>) -> Bool {
  every room in inner { outer.has(room) }
}

pub spec fn overlap_without_nesting(a: Valve, b: Valve) -> Bool {
  (any room in a.rooms { b.rooms.has(room) })
    and not covers(a.rooms, b.rooms)
    and not covers(b.rooms, a.rooms)
}

spec fn lists_overlaps(listed: [ValveId], valve: Valve, valves: [Valve]) -> Bool {
  every id: ValveId {
    listed.has(id) == (0 <= id < valves.size and overlap_without_nesting(valve, valves[id]))
  }
}

spec fn is_indexed(by_room: Map<RoomId, Set<ValveId>>, room: RoomId, id: ValveId) -> Bool {
  by_room.get(room) is some(ids) and ids.has(id)
}

spec fn is_index_of(by_room: Map<RoomId, Set<ValveId>>, valves: [Valve]) -> Bool {
  every room: RoomId {
    every id: ValveId {
      is_indexed(by_room, room, id) == (0 <= id < valves.size and valves[id].rooms.has(room))
    }
  }
}

pub fn Plumbing.read(csv: Str, corridor: Corridor) -> Plumbing {
  var valves = List<Valve>(), names = Set<Text>()
  for row in sheet.rows(csv, ["valve", "rooms", "stuck"]) {
    name = row.text("valve")
    if not names.add(name) { fail row.refusal("valve {name} is listed twice") }
    tag = ranges.expand(corridor, row.text("rooms"))
    valves.push(Valve {
      name,
      rooms: tag.rooms,
      is_stuck: row.yes_or_no("stuck"),
      flags: tag.flags,
    })
  }

  Plumbing.new(valves)
}

pub fn Plumbing.new(valves: [Valve]) -> Plumbing {
  claim result.valves == valves

  by_room = index_by_room(valves)
  overlaps = valves.map(valve => find_overlaps(valve, valves, by_room))
  Plumbing { valves, overlaps, by_room }
}

fn index_by_room(valves: [Valve]) -> Map<RoomId, Set<ValveId>> {
  claim is_index_of(result, valves)

  var by_room = Map<RoomId, Set<ValveId>>()
  for id, valve in valves {
    invariant is_index_of(by_room, valves[..id])

    spec before = by_room
    for room in valve.rooms {
      invariant every place: RoomId {
        every other: ValveId {
          is_indexed(by_room, place, other)
            == (is_indexed(before, place, other)
              or (other == id and valve.rooms.has(place) and not _rest.has(place)))
        }
      }

      by_room.get_or_insert(room, Set()).add(id)
    }
  }

  by_room
}

fn find_overlaps(
  valve: Valve,
  valves: [Valve],
  by_room: Map<RoomId, Set<ValveId>>,
) -> List<ValveId> {
  proved require is_index_of(by_room, valves)
  claim lists_overlaps(result, valve, valves)

  var touching = Set<ValveId>()
  for room in valve.rooms {
    invariant every id: ValveId {
      touching.has(id)
        == (0 <= id < valves.size
          and any done in valve.rooms { not _rest.has(done) and valves[id].rooms.has(done) })
    }

    if by_room.get(room) is some(ids) { touching.add_all(ids) }
  }

  touching.keys().filter(id => not are_nested(valve.rooms, valves[id].rooms)).sorted()
}

fn are_nested(a: Set<RoomId>, b: Set<RoomId>) -> Bool {
  claim result == (covers(a, b) or covers(b, a))

  a.has_all(b) or b.has_all(a)
}

pub spec fn trusted(valve: Valve, valves: [Valve]) -> Bool {
  (every flag in valve.flags { not ranges.leaves_doubt(flag.flaw) })
    and every other in valves { not overlap_without_nesting(valve, other) }
}

// Whether we know what the valve shuts off. A stuck valve can be trusted, and still feeds others.
pub fn Plumbing.is_trusted(self, id: ValveId) -> Bool {
  require 0 <= id < @valves.size
  claim result == trusted(@valves[id], @valves)

  @overlaps[id].is_empty() and not @valves[id].flags.any(flag => ranges.leaves_doubt(flag.flaw))
}
