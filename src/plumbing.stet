// Works out which valves can be trusted, which feed which, and which to close for a repair.
import ./corridor { Corridor, RoomId }
import ./flaws { Flag, is_in_doubt, leaves_doubt }
import ./overlaps { find_overlaps, lists_overlaps, overlap_without_nesting, smaller_is_inside }
import ./room_index { RoomIndex }
import ./room_set { RoomSet }
import ./times { RefillMinutes }

// A valve's position in its file.
pub type ValveId = Int

pub data Valve {
  name: Text,
  rooms: RoomSet,
  is_stuck: Bool,
  flags: List<Flag>,
  refill: RefillMinutes,  // How long its rooms stay dry after it's opened again.
}

pub type Plumbing {
  pub readonly valves: List<Valve>,
  // For each valve, those that it overlaps without nesting.
  pub readonly overlaps: List<List<ValveId>>,
  index: RoomIndex,  // Of the valves' rooms.
}
  claim @index.sets == @valves.map(valve => valve.rooms)
  claim @overlaps.size == @valves.size
  // Exactly the pairs that overlap without nesting are recorded, and none twice.
  claim every id, valve in @valves { lists_overlaps(@overlaps[id], valve.rooms, @index.sets) }

pub fn Plumbing.new(take valves: List<Valve>) -> Plumbing {
  claim result.valves == old valves

  index = RoomIndex.of(valves.map(valve => valve.rooms))
  Plumbing { valves, overlaps: find_overlaps(index), index }
}

pub spec fn trusted(valve: Valve, valves: [Valve]) -> Bool {
  (every flag in valve.flags { not leaves_doubt(flag.flaw) })
    and every other in valves { not overlap_without_nesting(valve.rooms, other.rooms) }
}

// Whether we know what the valve shuts off. A stuck valve can be trusted, and still feeds others.
pub fn Plumbing.is_trusted(self, id: ValveId) -> Bool {
  require 0 <= id < @valves.size
  claim result == trusted(@valves[id], @valves)

  @overlaps[id].is_empty() and not is_in_doubt(@valves[id].flags)
}

pub spec fn isolates(valve: Valve, rooms: RoomSet, valves: [Valve]) -> Bool {
  not valve.is_stuck and trusted(valve, valves) and valve.rooms.covers(rooms)
}

// Returns the valve to close for a repair in these rooms.
pub fn Plumbing.valve_for(self, rooms: RoomSet) -> ValveId? {
  require not rooms.is_empty()
  claim (result is none) == every valve in @valves { not isolates(valve, rooms, @valves) }
  claim if result is some(id) {
    0 <= id < @valves.size and isolates(@valves[id], rooms, @valves)
  }

  claim if result is some(id) {
    every other in @valves {
      if isolates(other, rooms, @valves) { @valves[id].rooms.size <= other.rooms.size }
    }
  }

  // A tie goes to the tag with the fewest flags, and then to the first listed.
  claim if result is some(id) {
    every at, other in @valves {
      if isolates(other, rooms, @valves) and other.rooms.size == @valves[id].rooms.size {
        (@valves[id].flags.size, id) <= (other.flags.size, at)
      }
    }
  }

  @smallest(@trusted_around(rooms).filter(id => not @valves[id].is_stuck))
}

// Nobody loses water whom another valve would have spared.
pub proof fn spares_all_it_can(plumbing: Plumbing, rooms: RoomSet, other: ValveId) {
  require not rooms.is_empty(), 0 <= other < plumbing.valves.size
  require isolates(plumbing.valves[other], rooms, plumbing.valves)
  claim plumbing.valve_for(rooms) is some(id)
    and plumbing.valves[other].rooms.covers(plumbing.valves[id].rooms)

  if plumbing.valve_for(rooms) is some(id) and rooms.first() is some(shared) {
    smaller_is_inside(plumbing.valves[id].rooms, plumbing.valves[other].rooms, shared)
  }
}

// Two repairs never get different valves for the same shutoff.
pub proof fn same_shutoff_same_valve(plumbing: Plumbing, a: RoomSet, b: RoomSet, shared: RoomId) {
  require not a.is_empty(), not b.is_empty()
  claim if plumbing.valve_for(a) is some(one) and plumbing.valve_for(b) is some(other) {
    (mine, theirs) = (plumbing.valves[one].rooms, plumbing.valves[other].rooms)
    if mine.has(shared) and theirs.has(shared) and mine.size == theirs.size { one == other }
  }

  if plumbing.valve_for(a) is some(one) and plumbing.valve_for(b) is some(other) {
    (mine, theirs) = (plumbing.valves[one].rooms, plumbing.valves[other].rooms)
    if mine.has(shared) and theirs.has(shared) and mine.size == theirs.size {
      smaller_is_inside(mine, theirs, shared)

      // Each is inside the other, so both repairs had the same two valves to choose from.
      smaller_is_inside(theirs, mine, shared)
    }
  }
}

spec fn is_upstream(outer: Valve, inner: Valve, valves: [Valve]) -> Bool {
  trusted(outer, valves) and outer.rooms.covers(inner.rooms) and outer.rooms.size > inner.rooms.size
}

// Returns the next valve upstream of a trusted one. Of two valves with the same rooms, neither is
// said to feed the other, since their tags can't show which comes first.
pub fn Plumbing.feeder(self, id: ValveId) -> ValveId? {
  require 0 <= id < @valves.size
  claim (result is none) == every other in @valves { not is_upstream(other, @valves[id], @valves) }
  claim if result is some(found) {
    0 <= found < @valves.size
      and is_upstream(@valves[found], @valves[id], @valves)
      and every other in @valves {
        if is_upstream(other, @valves[id], @valves) {
          @valves[found].rooms.size <= other.rooms.size
        }
      }
  }

  rooms = @valves[id].rooms
  @smallest(@trusted_around(rooms).filter(other => @valves[other].rooms.size > rooms.size))
}

fn Plumbing.trusted_around(self, rooms: RoomSet) -> List<ValveId> {
  require not rooms.is_empty()
  claim every id: ValveId {
    result.has(id)
      == (0 <= id < @valves.size
        and trusted(@valves[id], @valves)
        and @valves[id].rooms.covers(rooms))
  }

  first = rooms.first() else panic("there are some rooms")
  @index.having(first).filter(id => @is_trusted(id) and @valves[id].rooms.has_all(rooms))
}

// A tie is always settled the same way, so that repairs that need the same shutoff share a valve.
fn Plumbing.smallest(self, ids: [ValveId]) -> ValveId? {
  ids.min_by(id => (@valves[id].rooms.size, @valves[id].flags.size, id))
}

spec fn is_uncovered(room: RoomId, corridor: Corridor, valves: [Valve]) -> Bool {
  0 <= room < corridor.rooms.size and every valve in valves { not valve.rooms.has(room) }
}

// Returns the rooms that no tag covers. A stuck or untrusted valve's tag counts too.
pub fn Plumbing.uncovered(self, corridor: Corridor) -> RoomSet {
  claim every room: RoomId { result.has(room) == is_uncovered(room, corridor, @valves) }

  var rooms = List<RoomId>()
  for room in 0..corridor.rooms.size {
    invariant every other: RoomId {
      rooms.has(other) == (other < room and is_uncovered(other, corridor, @valves))
    }

    ids = @index.having(room)
    prove if not ids.is_empty() { ids.has(ids[0]) }
    if ids.is_empty() { rooms.push(room) }
  }

  RoomSet.of(rooms)
}

pub fn Plumbing.has_problems(self, corridor: Corridor) -> Bool {
  claim result
    == ((any room: RoomId { is_uncovered(room, corridor, @valves) }) or any valve in @valves {
      not valve.flags.is_empty()
        or any other in @valves { overlap_without_nesting(valve.rooms, other.rooms) }
    })

  @valves.any(valve => not valve.flags.is_empty())
    or @overlaps.any(ids => not ids.is_empty())
    or not @uncovered(corridor).is_empty()
}
