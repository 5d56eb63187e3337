// Groups the repairs into rounds of work, with one valve closed for each.
import ./corridor { RoomId }
import ./flaws { Flag, is_in_doubt, leaves_doubt }
import ./plumbing { Plumbing, ValveId, isolates, same_shutoff_same_valve }
import ./room_index { is_rising }
import ./room_set { RoomSet }

// A repair's position in its file.
pub type RepairId = Int

pub data Repair { name: Text, rooms: RoomSet, flags: List<Flag> }

pub data Round { valve: ValveId, repairs: List<RepairId> }

pub data Plan { rounds: List<Round>, unplanned: List<RepairId> }

// Whether we know which rooms have to be dry.
pub fn Repair.is_located(self) -> Bool {
  claim result == (@rooms.size > 0 and every flag in @flags { not leaves_doubt(flag.flaw) })

  not @rooms.is_empty() and not is_in_doubt(@flags)
}

fn Repair.valve(self, plumbing: Plumbing) -> ValveId? {
  claim (result is not none)
    == (@is_located() and any valve in plumbing.valves { isolates(valve, @rooms, plumbing.valves) })
  claim if result is not none { result == plumbing.valve_for(@rooms) }

  if @is_located() { plumbing.valve_for(@rooms) } else { none }
}

// Rounds go by the first room that loses water, and then the smaller goes first.
fn corridor_position(plumbing: Plumbing, valve: ValveId) -> (Int, Int) {
  require 0 <= valve < plumbing.valves.size
  claim plumbing.valves[valve].rooms.has(result.0) and result.1 == plumbing.valves[valve].rooms.size
  claim every room: RoomId {
    if plumbing.valves[valve].rooms.has(room) { result.0 <= room }
  }

  rooms = plumbing.valves[valve].rooms
  (rooms.first() else panic("a chosen valve covers its repair's rooms"), rooms.size)
}

// `a` reaches further up the corridor than `b`, or starts at the same room and is smaller.
spec fn goes_before(a: RoomSet, b: RoomSet) -> Bool {
  any first: RoomId {
    a.has(first) and every room: RoomId {
      if b.has(room) { first < room or (first == room and a.size < b.size) }
    }
  }
}

// This doesn't ask `leaves_doubt`, so that a slip in that table can't make it true.
spec fn has_sound_ends(flags: [Flag]) -> Bool {
  every flag in flags { flag.flaw is not :missing_end(_) | :backwards }
}

pub fn plan(plumbing: Plumbing, repairs: [Repair]) -> Plan {
  // A round has exactly the repairs that need its valve, and no valve is closed for nothing.
  claim every round in result.rounds {
    0 <= round.valve < plumbing.valves.size
      and not round.repairs.is_empty()
      and every id: RepairId {
        round.repairs.has(id)
          == (0 <= id < repairs.size and repairs[id].valve(plumbing) == round.valve)
      }
  }

  claim result.rounds.all_distinct(round => round.valve)

  // Rounds are in corridor order. It's strict, so no two of them shut off the same rooms.
  claim every at, round in result.rounds {
    every earlier in result.rounds[..at] {
      goes_before(plumbing.valves[earlier.valve].rooms, plumbing.valves[round.valve].rooms)
    }
  }

  // The plumber never opens a live pipe.
  claim every round in result.rounds {
    every id in round.repairs {
      isolates(plumbing.valves[round.valve], repairs[id].rooms, plumbing.valves)
    }
  }

  // No round relies on a tag or a repair that's backwards, or names a room that doesn't exist.
  claim every round in result.rounds {
    has_sound_ends(plumbing.valves[round.valve].flags)
      and every id in round.repairs { has_sound_ends(repairs[id].flags) }
  }

  // No repair is forgotten.
  claim every id, repair in repairs {
    result.unplanned.has(id) == (repair.valve(plumbing) is none)
      and (result.unplanned.has(id) or any round in result.rounds { round.repairs.has(id) })
  }

  // No repair is listed twice, and each list is in the order of the file.
  claim every round in result.rounds { is_rising(round.repairs) }
  claim is_rising(result.unplanned)
  claim every id in result.unplanned { 0 <= id < repairs.size }

  choices = repairs.map(repair => repair.valve(plumbing))
  rounds = group(choices).sorted_by(round => corridor_position(plumbing, round.valve))
  prove every at, round in rounds {
    every earlier in rounds[..at] {
      goes_before(plumbing.valves[earlier.valve].rooms, plumbing.valves[round.valve].rooms)
    }
  } by {
    positions_never_tie(plumbing, repairs[earlier.repairs[0]], repairs[round.repairs[0]])
  }

  unplanned = List.filled_by(repairs.size, id => id).filter(id => choices[id] is none)
  Plan { rounds, unplanned }
}

proof fn positions_never_tie(plumbing: Plumbing, a: Repair, b: Repair) {
  claim if a.valve(plumbing) is some(one) and b.valve(plumbing) is some(other) and one != other {
    if corridor_position(plumbing, one) <= corridor_position(plumbing, other) {
      goes_before(plumbing.valves[one].rooms, plumbing.valves[other].rooms)
    }
  }

  if a.valve(plumbing) is some(one) and b.valve(plumbing) is not none {
    same_shutoff_same_valve(plumbing, a.rooms, b.rooms, corridor_position(plumbing, one).0)
  }
}

fn group(choices: [ValveId?]) -> List<Round> {
  claim result.all_distinct(round => round.valve)
  claim every round in result { is_rising(round.repairs) }
  claim every round in result {
    choices.has(round.valve) and not round.repairs.is_empty() and every id: RepairId {
      round.repairs.has(id) == (0 <= id < choices.size and choices[id] == round.valve)
    }
  }

  claim every id, choice in choices {
    choice is none or any round in result { round.repairs.has(id) }
  }

  var by_valve = Map<ValveId, List<RepairId>>()
  for at, choice in choices {
    invariant every id in 0..at {
      if choices[id] is some(valve) { by_valve.has(valve) }
    }

    invariant every valve, ids in by_valve {
      choices.has(valve)
        and not ids.is_empty()
        and is_rising(ids)
        and every id: RepairId { ids.has(id) == (0 <= id < at and choices[id] == valve) }
    }

    if choice is some(valve) { by_valve.get_or_insert(valve, []).push(at) }
  }

  by_valve.map((valve, repairs) => Round { valve, repairs })
}
