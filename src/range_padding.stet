// Finds what's wrong with a range's zero padding.
import ./corridor { Corridor, RoomId }
import ./flaws { Flaw, has_doubt_besides_missing_ends }
import ./range_ends { Ends }
import ./spelling
import ./version_order { Order, answers_follow }

// Flaws in the ends are always given. A misplaced room leaves the range in doubt, so nothing more
// is said after it. A clash among the rooms inside is given only if no other clash was.
pub fn padding_flaws(corridor: Corridor, ends: Ends, covered: [RoomId]) -> List<Flaw> {
  claim every flaw in result { flaw is :uneven_padding(_, _) | :misplaced(_) | :left_out(_) }
  claim flags_clashes(result, ends, covered, corridor)
  claim every order: Order {
    if corridor.is_sorted_by(order) and answers_follow(order) {
      doubts_strays(result, ends, covered, corridor, order)
        and flags_omissions(result, ends, covered, corridor, order)
    }
  }

  at_ends = clash_of_ends(ends) + repadded_ends(corridor, ends)

  // A single missing room isn't a range, so a missing 3 isn't said to leave out 03.
  is_missing_room = ends.first == ends.last and covered.is_empty()
  disputed = if is_missing_room { [] } else { disputed_rooms(corridor, ends, covered) }

  match first_misplaced(corridor, ends, covered, disputed) {
    some(room) => at_ends + [:misplaced(corridor.rooms[room].name)]
    none => {
      clashes = if at_ends.is_empty() { clash_inside(corridor, ends, covered) } else { at_ends }
      clashes + left_out(corridor, disputed)
    }
  }
}

// As in 01-9.
fn clash_of_ends(ends: Ends) -> List<Flaw> {
  if not spelling.paddings_clash(ends.first, ends.last) { return [] }
  [:uneven_padding(ends.first, ends.last)]
}

// An end may be missing only because of its padding, as 03C is if the room is 3C.
fn repadded_ends(corridor: Corridor, ends: Ends) -> List<Flaw> {
  var flaws = List<Flaw>()
  for end in ends.names() {
    if corridor.find(end) is none and corridor.between_unpadded(end, end).min() is some(twin) {
      flaws.push(:uneven_padding(end, corridor.rooms[twin].name))
    }
  }

  flaws
}

// The rooms inside may clash with each other or with an end, as 3 does in 01-12.
fn clash_inside(corridor: Corridor, ends: Ends, covered: [RoomId]) -> List<Flaw> {
  claim every flaw in result { flaw is :uneven_padding(_, _) }
  claim flags_clashes(result, ends, covered, corridor)

  examples = corridor.padding_examples(covered)
  names = [ends.first[..], ends.last[..]] + examples.map(room => corridor.rooms[room].name[..])
  (a, b) = spelling.find_clash(names) else return []
  [:uneven_padding(a, b)]
}

// strverscmp puts 03 before 1, so 1-12 leaves out a room that its writer surely meant, and 05-12
// takes in 3A. It's less clear that 01-09 means 3A, which may be on the third floor.
fn first_misplaced(
  corridor: Corridor,
  ends: Ends,
  covered: [RoomId],
  disputed: [RoomId],
) -> RoomId? {
  if disputed.is_empty() { return none }  // This usual case needs no set.
  taken_in = Set.of(covered)
  disputed.first_where(room => {
    name = corridor.rooms[room].name
    taken_in.has(room)
      or spelling.unpadded(name) != name
      or ends.names().any(end => spelling.are_alike(end, name))
  })
}

fn left_out(corridor: Corridor, rooms: [RoomId]) -> List<Flaw> {
  if rooms.is_empty() { [] } else { [:left_out(rooms.map(room => corridor.rooms[room].name))] }
}

// Returns the rooms that zero padding brings into a range or leaves out of it, in corridor order.
fn disputed_rooms(corridor: Corridor, ends: Ends, covered: [RoomId]) -> List<RoomId> {
  claim every order: Order {
    if corridor.is_sorted_by(order) and answers_follow(order) {
      every id: RoomId {
        result.has(id)
          == (covered.has(id) != corridor.is_between_unpadded(id, ends.first, ends.last, order))
      }
    }
  }

  in_just_one(covered, corridor.between_unpadded(ends.first, ends.last))
}

fn in_just_one(a: [RoomId], b: [RoomId]) -> List<RoomId> {
  claim every id: RoomId { result.has(id) == (a.has(id) != b.has(id)) }

  if a == b { return [] }  // This usual case is much quicker than building the sets.
  (in_a, in_b) = (Set.of(a), Set.of(b))
  (a.filter(id => not in_b.has(id)) + b.filter(id => not in_a.has(id))).sorted()
}

// The rest defines the words that the claims above use.

// A valve is never trusted to shut off a room that only zero padding puts in its range.
pub spec fn doubts_strays(
  flaws: [Flaw],
  ends: Ends,
  covered: [RoomId],
  corridor: Corridor,
  order: Order,
) -> Bool {
  has_doubt_besides_missing_ends(flaws) or every id in covered {
    corridor.is_between_unpadded(id, ends.first, ends.last, order)
  }
}

// No guest misses a notice because of zero padding, unless the range is in doubt or a flag names
// the room. A single room isn't a range, so 02 may leave out a room 2.
pub spec fn flags_omissions(
  flaws: [Flaw],
  ends: Ends,
  covered: [RoomId],
  corridor: Corridor,
  order: Order,
) -> Bool {
  ends.first == ends.last or has_doubt_besides_missing_ends(flaws) or every id: RoomId {
    if corridor.is_between_unpadded(id, ends.first, ends.last, order) and not covered.has(id) {
      any flaw in flaws {
        flaw is :left_out(names) and names.has(corridor.rooms[id].name)
      }
    }
  }
}

pub spec fn flags_clashes(
  flaws: [Flaw],
  ends: Ends,
  covered: [RoomId],
  corridor: Corridor,
) -> Bool {
  is_evenly_padded(ends, covered, corridor)
    or any flaw in flaws { flaw is :uneven_padding(_, _) | :misplaced(_) }
}

// No two names clash, among the ends and the rooms between them.
spec fn is_evenly_padded(ends: Ends, covered: [RoomId], corridor: Corridor) -> Bool {
  opaque
  every a: Text {
    every b: Text {
      if a != b and is_named(a, ends, covered, corridor) and is_named(b, ends, covered, corridor) {
        not spelling.paddings_clash(a, b)
      }
    }
  }
}

spec fn is_named(name: Str, ends: Ends, covered: [RoomId], corridor: Corridor) -> Bool {
  name == ends.first
    or name == ends.last
    or any id in covered { corridor.rooms.get(id) is some(room) and room.name == name }
}
