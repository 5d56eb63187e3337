// Expands handwritten ranges, such as "201-218, 3A-3F", against the real rooms.
import ./corridor { Corridor, RoomId }
import ./flaws { Flag, Flaw, has_doubt_besides_missing_ends, is_in_doubt }
import ./punctuation { items_in }
import ./range_ends { Ends, readings }
import ./room_set { RoomSet }
import ./spelling
import ./version_order { Order, VersionOrder, answers_follow, place }

pub type Expansion {
  pub readonly rooms: RoomSet,
  pub readonly flags: List<Flag>,
  meanings: ProofOnly<List<Meaning>>,  // How each range was read.
}

pub fn expand(corridor: Corridor, written: Str) -> Expansion {
  // Each range is read at one of its dashes or as a single room. A missing end or inconsistent
  // padding is flagged.
  claim result.meanings.size == items_in(written).size
  claim every at, meaning in result.meanings {
    meaning.is_reading_of(items_in(written)[at], corridor)
  }

  claim has_flags_of(result.flags, items_in(written), result.meanings)

  // A tag is in doubt unless each of its ranges is a real room, or runs between two of them.
  claim if not is_in_doubt(result.flags) {
    every meaning in result.meanings { meaning.ends.are_real(corridor) }
  }

  // The tag covers exactly the real rooms between the ends of its ranges.
  claim has_rooms_of(result.rooms, result.meanings)
  claim every order: Order {
    if corridor.is_sorted_by(order) and answers_follow(order) {
      every meaning in result.meanings {
        meaning.is_exact(corridor, order) or meaning.flaws == [:ambiguous]
      }
    }
  }

  ranges = items_in(written)
  var parts = List<RoomSet>(), flags = List<Flag>()
  spec var meanings = List<Meaning>()
  if ranges.is_empty() { flags.push(Flag { range: written, flaw: :no_rooms }) }
  for range in ranges {
    meaning = expand_range(corridor, range)
    spec meanings += [meaning]
    parts.push(RoomSet.of(meaning.rooms))
    flags.append(meaning.flaws.map(flaw => Flag { range, flaw }))
  }

  Expansion { rooms: RoomSet.union_of(parts), flags, meanings: proof_only(meanings) }
}

// What a range covers if these are its ends.
data Meaning { ends: Ends, rooms: List<RoomId>, flaws: List<Flaw> }

fn Meaning.of(corridor: Corridor, ends: Ends) -> Meaning {
  claim result.ends == ends and flags_missing_ends(result.flaws, ends, corridor)
  claim flags_clashes(result.flaws, ends, result.rooms, corridor)
  claim every order: Order {
    if corridor.is_sorted_by(order) and answers_follow(order) { result.is_exact(corridor, order) }
  }

  // Two real ends show which rooms were meant, even if they're the wrong way round.
  is_reversed = corridor.find(ends.first) is some(first)
    and corridor.find(ends.last) is some(last)
    and first > last
  meant = if is_reversed { Ends { first: ends.last, last: ends.first } } else { ends }
  rooms = corridor.between(meant.first, meant.last)
  var flaws = end_flaws(corridor, meant, rooms) + padding_flaws(corridor, meant, rooms)
  if is_reversed { flaws.push(:backwards) }
  Meaning { ends, rooms, flaws }
}

fn expand_range(corridor: Corridor, range: Str) -> Meaning {
  claim result.is_reading_of(range, corridor)
  claim every order: Order {
    if corridor.is_sorted_by(order) and answers_follow(order) {
      result.is_exact(corridor, order) or result.flaws == [:ambiguous]
    }
  }

  // A reading whose ends are both real always wins, and it's ambiguous only if there's another.
  claim every ends in readings(range) {
    if ends.real_count(corridor) == 2 {
      if readings(range).count(each => each.real_count(corridor) == 2) == 1 {
        result.ends == ends and not result.flaws.has(:ambiguous)
      } else {
        result.flaws == [:ambiguous]
      }
    }
  }

  candidates = readings(range)
  exact = candidates.filter(ends => ends.real_count(corridor) == 2)
  if exact.size > 1 {
    return Meaning { ends: exact[0], rooms: [], flaws: [:ambiguous] }
  }

  if corridor.find(range) is some(room) {
    return Meaning { ends: Ends { first: range, last: range }, rooms: [room], flaws: [] }
  }

  if exact is [ends] { return Meaning.of(corridor, ends) }

  var meanings = List<Meaning>()
  for ends in candidates {
    invariant every meaning in meanings { meaning.is_reading_of(range, corridor) }

    invariant every order: Order {
      if corridor.is_sorted_by(order) and answers_follow(order) {
        every meaning in meanings { meaning.is_exact(corridor, order) }
      }
    }

    meanings.push(Meaning.of(corridor, ends))
  }

  likeliest(corridor, range, meanings)
}

// Chooses among readings that each have a missing end, as all of B-1-B-9's do if the rooms are B-2
// to B-8. The range is in doubt whichever is chosen, but its rooms can still overlap a good tag's.
fn likeliest(corridor: Corridor, range: Str, meanings: [Meaning]) -> Meaning {
  claim any meaning in meanings {
    result.ends == meaning.ends
      and result.rooms == meaning.rooms
      and (result.flaws == meaning.flaws or result.flaws == meaning.flaws + [:ambiguous])
  }

  sensible = meanings.filter(meaning => not has_doubt_besides_missing_ends(meaning.flaws))
  match sensible {
    [only] => only
    [first, ..] => Meaning { ..first, flaws: first.flaws + [:ambiguous] }
    [] => meanings.min_by(meaning => Int(meaning.ends.evidence(range, corridor)))
      else panic("a range has a reading")
  }
}

fn end_flaws(corridor: Corridor, ends: Ends, covered: [RoomId]) -> List<Flaw> {
  claim flags_missing_ends(result, ends, corridor) and not result.has(:ambiguous)

  var flaws = List<Flaw>()
  for end in ends.names() {
    if corridor.find(end) is not none { continue }
    flaws.push(:missing_end(end))
    nearest = if end == ends.first { covered.first() } else { covered.last() }
    name = corridor.rooms[nearest else continue].name
    if spelling.form(name) != spelling.form(end) { flaws.push(:unlike_end(end, name)) }
  }

  if VersionOrder.compare(ends.first, ends.last) > 0 {
    flaws.push(:backwards)
  } else if covered.is_empty() {
    flaws.push(:no_rooms)
  }

  flaws
}

fn padding_flaws(corridor: Corridor, ends: Ends, covered: [RoomId]) -> List<Flaw> {
  claim every flaw in result { flaw is :uneven_padding(_, _) | :misplaced(_) | :left_out(_) }
  claim flags_clashes(result, ends, covered, corridor)
  claim every order: Order {
    if corridor.is_sorted_by(order) and answers_follow(order) {
      doubts_strays(result, ends, covered, corridor, order)
        and flags_omissions(result, ends, covered, corridor, order)
    }
  }

  var flaws = List<Flaw>()
  if spelling.paddings_clash(ends.first, ends.last) {
    flaws.push(:uneven_padding(ends.first, ends.last))
  }

  for end in ends.names() {
    if corridor.find(end) is none and corridor.between_unpadded(end, end).min() is some(twin) {
      flaws.push(:uneven_padding(end, corridor.rooms[twin].name))
    }
  }

  // If a single room is missing, its twin has been named above.
  if ends.first == ends.last and covered.is_empty() { return flaws }

  // strverscmp puts 03 before 1, so 1-12 leaves out a room that its writer surely meant, and 05-12
  // takes in 3A. It's less clear that 01-09 means 3A, which may be on the third floor.
  disputed = disputed_rooms(corridor, ends, covered)
  written = Set.of(covered)
  misplaced = disputed.first_where(room => {
    name = corridor.rooms[room].name
    written.has(room)
      or spelling.unpadded(name) != name
      or ends.names().any(end => spelling.are_alike(end, name))
  })

  if misplaced is some(room) { return flaws + [:misplaced(corridor.rooms[room].name)] }

  // The rooms inside may still clash, with each other or with an end, as 3 does in 01-12.
  if flaws.is_empty() {
    examples = corridor.padding_examples(covered)
    names = [ends.first[..], ends.last[..]] + examples.map(room => corridor.rooms[room].name[..])
    if spelling.find_clash(names) is some((a, b)) { flaws.push(:uneven_padding(a, b)) }
  }

  if not disputed.is_empty() {
    flaws.push(:left_out(disputed.map(room => corridor.rooms[room].name)))
  }

  flaws
}

// Returns the rooms that zero padding brings into a range or leaves out of it, in corridor order.
fn disputed_rooms(corridor: Corridor, ends: Ends, covered: [RoomId]) -> List<RoomId> {
  claim every order: Order {
    if corridor.is_sorted_by(order) and answers_follow(order) {
      every id: RoomId {
        result.has(id)
          == (covered.has(id) != corridor.is_between_unpadded(id, ends.first, ends.last, order))
      }
    }
  }

  in_just_one(covered, corridor.between_unpadded(ends.first, ends.last))
}

fn in_just_one(a: [RoomId], b: [RoomId]) -> List<RoomId> {
  claim every id: RoomId { result.has(id) == (a.has(id) != b.has(id)) }

  if a == b { return [] }  // This usual case is much quicker than building the sets.
  (in_a, in_b) = (Set.of(a), Set.of(b))
  (a.filter(id => not in_b.has(id)) + b.filter(id => not in_a.has(id))).sorted()
}

// The rest defines the words that the claims above use.

spec fn has_rooms_of(rooms: RoomSet, meanings: [Meaning]) -> Bool {
  every id: RoomId {
    rooms.has(id) == any meaning in meanings { meaning.rooms.has(id) }
  }
}

spec fn has_flags_of(flags: [Flag], ranges: [Str], meanings: [Meaning]) -> Bool {
  meanings.size <= ranges.size and every at, meaning in meanings {
    every flaw in meaning.flaws {
      any flag in flags { flag.range == ranges[at] and flag.flaw == flaw }
    }
  }
}

spec fn Meaning.is_reading_of(self, range: Str, corridor: Corridor) -> Bool {
  readings(range).has(@ends)
    and flags_missing_ends(@flaws, @ends, corridor)
    and (flags_clashes(@flaws, @ends, @rooms, corridor) or @flaws.has(:ambiguous))
}

// It has exactly the real rooms that sort between its ends, whichever way round two real ends are
// written. It's flagged if it's backwards, or if padding matters.
spec fn Meaning.is_exact(self, corridor: Corridor, order: Order) -> Bool {
  doubts_strays(@flaws, @ends, @rooms, corridor, order)
    and flags_omissions(@flaws, @ends, @rooms, corridor, order)
    and @flaws.has(:backwards) == (place(order, @ends.first) > place(order, @ends.last))
    and every id: RoomId {
      @rooms.has(id)
        == (corridor.is_between(id, @ends.first, @ends.last, order)
          or (@ends.are_real(corridor) and corridor.is_between(id, @ends.last, @ends.first, order)))
    }
}

// A valve is never trusted to shut off a room that only zero padding puts in its range.
spec fn doubts_strays(
  flaws: [Flaw],
  ends: Ends,
  covered: [RoomId],
  corridor: Corridor,
  order: Order,
) -> Bool {
  has_doubt_besides_missing_ends(flaws) or every id in covered {
    corridor.is_between_unpadded(id, ends.first, ends.last, order)
  }
}

// No guest misses a notice because of zero padding, unless the range is in doubt or a flag names
// the room. A single room isn't a range, so 02 may leave out a room 2.
spec fn flags_omissions(
  flaws: [Flaw],
  ends: Ends,
  covered: [RoomId],
  corridor: Corridor,
  order: Order,
) -> Bool {
  ends.first == ends.last or has_doubt_besides_missing_ends(flaws) or every id: RoomId {
    if corridor.is_between_unpadded(id, ends.first, ends.last, order) and not covered.has(id) {
      any flaw in flaws {
        flaw is :left_out(names) and names.has(corridor.rooms[id].name)
      }
    }
  }
}

// Each end that isn't a room is flagged as missing, and nothing else is.
spec fn flags_missing_ends(flaws: [Flaw], ends: Ends, corridor: Corridor) -> Bool {
  every name: Text {
    flaws.has(:missing_end(name))
      == ((name == ends.first or name == ends.last) and not corridor.has_room(name))
  }
}

spec fn flags_clashes(flaws: [Flaw], ends: Ends, covered: [RoomId], corridor: Corridor) -> Bool {
  is_evenly_padded(ends, covered, corridor)
    or any flaw in flaws { flaw is :uneven_padding(_, _) | :misplaced(_) }
}

// No two names clash, among the ends and the rooms between them.
spec fn is_evenly_padded(ends: Ends, covered: [RoomId], corridor: Corridor) -> Bool {
  opaque
  every a: Text {
    every b: Text {
      if a != b and is_named(a, ends, covered, corridor) and is_named(b, ends, covered, corridor) {
        not spelling.paddings_clash(a, b)
      }
    }
  }
}

spec fn is_named(name: Str, ends: Ends, covered: [RoomId], corridor: Corridor) -> Bool {
  name == ends.first
    or name == ends.last
    or any id in covered { corridor.rooms.get(id) is some(room) and room.name == name }
}
