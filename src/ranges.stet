// Expands handwritten ranges, such as "201-218, 3A-3F", against the real rooms.
import ./corridor { Corridor, RoomId }
import ./flaws { Flag, Flaw, has_doubt_besides_missing_ends, is_in_doubt }
import ./punctuation { items_in }
import ./range_ends { Ends, readings }
import ./range_padding { doubts_strays, flags_clashes, flags_omissions, padding_flaws }
import ./room_set { RoomSet }
import ./spelling
import ./version_order { Order, VersionOrder, answers_follow, place }

pub type Expansion {
  pub readonly rooms: RoomSet,
  pub readonly flags: List<Flag>,
  meanings: ProofOnly<List<Meaning>>,  // How each range was read.
}

pub fn expand(corridor: Corridor, written: Str) -> Expansion {
  // Each range is read at one of its dashes or as a single room. A missing end or inconsistent
  // padding is flagged.
  claim result.meanings.size == items_in(written).size
  claim every at, meaning in result.meanings {
    meaning.is_reading_of(items_in(written)[at], corridor)
  }

  claim has_flags_of(result.flags, items_in(written), result.meanings)

  // A tag is in doubt unless each of its ranges is a real room, or runs between two of them.
  claim if not is_in_doubt(result.flags) {
    every meaning in result.meanings { meaning.ends.are_real(corridor) }
  }

  // The tag covers exactly the real rooms between the ends of its ranges.
  claim has_rooms_of(result.rooms, result.meanings)
  claim every order: Order {
    if corridor.is_sorted_by(order) and answers_follow(order) {
      every meaning in result.meanings {
        meaning.is_exact(corridor, order) or meaning.flaws == [:ambiguous]
      }
    }
  }

  ranges = items_in(written)
  var parts = List<RoomSet>(), flags = List<Flag>()
  spec var meanings = List<Meaning>()
  if ranges.is_empty() { flags.push(Flag { range: written, flaw: :no_rooms }) }
  for range in ranges {
    // Each part has the rooms of its range's meaning. The proof is slow without this.
    invariant parts.size == meanings.size and every at, part in parts {
      every id: RoomId { part.has(id) == meanings[at].rooms.has(id) }
    }

    meaning = expand_range(corridor, range)
    spec meanings += [meaning]
    parts.push(RoomSet.of(meaning.rooms))
    flags.append(meaning.flaws.map(flaw => Flag { range, flaw }))
  }

  Expansion { rooms: RoomSet.union_of(parts), flags, meanings: proof_only(meanings) }
}

// What a range covers if these are its ends.
data Meaning { ends: Ends, rooms: List<RoomId>, flaws: List<Flaw> }

fn Meaning.of(corridor: Corridor, ends: Ends) -> Meaning {
  claim result.ends == ends and flags_missing_ends(result.flaws, ends, corridor)
  claim flags_clashes(result.flaws, ends, result.rooms, corridor)
  claim not result.flaws.has(:ambiguous)
  claim every order: Order {
    if corridor.is_sorted_by(order) and answers_follow(order) { result.is_exact(corridor, order) }
  }

  // Two real ends show which rooms were meant, even if they're the wrong way round.
  is_reversed = corridor.find(ends.first) is some(first)
    and corridor.find(ends.last) is some(last)
    and first > last
  meant = if is_reversed { Ends { first: ends.last, last: ends.first } } else { ends }
  rooms = corridor.between(meant.first, meant.last)
  var flaws = end_flaws(corridor, meant, rooms) + padding_flaws(corridor, meant, rooms)
  if is_reversed { flaws.push(:backwards) }
  Meaning { ends, rooms, flaws }
}

fn expand_range(corridor: Corridor, range: Str) -> Meaning {
  claim result.is_reading_of(range, corridor)
  claim every order: Order {
    if corridor.is_sorted_by(order) and answers_follow(order) {
      result.is_exact(corridor, order) or result.flaws == [:ambiguous]
    }
  }

  // A reading whose ends are both real always wins, and it's ambiguous only if there's another.
  claim every ends in readings(range) {
    if ends.real_count(corridor) == 2 {
      if readings(range).count(each => each.real_count(corridor) == 2) == 1 {
        result.ends == ends and not result.flaws.has(:ambiguous)
      } else {
        result.flaws == [:ambiguous]
      }
    }
  }

  candidates = readings(range)
  exact = candidates.filter(ends => ends.real_count(corridor) == 2)
  if exact.size > 1 {
    return Meaning { ends: exact[0], rooms: [], flaws: [:ambiguous] }
  }

  if corridor.find(range) is some(room) {
    return Meaning { ends: Ends { first: range, last: range }, rooms: [room], flaws: [] }
  }

  if exact is [ends] { return Meaning.of(corridor, ends) }

  var meanings = List<Meaning>()
  for ends in candidates {
    invariant every order: Order {
      if corridor.is_sorted_by(order) and answers_follow(order) {
        every meaning in meanings { meaning.is_exact(corridor, order) }
      }
    }

    meanings.push(Meaning.of(corridor, ends))
  }

  likeliest(corridor, range, meanings)
}

// Chooses among readings that each have a missing end, as all of B-1-B-9's do if the rooms are B-2
// to B-8. The range is in doubt whichever is chosen, but its rooms can still overlap a good tag's.
fn likeliest(corridor: Corridor, range: Str, meanings: [Meaning]) -> Meaning {
  claim any meaning in meanings {
    result.ends == meaning.ends
      and result.rooms == meaning.rooms
      and (result.flaws == meaning.flaws or result.flaws == meaning.flaws + [:ambiguous])
  }

  sensible = meanings.filter(meaning => not has_doubt_besides_missing_ends(meaning.flaws))
  match sensible {
    [only] => only
    [first, ..] => Meaning { ..first, flaws: first.flaws + [:ambiguous] }
    [] => meanings.min_by(meaning => Int(meaning.ends.evidence(range, corridor)))
      else panic("a range has a reading")
  }
}

fn end_flaws(corridor: Corridor, ends: Ends, covered: [RoomId]) -> List<Flaw> {
  claim flags_missing_ends(result, ends, corridor) and not result.has(:ambiguous)

  var flaws = List<Flaw>()
  for end in ends.names() {
    if corridor.find(end) is not none { continue }
    flaws.push(:missing_end(end))
    nearest = if end == ends.first { covered.first() } else { covered.last() }
    name = corridor.rooms[nearest else continue].name
    if spelling.form(name) != spelling.form(end) { flaws.push(:unlike_end(end, name)) }
  }

  if VersionOrder.compare(ends.first, ends.last) > 0 {
    flaws.push(:backwards)
  } else if covered.is_empty() {
    flaws.push(:no_rooms)
  }

  flaws
}

// The rest defines the words that the claims above use.

spec fn has_rooms_of(rooms: RoomSet, meanings: [Meaning]) -> Bool {
  every id: RoomId {
    rooms.has(id) == any meaning in meanings { meaning.rooms.has(id) }
  }
}

spec fn has_flags_of(flags: [Flag], ranges: [Str], meanings: [Meaning]) -> Bool {
  meanings.size <= ranges.size and every at, meaning in meanings {
    every flaw in meaning.flaws {
      any flag in flags { flag.range == ranges[at] and flag.flaw == flaw }
    }
  }
}

spec fn Meaning.is_reading_of(self, range: Str, corridor: Corridor) -> Bool {
  readings(range).has(@ends)
    and flags_missing_ends(@flaws, @ends, corridor)
    and (flags_clashes(@flaws, @ends, @rooms, corridor) or @flaws.has(:ambiguous))
}

// It has exactly the real rooms that sort between its ends, whichever way round two real ends are
// written. It's flagged if it's backwards, or if padding matters.
spec fn Meaning.is_exact(self, corridor: Corridor, order: Order) -> Bool {
  doubts_strays(@flaws, @ends, @rooms, corridor, order)
    and flags_omissions(@flaws, @ends, @rooms, corridor, order)
    and @flaws.has(:backwards) == (place(order, @ends.first) > place(order, @ends.last))
    and every id: RoomId {
      @rooms.has(id)
        == (corridor.is_between(id, @ends.first, @ends.last, order)
          or (@ends.are_real(corridor) and corridor.is_between(id, @ends.last, @ends.first, order)))
    }
}

// Each end that isn't a room is flagged as missing, and nothing else is.
spec fn flags_missing_ends(flaws: [Flaw], ends: Ends, corridor: Corridor) -> Bool {
  every name: Text {
    flaws.has(:missing_end(name))
      == ((name == ends.first or name == ends.last) and not corridor.has_room(name))
  }
}
