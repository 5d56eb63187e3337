// The hotel's real rooms, in corridor order, which is strverscmp's order of their names.
import ./spelling { Padding }
import ./times { Hours }
import ./version_order { Order, VersionOrder, answers_follow, place }

// A room's position in corridor order.
pub type RoomId = Int

// A vacant room may have promises too, though they restrict nothing.
pub data Room { name: Text, is_occupied: Bool, promised: List<Hours> }

data Entry { name: Text, room: RoomId }

pub type Corridor {
  pub readonly rooms: List<Room>,
  ids: Map<Text, RoomId>,
  as_written: List<Entry>,  // Both lists are sorted by name.
  unpadded: List<Entry>,
  patterns: Set<Text>,
  // These two follow from the names, and are stored for speed. Thousands of tags may each cover
  // thousands of rooms, and checking or printing them would otherwise read every name again.
  paddings: List<Padding>,  // For each room.
  breaks: List<RoomId>,     // The rooms that aren't named and padded like the one before, in order.
}
  claim @as_written.size == @rooms.size and @unpadded.size == @rooms.size
  claim every id, entry in @as_written { entry.room == id and entry.name == @rooms[id].name }
  claim every entry in @unpadded {
    0 <= entry.room < @rooms.size and entry.name == spelling.unpadded(@rooms[entry.room].name)
  }
  claim every id in 0..@rooms.size {
    any entry in @unpadded { entry.room == id }
  }
  claim every name, id in @ids { 0 <= id < @rooms.size and @rooms[id].name == name }
  claim every room in @rooms { @ids.has(room.name) }
  claim @paddings == @rooms.map(room => Padding.of(room.name))

pub spec fn Corridor.is_sorted_by(self, order: Order) -> Bool {
  every later in 0..@rooms.size {
    every earlier in 0..later {
      place(order, @rooms[earlier].name) < place(order, @rooms[later].name)
        and place(order, @unpadded[earlier].name) <= place(order, @unpadded[later].name)
    }
  }
}

pub spec fn Corridor.has_room(self, name: Str) -> Bool {
  any room in @rooms { room.name == name }
}

// The room is a real one, and sorts from `first` to `last`.
pub spec fn Corridor.is_between(self, id: RoomId, first: Str, last: Str, order: Order) -> Bool {
  0 <= id < @rooms.size
    and place(order, first) <= place(order, @rooms[id].name) <= place(order, last)
}

// It would sort from `first` to `last` if nobody wrote leading zeros.
pub spec fn Corridor.is_between_unpadded(
  self,
  id: RoomId,
  first: Str,
  last: Str,
  order: Order,
) -> Bool {
  0 <= id < @rooms.size
    and place(order, spelling.unpadded(first))
      <= place(order, spelling.unpadded(@rooms[id].name))
      <= place(order, spelling.unpadded(last))
}

pub fn Corridor.new(listed: [Room]) -> Corridor {
  proved require listed.all_distinct(room => room.name)
  claim is_permutation(result.rooms, listed)
  claim every order: Order {
    if answers_follow(order) { result.is_sorted_by(order) }
  }

  rooms = version_order.sorted_by_name(listed, room => room.name)
  as_written = List.filled_by(rooms.size, room => Entry { name: rooms[room].name, room })
  unpadded = as_written.map(entry => Entry { ..entry, name: spelling.unpadded(entry.name) })
  Corridor {
    rooms,
    ids: Map.of(as_written, entry => (entry.name, entry.room)),
    as_written,
    unpadded: version_order.sorted_by_name(unpadded, entry => entry.name),
    patterns: Set.of(rooms.map(room => spelling.pattern(room.name))),
    paddings: rooms.map(room => Padding.of(room.name)),
    breaks: find_breaks(rooms),
  }
}

fn find_breaks(rooms: [Room]) -> List<RoomId> {
  List
    .filled_by(rooms.size, id => id)
    .filter(id => id > 0 and not spelling.are_padded_alike(rooms[id - 1].name, rooms[id].name))
}

pub fn Corridor.find(self, name: Str) -> RoomId? {
  claim (result is not none) == @has_room(name)
  claim if result is some(id) { 0 <= id < @rooms.size and @rooms[id].name == name }

  @ids.get(name)
}

// Whether the name fits the numbering of some real room, as B-5 does if there's a B-12.
pub fn Corridor.has_room_like(self, name: Str) -> Bool { @patterns.has(spelling.pattern(name)) }

// Thousands of rooms have only a few paddings. This returns the first of these rooms with each.
pub fn Corridor.padding_examples(self, ids: [RoomId]) -> List<RoomId> {
  claim every id in ids {
    any example in result {
      Padding.of(@rooms[example].name) == Padding.of(@rooms[id].name)
    }
  }

  var seen = Set<Padding>(), examples = List<RoomId>()
  for at, id in ids {
    invariant every done in ids[..at] { seen.has(@paddings[done]) }
    invariant every padding in seen {
      any example in examples { @paddings[example] == padding }
    }

    if seen.add(@paddings[id]) { examples.push(id) }
  }

  examples
}

// Returns the next room that isn't named and padded like the one before it.
pub fn Corridor.break_after(self, id: RoomId) -> RoomId? {
  @breaks.get(@breaks.partition_point(room => room <= id))
}

// Returns the rooms from `first` to `last`, neither of which has to exist.
pub fn Corridor.between(self, first: Str, last: Str) -> List<RoomId> {
  claim every id in result { 0 <= id < @rooms.size }
  claim every order: Order {
    if @is_sorted_by(order) and answers_follow(order) {
      every id: RoomId { result.has(id) == @is_between(id, first, last, order) }
    }
  }

  search(@as_written, first, last)
}

// Returns the rooms that would be from `first` to `last` if nobody wrote leading zeros.
pub fn Corridor.between_unpadded(self, first: Str, last: Str) -> List<RoomId> {
  claim every id in result { 0 <= id < @rooms.size }
  claim every order: Order {
    if @is_sorted_by(order) and answers_follow(order) {
      every id: RoomId {
        result.has(id) == @is_between_unpadded(id, first, last, order)
      }
    }
  }

  search(@unpadded, spelling.unpadded(first), spelling.unpadded(last))
}

fn search(entries: [Entry], first: Str, last: Str) -> List<RoomId> {
  claim every id in result {
    any entry in entries { entry.room == id }
  }

  claim every order: Order {
    if answers_follow(order) and every later in 0..entries.size {
      every earlier in 0..later {
        place(order, entries[earlier].name) <= place(order, entries[later].name)
      }
    } {
      every id: RoomId {
        result.has(id) == any entry in entries {
          entry.room == id and place(order, first) <= place(order, entry.name) <= place(order, last)
        }
      }
    }
  }

  rest = entries[count_before(entries, first, or_equal: false)..]
  rest[..count_before(rest, last, or_equal: true)].map(entry => entry.room)
}

spec fn is_before(entry: Entry, name: Str, or_equal: Bool, order: Order) -> Bool {
  place(order, entry.name) < place(order, name)
    or (or_equal and place(order, entry.name) == place(order, name))
}

// This is `partition_point`, whose own claims don't cover a test that calls C.
fn count_before(entries: [Entry], name: Str, or_equal: Bool) -> Int {
  claim 0 <= result <= entries.size
  claim every order: Order {
    if answers_follow(order) {
      (result == 0 or is_before(entries[result - 1], name, or_equal, order))
        and (result == entries.size or not is_before(entries[result], name, or_equal, order))
    }
  }

  var low = 0, high = entries.size
  while low < high {
    invariant 0 <= low <= high <= entries.size
    invariant every order: Order {
      if answers_follow(order) {
        (low == 0 or is_before(entries[low - 1], name, or_equal, order))
          and (high == entries.size or not is_before(entries[high], name, or_equal, order))
      }
    }

    middle = low + (high - low) / 2
    sign = VersionOrder.compare(entries[middle].name, name)
    if sign < 0 or (or_equal and sign == 0) { low = middle + 1 } else { high = middle }
  }

  low
}
