// The hotel's real rooms, in corridor order, which is strverscmp's order of their names.
import ./sheet
import ./spelling
import ./version_order { VersionOrder }

// A room's position in corridor order.
pub type RoomId = Int

pub data Room { name: Text, is_occupied: Bool }

data Entry { name: Text, room: RoomId }

pub type Corridor {
  pub readonly rooms: List<Room>,
  ids: Map<Text, RoomId>,
  as_written: List<Entry>,  // Both lists are sorted by name.
  unpadded: List<Entry>,
}

// These separate the ranges on a tag, so no room's name has one.
pub const separators = ascii_set(",;")

// The names have to be distinct.
pub fn Corridor.new(listed: [Room]) -> Corridor {
  rooms = version_order.sorted_by_name(listed, room => room.name)
  as_written = List.filled_by(rooms.size, room => Entry { name: rooms[room].name, room })
  unpadded = as_written.map(entry => Entry { ..entry, name: spelling.unpadded(entry.name) })
  Corridor {
    rooms,
    ids: Map.of(as_written, entry => (entry.name, entry.room)),
    as_written,
    unpadded: version_order.sorted_by_name(unpadded, entry => entry.name),
  }
}

pub fn Corridor.read(csv: Str) -> Corridor {
  var listed = List<Room>(), names = Set<Text>()
  for row in sheet.rows(csv, ["room", "occupied"]) {
    name = row.text("room")
    if name.find_in(separators) is not none {
      fail row.refusal("a room's name can't have a comma or a semicolon")
    }

    if not names.add(name) { fail row.refusal("room {name} is listed twice") }
    listed.push(Room { name, is_occupied: row.yes_or_no("occupied") })
  }

  Corridor.new(listed)
}

pub fn Corridor.find(self, name: Str) -> RoomId? { @ids.get(name) }

// Returns the rooms from `first` to `last`, neither of which has to exist.
pub fn Corridor.between(self, first: Str, last: Str) -> List<RoomId> {
  search(@as_written, first, last)
}

// Returns the rooms that would be from `first` to `last` if nobody wrote leading zeros.
pub fn Corridor.between_unpadded(self, first: Str, last: Str) -> List<RoomId> {
  search(@unpadded, spelling.unpadded(first), spelling.unpadded(last))
}

fn search(entries: [Entry], first: Str, last: Str) -> List<RoomId> {
  rest = entries[entries.partition_point(entry => VersionOrder.compare(entry.name, first) < 0)..]
  size = rest.partition_point(entry => VersionOrder.compare(entry.name, last) <= 0)
  rest[..size].map(entry => entry.room)
}
