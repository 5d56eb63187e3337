// The hotel's real rooms, in corridor order, which is strverscmp's order of their names.
import ./sheet
import ./version_order { VersionOrder }

// A room's position in corridor order.
pub type RoomId = Int

pub data Room { name: Text, is_occupied: Bool }

pub type Corridor { pub readonly rooms: List<Room>, ids: Map<Text, RoomId> }

// These separate the ranges on a tag, so no room's name has one.
pub const separators = ascii_set(",;")

// The names have to be distinct.
pub fn Corridor.new(listed: [Room]) -> Corridor {
  rooms = version_order.sorted_by_name(listed, room => room.name)
  var ids = Map<Text, RoomId>()
  for id, room in rooms { ids[room.name] = id }
  Corridor { rooms, ids }
}

pub fn Corridor.read(csv: Str) -> Corridor {
  var listed = List<Room>(), names = Set<Text>()
  for row in sheet.rows(csv, ["room", "occupied"]) {
    name = row.text("room")
    if name.find_in(separators) is not none {
      fail row.refusal("a room's name can't have a comma or a semicolon")
    }

    if not names.add(name) { fail row.refusal("room {name} is listed twice") }
    listed.push(Room { name, is_occupied: row.yes_or_no("occupied") })
  }

  Corridor.new(listed)
}

pub fn Corridor.find(self, name: Str) -> RoomId? { @ids.get(name) }

// Returns the rooms from `first` to `last`, neither of which has to exist.
pub fn Corridor.between(self, first: Str, last: Str) -> List<RoomId> {
  start = @rooms.partition_point(room => VersionOrder.compare(room.name, first) < 0)
  size = @rooms[start..].partition_point(room => VersionOrder.compare(room.name, last) <= 0)
  List.filled_by(size, offset => start + offset)
}
