import ./fixtures { corridor_of, subsets }

// Reads a list as a person would. "08 to 12" means the rooms from 8 to 12 that are padded like 08.
fn read_list(list: Str, names: [Text], wing: Str) -> List<Text> {
  var meant = List<Text>()
  for item in list.split_text(", ") {
    (first, last) = item.cut_text(" to ")
    (low, high) = (first.trim_prefix(wing), (last else first).trim_prefix(wing))
    for number in to_number(low)..=to_number(high) {
      name = "{wing}{number.zero_pad(low.size)}"
      if names.has(name) { meant.push(name) }
    }
  }

  meant
}

fn to_number(digits: Str) -> Int { digits.to_int() else panic("a room has a number") }

test "however the rooms are padded, a list reads as exactly its rooms" {
  wing = each("", "B-")
  numbers = ["001", "002", "010", "01", "03", "09", "1", "2", "10", "11", "100"]
  for hotel in subsets(numbers).filter(each => each.size > 1) {
    corridor = corridor_of(hotel.map(number => "{wing}{number}"))
    names = corridor.rooms.map(room => room.name)

    // The last turn leaves out no room.
    for left_out in 0..=names.size {
      rooms = List.filled_by(names.size, room => room).filter(room => room != left_out)
      list = room_list(corridor, RoomSet.of(rooms))
      expect read_list(list, names, wing) == rooms.map(room => names[room])
    }
  }
}
