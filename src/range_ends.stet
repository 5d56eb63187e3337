// The ways to split a range into its two ends, and which of them its writer most likely meant.
import unicode
import ./corridor { Corridor }
import ./punctuation { is_dash }
import ./spelling

// A single room is a range whose ends are the same.
pub data Ends { first: Text, last: Text }

pub fn Ends.names(self) -> List<Text> {
  if @first == @last { [@first] } else { [@first, @last] }
}

pub fn Ends.real_count(self, corridor: Corridor) -> Int {
  [@first, @last].count(end => corridor.find(end) is not none)
}

pub spec fn Ends.are_real(self, corridor: Corridor) -> Bool {
  corridor.has_room(@first) and corridor.has_room(@last)
}

// A dash may join two ends, or be part of a name, as in B-1-B-9. The last reading is a single room.
pub fn readings(range: Str) -> List<Ends> {
  claim result.has(Ends { first: range, last: range })

  var found = List<Ends>()
  for (at, char) in unicode.char_indices(range) {
    if not is_dash(char) { continue }
    first = unicode.trim(range[..at])
    last = unicode.trim(range[at + char.utf8_size()..])
    if first != "" and last != "" { found.push(Ends { first, last }) }
  }

  found.push(Ends { first: range, last: range })
  found
}

// What speaks for a reading that has a missing end, strongest first.
pub type Evidence =
  // A real room and a name like it are a range, as 214-2018 is even if there's a suite 201-202.
  | like_ends_one_real
  // Failing that, 2-3 is a missing room if others are named like 2-1. As a range it would claim
  // all of floor 2, and cast doubt on that floor's valves.
  | named_like_a_room
  // A range's ends are usually alike, so B-1-B-10 splits in the middle, even if there's a room B.
  | like_ends
  | one_real_end  // This is all that shows where to split B-2-F.
  | nothing

pub fn Ends.evidence(self, range: Str, corridor: Corridor) -> Evidence {
  if @first == range {
    return if corridor.has_room_like(range) { :named_like_a_room } else { :nothing }
  }

  match (spelling.are_alike(@first, @last), @real_count(corridor) > 0) {
    (true, true) => :like_ends_one_real
    (true, false) => :like_ends
    (false, true) => :one_real_end
    (false, false) => :nothing
  }
}
