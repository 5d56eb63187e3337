// Expands handwritten ranges, such as "201-218, 3A-3F", against the real rooms.
import unicode
import ./corridor { Corridor, RoomId, separators }
import ./spelling
import ./version_order { VersionOrder }

pub type Flaw =
  | missing_end(Text)
  | unlike_end(end: Text, nearest: Text)  // A missing end looks like a slip, as in 201-2018.
  | uneven_padding(Text, Text)
  | misplaced(room: Text)  // Zero padding decides whether this room is in the range.
  | backwards
  | no_rooms
  | ambiguous  // The rooms' own names have dashes, and the range can be read in several ways.

// After the other flaws, a range still has one plain meaning.
pub table leaves_doubt(flaw: Flaw) -> Bool {
  :missing_end(_)       => false
  :unlike_end(_, _)     => true
  :uneven_padding(_, _) => false
  :misplaced(_)         => true
  :backwards            => true
  :no_rooms             => true
  :ambiguous            => true
}

pub data Flag { range: Text, flaw: Flaw }

pub fn is_plain(flags: [Flag]) -> Bool { not flags.any(flag => leaves_doubt(flag.flaw)) }

pub data Expansion { rooms: Set<RoomId>, flags: List<Flag> }

pub fn expand(corridor: Corridor, written: Str) -> Expansion {
  ranges = written.split_in(separators).map(part => unicode.trim(part)).filter(part => part != "")
  var rooms = Set<RoomId>(), flags = List<Flag>()
  if ranges.is_empty() { flags.push(Flag { range: written, flaw: :no_rooms }) }
  for range in ranges {
    meaning = expand_range(corridor, range)
    rooms.extend(meaning.rooms)
    for flaw in meaning.flaws { flags.push(Flag { range, flaw }) }
  }

  Expansion { rooms, flags }
}

// A single room is a range whose ends are the same.
data Ends { first: Text, last: Text }

fn Ends.names(self) -> List<Text> {
  if @first == @last { [@first] } else { [@first, @last] }
}

fn Ends.real_count(self, corridor: Corridor) -> Int {
  [@first, @last].count(end => corridor.find(end) is not none)
}

// A dash may join two ends, or be part of a name, as in B-1-B-9. The last reading is a single room.
fn readings(range: Str) -> List<Ends> {
  var found = List<Ends>()
  for (at, char) in unicode.char_indices(range) {
    if char is not '-' | '–' | '—' { continue }
    first = unicode.trim(range[..at])
    last = unicode.trim(range[at + char.utf8_size()..])
    if first != "" and last != "" { found.push(Ends { first, last }) }
  }

  found.push(Ends { first: range, last: range })
  found
}

// What a range covers if these are its ends.
data Meaning { ends: Ends, rooms: List<RoomId>, flaws: List<Flaw> }

fn Meaning.of(corridor: Corridor, ends: Ends) -> Meaning {
  rooms = corridor.between(ends.first, ends.last)
  flaws = end_flaws(corridor, ends, rooms) + padding_flaws(corridor, ends, rooms)
  Meaning { ends, rooms, flaws }
}

fn expand_range(corridor: Corridor, range: Str) -> Meaning {
  candidates = readings(range)
  exact = candidates.filter(ends => ends.real_count(corridor) == 2)
  whole = Ends { first: range, last: range }
  if exact.size > 1 {
    return Meaning { ends: whole, rooms: [], flaws: [:ambiguous] }
  }

  if corridor.find(range) is some(room) { return Meaning { ends: whole, rooms: [room], flaws: [] } }
  if exact is [ends] { return Meaning.of(corridor, ends) }

  likeliest(corridor, range, candidates.map(ends => Meaning.of(corridor, ends)))
}

// Chooses among readings that each have a missing end, as all of B-1-B-9's do if the rooms are B-2
// to B-8.
fn likeliest(corridor: Corridor, range: Str, meanings: [Meaning]) -> Meaning {
  plain = meanings.filter(meaning => not meaning.flaws.any(flaw => leaves_doubt(flaw)))
  match plain {
    [only] => only
    [first, ..] => Meaning { ..first, flaws: first.flaws + [:ambiguous] }
    [] => meanings.max_by(meaning => {
      ends = meaning.ends
      is_split_evenly = ends.first != range and spelling.are_alike(ends.first, ends.last)
      (is_split_evenly, ends.real_count(corridor))
    }) else panic("a range has a reading")
  }
}

fn end_flaws(corridor: Corridor, ends: Ends, covered: [RoomId]) -> List<Flaw> {
  var flaws = List<Flaw>()
  for end in ends.names() {
    if corridor.find(end) is not none { continue }
    flaws.push(:missing_end(end))
    nearest = if end == ends.first { covered.first() } else { covered.last() }
    name = corridor.rooms[nearest else continue].name
    if spelling.form(name) != spelling.form(end) { flaws.push(:unlike_end(end, name)) }
  }

  if VersionOrder.compare(ends.first, ends.last) > 0 {
    flaws.push(:backwards)
  } else if covered.is_empty() {
    flaws.push(:no_rooms)
  }

  flaws
}

fn padding_flaws(corridor: Corridor, ends: Ends, covered: [RoomId]) -> List<Flaw> {
  var flaws = List<Flaw>()
  if spelling.paddings_clash(ends.first, ends.last) {
    flaws.push(:uneven_padding(ends.first, ends.last))
  }

  for end in ends.names() {
    if corridor.find(end) is none and corridor.between_unpadded(end, end).min() is some(twin) {
      flaws.push(:uneven_padding(end, corridor.rooms[twin].name))
    }
  }

  // If a single room is missing, its twin has been named above.
  is_missing_room = ends.first == ends.last and covered.is_empty()
  if not is_missing_room and first_misplaced(corridor, ends, covered) is some(room) {
    flaws.push(:misplaced(corridor.rooms[room].name))
  }

  // The rooms inside may still clash, with each other or with an end, as 3 does in 01-12.
  if flaws.is_empty() {
    names = [ends.first[..], ends.last[..]] + covered.map(room => corridor.rooms[room].name[..])
    if spelling.find_clash(names) is some((a, b)) { flaws.push(:uneven_padding(a, b)) }
  }

  flaws
}

// strverscmp puts 03 before 1, so 1-12 leaves out a room that its writer surely meant, and 05-12
// takes in 3A. A room that's left out only counts if it's padded or is named like an end, since
// nobody means 3A by 001-018.
fn first_misplaced(corridor: Corridor, ends: Ends, covered: [RoomId]) -> RoomId? {
  written = Set.of(covered)
  meant = Set.of(corridor.between_unpadded(ends.first, ends.last))
  disputed = written.difference(meant).union(meant.difference(written)).keys().sorted()
  disputed.first_where(room => {
    name = corridor.rooms[room].name
    written.has(room)
      or spelling.unpadded(name) != name
      or ends.names().any(end => spelling.are_alike(end, name))
  })
}
