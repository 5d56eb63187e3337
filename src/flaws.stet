// What can be wrong with a handwritten range, and which of it leaves the range's rooms in doubt.

pub type Flaw =
  | missing_end(Text)
  | unlike_end(end: Text, nearest: Text)  // A missing end looks like a slip, as in 201-2018.
  | uneven_padding(Text, Text)
  | misplaced(room: Text)        // Zero padding decides whether this room is in the range.
  | left_out(rooms: List<Text>)  // Padding leaves these out, but they're unlike the ends.
  | backwards
  | no_rooms
  | ambiguous  // The rooms' own names have dashes, and the range can be read in several ways.

pub data Flag { range: Text, flaw: Flaw }

// A valve whose rooms are in doubt isn't trusted, and such a repair isn't planned. The other flaws
// are only reported.
pub table leaves_doubt(flaw: Flaw) -> Bool {
  :missing_end(_)       => true
  :unlike_end(_, _)     => true
  :uneven_padding(_, _) => false
  :misplaced(_)         => true
  :left_out(_)          => false
  :backwards            => true
  :no_rooms             => true
  :ambiguous            => true
}

pub fn is_in_doubt(flags: [Flag]) -> Bool { flags.any(flag => leaves_doubt(flag.flaw)) }

// 209-219 is in doubt only because there's no 219. This tells such a range from one like 201-2018,
// which has more wrong with it.
pub fn has_doubt_besides_missing_ends(flaws: [Flaw]) -> Bool {
  flaws.any(flaw => leaves_doubt(flaw) and flaw is not :missing_end(_))
}
