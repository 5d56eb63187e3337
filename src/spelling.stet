// How a room's name is written, apart from which room it is.
import unicode

const digits = ascii_set("0123456789")

// Drops the zeros in front of each number, so B-007 becomes B-7.
pub fn unpadded(name: Str) -> Text {
  var kept = "", is_in_number = false
  for (at, char) in unicode.char_indices(name) {
    is_padding = char == '0' and not is_in_number and name.skip(at, digits) > at + 1
    if is_padding { continue }
    kept.push_char(char)
    is_in_number = char is '0'..='9'
  }

  kept
}

// Turns each digit into 0 and each English letter into A or a, so 3B has the form of 04F, but not
// of 3f. Other letters are kept, since É and the Cyrillic С sort after Z, far from their
// look-alikes.
pub fn form(name: Str) -> Text {
  var shape = ""
  for char in unpadded(name).chars { shape.push_char(kind(char)) }
  shape
}

// Turns each whole number into 0 and each letter into a, so 3B, 12f and 5Ж have one pattern.
pub fn pattern(name: Str) -> Text {
  var shape = ""
  for char in name.chars {
    if char.is_digit() and shape.ends_with("0") { continue }
    shape.push_char(if unicode.is_letter(char) { 'a' } else { kind(char) })
  }

  shape
}

table kind(char: Char) -> Char {
  '0'..='9' => '0'
  'A'..='Z' => 'A'
  'a'..='z' => 'a'
  else      => char
}

// Whether two names could belong to one numbering, as 9 and 012 could, but not 9, 3A and B1.
pub fn are_alike(a: Str, b: Str) -> Bool { pattern(a) == pattern(b) }

data Width { size: Int, is_padded: Bool }

// All that a clash depends on. `widths` has an item for each number in the name.
pub type Padding { pattern: Text, widths: List<Width> }

pub fn Padding.of(name: Str) -> Padding {
  var widths = List<Width>(), at = 0
  while name[at..].find_in(digits) is some(offset) {
    start = at + offset
    at = name.skip(start, digits)
    widths.push(Width { size: at - start, is_padded: name[start] == '0' })
  }

  Padding { pattern: pattern(name), widths }
}

fn Padding.is_wider_than(self, other: Padding) -> Bool {
  @pattern == other.pattern and any at, width in @widths {
    width.is_padded and other.widths.get(at) is some(same) and same.size < width.size
  }
}

fn Padding.clashes_with(self, other: Padding) -> Bool {
  @is_wider_than(other) or other.is_wider_than(self)
}

// Whether one name pads a number to a width that the other doesn't reach, as with 01 and 9.
pub fn paddings_clash(a: Str, b: Str) -> Bool { Padding.of(a).clashes_with(Padding.of(b)) }

// Whether two names are alike and their paddings don't clash, as with 09 and 10.
pub fn are_padded_alike(a: Str, b: Str) -> Bool {
  (one, other) = (Padding.of(a), Padding.of(b))
  one.pattern == other.pattern and not one.clashes_with(other)
}

// Returns two of the names whose paddings clash. It compares every pair, so pass few names.
pub fn find_clash(names: [Str]) -> (Text, Text)? {
  claim if result is none {
    every a in names {
      every b in names { not paddings_clash(a, b) }
    }
  }

  claim if result is some((a, b)) { names.has(a) and names.has(b) and paddings_clash(a, b) }

  paddings = names.map(name => Padding.of(name))
  for at, wide in paddings {
    if not wide.widths.any(width => width.is_padded) { continue }
    if paddings.find_where(each => wide.is_wider_than(each)) is some(narrow) {
      return (names[at], names[narrow])
    }
  }

  none
}
