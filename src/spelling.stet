// How a room's name is written, apart from which room it is.
import unicode

const digits = ascii_set("0123456789")

// Drops the zeros in front of each number, so B-007 becomes B-7.
pub fn unpadded(name: Str) -> Text {
  var kept = "", is_in_number = false
  for (at, char) in unicode.char_indices(name) {
    is_padding = char == '0' and not is_in_number and name.skip(at, digits) > at + 1
    if is_padding { continue }
    kept.push_char(char)
    is_in_number = char is '0'..='9'
  }

  kept
}

// Turns each digit into 0 and each letter into A, so 3B and 04F have one form, and 31 has another.
pub fn form(name: Str) -> Text {
  var shape = ""
  for char in unpadded(name).chars { shape.push_char(kind(char)) }
  shape
}

// Like `form`, but with one 0 for a whole number, so 3B and 12F have one pattern.
fn pattern(name: Str) -> Text {
  var shape = ""
  for char in name.chars {
    if not (char.is_digit() and shape.ends_with("0")) { shape.push_char(kind(char)) }
  }

  shape
}

table kind(char: Char) -> Char {
  '0'..='9'              => '0'
  'A'..='Z' or 'a'..='z' => 'A'
  else                   => char
}

// Whether two names could belong to one numbering, as 9 and 012 could, but not 9, 3A and B1.
pub fn are_alike(a: Str, b: Str) -> Bool { pattern(a) == pattern(b) }

// Whether one name pads a number to a width that the other doesn't reach, as with 01 and 9.
pub fn paddings_clash(a: Str, b: Str) -> Bool {
  are_alike(a, b) and (is_padded_wider(a, b) or is_padded_wider(b, a))
}

fn is_padded_wider(name: Str, other: Str) -> Bool {
  others = numbers(other)
  for at, number in numbers(name) {
    if number.starts_with("0") and others.get(at) is some(same) and same.size < number.size {
      return true
    }
  }

  false
}

fn numbers(name: Str) -> List<Text> {
  var found = List<Text>(), at = 0
  while name[at..].find_in(digits) is some(offset) {
    start = at + offset
    at = name.skip(start, digits)
    found.push(name[start..at])
  }

  found
}
