// How a room's name is written, apart from which room it is.

// Turns each digit into 0 and each letter into A, so 3B and 4F have one form, and 31 has another.
pub fn form(name: Str) -> Text {
  var shape = ""
  for char in name.chars {
    shape.push_char(match char {
      '0'..='9' => '0'
      'A'..='Z' | 'a'..='z' => 'A'
      else => char
    })
  }

  shape
}

expect form("West 12-b") == "AAAA 00-A"
