fn read_column<T: Owned>(
  text: Str,
  name: Str,
  read: fn(Row, Column) -> T fails BadLine,
) -> List<T> {
  var sheet = Sheet.open(text)
  column = sheet.column(name)
  sheet.read_rows().map(row => read(row, column))
}

fn names(text: Str) -> List<Text> { read_column(text, "name", (row, column) => row.text(column)) }

fn answers(text: Str) -> List<Bool> {
  read_column(text, "ok", (row, column) => row.yes_or_no(column))
}

fn row_lines(text: Str) -> List<Int> {
  var sheet = Sheet.open(text)
  sheet.read_rows().map(row => row.line)
}

test "a spreadsheet's export is read" {
  expect names("\u{feff}Floor, Name \r\n1, 101\u{a0}\r\n,\r\n\r\n2,\"a, b\"\r\n") == ["101", "a, b"]
  expect answers("ok\nyes\nNo\nY\nn\n") == [true, false, true, false]
}

test "a mistake is refused with its line" {
  expect names("") fails BadLine { line: 1, .. }
  expect names("room\n101\n") fails BadLine { line: 1, problem: "there's no column named name" }
  expect names("name,Name\n1,2\n") fails BadLine { line: 1, .. }
  expect names("name,x\n1,a\n\n,b\n") fails BadLine { line: 4, problem: "the name cell is blank" }
  expect names("name\n1\02\n") fails BadLine { line: 2, .. }
  expect answers("ok\nyes\nmaybe\n") fails BadLine { line: 3, .. }
}

test "a comma outside quotes is refused if it gives the row an extra cell" {
  expect names("name\n101-105,201-205\n") fails BadLine { line: 2, .. }
}

test "a note is never taken for part of a list, however like one it is" {
  expect names("name,notes\n101, 201\n101; 201,\n") == ["101", "101; 201"]
}

test "a row that's short of a cell is refused, since the rest may be in the wrong columns" {
  expect names("x,name,y\n101,a\n") fails BadLine { line: 2, .. }
}

test "columns that aren't read may share a name" {
  expect names("notes,name,{each("notes", "Notes")}\na,101,b\n") == ["101"]
}

// Returns whether each row's note is blank, or none if there's no such column.
fn blank_notes(text: Str) -> List<Bool>? {
  var sheet = Sheet.open(text)
  note = try sheet.optional_column("note")
  sheet.read_rows().map(row => row.is_blank(note))
}

test "an optional column may be absent or blank, and is refused if it's there twice" {
  expect blank_notes("name\n1\n") is none
  expect blank_notes("Note,name\na,1\n ,2\n") is some([false, true])
  expect blank_notes("name,note,note\n") fails BadLine { line: 1, .. }
}

fn note_warnings(text: Str) -> List<Text> {
  var sheet = Sheet.open(text)
  _ = sheet.optional_column("note")
  if not text.is_blank() { _ = sheet.column("name") }
  sheet.warnings()
}

test "other headings get a warning only if the optional column is absent, and they aren't blank" {
  expect note_warnings(",\n Nose ,NAME,, \u{a0},x y\n")
    == [`there's no column named note; ignoring "Nose", "x y"`]
  header = each("", "Name", "name,, ", "name,nose, Note ")
  expect note_warnings("{header}\n").is_empty()
}

test "a quote that's never closed is refused with its line" {
  expect names("name\n1\n\"2") fails BadLine { line: 3, .. }
}

test "a blank row is skipped, whatever its length, and even above the header" {
  expect names("name,x,y\n1,a,b\n{each("  ", ",", ",,,")}\n2,a,b\n") == ["1", "2"]
  expect names(",\nname,x\n1,a\n") == ["1"]
  expect names("\n\nroom\n1\n") fails BadLine { line: 3, problem: "there's no column named name" }
}

table Heading   | text: Str {
  unnamed       | ""
  notes         | "notes"
  capital_notes | " Notes"
  longer        | "name 2"
}

table BlankRow | text: Str {
  empty        | ""
  spaces       | " \u{a0}"
  one_comma    | ","
  many_commas  | ", ,,,,,,"
}

data DrawnRow { above: List<BlankRow>, filler: Heading }

test "other columns and blank rows never change what's read" (
  left: List<Heading>,
  right: List<Heading>,
  above_header: List<BlankRow>,
  lines: List<DrawnRow>,
) {
  var text = above_header.map(blank => "{blank.text}\n").join("")
  text.add(left.map(heading => "{heading.text},").join("") + "name")
  text.add(right.map(heading => ",{heading.text}").join("") + "\n")
  var expected = List<(Int, Text)>()
  for at, line in lines {
    for blank in line.above { text.add("{blank.text}\n") }
    expected.push((text.count("\n") + 1, "{at}"))
    text.add("{line.filler.text},".repeat(left.size) + "{at}")
    text.add(",{line.filler.text}".repeat(right.size) + "\n")
  }

  expect read_column(text, "name", (row, column) => (row.line, row.text(column))) == expected
}

table Typed   | text: Str {
  word        | "a"
  ditto       | "\""
  loose_ditto | "\" \t\u{a0}"
  long_note   | "\"a,\nb\""
}

// Random files nearly always have a quote that's never closed, so this tries every small one.
test "wherever ditto marks are typed, even in the header, each row is read or the file is refused" {
  line_end = each("\n", "\r\n")
  var files: List<List<Typed>> = [[]]
  for _ in 0..6 {
    files = files.flat_map(cells => Typed.all.map(cell => cells + [cell]))
  }

  for cells in files {
    var text = "", starts = List<Int>()
    for row in cells.chunks(2) {
      starts.push(text.count("\n") + 1)
      text.add(row.map(cell => cell.text).join(",") + line_end)
    }

    found = row_lines(text) catch _ {
      expect cells.has(:ditto) or cells.has(:loose_ditto)
      continue
    }

    expect (text, found) == (text, copy starts[1..])
  }
}

test "a cell of several lines is refused only if it begins with a line break or a comma" {
  (space, line_break) = (each("", " ", "\t\u{a0}"), each("\n", "\r\n", "\r"))
  for start in [line_break, "{line_break}a", ",{line_break}", ",a{line_break}b"] {
    expect names("name,x\n1,\"a\nb\"\n2,\"{space}{start}\"\n") fails BadLine { line: 4, .. }
  }

  expect names("name\n\"{space}{line_break}\"\n1\n") fails BadLine { line: 2, .. }
  for start in ["a{line_break}", "a,{line_break},b", ",a", ""] {
    expect names("name,x\n1,\"{space}{start}\"\n") == ["1"]
  }
}
