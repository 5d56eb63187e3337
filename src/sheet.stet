// Reads the CSV files that the hotel keeps. Columns are found by name, and others are ignored.
import csv
import unicode

const line_breaks = ascii_set("\r\n")

pub data BadLine { line: Int, problem: Text }

// A file that's being read. Ask for the columns that it must have, and then read its rows.
//
// This doesn't use csv.named_reader, which would also judge blank rows and the other columns.
pub type Sheet {
  reader: csv.Reader,
  header: Row,
  used: List<Int> = [],     // The positions of the columns that have been asked for.
  absent: List<Text> = [],  // The optional columns that have been asked for in vain.
}

pub type Column { pub readonly name: Text, position: Int }

// The cells are trimmed, and kept end to end in one text. A file's rows are all held at once, and a
// text for each cell is slow if there are many other columns.
pub type Row { line: Int, joined: Text, ends: List<Int> }

// Reads just the header.
pub fn Sheet.open(text: Str) -> Sheet {
  var reader = csv.reader(text, ',')
  header = next_filled(edit reader) else Row.new(1, [])
  Sheet { reader, header }
}

pub fn Sheet.column(edit self, name: Str) -> Column {
  @optional_column(name) else fail @header.refusal("there's no column named {name}")
}

pub fn Sheet.optional_column(edit self, name: Str) -> Column? {
  headings = @header.cells().map(cell => cell.lower_ascii())
  if headings.count(heading => heading == name) > 1 {
    fail @header.refusal("two columns are named {name}")
  }

  position = headings.find(name) else {
    @absent.push(name)
    return none
  }

  @used.push(position)
  Column { name, position }
}

// Leaves out rows that are wholly blank, which spreadsheets often add.
pub fn Sheet.read_rows(edit self) -> List<Row> {
  var rows = List<Row>()
  while next_filled(edit @reader) is some(row) {
    if row.ends.size != @header.ends.size {
      fail row.refusal("a row has a different number of cells than the header")
    }

    rows.push(row)
  }

  rows
}

// If an optional column is absent, any heading that wasn't asked for may have been meant as it.
pub fn Sheet.warnings(self) -> List<Text> {
  var ignored = List<Text>()
  for position, heading in @header.cells() {
    if not heading.is_empty() and not @used.has(position) { ignored.push("\"{heading}\"") }
  }

  if ignored.is_empty() { return [] }
  @absent.map(name => "there's no column named {name}; ignoring {ignored.join(", ")}")
}

// Returns the next row that isn't blank.
fn next_filled(edit reader: csv.Reader) -> Row? {
  while advance(edit reader) {
    if reader.row.any(cell => may_be_ditto(cell)) {
      fail BadLine {
        line: reader.line,
        problem: "a quote may be a ditto mark, since its cell has several lines and begins with a line break or a comma",
      }
    }

    row = Row.new(reader.line, reader.row)
    if not row.joined.is_empty() { return row }
  }

  none
}

// Two ditto marks read as the quotes around one cell, which swallows the rows between them. That
// cell begins with what followed the first mark, so this has to see it before it's trimmed.
fn may_be_ditto(cell: Str) -> Bool {
  line_end = cell.find_in(line_breaks) else return false
  first_line = unicode.trim(cell[..line_end])
  first_line.is_empty() or first_line.starts_with(",")
}

fn advance(edit reader: csv.Reader) -> Bool {
  reader.next() catch csv.ParseError(e) {
    fail BadLine { line: e.line, problem: "{e.kind.message()}" }
  }
}

fn Row.new(line: Int, cells: [Text]) -> Row {
  var joined = "", ends = List<Int>()
  for cell in cells {
    joined.add(unicode.trim(cell))
    ends.push(joined.size)
  }

  Row { line, joined, ends }
}

fn Row.cell(self, position: Int) -> Str {
  start = if position == 0 { 0 } else { @ends[position - 1] }
  @joined[start..@ends[position]]
}

fn Row.cells(self) -> List<Str> { List.filled_by(@ends.size, position => @cell(position)) }

pub fn Row.refusal(self, take problem: Text) -> BadLine { BadLine { line: @line, problem } }

pub fn Row.is_blank(self, column: Column) -> Bool { @cell(column.position).is_empty() }

// Returns a cell that isn't blank, and is safe to print and to pass to C.
pub fn Row.text(self, column: Column) -> Text {
  cell = @cell(column.position)
  if cell.is_empty() { fail @refusal("the {column.name} cell is blank") }
  if cell.chars.any(char => char.is_unsafe_to_print()) {
    fail @refusal("the {column.name} cell has a line break or another control character")
  }

  cell
}

// There's no default, since a wrong guess would leave a guest without notice.
pub fn Row.yes_or_no(self, column: Column) -> Bool {
  answer = @text(column)
  match answer.lower_ascii() {
    "yes" | "y" => true
    "no" | "n" => false
    else => fail @refusal("the {column.name} cell must be yes or no, but it's {answer}")
  }
}
