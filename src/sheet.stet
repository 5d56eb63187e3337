// Reads the CSV files that the hotel keeps. Columns are found by name, and others are ignored.
import csv
import unicode

const line_breaks = ascii_set("\r\n")

pub data BadLine { line: Int, problem: Text }

pub type Row { line: Int, cells: Map<Text, Text> }

// Leaves out rows that are wholly blank, which spreadsheets often add. An `optional` column that's
// absent is read as blank.
//
// This doesn't use csv.named_reader, which would also judge blank rows and the other columns.
pub fn rows(text: Str, columns: [Str], optional: [Str] = []) -> List<Row> {
  var reader = csv.reader(text, ',')
  header = next_filled(edit reader) else Line { number: 1, cells: [] }
  var positions = Map<Text, Int?>()
  for column in columns {
    positions[column] = header.position_of(column)
      else fail BadLine { line: header.number, problem: "there's no column named {column}" }
  }

  for column in optional { positions[column] = header.position_of(column) }
  var found = List<Row>()
  while next_filled(edit reader) is some(line) {
    if line.cells.size != header.cells.size {
      fail BadLine {
        line: line.number,
        problem: "a row has a different number of cells than the header",
      }
    }

    var cells = Map<Text, Text>()
    for column, position in positions {
      cells[column] = if position is some(at) { line.cells[at] } else { "" }
    }

    found.push(Row { line: line.number, cells })
  }

  found
}

// Returns the headings that might have been meant as `optional`. If it's absent, those are all that
// aren't blank or among `columns`.
pub fn stray_headings(text: Str, columns: [Str], optional: Str) -> List<Text> {
  var reader = csv.reader(text, ',')
  header = next_filled(edit reader) else return []
  if header.position_of(optional) is not none { return [] }
  header.cells.filter(heading => not heading.is_empty() and not columns.has(heading.lower_ascii()))
}

data Line { number: Int, cells: List<Text> }

// Returns the next row that isn't blank, with its cells trimmed.
fn next_filled(edit reader: csv.Reader) -> Line? {
  while advance(edit reader) {
    if reader.row.any(cell => may_be_ditto(cell)) {
      fail BadLine {
        line: reader.line,
        problem: "a quote may be a ditto mark, since its cell has several lines and begins with a line break or a comma",
      }
    }

    line = Line { number: reader.line, cells: reader.row.map(cell => unicode.trim(cell)) }
    if line.cells.any(cell => not cell.is_empty()) { return line }
  }

  none
}

// Two ditto marks read as the quotes around one cell, which swallows the rows between them. That
// cell begins with what followed the first mark, so this has to see it before it's trimmed.
fn may_be_ditto(cell: Str) -> Bool {
  line_end = cell.find_in(line_breaks) else return false
  first_line = unicode.trim(cell[..line_end])
  first_line.is_empty() or first_line.starts_with(",")
}

fn advance(edit reader: csv.Reader) -> Bool {
  reader.next() catch csv.ParseError(e) {
    fail BadLine { line: e.line, problem: "{e.kind.message()}" }
  }
}

fn Line.position_of(self, column: Str) -> Int? {
  names = @cells.map(cell => cell.lower_ascii())
  if names.count(name => name == column) > 1 {
    fail BadLine { line: @number, problem: "two columns are named {column}" }
  }

  names.find(column)
}

pub fn Row.refusal(self, take problem: Text) -> BadLine { BadLine { line: @line, problem } }

fn Row.cell(self, column: Str) -> Str {
  @cells.get(column) else panic("the column was named when the rows were read")
}

pub fn Row.is_blank(self, column: Str) -> Bool { @cell(column).is_empty() }

// Returns a cell that isn't blank, and is safe to print and to pass to C.
pub fn Row.text(self, column: Str) -> Text {
  cell = @cell(column)
  if cell.is_empty() { fail @refusal("the {column} cell is blank") }
  if cell.chars.any(char => char.is_unsafe_to_print()) {
    fail @refusal("the {column} cell has a line break or another control character")
  }

  cell
}

// There's no default, since a wrong guess would leave a guest without notice.
pub fn Row.yes_or_no(self, column: Str) -> Bool {
  answer = @text(column)
  match answer.lower_ascii() {
    "yes" | "y" => true
    "no" | "n" => false
    else => fail @refusal("the {column} cell must be yes or no, but it's {answer}")
  }
}
