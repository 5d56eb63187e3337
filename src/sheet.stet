// Reads the CSV files that the hotel keeps. Columns are found by name, and others are ignored.
import csv
import unicode

pub data BadLine { line: Int, problem: Text }

pub type Row { line: Int, cells: Map<Text, Text> }

// Leaves out rows that are wholly blank, which spreadsheets often add.
pub fn rows(text: Str, columns: [Str]) -> List<Row> {
  read_rows(text, columns) catch csv.ParseError(e) {
    fail BadLine { line: e.line, problem: "{e.kind.message()}" }
  }
}

fn read_rows(text: Str, columns: [Str]) -> List<Row> {
  var reader = csv.named_reader(text, ',')
  reader.rename_columns(name => unicode.trim(name).lower_ascii())
  for column in columns {
    if not reader.names.has(column) {
      fail BadLine { line: 1, problem: "there's no column named {column}" }
    }
  }

  var found = List<Row>()
  while reader.next() {
    if reader.row.all(cell => unicode.trim(cell).is_empty()) { continue }
    var cells = Map<Text, Text>()
    for column in columns {
      cells[column] = unicode.trim(reader.get(column) else panic("the header has this column"))
    }

    found.push(Row { line: reader.line, cells })
  }

  found
}

pub fn Row.refusal(self, take problem: Text) -> BadLine { BadLine { line: @line, problem } }

// Returns a cell that isn't blank, and is safe to print and to pass to C.
pub fn Row.text(self, column: Str) -> Text {
  cell = @cells.get(column) else panic("the column was named when the rows were read")
  if cell.is_empty() { fail @refusal("the {column} cell is blank") }
  if cell.chars.any(char => char.is_unsafe_to_print()) {
    fail @refusal("the {column} cell has a line break or another control character")
  }

  cell
}

// There's no default, since a wrong guess would leave a guest without notice.
pub fn Row.yes_or_no(self, column: Str) -> Bool {
  answer = @text(column)
  match answer.lower_ascii() {
    "yes" | "y" => true
    "no" | "n" => false
    else => fail @refusal("the {column} cell must be yes or no, but it's {answer}")
  }
}
