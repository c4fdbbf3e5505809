// What statements, catalog files and alias files share: they're CSV, often saved by a spreadsheet.
import csv
import system
import unicode

// Why a file can't be used, in words for whoever has to mend it.
pub data Invalid { reason: Text }

Invalid is Shown {
  fn text(self) -> LogLine { system.unquoted_line(@reason) }
}

// A row that isn't blank. Its cells are trimmed, and `line` is where it starts in the file.
pub data Row { line: Size, cells: List<Text> }

pub fn Row.invalid(self, reason: Str) -> Invalid { Invalid { reason: "line {@line}: {reason}" } }

pub fn rows(contents: [u8]) -> List<Row> {
  text = contents.utf8() else fail Invalid { reason: "it isn't UTF-8 text" }
  var reader = csv.reader(text, ','), found = List<Row>()
  while reader.next() catch e { fail Invalid { reason: "{e}" } } {
    cells = reader.row.map(cell => copy unicode.trim(cell))
    if cells.any(cell => not cell.is_empty()) { found.push(Row { line: reader.line, cells }) }
  }

  found
}

// Finds a column in this header row. Case doesn't matter.
pub fn Row.column(self, name: Str) -> Size {
  found = @cells.find_where(cell => cell.equals_no_case_ascii(name))
    else fail @invalid("the header has no {name} column")
  if @cells[found + 1..].any(cell => cell.equals_no_case_ascii(name)) {
    fail @invalid("the header has two {name} columns")
  }

  found
}

// A row of another width has usually been shifted by a comma that wasn't quoted.
pub fn Row.check_width(self, header: Row) {
  if @cells.size != header.cells.size {
    fail @invalid("it has {@cells.size} cells, and the header has {header.cells.size}")
  }
}

// The value of a row such as `total,12.50`, whichever cells around the two are empty.
pub fn Row.value_of(self, label: Str) -> Text? {
  [first, value] = @cells.filter(cell => not cell.is_empty()) else return none
  if first.equals_no_case_ascii(label) { value } else { none }
}
