// What statements, catalog files and alias files share: they're CSV, often saved by a spreadsheet.
import csv
import system
import unicode

// Why a file can't be used, in words for whoever has to mend it.
pub data Invalid { reason: Text }

Invalid is Shown {
  fn text(self) -> LogLine { system.unquoted_line(@reason) }
}

// A row that isn't blank. Its cells are trimmed, and `line` is where it starts in the file.
pub data Row { line: Size, cells: List<Text> }

pub fn Row.invalid(self, reason: Str) -> Invalid { Invalid { reason: "line {@line}: {reason}" } }

pub fn rows(contents: [u8]) -> List<Row> {
  text = contents.utf8() else fail Invalid { reason: "it isn't UTF-8 text" }
  var reader = csv.reader(text, ','), found = List<Row>()
  while reader.next() catch e { fail Invalid { reason: "{e}" } } {
    cells = reader.row.map(cell => copy unicode.trim(cell))
    if cells.any(cell => not cell.is_empty()) { found.push(Row { line: reader.line, cells }) }
  }

  found
}

// Turkish pairs i with İ and ı with I, so where case is ignored the four have to be one letter.
// This turns İ and ı into I and i, and leaves any accents as separate characters.
pub fn with_plain_i(text: Str) -> Text {
  if not ["ı", "İ", "\u{307}"].any(odd => text.contains(odd)) { return text }

  var plain = "", is_on_i = false
  for c in unicode.nfd(text).chars {
    if unicode.category(c) != :nonspacing_mark { is_on_i = c is 'I' | 'i' | 'ı' }
    if is_on_i and c == '\u{307}' { continue }  // This is the dot of İ.
    plain.push_char(if c == 'ı' { 'i' } else { c })
  }

  plain
}

// Whether the cell is this label or column name, in any case.
pub fn is_word(cell: Str, word: Str) -> Bool { with_plain_i(cell).equals_no_case_ascii(word) }

// Finds a column in this header row. Case doesn't matter.
pub fn Row.column(self, name: Str) -> Size {
  // Earlier releases ignored TİTLE beside title, and the ledger may hold such a file.
  is_plain = @cells.any(cell => cell.equals_no_case_ascii(name))
  are_named = @cells.map(cell => is_word(cell, name) and (cell.is_ascii() or not is_plain))
  found = are_named.find(true) else fail @invalid("the header has no {name} column")
  if are_named[found + 1..].has(true) { fail @invalid("the header has two {name} columns") }

  found
}

// A row of another width has usually been shifted by a comma that wasn't quoted.
pub fn Row.check_width(self, header: Row) {
  if @cells.size != header.cells.size {
    fail @invalid("it has {@cells.size} cells, and the header has {header.cells.size}")
  }
}

// The value of a row such as `total,12.50`, whichever cells around the two are empty.
pub fn Row.value_of(self, label: Str) -> Text? {
  [first, value] = @cells.filter(cell => not cell.is_empty()) else return none
  if is_word(first, label) { value } else { none }
}
