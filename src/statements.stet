// Reads a sales statement, and accepts it only if it's whole.
import sha256
import system
import unicode
import ./money { Cents, Total }
import ./sheets { Invalid, Row, is_word }
import ./spellings { Columns, Spelling }

// `number` is the line's place in the statement's file.
pub data Line { number: Size, spelling: Spelling, amount: Cents }

pub const max_revision = 999_999_999

pub type Revision = Int where 1 <= it <= max_revision

// What a statement says, before its total has been checked.
pub data Contents {
  source: Text,
  number: Text,
  lines: List<Line>,
  total: Cents,
  revision: Revision = 1,
}

pub type Statement {
  pub readonly contents: Contents,
  // It has no statement row. The ledger doesn't save this.
  pub readonly is_numbered_by_name: Bool,
  pub readonly fingerprint: [u8; 32],
}
  claim @contents.lines.sum(line => line.amount) == @contents.total

// What makes two deliveries the same statement.
pub data Id { source: Text, number: Text }

// All that's left to know a file by if its name was its number, and it has been renamed.
pub data Likeness { source: Text, revision: Revision, fingerprint: [u8; 32] }

pub fn Statement.new(take contents: Contents, is_numbered_by_name: Bool = false) -> Statement {
  claim succeeds == ((old contents).lines.sum(line => line.amount) == (old contents).total)
  claim if succeeds { result.contents == old contents }
  claim if succeeds { result.is_numbered_by_name == is_numbered_by_name }

  var sum: Total = 0
  for line in contents.lines { sum += line.amount }
  if sum != contents.total {
    fail Invalid {
      reason: "its lines add up to {money.format(sum)}, but its total is {money.format(contents.total)}",
    }
  }

  fingerprint = fingerprint_of(contents.lines)
  Statement { contents, is_numbered_by_name, fingerprint }
}

pub fn Id.of(source: Str, number: Str) -> Id {
  Id.of_keys(spellings.name_key(source), spellings.name_key(number))
}

// A spreadsheet saves 0042 as 42, so the id of a number that's all digits has no leading zeros.
pub fn Id.of_keys(take source: Text, number: Str) -> Id {
  zeros = if number.bytes.all(byte => byte.is_digit()) { number.bytes.skip(0, "0") } else { 0 }
  Id { source, number: number[zeros..] }
}

pub fn Statement.id(self) -> Id { Id.of(@contents.source, @contents.number) }

// Tells a second delivery from a changed statement. The order of the lines doesn't affect it.
// The ledger saves some, so it has to stay the same from one release to the next.
fn fingerprint_of(lines: [Line]) -> [u8; 32] {
  var digests = lines.map(line => {
    Spelling { isrc, artist, title } = line.spelling
    sha256.sha256("{line.amount} {isrc.size} {artist.size} {isrc}{artist}{title}")
  })

  digests.sort()

  var hash = sha256.Sha256.new()
  for digest in digests { hash.add(digest) }
  hash.digest()
}

pub fn Statement.likeness(self) -> Likeness {
  Likeness { source: @id().source, revision: @contents.revision, fingerprint: @fingerprint }
}

// Only such a file is ever refused as a copy. A statement row says which statement a file is, and a
// file with no lines has nothing to count twice.
pub fn Statement.could_be_copy(self) -> Bool {
  @is_numbered_by_name and not @contents.lines.is_empty()
}

// The total comes last, so that a file that was cut short is never taken for a whole one.
// `file_name` is only used if there's no statement row.
pub fn parse(file: [u8], file_name: Str = "") -> Statement {
  rows = sheets.rows(file)
  has_number = rows.get(1) is some(second) and is_statement_row(second)
  if has_number and rows.size < 4 {
    fail Invalid { reason: "it needs a source row, a statement row, a header and a total row" }
  }

  if rows.size < 3 {
    fail Invalid { reason: "it needs a source row, a header and a total row" }
  }

  source = labeled(rows[0], "source")
  number = if has_number { labeled(rows[1], "statement") } else { number_in(file_name) }
  revision_at = if has_number { 2 } else { 1 }
  revision = revision_in(rows[revision_at])
  header_at = if revision is none { revision_at } else { revision_at + 1 }
  header = rows[header_at]
  columns = Columns.find(header)
  amount_column = header.column("amount")
  last = rows[rows.size - 1]
  total = amount_in(last, labeled(last, "total"))

  lines = rows[header_at + 1..rows.size - 1].map(row => {
    row.check_width(header)
    amount = amount_in(row, row.cells[amount_column])
    Line { number: row.line, spelling: columns.read(row), amount }
  })

  contents = Contents { source, number, lines, total, revision: revision else 1 }
  Statement.new(contents, is_numbered_by_name: not has_number)
}

// The name makes no difference to a file with a statement row.
pub proof fn row_outranks_name(file: [u8], name: Str, other_name: Str) {
  claim if parse(file, name) returns statement and not statement.is_numbered_by_name {
    parse(file, other_name) == statement
  }
}

// One with no value or several still counts, and is refused. A header may begin with a column named
// statement, but it goes on to name the columns that are read.
fn is_statement_row(row: Row) -> Bool {
  cells = row.cells.filter(cell => not cell.is_empty())
  is_header = cells.size > 2
    and cells.any(cell => ["isrc", "artist", "title", "amount"].any(word => is_word(cell, word)))
  is_word(cells[0], "statement") and not is_header
}

// `file_name` is as a folder's listing has it, with escapes for any bytes that aren't UTF-8.
fn number_in(file_name: Str) -> Text {
  raw = system.raw_name_bytes(file_name)
  name = raw.utf8() else fail needs_statement_row("its name isn't UTF-8")
  stem = if name.lower_ascii().ends_with(".csv") { name[..name.size - ".csv".size] } else { name }
  number = unicode.trim(stem)
  if number.is_empty() { fail needs_statement_row("its name gives no number") }
  number
}

fn needs_statement_row(why: Str) -> Invalid {
  Invalid { reason: "{why}, so add a statement row below its source row" }
}

// A header may begin with a column named revision, but it has more cells than a labeled row does.
fn revision_in(row: Row) -> Revision? {
  cell = try row.value_of("revision")
  if cell.parse_digits(10) is some(number) and Revision.of(number) is some(revision) {
    return revision
  }

  fail row.invalid("\"{cell}\" isn't a revision from 1 to {max_revision}")
}

fn labeled(row: Row, label: Str) -> Text {
  row.value_of(label) else fail row.invalid("expected the {label} row")
}

fn amount_in(row: Row, cell: Str) -> Cents {
  money.parse(cell) else fail row.invalid("\"{cell}\" isn't an amount in whole cents")
}
