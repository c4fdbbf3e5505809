// Reads a sales statement, and accepts it only if it's whole.
import sha256
import ./money { Cents, Total }
import ./sheets { Invalid, Row }
import ./spellings { Columns, Spelling }

// `number` is the line's place in the statement's file.
pub data Line { number: Size, spelling: Spelling, amount: Cents }

pub const max_revision = 999_999_999

pub type Revision = Int where 1 <= it <= max_revision

// What a statement says, before its total has been checked.
pub data Contents {
  source: Text,
  number: Text,
  lines: List<Line>,
  total: Cents,
  revision: Revision = 1,
}

pub type Statement { pub readonly contents: Contents }
  claim @contents.lines.sum(line => line.amount) == @contents.total

// What makes two deliveries the same statement. A file's name is no part of it.
pub data Id { source: Text, number: Text }

// An id, and how many leading zeros its number was written with.
pub data Heading { id: Id, zeros: Size }

pub fn Statement.new(take contents: Contents) -> Statement {
  claim succeeds == ((old contents).lines.sum(line => line.amount) == (old contents).total)
  claim if succeeds { result.contents == old contents }

  var sum: Total = 0
  for line in contents.lines { sum += line.amount }
  if sum != contents.total {
    fail Invalid {
      reason: "its lines add up to {money.format(sum)}, but its total is {money.format(contents.total)}",
    }
  }

  Statement { contents }
}

// A spreadsheet saves 0042 as 42, so the id of a number that's all digits has no leading zeros.
pub fn Statement.heading(self) -> Heading {
  number = spellings.name_key(@contents.number)
  zeros = if number.bytes.all(byte => byte.is_digit()) { number.bytes.skip(0, "0") } else { 0 }
  Heading {
    id: Id { source: spellings.name_key(@contents.source), number: number[zeros..] },
    zeros,
  }
}

pub fn Statement.id(self) -> Id { @heading().id }

// Tells a second delivery from a changed statement. The order of the lines doesn't affect it.
pub fn Statement.fingerprint(self) -> [u8; 32] {
  var digests = @contents.lines.map(line => {
    Spelling { isrc, artist, title } = line.spelling
    sha256.sha256("{line.amount} {isrc.size} {artist.size} {isrc}{artist}{title}")
  })

  digests.sort()

  var hash = sha256.Sha256.new()
  for digest in digests { hash.add(digest) }
  hash.digest()
}

// The total comes last, so that a file that was cut short is never taken for a whole one.
pub fn parse(file: [u8]) -> Statement {
  rows = sheets.rows(file)
  if rows.size < 4 {
    fail Invalid { reason: "it needs a source row, a statement row, a header and a total row" }
  }

  source = labeled(rows[0], "source")
  number = labeled(rows[1], "statement")
  revision = revision_in(rows[2])
  header_at = if revision is none { 2 } else { 3 }
  header = rows[header_at]
  columns = Columns.find(header)
  amount_column = header.column("amount")
  last = rows[rows.size - 1]
  total = amount_in(last, labeled(last, "total"))

  lines = rows[header_at + 1..rows.size - 1].map(row => {
    row.check_width(header)
    amount = amount_in(row, row.cells[amount_column])
    Line { number: row.line, spelling: columns.read(row), amount }
  })

  Statement.new(Contents { source, number, lines, total, revision: revision else 1 })
}

// A header may begin with a column named revision, but it has more cells than a labeled row does.
fn revision_in(row: Row) -> Revision? {
  cell = try row.value_of("revision")
  if cell.parse_digits(10) is some(number) and Revision.of(number) is some(revision) {
    return revision
  }

  fail row.invalid("\"{cell}\" isn't a revision from 1 to {max_revision}")
}

fn labeled(row: Row, label: Str) -> Text {
  row.value_of(label) else fail row.invalid("expected the {label} row")
}

fn amount_in(row: Row, cell: Str) -> Cents {
  money.parse(cell) else fail row.invalid("\"{cell}\" isn't an amount in whole cents")
}
