// The statements that have been counted, and their lines. Nothing here touches a file.
import ./accounts { Account }
import ./catalogs { Catalog }
import ./money { Cents, Total }
import ./piles { Line, Piles, Removed, Review }
import ./spellings { Spelling }
import ./statements { Heading, Id, Revision, Statement }

// What's remembered of one revision of a statement, apart from its lines.
pub data Receipt {
  heading: Heading,
  source: Text,
  number: Text,
  // The position of the statement's first receipt.
  place: Size,
  revision: Revision,
  total: Cents,
  fingerprint: [u8; 32],
  is_replaced: Bool = false,
}

fn Receipt.standing_total(self) -> Cents {
  if @is_replaced { 0 } else { @total }
}

pub type Books {
  // These are in the order that they were counted. A replaced one stays, but has no lines.
  pub readonly receipts: List<Receipt> = [],
  pub readonly piles: Piles,
  // The positions of each id's receipts that haven't been replaced. Only old books have several.
  standing: Map<Id, List<Size>> = Map(),
}
  // No cent is lost or made up.
  claim piles.all_cents(@piles.list) == @receipts.sum(receipt => receipt.standing_total())
  // Nor does one go from one statement to another.
  claim every at: Size {
    piles.statement_cents(@piles.list, at) == (@receipts.get(at)?.standing_total() else 0)
  }
  claim every at, receipt in @receipts {
    @standing.get(receipt.heading.id) is some(found) and found.has(at) == not receipt.is_replaced
  }
  claim every id, found in @standing {
    found.size > 0 and every at in found { @receipts.get(at)?.heading.id == id }
  }

pub fn Books.new(take catalog: Catalog) -> Books { Books { piles: Piles.new(catalog) } }

pub type Delivery =
  | counted                  // the statement is new
  | replaced(List<Removed>)  // it's a higher revision, and these lines have left the books
  | repeated                 // this revision has been counted, with the same lines
  | changed                  // this revision has been counted, with other lines
  | superseded               // a higher revision has been counted

fn first_receipt(statement: Statement, place: Size) -> Receipt {
  statements.Contents { source, number, revision, total, .. } = statement.contents
  Receipt {
    heading: statement.heading(),
    source,
    number,
    place,
    revision,
    total,
    fingerprint: statement.fingerprint(),
  }
}

// The statement keeps the spelling and the place that it had.
fn Receipt.revised(self, statement: Statement) -> Receipt {
  statements.Contents { revision, total, .. } = statement.contents
  Receipt { ..self, revision, total, fingerprint: statement.fingerprint() }
}

// The lines of one spelling, as the books hold them for the statement at `position`.
spec fn filed(lines: [statements.Line], spelling: Spelling, position: Size) -> [Line] {
  lines
    .filter(line => line.spelling == spelling)
    .map(line => Line { statement: position, number: line.number, amount: line.amount })
}

// `now` is `was` with this statement counted.
spec fn is_added(statement: Statement, was: Books, now: Books) -> Bool {
  lines = statement.contents.lines

  // Its receipt goes last, so the earlier lines still point to theirs.
  has_receipt = now.receipts == was.receipts + [first_receipt(statement, was.receipts.size)]

  // Each line is filed once, under its own spelling and that receipt.
  has_lines = every spelling: Spelling {
    now.piles.lines_of(spelling)
      == was.piles.lines_of(spelling) + filed(lines, spelling, was.receipts.size)
  }

  has_balances = every account: Account {
    account.balance(now.piles.list)
      == account.balance(was.piles.list)
        + account.of_sales(lines, was.receipts.size, now.piles.catalog)
  }

  has_receipt and has_lines and has_balances and identical(now.piles.catalog, was.piles.catalog)
}

pub spec fn Books.has_counted(self, id: Id) -> Bool {
  any receipt in @receipts { receipt.heading.id == id }
}

spec fn has_version(receipts: [Receipt], id: Id, fingerprint: [u8; 32]) -> Bool {
  any receipt in receipts {
    receipt.heading.id == id and receipt.fingerprint == fingerprint
  }
}

pub fn Books.add(edit self, statement: Statement) -> Delivery {
  // A statement is counted if and only if its id is new, and otherwise nothing changes.
  claim (result == :counted) == not (old self).has_counted(statement.id())
  claim if result == :counted {
    is_added(statement, old self, self)
  } else {
    identical(self, old self)
  }

  // It's a repeat of any version that was counted under its id.
  claim (result == :repeated) == has_version(old @receipts, statement.id(), statement.fingerprint())

  earlier = @standing.get(statement.id()) else {
    @restore(statement)
    return :counted
  }

  counted = @receipts[earlier[0]].revision
  if statement.contents.revision > counted { return :replaced(@replace(statement)) }
  if statement.contents.revision < counted { return :superseded }

  fingerprint = statement.fingerprint()
  if earlier.any(at => @receipts[at].fingerprint == fingerprint) { :repeated } else { :changed }
}

// The statement is new, or is another spelling of one. Earlier releases counted 0042 and 42 as two
// statements, and their books keep both.
pub fn Books.can_restore(self, statement: Statement) -> Bool {
  heading = statement.heading()
  earlier = @standing.get(heading.id) else return true
  earlier.all(at => {
    @receipts[at].heading != heading and @receipts[at].revision == statement.contents.revision
  })
}

// Puts back a statement that the ledger has counted.
pub fn Books.restore(edit self, statement: Statement) {
  proved require @can_restore(statement)
  claim is_added(statement, old self, self)

  position = @receipts.size
  file_lines(edit @piles, statement.contents.lines, position)
  @receipts.push(first_receipt(statement, position))
  @standing.get_or_insert(statement.id(), []).push(position)
}

fn Books.replace(edit self, statement: Statement) -> List<Removed> {
  position = @receipts.size
  earlier = replace(edit @standing[statement.id()], [position])
  file_lines(edit @piles, statement.contents.lines, position)
  @receipts.push(@receipts[earlier[0]].revised(statement))

  var removed = List<Removed>()
  for at in earlier {
    removed.append(@piles.remove(at))
    @receipts[at].is_replaced = true
  }

  removed
}

fn file_lines(edit all: Piles, lines: [statements.Line], position: Size) {
  for at, line in lines {
    invariant piles.all_cents(all.list)
      == piles.all_cents(old all.list) + lines[..at].sum(each => each.amount)
    invariant every other: Size {
      piles.statement_cents(all.list, other)
        == piles.statement_cents(old all.list, other)
          + (if other == position { lines[..at].sum(each => each.amount) } else { 0 })
    }

    invariant every account: Account {
      account.balance(all.list)
        == account.balance(old all.list) + account.of_sales(lines[..at], position, all.catalog)
    }

    invariant every spelling: Spelling {
      all.lines_of(spelling)
        == (old all).lines_of(spelling) + filed(lines[..at], spelling, position)
    }

    all.add(line.spelling, Line { statement: position, number: line.number, amount: line.amount })
  }
}

pub fn Books.set_catalog(edit self, take next: Catalog) -> Review {
  claim identical(@piles.catalog, old next) and identical(@receipts, old @receipts)
  claim piles.keeps_lines(old @piles.list, @piles.list)
  claim piles.are_changes(result.moves, old @piles.list, @piles.list)
  claim every account: Account {
    account.balance(@piles.list)
      == account.balance(old @piles.list) + account.of_moves(result.moves, @piles.list)
  } by {
    accounts.moves_make_the_difference(account, result.moves, old @piles.list, @piles.list)
  }

  @piles.set_catalog(next)
}

pub data Totals { stated: Total = 0, matched: Total = 0, parked: Total = 0 }

pub fn Books.totals(self) -> Totals {
  claim result.matched + result.parked == result.stated
  claim result.stated == @receipts.sum(receipt => receipt.standing_total())
  claim result.matched == piles.matched_cents(@piles.list)
  claim result.parked == piles.parked_cents(@piles.list)

  var stated: Total = 0, matched: Total = 0, parked: Total = 0
  for at, receipt in @receipts {
    invariant stated == @receipts[..at].sum(each => each.standing_total())

    stated += receipt.standing_total()
  }

  for at, pile in @piles.list {
    invariant matched == piles.matched_cents(@piles.list[..at])
    invariant parked == piles.parked_cents(@piles.list[..at])
    invariant matched + parked == piles.all_cents(@piles.list[..at])

    match pile.verdict {
      :matched(_) => matched += pile.amount()
      :parked(_) => parked += pile.amount()
    }
  }

  Totals { stated, matched, parked }
}

// Where the lines of one statement stand. `statement` is the position of its receipt.
pub data Summary { statement: Size, lines: Size = 0, matched: Total = 0, parked: Total = 0 }

// One for each statement's current revision, in the order that the statements were first counted.
pub fn Books.summaries(self) -> List<Summary> {
  var summaries = List.filled_by(@receipts.size, at => Summary { statement: at })
  for pile in @piles.list {
    for line in pile.lines {
      edit summary = summaries[line.statement]
      summary.lines += 1
      match pile.verdict {
        :matched(_) => summary.matched += line.amount
        :parked(_) => summary.parked += line.amount
      }
    }
  }

  summaries
    .filter(summary => not @receipts[summary.statement].is_replaced)
    .sorted_by(summary => @receipts[summary.statement].place)
}
