// The statements that have been counted, and their lines. Nothing here touches a file.
import ./accounts { Account }
import ./catalogs { Catalog }
import ./money { Cents, Total }
import ./piles { Line, Piles, Review }
import ./spellings { Spelling }
import ./statements { Statement }

// What's remembered of a statement, apart from its lines.
pub data Receipt { source: Text, number: Text, total: Cents, fingerprint: [u8; 32] }

pub type Books { pub readonly receipts: Map<statements.Id, Receipt>, pub readonly piles: Piles }
  // No cent is lost or made up.
  claim piles.all_cents(@piles.list) == @receipts.values().sum(receipt => receipt.total)
  // Nor does one go from one statement to another.
  claim every at: Size {
    piles.statement_cents(@piles.list, at) == (@receipts.values().get(at)?.total else 0)
  }

pub fn Books.new(take catalog: Catalog) -> Books {
  Books { receipts: Map(), piles: Piles.new(catalog) }
}

// A statement is `changed` if its number has been counted before, with other lines.
pub type Delivery = counted | repeated | changed

// The lines of one spelling, as the books hold them for the statement at `position`.
spec fn filed(lines: [statements.Line], spelling: Spelling, position: Size) -> [Line] {
  lines
    .filter(line => line.spelling == spelling)
    .map(line => Line { statement: position, number: line.number, amount: line.amount })
}

pub fn Books.add(edit self, statement: Statement) -> Delivery {
  // A statement is counted if and only if its id is new, and otherwise nothing changes.
  claim (result == :counted) == not (old @receipts).has(statement.id())
  claim if result != :counted { identical(self, old self) }
  claim if result == :counted {
    @receipts.get(statement.id())?.total == statement.contents.total
  }

  claim every id: statements.Id {
    id == statement.id() or @receipts.get(id) == (old @receipts).get(id)
  }

  // Its receipt goes last, so the earlier lines still point to theirs.
  claim if result == :counted {
    @receipts.values()
      == (old @receipts).values() + [
        Receipt {
          source: statement.contents.source,
          number: statement.contents.number,
          total: statement.contents.total,
          fingerprint: statement.fingerprint(),
        },
      ]
  }

  // Each line is filed once, under its own spelling and that receipt.
  claim if result == :counted {
    every spelling: Spelling {
      @piles.lines_of(spelling)
        == (old @piles).lines_of(spelling)
          + filed(statement.contents.lines, spelling, old @receipts.size)
    }
  }

  claim identical(@piles.catalog, old @piles.catalog)
  claim if result == :counted {
    every account: Account {
      account.balance(@piles.list)
        == account.balance(old @piles.list)
          + account.of_sales(statement.contents.lines, old @receipts.size, @piles.catalog)
    }
  }

  id = statement.id()
  fingerprint = statement.fingerprint()
  if @receipts.get(id) is some(earlier) {
    return if earlier.fingerprint == fingerprint { :repeated } else { :changed }
  }

  statements.Contents { source, number, lines, total } = statement.contents
  for at, line in lines {
    invariant piles.all_cents(@piles.list)
      == piles.all_cents(old @piles.list) + lines[..at].sum(each => each.amount)
    invariant every other: Size {
      piles.statement_cents(@piles.list, other)
        == piles.statement_cents(old @piles.list, other)
          + (if other == @receipts.size { lines[..at].sum(each => each.amount) } else { 0 })
    }

    invariant every account: Account {
      account.balance(@piles.list)
        == account.balance(old @piles.list)
          + account.of_sales(lines[..at], @receipts.size, @piles.catalog)
    }

    invariant every spelling: Spelling {
      @piles.lines_of(spelling)
        == (old @piles).lines_of(spelling) + filed(lines[..at], spelling, @receipts.size)
    }

    @piles.add(line.spelling, Line {
      statement: @receipts.size,
      number: line.number,
      amount: line.amount,
    })
  }

  @receipts[id] = Receipt { source, number, total, fingerprint }
  :counted
}

pub fn Books.set_catalog(edit self, take next: Catalog) -> Review {
  claim identical(@piles.catalog, old next) and identical(@receipts, old @receipts)
  claim piles.keeps_lines(old @piles.list, @piles.list)
  claim piles.are_changes(result.moves, old @piles.list, @piles.list)
  claim every account: Account {
    account.balance(@piles.list)
      == account.balance(old @piles.list) + account.of_moves(result.moves, @piles.list)
  } by {
    accounts.moves_make_the_difference(account, result.moves, old @piles.list, @piles.list)
  }

  @piles.set_catalog(next)
}

pub data Totals { stated: Total = 0, matched: Total = 0, parked: Total = 0 }

pub fn Books.totals(self) -> Totals {
  claim result.matched + result.parked == result.stated
  claim result.stated == @receipts.values().sum(receipt => receipt.total)
  claim result.matched == piles.matched_cents(@piles.list)
  claim result.parked == piles.parked_cents(@piles.list)

  var stated: Total = 0, matched: Total = 0, parked: Total = 0
  receipts = @receipts.values()
  for at, receipt in receipts {
    invariant stated == receipts[..at].sum(each => each.total)

    stated += receipt.total
  }

  for at, pile in @piles.list {
    invariant matched == piles.matched_cents(@piles.list[..at])
    invariant parked == piles.parked_cents(@piles.list[..at])
    invariant matched + parked == piles.all_cents(@piles.list[..at])

    match pile.verdict {
      :matched(_) => matched += pile.amount()
      :parked(_) => parked += pile.amount()
    }
  }

  Totals { stated, matched, parked }
}
