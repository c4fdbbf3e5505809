// The statements that have been counted, and their lines. Nothing here touches a file.
import ./catalogs { Catalog }
import ./money { Cents, Total }
import ./piles { Line, Piles, Review }
import ./statements { Statement }

// What's remembered of a statement, apart from its lines.
pub data Receipt { source: Text, number: Text, total: Cents, fingerprint: [u8; 32] }

pub type Books { pub readonly receipts: Map<statements.Id, Receipt>, pub readonly piles: Piles }

pub fn Books.new(take catalog: Catalog) -> Books {
  Books { receipts: Map(), piles: Piles.new(catalog) }
}

// A statement is `changed` if its number has been counted before, with other lines.
pub type Delivery = counted | repeated | changed

pub fn Books.add(edit self, statement: Statement) -> Delivery {
  id = statement.id()
  fingerprint = statement.fingerprint()
  if @receipts.get(id) is some(earlier) {
    return if earlier.fingerprint == fingerprint { :repeated } else { :changed }
  }

  statements.Contents { source, number, lines, total } = statement.contents
  for line in lines {
    @piles.add(line.spelling, Line {
      statement: @receipts.size,
      number: line.number,
      amount: line.amount,
    })
  }

  @receipts[id] = Receipt { source, number, total, fingerprint }
  :counted
}

pub fn Books.set_catalog(edit self, take next: Catalog) -> Review { @piles.set_catalog(next) }

pub data Totals { stated: Total = 0, matched: Total = 0, parked: Total = 0 }

pub fn Books.totals(self) -> Totals {
  var totals = Totals {}
  for _, receipt in @receipts { totals.stated += receipt.total }
  for pile in @piles.list {
    match pile.verdict {
      :matched(_) => totals.matched += pile.amount()
      :parked(_) => totals.parked += pile.amount()
    }
  }

  totals
}
