// The terms and lemmas that lead from the claims of `Piles.remove` to those of `Books.replace`.
part of books

spec fn is_balanced(all: Piles, receipts: [Receipt]) -> Bool {
  piles.all_cents(all.list) == receipts.sum(receipt => receipt.standing_total())
    and every at: Size {
      piles.receipt_cents(all.list, at) == (receipts.get(at)?.standing_total() else 0)
    }
}

spec fn are_retired(positions: [Size], was: [Receipt], now: [Receipt]) -> Bool {
  now.size == was.size and every at, receipt in was {
    now[at] == Receipt { ..receipt, is_replaced: receipt.is_replaced or positions.has(at) }
  }
}

// `now` is `was` without the lines of the receipts at these positions.
spec fn are_removed(positions: [Size], removed: [Removed], was: Piles, now: Piles) -> Bool {
  has_lines = every spelling: Spelling {
    now.lines_of(spelling) == was.lines_of(spelling).filter(line => not positions.has(line.receipt))
  }

  has_balances = every account: Account {
    account.balance(now.list) == account.balance(was.list) - account.of_removed(removed, now.list)
  }

  has_lines
    and has_balances
    and identical(now.catalog, was.catalog)
    and (every at: Size {
      now.may_hold(at) == (was.may_hold(at) and not positions.has(at))
    })
    and every gone in removed { positions.has(gone.line.receipt) }
}

proof fn one_more_removed(lines: [Line], positions: [Size], done: Size) {
  require done < positions.size
  claim piles.without(
    lines.filter(line => not positions[..done].has(line.receipt)),
    positions[done],
  ) == lines.filter(line => not positions[..done + 1].has(line.receipt))
  decreases lines.size

  if lines.size > 0 { one_more_removed(lines[..lines.size - 1], positions, done) }
}
