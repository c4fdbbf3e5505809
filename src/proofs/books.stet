// The terms and lemmas that the books' claims use. Nothing here is built.
part of books

// The lines of one spelling, as the books hold them for the receipt at `position`.
spec fn filed(lines: [statements.Line], spelling: Spelling, position: Size) -> [Line] {
  lines
    .filter(line => line.spelling == spelling)
    .map(line => Line { receipt: position, number: line.number, amount: line.amount })
}

// The receipt that the statement would get if it were new to these books.
spec fn receipt_for(statement: Statement, books: Books) -> Receipt {
  statements.Contents { source, number, total, revision, .. } = statement.contents
  Receipt {
    id: statement.id(),
    source,
    number,
    place: books.receipts.size,
    revision,
    total,
    fingerprint: statement.fingerprint,
    reach: :all_spellings,
  }
}

// `now` is `was` with this receipt and its lines.
spec fn is_added(receipt: Receipt, lines: [statements.Line], was: Books, now: Books) -> Bool {
  // Its receipt goes last, so the earlier lines still point to theirs.
  has_receipt = now.receipts == was.receipts + [receipt]

  // Each line is filed once, under its own spelling and that receipt.
  has_lines = every spelling: Spelling {
    now.piles.lines_of(spelling)
      == was.piles.lines_of(spelling) + filed(lines, spelling, was.receipts.size)
  }

  has_balances = every account: Account {
    account.balance(now.piles.list)
      == account.balance(was.piles.list)
        + account.of_sales(lines, was.receipts.size, now.piles.catalog)
  }

  has_receipt and has_lines and has_balances and identical(now.piles.catalog, was.piles.catalog)
}

// `now` is `was` with this revision in place of the earlier ones, whose lines are `removed`.
spec fn is_replacement(
  newer: Receipt,
  lines: [statements.Line],
  removed: [Removed],
  was: Books,
  now: Books,
) -> Bool {
  position = was.receipts.size
  if now.receipts.size != position + 1 { return false }

  newest = now.receipts[position]
  has_receipts = newest
      == Receipt { ..newer, source: newest.source, number: newest.number, place: newest.place }
    and every at, receipt in was.receipts {
      now.receipts[at]
        == Receipt { ..receipt, is_replaced: receipt.is_replaced or yields(receipt, newer) }
    }

  // The other statements' lines stay as they were, and each new line is filed once.
  has_lines = every spelling: Spelling {
    now.piles.lines_of(spelling)
      == was.piles.lines_of(spelling).filter(line => not is_taken_out(line, newer, was.receipts))
        + filed(lines, spelling, position)
  }

  has_balances = every account: Account {
    account.balance(now.piles.list)
      == account.balance(was.piles.list)
        - account.of_removed(removed, now.piles.list)
        + account.of_sales(lines, position, now.piles.catalog)
  }

  has_receipts
    and has_lines
    and has_balances
    and identical(now.piles.catalog, was.piles.catalog)
    and every gone in removed { is_taken_out(gone.line, newer, was.receipts) }
}

// The receipt is one that `newer` replaces.
spec fn yields(receipt: Receipt, newer: Receipt) -> Bool {
  receipt.id == newer.id
    and receipt.revision < newer.revision
    and (newer.reach == :all_spellings or newer.reach == receipt.reach)
}

spec fn is_taken_out(line: Line, newer: Receipt, receipts: [Receipt]) -> Bool {
  receipts.get(line.receipt) is some(receipt) and yields(receipt, newer)
}

spec fn is_outranked(receipt: Receipt, receipts: [Receipt]) -> Bool {
  any other in receipts { yields(receipt, other) }
}

// The receipt is true to these lines, and no revision in the books is ahead of it.
spec fn Books.can_file(self, receipt: Receipt, lines: [statements.Line]) -> Bool {
  receipt.total == lines.sum(line => line.amount)
    and not receipt.is_replaced
    and not is_outranked(receipt, @receipts)
}

pub spec fn Books.has_counted(self, id: Id) -> Bool {
  any receipt in @receipts { receipt.id == id }
}

// The statement is new, or its revision is higher than any that has been counted.
pub spec fn Books.is_behind(self, statement: Statement) -> Bool {
  every receipt in @receipts {
    if receipt.id == statement.id() { receipt.revision < statement.contents.revision }
  }
}

spec fn has_higher(receipts: [Receipt], id: Id, revision: Int) -> Bool {
  any receipt in receipts { receipt.id == id and receipt.revision > revision }
}

spec fn has_version(receipts: [Receipt], statement: Statement) -> Bool {
  any receipt in receipts {
    receipt.id == statement.id()
      and receipt.revision == statement.contents.revision
      and receipt.fingerprint == statement.fingerprint
  }
}

// Some revision of this statement was counted with these lines.
spec fn had_lines(receipts: [Receipt], statement: Statement) -> Bool {
  any receipt in receipts {
    receipt.id == statement.id() and receipt.fingerprint == statement.fingerprint
  }
}

// It has lines and no statement row, and its source, revision and lines have been seen before.
pub spec fn Books.recognizes(self, statement: Statement) -> Bool {
  source = statement.id().source
  revision = statement.contents.revision
  fingerprint = statement.fingerprint
  was_counted = any receipt in @receipts {
    (receipt.id.source, receipt.revision, receipt.fingerprint) == (source, revision, fingerprint)
  }

  statement.is_numbered_by_name
    and statement.contents.lines.size > 0
    and (was_counted or @superseded.has(Likeness { source, revision, fingerprint }))
}

// It's a correction with no statement row, and its name isn't the number of a counted statement.
pub spec fn Books.cannot_place(self, statement: Statement) -> Bool {
  statement.is_numbered_by_name
    and statement.contents.revision > 1
    and not @has_counted(statement.id())
}

// `now` is `was`, but for the superseded files that it knows.
pub spec fn has_same_lines(was: Books, now: Books) -> Bool {
  identical(now, Books { ..was, superseded: now.superseded })
}

// The rest lead from the claims of `Piles.remove` to those of `Books.replace`.
spec fn is_balanced(all: Piles, receipts: [Receipt]) -> Bool {
  piles.all_cents(all.list) == receipts.sum(receipt => receipt.standing_total())
    and every at: Size {
      piles.receipt_cents(all.list, at) == (receipts.get(at)?.standing_total() else 0)
    }
}

spec fn are_retired(positions: [Size], was: [Receipt], now: [Receipt]) -> Bool {
  now.size == was.size and every at, receipt in was {
    now[at] == Receipt { ..receipt, is_replaced: receipt.is_replaced or positions.has(at) }
  }
}

// `now` is `was` without the lines of the receipts at these positions.
spec fn are_removed(positions: [Size], removed: [Removed], was: Piles, now: Piles) -> Bool {
  has_lines = every spelling: Spelling {
    now.lines_of(spelling) == was.lines_of(spelling).filter(line => not positions.has(line.receipt))
  }

  has_balances = every account: Account {
    account.balance(now.list) == account.balance(was.list) - account.of_removed(removed, now.list)
  }

  has_lines
    and has_balances
    and identical(now.catalog, was.catalog)
    and (every at: Size {
      now.may_hold(at) == (was.may_hold(at) and not positions.has(at))
    })
    and every gone in removed { positions.has(gone.line.receipt) }
}

proof fn one_more_removed(lines: [Line], positions: [Size], done: Size) {
  require done < positions.size
  claim piles.without(
    lines.filter(line => not positions[..done].has(line.receipt)),
    positions[done],
  ) == lines.filter(line => not positions[..done + 1].has(line.receipt))
  decreases lines.size

  if lines.size > 0 { one_more_removed(lines[..lines.size - 1], positions, done) }
}
