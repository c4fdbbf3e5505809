// Puts a revision's receipt and lines into the books, and takes out those that it replaces.
part of books

fn Books.next_receipt(self, statement: Statement) -> Receipt {
  claim result == receipt_for(statement, self)

  statements.Contents { source, number, revision, total, .. } = statement.contents
  Receipt {
    id: statement.id(),
    source,
    number,
    place: @receipts.size,
    revision,
    total,
    fingerprint: statement.fingerprint,
    reach: :all_spellings,
  }
}

fn Books.append(edit self, receipt: Receipt, lines: [statements.Line]) {
  proved require @can_file(receipt, lines)
  proved require every other in @receipts { not yields(other, receipt) }
  claim is_added(receipt, lines, old self, self) and identical(@superseded, old @superseded)

  position = @receipts.size
  @receipts.push(receipt)
  file_lines(edit @piles, lines, position)
  @versions.get_or_insert(receipt.id, []).push(position)
}

// `earlier` has the positions of the receipts to replace. The statement keeps the spelling and the
// place of the first of them.
fn Books.replace(
  edit self,
  earlier: [Size],
  newer: Receipt,
  lines: [statements.Line],
) -> List<Removed> {
  proved require @can_file(newer, lines)
  proved require earlier.size > 0 and every at in earlier { at < @receipts.size }
  proved require every at, receipt in @receipts { earlier.has(at) == yields(receipt, newer) }
  claim is_replacement(newer, lines, result, old self, self)
  claim identical(@superseded, old @superseded)

  position = @receipts.size
  Receipt { source, number, place, .. } = @receipts[earlier[0]]
  @versions.get_or_insert(newer.id, []).push(position)
  @receipts.push(Receipt { ..newer, source, number, place })
  file_lines(edit @piles, lines, position)
  removed = retire(edit @piles, edit @receipts, earlier)

  // The new receipt stands, and outranks just the ones that yield to it.
  spec newest = @receipts[position]
  prove (newest.id, newest.revision, newest.reach, newest.is_replaced)
    == (newer.id, newer.revision, newer.reach, false)
  prove every at, receipt in old @receipts {
    @receipts[at]
      == Receipt { ..receipt, is_replaced: receipt.is_replaced or yields(receipt, newer) }
  }

  prove every receipt in old @receipts {
    is_outranked(receipt, @receipts) == (receipt.is_replaced or yields(receipt, newer))
  }

  prove not is_outranked(newest, @receipts)

  prove every spelling: Spelling {
    @piles.lines_of(spelling)
      == (old @piles).lines_of(spelling)
          .filter(line => not is_taken_out(line, newer, old @receipts))
        + filed(lines, spelling, position)
  } by {
    filter_join(
      (old @piles).lines_of(spelling),
      filed(lines, spelling, position),
      line => not earlier.has(line.receipt),
    )
    filter_all(filed(lines, spelling, position), line => not earlier.has(line.receipt))
    filter_same(
      (old @piles).lines_of(spelling),
      line => not earlier.has(line.receipt),
      line => not is_taken_out(line, newer, old @receipts),
    )
  }

  removed
}

// Marks the receipts at these positions as replaced, and takes out their lines.
fn retire(edit all: Piles, edit receipts: List<Receipt>, positions: [Size]) -> List<Removed> {
  proved require is_balanced(all, receipts)
  claim is_balanced(all, receipts)
  claim are_retired(positions, old receipts, receipts)
  claim are_removed(positions, result, old all, all)

  var removed = List<Removed>()
  for done, at in positions {
    invariant is_balanced(all, receipts)
    invariant are_retired(positions[..done], old receipts, receipts)
    invariant are_removed(positions[..done], removed, old all, all)

    prove every spelling: Spelling {
      piles.without(all.lines_of(spelling), at)
        == (old all).lines_of(spelling).filter(line => not positions[..done + 1].has(line.receipt))
    } by {
      one_more_removed((old all).lines_of(spelling), positions, done)
    }

    removed.append(all.remove(at))
    receipts[at].is_replaced = true
  }

  removed
}

fn file_lines(edit all: Piles, lines: [statements.Line], position: Size) {
  proved require every other: Size {
    if all.may_hold(other) { other < position }
  }

  claim identical(all.catalog, old all.catalog)
  claim every other: Size {
    if all.may_hold(other) { other == position or (old all).may_hold(other) }
  }

  claim piles.all_cents(all.list) == piles.all_cents(old all.list) + lines.sum(each => each.amount)
  claim every other: Size {
    piles.receipt_cents(all.list, other)
      == piles.receipt_cents(old all.list, other)
        + (if other == position { lines.sum(each => each.amount) } else { 0 })
  }

  claim every account: Account {
    account.balance(all.list)
      == account.balance(old all.list) + account.of_sales(lines, position, all.catalog)
  }

  claim every spelling: Spelling {
    all.lines_of(spelling) == (old all).lines_of(spelling) + filed(lines, spelling, position)
  }

  for at, line in lines {
    // Each of the claims above holds of the lines that have been filed so far.
    invariant every other: Size {
      if all.may_hold(other) { other == position or (old all).may_hold(other) }
    }

    invariant piles.all_cents(all.list)
      == piles.all_cents(old all.list) + lines[..at].sum(each => each.amount)
    invariant every other: Size {
      piles.receipt_cents(all.list, other)
        == piles.receipt_cents(old all.list, other)
          + (if other == position { lines[..at].sum(each => each.amount) } else { 0 })
    }

    invariant every account: Account {
      account.balance(all.list)
        == account.balance(old all.list) + account.of_sales(lines[..at], position, all.catalog)
    }

    invariant every spelling: Spelling {
      all.lines_of(spelling)
        == (old all).lines_of(spelling) + filed(lines[..at], spelling, position)
    }

    all.add(line.spelling, Line { receipt: position, number: line.number, amount: line.amount })
  }
}
