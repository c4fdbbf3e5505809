// Puts a revision's receipt and lines into the books, and takes out those that it replaces.
part of books

fn first_receipt(statement: Statement, former_id: Id?, place: Size) -> Receipt {
  statements.Contents { source, number, revision, total, .. } = statement.contents
  Receipt {
    heading: statement.heading(),
    source,
    number,
    place,
    revision,
    total,
    fingerprint: statement.fingerprint,
    former_id,
  }
}

// The statement keeps the spelling and the place that it had.
fn Receipt.revised(self, statement: Statement, former_id: Id?) -> Receipt {
  statements.Contents { revision, total, .. } = statement.contents
  Receipt {
    ..self,
    revision,
    total,
    fingerprint: statement.fingerprint,
    is_replaced: false,
    former_id,
  }
}

// The positions of the receipts that this statement would replace.
fn Books.replaced_by(self, statement: Statement, former_id: Id?) -> List<Size> {
  claim every at in result { at < @receipts.size }
  claim every at, receipt in @receipts { result.has(at) == yields(receipt, statement, former_id) }

  @versions_of(statement.id()).filter(at => {
    @receipts[at].revision < statement.contents.revision
      and (former_id is none or former_id == @receipts[at].former_id)
  })
}

fn Books.append(edit self, statement: Statement, former_id: Id?) {
  proved require not @outranks(statement, former_id)
  proved require every receipt in @receipts { not yields(receipt, statement, former_id) }
  claim is_added(statement, former_id, old self, self) and identical(@superseded, old @superseded)

  position = @receipts.size
  @receipts.push(first_receipt(statement, former_id, position))
  file_lines(edit @piles, statement.contents.lines, position)
  @versions.get_or_insert(statement.id(), []).push(position)
}

fn Books.replace(edit self, statement: Statement, former_id: Id?) -> List<Removed> {
  proved require not @outranks(statement, former_id)
  proved require any receipt in @receipts { yields(receipt, statement, former_id) }
  claim is_replacement(statement, former_id, result, old self, self)
  claim identical(@superseded, old @superseded)

  position = @receipts.size
  earlier = @replaced_by(statement, former_id)
  @versions.get_or_insert(statement.id(), []).push(position)
  @receipts.push(@receipts[earlier[0]].revised(statement, former_id))
  file_lines(edit @piles, statement.contents.lines, position)
  removed = retire(edit @piles, edit @receipts, earlier)

  // The new receipt stands, and outranks just the ones that yield to it.
  spec newest = @receipts[position]
  prove (newest.heading.id, newest.revision, newest.former_id, newest.is_replaced)
    == (statement.id(), statement.contents.revision, former_id, false)
  prove every at, receipt in old @receipts {
    @receipts[at] == Receipt {
      ..receipt,
      is_replaced: receipt.is_replaced or yields(receipt, statement, former_id),
    }
  }

  prove every receipt in old @receipts {
    is_outranked(@receipts, receipt.heading.id, receipt.former_id, receipt.revision)
      == (receipt.is_replaced or yields(receipt, statement, former_id))
  }

  prove not is_outranked(@receipts, newest.heading.id, former_id, newest.revision)

  prove every spelling: Spelling {
    @piles.lines_of(spelling)
      == (old @piles).lines_of(spelling)
          .filter(line => not is_taken_out(line, statement, former_id, old @receipts))
        + filed(statement.contents.lines, spelling, position)
  } by {
    filter_join(
      (old @piles).lines_of(spelling),
      filed(statement.contents.lines, spelling, position),
      line => not earlier.has(line.receipt),
    )
    filter_all(
      filed(statement.contents.lines, spelling, position),
      line => not earlier.has(line.receipt),
    )
    filter_same(
      (old @piles).lines_of(spelling),
      line => not earlier.has(line.receipt),
      line => not is_taken_out(line, statement, former_id, old @receipts),
    )
  }

  removed
}

// Marks the receipts at these positions as replaced, and takes out their lines.
fn retire(edit all: Piles, edit receipts: List<Receipt>, positions: [Size]) -> List<Removed> {
  proved require is_balanced(all, receipts)
  claim is_balanced(all, receipts)
  claim are_retired(positions, old receipts, receipts)
  claim are_removed(positions, result, old all, all)

  var removed = List<Removed>()
  for done, at in positions {
    invariant is_balanced(all, receipts)
    invariant are_retired(positions[..done], old receipts, receipts)
    invariant are_removed(positions[..done], removed, old all, all)

    prove every spelling: Spelling {
      piles.without(all.lines_of(spelling), at)
        == (old all).lines_of(spelling).filter(line => not positions[..done + 1].has(line.receipt))
    } by {
      one_more_removed((old all).lines_of(spelling), positions, done)
    }

    removed.append(all.remove(at))
    receipts[at].is_replaced = true
  }

  removed
}

fn file_lines(edit all: Piles, lines: [statements.Line], position: Size) {
  proved require every other: Size {
    if all.may_hold(other) { other < position }
  }

  claim identical(all.catalog, old all.catalog)
  claim every other: Size {
    if all.may_hold(other) { other == position or (old all).may_hold(other) }
  }

  claim piles.all_cents(all.list) == piles.all_cents(old all.list) + lines.sum(each => each.amount)
  claim every other: Size {
    piles.receipt_cents(all.list, other)
      == piles.receipt_cents(old all.list, other)
        + (if other == position { lines.sum(each => each.amount) } else { 0 })
  }

  claim every account: Account {
    account.balance(all.list)
      == account.balance(old all.list) + account.of_sales(lines, position, all.catalog)
  }

  claim every spelling: Spelling {
    all.lines_of(spelling) == (old all).lines_of(spelling) + filed(lines, spelling, position)
  }

  for at, line in lines {
    // Each of the claims above holds of the lines that have been filed so far.
    invariant every other: Size {
      if all.may_hold(other) { other == position or (old all).may_hold(other) }
    }

    invariant piles.all_cents(all.list)
      == piles.all_cents(old all.list) + lines[..at].sum(each => each.amount)
    invariant every other: Size {
      piles.receipt_cents(all.list, other)
        == piles.receipt_cents(old all.list, other)
          + (if other == position { lines[..at].sum(each => each.amount) } else { 0 })
    }

    invariant every account: Account {
      account.balance(all.list)
        == account.balance(old all.list) + account.of_sales(lines[..at], position, all.catalog)
    }

    invariant every spelling: Spelling {
      all.lines_of(spelling)
        == (old all).lines_of(spelling) + filed(lines[..at], spelling, position)
    }

    all.add(line.spelling, Line { receipt: position, number: line.number, amount: line.amount })
  }
}
