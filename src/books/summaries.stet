// Adds up the books, as a whole and for each statement.
part of books

pub data Totals { stated: Total = 0, matched: Total = 0, parked: Total = 0 }

pub fn Books.totals(self) -> Totals {
  claim result.matched + result.parked == result.stated
  claim result.stated == @receipts.sum(receipt => receipt.standing_total())
  claim result.matched == piles.matched_cents(@piles.list)
  claim result.parked == piles.parked_cents(@piles.list)

  var stated: Total = 0, matched: Total = 0, parked: Total = 0
  for at, receipt in @receipts {
    invariant stated == @receipts[..at].sum(each => each.standing_total())

    stated += receipt.standing_total()
  }

  for at, pile in @piles.list {
    invariant matched == piles.matched_cents(@piles.list[..at])
    invariant parked == piles.parked_cents(@piles.list[..at])
    invariant matched + parked == piles.all_cents(@piles.list[..at])

    match pile.verdict {
      :matched(_) => matched += pile.amount()
      :parked(_) => parked += pile.amount()
    }
  }

  Totals { stated, matched, parked }
}

// Where the lines of one statement stand. `receipt` is the position of its current revision's.
pub data Summary { receipt: Size, lines: Size = 0, matched: Total = 0, parked: Total = 0 }

// One for each statement's current revision, in the order that the statements were first counted.
pub fn Books.summaries(self) -> List<Summary> {
  // The columns add up to what `status` shows, and each row to its own statement's total.
  claim result.sum(summary => summary.matched) == piles.matched_cents(@piles.list)
  claim result.sum(summary => summary.parked) == piles.parked_cents(@piles.list)
  claim every summary in result {
    @receipts.get(summary.receipt) is some(receipt)
      and not receipt.is_replaced
      and summary.matched + summary.parked == receipt.total
  }

  claim every at, receipt in @receipts {
    receipt.is_replaced or any summary in result { summary.receipt == at }
  }

  var summaries = List.filled_by(@receipts.size, at => Summary { receipt: at })
  for at, pile in @piles.list {
    spec done = @piles.list[..at]

    invariant summaries.size == @receipts.size
    invariant summaries.sum(summary => summary.matched) == piles.matched_cents(done)
    invariant summaries.sum(summary => summary.parked) == piles.parked_cents(done)
    invariant every position, summary in summaries {
      summary.receipt == position
        and summary.matched + summary.parked == piles.receipt_cents(done, position)
        and (@piles.may_hold(position) or (summary.matched, summary.parked) == (0, 0))
    }

    add_to_summaries(edit summaries, pile)
  }

  summaries
    .filter(summary => not @receipts[summary.receipt].is_replaced)
    .sorted_by(summary => @receipts[summary.receipt].place)
}

fn add_to_summaries(edit summaries: List<Summary>, pile: Pile) {
  for at, line in pile.lines {
    spec done = pile.lines[..at]
    spec cents = done.sum(each => each.amount)

    invariant summaries.size == (old summaries).size
    invariant summaries.sum(summary => summary.matched)
      == (old summaries).sum(summary => summary.matched)
        + (if pile.verdict is :matched(_) { cents } else { 0 })
    invariant summaries.sum(summary => summary.parked)
      == (old summaries).sum(summary => summary.parked)
        + (if pile.verdict is :parked(_) { cents } else { 0 })
    invariant every position, now in summaries {
      was = (old summaries)[position]
      now.receipt == was.receipt
        and (now == was or any each in pile.lines { each.receipt == position })
        and now.matched + now.parked
          == was.matched
            + was.parked
            + done.sum(each => if each.receipt == position { each.amount } else { 0 })
    }

    edit summary = summaries[line.receipt]
    summary.lines += 1
    match pile.verdict {
      :matched(_) => summary.matched += line.amount
      :parked(_) => summary.parked += line.amount
    }
  }
}
