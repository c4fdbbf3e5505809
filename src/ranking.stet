// Ranks the missing facts by the money that's parked on them.
import ./piles { Pile, cents_in, parked_cents }
import ./matching { Lack }
import ./money { Total }

// `example` is the position of the first pile that lacks this fact.
pub data Gap { lack: Lack, amount: Total, lines: Int, example: Size }

spec fn cents_lacking(piles: [Pile], lack: Lack) -> Int {
  piles.sum(pile => if pile.verdict is :parked(lacked) and lacked == lack {
    cents_in(pile)
  } else {
    0
  })
}

// Refunds count against a gap's amount. Equal amounts stay in the order that they arrived in.
pub fn rank(piles: [Pile]) -> List<Gap> {
  claim every at in 1..result.size { result[at - 1].amount >= result[at].amount }
  claim every gap in result { gap.amount == cents_lacking(piles, gap.lack) }
  claim every pile in piles {
    if pile.verdict is :parked(lack) { result.any(gap => gap.lack == lack) }
  }

  claim result.sum(gap => gap.amount) == parked_cents(piles)

  var gaps = Map<Lack, Gap>()
  for at, pile in piles {
    invariant every lack, gap in gaps { gap.lack == lack }
    invariant every lack: Lack {
      (gaps.get(lack)?.amount else 0) == cents_lacking(piles[..at], lack)
    }

    invariant every done in piles[..at] {
      if done.verdict is :parked(lack) { gaps.has(lack) }
    }

    invariant gaps.values().sum(gap => gap.amount) == parked_cents(piles[..at])

    :parked(lack) = pile.verdict else continue
    edit gap = gaps.get_or_insert(lack, Gap { lack, amount: 0, lines: 0, example: at })
    gap.amount += pile.amount()
    gap.lines += pile.lines.size
  }

  gaps.values().sorted_by(gap => -gap.amount)
}
