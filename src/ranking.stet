// Ranks the missing facts by the money that's parked on them.
import ./piles { Pile }
import ./matching { Lack }
import ./money { Total }

// `example` is the position of the first pile that lacks this fact.
pub data Gap { lack: Lack, amount: Total, lines: Int, example: Size }

// Refunds count against a gap's amount. Equal amounts stay in the order that they arrived in.
pub fn rank(piles: [Pile]) -> List<Gap> {
  var gaps = Map<Lack, Gap>()
  for at, pile in piles {
    :parked(lack) = pile.verdict else continue
    edit gap = gaps.get_or_insert(lack, Gap { lack, amount: 0, lines: 0, example: at })
    gap.amount += pile.amount()
    gap.lines += pile.lines.size
  }

  gaps.values().sorted_by(gap => -gap.amount)
}
