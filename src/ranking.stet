// Ranks the missing entries by the money that's parked on them.
import ./matching { Lack }
import ./money { Total }
import ./piles { Pile, cents_in, parked_cents }

// `example` is the position of a pile that lacks this entry. If `includes_name` is set, the lack is
// an ISRC, and the gap also has the lines that lack only the example's name.
pub data Gap { lack: Lack, amount: Total, lines: Int, example: Size, includes_name: Bool = false }

// An unknown ISRC and an unknown name that the pile `example` has together. One catalog row would
// supply both.
data Pair { isrc: Lack, name: Lack, example: Size }

// Refunds count against a gap's amount. Equal amounts stay in the order that they arrived in.
pub fn rank(piles: [Pile]) -> List<Gap> {
  claim every at in 1..result.size { result[at - 1].amount >= result[at].amount }
  claim result.sum(gap => gap.amount) == parked_cents(piles)

  pairs = pair_up(piles, tally(piles, Map()))
  tally(piles, pairs).values().sorted_by(gap => -gap.amount)
}

// Returns the pairs by their names. The richest are chosen first, and no ISRC or name is in two,
// since a row has only one of each and no line may be listed twice.
fn pair_up(piles: [Pile], gaps: Map<Lack, Gap>) -> Map<Lack, Pair> {
  var candidates = List<(Total, Pair)>()
  for example, pile in piles {
    :parked(:unknown(:isrc(code))) = pile.verdict else continue
    isrc = gaps[:unknown(:isrc(code))]
    name = gaps.get(:unknown(pile.clues.name else continue)) else continue
    if isrc.amount > 0 and name.amount > 0 {
      candidates.push(
        (isrc.amount + name.amount, Pair { isrc: isrc.lack, name: name.lack, example })
      )
    }
  }

  var pairs = Map<Lack, Pair>(), paired_isrcs = Set<Lack>()
  for (_, pair) in candidates.sorted_by(((amount, _)) => -amount) {
    if not pairs.has(pair.name) and paired_isrcs.add(pair.isrc) { pairs[pair.name] = pair }
  }

  pairs
}

// The gap that a lack is listed under.
fn heading(lack: Lack, pairs: Map<Lack, Pair>) -> Lack {
  if pairs.get(lack) is some(pair) { pair.isrc } else { lack }
}

spec fn cents_under(key: Lack, piles: [Pile], pairs: Map<Lack, Pair>) -> Int {
  piles.sum(pile => if pile.verdict is :parked(lack) and heading(lack, pairs) == key {
    cents_in(pile)
  } else {
    0
  })
}

fn tally(piles: [Pile], pairs: Map<Lack, Pair>) -> Map<Lack, Gap> {
  claim every key, gap in result { gap.lack == key }
  claim every pile in piles {
    if pile.verdict is :parked(lack) { result.has(heading(lack, pairs)) }
  }

  claim every key: Lack {
    (result.get(key)?.amount else 0) == cents_under(key, piles, pairs)
  }

  claim result.values().sum(gap => gap.amount) == parked_cents(piles)

  var gaps = Map<Lack, Gap>()
  for at, pile in piles {
    invariant every done in piles[..at] {
      if done.verdict is :parked(lack) { gaps.has(heading(lack, pairs)) }
    }

    invariant every key: Lack {
      (gaps.get(key)?.amount else 0) == cents_under(key, piles[..at], pairs)
    }

    invariant gaps.values().sum(gap => gap.amount) == parked_cents(piles[..at])

    :parked(lack) = pile.verdict else continue
    key = heading(lack, pairs)
    edit gap = gaps.get_or_insert(key, Gap { lack: key, amount: 0, lines: 0, example: at })
    gap.amount += pile.amount()
    gap.lines += pile.lines.size
    if pairs.get(lack) is some(pair) { (gap.example, gap.includes_name) = (pair.example, true) }
  }

  gaps
}
