// Ranks the missing entries by the money that's parked on them.
import ./matching { Lack }
import ./money { Total }
import ./piles { Pile, cents_in, parked_cents }

part proofs/ranking

// `example` is the position of a pile that lacks this entry. If `includes_name` is set, the lack is
// an ISRC, and the gap also has the lines that lack only the example's name.
pub data Gap { lack: Lack, amount: Total, lines: Int, example: Size, includes_name: Bool = false }

// An unknown ISRC and an unknown name that the pile `example` has together. One catalog row would
// supply both.
data Pair { isrc: Lack, name: Lack, example: Size }

spec fn lacks(pile: Pile, lack: Lack) -> Bool { pile.verdict == :parked(lack) }

// The pile waits for the entry that the gap asks for.
spec fn waits_for(pile: Pile, gap: Gap, piles: [Pile]) -> Bool {
  lacks(pile, gap.lack)
    or (gap.includes_name
      and piles.get(gap.example) is some(example)
      and example.clues.name is some(name)
      and lacks(pile, :unknown(name)))
}

spec fn cents_waiting(gap: Gap, piles: [Pile]) -> Int {
  piles.sum(pile => if waits_for(pile, gap, piles) { cents_in(pile) } else { 0 })
}

spec fn lines_waiting(gap: Gap, piles: [Pile]) -> Int {
  piles.sum(pile => if waits_for(pile, gap, piles) { pile.lines.size } else { 0 })
}

spec fn cents_lacking(lack: Lack, piles: [Pile]) -> Int {
  piles.sum(pile => if lacks(pile, lack) { cents_in(pile) } else { 0 })
}

// Refunds count against a gap's amount. Equal amounts stay in the order that they arrived in.
pub fn rank(piles: [Pile]) -> List<Gap> {
  // The lines that no entry can clear come last, and the rest go by amount.
  claim every at in 1..result.size {
    result[at - 1].lack != :unidentified
      and (result[at].lack == :unidentified or result[at - 1].amount >= result[at].amount)
  }

  claim result.sum(gap => gap.amount) == parked_cents(piles)

  // Each parked pile is listed, and only once.
  claim every pile in piles {
    if pile.verdict is :parked(_) {
      any gap in result { waits_for(pile, gap, piles) }
    }
  }

  claim every later in 0..result.size {
    every at in 0..later {
      every pile in piles {
        not (waits_for(pile, result[at], piles) and waits_for(pile, result[later], piles))
      }
    }
  }

  // Each gap has just the money and the lines that wait for it.
  claim every gap in result { gap.amount == cents_waiting(gap, piles) }
  claim every gap in result { gap.lines == lines_waiting(gap, piles) }

  // Its example lacks that entry, and only an unknown ISRC takes in a name.
  claim every gap in result {
    piles.get(gap.example) is some(example)
      and lacks(example, gap.lack)
      and (not gap.includes_name or gap.lack is :unknown(:isrc(_)))
  }

  // No fact that can be supplied has more money parked on it than the first gap, even among
  // refunds.
  claim every pile in piles {
    if pile.verdict is :parked(lack) and lack != :unidentified {
      result.first() is some(top) and cents_lacking(lack, piles) <= top.amount
    }
  }

  singles = tally(piles, Map())
  pairs = pair_up(piles, singles)
  gaps = tally(piles, pairs)

  // What was tallied under a heading is what waits for that gap.
  prove every key, gap in gaps {
    every pile in piles { waits_for(pile, gap, piles) == is_under(pile, key, pairs) }
  }

  prove every _, gap in gaps { gap.amount == cents_waiting(gap, piles) }
  prove every _, gap in gaps { gap.lines == lines_waiting(gap, piles) }

  // A fact has no more than its gap, and a gap no more than the first.
  prove every lack: Lack {
    (singles.get(lack)?.amount else 0) == cents_lacking(lack, piles)
  }

  prove every lack: Lack {
    cents_lacking(lack, piles) <= cents_under(heading(lack, pairs), piles, pairs)
  } by {
    pairing_only_adds(lack, piles, pairs)
  }

  ranked = gaps.values().sorted_by(gap => (gap.lack == :unidentified, -gap.amount))
  prove every _, gap in gaps { ranked.has(gap) }
  prove every _, gap in gaps {
    ranked.first() is some(top) and (gap.lack == :unidentified or gap.amount <= top.amount)
  }

  prove every pile in piles {
    if pile.verdict is :parked(lack) {
      gaps.get(heading(lack, pairs)) is some(gap) and cents_lacking(lack, piles) <= gap.amount
    }
  }

  ranked
}

// Returns the pairs by their names. The richest are chosen first, and no ISRC or name is in two,
// since a row has only one of each and no line may be listed twice.
fn pair_up(piles: [Pile], gaps: Map<Lack, Gap>) -> Map<Lack, Pair> {
  proved require every key, gap in gaps { gap.lack == key }
  claim are_pairs(result, piles)
  claim every _, pair in result { is_owed(pair.isrc, gaps) and is_owed(pair.name, gaps) }

  var candidates = List<(Total, Pair)>()
  for example, pile in piles {
    invariant every candidate in candidates {
      is_pair(candidate.1, piles)
        and is_owed(candidate.1.isrc, gaps)
        and is_owed(candidate.1.name, gaps)
    }

    :parked(:unknown(:isrc(code))) = pile.verdict else continue
    some(:name(artist, title)) = pile.clues.name else continue
    isrc = gaps[:unknown(:isrc(code))]
    name = gaps.get(:unknown(:name(artist, title))) else continue
    if isrc.amount > 0 and name.amount > 0 {
      candidates.push(
        (isrc.amount + name.amount, Pair { isrc: isrc.lack, name: name.lack, example })
      )
    }
  }

  var pairs = Map<Lack, Pair>(), paired_isrcs = Set<Lack>()
  for (_, pair) in candidates.sorted_by(((amount, _)) => -amount) {
    invariant every _, chosen in pairs { paired_isrcs.has(chosen.isrc) }
    invariant are_pairs(pairs, piles)
    invariant every _, chosen in pairs { is_owed(chosen.isrc, gaps) and is_owed(chosen.name, gaps) }

    if not pairs.has(pair.name) and paired_isrcs.add(pair.isrc) { pairs[pair.name] = pair }
  }

  pairs
}

// The gap that a lack is listed under.
fn heading(lack: Lack, pairs: Map<Lack, Pair>) -> Lack {
  if pairs.get(lack) is some(pair) { pair.isrc } else { lack }
}

fn tally(piles: [Pile], pairs: Map<Lack, Pair>) -> Map<Lack, Gap> {
  proved require are_pairs(pairs, piles)
  claim every key, gap in result { gap.lack == key and is_heading(gap, piles, pairs) }
  claim every pile in piles { is_listed(pile, result, pairs) }
  claim every key: Lack {
    (result.get(key)?.lines else 0) == lines_under(key, piles, pairs)
  }

  claim every key: Lack {
    (result.get(key)?.amount else 0) == cents_under(key, piles, pairs)
  }

  claim result.values().sum(gap => gap.amount) == parked_cents(piles)

  var gaps = Map<Lack, Gap>()
  for at, pile in piles {
    invariant every key, gap in gaps { gap.lack == key and is_heading(gap, piles, pairs) }
    invariant every done in piles[..at] { is_listed(done, gaps, pairs) }
    invariant every key: Lack {
      (gaps.get(key)?.lines else 0) == lines_under(key, piles[..at], pairs)
    }

    invariant every key: Lack {
      (gaps.get(key)?.amount else 0) == cents_under(key, piles[..at], pairs)
    }

    invariant gaps.values().sum(gap => gap.amount) == parked_cents(piles[..at])

    :parked(lack) = pile.verdict else continue
    key = heading(lack, pairs)
    edit gap = gaps.get_or_insert(key, Gap { lack: key, amount: 0, lines: 0, example: at })
    gap.amount += pile.amount()
    gap.lines += pile.lines.size
    if pairs.get(lack) is some(pair) { (gap.example, gap.includes_name) = (pair.example, true) }
  }

  gaps
}
