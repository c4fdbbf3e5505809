// The terms and lemmas that lead from the helpers' claims to those of `rank`.
part of ranking

// The gap has just the money and the lines that wait for it, and its example lacks its entry.
spec fn is_accurate(gap: Gap, piles: [Pile]) -> Bool {
  example = piles.get(gap.example) else return false
  gap.amount == cents_waiting(gap, piles)
    and gap.lines == lines_waiting(gap, piles)
    and lacks(example, gap.lack)
    and (not gap.includes_name or gap.lack is :unknown(:isrc(_)))
}

// The pile waits for the gap, which has at least the money that's parked on the pile's own fact.
spec fn holds(gap: Gap, pile: Pile, piles: [Pile]) -> Bool {
  pile.verdict is :parked(lack)
    and waits_for(pile, gap, piles)
    and cents_lacking(lack, piles) <= gap.amount
    and (gap.lack != :unidentified or lack == :unidentified)
}

spec fn has_gap(pile: Pile, gaps: [Gap], piles: [Pile]) -> Bool {
  not pile.is_parked() or any gap in gaps { holds(gap, pile, piles) }
}

spec fn share_no_pile(gap: Gap, other: Gap, piles: [Pile]) -> Bool {
  every pile in piles {
    not (waits_for(pile, gap, piles) and waits_for(pile, other, piles))
  }
}

spec fn are_apart(gaps: [Gap], piles: [Pile]) -> Bool {
  every later in 0..gaps.size {
    every at in 0..later { share_no_pile(gaps[at], gaps[later], piles) }
  }
}

spec fn is_owed_on(gap: Gap, fits: [Fit], catalog: Catalog) -> Bool {
  gap.lack is :ambiguous(clue) and catalog.fits(clue) == fits and gap.amount > 0
}

spec fn is_pair(pair: Pair, piles: [Pile]) -> Bool {
  example = piles.get(pair.example) else return false
  pair.isrc is :unknown(:isrc(_))
    and lacks(example, pair.isrc)
    and pair.name is :unknown(name)
    and name is :name(_, _)
    and example.clues.name == name
}

// Each pair is kept under its name, and no two share an ISRC.
spec fn are_pairs(pairs: Map<Lack, Pair>, piles: [Pile]) -> Bool {
  every name, pair in pairs {
    pair.name == name
      and is_pair(pair, piles)
      and every other_name, other in pairs { other_name == name or other.isrc != pair.isrc }
  }
}

spec fn is_owed(lack: Lack, gaps: Map<Lack, Gap>) -> Bool {
  gaps.get(lack) is some(gap) and gap.amount > 0
}

spec fn is_under(pile: Pile, key: Lack, pairs: Map<Lack, Pair>) -> Bool {
  pile.is_parked() and pile.verdict is :parked(lack) and heading(lack, pairs) == key
}

spec fn cents_under(key: Lack, piles: [Pile], pairs: Map<Lack, Pair>) -> Int {
  piles.sum(pile => if is_under(pile, key, pairs) { cents_in(pile) } else { 0 })
}

spec fn lines_under(key: Lack, piles: [Pile], pairs: Map<Lack, Pair>) -> Int {
  piles.sum(pile => if is_under(pile, key, pairs) { pile.lines.size } else { 0 })
}

// The gap isn't for a name that has been paired, and its example has all that it asks for.
spec fn is_heading(gap: Gap, piles: [Pile], pairs: Map<Lack, Pair>) -> Bool {
  example = piles.get(gap.example) else return false
  not pairs.has(gap.lack)
    and gap.alike.is_empty()
    and lacks(example, gap.lack)
    and (not gap.includes_name
      or (example.clues.name is some(name) and pairs.get(:unknown(name))?.isrc == gap.lack))
}

// A parked pile has a gap, which says so if it took the pile in by a pair.
spec fn is_listed(pile: Pile, gaps: Map<Lack, Gap>, pairs: Map<Lack, Pair>) -> Bool {
  if not pile.is_parked() { return true }
  :parked(lack) = pile.verdict else return true
  gaps.get(heading(lack, pairs)) is some(gap) and (gap.includes_name or not pairs.has(lack))
}

// Both halves of a pair are owed money, so neither drags the other down the list.
proof fn pairing_only_adds(lack: Lack, piles: [Pile], pairs: Map<Lack, Pair>) {
  require are_pairs(pairs, piles)
  require every _, pair in pairs {
    cents_lacking(pair.isrc, piles) > 0 and cents_lacking(pair.name, piles) > 0
  }

  claim cents_lacking(lack, piles) <= cents_under(heading(lack, pairs), piles, pairs)

  key = heading(lack, pairs)
  if pairs.values().first_where(pair => pair.isrc == key) is some(pair) {
    prove every pile in piles {
      is_under(pile, key, pairs) == (lacks(pile, pair.isrc) or lacks(pile, pair.name))
    }

    prove cents_under(key, piles, pairs)
      == cents_lacking(pair.isrc, piles) + cents_lacking(pair.name, piles)
  }
}
