// Ranks the missing entries by the money that's parked on them.
import ./catalogs { Catalog, Fit }
import ./matching { Lack }
import ./money { Total }
import ./piles { Arrival, Pile, cents_in, parked_cents }
import ./spellings { Clue }

part proofs/ranking

// `example` is the position of a pile that lacks this entry. If `includes_name` is set, the lack is
// an ISRC, and the gap also has the lines that lack only the example's name.
pub data Gap {
  lack: Lack,
  amount: Total,
  lines: Int,
  example: Size,
  earliest: Arrival,
  includes_name: Bool = false,
  alike: List<Alike> = [],
}

// Another ISRC or name that fits the very same recordings as its gap's, and a pile that it holds
// up.
pub data Alike { clue: Clue, example: Size }

// An unknown ISRC and an unknown name that the pile `example` has together. One catalog row would
// supply both.
data Pair { isrc: Lack, name: Lack, example: Size }

spec fn lacks(pile: Pile, lack: Lack) -> Bool { pile.is_parked() and pile.verdict == :parked(lack) }

// The pile waits for the entry that the gap asks for.
spec fn waits_for(pile: Pile, gap: Gap, piles: [Pile]) -> Bool {
  lacks(pile, gap.lack)
    or (gap.includes_name
      and piles.get(gap.example) is some(example)
      and example.clues.name is some(name)
      and lacks(pile, :unknown(name)))
    or any other in gap.alike { lacks(pile, :ambiguous(other.clue)) }
}

spec fn cents_waiting(gap: Gap, piles: [Pile]) -> Int {
  piles.sum(pile => if waits_for(pile, gap, piles) { cents_in(pile) } else { 0 })
}

spec fn lines_waiting(gap: Gap, piles: [Pile]) -> Int {
  piles.sum(pile => if waits_for(pile, gap, piles) { pile.lines.size } else { 0 })
}

spec fn cents_lacking(lack: Lack, piles: [Pile]) -> Int {
  piles.sum(pile => if lacks(pile, lack) { cents_in(pile) } else { 0 })
}

spec fn has_only_alike(gap: Gap, piles: [Pile], catalog: Catalog) -> Bool {
  every other in gap.alike {
    gap.lack is :ambiguous(clue)
      and catalog.fits(other.clue) == catalog.fits(clue)
      and cents_lacking(gap.lack, piles) > 0
      and cents_lacking(:ambiguous(other.clue), piles) > 0
      and piles.get(other.example) is some(example)
      and lacks(example, :ambiguous(other.clue))
  }
}

spec fn are_alike(gap: Gap, other: Gap, catalog: Catalog) -> Bool {
  gap.lack is :ambiguous(clue)
    and other.lack is :ambiguous(other_clue)
    and catalog.fits(clue) == catalog.fits(other_clue)
    and gap.amount > 0
    and other.amount > 0
}

// Refunds count against a gap's amount. Equal amounts stay in the order that they arrived in.
pub fn rank(piles: [Pile], catalog: Catalog) -> List<Gap> {
  // The lines that no entry can clear come last, and the rest go by amount.
  claim every at in 1..result.size {
    result[at - 1].lack != :unidentified
      and (result[at].lack == :unidentified or result[at - 1].amount >= result[at].amount)
  }

  claim result.sum(gap => gap.amount) == parked_cents(piles)

  // Each parked pile is listed, and only once.
  claim every pile in piles {
    if pile.is_parked() {
      any gap in result { waits_for(pile, gap, piles) }
    }
  }

  claim every later in 0..result.size {
    every at in 0..later {
      every pile in piles {
        not (waits_for(pile, result[at], piles) and waits_for(pile, result[later], piles))
      }
    }
  }

  // Each gap has just the money and the lines that wait for it.
  claim every gap in result { gap.amount == cents_waiting(gap, piles) }
  claim every gap in result { gap.lines == lines_waiting(gap, piles) }

  // Its example lacks that entry, and only an unknown ISRC takes in a name.
  claim every gap in result {
    piles.get(gap.example) is some(example)
      and lacks(example, gap.lack)
      and (not gap.includes_name or gap.lack is :unknown(:isrc(_)))
  }

  // No fact that can be supplied has more money parked on it than the first gap, even among
  // refunds.
  claim every pile in piles {
    if pile.is_parked() and pile.verdict is :parked(lack) and lack != :unidentified {
      result.first() is some(top) and cents_lacking(lack, piles) <= top.amount
    }
  }

  // Facts share a gap only if each is owed money and fits the same recordings, and then they do.
  claim every gap in result { has_only_alike(gap, piles, catalog) }
  claim every later in 0..result.size {
    every at in 0..later { not are_alike(result[at], result[later], catalog) }
  }

  gaps = join_alike(find_gaps(piles), catalog, proof_only(piles))
  spec unsorted = gaps
  ranked = gaps.sorted_by(gap => (gap.lack == :unidentified, -gap.amount))
  prove every gap in unsorted { ranked.has(gap) }
  prove every gap in unsorted {
    ranked.first() is some(top) and (gap.lack == :unidentified or gap.amount <= top.amount)
  }

  ranked
}

// A gap for each fact or pair, in the order of their earliest lines.
fn find_gaps(piles: [Pile]) -> List<Gap> {
  claim result.sum(gap => gap.amount) == parked_cents(piles)
  claim every pile in piles { has_gap(pile, result, piles) }
  claim are_apart(result, piles)
  claim every gap in result { is_accurate(gap, piles) and gap.alike.is_empty() }

  singles = tally(piles, Map())
  pairs = pair_up(piles, singles)
  gaps = tally(piles, pairs)

  // What was tallied under a heading is what waits for that gap.
  prove every key, gap in gaps {
    every pile in piles { waits_for(pile, gap, piles) == is_under(pile, key, pairs) }
  }

  prove every _, gap in gaps { gap.amount == cents_waiting(gap, piles) }
  prove every _, gap in gaps { gap.lines == lines_waiting(gap, piles) }

  // A fact has no more than its gap.
  prove every lack: Lack {
    (singles.get(lack)?.amount else 0) == cents_lacking(lack, piles)
  }

  prove every lack: Lack {
    cents_lacking(lack, piles) <= cents_under(heading(lack, pairs), piles, pairs)
  } by {
    pairing_only_adds(lack, piles, pairs)
  }

  prove every pile in piles {
    if pile.is_parked() and pile.verdict is :parked(lack) {
      gaps.get(heading(lack, pairs)) is some(gap) and holds(gap, pile, piles)
    }
  }

  var found = gaps.values()
  found.sort_by(gap => gap.earliest)
  found
}

// A duplicate row holds up its ISRC and its name together. Their gap stays where the first one was.
fn join_alike(gaps: [Gap], catalog: Catalog, piles: ProofOnly<[Pile]>) -> List<Gap> {
  proved require are_apart(gaps, piles)
  proved require every gap in gaps { is_accurate(gap, piles) and gap.alike.is_empty() }
  claim result.sum(gap => gap.amount) == gaps.sum(gap => gap.amount)
  claim every pile in piles {
    if has_gap(pile, gaps, piles) { has_gap(pile, result, piles) }
  }

  claim are_apart(result, piles)
  claim every gap in result {
    is_accurate(gap, piles) and has_only_alike(gap, piles, catalog)
  }

  claim every later in 0..result.size {
    every at in 0..later { not are_alike(result[at], result[later], catalog) }
  }

  var joined = List<Gap>(), positions = Map<List<Fit>, Size>()
  for at, gap in gaps {
    invariant joined.sum(each => each.amount) == gaps[..at].sum(each => each.amount)
    invariant every each in joined {
      is_accurate(each, piles) and has_only_alike(each, piles, catalog)
    }

    // Joining loses no pile.
    invariant every pile in piles {
      if has_gap(pile, gaps[..at], piles) { has_gap(pile, joined, piles) }
    }

    invariant every each in joined {
      every later in at..gaps.size { share_no_pile(each, gaps[later], piles) }
    }

    invariant every fits, first in positions {
      first < joined.size and is_owed_on(joined[first], fits, catalog)
    }

    invariant every first, each in joined {
      if each.lack is :ambiguous(clue) and each.amount > 0 {
        positions.get(catalog.fits(clue)) == first
      }
    }

    if gap.lack is :ambiguous(clue) and gap.amount > 0 {
      if positions.get(catalog.fits(clue)) is some(first) {
        joined[first].take_in(gap, clue, proof_only(catalog), piles)
        continue
      }

      positions[catalog.fits(clue)] = joined.size
    }

    joined.push(gap)
  }

  joined
}

fn Gap.take_in(
  edit self,
  other: Gap,
  clue: Clue,
  catalog: ProofOnly<Catalog>,
  piles: ProofOnly<[Pile]>,
) {
  proved require is_accurate(self, piles), has_only_alike(self, piles, catalog)
  proved require is_accurate(other, piles), other.alike.is_empty(), other.lack == :ambiguous(clue)
  proved require are_alike(self, other, catalog), share_no_pile(self, other, piles)
  claim @lack == old @lack and @amount == old @amount + other.amount
  claim every pile in piles {
    waits_for(pile, self, piles)
      == (waits_for(pile, old self, piles) or waits_for(pile, other, piles))
  }

  claim is_accurate(self, piles) and has_only_alike(self, piles, catalog)

  @amount += other.amount
  @lines += other.lines
  @alike.push(Alike { clue, example: other.example })
}

// Returns the pairs by their names. The richest are chosen first, and no ISRC or name is in two,
// since a row has only one of each and no line may be listed twice.
fn pair_up(piles: [Pile], gaps: Map<Lack, Gap>) -> Map<Lack, Pair> {
  proved require every key, gap in gaps { gap.lack == key }
  claim are_pairs(result, piles)
  claim every _, pair in result { is_owed(pair.isrc, gaps) and is_owed(pair.name, gaps) }

  var candidates = List<(Total, Pair, Arrival)>()
  for example, pile in piles {
    invariant every candidate in candidates {
      is_pair(candidate.1, piles)
        and is_owed(candidate.1.isrc, gaps)
        and is_owed(candidate.1.name, gaps)
    }

    first = pile.lines.first() else continue
    :parked(:unknown(:isrc(code))) = pile.verdict else continue
    some(:name(artist, title)) = pile.clues.name else continue
    isrc = gaps[:unknown(:isrc(code))]
    name = gaps.get(:unknown(:name(artist, title))) else continue
    if isrc.amount > 0 and name.amount > 0 {
      pair = Pair { isrc: isrc.lack, name: name.lack, example }
      candidates.push((isrc.amount + name.amount, pair, first.arrival()))
    }
  }

  var pairs = Map<Lack, Pair>(), paired_isrcs = Set<Lack>()
  for (_, pair, _) in candidates.sorted_by(((amount, _, arrival)) => (-amount, arrival)) {
    invariant every _, chosen in pairs { paired_isrcs.has(chosen.isrc) }
    invariant are_pairs(pairs, piles)
    invariant every _, chosen in pairs { is_owed(chosen.isrc, gaps) and is_owed(chosen.name, gaps) }

    if not pairs.has(pair.name) and paired_isrcs.add(pair.isrc) { pairs[pair.name] = pair }
  }

  pairs
}

// The gap that a lack is listed under.
fn heading(lack: Lack, pairs: Map<Lack, Pair>) -> Lack {
  if pairs.get(lack) is some(pair) { pair.isrc } else { lack }
}

fn tally(piles: [Pile], pairs: Map<Lack, Pair>) -> Map<Lack, Gap> {
  proved require are_pairs(pairs, piles)
  claim every key, gap in result { gap.lack == key and is_heading(gap, piles, pairs) }
  claim every pile in piles { is_listed(pile, result, pairs) }
  claim every key: Lack {
    (result.get(key)?.lines else 0) == lines_under(key, piles, pairs)
  }

  claim every key: Lack {
    (result.get(key)?.amount else 0) == cents_under(key, piles, pairs)
  }

  claim result.values().sum(gap => gap.amount) == parked_cents(piles)

  var gaps = Map<Lack, Gap>()
  for at, pile in piles {
    invariant every key, gap in gaps { gap.lack == key and is_heading(gap, piles, pairs) }
    invariant every done in piles[..at] { is_listed(done, gaps, pairs) }
    invariant every key: Lack {
      (gaps.get(key)?.lines else 0) == lines_under(key, piles[..at], pairs)
    }

    invariant every key: Lack {
      (gaps.get(key)?.amount else 0) == cents_under(key, piles[..at], pairs)
    }

    invariant gaps.values().sum(gap => gap.amount) == parked_cents(piles[..at])

    :parked(lack) = pile.verdict else continue
    earliest = (pile.lines.first() else continue).arrival()
    key = heading(lack, pairs)
    edit gap =
      gaps.get_or_insert(key, Gap { lack: key, amount: 0, lines: 0, example: at, earliest })
    gap.amount += pile.amount()
    gap.lines += pile.lines.size
    if pairs.get(lack) is some(pair) { (gap.example, gap.includes_name) = (pair.example, true) }

    // Once lines have been removed, the piles may no longer be in the order of their first lines.
    if earliest < gap.earliest {
      gap.earliest = earliest
      if not gap.includes_name { gap.example = at }
    }
  }

  gaps
}
