// The lines that have been taken in, each with its verdict under the current catalog.
import ./accounts { Account }
import ./catalogs { Catalog }
import ./matching { Verdict }
import ./money { Cents, Total }
import ./spellings { Clue, Clues, Spelling }

// `receipt` is a position in `Books.receipts`, where each revision of a statement has its own.
pub data Line { receipt: Size, number: Size, amount: Cents }

// A line that came earlier has a lower one.
pub type Arrival = (Size, Size)

pub fn Line.arrival(self) -> Arrival { (@receipt, @number) }

// The lines that are spelled alike. They always share a verdict, so they're judged together. A pile
// keeps its position when its lines are removed, so it may be empty.
pub data Pile { spelling: Spelling, clues: Clues, verdict: Verdict, lines: List<Line> }

pub fn Pile.is_parked(self) -> Bool { @verdict is :parked(_) and not @lines.is_empty() }

pub spec fn cents_in(pile: Pile) -> Int { pile.lines.sum(line => line.amount) }

pub spec fn all_cents(piles: [Pile]) -> Int { piles.sum(pile => cents_in(pile)) }

pub spec fn matched_cents(piles: [Pile]) -> Int {
  piles.sum(pile => if pile.verdict is :matched(_) { cents_in(pile) } else { 0 })
}

pub spec fn parked_cents(piles: [Pile]) -> Int {
  piles.sum(pile => if pile.verdict is :parked(_) { cents_in(pile) } else { 0 })
}

pub spec fn receipt_cents(piles: [Pile], receipt: Int) -> Int {
  piles.sum(pile => pile.lines.sum(line => if line.receipt == receipt { line.amount } else { 0 }))
}

pub fn Pile.amount(self) -> Total {
  claim result == cents_in(self)

  var sum: Total = 0
  for line in @lines { sum += line.amount }
  sum
}

pub type Piles {
  pub readonly catalog: Catalog,
  pub readonly list: List<Pile> = [],
  positions: Map<Spelling, Size> = Map(),
  // The piles that have each clue. Matched ones are here too, since a match can stop holding.
  dependents: Map<Clue, List<Size>> = Map(),
  // The piles that have each receipt's lines, so that removing one doesn't search all the books.
  holders: Map<Size, List<Size>> = Map(),
}
  // No verdict is ever out of date, though an edit only retries some of them.
  claim every pile in @list { pile.verdict == matching.judge(@catalog, pile.clues) }
  claim every pile in @list { pile.clues == pile.spelling.clues() }
  claim every spelling, at in @positions { at < @list.size and @list[at].spelling == spelling }
  claim every at, pile in @list { @positions.get(pile.spelling) == at }
  claim every at, pile in @list {
    is_indexed(@dependents, pile.clues.isrc, at) and is_indexed(@dependents, pile.clues.name, at)
  }
  claim every pile in @list { is_by_receipt(pile.lines) }
  claim every at, pile in @list {
    every line in pile.lines { @holders.get(line.receipt) is some(found) and found.has(at) }
  }

spec fn is_by_receipt(lines: [Line]) -> Bool {
  every later in 0..lines.size {
    every at in 0..later { lines[at].receipt <= lines[later].receipt }
  }
}

spec fn is_indexed(dependents: Map<Clue, List<Size>>, clue: Clue?, at: Int) -> Bool {
  if clue is some(known) {
    dependents.get(known) is some(found) and any each in found { each == at }
  } else {
    true
  }
}

pub fn Piles.new(take catalog: Catalog) -> Piles { Piles { catalog } }

// Where the one pile of this spelling is.
pub fn Piles.position(self, spelling: Spelling) -> Size? {
  claim if result is some(at) { at < @list.size }
  claim every at, pile in @list { (result == at) == (pile.spelling == spelling) }

  @positions.get(spelling)
}

pub spec fn Piles.lines_of(self, spelling: Spelling) -> [Line] {
  if @position(spelling) is some(at) { @list[at].lines } else { [] }
}

// If this is false, the receipt at that position has no line here.
pub spec fn Piles.may_hold(self, receipt: Size) -> Bool { @holders.has(receipt) }

pub fn Piles.add(edit self, spelling: Spelling, line: Line) {
  proved require every other: Size {
    if @may_hold(other) { other <= line.receipt }
  }

  claim every other: Size {
    @may_hold(other) == ((old self).may_hold(other) or other == line.receipt)
  }

  claim all_cents(@list) == all_cents(old @list) + line.amount
  claim identical(@catalog, old @catalog)
  claim every receipt: Size {
    receipt_cents(@list, receipt)
      == receipt_cents(old @list, receipt) + (if line.receipt == receipt { line.amount } else { 0 })
  }

  // The line is filed under its own spelling, and no other line is touched.
  claim @lines_of(spelling) == (old self).lines_of(spelling) + [line]
  claim every other: Spelling {
    other == spelling or @lines_of(other) == (old self).lines_of(other)
  }

  claim every account: Account {
    account.balance(@list)
      == account.balance(old @list)
        + account.worth(matching.judge(@catalog, spelling.clues()).recording(), spelling, line)
  }

  at = @position_for(spelling)
  if @list[at].lines.last()?.receipt != line.receipt {
    @holders.get_or_insert(line.receipt, []).push(at)
  }

  @list[at].lines.push(line)
}

fn Piles.position_for(edit self, spelling: Spelling) -> Size {
  if @positions.get(spelling) is some(known) { return known }

  at = @list.size
  clues = spelling.clues()
  @list.push(Pile { spelling, clues, verdict: matching.judge(@catalog, clues), lines: [] })
  @positions[spelling] = at
  if clues.isrc is some(clue) { @dependents.get_or_insert(clue, []).push(at) }
  if clues.name is some(clue) { @dependents.get_or_insert(clue, []).push(at) }
  at
}

// A line that has been taken out of the pile at that position.
pub data Removed { pile: Size, line: Line }

// Each pile has the spelling and the verdict that it had.
pub spec fn keeps_verdicts(was: [Pile], now: [Pile]) -> Bool {
  now.size == was.size and every at in 0..now.size {
    now[at].spelling == was[at].spelling and now[at].verdict == was[at].verdict
  }
}

pub spec fn without(lines: [Line], receipt: Size) -> [Line] {
  lines.filter(line => line.receipt != receipt)
}

// Takes out all the lines of the receipt at this position.
pub fn Piles.remove(edit self, receipt: Size) -> List<Removed> {
  claim identical(@catalog, old @catalog) and keeps_verdicts(old @list, @list)
  claim every other: Size {
    @may_hold(other) == ((old self).may_hold(other) and other != receipt)
  }

  // No other line is touched, even if it's spelled the same.
  claim every spelling: Spelling {
    @lines_of(spelling) == without((old self).lines_of(spelling), receipt)
  }

  claim all_cents(@list) == all_cents(old @list) - receipt_cents(old @list, receipt)
  claim every other: Size {
    receipt_cents(@list, other)
      == if other == receipt { 0 } else { receipt_cents(old @list, other) }
  }

  claim every gone in result { gone.pile < @list.size and gone.line.receipt == receipt }
  claim every account: Account {
    account.balance(@list) == account.balance(old @list) - account.of_removed(result, @list)
  }

  var removed = List<Removed>()
  holders = @holders.swap_remove(receipt) else return removed
  for at, pile in holders {
    invariant keeps_verdicts(old @list, @list)
    invariant every other, now in @list {
      now.clues == (old @list)[other].clues and is_by_receipt(now.lines)
    }

    invariant every other, now in @list {
      had = (old @list)[other].lines
      now.lines == if holders[..at].has(other) { without(had, receipt) } else { had }
    }

    invariant every gone in removed { gone.pile < @list.size and gone.line.receipt == receipt }
    invariant every account: Account {
      account.balance(@list) == account.balance(old @list) - account.of_removed(removed, old @list)
    }

    spec before = @list
    taken = take_out(edit @list[pile].lines, receipt)
    spec was = before[pile]
    gone = taken.map(line => Removed { pile, line })
    prove every account: Account {
      account.of_removed(gone, old @list)
        == account.of_lines(was.verdict.recording(), was.spelling, taken)
    }

    prove every account: Account {
      account.of_lines(was.verdict.recording(), was.spelling, was.lines)
        == account.of_lines(was.verdict.recording(), was.spelling, taken)
          + account.of_lines(was.verdict.recording(), was.spelling, @list[pile].lines)
    }

    removed.append(gone)
  }

  prove every at, now in @list { now.lines == without((old @list)[at].lines, receipt) }
  proof cents_without(old @list, @list, receipt)
  removed
}

proof fn cents_without(was: [Pile], now: [Pile], receipt: Size) {
  require now.size == was.size,
    every at, pile in now { pile.lines == without(was[at].lines, receipt) }
  claim all_cents(now) == all_cents(was) - receipt_cents(was, receipt)
  claim every other: Size {
    receipt_cents(now, other) == if other == receipt { 0 } else { receipt_cents(was, other) }
  }

  decreases now.size

  if now.size > 0 {
    cents_without(was[..now.size - 1], now[..now.size - 1], receipt)
  }
}

// A hit song's pile may have a million lines, so this doesn't look at each.
fn take_out(edit lines: List<Line>, receipt: Size) -> List<Line> {
  proved require is_by_receipt(lines)
  claim is_by_receipt(lines)
  claim lines == without(old lines, receipt)
  claim result == (old lines).filter(line => line.receipt == receipt)

  start = lines.partition_point(line => line.receipt < receipt)
  end = lines.partition_point(line => line.receipt <= receipt)
  taken = copy lines[start..end]
  lines.remove_range(start, end)
  taken
}

// A pile's lines have gone from one recording to another, where none stands for parked.
pub data Move { pile: Size, from: Text?, to: Text? }

pub data Review { retried_lines: Int = 0, moves: List<Move> = [] }

// Each pile has the spelling and the lines that it had.
pub spec fn keeps_lines(was: [Pile], now: [Pile]) -> Bool {
  now.size == was.size and every at in 0..now.size {
    now[at].spelling == was[at].spelling and now[at].lines == was[at].lines
  }
}

// The moves are just what has changed: each one happened, none is left out, and none comes twice.
pub spec fn are_changes(moves: [Move], was: [Pile], now: [Pile]) -> Bool {
  if now.size != was.size { return false }

  each_happened = every move in moves {
    move.pile < now.size
      and move.from != move.to
      and move.from == was[move.pile].verdict.recording()
      and move.to == now[move.pile].verdict.recording()
  }

  none_left_out = every at in 0..now.size {
    if now[at].verdict.recording() != was[at].verdict.recording() {
      moves.any(move => move.pile == at)
    }
  }

  none_twice = every later in 0..moves.size {
    every at in 0..later { moves[at].pile != moves[later].pile }
  }

  each_happened and none_left_out and none_twice
}

// Replaces the catalog, and judges again just the piles whose clues it changes.
pub fn Piles.set_catalog(edit self, take next: Catalog) -> Review {
  claim identical(@catalog, old next)
  claim keeps_lines(old @list, @list)
  claim all_cents(@list) == all_cents(old @list)
  claim are_changes(result.moves, old @list, @list)

  changed = @catalog.changed_clues(next)
  woken = @with_any(changed)

  // A pile that sleeps on has the same fits in both catalogs, and so the same verdict.
  prove every at, pile in @list {
    woken.has(at) or @catalog.fits(pile.clues.isrc) == next.fits(pile.clues.isrc)
  }

  prove every at, pile in @list {
    woken.has(at) or @catalog.fits(pile.clues.name) == next.fits(pile.clues.name)
  }

  prove every at, pile in @list {
    woken.has(at) or pile.verdict == matching.judge(next, pile.clues)
  }

  @catalog = next

  var review = Review {}
  for at in woken {
    invariant @list.size == (old @list).size
    invariant every other, pile in @list {
      _rest.has(other) or pile.verdict == matching.judge(@catalog, pile.clues)
    }

    invariant every other in 0..@list.size {
      if _rest.has(other) { @list[other].verdict == (old @list)[other].verdict }
    }

    invariant every move in review.moves {
      move.pile < @list.size
        and not _rest.has(move.pile)
        and move.from != move.to
        and move.from == (old @list)[move.pile].verdict.recording()
        and move.to == @list[move.pile].verdict.recording()
    }

    edit pile = @list[at]
    from = pile.verdict.recording()
    pile.verdict = matching.judge(@catalog, pile.clues)
    to = pile.verdict.recording()
    review.retried_lines += pile.lines.size
    if from != to { review.moves.push(Move { pile: at, from, to }) }
  }

  review
}

fn Piles.with_any(self, clues: Set<Clue>) -> Set<Size> {
  claim every clue in clues {
    if @dependents.get(clue) is some(positions) {
      every at in positions { result.has(at) }
    }
  }

  var found = Set<Size>()
  for clue in clues {
    if @dependents.get(clue) is some(positions) { found.extend(positions) }
  }

  found
}
