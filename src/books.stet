// Every line that has been taken in, and where it stands. Nothing here touches a file.
import ./catalogs { Catalog }
import ./matching { Verdict }
import ./money { Cents, Total }
import ./spellings { Clue, Clues, Spelling }
import ./statements { Statement }

// What's remembered of a statement, apart from its lines.
pub data Receipt { source: Text, number: Text, total: Cents, fingerprint: [u8; 32] }

// `statement` is the position of the line's receipt.
pub data Line { statement: Size, number: Size, amount: Cents }

// The lines that are spelled alike. They always share a verdict, so they're judged together.
pub data Pile { spelling: Spelling, clues: Clues, verdict: Verdict, lines: List<Line> }

pub fn Pile.amount(self) -> Total {
  var sum: Total = 0
  for line in @lines { sum += line.amount }
  sum
}

pub type Books {
  pub readonly catalog: Catalog,
  pub readonly receipts: Map<statements.Id, Receipt> = Map(),
  pub readonly piles: List<Pile> = [],
  positions: Map<Spelling, Size> = Map(),
  // The piles that have each clue. Matched ones are here too, since a match can stop holding.
  dependents: Map<Clue, List<Size>> = Map(),
}

pub fn Books.new(take catalog: Catalog) -> Books { Books { catalog } }

// A statement is `changed` if its number has been counted before, with other lines.
pub type Delivery = counted | repeated | changed

pub fn Books.add(edit self, statement: Statement) -> Delivery {
  id = statement.id()
  fingerprint = statement.fingerprint()
  if @receipts.get(id) is some(earlier) {
    return if earlier.fingerprint == fingerprint { :repeated } else { :changed }
  }

  statements.Contents { source, number, lines, total } = statement.contents
  for line in lines {
    at = @pile_for(line.spelling)
    @piles[at].lines.push(Line {
      statement: @receipts.size,
      number: line.number,
      amount: line.amount,
    })
  }

  @receipts[id] = Receipt { source, number, total, fingerprint }
  :counted
}

fn Books.pile_for(edit self, spelling: Spelling) -> Size {
  if @positions.get(spelling) is some(known) { return known }

  at = @piles.size
  clues = spelling.clues()
  @piles.push(Pile { spelling, clues, verdict: matching.judge(@catalog, clues), lines: [] })
  @positions[spelling] = at
  if clues.isrc is some(clue) { @dependents.get_or_insert(clue, []).push(at) }
  if clues.name is some(clue) { @dependents.get_or_insert(clue, []).push(at) }
  at
}

// A pile's lines have gone from one recording to another, where none stands for parked.
pub data Move { pile: Size, from: Text?, to: Text? }

pub data Review { retried_lines: Int = 0, moves: List<Move> = [] }

// Replaces the catalog, and judges again just the piles whose clues it changes.
pub fn Books.set_catalog(edit self, take next: Catalog) -> Review {
  woken = @piles_with(@catalog.changed_clues(next))
  @catalog = next

  var review = Review {}
  for at in woken {
    edit pile = @piles[at]
    from = pile.verdict.recording()
    pile.verdict = matching.judge(@catalog, pile.clues)
    to = pile.verdict.recording()
    review.retried_lines += pile.lines.size
    if from != to { review.moves.push(Move { pile: at, from, to }) }
  }

  review
}

fn Books.piles_with(self, clues: Set<Clue>) -> Set<Size> {
  var found = Set<Size>()
  for clue in clues {
    if @dependents.get(clue) is some(piles) { found.extend(piles) }
  }

  found
}

// The recording that lines of this spelling are matched to.
pub fn Books.recording_of(self, spelling: Spelling) -> Text? {
  @piles[try @positions.get(spelling)].verdict.recording()
}

pub data Totals { stated: Total = 0, matched: Total = 0, parked: Total = 0 }

pub fn Books.totals(self) -> Totals {
  var totals = Totals {}
  for _, receipt in @receipts { totals.stated += receipt.total }
  for pile in @piles {
    match pile.verdict {
      :matched(_) => totals.matched += pile.amount()
      :parked(_) => totals.parked += pile.amount()
    }
  }

  totals
}
