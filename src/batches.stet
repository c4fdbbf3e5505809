// What's passed along: a CSV file of matches and reversals for each change to the books.
import csv
import ./accounts { Account }
import ./books { Books, Receipt }
import ./piles { Line, Move, Pile, Removed }
import ./money { Total }
import ./spellings { Spelling }
import ./statements { Statement }

pub type Kind = matched | reversed

// One row of a batch. `pile` is the position of the line's pile in the books.
pub data Posting { kind: Kind, recording: Text, pile: Size, line: Line }

// A reversal has the opposite amount, so that a plain sum gives what each recording has earned.
fn Posting.amount(self) -> Total {
  claim result == if @kind == :matched { @line.amount } else { -@line.amount }

  amount: Total = @line.amount
  if @kind == :matched { amount } else { -amount }
}

// What the batch adds to its reader's balance.
pub spec fn net(batch: [Posting], list: [Pile], account: Account) -> Int {
  batch.sum(posting => effect(posting, list, account))
}

spec fn effect(posting: Posting, list: [Pile], account: Account) -> Int {
  pile = list.get(posting.pile) else return 0
  worth = account.worth(posting.recording, pile.spelling, posting.line)
  if posting.kind == :matched { worth } else { -worth }
}

// The matches of a statement that the books have just counted.
pub fn of_statement(books: Books, statement: Statement) -> List<Posting> {
  require books.receipts.size > 0
  claim every posting in result {
    posting.kind == :matched and posting.pile < books.piles.list.size
  }

  claim every account: Account {
    net(result, books.piles.list, account)
      == account.of_sales(statement.contents.lines, books.receipts.size - 1, books.piles.catalog)
  }

  var batch = List<Posting>()
  for at, sale in statement.contents.lines {
    invariant every account: Account {
      net(batch, books.piles.list, account) == account.of_sales(
        statement.contents.lines[..at],
        books.receipts.size - 1,
        books.piles.catalog,
      )
    }

    pile = books.piles.position(sale.spelling) else panic("the statement hasn't been counted")
    :matched(recording) = books.piles.list[pile].verdict else continue
    line = Line { receipt: books.receipts.size - 1, number: sale.number, amount: sale.amount }
    batch.push(Posting { kind: :matched, recording, pile, line })
  }

  batch
}

// Takes back the matches of lines that the books have just removed, in the order that they came in.
pub fn of_removed(books: Books, removed: [Removed]) -> List<Posting> {
  claim every posting in result {
    posting.kind == :reversed and removed.has(Removed { pile: posting.pile, line: posting.line })
  }

  claim every at in 1..result.size { result[at - 1].line.arrival() <= result[at].line.arrival() }
  claim every account: Account {
    net(result, books.piles.list, account) == -account.of_removed(removed, books.piles.list)
  }

  var batch = List<Posting>()
  for at, gone in removed {
    invariant every account: Account {
      net(batch, books.piles.list, account) == -account.of_removed(removed[..at], books.piles.list)
    }

    :matched(recording) = books.piles.list[gone.pile].verdict else continue
    batch.push(Posting { kind: :reversed, recording, pile: gone.pile, line: gone.line })
  }

  batch.sort_by(posting => posting.line.arrival())
  batch
}

// The posting takes one of the pile's lines from the old recording, or gives it to the new one.
spec fn is_part_of(posting: Posting, move: Move, list: [Pile]) -> Bool {
  pile = list.get(move.pile) else return false
  posting.pile == move.pile
    and pile.lines.has(posting.line)
    and (if posting.kind == :reversed { move.from } else { move.to }) == posting.recording
}

pub fn of_moves(books: Books, moves: [Move]) -> List<Posting> {
  // The balances alone would allow a stray match beside its own reversal.
  claim every posting in result {
    any move in moves { is_part_of(posting, move, books.piles.list) }
  }

  claim every account: Account {
    net(result, books.piles.list, account) == account.of_moves(moves, books.piles.list)
  }

  var batch = List<Posting>()
  for move in moves { post_move(edit batch, books.piles.list, move) }

  batch
}

fn post_move(edit batch: List<Posting>, list: [Pile], move: Move) {
  claim every posting in batch { (old batch).has(posting) or is_part_of(posting, move, list) }
  claim every account: Account {
    net(batch, list, account) == net(old batch, list, account) + account.of_move(move, list)
  }

  Move { pile, from, to } = move
  for at, line in list[pile].lines {
    spec done = list[pile].lines[..at]

    invariant every account: Account {
      net(batch, list, account)
        == net(old batch, list, account)
          + account.of_lines(to, list[pile].spelling, done)
          - account.of_lines(from, list[pile].spelling, done)
    }

    if from is some(recording) {
      batch.push(Posting { kind: :reversed, recording, pile, line })
    }

    if to is some(recording) {
      batch.push(Posting { kind: :matched, recording, pile, line })
    }
  }
}

// Where a batch leaves all the lines of one spelling. A reversal alone leaves them with none.
pub data Outcome { spelling: Spelling, recording: Text? }

spec fn is_outcome_of(outcome: Outcome, posting: Posting, books: Books) -> Bool {
  pile = books.piles.list.get(posting.pile) else return false
  outcome.spelling == pile.spelling
    and outcome.recording == if pile.lines.size > 0 { pile.verdict.recording() } else { none }
}

// No batch speaks of an empty pile when its verdict changes. If the ledger remembered a recording
// for it, lines that are parked there later would be reversed at the next start.
fn holder(pile: Pile) -> Text? {
  if pile.lines.is_empty() { none } else { pile.verdict.recording() }
}

pub fn outcomes(books: Books, batch: [Posting]) -> List<Outcome> {
  // The ledger remembers the piles that the batch speaks of, and no others.
  claim every posting in batch {
    any outcome in result { is_outcome_of(outcome, posting, books) }
  }

  claim every outcome in result {
    any posting in batch { is_outcome_of(outcome, posting, books) }
  }

  var seen = Set<Size>(), found = List<Outcome>()
  for posting in batch {
    invariant every other in batch {
      if seen.has(other.pile) {
        any outcome in found { is_outcome_of(outcome, other, books) }
      }
    }

    if not seen.add(posting.pile) { continue }
    pile = books.piles.list[posting.pile]
    found.push(Outcome { spelling: pile.spelling, recording: holder(pile) })
  }

  found
}

pub fn file(books: Books, batch: [Posting]) -> Text {
  var out = csv.Writer.for_programs(',', line_ending: :lf)
  out.write_row([
    "kind", "recording", "amount", "source", "statement", "line", "isrc", "artist", "title",
  ])
  for posting in batch { out.write_row(row(books, posting)) }
  out.take_text()
}

fn row(books: Books, posting: Posting) -> [Text; 9] {
  Receipt { source, number, .. } = books.receipts[posting.line.receipt]
  Spelling { isrc, artist, title } = books.piles.list[posting.pile].spelling
  [
    posting.kind.name,
    posting.recording,
    money.format(posting.amount()),
    source,
    number,
    "{posting.line.number}",
    isrc,
    artist,
    title,
  ]
}
