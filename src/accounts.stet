// Terms for claiming that the batches agree with the books. Nothing here is built.
import ./catalogs { Catalog }
import ./matching
import ./piles { Line, Move, Pile, Removed }
import ./spellings { Spelling }
import ./statements

// Something that the batches' reader can keep a balance of.
pub type Account =
  | all_matched                                 // the cents that have been matched
  | earnings(recording: Text)                   // the cents that one recording has earned
  | one_match(recording: Text, Spelling, Line)  // how many times this very match stands

// What it adds to the balance that a line is matched to `recording`, or parked if that's none.
pub spec fn Account.worth(self, recording: Text?, spelling: Spelling, line: Line) -> Int {
  match self {
    :all_matched => if recording is none { 0 } else { line.amount }
    :earnings(own) => if recording == own { line.amount } else { 0 }
    :one_match(own, own_spelling, own_line) => if recording == own
        and spelling == own_spelling
        and line == own_line {
      1
    } else {
      0
    }
  }
}

pub spec fn Account.of_lines(self, recording: Text?, spelling: Spelling, lines: [Line]) -> Int {
  lines.sum(line => @worth(recording, spelling, line))
}

// The balance according to the books.
pub spec fn Account.balance(self, list: [Pile]) -> Int {
  list.sum(pile => @of_lines(pile.verdict.recording(), pile.spelling, pile.lines))
}

// What the lines of the receipt at `position` are worth, each judged by its own spelling.
pub spec fn Account.of_sales(
  self,
  sales: [statements.Line],
  position: Size,
  catalog: Catalog,
) -> Int {
  sales.sum(
    sale => @worth(matching.judge(catalog, sale.spelling.clues()).recording(), sale.spelling, Line {
      receipt: position,
      number: sale.number,
      amount: sale.amount,
    })
  )
}

// What lines were worth until they were taken out of their piles.
pub spec fn Account.of_removed(self, removed: [Removed], list: [Pile]) -> Int {
  removed.sum(gone => if list.get(gone.pile) is some(pile) {
    @worth(pile.verdict.recording(), pile.spelling, gone.line)
  } else {
    0
  })
}

pub spec fn Account.of_move(self, move: Move, list: [Pile]) -> Int {
  pile = list.get(move.pile) else return 0
  @of_lines(move.to, pile.spelling, pile.lines) - @of_lines(move.from, pile.spelling, pile.lines)
}

pub spec fn Account.of_moves(self, moves: [Move], list: [Pile]) -> Int {
  moves.sum(move => @of_move(move, list))
}

// This is the total that `status` prints.
pub proof fn all_matched_is_the_total(list: [Pile]) {
  claim Account.all_matched.balance(list) == piles.matched_cents(list)
}

pub proof fn moves_make_the_difference(account: Account, moves: [Move], was: [Pile], now: [Pile]) {
  require piles.keeps_lines(was, now), piles.are_changes(moves, was, now)
  claim account.balance(now) == account.balance(was) + account.of_moves(moves, now)
  decreases moves.size

  if moves.last() is some(last) {
    moves_make_the_difference(
      account,
      moves[..moves.size - 1],
      was.with_item_at(last.pile, now[last.pile]),
      now,
    )
  }
}
