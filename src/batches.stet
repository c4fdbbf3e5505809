// What's passed along: a CSV file of matches and reversals for each change to the books.
import csv
import ./books { Books }
import ./piles { Move }
import ./money { Cents, Total }
import ./spellings { Spelling }
import ./statements { Statement }

// Where a batch leaves all the lines of one spelling. A reversal alone leaves them with none.
pub data Outcome { spelling: Spelling, recording: Text? }

pub data Batch { file: Text, outcomes: List<Outcome>, matches: Int, reversals: Int }

type Kind = matched | reversed

data Sale { source: Str, statement: Str, number: Size, spelling: read Spelling, amount: Cents }

type Builder {
  out: csv.Writer = csv.Writer.for_programs(',', line_ending: :lf),
  outcomes: Map<Spelling, Text?> = Map(),
  matches: Int = 0,
  reversals: Int = 0,
}

// A reversal has the opposite amount, so that a plain sum gives what each recording has earned.
fn Builder.post(edit self, kind: Kind, recording: Str, sale: Sale) {
  amount: Total = sale.amount
  Spelling { isrc, artist, title } = sale.spelling
  @out.write_row([
    kind.name,
    recording,
    money.format(if kind == :matched { amount } else { -amount }),
    sale.source,
    sale.statement,
    "{sale.number}",
    isrc,
    artist,
    title,
  ])

  match kind {
    :matched => @matches += 1
    :reversed => @reversals += 1
  }
}

fn Builder.finish(take self) -> Batch {
  Batch {
    file: "kind,recording,amount,source,statement,line,isrc,artist,title\n" + @out.take_text(),
    outcomes: @outcomes.map((spelling, recording) => Outcome { spelling, recording }),
    matches: @matches,
    reversals: @reversals,
  }
}

// The matches of a statement that the books have just counted.
pub fn of_statement(books: Books, statement: Statement) -> Batch {
  var builder = Builder {}
  statements.Contents { source, number: statement_number, lines, .. } = statement.contents
  for line in lines {
    statements.Line { number, spelling, amount } = line
    recording = books.piles.recording_of(spelling) else continue
    builder.post(:matched, recording, Sale {
      source,
      statement: statement_number,
      number,
      spelling,
      amount,
    })

    builder.outcomes[spelling] = recording
  }

  builder.finish()
}

pub fn of_moves(books: Books, moves: [Move]) -> Batch {
  var builder = Builder {}
  for move in moves {
    pile = books.piles.list[move.pile]
    for line in pile.lines {
      receipt = books.receipts.value_at(line.statement)
      sale = Sale {
        source: receipt.source,
        statement: receipt.number,
        number: line.number,
        spelling: pile.spelling,
        amount: line.amount,
      }

      if move.from is some(recording) { builder.post(:reversed, recording, sale) }
      if move.to is some(recording) { builder.post(:matched, recording, sale) }
    }

    builder.outcomes[pile.spelling] = move.to
  }

  builder.finish()
}
