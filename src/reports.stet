// The books as people read them.
import csv
import printf
import unicode
import ./books { Books, Receipt }
import ./catalogs { Catalog }
import ./matching { Lack }
import ./money
import ./piles { Pile, Piles }
import ./ranking { Alike, Gap }
import ./spellings { Clue, Spelling }

// Says what's lacking, with a name as `spelling` has it.
fn describe(lack: Lack, spelling: Spelling, catalog: Catalog) -> Text {
  match lack {
    :unknown(clue) => "a recording with {describe_clue(clue, spelling)}"
    :unlisted(recording) => "a catalog row for recording {recording}"
    :ambiguous(clue) => "just one recording with {describe_fits(clue, spelling, catalog)}"
    :conflict(isrc, name) => "one recording with both {describe_fits(isrc, spelling, catalog)}"
      + " and {describe_fits(name, spelling, catalog)}"
    :unidentified => "an ISRC or a name in the statement"
  }
}

fn describe_clue(clue: Clue, spelling: Spelling) -> Text {
  match clue {
    :isrc(code) => "ISRC {code}"
    :name(_, _) => describe_name(spelling)
  }
}

fn written_name(spelling: Spelling) -> Text { "{spelling.artist} / {spelling.title}" }

fn describe_name(spelling: Spelling) -> Text { "the name {written_name(spelling)}" }

const items_shown = 5

fn short_list<T>(items: [T], separator: Str, show: fn(T) -> Text) -> Text {
  shown = items.first_items(items_shown).map(show).join(separator)
  if items.size > items_shown { "{shown} and {items.size - items_shown} more" } else { shown }
}

fn describe_recordings(clue: Clue, catalog: Catalog) -> Text {
  "(fits {short_list(catalog.fits(clue), " ", fit => fit.recording)})"
}

fn describe_fits(clue: Clue, spelling: Spelling, catalog: Catalog) -> Text {
  "{describe_clue(clue, spelling)} {describe_recordings(clue, catalog)}"
}

// ISRCs and names that all fit the same recordings.
fn describe_alike(all: [Alike], piles: Piles) -> Text {
  var codes = List<Text>(), names = List<Text>()
  for one in all {
    match one.clue {
      :isrc(code) => codes.push(code)
      :name(_, _) => names.push(written_name(piles.list[one.example].spelling))
    }
  }

  lists = [labeled_list("ISRC", codes, " "), labeled_list("the name", names, "; ")]
  "just one recording with {lists.filter_map(list => list).join(" and ")}"
    + " {describe_recordings(all[0].clue, piles.catalog)}"
}

fn labeled_list(label: Str, items: [Text], separator: Str) -> Text? {
  if items.is_empty() { return none }
  "{label}{if items.size > 1 { "s" } else { "" }} {short_list(items, separator, item => item)}"
}

fn describe_gap(gap: Gap, piles: Piles) -> Text {
  if gap.lack is :ambiguous(clue) {
    return describe_alike([Alike { clue, example: gap.example }] + gap.alike, piles)
  }

  spelling = piles.list[gap.example].spelling
  lacks = describe(gap.lack, spelling, piles.catalog)
  if gap.includes_name { "{lacks} and {describe_name(spelling)}" } else { lacks }
}

// A header, and then a row for each missing entry. An unknown ISRC says little by itself, so each
// row ends with how one of its lines is spelled.
fn missing_rows(books: Books) -> List<List<Text>> {
  var rows: List<List<Text>> = [["rank", "amount", "lines", "lacks", "isrc", "artist", "title"]]
  for at, gap in ranking.rank(books.piles.list, books.piles.catalog) {
    spelling = books.piles.list[gap.example].spelling
    rows.push([
      if gap.lack == :unidentified { "" } else { "{at + 1}" },
      money.format(gap.amount),
      "{gap.lines}",
      describe_gap(gap, books.piles),
      spelling.isrc,
      spelling.artist,
      spelling.title,
    ])
  }

  rows
}

pub fn missing_table(books: Books, top: Size) -> Text {
  rows = missing_rows(books)
  hidden = rows.size - 1 - top
  if hidden <= 0 { return unicode.format_table(rows, [:right, :right, :right]) }
  unicode.format_table(rows[..top + 1], [:right, :right, :right]) + "and {hidden} more\n"
}

pub fn missing_csv(books: Books) -> Text {
  var out = csv.Writer.for_people(',', line_ending: :lf)
  for row in missing_rows(books) { out.write_row(row) }
  out.take_text()
}

// The positions of the parked piles, in the order of their first lines.
fn parked_by_arrival(list: [Pile]) -> List<Size> {
  var positions = List<Size>()
  for at, pile in list {
    if pile.is_parked() { positions.push(at) }
  }

  positions.sorted_by(at => list[at].lines[0].arrival())
}

pub fn parked_csv(books: Books) -> Text {
  var out = csv.Writer.for_people(',', line_ending: :lf)
  out.write_row(["source", "statement", "line", "isrc", "artist", "title", "amount", "lacks"])
  for at in parked_by_arrival(books.piles.list) {
    pile = books.piles.list[at]
    :parked(lack) = pile.verdict else continue
    Spelling { isrc, artist, title } = pile.spelling
    lacks = describe(lack, pile.spelling, books.piles.catalog)
    for line in pile.lines {
      Receipt { source, number, .. } = books.receipts[line.receipt]
      amount = money.format(line.amount)
      cells: [Text; 8] = [source, number, "{line.number}", isrc, artist, title, amount, lacks]
      out.write_row(cells.map(cell => printf.replace_control_chars(cell)))
    }
  }

  out.take_text()
}

pub fn statements_csv(books: Books) -> Text {
  var out = csv.Writer.for_people(',', line_ending: :lf)
  out.write_row(["source", "statement", "revision", "lines", "matched", "parked", "total"])
  for summary in books.summaries() {
    Receipt { source, number, revision, total, .. } = books.receipts[summary.receipt]
    cells: [Text; 7] = [
      source,
      number,
      "{revision}",
      "{summary.lines}",
      money.format(summary.matched),
      money.format(summary.parked),
      money.format(total),
    ]
    out.write_row(cells.map(cell => printf.replace_control_chars(cell)))
  }

  out.take_text()
}

pub fn status(books: Books) -> Text {
  totals = books.totals()
  count = books.receipts.count(receipt => not receipt.is_replaced)
  unicode.format_table(
    [
      ["matched", money.format(totals.matched)],
      ["parked", money.format(totals.parked)],
      ["total of {count.with_noun("statement", "statements")}", money.format(totals.stated)],
    ],
    [:left, :right],
  )
}
