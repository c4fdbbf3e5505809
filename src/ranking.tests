import ./books { Books }
import ./catalogs
import ./model { Model, Row, Sale, Sheet }
import ./piles { Line, Piles }
import ./samples { catalog }
import ./statements

fn cleared_by(row: Str, books: Books) -> Total {
  var edited = copy books
  _ = edited.set_catalog(catalog([row]))
  edited.totals().matched
}

test "adding an entry clears what the list says, and no line's own row beats the first" (
  sales: List<Sale>,
) {
  var books = Books.new(catalog([]))
  _ = books.add(statements.parse(Sheet { number: :jan, sales }.file()))
  gaps = rank(books.piles.list, books.piles.catalog).filter(gap => gap.lack != :unidentified)
  for gap in gaps {
    spelling = books.piles.list[gap.example].spelling
    isrc = if gap.lack is :unknown(:isrc(code)) { code } else { "" }
    name = if isrc.is_empty() or gap.includes_name {
      "{spelling.artist},{spelling.title}"
    } else {
      ","
    }

    expect cleared_by("R1,{isrc},{name}", books) == gap.amount
  }

  for sale in sales.filter(sale => sale.code != :absent or sale.name != :absent) {
    expect cleared_by("R1,{sale.code.cell},{sale.name.cells}", books) <= max(gaps[0].amount, 0)
  }
}

fn Piles.add_sales(edit self, receipt: Size, sales: [Sale]) {
  for sale in statements.parse(Sheet { number: :jan, sales }.file()).contents.lines {
    @add(sale.spelling, Line { receipt, number: sale.number, amount: sale.amount })
  }
}

// Each example is given by its spelling, since its pile's position may differ.
fn Piles.ranked(self) -> List<Text> {
  rank(@list, @catalog).map(gap => {
    examples = [@list[gap.example].spelling] + gap.alike.map(one => @list[one.example].spelling)
    "{gap.lack} {gap.amount} {gap.lines} {gap.includes_name} {examples}"
  })
}

test "lines that have been removed leave the list as if they had never come" (
  rows: List<Row>,
  deliveries: List<(List<Sale>, Bool)>,
) {
  var label = Model {}
  for row in rows { label.apply(:add_row(row)) }
  songs = Catalog.of(catalogs.parse(label.catalog_file(is_alias: false), is_alias: false))
  var all = Piles.new(songs), kept = Piles.new(songs)
  for at, (drawn, is_kept) in deliveries {
    // Small amounts make many ties.
    sales = drawn.map(sale => Sale { ..sale, dollars: sale.dollars % 2 })
    all.add_sales(at, sales)
    if is_kept { kept.add_sales(at, sales) }
  }

  for at, (sales, is_kept) in deliveries {
    if not is_kept { expect all.remove(at).size == sales.size }
  }

  expect all.ranked() == kept.ranked()
}
