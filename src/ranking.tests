import ./books { Books }
import ./model { Sale }
import ./samples { catalog }
import ./statements

fn cleared_by(row: Str, books: Books) -> Total {
  var edited = copy books
  _ = edited.set_catalog(catalog([row]))
  edited.totals().matched
}

test "adding an entry clears what the list says, and no line's own row beats the first" (
  sales: List<Sale>,
) {
  var books = Books.new(catalog([]))
  _ = books.add(statements.parse(model.statement_file(:jan, sales)))
  gaps = rank(books.piles.list, books.piles.catalog).filter(gap => gap.lack != :unidentified)
  for gap in gaps {
    spelling = books.piles.list[gap.example].spelling
    isrc = if gap.lack is :unknown(:isrc(code)) { code } else { "" }
    name = if isrc.is_empty() or gap.includes_name {
      "{spelling.artist},{spelling.title}"
    } else {
      ","
    }

    expect cleared_by("R1,{isrc},{name}", books) == gap.amount
  }

  for sale in sales.filter(sale => sale.code != :absent or sale.name != :absent) {
    expect cleared_by("R1,{sale.code.cell},{sale.name.cells}", books) <= max(gaps[0].amount, 0)
  }
}
