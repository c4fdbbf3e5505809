// Small files for the tests of several modules.
import ./catalogs { Catalog }
import ./money
import ./statements { Statement }

// Each line is `isrc,artist,title,amount`.
pub fn statement_file(number: Str, lines: [Str]) -> Text {
  var file = "source,Tunewave\nstatement,{number}\nisrc,artist,title,amount\n", total: i128 = 0
  for line in lines {
    file.add("{line}\n")
    total += money.parse(line.cut_last(',').1 else "") else panic("a line ends with its amount")
  }

  "{file}total,{money.format(total)}\n"
}

pub fn revision_file(number: Str, revision: Str, lines: [Str]) -> Text {
  statement_file(number, lines).replace("isrc,artist,", "revision,{revision}\nisrc,artist,")
}

pub fn without_statement_row(file: Str) -> Text {
  file.lines().filter(row => not row.starts_with("statement,")).join("\n") + "\n"
}

// Each row is `recording,isrc,artist,title`.
pub fn catalog_file(rows: [Str]) -> Text { "recording,isrc,artist,title\n{rows.join("\n")}\n" }

pub fn statement(number: Str, lines: [Str]) -> Statement {
  statements.parse(statement_file(number, lines))
}

pub fn catalog(recordings: [Str], aliases: [Str] = []) -> Catalog {
  Catalog.of(
    catalogs.parse(catalog_file(recordings), is_alias: false)
      + catalogs.parse(catalog_file(aliases), is_alias: true)
  )
}
