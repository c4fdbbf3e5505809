import codec
import ./samples { without_statement_row }

const november = """
  source,Tunewave
  statement,2026-11
  isrc,artist,title,amount
  GBAAA2600001,Ana Lux,Night Bus,12.50
  ,Ana Lux,"Hello, Harbor",-0.75
  total,11.75
  """

fn refusal(file: [u8], file_name: Str = "a.csv") -> Text {
  _ = parse(file, file_name) catch e { return e.reason }
  "accepted"
}

test "a statement is read with its lines' numbers" {
  contents = parse(november).contents
  expect contents.source == "Tunewave" and contents.number == "2026-11" and contents.total == 1175
  expect contents.lines.map(line => (line.number, line.amount)) == [(4, 1250), (5, -75)]
  expect contents.lines[1].spelling
    == Spelling { isrc: "", artist: "Ana Lux", title: "Hello, Harbor" }
}

test "a spreadsheet's copy, sorted and with more columns, is the same statement" {
  resaved = parse(
    "\u{feff}Source,TUNEWAVE,,,\r\nStatement,2026-11,,,\r\n,,,,\r\n"
      + "Title,Artist,Country,ISRC,Amount\r\n\"Hello, Harbor\",Ana Lux,SE,,-0.75\r\n"
      + "Night Bus, Ana Lux ,GB,GBAAA2600001,12.5\r\nTotal,,,,11.75\r\n"
  )
  expect resaved.id() == parse(november).id()
  expect resaved.fingerprint == parse(november).fingerprint
}

test "a changed line changes the fingerprint, even if the total stays" {
  changed = each(
    november.replace("Night Bus", "Day Bus"),
    november.replace("12.50", "12.51").replace("-0.75", "-0.76"),
    november.replace("Ana Lux,Night Bus", "Ana LuxN,ight Bus"),
  )
  expect parse(changed).fingerprint != parse(november).fingerprint
}

test "a fingerprint is the one that earlier releases saved" {
  expect codec.hex(parse(november).fingerprint)
    == "34e5046eb44bd3a24b13cc8ebb17f5a3e35d8d5c8a0729e2b8db2de1de5d7458"
}

test "a refusal says what to mend" {
  expect refusal(november.replace("11.75", "11.76"))
    == "its lines add up to 11.75, but its total is 11.76"
  expect refusal(november.replace("12.50", "12.504"))
    == "line 4: \"12.504\" isn't an amount in whole cents"
  expect refusal(november.replace("\"", "")) == "line 5: it has 5 cells, and the header has 4"
  expect refusal(november.replace("title", "song")) == "line 3: the header has no title column"
  expect refusal(november.replace("amount", "amount,Amount"))
    == "line 3: the header has two amount columns"
  expect refusal(november.replace("Tunewave", "")) == "line 1: expected the source row"
  expect refusal(november.replace("total,11.75", "")) == "line 5: expected the total row"
  expect refusal([0xff]) == "it isn't UTF-8 text"
}

test "a statement that's cut short anywhere is refused" {
  file = each(copy november, november_with("revision,12"))
  whole = each(copy file, copy without_statement_row(file).trim())
  for size in 0..whole.size {
    expect parse(whole.bytes[..size], "a.csv") fails Invalid { .. }
  }
}

test "amounts that would wrap around don't add up" {
  most = "92233720368547758.07"
  file = "source,a\nstatement,1\nisrc,artist,title,amount\n,,a,{most}\n,,b,{most}\ntotal,-0.02"
  expect refusal(file) == "its lines add up to 184467440737095516.14, but its total is -0.02"
}

test "a damaged statement is refused, or still adds up" (position: u8, byte: u8) {
  whole = each(copy november, november_with("revision,12"))
  var file = each(copy whole, without_statement_row(whole)).into_bytes()
  file[Int(position) % file.size] = byte
  contents = parse(file, "a.csv").contents catch _ { return }
  expect contents.lines.sum(line => line.amount) == contents.total
}

fn numbered(number: Str) -> Statement { parse(november.replace("2026-11", number)) }

test "two numbers in digits are one statement just if they're equal, however long or padded" {
  values: List<Str> = [
    "0", "1", "10", "100", "101", "11", "18446744073709551616", "18446744073709551617",
  ]
  (first, second) = (each(values), each(values))
  padded = numbered("0".repeat(each(0, 1, 30)) + first)
  expect (padded.id() == numbered("0".repeat(each(0, 2)) + second).id()) == (first == second)
}

test "a leading zero counts in a number that has anything but the digits 0 to 9" {
  number = each("1-1", "1.0", "1e3", "1 1", "+1", "-1", "a", "\u{661}", "\u{ff11}")
  expect numbered("0{number}").id() != numbered(number).id()
}

fn november_with(row: Str) -> Text { november.replace("isrc,", "{row}\nisrc,") }

test "a revision row is written like the other labeled rows, and moves the lines down" {
  (row, revision) = each(
    ("revision,1", 1),
    ("revision,2,,", 2),
    (",Revision,, 02", 2),
    ("revision,000000000000000000000000000007", 7),
    ("revision,999999999", 999_999_999),
  )
  contents = parse(november_with(row)).contents
  expect contents.revision == revision and contents.lines.map(line => line.number) == [5, 6]
}

test "any other revision is refused" {
  value = each(
    "0",
    "00",
    "-1",
    "+2",
    "1.5",
    "2.0",
    "1e3",
    "1_0",
    "two",
    "\u{662}",
    "1000000000",
    "18446744073709551618",
  )
  expect refusal(november_with("revision,{value}"))
    == "line 3: \"{value}\" isn't a revision from 1 to 999999999"
}

test "a revision row with no value or two, out of its place or with no header after it is refused" {
  file = each(
    november_with(each("revision,", "revision,2,3", "revision,2\nrevision,3")),
    november.replace("statement,", "revision,2\nstatement,"),
    november.replace("total,", "revision,2,,\ntotal,"),
    "source,a\nstatement,1\nrevision,2\ntotal,0.00",
  )
  expect parse(file, "a.csv") fails Invalid { .. }
}

test "a statement with no revision row is revision 1, even with a column of that name" {
  with_column = "source,a\nstatement,1\nrevision,isrc,artist,title,amount\n2,,a,b,1\ntotal,1"
  contents = parse(each(november, with_column)).contents
  expect contents.revision == 1 and contents.lines[0].number == 4
}

test "with no statement row, the number is the name without its last .csv or outer spaces" {
  (name, number) = each(
    ("2026-11.csv", "2026-11"),
    ("Q4 v1.2.CSV", "Q4 v1.2"),
    ("a.csv.cSv", "a.csv"),
    ("  0042\u{a0} .csv", "0042"),
    ("März,  \"İ\".csv", "März,  \"İ\""),
    ("\u{10feff}.csv", "\u{10feff}"),  // This is UTF-8, though it's also a listing's escape.
  )
  contents = parse(without_statement_row(november), system.decode_file_name(name)).contents
  expect contents.number == number and contents.lines.map(line => line.number) == [3, 4]
}

test "a name that gives no number is refused, with what to add" {
  file = without_statement_row(november)
  expect refusal(file, each(" .csv", "\u{a0}\t.CSV"))
    == "its name gives no number, so add a statement row below its source row"
  expect refusal(file, system.decode_file_name(concat(["M", [0xe4], "rz.csv"])))
    == "its name isn't UTF-8, so add a statement row below its source row"
}

test "a statement row alone gives the number, whatever the name" (name: List<u8>) {
  number = each("2026-11", "amount", "statement")
  file = november.replace("statement,2026-11", "{each("statement,", ",STATEMENT,,")}{number}")
  statement = parse(file, system.decode_file_name(name))
  expect statement.contents == Contents { ..parse(november).contents, number }
  expect not statement.is_numbered_by_name
}

test "a statement row with no value or two isn't made up for by the name" {
  row = each("statement", "statement,", ",Statement, ,,", "statement,Nov,2026")
  expect refusal(november.replace("statement,2026-11", row)) == "line 2: expected the statement row"
}

test "a file that's too short is told just the rows that it needs" {
  expect refusal("source,a\nstatement,1\ntotal,0")
    == "it needs a source row, a statement row, a header and a total row"
  expect refusal(each("", "source,a\ntotal,0")) == "it needs a source row, a header and a total row"
  expect refusal("source,a\nrevision,2\ntotal,0") == "line 3: the header has no isrc column"
}

test "with no statement row, a header may begin with a column named statement or revision" {
  (row, revision) = each(("", 1), ("revision,7\n", 7))
  header = "{each("statement", "Statement", "revision")},ISRC,Artist,Title,Amount"
  contents = parse("source,a\n{row}{header}\n99,,a,b,1\ntotal,1", "5.csv").contents
  expect (contents.number, contents.revision, contents.lines.size) == ("5", revision, 1)
}

test "every label and column may be written with any i" {
  file = each(november_with("revision,2"), "source,a\nstatement,isrc,artist,title,amount\ntotal,0")
  recased = file
    .replace("isrc,artist,title", "?src,art?st,t?tle")
    .replace("revision", "rev?s?on")
    .replace("?", each("I", "İ", "ı", "I\u{307}"))
  expect parse(recased, "a.csv") == parse(file, "a.csv")
}
