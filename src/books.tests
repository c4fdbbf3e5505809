import ./histories { take_step }
import ./model { Model, Step }
import ./piles { Move }
import ./samples { catalog, revision_file, statement, statement_file }

const night_bus = "R1,GBAAA2600001,Ana Lux,Night Bus"

test "each line is matched or parked, and the two add up" {
  var books = Books.new(catalog([night_bus]))
  lines = ["GBAAA2600001,,,10.00", ",Ana Lux,Night Bus,-0.01", ",Ana Lux,Harbor,2.50", ",,,1.00"]
  expect books.add(statement("1", lines)) == :counted
  expect books.totals() == Totals { stated: 1349, matched: 999, parked: 350 }
}

test "a statement's number is counted once" {
  var books = Books.new(catalog([]))
  expect books.add(statement("Q1", [",a,b,1.00", ",c,d,2.00"])) == :counted
  expect books.add(statement("q1", [",c,d,2.00", ",a,b,1.00"])) == :repeated
  expect books.add(statement("Q1", [",a,b,3.00"])) == :changed
  expect books.totals() == Totals { stated: 300, parked: 300 }
}

test "either of two statements that were once counted under one number is a repeat" {
  var books = Books.new(catalog([]))
  expect books.restore(statement("0042", [",a,b,1"])) == :counted
  expect books.restore(statement("42", [",a,b,2"])) == :counted
  number = each("0042", "042", "42")
  expect books.add(statement(number, [each(",a,b,1", ",a,b,2")])) == :repeated
  expect books.add(statement(number, [",a,b,4"])) == :changed
  expect books.totals() == Totals { stated: 300, parked: 300 }
}

test "two sources may use the same number" {
  var books = Books.new(catalog([]))
  file = statement_file("Q1", [",a,b,1"])
  for source in ["Tunewave", "Songbird"] {
    expect books.add(statements.parse(file.replace("Tunewave", source))) == :counted
  }
}

test "a statement with another ISRC, or another copy of a line, isn't a repeat" {
  var books = Books.new(catalog([]))
  line = "GBAAA2600001,a,b,1"
  expect books.add(statement("Q1", [line])) == :counted
  expect books.add(statement("Q1", ["GBAAA2600002,a,b,1"])) == :changed
  expect books.add(statement("Q1", [line, line])) == :changed
}

test "equal lines all count, in one statement or in two" {
  var books = Books.new(catalog([]))
  for number in ["1", "2"] {
    expect books.add(statement(number, [",a,b,1", ",a,b,1"])) == :counted
  }

  expect books.totals() == Totals { stated: 400, parked: 400 }
}

test "totals don't overflow" {
  var books = Books.new(catalog([]))
  for number in ["1", "2"] {
    _ = books.add(statement(number, [",a,b,92233720368547758.07"]))
  }

  expect money.format(books.totals().parked) == "184467440737095516.14"
}

fn books_with(recordings: [Str], lines: [Str]) -> Books {
  var books = Books.new(catalog(recordings))
  _ = books.add(statement("1", lines))
  books
}

test "a new entry wakes only the lines that it concerns" {
  var books = books_with([], [",Ana Lux,Harbor,1", "GBAAA2600001,,,2", "GBAAA2600001,,,3"])
  expect books.set_catalog(catalog([night_bus]))
    == Review { retried_lines: 2, moves: [Move { pile: 1, from: none, to: "R1" }] }
}

test "sorting the catalog wakes nothing" {
  live = "R2,GBAAA2600002,Ana Lux,Night Bus"
  var books = books_with([night_bus, live], [",Ana Lux,Night Bus,1", "GBAAA2600001,,,2"])
  expect books.set_catalog(catalog([live, night_bus])) == Review {}
}

test "a match is reversed when its entry goes, or a second recording fits" {
  var books = books_with([night_bus], [",Ana Lux,Night Bus,1"])
  next = each(catalog([]), catalog([night_bus, "R2,,Ana Lux,Night Bus"]))
  expect books.set_catalog(next).moves == [Move { pile: 0, from: "R1", to: none }]
}

test "listing a recording wakes the lines of its aliases" {
  var books = books_with([], [",A. Lux,Nightbus,1"])
  aliases: List<Str> = ["R1,,A. Lux,Nightbus"]
  expect books.set_catalog(catalog([], aliases)).moves == []
  expect books.set_catalog(catalog([night_bus], aliases)).moves
    == [Move { pile: 0, from: none, to: "R1" }]
}

fn Books.matches(self) -> Map<(Text, Int), (Text, Int)> {
  var matches = Map<(Text, Int), (Text, Int)>()
  for pile in @piles.list {
    :matched(recording) = pile.verdict else continue
    for line in pile.lines {
      matches[(@receipts[line.receipt].number, line.number)] = (recording, line.amount)
    }
  }

  matches
}

test "the books agree with the model after every step" (steps: List<Step>) {
  var books = Books.new(catalog([])), expected = Model {}
  for step in steps {
    _ = take_step(step, edit books, edit expected)
    totals = books.totals()
    expect books.matches() == expected.matches()
    expect totals.stated == expected.stated_cents()
    expect totals.matched + totals.parked == totals.stated
  }
}

type Kasim = Int where 0 <= it <= 2
type SmallRevision = Int where 1 <= it <= 4

test "old books come back as their release had them, and a higher revision replaces every spelling" (
  entries: List<(Kasim, SmallRevision)>,
) {
  spellings: List<Str> = ["Kasım", "KASIM", "KASİM"]
  var books = Books.new(catalog([])), highest = Map<Int, Int>()
  for (at, revision) in entries {
    file = revision_file(spellings[at], "{revision}", [",a,b,{revision}"])
    is_higher = revision > (highest.get(at) else 0)
    expect (books.restore(statements.parse(file)) is not none) == is_higher
    if is_higher { highest[at] = revision }
    expect books.totals().stated == 100 * highest.values().sum()
  }

  first = entries.first() else return
  _ = books.add(statements.parse(revision_file("kasim", "5", [",a,b,9"])))
  expect books.totals().stated == 900
  expect books.summaries().map(row => books.receipts[row.receipt].number) == [spellings[first.0]]
  expect books.restore(statements.parse(revision_file(each(spellings), "6", []))) is none
}

test "an old entry replaces both 0042 and 42, and can't repeat a number or go back a revision" {
  var books = Books.new(catalog([]))
  for number in ["0042", "42"] {
    expect books.restore(statement(number, [",a,b,1"])) == :counted
    expect books.restore(statement(number, [",a,b,2"])) is none
  }

  revised = statements.parse(revision_file("0042", "2", [",a,b,4"]))
  expect books.restore(revised) is some(:replaced(removed)) and removed.size == 2
  expect books.restore(revised) is none and books.restore(statement("042", [",a,b,8"])) is none
  expect books.totals().stated == 400
}
