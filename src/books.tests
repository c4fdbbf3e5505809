import ./samples { catalog, statement }

const night_bus = "R1,GBAAA2600001,Ana Lux,Night Bus"

test "each line is matched or parked, and the two add up" {
  var books = Books.new(catalog([night_bus]))
  lines = ["GBAAA2600001,,,10.00", ",Ana Lux,Night Bus,-0.01", ",Ana Lux,Harbor,2.50", ",,,1.00"]
  expect books.add(statement("1", lines)) == :counted
  expect books.totals() == Totals { stated: 1349, matched: 999, parked: 350 }
}

test "a statement's number is counted once" {
  var books = Books.new(catalog([]))
  expect books.add(statement("Q1", [",a,b,1.00", ",c,d,2.00"])) == :counted
  expect books.add(statement("q1", [",c,d,2.00", ",a,b,1.00"])) == :repeated
  expect books.add(statement("Q1", [",a,b,3.00"])) == :changed
  expect books.totals() == Totals { stated: 300, parked: 300 }
}

test "equal lines all count, in one statement or in two" {
  var books = Books.new(catalog([]))
  for number in ["1", "2"] {
    expect books.add(statement(number, [",a,b,1", ",a,b,1"])) == :counted
  }

  expect books.totals() == Totals { stated: 400, parked: 400 }
}

test "totals don't overflow" {
  var books = Books.new(catalog([]))
  for number in ["1", "2"] {
    _ = books.add(statement(number, [",a,b,92233720368547758.07"]))
  }

  expect money.format(books.totals().parked) == "184467440737095516.14"
}
