import ./histories { catalog_of, take_step }
import ./model { Model, Row, Sale, Sheet, Step }
import ./samples { catalog, statement }

fn sample() -> Books {
  var books = Books.new(
    catalog(
      ["R1,GBAAA2600001,Ana Lux,Night Bus", "R2,,Ana Lux,Harbor", "R3,,Ana Lux,Harbor"],
      ["R9,,Pines,Thaw", "R9,,Pines,Thaw (Demo)"],
    )
  )
  _ = books.add(statement("1", [
    "GBAAA2600001,,,100",
    ",Pines,Frost,9",
    "GBAAA2600007,Pines,Rain,6",
    "gb-aaa-26-00007,,,6",
    ",Ana Lux,Harbor,9",
    ",Pines,Thaw,2",
    ",Pines,Thaw (Demo),2",
    "GBAAA2600001,Ana Lux,Harbor,3",
    ",,,-1",
  ]))
  books
}

test "facts are ranked by all the money that waits on each" {
  expect missing_csv(sample()) == """
    rank,amount,lines,lacks,isrc,artist,title
    1,12.00,2,a recording with ISRC GBAAA2600007,GBAAA2600007,Pines,Rain
    2,9.00,1,a recording with the name Pines / Frost,,Pines,Frost
    3,9.00,1,just one recording with the name Ana Lux / Harbor (fits R2 R3),,Ana Lux,Harbor
    4,4.00,2,a catalog row for recording R9,,Pines,Thaw
    5,3.00,1,one recording with both ISRC GBAAA2600001 (fits R1) and the name Ana Lux / Harbor (fits R2 R3),GBAAA2600001,Ana Lux,Harbor
    "","-1.00","1","an ISRC or a name in the statement","","",""

    """
}

test "the table says how many facts it leaves out" {
  expect missing_table(sample(), 1) == """
    rank  amount  lines  lacks                               isrc          artist  title
       1   12.00      2  a recording with ISRC GBAAA2600007  GBAAA2600007  Pines   Rain
    and 5 more

    """
  expect missing_table(sample(), 6).lines().size == 7
}

test "the status adds up" {
  expect status(sample()) == """
    matched               100.00
    parked                 36.00
    total of 1 statement  136.00

    """
}

test "each statement is listed in the order counted, with where its lines stand" {
  var books = sample()
  _ = books.add(statement("0", []))
  _ = books.add(statement("=A1", ["GBAAA2600001,,,-1", ",Pines,Frost,0"]))
  _ = books.add(statement("\u{1b}[2J", [",Pines,Frost,2"]))
  expect statements_csv(books) == """
    source,statement,revision,lines,matched,parked,total
    Tunewave,1,1,9,100.00,36.00,136.00
    Tunewave,0,1,0,0.00,0.00,0.00
    "Tunewave","'=A1","1","2","-1.00","0.00","-1.00"
    Tunewave,\u{fffd}[2J,1,1,0.00,2.00,2.00

    """
}

test "each parked line is listed, and a title can't run as a formula" {
  rows = List.filled_by(7, at => "R{at + 1},,a,=b")
  var books = Books.new(catalog(rows.map(row => row[..])))
  _ = books.add(statement("1", [",a,=b,-1"]))
  expect parked_csv(books) == """
    source,statement,line,isrc,artist,title,amount,lacks
    "Tunewave","1","4","","a","'=b","-1.00","just one recording with the name a / =b (fits R1 R2 R3 R4 R5 and 2 more)"

    """
}

test "a statement can't send escape codes to the terminal" {
  var books = Books.new(catalog([]))
  _ = books.add(statement("\u{1b}[A", ["\u{1b}[A,\u{9b}A,\u{1b}[2J,1"]))
  printed = each(parked_csv(books), missing_table(books, 1))
  expect printed.contains("\u{fffd}[2J")
  expect not printed.contains("\u{1b}") and not printed.contains("\u{9b}")
}

test "a parked line is listed under its own statement" {
  var books = Books.new(catalog([]))
  _ = books.add(statement("jan", [",a,b,1"]))
  _ = books.add(statement("feb", [",c,d,2", ",a,b,4"]))
  expect parked_csv(books).lines()[1..] == [
    "Tunewave,jan,4,,a,b,1.00,a recording with the name a / b",
    "Tunewave,feb,5,,a,b,4.00,a recording with the name a / b",
    "Tunewave,feb,4,,c,d,2.00,a recording with the name c / d",
  ]
}

test "an ISRC and a name that one row would supply are ranked as one entry" {
  var books = Books.new(catalog([]))
  _ = books.add(statement("1", [
    ",Pines,Frost,10",
    "GBAAA2600008,Pines,Rain,1",
    "GBAAA2600007,Pines,Rain (Single),2",
    "GBAAA2600007,Pines,Rain,4",
    ",Pines,Rain,5",
    ",Pines,Rain (Single),3",
  ]))
  expect missing_csv(books) == """
    rank,amount,lines,lacks,isrc,artist,title
    1,11.00,3,a recording with ISRC GBAAA2600007 and the name Pines / Rain,GBAAA2600007,Pines,Rain
    2,10.00,1,a recording with the name Pines / Frost,,Pines,Frost
    3,3.00,1,a recording with the name Pines / Rain (Single),,Pines,Rain (Single)
    4,1.00,1,a recording with ISRC GBAAA2600008,GBAAA2600008,Pines,Rain

    """
}

test "a joined entry names five at most of its ISRCs, its names and its recordings" {
  var rows = List<Text>(), lines = List<Text>()
  for song in 1..=6 {
    for recording in 1..=8 { rows.push("R{recording},GBAAA260000{song},Ana,Take {song}") }
    lines.extend([",ANA,Take {song},1", ",ana,take {song},1"])
    if song <= 5 { lines.push("GBAAA260000{song},Other,Name,1") }
  }

  var books = Books.new(catalog(rows.map(row => row[..])))
  _ = books.add(statement("1", lines.map(line => line[..])))
  expect missing_rows(books)[1..].map(row => row[..4].join(",")) == [
    "1,17.00,17,just one recording with"
      + " ISRCs GBAAA2600001 GBAAA2600002 GBAAA2600003 GBAAA2600004 GBAAA2600005 and the names"
      + " ANA / Take 1; ANA / Take 2; ANA / Take 3; ANA / Take 4; ANA / Take 5 and 1 more"
      + " (fits R1 R2 R3 R4 R5 and 3 more)",
  ]
}

test "in a tie, a joined entry goes by its earliest line" {
  var books = Books.new(catalog(["R1,GBAAA2600001,Ana,Bus", "R2,GBAAA2600001,Ana,Bus"]))
  _ = books.add(statement("1", [",a,First,3", ",Ana,Bus,1", ",a,Last,3"]))
  _ = books.add(statement("2", ["GBAAA2600001,,,2"]))
  expect missing_rows(books)[1..].map(row => row[6]) == ["First", "Bus", "Last"]
}

// Giving every row to a second recording too makes many ISRCs and names fit the same ones.
test "the ranked list is the model's" (rows: List<Row>, sales: List<Sale>) {
  var expected = Model {}
  for row in rows { expected.apply(:add_row(row)) }
  if each(false, true) {
    for row in rows { expected.apply(:add_row(Row { ..row, recording: :r1 })) }
  }

  var books = Books.new(catalog_of(expected))
  _ = take_step(:deliver(Sheet { number: :jan, sales }), edit books, edit expected)
  expect csv.rows(missing_csv(books), ',')[1..].map(row => row[..3].join(" ")) == expected.ranked()
}

test "the statements and the ranked list are the model's after any history" (steps: List<Step>) {
  var books = Books.new(catalog([])), expected = Model {}
  for step in steps { _ = take_step(step, edit books, edit expected) }

  expect csv.rows(statements_csv(books), ',')[1..].map(row => row.join(",")) == expected.listed()
  expect csv.rows(missing_csv(books), ',')[1..].map(row => row[..3].join(" ")) == expected.ranked()
}
