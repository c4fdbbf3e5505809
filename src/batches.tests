import ./histories { take_step }
import ./model { Model, Reader, Step }
import ./samples { catalog, statement }

test "a match that moves is reversed, and then made again" {
  var books = Books.new(catalog(["R1,,Ana Lux,Harbor"]))
  sales = statement("Q1", [",Pines,Frost,1", ",ana lux,Harbor,2.50"])
  _ = books.add(sales)
  expect file(books, of_statement(books, sales)) == """
    kind,recording,amount,source,statement,line,isrc,artist,title
    matched,R1,2.50,Tunewave,Q1,5,,ana lux,Harbor

    """

  review = books.set_catalog(catalog(["R2,,Ana Lux,Harbor"]))
  expect file(books, of_moves(books, review.moves)) == """
    kind,recording,amount,source,statement,line,isrc,artist,title
    reversed,R1,-2.50,Tunewave,Q1,5,,ana lux,Harbor
    matched,R2,2.50,Tunewave,Q1,5,,ana lux,Harbor

    """
}

test "a reversal has its match's cells, and the opposite of even the largest refund" {
  var books = Books.new(catalog(["R1,GBAAA2600001,,"]))
  sales = statement("Q1", [`gb-aaa-26-00001,"Lux, Ana","=""Bus""",-92233720368547758.08`])
  _ = books.add(sales)
  matched = file(books, of_statement(books, sales))
  _ = books.add(statement("Q2", []))
  review = books.set_catalog(catalog([]))
  reversed = file(books, of_moves(books, review.moves))

  cells = `Tunewave,Q1,4,gb-aaa-26-00001,"Lux, Ana","=""Bus"""`
  expect matched.lines()[1..] == ["matched,R1,-92233720368547758.08,{cells}"]
  expect reversed.lines()[1..] == ["reversed,R1,92233720368547758.08,{cells}"]
}

test "whoever reads the batches has the model's matches after every step" (steps: List<Step>) {
  var books = Books.new(catalog([])), expected = Model {}, reader = Reader {}
  for step in steps {
    batch = match take_step(step, edit books, edit expected) {
      :delivered(sales, :counted) => of_statement(books, sales)
      :delivered(sales, :replaced(gone)) => of_removed(books, gone) + of_statement(books, sales)
      :delivered(_, _) => List<Posting>()
      :reviewed(review) => of_moves(books, review.moves)
    }

    reader.read(file(books, batch))
    expect reader.matches == expected.matches()
  }
}

test "reversals are in line order, though the spellings alternate" {
  var books = Books.new(catalog(["R1,,a,b", "R2,,c,d"]))
  _ = books.add(statement("1", [",c,d,1"]))
  _ = books.add(statement("2", [",a,b,1", ",c,d,2", ",e,f,3", ",a,b,4", ",c,d,5"]))
  :replaced(removed) = books.add(statements.parse(samples.revision_file("2", "2", [])))
    else panic("it's a higher revision")
  expect of_removed(books, removed).map(posting => posting.line.number) == [4, 5, 7, 8]
}
