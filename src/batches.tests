import ./catalogs { Catalog }
import ./model { Model, Reader, Step }
import ./samples { catalog, statement }

test "a match that moves is reversed, and then made again" {
  var books = Books.new(catalog(["R1,,Ana Lux,Harbor"]))
  sales = statement("Q1", [",Pines,Frost,1", ",ana lux,Harbor,2.50"])
  _ = books.add(sales)
  expect file(books, of_statement(books, sales)) == """
    kind,recording,amount,source,statement,line,isrc,artist,title
    matched,R1,2.50,Tunewave,Q1,5,,ana lux,Harbor

    """

  review = books.set_catalog(catalog(["R2,,Ana Lux,Harbor"]))
  expect file(books, of_moves(books, review.moves)) == """
    kind,recording,amount,source,statement,line,isrc,artist,title
    reversed,R1,-2.50,Tunewave,Q1,5,,ana lux,Harbor
    matched,R2,2.50,Tunewave,Q1,5,,ana lux,Harbor

    """
}

test "whoever reads the batches has the model's matches after every step" (steps: List<Step>) {
  var books = Books.new(catalog([])), expected = Model {}, reader = Reader {}
  for step in steps {
    expected.apply(step)
    if step is :deliver(number, sales) {
      delivered = statements.parse(model.statement_file(number, sales))
      if books.add(delivered) == :counted {
        reader.read(file(books, of_statement(books, delivered)))
      }
    } else {
      entries = [false, true].flat_map(is_alias => {
        catalogs.parse(expected.catalog_file(is_alias), is_alias)
      })

      review = books.set_catalog(Catalog.of(entries))
      reader.read(file(books, of_moves(books, review.moves)))
    }

    expect reader.matches == expected.matches()
  }
}
