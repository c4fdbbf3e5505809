// Takes the model's steps in the real books, so that tests can compare the two. The model itself
// calls none of this.
import ./books { Books, Delivery }
import ./catalogs { Catalog }
import ./model { Model, Sheet, Step }
import ./piles { Review }
import ./statements { Statement }

pub fn statement_of(sheet: Sheet) -> Statement { statements.parse(sheet.file(), sheet.file_name()) }

pub fn catalog_of(expected: Model) -> Catalog {
  rows = [false, true].flat_map(is_alias => {
    catalogs.parse(expected.catalog_file(is_alias), is_alias)
  })

  Catalog.of(rows)
}

// What the books made of a step.
pub type Response = delivered(Statement, Delivery) | reviewed(Review)

pub fn take_step(step: Step, edit books: Books, edit expected: Model) -> Response {
  expected.apply(step)
  :deliver(sheet) = step else return :reviewed(books.set_catalog(catalog_of(expected)))
  statement = statement_of(sheet)
  :delivered(statement, books.add(statement))
}
