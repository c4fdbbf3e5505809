// Puts back the statements that earlier releases counted.
part of books

// Puts back a statement as an earlier release counted it, or returns false if none could have.
// Those counted 0042 and 42, or Kasım and KASIM, as two statements, and their books keep both.
pub fn Books.restore(edit self, statement: Statement) -> Bool {
  claim identical(@superseded, old @superseded) and (result or identical(self, old self))

  // It's added beside the others, unless it's a higher revision of one that was spelled like it.
  spec is_revised = any receipt in old @receipts {
    yields(receipt, statement, statement.former_id())
  }

  claim if result and not is_revised { is_added(statement, statement.former_id(), old self, self) }

  (heading, revision) = (statement.heading(), statement.contents.revision)
  former_id = statement.former_id()
  is_possible = @versions_of(heading.id).all(at => {
    earlier = @receipts[at]
    if earlier.former_id != former_id { return earlier.former_id is not none }
    earlier.revision < revision or (earlier.revision == revision and earlier.heading != heading)
  })

  if not is_possible { return false }
  if @replaced_by(statement, former_id).is_empty() {
    @append(statement, former_id)
  } else {
    _ = @replace(statement, former_id)
  }

  true
}
