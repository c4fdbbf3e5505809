// The terms that the claims of `Books.restore` use. Nothing here is built.
part of books

spec fn old_receipt_for(statement: Statement, books: Books) -> Receipt {
  Receipt { ..receipt_for(statement, books), reach: :one_spelling(old_id(statement)) }
}

// An old entry can't come after this receipt of its statement, if that's from today's release, or
// is a higher revision of the same spelling, or is the same revision with the very same number.
spec fn rules_out(receipt: Receipt, restored: Receipt) -> Bool {
  is_duplicate = (receipt.reach, receipt.revision) == (restored.reach, restored.revision)
    and spellings.folded(receipt.number) == spellings.folded(restored.number)
  receipt.id == restored.id
    and (receipt.reach == :all_spellings or yields(restored, receipt) or is_duplicate)
}
