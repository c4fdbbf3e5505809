// Puts back the statements that earlier releases counted. No new delivery comes this way.
//
// Those releases told apart some numbers that are one today, and their books keep what was paid:
//
//   - 0042 and 42 may both have been counted at one revision. A higher one replaced both.
//   - Kasım and KASIM were two statements, so a revision replaced only its own spelling.
part of books

// Returns `:counted` or `:replaced`, or none if no earlier release could have counted it next.
pub fn Books.restore(edit self, statement: Statement) -> Delivery? {
  spec receipt = old_receipt_for(statement, old self)
  spec is_revised = any other in old @receipts { yields(other, receipt) }

  claim identical(@superseded, old @superseded)
  claim (result is none) == any other in old @receipts { rules_out(other, receipt) }

  // It's added beside the others, unless it's a higher revision of one that was spelled like it.
  claim match result {
    none => identical(self, old self)
    some(:counted) => not is_revised and is_added(receipt, statement.contents.lines, old self, self)
    some(:replaced(removed)) =>
      is_revised and is_replacement(receipt, statement.contents.lines, removed, old self, self)
    else => false
  }

  newest = Receipt { ..@next_receipt(statement), reach: :one_spelling(old_id(statement)) }
  versions = @versions_of(newest.id)
  if not versions.all(at => could_follow(@receipts[at], newest)) { return none }

  earlier = versions.filter(at => {
    @receipts[at].reach == newest.reach and @receipts[at].revision < newest.revision
  })

  if not earlier.is_empty() {
    return :replaced(@replace(earlier, newest, statement.contents.lines))
  }

  @append(newest, statement.contents.lines)
  :counted
}

// The statement's id in the releases that told Kasım from KASIM.
fn old_id(statement: Statement) -> Id {
  statements.Contents { source, number, .. } = statement.contents
  Id.of_keys(spellings.folded(source), spellings.folded(number))
}

// Whether an earlier release could have counted `next` after another receipt of the same statement.
fn could_follow(counted: Receipt, next: Receipt) -> Bool {
  // None of them can open a ledger that this release has added to.
  if counted.reach == :all_spellings { return false }
  if counted.reach != next.reach or counted.revision < next.revision { return true }

  // All that can still differ between the two numbers is their leading zeros.
  counted.revision == next.revision
    and spellings.folded(counted.number) != spellings.folded(next.number)
}
