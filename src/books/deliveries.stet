// Decides whether a statement is counted, replaces an earlier revision, or is turned away.
part of books

// What the books made of a statement. `is_noted` says that it has just been added to
// `Books.superseded`, which then has to be saved.
pub type Delivery =
  // The statement is new.
  | counted
  // It's a higher revision, and these lines have left the books.
  | replaced(List<Removed>)
  // This revision has been counted, with the same lines.
  | repeated
  // This revision has been counted, with other lines.
  | changed
  // A higher revision has been counted, so the file needs no attention.
  | superseded(is_noted: Bool)
  // A higher revision has been counted, but the file has no statement row, and lines that the
  // statement never had. So it may be another statement with the same name.
  | too_low(is_noted: Bool)
  // It may be a copy of this other statement's file, or that file renamed.
  | copied(number: Text)
  // It's a correction, and nothing says of which statement.
  | unplaced

// If the file is already known to be a copy of some statement's, `copied_number` is that one's
// number.
pub fn Books.add(edit self, statement: Statement, copied_number: Text? = none) -> Delivery {
  spec receipt = receipt_for(statement, old self)
  spec is_named = statement.is_numbered_by_name and statement.contents.lines.size > 0
  spec is_copy = is_named and copied_number is not none
  spec is_known = is_copy or (old self).recognizes(statement)
  spec is_barred = is_known or (old self).cannot_place(statement)
  spec is_lower = has_higher(old @receipts, statement.id(), statement.contents.revision)
  spec is_stranger = is_named and not had_lines(old @receipts, statement)

  // Unless it may be a renamed file or can't be placed, a statement is counted if and only if its
  // id is new, and replaces one if and only if its revision is higher. Otherwise no line or receipt
  // changes.
  claim (result == :counted) == (not (old self).has_counted(statement.id()) and not is_barred)
  claim (result is :counted | :replaced(_)) == ((old self).is_behind(statement) and not is_barred)
  claim (result == :unplaced) == (is_barred and not is_known)
  claim (result is :copied(_))
    == if (old self).is_behind(statement) { is_known } else { is_copy and is_stranger }
  claim match result {
    :counted => is_added(receipt, statement.contents.lines, old self, self)
    :replaced(removed) => is_replacement(receipt, statement.contents.lines, removed, old self, self)
    :repeated | :changed | :copied(_) | :unplaced => identical(self, old self)
    :superseded(false) | :too_low(false) => identical(self, old self)
    :superseded(true) | :too_low(true) => has_same_lines(old self, self)
  }

  // A name alone never puts a correction beside the statement that it may correct.
  claim if statement.is_numbered_by_name and statement.contents.revision > 1 {
    every id: Id { @has_counted(id) == (old self).has_counted(id) }
  }

  // With no statement row, lines that the statement has never been counted with are never let go
  // without a refusal.
  claim if is_named {
    result is :changed | :too_low(_) | :copied(_) | :unplaced or had_lines(@receipts, statement)
  }

  // A file that has once been accepted, or has come too late, can't be counted under another name,
  // whatever comes later.
  claim if is_named {
    result is :changed | :unplaced or (is_copy and result is :copied(_)) or @recognizes(statement)
  }

  claim every other: Statement {
    if (old self).recognizes(other) { @recognizes(other) }
  }

  // A lower revision is superseded, unless only a name ties its lines to the statement. The counted
  // one is a repeat of any version that was counted under its id.
  claim (result is :superseded(_)) == (is_lower and not is_stranger)
  claim (result is :too_low(_)) == (is_lower and is_stranger and not is_copy)
  claim if not is_lower {
    (result == :repeated) == has_version(old @receipts, statement)
  }

  revision = statement.contents.revision
  counted = @revision_of(statement.id()) else 0
  if revision > counted {
    if statement.could_be_copy()
        and (@number_of(statement.likeness()) else copied_number) is some(number) {
      return :copied(number)
    }

    newest = @next_receipt(statement)
    if counted > 0 {
      earlier = copy @versions_of(newest.id)
      return :replaced(@replace(earlier, newest, statement.contents.lines))
    }

    if statement.is_numbered_by_name and revision > 1 { return :unplaced }
    @append(newest, statement.contents.lines)
    return :counted
  }

  if @is_repeat(statement) { return :repeated }
  has_strange_lines = statement.could_be_copy() and not @was_counted_with_lines(statement)
  if has_strange_lines and copied_number is some(number) { return :copied(number) }
  if revision == counted { return :changed }
  is_noted = statement.could_be_copy() and @note_superseded(statement)
  if has_strange_lines { :too_low(is_noted) } else { :superseded(is_noted) }
}

pub fn Books.is_repeat(self, statement: Statement) -> Bool {
  (id, revision) = (statement.id(), statement.contents.revision)
  @revision_of(id) == revision and @versions_of(id).any(at => {
    @receipts[at].revision == revision and @receipts[at].fingerprint == statement.fingerprint
  })
}

fn Books.was_counted_with_lines(self, statement: Statement) -> Bool {
  @versions_of(statement.id()).any(at => @receipts[at].fingerprint == statement.fingerprint)
}

// Returns false if the books already know the file.
fn Books.note_superseded(edit self, statement: Statement) -> Bool {
  likeness = statement.likeness()
  if @number_of(likeness) is not none { return false }
  @superseded[likeness] = @receipts[@versions_of(statement.id())[0]].number
  true
}

// The number that a file may have had before a rename. The file of a replaced or superseded
// revision may still be in the inbox, so those are known too.
pub fn Books.number_of(self, likeness: Likeness) -> Text? {
  if @superseded.get(likeness) is some(number) { return number }
  @receipts.first_where(receipt => receipt.likeness() == likeness)?.number
}
