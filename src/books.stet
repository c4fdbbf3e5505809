// The statements that have been counted, and their lines. Nothing here touches a file.
import ./accounts { Account }
import ./catalogs { Catalog }
import ./money { Cents, Total }
import ./piles { Line, Pile, Piles, Removed, Review }
import ./spellings { Spelling }
import ./statements { Heading, Id, Likeness, Revision, Statement }

part proofs/books

// What's remembered of one revision of a statement, apart from its lines.
pub data Receipt {
  heading: Heading,
  source: Text,
  number: Text,
  // The position of the statement's first receipt.
  place: Size,
  revision: Revision,
  total: Cents,
  fingerprint: [u8; 32],
  is_replaced: Bool = false,
  // The id that it had, if it was counted by a release that took Kasım and KASIM for two numbers.
  // It then replaced only the revisions that had the same.
  former_id: Id?,
}

fn Receipt.standing_total(self) -> Cents {
  if @is_replaced { 0 } else { @total }
}

fn Receipt.likeness(self) -> Likeness {
  Likeness { source: @heading.id.source, revision: @revision, fingerprint: @fingerprint }
}

pub type Books {
  // These are in the order that they were counted. A replaced one stays, but has no lines.
  pub readonly receipts: List<Receipt> = [],
  pub readonly piles: Piles,
  // The positions of each id's receipts. Only old books have several that haven't been replaced.
  versions: Map<Id, List<Size>> = Map(),
  // The numbers of files that were superseded before they could be counted, and so have no receipt.
  pub readonly superseded: Map<Likeness, Text>,
}
  // No cent is lost or made up.
  claim piles.all_cents(@piles.list) == @receipts.sum(receipt => receipt.standing_total())
  // Nor does one go from one statement to another.
  claim every at: Size {
    piles.receipt_cents(@piles.list, at) == (@receipts.get(at)?.standing_total() else 0)
  }
  // A revision counts if and only if no higher one of its statement has been counted, other than by
  // an earlier release that took it for another statement.
  claim every receipt in @receipts {
    receipt.is_replaced
      == is_outranked(@receipts, receipt.heading.id, receipt.former_id, receipt.revision)
  }
  // A replaced revision has no lines left, not even ones that add up to nothing.
  claim every at: Size {
    if @piles.may_hold(at) { @receipts.get(at)?.is_replaced == false }
  }
  claim every at, receipt in @receipts {
    @versions.get(receipt.heading.id) is some(found) and found.has(at)
  }
  claim every id, found in @versions {
    found.size > 0 and every at in found { @receipts.get(at)?.heading.id == id }
  }

pub fn Books.new(take catalog: Catalog, take superseded: Map<Likeness, Text> = Map()) -> Books {
  Books { piles: Piles.new(catalog), superseded }
}

// What the books made of a statement. `is_noted` says that it has just been added to
// `Books.superseded`, which then has to be saved.
pub type Delivery =
  // The statement is new.
  | counted
  // It's a higher revision, and these lines have left the books.
  | replaced(List<Removed>)
  // This revision has been counted, with the same lines.
  | repeated
  // This revision has been counted, with other lines.
  | changed
  // A higher revision has been counted, so the file needs no attention.
  | superseded(is_noted: Bool)
  // A higher revision has been counted, but the file has no statement row, and lines that the
  // statement never had. So it may be another statement with the same name.
  | too_low(is_noted: Bool)
  // It may be a copy of this other statement's file, or that file renamed.
  | copied(number: Text)
  // It's a correction, and nothing says of which statement.
  | unplaced

fn first_receipt(statement: Statement, former_id: Id?, place: Size) -> Receipt {
  statements.Contents { source, number, revision, total, .. } = statement.contents
  Receipt {
    heading: statement.heading(),
    source,
    number,
    place,
    revision,
    total,
    fingerprint: statement.fingerprint,
    former_id,
  }
}

// The statement keeps the spelling and the place that it had.
fn Receipt.revised(self, statement: Statement, former_id: Id?) -> Receipt {
  statements.Contents { revision, total, .. } = statement.contents
  Receipt {
    ..self,
    revision,
    total,
    fingerprint: statement.fingerprint,
    is_replaced: false,
    former_id,
  }
}

// The lines of one spelling, as the books hold them for the receipt at `position`.
spec fn filed(lines: [statements.Line], spelling: Spelling, position: Size) -> [Line] {
  lines
    .filter(line => line.spelling == spelling)
    .map(line => Line { receipt: position, number: line.number, amount: line.amount })
}

// `now` is `was` with this statement counted.
spec fn is_added(statement: Statement, former_id: Id?, was: Books, now: Books) -> Bool {
  statements.Contents { source, number, lines, total, revision } = statement.contents
  receipt = Receipt {
    heading: statement.heading(),
    source,
    number,
    place: was.receipts.size,
    revision,
    total,
    fingerprint: statement.fingerprint,
    former_id,
  }

  // Its receipt goes last, so the earlier lines still point to theirs.
  has_receipt = now.receipts == was.receipts + [receipt]

  // Each line is filed once, under its own spelling and that receipt.
  has_lines = every spelling: Spelling {
    now.piles.lines_of(spelling)
      == was.piles.lines_of(spelling) + filed(lines, spelling, was.receipts.size)
  }

  has_balances = every account: Account {
    account.balance(now.piles.list)
      == account.balance(was.piles.list)
        + account.of_sales(lines, was.receipts.size, now.piles.catalog)
  }

  has_receipt and has_lines and has_balances and identical(now.piles.catalog, was.piles.catalog)
}

// `now` is `was` with this statement in place of its earlier revisions, whose lines are `removed`.
spec fn is_replacement(
  statement: Statement,
  former_id: Id?,
  removed: [Removed],
  was: Books,
  now: Books,
) -> Bool {
  statements.Contents { lines, revision, total, .. } = statement.contents
  id = statement.id()
  position = was.receipts.size
  if now.receipts.size != position + 1 { return false }

  newest = now.receipts[position]
  has_receipts = newest.heading.id == id
    and (newest.revision, newest.total, newest.is_replaced) == (revision, total, false)
    and (newest.fingerprint, newest.former_id) == (statement.fingerprint, former_id)
    and every at, receipt in was.receipts {
      now.receipts[at] == Receipt {
        ..receipt,
        is_replaced: receipt.is_replaced or yields(receipt, statement, former_id),
      }
    }

  // The other statements' lines stay as they were, and each new line is filed once.
  has_lines = every spelling: Spelling {
    now.piles.lines_of(spelling)
      == was.piles.lines_of(spelling)
          .filter(line => not is_taken_out(line, statement, former_id, was.receipts))
        + filed(lines, spelling, position)
  }

  has_balances = every account: Account {
    account.balance(now.piles.list)
      == account.balance(was.piles.list)
        - account.of_removed(removed, now.piles.list)
        + account.of_sales(lines, position, now.piles.catalog)
  }

  has_receipts
    and has_lines
    and has_balances
    and identical(now.piles.catalog, was.piles.catalog)
    and every gone in removed { is_taken_out(gone.line, statement, former_id, was.receipts) }
}

// The receipt is one that this statement replaces.
spec fn yields(receipt: Receipt, statement: Statement, former_id: Id?) -> Bool {
  receipt.heading.id == statement.id()
    and receipt.revision < statement.contents.revision
    and (former_id is none or former_id == receipt.former_id)
}

spec fn is_taken_out(
  line: Line,
  statement: Statement,
  former_id: Id?,
  receipts: [Receipt],
) -> Bool {
  receipts.get(line.receipt) is some(receipt) and yields(receipt, statement, former_id)
}

spec fn is_outranked(receipts: [Receipt], id: Id, former_id: Id?, revision: Int) -> Bool {
  any other in receipts {
    other.heading.id == id
      and other.revision > revision
      and (other.former_id is none or other.former_id == former_id)
  }
}

spec fn Books.outranks(self, statement: Statement, former_id: Id?) -> Bool {
  is_outranked(@receipts, statement.id(), former_id, statement.contents.revision)
}

pub spec fn Books.has_counted(self, id: Id) -> Bool {
  any receipt in @receipts { receipt.heading.id == id }
}

// The statement is new, or its revision is higher than any that has been counted.
pub spec fn Books.is_behind(self, statement: Statement) -> Bool {
  every receipt in @receipts {
    if receipt.heading.id == statement.id() { receipt.revision < statement.contents.revision }
  }
}

spec fn has_higher(receipts: [Receipt], id: Id, revision: Int) -> Bool {
  any receipt in receipts { receipt.heading.id == id and receipt.revision > revision }
}

spec fn has_version(receipts: [Receipt], statement: Statement) -> Bool {
  any receipt in receipts {
    receipt.heading.id == statement.id()
      and receipt.revision == statement.contents.revision
      and receipt.fingerprint == statement.fingerprint
  }
}

// Some revision of this statement was counted with these lines.
spec fn had_lines(receipts: [Receipt], statement: Statement) -> Bool {
  any receipt in receipts {
    receipt.heading.id == statement.id() and receipt.fingerprint == statement.fingerprint
  }
}

// It has lines and no statement row, and its source, revision and lines have been seen before.
pub spec fn Books.recognizes(self, statement: Statement) -> Bool {
  source = statement.id().source
  revision = statement.contents.revision
  fingerprint = statement.fingerprint
  was_counted = any receipt in @receipts {
    (receipt.heading.id.source, receipt.revision, receipt.fingerprint)
      == (source, revision, fingerprint)
  }

  statement.is_numbered_by_name
    and statement.contents.lines.size > 0
    and (was_counted or @superseded.has(Likeness { source, revision, fingerprint }))
}

// It's a correction with no statement row, and its name isn't the number of a counted statement.
pub spec fn Books.cannot_place(self, statement: Statement) -> Bool {
  statement.is_numbered_by_name
    and statement.contents.revision > 1
    and not @has_counted(statement.id())
}

// `now` is `was`, but for the superseded files that it knows.
pub spec fn has_same_lines(was: Books, now: Books) -> Bool {
  identical(now, Books { ..was, superseded: now.superseded })
}

// If the file is already known to be a copy of some statement's, `copied_number` is that one's
// number.
pub fn Books.add(edit self, statement: Statement, copied_number: Text? = none) -> Delivery {
  spec is_named = statement.is_numbered_by_name and statement.contents.lines.size > 0
  spec is_copy = is_named and copied_number is not none
  spec is_known = is_copy or (old self).recognizes(statement)
  spec is_barred = is_known or (old self).cannot_place(statement)
  spec is_lower = has_higher(old @receipts, statement.id(), statement.contents.revision)
  spec is_stranger = is_named and not had_lines(old @receipts, statement)

  // Unless it may be a renamed file or can't be placed, a statement is counted if and only if its
  // id is new, and replaces one if and only if its revision is higher. Otherwise no line or receipt
  // changes.
  claim (result == :counted) == (not (old self).has_counted(statement.id()) and not is_barred)
  claim (result is :counted | :replaced(_)) == ((old self).is_behind(statement) and not is_barred)
  claim (result == :unplaced) == (is_barred and not is_known)
  claim (result is :copied(_))
    == if (old self).is_behind(statement) { is_known } else { is_copy and is_stranger }
  claim match result {
    :counted => is_added(statement, none, old self, self)
    :replaced(removed) => is_replacement(statement, none, removed, old self, self)
    :repeated | :changed | :copied(_) | :unplaced => identical(self, old self)
    :superseded(false) | :too_low(false) => identical(self, old self)
    :superseded(true) | :too_low(true) => has_same_lines(old self, self)
  }

  // A name alone never puts a correction beside the statement that it may correct.
  claim if statement.is_numbered_by_name and statement.contents.revision > 1 {
    every id: Id { @has_counted(id) == (old self).has_counted(id) }
  }

  // With no statement row, lines that the statement has never been counted with are never let go
  // without a refusal.
  claim if is_named {
    result is :changed | :too_low(_) | :copied(_) | :unplaced or had_lines(@receipts, statement)
  }

  // A file that has once been accepted, or has come too late, can't be counted under another name,
  // whatever comes later.
  claim if is_named {
    result is :changed | :unplaced or (is_copy and result is :copied(_)) or @recognizes(statement)
  }

  claim every other: Statement {
    if (old self).recognizes(other) { @recognizes(other) }
  }

  // A lower revision is superseded, unless only a name ties its lines to the statement. The counted
  // one is a repeat of any version that was counted under its id.
  claim (result is :superseded(_)) == (is_lower and not is_stranger)
  claim (result is :too_low(_)) == (is_lower and is_stranger and not is_copy)
  claim if not is_lower {
    (result == :repeated) == has_version(old @receipts, statement)
  }

  revision = statement.contents.revision
  counted = @revision_of(statement.id()) else 0
  if revision > counted {
    if statement.could_be_copy()
        and (@number_of(statement.likeness()) else copied_number) is some(number) {
      return :copied(number)
    }

    if counted > 0 { return :replaced(@replace(statement, none)) }
    if statement.is_numbered_by_name and revision > 1 { return :unplaced }
    @append(statement, none)
    return :counted
  }

  if @is_repeat(statement) { return :repeated }
  has_strange_lines = statement.could_be_copy() and not @was_counted_with_lines(statement)
  if has_strange_lines and copied_number is some(number) { return :copied(number) }
  if revision == counted { return :changed }
  is_noted = statement.could_be_copy() and @note_superseded(statement)
  if has_strange_lines { :too_low(is_noted) } else { :superseded(is_noted) }
}

fn Books.versions_of(self, id: Id) -> [Size] {
  if @versions.get(id) is some(found) { found } else { [] }
}

// The highest revision, if the statement has been counted.
pub fn Books.revision_of(self, id: Id) -> Revision? {
  @versions_of(id).map(at => @receipts[at].revision).max()
}

pub fn Books.is_repeat(self, statement: Statement) -> Bool {
  (id, revision) = (statement.id(), statement.contents.revision)
  @revision_of(id) == revision and @versions_of(id).any(at => {
    @receipts[at].revision == revision and @receipts[at].fingerprint == statement.fingerprint
  })
}

fn Books.was_counted_with_lines(self, statement: Statement) -> Bool {
  @versions_of(statement.id()).any(at => @receipts[at].fingerprint == statement.fingerprint)
}

// Returns false if the books already know the file.
fn Books.note_superseded(edit self, statement: Statement) -> Bool {
  likeness = statement.likeness()
  if @number_of(likeness) is not none { return false }
  @superseded[likeness] = @receipts[@versions_of(statement.id())[0]].number
  true
}

// The number that a file may have had before a rename. The file of a replaced or superseded
// revision may still be in the inbox, so those are known too.
pub fn Books.number_of(self, likeness: Likeness) -> Text? {
  if @superseded.get(likeness) is some(number) { return number }
  @receipts.first_where(receipt => receipt.likeness() == likeness)?.number
}

// Puts back a statement as an earlier release counted it, or returns false if none could have.
// Those counted 0042 and 42, or Kasım and KASIM, as two statements, and their books keep both.
pub fn Books.restore(edit self, statement: Statement) -> Bool {
  claim identical(@superseded, old @superseded) and (result or identical(self, old self))

  // It's added beside the others, unless it's a higher revision of one that was spelled like it.
  spec is_revised = any receipt in old @receipts {
    yields(receipt, statement, statement.former_id())
  }

  claim if result and not is_revised { is_added(statement, statement.former_id(), old self, self) }

  (heading, revision) = (statement.heading(), statement.contents.revision)
  former_id = statement.former_id()
  is_possible = @versions_of(heading.id).all(at => {
    earlier = @receipts[at]
    if earlier.former_id != former_id { return earlier.former_id is not none }
    earlier.revision < revision or (earlier.revision == revision and earlier.heading != heading)
  })

  if not is_possible { return false }
  if @replaced_by(statement, former_id).is_empty() {
    @append(statement, former_id)
  } else {
    _ = @replace(statement, former_id)
  }

  true
}

// The positions of the receipts that this statement would replace.
fn Books.replaced_by(self, statement: Statement, former_id: Id?) -> List<Size> {
  claim every at in result { at < @receipts.size }
  claim every at, receipt in @receipts { result.has(at) == yields(receipt, statement, former_id) }

  @versions_of(statement.id()).filter(at => {
    @receipts[at].revision < statement.contents.revision
      and (former_id is none or former_id == @receipts[at].former_id)
  })
}

fn Books.append(edit self, statement: Statement, former_id: Id?) {
  proved require not @outranks(statement, former_id)
  proved require every receipt in @receipts { not yields(receipt, statement, former_id) }
  claim is_added(statement, former_id, old self, self) and identical(@superseded, old @superseded)

  position = @receipts.size
  @receipts.push(first_receipt(statement, former_id, position))
  file_lines(edit @piles, statement.contents.lines, position)
  @versions.get_or_insert(statement.id(), []).push(position)
}

fn Books.replace(edit self, statement: Statement, former_id: Id?) -> List<Removed> {
  proved require not @outranks(statement, former_id)
  proved require any receipt in @receipts { yields(receipt, statement, former_id) }
  claim is_replacement(statement, former_id, result, old self, self)
  claim identical(@superseded, old @superseded)

  position = @receipts.size
  earlier = @replaced_by(statement, former_id)
  @versions.get_or_insert(statement.id(), []).push(position)
  @receipts.push(@receipts[earlier[0]].revised(statement, former_id))
  file_lines(edit @piles, statement.contents.lines, position)
  removed = retire(edit @piles, edit @receipts, earlier)

  // The new receipt stands, and outranks just the ones that yield to it.
  spec newest = @receipts[position]
  prove (newest.heading.id, newest.revision, newest.former_id, newest.is_replaced)
    == (statement.id(), statement.contents.revision, former_id, false)
  prove every at, receipt in old @receipts {
    @receipts[at] == Receipt {
      ..receipt,
      is_replaced: receipt.is_replaced or yields(receipt, statement, former_id),
    }
  }

  prove every receipt in old @receipts {
    is_outranked(@receipts, receipt.heading.id, receipt.former_id, receipt.revision)
      == (receipt.is_replaced or yields(receipt, statement, former_id))
  }

  prove not is_outranked(@receipts, newest.heading.id, former_id, newest.revision)

  prove every spelling: Spelling {
    @piles.lines_of(spelling)
      == (old @piles).lines_of(spelling)
          .filter(line => not is_taken_out(line, statement, former_id, old @receipts))
        + filed(statement.contents.lines, spelling, position)
  } by {
    filter_join(
      (old @piles).lines_of(spelling),
      filed(statement.contents.lines, spelling, position),
      line => not earlier.has(line.receipt),
    )
    filter_all(
      filed(statement.contents.lines, spelling, position),
      line => not earlier.has(line.receipt),
    )
    filter_same(
      (old @piles).lines_of(spelling),
      line => not earlier.has(line.receipt),
      line => not is_taken_out(line, statement, former_id, old @receipts),
    )
  }

  removed
}

// Marks the receipts at these positions as replaced, and takes out their lines.
fn retire(edit all: Piles, edit receipts: List<Receipt>, positions: [Size]) -> List<Removed> {
  proved require is_balanced(all, receipts)
  claim is_balanced(all, receipts)
  claim are_retired(positions, old receipts, receipts)
  claim are_removed(positions, result, old all, all)

  var removed = List<Removed>()
  for done, at in positions {
    invariant is_balanced(all, receipts)
    invariant are_retired(positions[..done], old receipts, receipts)
    invariant are_removed(positions[..done], removed, old all, all)

    prove every spelling: Spelling {
      piles.without(all.lines_of(spelling), at)
        == (old all).lines_of(spelling).filter(line => not positions[..done + 1].has(line.receipt))
    } by {
      one_more_removed((old all).lines_of(spelling), positions, done)
    }

    removed.append(all.remove(at))
    receipts[at].is_replaced = true
  }

  removed
}

fn file_lines(edit all: Piles, lines: [statements.Line], position: Size) {
  proved require every other: Size {
    if all.may_hold(other) { other < position }
  }

  claim identical(all.catalog, old all.catalog)
  claim every other: Size {
    if all.may_hold(other) { other == position or (old all).may_hold(other) }
  }

  claim piles.all_cents(all.list) == piles.all_cents(old all.list) + lines.sum(each => each.amount)
  claim every other: Size {
    piles.receipt_cents(all.list, other)
      == piles.receipt_cents(old all.list, other)
        + (if other == position { lines.sum(each => each.amount) } else { 0 })
  }

  claim every account: Account {
    account.balance(all.list)
      == account.balance(old all.list) + account.of_sales(lines, position, all.catalog)
  }

  claim every spelling: Spelling {
    all.lines_of(spelling) == (old all).lines_of(spelling) + filed(lines, spelling, position)
  }

  for at, line in lines {
    // Each of the claims above holds of the lines that have been filed so far.
    invariant every other: Size {
      if all.may_hold(other) { other == position or (old all).may_hold(other) }
    }

    invariant piles.all_cents(all.list)
      == piles.all_cents(old all.list) + lines[..at].sum(each => each.amount)
    invariant every other: Size {
      piles.receipt_cents(all.list, other)
        == piles.receipt_cents(old all.list, other)
          + (if other == position { lines[..at].sum(each => each.amount) } else { 0 })
    }

    invariant every account: Account {
      account.balance(all.list)
        == account.balance(old all.list) + account.of_sales(lines[..at], position, all.catalog)
    }

    invariant every spelling: Spelling {
      all.lines_of(spelling)
        == (old all).lines_of(spelling) + filed(lines[..at], spelling, position)
    }

    all.add(line.spelling, Line { receipt: position, number: line.number, amount: line.amount })
  }
}

pub fn Books.set_catalog(edit self, take next: Catalog) -> Review {
  claim identical(@piles.catalog, old next) and identical(@receipts, old @receipts)
  claim identical(@superseded, old @superseded)
  claim piles.keeps_lines(old @piles.list, @piles.list)
  claim piles.are_changes(result.moves, old @piles.list, @piles.list)
  claim every account: Account {
    account.balance(@piles.list)
      == account.balance(old @piles.list) + account.of_moves(result.moves, @piles.list)
  } by {
    accounts.moves_make_the_difference(account, result.moves, old @piles.list, @piles.list)
  }

  @piles.set_catalog(next)
}

pub data Totals { stated: Total = 0, matched: Total = 0, parked: Total = 0 }

pub fn Books.totals(self) -> Totals {
  claim result.matched + result.parked == result.stated
  claim result.stated == @receipts.sum(receipt => receipt.standing_total())
  claim result.matched == piles.matched_cents(@piles.list)
  claim result.parked == piles.parked_cents(@piles.list)

  var stated: Total = 0, matched: Total = 0, parked: Total = 0
  for at, receipt in @receipts {
    invariant stated == @receipts[..at].sum(each => each.standing_total())

    stated += receipt.standing_total()
  }

  for at, pile in @piles.list {
    invariant matched == piles.matched_cents(@piles.list[..at])
    invariant parked == piles.parked_cents(@piles.list[..at])
    invariant matched + parked == piles.all_cents(@piles.list[..at])

    match pile.verdict {
      :matched(_) => matched += pile.amount()
      :parked(_) => parked += pile.amount()
    }
  }

  Totals { stated, matched, parked }
}

// Where the lines of one statement stand. `receipt` is the position of its current revision's.
pub data Summary { receipt: Size, lines: Size = 0, matched: Total = 0, parked: Total = 0 }

// One for each statement's current revision, in the order that the statements were first counted.
pub fn Books.summaries(self) -> List<Summary> {
  // The columns add up to what `status` shows, and each row to its own statement's total.
  claim result.sum(summary => summary.matched) == piles.matched_cents(@piles.list)
  claim result.sum(summary => summary.parked) == piles.parked_cents(@piles.list)
  claim every summary in result {
    @receipts.get(summary.receipt) is some(receipt)
      and not receipt.is_replaced
      and summary.matched + summary.parked == receipt.total
  }

  claim every at, receipt in @receipts {
    receipt.is_replaced or any summary in result { summary.receipt == at }
  }

  var summaries = List.filled_by(@receipts.size, at => Summary { receipt: at })
  for at, pile in @piles.list {
    spec done = @piles.list[..at]

    invariant summaries.size == @receipts.size
    invariant summaries.sum(summary => summary.matched) == piles.matched_cents(done)
    invariant summaries.sum(summary => summary.parked) == piles.parked_cents(done)
    invariant every position, summary in summaries {
      summary.receipt == position
        and summary.matched + summary.parked == piles.receipt_cents(done, position)
        and (@piles.may_hold(position) or (summary.matched, summary.parked) == (0, 0))
    }

    add_to_summaries(edit summaries, pile)
  }

  summaries
    .filter(summary => not @receipts[summary.receipt].is_replaced)
    .sorted_by(summary => @receipts[summary.receipt].place)
}

fn add_to_summaries(edit summaries: List<Summary>, pile: Pile) {
  for at, line in pile.lines {
    spec done = pile.lines[..at]
    spec cents = done.sum(each => each.amount)

    invariant summaries.size == (old summaries).size
    invariant summaries.sum(summary => summary.matched)
      == (old summaries).sum(summary => summary.matched)
        + (if pile.verdict is :matched(_) { cents } else { 0 })
    invariant summaries.sum(summary => summary.parked)
      == (old summaries).sum(summary => summary.parked)
        + (if pile.verdict is :parked(_) { cents } else { 0 })
    invariant every position, now in summaries {
      was = (old summaries)[position]
      now.receipt == was.receipt
        and (now == was or any each in pile.lines { each.receipt == position })
        and now.matched + now.parked
          == was.matched
            + was.parked
            + done.sum(each => if each.receipt == position { each.amount } else { 0 })
    }

    edit summary = summaries[line.receipt]
    summary.lines += 1
    match pile.verdict {
      :matched(_) => summary.matched += line.amount
      :parked(_) => summary.parked += line.amount
    }
  }
}
