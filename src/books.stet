// The statements that have been counted, and their lines. Nothing here touches a file.
import ./accounts { Account }
import ./catalogs { Catalog }
import ./money { Cents, Total }
import ./piles { Line, Pile, Piles, Removed, Review }
import ./spellings { Spelling }
import ./statements { Id, Likeness, Revision, Statement }

part books/deliveries, books/filing, books/summaries, books/old_ledgers
part proofs/books, proofs/old_ledgers

// What's remembered of one revision of a statement, apart from its lines.
pub data Receipt {
  id: Id,
  source: Text,
  number: Text,
  // The position of the statement's first receipt.
  place: Size,
  revision: Revision,
  total: Cents,
  fingerprint: [u8; 32],
  is_replaced: Bool = false,
  reach: Reach,
}

// Which of its statement's lower revisions a revision replaces.
pub type Reach =
  | all_spellings
  | one_spelling(Id)  // just those with this same reach. Only books/old_ledgers gives it

fn Receipt.standing_total(self) -> Cents {
  if @is_replaced { 0 } else { @total }
}

fn Receipt.likeness(self) -> Likeness {
  Likeness { source: @id.source, revision: @revision, fingerprint: @fingerprint }
}

pub type Books {
  // These are in the order that they were counted. A replaced one stays, but has no lines.
  pub readonly receipts: List<Receipt> = [],
  pub readonly piles: Piles,
  // The positions of each id's receipts. Only old books have several that haven't been replaced.
  versions: Map<Id, List<Size>> = Map(),
  // The numbers of files that were superseded before they could be counted, and so have no receipt.
  pub readonly superseded: Map<Likeness, Text>,
}
  // No cent is lost or made up.
  claim piles.all_cents(@piles.list) == @receipts.sum(receipt => receipt.standing_total())
  // Nor does one go from one statement to another.
  claim every at: Size {
    piles.receipt_cents(@piles.list, at) == (@receipts.get(at)?.standing_total() else 0)
  }
  // A revision counts if and only if no higher one that reaches it has been counted.
  claim every receipt in @receipts { receipt.is_replaced == is_outranked(receipt, @receipts) }
  // A replaced revision has no lines left, not even ones that add up to nothing.
  claim every at: Size {
    if @piles.may_hold(at) { @receipts.get(at)?.is_replaced == false }
  }
  claim every at, receipt in @receipts {
    @versions.get(receipt.id) is some(found) and found.has(at)
  }
  claim every id, found in @versions {
    found.size > 0 and every at in found { @receipts.get(at)?.id == id }
  }

pub fn Books.new(take catalog: Catalog, take superseded: Map<Likeness, Text> = Map()) -> Books {
  Books { piles: Piles.new(catalog), superseded }
}

fn Books.versions_of(self, id: Id) -> [Size] {
  if @versions.get(id) is some(found) { found } else { [] }
}

// The highest revision, if the statement has been counted.
pub fn Books.revision_of(self, id: Id) -> Revision? {
  @versions_of(id).map(at => @receipts[at].revision).max()
}

pub fn Books.set_catalog(edit self, take next: Catalog) -> Review {
  claim identical(@piles.catalog, old next) and identical(@receipts, old @receipts)
  claim identical(@superseded, old @superseded)
  claim piles.keeps_lines(old @piles.list, @piles.list)
  claim piles.are_changes(result.moves, old @piles.list, @piles.list)
  claim every account: Account {
    account.balance(@piles.list)
      == account.balance(old @piles.list) + account.of_moves(result.moves, @piles.list)
  } by {
    accounts.moves_make_the_difference(account, result.moves, old @piles.list, @piles.list)
  }

  @piles.set_catalog(next)
}
