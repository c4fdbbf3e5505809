// Keeps the books on disk, and hands each batch to the outbox exactly once.
//
//   ledger/catalog           the last good version of each catalog file and alias file
//   ledger/00000007.entry    the statement behind batch 7, if any, and where it left each line
//   ledger/superseded        what to know a superseded file by if it's renamed, once there's one
//   ledger/copies            the same for a refused copy of a file that hadn't been counted
//   outbox/.00000007.staged  batch 7, until it's renamed to 00000007.csv
//   outbox/.last-batch       the number of the last batch that the reader may have seen
//
// A batch is staged, then its entry is saved, and then it's renamed. Saving the entry is the
// commit. After a crash, a staged batch that has an entry is renamed, and one that has none is
// written anew. So the outbox's reader may take batches away, and none comes back. Don't stage in
// another folder: a power cut during a move between folders can leave the file in both.
//
// A ledger that's restored from an older backup looks whole, and would send its next batches again.
// That's why the last batch's number is kept outside it.
import bytes { Bytes }
import file_changes
import file_details
import io
import system
import ./accounts { Account }
import ./batches { Outcome, Posting }
import ./books { Books, Delivery }
import ./piles { Move, Pile }
import ./copies { RefusedCopies }
import ./last_good { CatalogFiles, KeptFolder }
import ./layout { Folder }
import ./sealed { Damaged }
import ./settling { Sighting }
import ./spellings { Spelling }
import ./statements { Contents, Likeness, Statement }

// `uses_current_ids` is false if an earlier release wrote it. See books/old_ledgers.stet.
data Entry { statement: Contents?, outcomes: List<Outcome>, uses_current_ids: Bool = false }

Entry is Bytes {
  is_saved = true
  uses_current_ids as "has_one_i"
}

// How ledger/catalog lays out a CatalogFiles.
data SavedCatalog {
  recordings: Map<Text, List<u8>> = Map(),
  aliases: Map<Text, List<u8>> = Map(),
  seen_recordings: Map<Text, Sighting> = Map(),
  seen_aliases: Map<Text, Sighting> = Map(),
}

SavedCatalog is Bytes { is_saved = true }

fn SavedCatalog.of(files: CatalogFiles) -> SavedCatalog {
  claim identical(result.into_files(), files)

  SavedCatalog {
    recordings: files.recordings.versions,
    aliases: files.aliases.versions,
    seen_recordings: files.recordings.sightings,
    seen_aliases: files.aliases.sightings,
  }
}

fn SavedCatalog.into_files(take self) -> CatalogFiles {
  SavedCatalog { recordings, aliases, seen_recordings, seen_aliases } = take self
  CatalogFiles {
    recordings: KeptFolder { versions: recordings, sightings: seen_recordings },
    aliases: KeptFolder { versions: aliases, sightings: seen_aliases },
  }
}

data Superseded { numbers: Map<Likeness, Text> = Map() }
Superseded is Bytes { is_saved = true }

pub table Refusal | message: LogLine {
  not_set_up      | "the folder has no ledger, so run init first"
  already_set_up  | "the folder already has a ledger"
  in_use          | "another watcher is using the folder"
  replaced        | "the ledger or its lock was moved, removed or replaced while in use"
  behind_outbox   | "the ledger is out of date, since the outbox has had a later batch"
  damaged_mark    | "outbox/.last-batch doesn't hold a batch number"
}

Refusal is Shown {
  fn text(self) -> LogLine { @message }
}

// Files in the outbox that are named like batches which the ledger has yet to send.
pub data Strays { names: List<Text> }

Strays is Shown {
  fn text(self) -> LogLine {
    files = @names.map(name => "outbox/{name}").join(", ")
    system.unquoted_line(
      "the ledger hasn't sent {files}. A file that isn't one of this program's batches can be "
        + "moved away. If it is one, the ledger is out of date"
    )
  }
}

// After any of its methods has failed, a Ledger may be ahead of the disk, and has to be dropped.
pub type Ledger {
  top: Path,
  lock: io.Lock,
  batch_count: Int,
  pub readonly books: Books,
  pub readonly catalog_files: CatalogFiles,
  pub readonly refused_copies: RefusedCopies,
}

const number_width = 8

fn lock_path(top: Path) -> Path { Folder.ledger.file(top, "lock") }

fn catalog_path(top: Path) -> Path { Folder.ledger.file(top, "catalog") }

fn superseded_path(top: Path) -> Path { Folder.ledger.file(top, "superseded") }

fn copies_path(top: Path) -> Path { Folder.ledger.file(top, "copies") }

fn entry_path(top: Path, number: Int) -> Path {
  Folder.ledger.file(top, "{number.zero_pad(number_width)}.entry")
}

fn staged_path(top: Path, number: Int) -> Path {
  Folder.outbox.file(top, ".{number.zero_pad(number_width)}.staged")
}

fn batch_name(number: Int) -> Text { "{number.zero_pad(number_width)}.csv" }

fn batch_path(top: Path, number: Int) -> Path { Folder.outbox.file(top, batch_name(number)) }

fn mark_path(top: Path) -> Path { Folder.outbox.file(top, ".last-batch") }

pub fn create(top: Path) {
  if is_set_up(top) { fail Refusal.already_set_up }
  for folder in Folder.all { io.make_folders(folder.path(top)) }
  io.save_new(catalog_path(top), sealed.encode(SavedCatalog {}))
}

// After this batch, a reader whose balance was `had` agrees with the books.
spec fn catches_up(batch: [Posting], account: Account, had: Int, books: Books) -> Bool {
  had + batches.net(batch, books.piles.list, account) == account.balance(books.piles.list)
}

// Takes the ledger for this process alone, and finishes whatever a crash interrupted.
pub fn Ledger.open(top: Path) -> Ledger {
  // If the batches that the entries record lag behind the books, one more makes up the difference.
  claim Ledger.commit.calls.size <= 1
  claim before Ledger.commit(ledger, _, batch) {
    last load returned saved and every account: Account {
      catches_up(
        batch,
        account,
        passed_balance(account, saved.books.piles.list, saved.passed),
        ledger.books,
      )
    }
  }

  claim if succeeds and Ledger.commit never called {
    last load returned saved and every account: Account {
      catches_up(
        [],
        account,
        passed_balance(account, saved.books.piles.list, saved.passed),
        result.books,
      )
    }
  }

  claim if succeeds {
    every Ledger.commit(ledger, _, _) returned _ { identical(result.books, ledger.books) }
  }

  check_is_set_up(top)

  // A watcher that has just been killed holds its lock for a moment longer.
  lock = io.lock(lock_path(top), 1s) catch io.Error { reason: :busy, .. } { fail Refusal.in_use }

  // A killed run may have left names that can be seen, but wouldn't survive a power cut.
  for folder in [Folder.ledger, Folder.outbox] {
    io.sync(folder.path(top))
    _ = file_changes.remove_temps(folder.path(top))
  }

  Saved { batch_count, mark, books, catalog_files, passed } = load(top)
  if mark < batch_count { save_mark(top, batch_count) }
  if io.exists(staged_path(top, batch_count)) { publish(top, batch_count) }

  refused_copies = sealed.read_if_saved<RefusedCopies>(copies_path(top)) else RefusedCopies {}
  var ledger = Ledger { top, lock, batch_count, books, catalog_files, refused_copies }

  ledger.commit_moves(moves_owed(ledger.books, passed))
  ledger
}

// A lock stays with its file, so it keeps nobody out once the path leads elsewhere. And a backup
// that's restored in place may leave the lock alone, but take the last entry away.
pub fn Ledger.check_is_held(self) {
  locked = file_details.metadata_of(@lock.file)
  found = io.stat(lock_path(@top)) else fail Refusal.replaced
  if (found.device, found.inode) != (locked.device, locked.inode) { fail Refusal.replaced }
  if @batch_count > 0 and not io.exists(entry_path(@top, @batch_count)) { fail Refusal.replaced }
}

// Needs no lock, since each file is replaced whole, and any catalog goes with any statements.
pub fn read_books(top: Path) -> Books {
  check_is_set_up(top)
  load(top).books
}

// Entries without a catalog are a damaged ledger, and an empty catalog would reverse their matches.
fn is_set_up(top: Path) -> Bool { io.exists(catalog_path(top)) or last_entry(top) > 0 }

fn check_is_set_up(top: Path) {
  if not is_set_up(top) { fail Refusal.not_set_up }
}

// A file such as 2026.csv isn't one of ours, since its number is too short.
fn numbered_files(top: Path, folder: Folder, suffix: Str) -> Map<Text, Int> {
  var numbers = Map<Text, Int>()
  if not io.exists(folder.path(top)) { return numbers }
  for name in io.list_names(folder.path(top)) {
    digits = name.strip_suffix(suffix) else continue
    if digits.size >= number_width and digits.to_int() is some(number) { numbers[name] = number }
  }

  numbers
}

fn last_entry(top: Path) -> Int { numbered_files(top, :ledger, ".entry").values().max() else 0 }

// An outbox has no mark before its first batch, or if an earlier release filled it.
fn read_mark(top: Path) -> Int {
  mark = io.read(mark_path(top)) catch io.Error { reason: :missing, .. } { return 0 }
  mark.trim().parse_digits(10) else fail Refusal.damaged_mark
}

fn save_mark(top: Path, number: Int) { io.save(mark_path(top), "{number}\n") }

fn read_superseded(top: Path) -> Map<Likeness, Text> {
  saved = sealed.read_if_saved<Superseded>(superseded_path(top)) else Superseded {}

  // Earlier releases saved a key for each source that kept İ and ı apart from i.
  Map.of_pairs(saved.numbers.map((likeness, number) => {
    (Likeness { ..likeness, source: spellings.name_key(likeness.source) }, copy number)
  }))
}

// `passed` is where the committed batches have left the lines of each spelling.
data Saved {
  batch_count: Int,
  mark: Int,
  books: Books,
  catalog_files: CatalogFiles,
  passed: Map<Spelling, Text?>,
}

fn load(top: Path) -> Saved {
  // No command gets books that end before the outbox's mark.
  claim if succeeds {
    last read_mark returned found and found <= result.batch_count
  }

  // The outbox comes first, so that a batch which is sent meanwhile doesn't seem to lack its entry.
  mark = read_mark(top)
  sent = numbered_files(top, :outbox, ".csv")

  batch_count = last_entry(top)
  catalog_files = sealed.read<SavedCatalog>(catalog_path(top)).into_files()
  var books = Books.new(catalog_files.catalog(), read_superseded(top))
  var passed = Map<Spelling, Text?>()
  for number in 1..=batch_count {
    path = entry_path(top, number)
    Entry { statement, outcomes, uses_current_ids } = sealed.read<Entry>(path)
    if take statement is some(contents) {
      counted = Statement.new(contents)
      is_in_order = if uses_current_ids {
        books.add(counted) is :counted | :replaced(_)
      } else {
        books.restore(counted) is not none
      }

      if not is_in_order { fail Damaged { path: path.display() } }
    }

    for outcome in outcomes { passed[outcome.spelling] = outcome.recording }
  }

  // Only the mark is sure to be ours. Anyone can save a file with a batch's name.
  if mark > batch_count { fail Refusal.behind_outbox }
  strays = sent.filter((_, number) => number > batch_count).keys()
  if not strays.is_empty() { fail Strays { names: strays } }
  Saved { batch_count, mark, books, catalog_files, passed }
}

spec fn passed_to(passed: Map<Spelling, Text?>, spelling: Spelling) -> Text? {
  if passed.get(spelling) is some(recording) { recording } else { none }
}

// The balance that the committed batches have given their reader.
spec fn passed_balance(account: Account, list: [Pile], passed: Map<Spelling, Text?>) -> Int {
  list.sum(pile => account.of_lines(passed_to(passed, pile.spelling), pile.spelling, pile.lines))
}

// The batches lag behind the books if a crash came between saving a catalog and committing its
// moves, or if a new release matches differently.
fn moves_owed(books: Books, passed: Map<Spelling, Text?>) -> List<Move> {
  claim every move in result {
    books.piles.list.get(move.pile) is some(pile)
      and move.from != move.to
      and move.from == passed_to(passed, pile.spelling)
      and move.to == pile.verdict.recording()
  }

  claim every account: Account {
    account.balance(books.piles.list)
      == passed_balance(account, books.piles.list, passed)
        + account.of_moves(result, books.piles.list)
  }

  var moves = List<Move>()
  for at, pile in books.piles.list {
    spec done = books.piles.list[..at]

    invariant every account: Account {
      account.balance(done)
        == passed_balance(account, done, passed) + account.of_moves(moves, books.piles.list)
    }

    from: Text? = if passed.get(pile.spelling) is some(recording) { recording } else { none }
    to = pile.verdict.recording()
    if from != to { moves.push(Move { pile: at, from, to }) }
  }

  moves
}

// If the file is already known to be a copy of some statement's, `copied_number` is that one's
// number.
pub fn Ledger.add(edit self, take statement: Statement, copied_number: Text? = none) -> Delivery {
  spec is_barred = (copied_number is not none and (old statement).could_be_copy())
    or (old @books).recognizes(old statement)
    or (old @books).cannot_place(old statement)
  spec is_news = (old @books).is_behind(old statement) and not is_barred

  // Only a new statement or a higher revision is counted, and not if it may be a renamed file or
  // can't be placed. Any other leaves the lines and the receipts alone.
  claim if succeeds {
    (result == :counted) == (not (old @books).has_counted((old statement).id()) and not is_barred)
  }

  claim if succeeds { (result is :counted | :replaced(_)) == is_news }
  claim if not is_news { books.has_same_lines(old @books, @books) }

  // A statement that's counted is saved with one batch, which has all that it changed.
  claim if succeeds {
    Ledger.commit.calls.size == if is_news { 1 } else { 0 }
  }

  claim before Ledger.commit(ledger, saved, batch) {
    saved == (old statement).contents and every account: Account {
      catches_up(batch, account, account.balance(old @books.piles.list), ledger.books)
    }
  }

  claim every Ledger.commit(ledger, _, _) returned _ { identical(@books, ledger.books) }

  delivery = @books.add(statement, copied_number)
  if delivery is :superseded(true) | :too_low(true) {
    @save(superseded_path(@top), Superseded { numbers: @books.superseded })
  }

  if delivery is :copied(_) and copied_number is some(number) {
    @remember_copy(statement.likeness(), number)
  }

  var batch = match delivery {
    :counted => List<Posting>()
    :replaced(removed) => batches.of_removed(@books, removed)
    :repeated | :changed | :superseded(_) | :too_low(_) | :copied(_) | :unplaced => return delivery
  }

  batch.append(batches.of_statement(@books, statement))
  @commit(statement.contents, batch)
  delivery
}

// One that the books know needs no other record.
fn Ledger.remember_copy(edit self, likeness: Likeness, number: Str) {
  if @refused_copies.numbers.get(likeness) == number { return }
  if @books.number_of(likeness) is not none { return }
  @refused_copies.numbers[likeness] = number
  @save(copies_path(@top), @refused_copies)
}

fn Ledger.save<T: Bytes<bytes.Anywhere>>(self, path: Path, value: T) {
  @check_is_held()
  io.save(path, sealed.encode(value))
}

// Returns how many lines were retried.
pub fn Ledger.set_catalog(edit self, take files: CatalogFiles) -> Int {
  // The books go by these files from now on, and so will the next start.
  claim if succeeds {
    (old files).catalog() returns next and identical(@books.piles.catalog, next)
  }

  claim if succeeds {
    any io.save(path, contents, _) returned _ {
      path == catalog_path(old @top) and contents == sealed.encode(SavedCatalog.of(old files))
    }
  }

  // An edit has one batch with all that it changed, or else has changed no balance.
  claim Ledger.commit.calls.size <= 1
  claim before Ledger.commit(ledger, _, batch) {
    every account: Account {
      catches_up(batch, account, account.balance(old @books.piles.list), ledger.books)
    }
  }

  claim if succeeds and Ledger.commit never called {
    every account: Account {
      catches_up([], account, account.balance(old @books.piles.list), @books)
    }
  }

  claim every Ledger.commit(ledger, _, _) returned _ { identical(@books, ledger.books) }

  review = @books.set_catalog(files.catalog())
  @save(catalog_path(@top), SavedCatalog.of(files))
  @catalog_files = files
  @commit_moves(review.moves)
  review.retried_lines
}

fn Ledger.commit_moves(edit self, moves: [Move]) {
  // A pile that has been emptied moves with no postings.
  batch = batches.of_moves(@books, moves)
  if not batch.is_empty() { @commit(none, batch) }
}

fn Ledger.commit(edit self, take statement: Contents?, batch: [Posting]) {
  spec next = old @batch_count + 1
  claim identical(@books, old @books)

  // This very batch is staged before its entry is saved.
  claim before io.save_new(_, _, _) {
    any io.save(path, text, _) returned _ {
      path == staged_path(old @top, next) and text == batches.file(old @books, batch)
    }
  }

  // The reader sees it only once the entry and the mark are on disk.
  claim before publish(_, sent) {
    sent == next and any io.save_new(path, contents, _) returned _ {
      path == entry_path(old @top, next)
        and contents == sealed.encode(Entry {
          statement: old statement,
          outcomes: batches.outcomes(old @books, batch),
          uses_current_ids: true,
        })
    }
  }

  claim before publish(_, sent) {
    any io.save(path, text, _) returned _ { path == mark_path(old @top) and text == "{sent}\n" }
  }

  claim if succeeds { publish returned _ and @batch_count == next }

  number = @batch_count + 1
  file = batches.file(@books, batch)
  @check_is_held()
  io.save(staged_path(@top, number), file)
  io.save_new(
    entry_path(@top, number),
    sealed.encode(Entry {
      statement,
      outcomes: batches.outcomes(@books, batch),
      uses_current_ids: true,
    }),
  )
  @batch_count = number
  save_mark(@top, number)
  publish(@top, number)

  matches = batch.count(posting => posting.kind == :matched)
  Log.line("batch {number}: {matches} matched, {batch.size - matches} reversed")
}

// Don't use rename_new here. On NFS it makes a link and then removes the old name, and a crash
// between the two would leave a batch both sent and staged.
fn publish(top: Path, number: Int) {
  if io.exists(batch_path(top, number)) { fail Strays { names: [batch_name(number)] } }
  io.rename(staged_path(top, number), batch_path(top, number))
}
