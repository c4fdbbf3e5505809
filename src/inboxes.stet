// Hands the inbox's settled statements to the ledger, and looks again at those that it refused.
import ./copies { Comparison }
import ./inputs { InputFolder }
import ./ledgers { Ledger }
import ./notices
import ./statements { Id, Statement }

pub type Inbox {
  pub readonly folder: InputFolder,
  comparison: Comparison = Comparison.new(),
  // The whole statements that the ledger has refused, by their files' names.
  refused: Map<Text, Grounds> = Map(),
}

// A refused file is read again if a statement is counted under its id, or if it's no longer a copy
// of just what it was.
data Grounds { id: Id, copied_number: Text? }

pub fn Inbox.new(top: Path, settle_time: Duration) -> Inbox {
  Inbox { folder: InputFolder.new(top, :inbox, settle_time) }
}

pub fn Inbox.look(edit self) { @folder.look() }

// Returns whether any was counted.
pub fn Inbox.take_statements(edit self, edit ledger: Ledger) -> Bool {
  @comparison.retain(name => @folder.has_read(name))
  @refused.retain((name, _) => @folder.has_read(name))

  var has_counted = false
  loop {
    counted = @take_settled(edit ledger)
    if not counted.is_empty() { has_counted = true }

    overtaken = @overtaken_files(counted, ledger)
    if overtaken.is_empty() { return has_counted }
    for name in overtaken {
      _ = @refused.swap_remove(name)
      @folder.retry(name)
    }
  }
}

// Returns the statements that were counted or replaced.
fn Inbox.take_settled(edit self, edit ledger: Ledger) -> Set<Id> {
  // A file that could be a copy waits until all have been read, and those after it wait their turn.
  // Statements can be huge, so all but the first of them are dropped meanwhile, and read again.
  var counted = Set<Id>(), waiting = List<(Text, Statement?)>()
  for name in @folder.settled() {
    statement = @read_statement(name) else continue
    if ledger.books.is_repeat(statement) or (waiting.is_empty() and not statement.could_be_copy()) {
      @deliver(name, statement, none, edit ledger, edit counted)
    } else if waiting.is_empty() {
      waiting.push((name, statement))
    } else {
      waiting.push((name, none))
    }
  }

  if waiting.is_empty() { return counted }
  @see_unsettled()
  @comparison.choose_preferred(ledger.books)

  // Copies go last, since what becomes of one can depend on what became of the file that it copies.
  waiting.sort_by(((name, _)) => @comparison.is_suspect(name, ledger.refused_copies))
  for (name, kept) in take waiting {
    statement = (take kept else @read_statement(name)) else continue
    copied_number = @copied_number(name, ledger)
    @deliver(name, statement, copied_number, edit ledger, edit counted)
  }

  counted
}

// The refused files that may now count, or be superseded or repeats, or need other advice.
fn Inbox.overtaken_files(edit self, counted: Set<Id>, ledger: Ledger) -> List<Text> {
  if @refused.is_empty() { return [] }

  // While the inbox is busy, a preferred file that seems to have gone may only be being saved
  // again.
  if @folder.is_busy() {
    return @refused.filter((_, grounds) => counted.has(grounds.id)).keys()
  }

  @comparison.choose_preferred(ledger.books)
  overtaken = @refused.filter((name, grounds) => {
    counted.has(grounds.id) or @copied_number(name, ledger) != grounds.copied_number
  })

  overtaken.keys()
}

fn Inbox.copied_number(self, name: Str, ledger: Ledger) -> Text? {
  @comparison.copied_number(name, ledger.refused_copies, ledger.books, @folder.is_busy())
}

fn Inbox.read_statement(edit self, name: Str) -> Statement? {
  contents = try @folder.take_file(name)
  statement = statements.parse(contents, name) catch e {
    @folder.refuse(name, e.reason)
    return none
  }

  @comparison.add(name, statement)
  statement
}

// Files that come together aren't always seen at the same moment, so a copy may settle first.
fn Inbox.see_unsettled(edit self) {
  for name in @folder.unread() {
    contents = @folder.peek(name) else continue
    statement = statements.parse(contents, name) catch _ { continue }
    @comparison.add(name, statement)
  }
}

fn Inbox.deliver(
  edit self,
  name: Str,
  take statement: Statement,
  copied_number: Text?,
  edit ledger: Ledger,
  edit counted: Set<Id>,
) {
  (id, revision) = (statement.id(), statement.contents.revision)
  is_numbered_by_name = statement.is_numbered_by_name
  delivery = ledger.add(statement, copied_number)
  if delivery is :counted | :replaced(_) { counted.add(id) }

  match notices.of_delivery(delivery, revision, is_numbered_by_name) {
    :taken(how) => Log.line("inbox/{name}: {how}")
    :refused(reason) => {
      @refused[name] = Grounds { id, copied_number }
      @folder.refuse(name, reason)
    }
  }
}
