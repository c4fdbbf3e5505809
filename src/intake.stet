// One scan of the input folders: takes in what has settled, and brings the reports up to date.
import system
import ./copies { Arrival }
import ./inputs { InputFolder }
import ./last_good { CatalogFiles }
import ./ledgers { Ledger }
import ./notices
import ./report_folder { ReportFolder }
import ./statements { Id, Statement }

// What a statement was refused under, so that it's looked at again if either changes.
data Clash { id: Id, original: Text? }

pub type Intake {
  ledger: Ledger,
  inbox: InputFolder,
  recordings: InputFolder,
  aliases: InputFolder,
  // The whole statements in the inbox, by their files' names.
  arrivals: Map<Text, Arrival> = Map(),
  // Those that have been refused for what the books or the other files hold.
  clashing_files: Map<Text, Clash> = Map(),
  reports: ReportFolder,
  // What needs a person's attention, as of the last scan.
  pub readonly problems: List<Text> = [],
}

pub fn Intake.open(top: Path, settle_time: Duration) -> Intake {
  Intake {
    ledger: Ledger.open(top),
    inbox: InputFolder.new(top, :inbox, settle_time),
    recordings: InputFolder.new(top, :catalog, settle_time),
    aliases: InputFolder.new(top, :aliases, settle_time),
    reports: ReportFolder.new(top),
  }
}

// Fails only if the ledger has been replaced, or it or the outbox can't be written.
pub fn Intake.scan(edit self) {
  // A statement never overtakes the catalog.
  claim before Ledger.add(_, _) { Intake.take_catalog returned _ }

  @ledger.check_is_held()

  // The inbox is looked at first, so that an edit that came before a statement is seen with it.
  @inbox.look()
  @recordings.look()
  @aliases.look()

  // The catalog settles as a whole, so that moving rows between files doesn't reverse anything.
  if @recordings.is_quiet() and @aliases.is_quiet() {
    @take_catalog()
    @take_statements()
  }

  @report()
}

// When there will be something to do, even if no file changes.
pub fn Intake.next_deadline(self) -> MonotonicTime? {
  [@inbox.next_deadline(), @recordings.next_deadline(), @aliases.next_deadline()]
    .filter_map(deadline => deadline)
    .min()
}

fn Intake.take_catalog(edit self) {
  before = @ledger.catalog_files
  files = CatalogFiles {
    recordings: last_good.rescan(before.recordings, edit @recordings, is_alias: false),
    aliases: last_good.rescan(before.aliases, edit @aliases, is_alias: true),
  }

  if files == before { return }

  is_edited = files.recordings.versions != before.recordings.versions
    or files.aliases.versions != before.aliases.versions
  retried = @ledger.set_catalog(files)
  if is_edited {
    @reports.mark_ranking_stale()
    Log.line("catalog changed: {retried} of the lines retried")
  }
}

fn Intake.take_statements(edit self) {
  @arrivals.retain((name, _) => @inbox.has_read(name))
  @clashing_files.retain((name, _) => @inbox.has_read(name))
  loop {
    overtaken = @overtaken_files(@take_settled_statements())
    if overtaken.is_empty() { return }
    for name in overtaken {
      _ = @clashing_files.swap_remove(name)
      @inbox.retry(name)
    }
  }
}

// The refused files that may now count, or be superseded or repeats, or need other advice.
fn Intake.overtaken_files(self, counted: Set<Id>) -> List<Text> {
  if @clashing_files.is_empty() { return [] }

  // While the inbox is busy, an original that seems to have gone may only be being saved again.
  if @inbox.is_busy() {
    return @clashing_files.filter((_, clash) => counted.has(clash.id)).keys()
  }

  originals = copies.originals(@arrivals, @ledger.books)
  @clashing_files
    .filter(
      (name, clash) => counted.has(clash.id) or @original_of(name, originals) != clash.original
    )
    .keys()
}

// The number of the file that this one is a copy of, as the ledger or else the inbox has it.
fn Intake.original_of(self, name: Str, originals: Map<Text, Text>) -> Text? {
  arrival = @arrivals[name]
  if @ledger.copies.get(arrival.likeness) is some(original)
      and arrival.is_still_copy(original, @ledger.books, @inbox.is_busy()) {
    return original
  }

  originals.get(name)
}

// Returns the statements that were counted or replaced.
fn Intake.take_settled_statements(edit self) -> Set<Id> {
  // A file that may be a copy waits until all have been read, and those after it wait their turn.
  // Statements can be huge, so all but the first of them are dropped meanwhile, and read again.
  var counted = Set<Id>(), waiting = List<(Text, Statement?)>()
  for name in @inbox.settled() {
    statement = @read_statement(name) else continue
    if @ledger.books.is_repeat(statement)
        or (waiting.is_empty() and not statement.depends_on_name()) {
      @deliver(name, statement, none, edit counted)
    } else if waiting.is_empty() {
      waiting.push((name, statement))
    } else {
      waiting.push((name, none))
    }
  }

  if waiting.is_empty() { return counted }
  @see_unsettled_statements()
  originals = copies.originals(@arrivals, @ledger.books)

  // Copies go last, since what becomes of one can depend on what became of its original.
  waiting.sort_by(
    ((name, _)) => originals.has(name) or @ledger.copies.has(@arrivals[name].likeness)
  )
  for (name, kept) in take waiting {
    statement = (take kept else @read_statement(name)) else continue
    @deliver(name, statement, @original_of(name, originals), edit counted)
  }

  counted
}

fn Intake.read_statement(edit self, name: Str) -> Statement? {
  contents = try @inbox.take_file(name)
  statement = statements.parse(contents, name) catch e {
    @inbox.refuse(name, e.reason)
    return none
  }

  @arrivals[name] = Arrival.of(statement)
  statement
}

// Files that come together aren't always seen at the same moment, so a copy may settle first.
fn Intake.see_unsettled_statements(edit self) {
  for name in @inbox.unread() {
    contents = @inbox.peek(name) else continue
    statement = statements.parse(contents, name) catch _ { continue }
    @arrivals[name] = Arrival.of(statement)
  }
}

fn Intake.deliver(
  edit self,
  name: Str,
  take statement: Statement,
  original: Text?,
  edit counted: Set<Id>,
) {
  (id, revision) = (statement.id(), statement.contents.revision)
  is_numbered_by_name = statement.is_numbered_by_name
  delivery = @ledger.add(statement, original)
  if delivery is :counted | :replaced(_) {
    @reports.mark_ranking_stale()
    counted.add(id)
  }

  if delivery is :copied(_) and original is some(number) {
    @ledger.remember_copy(@arrivals[name].likeness, number)
  }

  match notices.of_delivery(delivery, revision, is_numbered_by_name) {
    :taken(how) => Log.line("inbox/{name}: {how}")
    :refused(reason) => {
      @clashing_files[name] = Clash { id, original }
      @inbox.refuse(name, reason)
    }
  }
}

fn Intake.report(edit self) {
  var problems = @inbox.problems()
    + @recordings.problems(in_use: @ledger.catalog_files.recordings.versions.keys())
    + @aliases.problems(in_use: @ledger.catalog_files.aliases.versions.keys())
  if not @inbox.settled().is_empty() {
    problems.push("inbox: it's waiting for the catalog and the aliases to stop changing")
  }

  @reports.update(@ledger.books, edit problems)

  known = Set.of(@problems)
  for problem in problems {
    if not known.has(problem) { Log.line(system.unquoted_line(problem)) }
  }

  @problems = problems
}
