// One scan of the input folders: takes in what has settled, and brings the reports up to date.
import system
import ./inboxes { Inbox }
import ./inputs { InputFolder }
import ./last_good { CatalogFiles }
import ./ledgers { Ledger }
import ./report_folder { ReportFolder }

pub type Intake {
  ledger: Ledger,
  inbox: Inbox,
  recordings: InputFolder,
  aliases: InputFolder,
  reports: ReportFolder,
  // What needs a person's attention, as of the last scan.
  pub readonly problems: List<Text> = [],
}

pub fn Intake.open(top: Path, settle_time: Duration) -> Intake {
  Intake {
    ledger: Ledger.open(top),
    inbox: Inbox.new(top, settle_time),
    recordings: InputFolder.new(top, :catalog, settle_time),
    aliases: InputFolder.new(top, :aliases, settle_time),
    reports: ReportFolder.new(top),
  }
}

// Fails only if the ledger has been replaced, or it or the outbox can't be written.
pub fn Intake.scan(edit self) {
  // A statement never overtakes the catalog.
  claim before Ledger.add(_, _) { Intake.take_catalog returned _ }

  @ledger.check_is_held()

  // The inbox is looked at first, so that an edit that came before a statement is seen with it.
  @inbox.look()
  @recordings.look()
  @aliases.look()

  // The catalog settles as a whole, so that moving rows between files doesn't reverse anything.
  if @recordings.is_quiet() and @aliases.is_quiet() {
    @take_catalog()
    has_counted = @inbox.take_statements(edit @ledger)
    if has_counted { @reports.mark_ranking_stale() }
  }

  @report()
}

// When there will be something to do, even if no file changes.
pub fn Intake.next_deadline(self) -> MonotonicTime? {
  [@inbox.folder.next_deadline(), @recordings.next_deadline(), @aliases.next_deadline()]
    .filter_map(deadline => deadline)
    .min()
}

fn Intake.take_catalog(edit self) {
  before = @ledger.catalog_files
  files = CatalogFiles {
    recordings: last_good.rescan(before.recordings, edit @recordings, is_alias: false),
    aliases: last_good.rescan(before.aliases, edit @aliases, is_alias: true),
  }

  if files == before { return }

  is_edited = files.recordings.versions != before.recordings.versions
    or files.aliases.versions != before.aliases.versions
  retried = @ledger.set_catalog(files)
  if is_edited {
    @reports.mark_ranking_stale()
    Log.line("catalog changed: {retried} of the lines retried")
  }
}

fn Intake.report(edit self) {
  var problems = @inbox.folder.problems()
    + @recordings.problems(in_use: @ledger.catalog_files.recordings.versions.keys())
    + @aliases.problems(in_use: @ledger.catalog_files.aliases.versions.keys())
  if not @inbox.folder.settled().is_empty() {
    problems.push("inbox: it's waiting for the catalog and the aliases to stop changing")
  }

  @reports.update(@ledger.books, edit problems)

  known = Set.of(@problems)
  for problem in problems {
    if not known.has(problem) { Log.line(system.unquoted_line(problem)) }
  }

  @problems = problems
}
