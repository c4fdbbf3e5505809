import file_details
import io
import system { FakeDisk, FakeLog }
import tasks
import ./layout { Folder }
import ./model { Model, Reader, Step }
import ./reports
import ./samples { catalog_file, revision_file, statement_file, without_statement_row }
import ./statements

with Fs, Disk, FileInfo, FileControl = FakeDisk.new(), Log = FakeLog.new()

const tick = 100ms
const settle_ticks = 5

fn start() -> Intake { Intake.open("label", tick * settle_ticks) }

fn restarted(take intake: Intake) -> Intake {
  _ = take intake  // This frees the ledger's lock.
  start()
}

fn Intake.run(edit self, ticks: Int) {
  for _ in 0..ticks {
    @scan()
    _ = tasks.sleep(tick)
  }
}

fn Intake.run_until_settled(edit self) { @run(3 * settle_ticks) }

// One line is matched by catalog/rows.csv, and another by aliases/rows.csv.
fn matched_label() -> Intake {
  ledgers.create("label")
  io.save("label/catalog/rows.csv", catalog_file(["R1,,Ana Lux,Harbor"]))
  io.save("label/aliases/rows.csv", catalog_file(["R1,,A. Lux,Harbour"]))
  io.save("label/inbox/jan.csv", statement_file("jan", [",Ana Lux,Harbor,1", ",A. Lux,Harbour,2"]))
  var intake = start()
  intake.run_until_settled()
  expect intake.ledger.books.totals().matched == 300 and batch_count() == 1
  intake
}

fn batch_count() -> Int {
  io.list_names("label/outbox").count(name => name.ends_with(".csv"))
}

type Absence = while_running | at_a_start | from_a_new_folder

test "a file is withdrawn just when its folder has been seen without it for the settle time" {
  folder = each(Folder.catalog, Folder.aliases)
  var intake = matched_label()
  io.rename(folder.file("label", "rows.csv"), "away")
  match each(Absence.all) {
    :while_running => {}
    :at_a_start => intake = restarted(intake)
    :from_a_new_folder => {
      io.remove(folder.path("label"))
      intake.run(each(1..=2 * settle_ticks))
      io.make_folders(folder.path("label"))
    }
  }

  ticks = each(0..=settle_ticks + 1)
  intake.run(ticks)
  io.rename("away", folder.file("label", "rows.csv"))
  intake.run_until_settled()
  expect batch_count() == if ticks <= settle_ticks { 1 } else { 3 }
}

test "no file that isn't read delays an edit, however often it changes" {
  folder = each(Folder.all.filter(one => one.holds_inputs))
  (busy, is_reported) = each(("sync.log", true), ("rows.xlsx", true), ("~$rows.csv", false))
  var intake = matched_label()
  if each(true, false) {
    io.save("label/catalog/rows.csv", catalog_file([]))
  } else {
    io.remove("label/catalog/rows.csv")
  }

  for size in 0..=settle_ticks {
    io.save(folder.file("label", busy), "x".repeat(size))
    intake.run(1)
  }

  expect intake.ledger.books.totals().matched == 0
  expect intake.problems.any(problem => problem.contains(busy)) == is_reported
}

test "statements that wait for a busy catalog are reported, and then taken in" {
  folder = each(Folder.catalog, Folder.aliases)
  var intake = matched_label()
  io.save("label/inbox/feb.csv", statement_file("feb", [",Ana Lux,Harbor,4"]))
  for number in 0..=settle_ticks {
    io.save(folder.file("label", "busy.csv"), catalog_file(["R2,,Pines,Take {number}"]))
    intake.run(1)
  }

  expect batch_count() == 1
  expect intake.problems == ["inbox: it's waiting for the catalog and the aliases to stop changing"]
  intake.run_until_settled()
  expect intake.ledger.books.totals().matched == 700 and intake.problems == []
}

test "a file's rows last through a rename, however long the new name can't be read" {
  folder = each(Folder.catalog, Folder.aliases)
  var intake = matched_label()
  io.save(folder.file("label", "other.csv"), catalog_file([]))
  intake.run_until_settled()

  renamed = folder.file("label", each("new.csv", "other.csv"))
  io.rename(folder.file("label", "rows.csv"), renamed)
  if each(true, false) { intake = restarted(intake) }

  if each(true, false) {
    _writer = io.open_to_write(renamed)
    intake.run_until_settled()
  } else {
    file_details.chmod(renamed, 0)
    intake.run_until_settled()
    file_details.chmod(renamed, 0o644)
  }

  expect batch_count() == 1 and not intake.problems.is_empty()
  intake.run_until_settled()
  expect batch_count() == 1 and intake.problems.is_empty()

  // Nothing is left under the old name.
  io.save(renamed, catalog_file([]))
  intake.run_until_settled()
  expect intake.ledger.books.totals().matched == if folder == :catalog { 0 } else { 100 }
}

test "an open file holds up a removal, which is reported, but not another file's edit" {
  var intake = matched_label()
  {
    _writer = io.open_to_write("label/aliases/open.csv")
    io.remove("label/aliases/rows.csv")
    io.save("label/aliases/live.csv", catalog_file(["R2,,Ana Lux,Harbor"]))
    intake.run_until_settled()
    expect intake.ledger.books.totals().matched == 200
    expect intake.problems == [
      "aliases/open.csv: it's still open for writing",
      "aliases/rows.csv: it's gone, but its rows stay until the other files can be read",
    ]
  }

  intake.run_until_settled()
  expect intake.ledger.books.totals().matched == 200
  expect intake.problems == [
    "aliases/open.csv: it has no header",
    "aliases/rows.csv: it's gone, but its rows stay while another file in its folder is refused",
  ]

  io.save("label/aliases/open.csv", catalog_file([]))
  intake.run_until_settled()
  expect intake.ledger.books.totals().matched == 0 and intake.problems.is_empty()
}

type FileName = a | b | c | d

fn FileName.path(self, folder: Folder) -> Path { folder.file("label", "{@name}.csv") }

// Saves a folder's one file under this name, and removes it from under any other.
fn replace_file(folder: Folder, name: FileName, contents: Str) {
  for other in FileName.all { io.remove(other.path(folder)) }
  io.save(name.path(folder), contents)
}

test "a reader has the model's matches, whatever the files are called and however often it restarts" (
  steps: List<(Step, FileName, Bool)>,
) {
  ledgers.create("label")
  var intake = start(), expected = Model {}, reader = Reader {}
  for (step, name, restarts) in steps {
    expected.apply(step)
    if step is :deliver(sheet) {
      file_name = if sheet.has_statement_row { "{name.name}.csv" } else { sheet.file_name() }
      io.save("label/inbox/{file_name}", sheet.file())
    } else {
      replace_file(:catalog, name, expected.catalog_file(is_alias: false))
      replace_file(:aliases, name, expected.catalog_file(is_alias: true))
    }

    if restarts { intake = restarted(intake) }

    intake.run(settle_ticks + 1)

    // The model has each delivery once, but a refused file would be read again at the next start.
    if step is :deliver(sheet) and not sheet.has_statement_row {
      io.remove("label/inbox/{sheet.file_name()}")
    }

    expect batch_count() <= 1
    for batch in io.list_names("label/outbox").filter(file => file.ends_with(".csv")) {
      reader.read(io.read_text("label/outbox/{batch}"))
      io.remove("label/outbox/{batch}")
    }

    expect reader.matches == expected.matches()
    expect intake.ledger.books.totals().stated == expected.stated_cents()
  }
}

// Each file of the folder matches one line. Three of the four names are in use.
fn label_with_three_files(folder: Folder) -> Intake {
  ledgers.create("label")
  io.save("label/catalog/listed.csv", catalog_file(["R1,,Ana Lux,Harbor"]))
  for file in FileName.all[..3] {
    io.save(file.path(folder), catalog_file(["R1,,Pines,{file.name}"]))
  }

  io.save("label/inbox/jan.csv", statement_file("jan", [",Pines,a,1", ",Pines,b,2", ",Pines,c,4"]))
  var intake = start()
  intake.run(settle_ticks + 1)
  expect intake.ledger.books.totals().matched == 700
  intake
}

type Shuffle = rename(FileName) | add_typo(FileName) | mend(FileName) | settle | restart

test "no renames to unused names reverse a match, whichever files are refused" (
  is_alias: Bool,
  steps: List<Shuffle>,
) {
  expect_no_reversal(is_alias, steps)
}

test "a refused file's rows last when one scan moves several versions along" {
  histories: List<List<Shuffle>> = [
    [
      :rename(:c),
      :rename(:a),
      :add_typo(:c),
      :settle,
      :rename(:d),
      :settle,
      :rename(:b),
      :add_typo(:d),
      :rename(:a),
      :mend(:c),
      :settle,
      :rename(:c),
      :rename(:b),
    ],
    [
      :rename(:a),
      :settle,
      :add_typo(:d),
      :add_typo(:b),
      :rename(:d),
      :settle,
      :rename(:c),
      :rename(:b),
      :mend(:c),
    ],
  ]
  expect_no_reversal(is_alias: false, steps: each(histories))
}

fn expect_no_reversal(is_alias: Bool, steps: [Shuffle]) {
  folder: Folder = if is_alias { :aliases } else { :catalog }
  var intake = label_with_three_files(folder), unused = FileName.d
  typo = "R2,bad,x,y\n"
  for step in steps {
    match step {
      :rename(file) => if file != unused {
        io.rename(file.path(folder), unused.path(folder))
        unused = file
      }
      :add_typo(file) => if file != unused { io.append_lines(file.path(folder), typo) }
      :mend(file) => if file != unused {
        io.save(file.path(folder), io.read_text(file.path(folder)).replace(typo, ""))
      }
      :settle => intake.run(settle_ticks + 1)
      :restart => intake = restarted(intake)
    }
  }

  intake.run(settle_ticks + 1)
  expect batch_count() == 1

  // Once the files are mended, no rows are left but theirs.
  paths = FileName.all.filter(file => file != unused).map(file => file.path(folder))
  for path in paths { io.save(path, io.read_text(path).replace(typo, "")) }
  intake.run(settle_ticks + 1)
  expect batch_count() == 1 and intake.problems.is_empty()
  for path in paths { io.save(path, catalog_file([])) }
  intake.run(settle_ticks + 1)
  expect intake.ledger.books.totals().matched == 0
}

// A file has the row for one of these titles, or none. They're few, so that files are often alike.
table Rows | title: Str | cents: Int {
  empty    | ""         | 0
  a        | "a"        | 100
  b        | "b"        | 200
  c        | "c"        | 400
}

fn Rows.file(self) -> Text {
  catalog_file(if self == :empty { [] } else { ["R1,,Pines,{@title}"] })
}

fn save_in_place(path: Path, text: Str) {
  file = io.open_to_write(path)
  file.resize(0)
  file.write_at(0, text)
}

test "a good file's edit takes effect, whatever the refused files' last good versions are" (
  is_alias: Bool,
  steps: List<(FileName, Rows?, Bool, Bool)>,
) {
  folder: Folder = if is_alias { :aliases } else { :catalog }
  var intake = label_with_three_files(folder), refused = Set<FileName>()
  var last_good = Map.of_pairs([(FileName.a, Rows.a), (FileName.b, Rows.b), (FileName.c, Rows.c)])
  for (file, rows, is_in_place, restarts) in steps {
    // One refused file that's mended to be just like another may be that one, renamed.
    if refused.has(file) and refused.any(other => other != file and last_good.get(other) == rows) {
      continue
    }

    text = rows?.file() else "broken"
    if is_in_place {
      save_in_place(file.path(folder), text)
    } else {
      io.save(file.path(folder), text)
    }

    if rows is some(good) {
      last_good[file] = good
      _ = refused.swap_remove(file)
    } else {
      refused.add(file)
    }

    if restarts { intake = restarted(intake) }

    intake.run(settle_ticks + 1)
    expect intake.ledger.books.totals().matched
      == Set.of(last_good.values()).keys().sum(one => one.cents)
  }
}

test "a good file and a refused one may swap names, even if they've swapped inodes too" {
  folder = each(Folder.catalog, Folder.aliases)
  var intake = label_with_three_files(folder)
  if each(true, false) {
    io.save(FileName.a.path(folder), Rows.empty.file())
    intake.run_until_settled()
  }

  matched = intake.ledger.books.totals().matched
  for file in [FileName.b, :a, :b][..each(0..=3)] {
    io.save(file.path(folder), io.read(file.path(folder)))
  }

  save_in_place(FileName.b.path(folder), "broken")
  if each(true, false) { intake.run_until_settled() }
  for (from, to) in [(FileName.b, FileName.d), (:a, :b), (:d, :a)] {
    io.rename(from.path(folder), to.path(folder))
  }

  intake.run_until_settled()
  expect intake.ledger.books.totals().matched == matched
}

test "a refused file holds up the removals in its own folder, and no edit" {
  (folder, other) = each((Folder.catalog, Folder.aliases), (Folder.aliases, Folder.catalog))
  var intake = label_with_three_files(folder)
  is_beside = each(true, false)
  refused = FileName.d.path(if is_beside { folder } else { other })
  io.save(refused, "")
  io.remove(FileName.a.path(folder))
  io.save(FileName.b.path(folder), catalog_file([]))
  intake.run_until_settled()
  expect intake.ledger.books.totals().matched == if is_beside { 500 } else { 400 }

  io.remove(refused)
  intake.run_until_settled()
  expect intake.ledger.books.totals().matched == 400 and intake.problems.is_empty()
}

test "a good file that takes a refused file's old name doesn't push out its rows" {
  folder = each(Folder.catalog, Folder.aliases)
  var intake = label_with_three_files(folder)
  io.append_lines(FileName.a.path(folder), "R2,bad,x,y\n")
  for (from, to) in [
    (FileName.a, FileName.d),
    (:b, :a),
    each((FileName.c, FileName.b), (FileName.d, FileName.b)),
  ] {
    io.rename(from.path(folder), to.path(folder))
    if each(true, false) { intake.run_until_settled() }
  }

  intake.run_until_settled()
  expect batch_count() == 1
}

test "a good file that's renamed beside a refused one can still be edited" {
  folder = each(Folder.catalog, Folder.aliases)
  var intake = label_with_three_files(folder)
  io.append_lines(FileName.a.path(folder), "R2,bad,x,y\n")
  io.rename(FileName.b.path(folder), FileName.d.path(folder))
  intake.run_until_settled()
  io.save(FileName.d.path(folder), catalog_file([]))
  intake.run_until_settled()
  expect intake.ledger.books.totals().matched == 500
}

test "after each scan the reports are there and true, whatever was removed before it" {
  var intake = matched_label()
  if each(true, false) {
    io.save("label/inbox/feb.csv", statement_file("feb", [",Pines,Frost,4"]))
    io.save("label/inbox/broken.csv", "")
    intake.run_until_settled()
  }

  for _ in 0..2 {
    match each("missing.csv", "problems.txt", "their folder") {
      "their folder" => io.remove_tree("label/reports")
      name => io.remove("label/reports/{name}")
    }

    intake.run(1)
    expect io.read_text("label/reports/missing.csv") == reports.missing_csv(intake.ledger.books)
    expect io.read_text("label/reports/problems.txt").lines().map(line => copy line)
      == intake.problems
  }

  // A scan that finds both writes neither.
  changes = Fs.changes_tried
  intake.run(1)
  expect Fs.changes_tried == changes
}

test "a revision clears no problem but those of the files that it supersedes" {
  var intake = matched_label()
  io.save("label/inbox/feb.csv", statement_file("feb", []))
  intake.run_until_settled()
  for (name, number) in [("a", "jan"), ("b", "jan"), ("c", "feb")] {
    io.save("label/inbox/{name}.csv", statement_file(number, [",Pines,Frost,4"]))
  }

  intake.run_until_settled()
  io.save("label/inbox/b.csv", "")
  io.save("label/inbox/x.csv", revision_file("jan", "2", []))
  io.save("label/inbox/y.csv", revision_file("jan", "2", [",Pines,Frost,4"]))
  intake.run_until_settled()
  expect intake.problems.map(problem => problem.cut(':').0)
    == ["inbox/b.csv", "inbox/c.csv", "inbox/y.csv"]
}

test "a refused file that's being saved again isn't read early when a revision is counted" {
  var intake = matched_label()
  io.save("label/inbox/a.csv", statement_file("jan", []))
  intake.run_until_settled()
  io.save("label/inbox/b.csv", revision_file("jan", "2", []))
  intake.run(settle_ticks - 1)
  io.save("label/inbox/a.csv", revision_file("jan", "3", [",Ana Lux,Harbor,4"]))
  intake.run(settle_ticks)
  expect batch_count() == 2 and intake.problems.is_empty()
  intake.run(1)
  expect batch_count() == 3
}

// These go by length and then in byte order. Of alike files, an earlier one is preferred, unless a
// statement row or a counted statement's number decides.
table InboxName | number: Str {
  b             | "b"
  z             | "z"
  november      | "nov"
  second_copy   | "nov (1)"
}

fn InboxName.path(self) -> Path { "label/inbox/{@number}.csv" }

// One of several files with the same sale. `row` is the number in its statement row.
data Twin { name: InboxName, row: InboxName? }

type SmallRevision = Int where 1 <= it <= 3

fn Twin.save(self, revision: Int) {
  file = revision_file(@row?.number else "", "{revision}", [",Pines,Frost,1"])
  io.save(@name.path(), if @row is none { without_statement_row(file) } else { file })
}

// These statements have been counted with no lines, so only the twins' sale adds to the total.
fn label_that_has_counted(earlier: Map<InboxName, SmallRevision>) -> Intake {
  ledgers.create("label")
  var intake = start()
  for name, revision in earlier {
    _ = intake.ledger.add(statements.parse(revision_file(name.number, "{revision}", [])))
  }

  intake.run(settle_ticks + 1)
  intake
}

fn Intake.problem_with(self, name: InboxName) -> Text? {
  @problems.first_where(problem => problem.starts_with("inbox/{name.number}.csv: "))
}

type Sequel = wait | restart | remove(is_first: Bool) | take_advice
type Sequels = List<Sequel> where it.size <= 6

test "a file and its copy that come together are paid once at most, whatever happens next" (
  earlier: Map<InboxName, SmallRevision>,
  revision: SmallRevision,
  is_staggered: Bool,
  sequels: Sequels,
) {
  first = Twin { name: :november, row: none }
  second = Twin { name: each(InboxName.b, :z), row: each(none, InboxName.z, InboxName.november) }
  var intake = label_that_has_counted(earlier)
  first.save(revision)
  if is_staggered { intake.run(1) }
  second.save(revision)
  intake.run_until_settled()
  for sequel in sequels {
    match sequel {
      :wait => intake.run(settle_ticks + 1)
      :restart => {
        intake = restarted(intake)
        intake.run(2)
      }
      :remove(is_first) => io.remove((if is_first { first } else { second }).name.path())
      :take_advice => for twin in [first, second] {
        if intake.problem_with(twin.name)?.contains("revision,{revision + 1}") == true {
          twin.save(revision + 1)
        }
      }
    }
  }

  intake.run_until_settled()
  expect intake.ledger.books.totals().stated <= 100
}

test "of files with the same lines, none that lacks a row is counted but the preferred one" (
  earlier: Map<InboxName, SmallRevision>,
  rows: Map<InboxName, Bool>,
  revision: SmallRevision,
  is_staggered: Bool,
) {
  var intake = label_that_has_counted(earlier)
  for name, has_row in rows {
    Twin { name, row: if has_row { name } else { none } }.save(revision)
    if is_staggered { intake.run(1) }
  }

  intake.run_until_settled()
  names = InboxName.all.filter(name => rows.has(name))
  preferred = (
    names.filter(name => rows[name]) + names.filter(name => earlier.has(name)) + names
  ).first() else return
  for name in names {
    had = earlier.get(name) else 0
    is_copy = name != preferred and not rows[name]
    would_count = revision > had and (rows[name] or had > 0 or revision == 1)
    is_counted =
      intake.ledger.books.receipts.any(one => one.number == name.number and one.total > 0)
    expect is_counted == (would_count and not is_copy)
    expect (intake.problem_with(name)?.contains("that file renamed") == true) == is_copy
  }
}
