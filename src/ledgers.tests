import system { FakeDisk, FakeLog }
import ./books { Totals }
import ./histories { statement_of }
import ./model { Model, Number, Reader, Sale, Sheet, Step }
import ./samples { catalog_file, revision_file, statement }

with Fs, Disk, FileInfo, FileControl = FakeDisk.new(), Log = FakeLog.new()

fn harbor_is(recording: Str) -> CatalogFiles {
  file = catalog_file(["{recording},,Ana Lux,Harbor"])
  CatalogFiles {
    recordings: KeptFolder { versions: Map.of_pairs([("songs.csv", file.into_bytes())]) },
  }
}

// Makes three batches. It's safe to run again, as the watcher's work is.
fn work() {
  var ledger = Ledger.open("label")
  _ = ledger.set_catalog(harbor_is("R1"))
  _ = ledger.add(statement("jan", [",Ana Lux,Harbor,1", ",Pines,Frost,2"]))
  _ = ledger.set_catalog(harbor_is("R2"))
  _ = ledger.add(statement("feb", [",Ana Lux,Harbor,4"]))
}

fn Reader.empty_outbox(edit self) {
  for name in io.list_names("label/outbox").filter(name => name.ends_with(".csv")) {
    @read(io.read_text("label/outbox/{name}"))
    io.remove("label/outbox/{name}")
  }
}

test "the books are read back, and opening them passes nothing along again" {
  create("label")
  work()
  var reader = Reader {}
  reader.empty_outbox()
  expect Ledger.open("label").books.totals() == Totals { stated: 700, matched: 500, parked: 200 }
  expect io.list_names("label/outbox") == [".last-batch"]
}

test "each posting arrives once, wherever the power or the disk fails" {
  Fs.supports_new_renames = each(true, false)  // NFS doesn't.
  create("label")
  before = Fs.changes_tried
  change = each(0..=140)
  if each(true, false) { Fs.power_loss_after = change } else { Fs.failing_changes = [change] }
  var is_done = true
  work() catch _ { is_done = false }
  if change == 140 { expect is_done and Fs.changes_tried > before }  // So no change was left out.
  Disk.restart(each(0..4))
  Fs.failing_changes = []

  var reader = Reader {}
  reader.empty_outbox()
  work()
  reader.empty_outbox()
  expect reader.matches == Map.of_pairs([(("jan", 4), ("R2", 100)), (("feb", 4), ("R2", 400))])
  expect read_books("label").totals() == Totals { stated: 700, matched: 500, parked: 200 }
}

test "a line that was reversed and parked isn't reversed again at the next start" {
  create("label")
  work()
  {
    var ledger = Ledger.open("label")
    _ = ledger.set_catalog(
      each(CatalogFiles {}, CatalogFiles { aliases: harbor_is("R2").recordings })
    )
  }

  _ = Ledger.open("label")
  var reader = Reader {}
  reader.empty_outbox()
  expect reader.matches.is_empty()
}

fn Ledger.take_step(edit self, step: Step, expected: Model) {
  if step is :deliver(sheet) {
    _ = @add(statement_of(sheet))
  } else {
    var files = CatalogFiles {}
    files.recordings.versions["songs.csv"] = expected.catalog_file(is_alias: false).into_bytes()
    files.aliases.versions["names.csv"] = expected.catalog_file(is_alias: true).into_bytes()
    _ = @set_catalog(files)
  }
}

// A step makes fewer changes to the disk than this, so some finish before the power is cut.
type Changes = Int where 0 <= it <= 60

test "a reader has the model's matches, with a power cut in or after every step" (
  steps: List<(Step, Changes)>,
) {
  create("label")
  var expected = Model {}, reader = Reader {}
  for (step, changes) in steps {
    expected.apply(step)
    Fs.power_loss_after = changes
    {
      var interrupted = Ledger.open("label")
      interrupted.take_step(step, expected)
    } catch io.Error(_) {
      expect changes < 60
    }

    Disk.restart(changes % 4)
    reader.empty_outbox()

    var ledger = Ledger.open("label")
    ledger.take_step(step, expected)
    reader.empty_outbox()
    expect reader.matches == expected.matches()
    expect ledger.books.totals().stated == expected.stated_cents()
  }
}

// The sheets have so few lines to choose from that one is often another under a new name.
test "a reader has the model's matches however files are renamed, with a restart after each" (
  deliveries: List<(Number, model.Revision, Bool, List<Bool>)>,
) {
  create("label")
  var expected = Model {}, reader = Reader {}
  var steps: List<Step> = [
    :add_row(model.Row { recording: :r1, code: :first, name: :bus, is_alias: false }),
  ]
  for (number, revision, has_statement_row, picks) in deliveries {
    sales = picks.first_items(2).map(is_dear => {
      Sale { code: :first, name: :bus, dollars: if is_dear { 2 } else { 1 } }
    })

    steps.push(:deliver(Sheet { number, revision, sales, has_statement_row }))
  }

  for step in steps {
    expected.apply(step)
    var ledger = Ledger.open("label")
    ledger.take_step(step, expected)
    reader.empty_outbox()
    expect reader.matches == expected.matches()
  }
}

test "a ledger has to be made first, and only once, and has one writer" {
  expect Ledger.open("label") fails Refusal.not_set_up
  create("label")
  expect create("label") fails Refusal.already_set_up
  _first = Ledger.open("label")
  expect Ledger.open("label") fails Refusal.in_use
}

type Meddling = remove_lock | restore_folder | restore_in_place | move_top

fn Meddling.apply(self, backup: Map<Text, List<u8>>) {
  match self {
    :remove_lock => io.remove("label/ledger/lock")
    :restore_folder => {
      io.remove_tree("label/ledger")
      io.make_folders("label/ledger")
      for name, contents in backup { io.save("label/ledger/{name}", contents) }
    }
    :restore_in_place => for name in io.list_names("label/ledger") {
      if not backup.has(name) { io.remove("label/ledger/{name}") }
    }
    :move_top => {
      io.rename("label", "moved")
      create("label")
    }
  }
}

test "a writer whose ledger has been taken from under it writes nothing more" {
  create("label")
  work()
  backup = Map.of(io.list_names("label/ledger"), name => (name, io.read("label/ledger/{name}")))
  var ledger = Ledger.open("label")
  _ = ledger.add(statement("mar", []))
  each(Meddling.all).apply(backup)

  files = Fs.files
  var is_refused = false
  {
    if each(true, false) {
      _ = ledger.add(statement("apr", [",Ana Lux,Harbor,8"]))
    } else {
      _ = ledger.set_catalog(harbor_is(each("R2", "R3")))
    }
  } catch _ {
    is_refused = true
  }

  expect is_refused and Fs.files == files
}

test "a damaged byte is noticed" (position: u16, in_catalog: Bool) {
  create("label")
  work()
  edit file =
    Fs.files[if in_catalog { "label/ledger/catalog" } else { "label/ledger/00000001.entry" }]
  file[Int(position) % file.size] ^= 1
  expect Ledger.open("label") fails Damaged { .. }
}

test "an entry that's cut short, or that repeats a statement, is noticed" {
  create("label")
  work()
  first = io.read(entry_path("label", 1))
  io.save(entry_path("label", 4), first[..each(0, 32, first.size - 1, first.size)])
  expect Ledger.open("label") fails Damaged { .. }
}

test "whichever of a ledger's files are lost, it's refused, and init doesn't change that" {
  create("label")
  work()
  names = io.list_names("label/ledger").filter(name => name != "lock")
  var lost = 0
  for name in names {
    if each(true, false) {
      io.remove("label/ledger/{name}")
      lost += 1
    }
  }

  if lost == 0 { return }
  if lost == names.size {
    create("label")
  } else {
    expect create("label") fails Refusal.already_set_up
  }

  expect Ledger.open("label") fails Damaged { .. } | Refusal.behind_outbox
}

test "a lost entry is noticed" {
  create("label")
  work()
  io.remove("label/ledger/00000003.entry")
  expect Ledger.open("label") fails Refusal.behind_outbox
  io.remove("label/ledger/00000001.entry")
  expect Ledger.open("label") fails Damaged { .. }
}

test "lost entries are noticed after their batches have been taken away" {
  create("label")
  work()
  var reader = Reader {}
  reader.empty_outbox()
  for number in each(1..=3)..=3 { io.remove(entry_path("label", number)) }
  expect Ledger.open("label") fails Refusal.behind_outbox
}

test "no batch arrives twice if the last entry is lost after a power cut" {
  create("label")
  change = each(0..=120)
  Fs.power_loss_after = change
  work() catch _ { expect change < 120 }  // So no change was left out.
  Disk.restart(each(0..4))

  sent = io.list_names("label/outbox").count(name => name.ends_with(".csv"))
  if sent == 0 { return }
  var reader = Reader {}
  reader.empty_outbox()
  for number in sent..=3 { io.remove(entry_path("label", number)) }
  expect Ledger.open("label") fails Refusal.behind_outbox
}

test "a new ledger can't take over an outbox that has had batches" {
  create("label")
  work()
  var reader = Reader {}
  reader.empty_outbox()
  io.remove_tree("label/ledger")
  create("label")
  expect Ledger.open("label") fails Refusal.behind_outbox
}

test "a copy of the ledger alone can be read" {
  create("label")
  work()
  io.remove_tree("label/outbox")
  expect read_books("label").totals().stated == 700
}

test "an outbox with no mark gets one at the next start" {
  create("label")
  work()
  io.remove("label/outbox/.last-batch")
  io.save("label/outbox/2026.csv", "someone's summary")
  _ = Ledger.open("label")
  expect io.read_text("label/outbox/.last-batch") == "3\n"
}

test "an outbox with no mark is judged by any later batch that's still there" {
  create("label")
  work()
  for name in [".last-batch", "00000002.csv"] { io.remove("label/outbox/{name}") }
  for number in 2..=3 { io.remove(entry_path("label", number)) }
  expect Ledger.open("label") fails Strays { names: ["00000003.csv"] }
}

test "a mark that can't be read isn't taken for none" {
  create("label")
  io.save("label/outbox/.last-batch", each("", "-1", "three"))
  expect Ledger.open("label") fails Refusal.damaged_mark
  Fs.denied = ["label/outbox/.last-batch"]
  expect Ledger.open("label") fails io.Error { reason: :denied, .. }
}

test "a file that has a batch's name isn't replaced, and the batch waits for it to go" {
  create("label")
  {
    var ledger = Ledger.open("label")
    io.save("label/outbox/00000001.csv", "someone else's")
    expect ledger.add(statement("jan", [])) fails Strays { names: ["00000001.csv"] }
  }

  expect io.read_text("label/outbox/00000001.csv") == "someone else's"
  io.remove("label/outbox/00000001.csv")
  _ = Ledger.open("label")
  expect io.read_text("label/outbox/00000001.csv").starts_with("kind,")
}

// Why one more statement can't be counted, in words.
fn obstacle() -> Text? {
  {
    var ledger = Ledger.open("label")
    _ = ledger.add(statement("mar", []))
    none
  } catch e {
    "{e}"
  }
}

test "whatever in the outbox stops the ledger is named, and moving it away is enough" {
  create("label")
  work()
  name = each("00000004.csv", "00000005.csv", "20270108.csv", "020270108.csv", "+20270108.csv")
  strays = Set.of([name, each(name, "99999999.csv")])
  {
    var ledger = Ledger.open("label")
    for stray in strays { io.save("label/outbox/{stray}", "someone else's") }

    // A ledger that's already open only finds the file as it sends a batch of that name.
    if strays.keys() == ["00000004.csv"] and each(false, true) {
      _ = ledger.add(statement("mar", [])) catch _ {}
    }
  }

  message = obstacle() else panic("the ledger carried on")
  expect message.contains("can be moved away") and not message.contains("00000003")
  for stray in strays {
    expect message.contains("outbox/{stray}")
    io.remove("label/outbox/{stray}")
  }

  expect obstacle() is none and read_books("label").receipts.size == 3
}

fn revise_january(revision: Str) {
  var ledger = Ledger.open("label")
  _ = ledger.add(statements.parse(revision_file("jan", revision, [",Ana Lux,Harbor,8"])))
}

test "a replacement is whole and arrives once, wherever the power or the disk fails" {
  Fs.supports_new_renames = each(true, false)
  create("label")
  work()
  var reader = Reader {}
  reader.empty_outbox()
  before = reader.matches
  after: Map<(Text, Int), (Text, Int)> =
    Map.of_pairs([(("jan", 5), ("R2", 800)), (("feb", 4), ("R2", 400))])

  change = each(0..=40)
  if each(true, false) {
    Fs.power_loss_after = change
  } else {
    Fs.failing_changes = [Fs.changes_tried + change]
  }

  revise_january("2") catch _ { expect change < 40 }  // So no change was left out.
  Disk.restart(each(0..4))
  Fs.failing_changes = []

  // The books and the reader agree on which version stands, even if the file never comes again.
  reader.empty_outbox()
  totals = Ledger.open("label").books.totals()
  reader.empty_outbox()
  if reader.matches == before {
    expect totals == Totals { stated: 700, matched: 500, parked: 200 }
  } else {
    expect totals == Totals { stated: 1200, matched: 1200 } and reader.matches == after
  }

  revise_january("2")
  reader.empty_outbox()
  expect reader.matches == after and last_entry("label") == 4
}

test "an entry that repeats a revision, or goes back to a lower one, is noticed" {
  create("label")
  work()
  for revision in ["2", "3"] { revise_january(revision) }
  io.save(entry_path("label", 6), io.read(entry_path("label", each(1, 4, 5))))
  expect Ledger.open("label") fails Damaged { .. }
}
