// These tests run the real main on a simulated machine.
import csv
import io
import sim
import server/scenarios {
  CommandResult, main_host, power_loss, read_file, read_file_bytes, remove_file, run_command,
  start_command, wait, write_file,
}
import ./samples { catalog_file, revision_file, statement_file, without_statement_row }

fn with_label(scene: fn()) {
  scenarios.run(main, autostart: false, () => {
    expect run_command("init label") == CommandResult {}
    write_file("label/catalog/songs.csv", catalog_file(["R1,,Ana Lux,Harbor"]))
    scene()
  })
}

fn january() -> Text {
  statement_file("jan", [",Ana Lux,Harbor,1", ",Pines,Frost,2"])
}

// The kind, recording and amount of each posting in the outbox, in order.
fn postings() -> Text {
  var found = List<Text>(), number = 1
  while read_file("label/outbox/{number.zero_pad(8)}.csv") is some(batch) {
    for row in batch.lines()[1..] { found.push(row.split(',').list()[..3].join(" ")) }
    number += 1
  }

  found.join(", ")
}

fn scan_label() -> Int { run_command("scan label").exit_code }

test "a scan passes along what matches, and ranks the rest" with scenarios {
  with_label(() => {
    write_file("label/inbox/jan.csv", january())
    expect scan_label() == 0
    expect postings() == "matched R1 1.00"
    expect problems() == ""
    expect read_file("label/reports/missing.csv")?.lines()[1]
      == "1,2.00,1,a recording with the name Pines / Frost,,Pines,Frost"
  })
}

test "a statement that's renamed, or taken away and delivered again, counts once" with scenarios {
  with_label(() => {
    for name in ["a.csv", "copy.csv"] { write_file("label/inbox/{name}", january()) }
    expect scan_label() == 0
    for name in ["a.csv", "copy.csv"] { remove_file("label/inbox/{name}") }
    expect scan_label() == 0
    write_file("label/inbox/b.CSV", january().replace("\n", "\r\n"))
    expect scan_label() == 0
    expect postings() == "matched R1 1.00"
  })
}

test "a broken catalog file keeps its last good version, and a removed one doesn't" with scenarios {
  with_label(() => {
    expect scan_label() == 0
    write_file("label/catalog/songs.csv", "")
    write_file("label/inbox/jan.csv", january())
    expect scan_label() == 3 and postings() == "matched R1 1.00"

    remove_file("label/catalog/songs.csv")
    expect scan_label() == 0 and postings() == "matched R1 1.00, reversed R1 -1.00"
  })
}

test "each file that can't be used is reported, and the others are taken in" with scenarios {
  with_label(() => {
    write_file("label/inbox/a.csv", january())
    write_file("label/inbox/b.csv", statement_file("jan", [",Ana Lux,Harbor,3"]))
    write_file("label/inbox/c.csv", january().replace("total,3", "total,4"))
    write_file("label/inbox/d\n.xlsx", "")
    write_file("label/aliases/e.csv", "recording\n")
    for name in [".f.csv", "~$f.csv", "f.csv~"] { write_file("label/inbox/{name}", "") }
    expect scan_label() == 3 and postings() == "matched R1 1.00"
    expect problems() == """
      inbox/b.csv: its source and number have already been counted, with other lines. To make it a correction, give it the row revision,2 below its statement row
      inbox/c.csv: its lines add up to 3.00, but its total is 4.00
      inbox/d\u{fffd}.xlsx: it's skipped, since only plain .csv files are read
      aliases/e.csv: line 1: the header has no isrc column

      """
  })
}

test "an older ledger is refused, though the outbox has been emptied" with scenarios {
  with_label(() => {
    write_file("label/inbox/1.csv", january())
    write_file("label/inbox/2.csv", statement_file("feb", [",Ana Lux,Harbor,4"]))
    expect scan_label() == 0
    entry = read_file_bytes("label/ledger/00000002.entry") else panic("two were counted")
    for name in ["outbox/00000001.csv", "outbox/00000002.csv", "ledger/00000002.entry"] {
      remove_file("label/{name}")
    }

    command = each("scan", "watch", "status", "missing", "parked", "statements")
    expect run_command("{command} label") == CommandResult {
      exit_code: 1,
      stderr: "royalties: the ledger is out of date, since the outbox has had a later batch\n",
    }

    write_file("label/ledger/00000002.entry", entry)
    expect scan_label() == 0
    expect read_file("label/outbox/00000002.csv") is none
  })
}

test "a ledger that has lost its catalog isn't started again with an empty one" with scenarios {
  with_label(() => {
    write_file("label/inbox/jan.csv", january())
    expect scan_label() == 0
    remove_file("label/ledger/catalog")
    codes = (run_command("init label").exit_code, scan_label())
    expect postings() == "matched R1 1.00" and codes == (1, 1)
  })
}

test "a wrong command line exits with 2, and a wrong folder with 1" with scenarios {
  with_label(() => {
    expect run_command("scan label --settle 1ms").exit_code == 2
    expect run_command("scan lable") == CommandResult {
      exit_code: 1,
      stderr: "royalties: the folder has no ledger, so run init first\n",
    }

    expect run_command("init label").exit_code == 1
  })
}

fn with_watcher(scene: fn()) {
  with_label(() => {
    watcher = start_command("watch label")
    write_file("label/inbox/jan.csv", january())
    wait(3s)
    expect postings() == "matched R1 1.00"
    scene()
    expect watcher.exit_code() is none
    watcher.signal(:term)
  })
}

fn rename(from: Path, to: Path) {
  main_host().run_function(() => io.rename(from, to) catch e { panic("{e}") })
}

// What the test has written so far will survive a power cut.
fn sync_label() {
  main_host().run_function(() => io.sync_tree("label") catch e { panic("{e}") })
}

fn make_folder(path: Path) {
  main_host().run_function(() => io.make_folders(path) catch e { panic("{e}") })
}

test "saving an alias clears a parked line, and a second recording reverses a match"
    with scenarios {
  with_watcher(() => {
    write_file("label/aliases/pines.csv", catalog_file(["R1,,Pines,Frost"]))
    wait(1s)
    expect postings() == "matched R1 1.00"
    wait(2s)
    expect postings() == "matched R1 1.00, matched R1 2.00"
    expect read_file("label/reports/missing.csv")?.lines().size == 1

    write_file("label/catalog/live.csv", catalog_file(["R2,,Ana Lux,Harbor"]))
    wait(3s)
    expect postings() == "matched R1 1.00, matched R1 2.00, reversed R1 -1.00"
  })
}

test "a catalog file that's away for a moment, or rewritten in pieces, reverses nothing"
    with scenarios {
  with_watcher(() => {
    rename("label/catalog/songs.csv", "label/songs.csv")
    wait(1500ms)
    rename("label/songs.csv", "label/catalog/renamed.csv")
    wait(5s)
    write_file("label/catalog/renamed.csv", catalog_file([]))
    wait(1500ms)
    write_file("label/catalog/renamed.csv", catalog_file(["R1,,Ana Lux,Harbor"]))
    wait(5s)
    expect postings() == "matched R1 1.00"
  })
}

test "renaming an alias file reverses nothing" with scenarios {
  with_watcher(() => {
    write_file("label/aliases/pines.csv", catalog_file(["R1,,Pines,Frost"]))
    wait(3s)
    rename("label/aliases/pines.csv", "label/aliases/renamed.csv")
    wait(5s)
    expect postings() == "matched R1 1.00, matched R1 2.00"
  })
}

test "the ranked list follows each new statement" with scenarios {
  with_watcher(() => {
    write_file("label/inbox/feb.csv", statement_file("feb", [",Pines,Thaw,4"]))
    wait(3s)
    expect read_file("label/reports/missing.csv")?.lines()[1]
      == "1,4.00,1,a recording with the name Pines / Thaw,,Pines,Thaw"
  })
}

test "a scan that leaves a file unsettled exits with 3" with scenarios {
  with_label(() => {
    running = start_command("scan label")
    wait(1s)
    write_file("label/inbox/jan.csv", january())
    expect running.wait_for_exit(1m) == 3 and postings() == ""
  })
}

test "a catalog save that begins just as the file is read isn't taken half done" with scenarios {
  with_label(() => {
    write_file("label/inbox/jan.csv", january())
    expect scan_label() == 0

    // The first second is spent in the settle time, after the scan has seen the whole file.
    running = start_command("scan label")
    wait(1s)
    operation = each(1..=80)
    (_, written) = sim.pause_at_file_operation(
      operation,
      1m,
      () => running.wait_for_exit(1m),
      _ => write_file("label/catalog/songs.csv", catalog_file([])),
    )

    // So none was left out.
    if operation is 1 | 80 { expect (written is none) == (operation == 80) }

    expect postings() == "matched R1 1.00"
  })
}

test "a catalog folder that's gone isn't taken for an empty catalog" with scenarios {
  with_watcher(() => {
    rename("label/catalog", "label/away")
    wait(5s)
    expect problems() == "catalog: no such file or folder\n"
    rename("label/away", "label/catalog")
    wait(5s)
    expect problems() == "" and postings() == "matched R1 1.00"
  })
}

test "a catalog folder that's made again isn't read before it's filled" with scenarios {
  with_watcher(() => {
    rename("label/catalog", "label/away")
    wait(5s)
    make_folder("label/catalog")
    wait(500ms)
    rename("label/away/songs.csv", "label/catalog/songs.csv")
    wait(5s)
    expect postings() == "matched R1 1.00"
  })
}

test "a log that keeps growing in the catalog folder doesn't hold up an edit" with scenarios {
  with_watcher(() => {
    write_file("label/catalog/live.csv", catalog_file(["R2,,Ana Lux,Harbor"]))
    for second in 0..10 {
      write_file("label/catalog/sync.log", "{second}")
      wait(1s)
    }

    expect postings() == "matched R1 1.00, reversed R1 -1.00"
  })
}

test "a statement isn't matched ahead of an edit that was saved before it came" with scenarios {
  with_watcher(() => {
    write_file("label/catalog/live.csv", catalog_file(["R2,,Ana Lux,Harbor"]))
    wait(500ms)
    write_file("label/inbox/feb.csv", statement_file("feb", [",Ana Lux,Harbor,4"]))
    wait(1s)
    write_file("label/aliases/pines.csv", catalog_file([]))
    wait(3s)
    expect postings() == "matched R1 1.00, reversed R1 -1.00"
    expect run_command("parked label").stdout.contains("Tunewave,feb,4,")
  })
}

test "a statement whose upload stalls is counted once it's whole" with scenarios {
  with_watcher(() => {
    february = statement_file("feb", [",Ana Lux,Harbor,4", ",Ana Lux,Harbor,8"])
    write_file("label/inbox/feb.csv", february.lines()[..4].join("\n"))
    wait(1m)
    expect postings() == "matched R1 1.00"
    write_file("label/inbox/feb.csv", february)
    wait(3s)
    expect postings() == "matched R1 1.00, matched R1 4.00, matched R1 8.00"
    expect problems() == ""
  })
}

test "a report that can't be saved doesn't stop the intake" with scenarios {
  with_watcher(() => {
    main_host().edit_disk(disk => disk.denied = ["label/reports/missing.csv"])
    write_file("label/aliases/pines.csv", catalog_file(["R1,,Pines,Frost"]))
    wait(3s)
    expect postings() == "matched R1 1.00, matched R1 2.00"
    expect problems().starts_with("reports/missing.csv: ")

    main_host().edit_disk(disk => disk.denied = [])
    wait(31s)
    expect read_file("label/reports/missing.csv")?.lines().size == 1
  })
}

test "a second watcher refuses to start" with scenarios {
  with_watcher(() => {
    expect run_command(each("watch label", "scan label"))
      == CommandResult { exit_code: 1, stderr: "royalties: another watcher is using the folder\n" }
  })
}

test "no batch comes twice if someone removes the lock to run a scan" with scenarios {
  with_label(() => {
    watcher = start_command("watch label --settle 10s")
    write_file("label/inbox/jan.csv", january())
    wait(1s)
    remove_file("label/ledger/lock")
    expect scan_label() == 0 and postings() == "matched R1 1.00"
    remove_file("label/outbox/00000001.csv")

    expect watcher.wait_for_exit(1m) == 1
    expect scan_label() == 0
    expect postings() == ""
  })
}

test "the reports can be printed beside a running watcher" with scenarios {
  with_watcher(() => {
    expect status_words() == "matched 1.00 parked 2.00 total of 1 statement 3.00"
    expect run_command("missing label").stdout.contains("a recording with the name Pines / Frost")
    expect run_command("missing label -n 0").stdout.ends_with("and 1 more\n")
    expect run_command("parked label").stdout.lines()[1]
      == "Tunewave,jan,5,,Pines,Frost,2.00,a recording with the name Pines / Frost"
    expect run_command("statements label").stdout.lines()[1..]
      == ["Tunewave,jan,1,2,1.00,2.00,3.00"]
  })
}

// Leaves a changed catalog and two copies of a new statement for the next scan.
fn with_work_waiting(scene: fn()) {
  with_label(() => {
    write_file("label/inbox/jan.csv", january())
    expect scan_label() == 0
    write_file("label/catalog/songs.csv", catalog_file(["R2,,Ana Lux,Harbor"]))
    for name in ["feb.csv", "feb-again.csv"] {
      write_file("label/inbox/{name}", statement_file("feb", [",Ana Lux,Harbor,4"]))
    }

    sync_label()
    scene()
  })
}

const all_postings = "matched R1 1.00, reversed R1 -1.00, matched R2 1.00, matched R2 4.00"

// A run that can't read the edited catalog matches February by the last good one, and the edit then
// moves both months. Those are the only two orders that the work can be done in.
const all_postings_if_edit_is_late = "matched R1 1.00, matched R1 4.00, "
  + "reversed R1 -1.00, matched R2 1.00, reversed R1 -4.00, matched R2 4.00"

test "whatever fails during a scan, the next one finishes its work exactly" with scenarios {
  with_work_waiting(() => {
    simulate(() => { _ = scan_label() })
    expect scan_label() == 0
    passed = postings()
    expect passed == all_postings or passed == all_postings_if_edit_is_late

    power_loss()
    expect scan_label() == 0
    expect postings() == passed
  })
}

test "whatever fails under a watcher, the next run finishes its work exactly" with scenarios {
  with_work_waiting(() => {
    simulate(() => {
      watcher = start_command("watch label")
      wait(5s)
      watcher.signal(:kill)
    })

    expect scan_label() == 0
    expect postings() == all_postings or postings() == all_postings_if_edit_is_late
  })
}

test "a command that runs in the middle of a scan sees whole books, and doubles nothing"
    with scenarios {
  with_work_waiting(() => {
    command = each("status label", "scan label")
    operation = each(1..=250)
    (first, second) =
      sim.pause_at_file_operation(operation, 1m, () => scan_label(), _ => run_command(command))
    if operation == 250 { expect second is none }  // So no operation was left out.

    expect first == 0 and postings() == all_postings
    if command == "status label" and second is some(status) {
      expect single_spaced(status.stdout) is "matched 1.00 parked 2.00 total of 1 statement 3.00"
        | "matched 5.00 parked 2.00 total of 2 statements 7.00"
    }
  })
}

test "a scan that runs in the middle of a report doesn't make the ledger seem out of date"
    with scenarios {
  with_work_waiting(() => {
    operation = each(1..=60)
    (status, scanned) = sim.pause_at_file_operation(
      operation,
      1m,
      () => run_command("status label"),
      _ => scan_label(),
    )
    if operation is 1 | 60 { expect (scanned is none) == (operation == 60) }  // None was left out.

    expect status.exit_code == 0
    expect status.stdout.words().last() is some("3.00" | "7.00")
  })
}

test "a restart waits a moment for the old watcher to go" with scenarios {
  with_label(() => {
    first = start_command("watch label")
    wait(1s)
    second = start_command("scan label")
    wait(100ms)
    first.signal(:kill)
    expect second.wait_for_exit(1m) == 0
  })
}

const bus_row = "R1,GBAAA2600001,Ana,Bus"
const bus_line = "GBAAA2600001,Ana,Bus,12.50"

fn with_catalog(rows: [Str], scene: fn()) {
  with_label(() => {
    write_file("label/catalog/songs.csv", catalog_file(rows))
    scene()
  })
}

fn single_spaced(text: Str) -> Text { text.words().list().join(" ") }

fn status_words() -> Text { single_spaced(run_command("status label").stdout) }

test "a statement that has lost its number's leading zeros is the same statement" with scenarios {
  with_catalog([bus_row], () => {
    expect deliver("0042", statement_file("0042", [bus_line])) == 0
    expect deliver("42", statement_file("42", [bus_line])) == 0
    expect deliver("042", statement_file("042", ["GBAAA2600001,Ana,Bus,13.00"])) == 3
    expect problems()
      == "inbox/042.csv: its source and number have already been counted, with other lines. "
        + "To make it a correction, give it the row revision,2 below its statement row\n"
    expect status_words() == "matched 12.50 parked 0.00 total of 1 statement 12.50"
    expect read_file("label/outbox/00000001.csv")?.contains(",Tunewave,0042,") == true
    expect read_file("label/outbox/00000002.csv") is none
  })
}

test "other zeros in a statement's number count" with scenarios {
  with_catalog([bus_row], () => {
    for number in ["42", "420", "2026-01", "2026-1", "0", "000"] {
      expect deliver(number, statement_file(number, [bus_line])) == 0
    }

    expect status_words() == "matched 62.50 parked 0.00 total of 5 statements 62.50"
  })
}

fn install_ledger(files: [(Str, [u8])]) {
  for (name, contents) in files { write_file("label/ledger/{name}", contents) }
}

// The release that took 0042 and 42 for two statements wrote this ledger.
const ledger_with_both_spellings = embed "golden/both_spellings/"

test "books that have counted both spellings of a number keep both" with scenarios {
  with_catalog([bus_row], () => {
    install_ledger(ledger_with_both_spellings)

    both = "matched 25.00 parked 0.00 total of 2 statements 25.00"
    expect status_words() == both
    for number in ["0042", "42", "042"] {
      expect deliver(number, statement_file(number, [bus_line])) == 0
    }

    expect status_words() == both and read_file("label/outbox/00000003.csv") is none
  })
}

test "renaming a refused catalog file keeps its last good rows" with scenarios {
  with_catalog([bus_row], () => {
    expect deliver("1", statement_file("1", [bus_line])) == 0
    write_file("label/catalog/songs.csv", catalog_file([bus_row, "R2,bad,x,y"]))
    expect scan_label() == 3
    rename("label/catalog/songs.csv", "label/catalog/2027.csv")
    for _ in 0..2 {
      expect scan_label() == 3 and postings() == "matched R1 12.50"
      expect status_words() == "matched 12.50 parked 0.00 total of 1 statement 12.50"
      expect problems() == """
        catalog/2027.csv: line 3: "bad" isn't an ISRC
        catalog/songs.csv: it's gone, but its rows stay while another file in its folder is refused

        """
    }

    if each(true, false) {
      write_file("label/catalog/2027.csv", catalog_file([bus_row]))
      expect scan_label() == 0 and read_file("label/outbox/00000002.csv") is none
    } else {
      remove_file("label/catalog/2027.csv")
      expect scan_label() == 0 and postings() == "matched R1 12.50, reversed R1 -12.50"
    }
  })
}

fn duplicate_rows() -> List<Str> { [bus_row, "R2,GBAAA2600001,Ana,Bus"] }

// The second line has only the ISRC, and the third only the name.
fn deliver_with_name_at(amount: Str) -> Int {
  deliver("1", statement_file("1", [
    ",,,500.00",
    "GBAAA2600001,,,30.00",
    ",Ana,Bus,{amount}",
    "GBAAA2600007,The Pines,Frost,40.00",
  ]))
}

test "a duplicate row is one entry, and lines that nothing can clear come last" with scenarios {
  with_catalog(duplicate_rows(), () => {
    expect deliver_with_name_at("30.00") == 0
    expect read_file("label/reports/missing.csv") == """
      rank,amount,lines,lacks,isrc,artist,title
      1,60.00,2,just one recording with ISRC GBAAA2600001 and the name Ana / Bus (fits R1 R2),GBAAA2600001,,
      2,40.00,1,a recording with ISRC GBAAA2600007,GBAAA2600007,The Pines,Frost
      ,500.00,1,an ISRC or a name in the statement,,,

      """
    expect run_command("missing label -n 3").stdout.lines().map(row => row.first_bytes(19)) == [
      "rank  amount  lines",
      "   1   60.00      2",
      "   2   40.00      1",
      "      500.00      1",
    ]
    expect run_command("missing label -n 2").stdout.lines()[3..] == ["and 1 more"]

    write_file("label/catalog/songs.csv", catalog_file([bus_row]))
    expect scan_label() == 0 and postings() == "matched R1 30.00, matched R1 30.00"
  })
}

// The rank, amount and ISRC of each row of missing.csv.
fn ranked() -> List<Text> {
  file = read_file("label/reports/missing.csv") else panic("there has been a scan")
  csv.rows(file, ',')[1..].map(row => "{row[0]}|{row[1]}|{row[4]}")
}

test "a name that's owed nothing stays by itself" with scenarios {
  with_catalog(duplicate_rows(), () => {
    amount = each("-10.00", "0.00")
    expect deliver_with_name_at(amount) == 0
    expect ranked() == ["1|40.00|GBAAA2600007", "2|30.00|GBAAA2600001", "3|{amount}|", "|500.00|"]
  })
}

test "a name that fits other recordings than the ISRC does stays by itself" with scenarios {
  with_catalog(duplicate_rows() + ["R3,,Ana,Bus"], () => {
    expect deliver_with_name_at("30.00") == 0
    expect ranked() == ["1|40.00|GBAAA2600007", "2|30.00|GBAAA2600001", "3|30.00|", "|500.00|"]
  })
}

test "a stray file in the outbox is named, and can be moved away" with scenarios {
  with_catalog([bus_row], () => {
    expect deliver("1", statement_file("1", [bus_line])) == 0
    write_file("label/outbox/20270108.csv", "someone's summary")
    command = each("scan", "watch", "status", "missing", "parked", "statements")
    expect run_command("{command} label") == CommandResult {
      exit_code: 1,
      stderr: "royalties: the ledger hasn't sent outbox/20270108.csv. A file that isn't one of "
        + "this program's batches can be moved away. If it is one, the ledger is out of date\n",
    }

    rename("label/outbox/20270108.csv", "20270108.csv")
    expect scan_label() == 0 and run_command("status label").exit_code == 0
    expect postings() == "matched R1 12.50"
  })
}

test "deleted reports are back by the next regular scan" with scenarios {
  with_watcher(() => {
    write_file("label/inbox/broken.csv", "")
    wait(5s)
    paths = ["label/reports/missing.csv", "label/reports/problems.txt"]
    reports_before = paths.map(path => read_file(path) else panic("both have been saved"))
    for path in paths { remove_file(path) }
    wait(31s)
    expect paths.filter_map(path => read_file(path)) == reports_before
  })
}

const frost_line = "GBAAA2600007,The Pines,Frost,40.00"
const corrected_lines: List<Str> = ["GBAAA2600001,Ana,Bus,13.00", ",Cy,Rain,5.00"]

fn november() -> Text { statement_file("2026-11", [bus_line, frost_line]) }
fn november_revision_2() -> Text { revision_file("2026-11", "2", corrected_lines) }

// Saves the file as inbox/NAME.csv, and returns the exit code of the scan that follows.
fn deliver(name: Str, file: Str) -> Int {
  write_file("label/inbox/{name}.csv", file)
  scan_label()
}

fn set_catalog(rows: [Str]) {
  write_file("label/catalog/songs.csv", catalog_file(rows))
  expect scan_label() == 0
}

fn rows_below(header: Str, file: Str) -> List<Text> {
  expect file.lines()[0] == header
  file.lines()[1..].map(row => copy row)
}

fn batch(number: Int) -> List<Text>? {
  file = try read_file("label/outbox/{number.zero_pad(8)}.csv")
  rows_below("kind,recording,amount,source,statement,line,isrc,artist,title", file)
}

fn listed() -> List<Text> {
  printed = run_command("statements label").stdout
  rows_below("source,statement,revision,lines,matched,parked,total", printed)
}

fn expect_november_is_at_revision_2() {
  expect batch(2) == [
    "reversed,R1,-12.50,Tunewave,2026-11,4,GBAAA2600001,Ana,Bus",
    "matched,R1,13.00,Tunewave,2026-11,5,GBAAA2600001,Ana,Bus",
  ]
  expect status_words() == "matched 13.00 parked 5.00 total of 1 statement 18.00"
  expect read_file("label/reports/missing.csv")?.lines()[1..]
    == ["1,5.00,1,a recording with the name Cy / Rain,,Cy,Rain"]
  expect listed() == ["Tunewave,2026-11,2,2,13.00,5.00,18.00"]
}

test "a correction replaces the original, whose parked line no edit wakes" with scenarios {
  with_catalog([bus_row], () => {
    expect deliver("a", november()) == 0 and deliver("b", november_revision_2()) == 0
    expect_november_is_at_revision_2()
    set_catalog([bus_row, "R7,GBAAA2600007,The Pines,Frost"])
    expect scan_label() == 0 and batch(3) is none
  })
}

test "a lower revision is superseded, and the same one is a repeat" with scenarios {
  with_catalog([bus_row], () => {
    expect deliver("b", november_revision_2()) == 0
    write_file("label/inbox/a.csv", november())
    scanned = run_command("scan label")
    expect scanned.exit_code == 0 and scanned.stderr.contains("inbox/a.csv: superseded")
    expect deliver("c", revision_file("2026-11", "02", corrected_lines.reversed())) == 0
    expect listed() == ["Tunewave,2026-11,2,2,13.00,5.00,18.00"]
    expect batch(1)?.size == 1 and batch(2) is none
  })
}

test "a withdrawal reverses each match from the recording that has it now" with scenarios {
  with_catalog([bus_row], () => {
    expect deliver("a", november()) == 0
    set_catalog(["R9,GBAAA2600001,Ana,Bus", "R7,GBAAA2600007,The Pines,Frost"])
    expect deliver("b", revision_file("2026-11", "2", [])) == 0
    expect batch(3) == [
      "reversed,R9,-12.50,Tunewave,2026-11,4,GBAAA2600001,Ana,Bus",
      "reversed,R7,-40.00,Tunewave,2026-11,5,GBAAA2600007,The Pines,Frost",
    ]

    expect deliver("c", november()) == 0 and batch(4) is none
    expect listed() == ["Tunewave,2026-11,2,0,0.00,0.00,0.00"]
    expect deliver("d", revision_file("2026-11", "3", [bus_line, frost_line])) == 0
    expect status_words() == "matched 52.50 parked 0.00 total of 1 statement 52.50"
  })
}

test "a withdrawal keeps its statement's spelling, and leaves the others alone" with scenarios {
  with_catalog([bus_row], () => {
    expect deliver("a", november()) == 0
    expect deliver("b", november().replace("2026-11", "Nov-26")) == 0
    expect deliver("c", november().replace("Tunewave", "Beatbox")) == 0
    expect deliver("d", revision_file("nov-26", "2", []).replace("Tunewave", "TUNEWAVE")) == 0
    expect batch(4) == ["reversed,R1,-12.50,Tunewave,Nov-26,4,GBAAA2600001,Ana,Bus"]
    expect status_words() == "matched 25.00 parked 80.00 total of 3 statements 105.00"
    expect read_file("label/reports/missing.csv")?.lines()[1..]
      == ["1,80.00,2,a recording with ISRC GBAAA2600007,GBAAA2600007,The Pines,Frost"]
    expect listed()[1] == "Tunewave,Nov-26,2,0,0.00,0.00,0.00"
  })
}

test "a revision replaces both spellings of a number that old books counted" with scenarios {
  with_catalog([bus_row], () => {
    install_ledger(ledger_with_both_spellings)

    expect listed() == ["Tunewave,0042,1,1,12.50,0.00,12.50", "Tunewave,42,1,1,12.50,0.00,12.50"]
    expect deliver("a", revision_file("042", "2", [bus_line])) == 0
    expect batch(3) == [
      "reversed,R1,-12.50,Tunewave,0042,4,GBAAA2600001,Ana,Bus",
      "reversed,R1,-12.50,Tunewave,42,4,GBAAA2600001,Ana,Bus",
      "matched,R1,12.50,Tunewave,0042,5,GBAAA2600001,Ana,Bus",
    ]
    expect deliver("42", statement_file("42", [bus_line])) == 0 and batch(4) is none
    expect listed() == ["Tunewave,0042,2,1,12.50,0.00,12.50"]
    expect status_words() == "matched 12.50 parked 0.00 total of 1 statement 12.50"
  })
}

test "a refused revision leaves the counted one standing" with scenarios {
  with_catalog([bus_row], () => {
    expect deliver("a", november()) == 0
    refused = ["0", "-1", "1.5", "two", "1000000000"].map(
      revision => revision_file("2026-11", revision, corrected_lines)
    )
    for file in refused + [november_revision_2().replace("18.00", "18.01")] {
      expect deliver("b", file) == 3 and batch(2) is none
      expect listed() == ["Tunewave,2026-11,1,2,12.50,40.00,52.50"]
    }

    expect deliver("b", revision_file("2026-11", "2,,", corrected_lines)) == 0
    expect_november_is_at_revision_2()

    with_column = "revision,isrc,artist,title,amount\n2,{bus_line}\ntotal,12.50\n"
    expect deliver("c", "source,Tunewave\nstatement,2026-12\n{with_column}") == 0
    expect listed()[1] == "Tunewave,2026-12,1,1,12.50,0.00,12.50"
  })
}

test "a revision's lines have only just arrived, but its statement keeps its place" with scenarios {
  with_catalog([bus_row], () => {
    expect deliver("A", statement_file("A", [frost_line])) == 0
      and deliver("B", statement_file("B", [",Cy,Rain,40.00"])) == 0
    expect ranked() == ["1|40.00|GBAAA2600007", "2|40.00|"]
    expect deliver("A2", revision_file("A", "2", [frost_line])) == 0
    expect batch(3)?.size == 0
    expect ranked() == ["1|40.00|", "2|40.00|GBAAA2600007"]
    expect listed() == ["Tunewave,A,2,1,0.00,40.00,40.00", "Tunewave,B,1,1,0.00,40.00,40.00"]
    expect csv.rows(run_command("parked label").stdout, ',')[1..].map(row => row[1..6].join(","))
      == ["B,4,,Cy,Rain", "A,5,GBAAA2600007,The Pines,Frost"]
  })
}

test "a line that's parked where a withdrawn match was isn't reversed at a start" with scenarios {
  with_catalog([bus_row], () => {
    expect deliver("1", statement_file("1", [bus_line])) == 0
      and deliver("b", revision_file("1", "2", [])) == 0
    set_catalog([])
    expect deliver("2", statement_file("2", [bus_line])) == 0 and scan_label() == 0
    expect postings() == "matched R1 12.50, reversed R1 -12.50"
  })
}

test "a changed revision is a problem until a higher one is counted" with scenarios {
  with_catalog([bus_row], () => {
    expect deliver("b", november_revision_2()) == 0 and deliver("a", november()) == 0
    watcher = start_command("watch label")
    write_file("label/inbox/c.csv", revision_file("2026-11", "2", ["GBAAA2600001,Ana,Bus,14.00"]))
    wait(3s)
    expect problems().contains(" revision,3 ")
    expect listed() == ["Tunewave,2026-11,2,2,13.00,5.00,18.00"]

    write_file("label/inbox/d.csv", revision_file("2026-11", "7", ["GBAAA2600001,Ana,Bus,14.00"]))
    wait(3s)
    expect status_words() == "matched 14.00 parked 0.00 total of 1 statement 14.00"
    expect problems() == ""
    expect read_file("label/reports/missing.csv")?.lines().size == 1
    watcher.signal(:term)
  })
}

test "one scan clears a changed file that it overtakes, whichever it reads first" with scenarios {
  with_catalog([bus_row], () => {
    expect deliver("a", november()) == 0
    write_file("label/inbox/c.csv", statement_file("2026-11", [bus_line]))
    expect deliver(each("b", "d"), november_revision_2()) == 0
    expect problems() == ""
    expect_november_is_at_revision_2()
  })
}

test "a change to the last possible revision isn't told to use a higher one" with scenarios {
  with_catalog([bus_row], () => {
    expect deliver("a", revision_file("1", "999999999", [bus_line])) == 0
    expect deliver("b", revision_file("1", "999999999", [])) == 3
    expect problems()
      == "inbox/b.csv: its source and number have already been counted, with other lines. "
        + "It can't be corrected, since no revision is higher than 999999999\n"
  })
}

// Leaves two copies of the correction for the next scan.
fn with_correction_waiting(scene: fn()) {
  with_catalog([bus_row], () => {
    expect deliver("a", november()) == 0
    for name in ["b.csv", "c.csv"] { write_file("label/inbox/{name}", november_revision_2()) }
    sync_label()
    scene()
  })
}

test "whatever fails during a replacement, it's passed along once" with scenarios {
  with_correction_waiting(() => {
    simulate(() => { _ = scan_label() })
    expect scan_label() == 0
    power_loss()
    expect scan_label() == 0 and batch(3) is none
    expect_november_is_at_revision_2()
  })
}

test "a list that's printed in the middle of a replacement has one whole version" with scenarios {
  with_correction_waiting(() => {
    operation = each(1..=220)
    (scanned, rows) = sim.pause_at_file_operation(operation, 1m, () => scan_label(), _ => listed())
    if operation is 1 | 220 { expect (rows is none) == (operation == 220) }  // None was left out.

    expect scanned == 0
    if rows is some(printed) {
      expect printed == ["Tunewave,2026-11,1,2,12.50,40.00,52.50"]
        or printed == ["Tunewave,2026-11,2,2,13.00,5.00,18.00"]
    }
  })
}

// A statement that only its file's name can number.
fn unnumbered(lines: [Str]) -> Text { without_statement_row(statement_file("", lines)) }

fn unnumbered_revision(revision: Str, lines: [Str]) -> Text {
  without_statement_row(revision_file("", revision, lines))
}

fn bus_at(amount: Str) -> Text { "GBAAA2600001,Ana,Bus,{amount}" }

// A file with no statement row, whose only line is a sale of Bus.
fn unnumbered_sale(amount: Str, revision: Int? = none) -> Text {
  number = revision else return unnumbered([bus_at(amount)])
  unnumbered_revision("{number}", [bus_at(amount)])
}

fn problems() -> Text {
  read_file("label/reports/problems.txt") else panic("there was a scan")
}

const listed_november = "Tunewave,2026-11,1,2,12.50,40.00,52.50"

fn with_november(scene: fn()) {
  with_catalog([bus_row], () => {
    expect deliver("2026-11", without_statement_row(november())) == 0
    scene()
  })
}

test "a statement with no statement row is numbered by its file's name" with scenarios {
  with_november(() => {
    expect batch(1) == ["matched,R1,12.50,Tunewave,2026-11,3,GBAAA2600001,Ana,Bus"]
    expect run_command("parked label").stdout
      .lines()[1]
      .starts_with("Tunewave,2026-11,4,GBAAA2600007,")
    expect listed() == [listed_november]
    expect scan_label() == 0 and batch(2) is none
  })
}

test "a name keeps its other dots, and two sources may use the same one" with scenarios {
  with_november(() => {
    write_file("label/inbox/Q4 v1.2.CSV", unnumbered_sale("3.00"))
    expect scan_label() == 0
    expect deliver("2026-11", unnumbered_sale("7.00").replace("Tunewave", "Beatbox")) == 0
    expect listed() == [
      listed_november,
      "Tunewave,Q4 v1.2,1,1,3.00,0.00,3.00",
      "Beatbox,2026-11,1,1,7.00,0.00,7.00",
    ]
  })
}

test "a statement row outranks the file's name" with scenarios {
  with_catalog([bus_row], () => {
    expect deliver("2026-11", statement_file("A7", [bus_line])) == 0
    expect listed() == ["Tunewave,A7,1,1,12.50,0.00,12.50"]
  })
}

test "a statement that's numbered by its name can be corrected and withdrawn" with scenarios {
  with_november(() => {
    expect deliver("2026-11", unnumbered_sale("13.00")) == 3
    expect problems()
      == "inbox/2026-11.csv: its source and number have already been counted, with other lines. "
        + "To make it a correction, give it the row revision,2 below its source row. If it's "
        + "another statement, add a statement row below its source row\n"
    expect deliver("2026-11", unnumbered_sale("13.00", revision: 2)) == 0
    expect batch(2) == [
      "reversed,R1,-12.50,Tunewave,2026-11,3,GBAAA2600001,Ana,Bus",
      "matched,R1,13.00,Tunewave,2026-11,4,GBAAA2600001,Ana,Bus",
    ]

    expect deliver("fix", revision_file("2026-11", "3", [])) == 0
    expect listed() == ["Tunewave,2026-11,3,0,0.00,0.00,0.00"]
  })
}

test "a number from a name is compared with those from statement rows" with scenarios {
  with_catalog([bus_row], () => {
    expect deliver("a", statement_file("42", [bus_line])) == 0
    expect deliver("0042", unnumbered_sale("9.00")) == 3
    expect problems().starts_with("inbox/0042.csv: its source and number have already been counted")
    expect status_words() == "matched 12.50 parked 0.00 total of 1 statement 12.50"
  })
}

test "a file with no statement row has to be whole, and have a name" with scenarios {
  with_catalog([bus_row], () => {
    whole = without_statement_row(november())
    (name, file) = each(
      ("2026-11", whole.replace("source,Tunewave\n", "")),
      ("2026-11", whole.replace("total,52.50\n", "")),
      ("2026-11", whole.replace("52.50", "52.51")),
      ("2026-11", whole.replace("isrc,", "statement,\nisrc,")),
      (" ", unnumbered_sale("1.00")),
    )
    expect deliver(name, file) == 3 and listed() == [] and batch(1) is none
    expect problems().contains("add a statement row") == (name == " ")
  })
}

test "a column named statement is ignored, and a file may have just three rows" with scenarios {
  with_catalog([bus_row], () => {
    with_column = "statement,isrc,artist,title,amount\n99,{bus_at("2.00")}\ntotal,2.00\n"
    expect deliver("2026-12", "source,Tunewave\n{with_column}") == 0
    expect deliver("2027-01", unnumbered([])) == 0
    expect listed()
      == ["Tunewave,2026-12,1,1,2.00,0.00,2.00", "Tunewave,2027-01,1,0,0.00,0.00,0.00"]
  })
}

test "a file that's numbered by its name isn't counted again under another" with scenarios {
  with_november(() => {
    if each(true, false) { remove_file("label/inbox/2026-11.csv") }
    resaved = unnumbered([frost_line, bus_at("12.5")]).replace("Tunewave", "TUNEWAVE")
    expect deliver("2026-11 (1)", each(without_statement_row(november()), resaved)) == 3
    expect problems()
      == "inbox/2026-11 (1).csv: it has the same lines as statement 2026-11, and may be that file "
        + "renamed. If it is, remove it. If it's another statement, add a statement row below its "
        + "source row\n"
    expect listed() == [listed_november] and batch(2) is none

    rename("label/inbox/2026-11 (1).csv", "label/inbox/2026-11 .CSV")
    expect scan_label() == 0 and batch(2) is none
  })
}

test "a statement whose row was typed in isn't counted again without it" with scenarios {
  with_catalog([bus_row], () => {
    expect deliver("2026-11", november()) == 0
    expect deliver("2026-11", without_statement_row(november())) == 0
    expect deliver("2026-11 (1)", without_statement_row(november())) == 3
      and listed() == [listed_november]
  })
}

test "a rename doesn't bring back a replaced revision" with scenarios {
  with_november(() => {
    expect deliver("fix", revision_file("2026-11", "2", each(copy corrected_lines, []))) == 0
    rename("label/inbox/2026-11.csv", "label/inbox/old.csv")
    expect scan_label() == 3 and batch(3) is none and listed().size == 1
  })
}

test "a correction that's given another statement's name doesn't replace it" with scenarios {
  with_november(() => {
    expect deliver("2026-12", unnumbered([])) == 0
    expect deliver("2026-12", unnumbered_revision("2", corrected_lines)) == 0
    rename("label/inbox/2026-12.csv", "label/inbox/2026-11.csv")
    expect scan_label() == 3 and batch(4) is none and listed()[0] == listed_november
  })
}

test "what can't be a renamed file is counted, though its lines are the same" with scenarios {
  with_november(() => {
    (name, file) = each(
      ("2026-12", statement_file("2026-12", [bus_line, frost_line])),
      ("2026-12", without_statement_row(november()).replace("Tunewave", "Beatbox")),
      ("2026-11", unnumbered_revision("2", [bus_line, frost_line])),
    )
    expect deliver(name, file) == 0 and batch(2) is not none
  })
}

test "any number of months may be empty, or be withdrawn, with no statement row" with scenarios {
  with_november(() => {
    for name in ["2026-12", "2027-01"] { expect deliver(name, unnumbered([])) == 0 }
    for name in ["2026-11", "2026-12"] { expect deliver(name, unnumbered_revision("2", [])) == 0 }

    expect listed() == [
      "Tunewave,2026-11,2,0,0.00,0.00,0.00",
      "Tunewave,2026-12,2,0,0.00,0.00,0.00",
      "Tunewave,2027-01,1,0,0.00,0.00,0.00",
    ]
  })
}

test "a file that was refused as changed is counted once it has its right name" with scenarios {
  with_november(() => {
    expect deliver("2026-11", unnumbered_sale("13.00")) == 3
    rename("label/inbox/2026-11.csv", "label/inbox/2026-12.csv")
    expect scan_label() == 0
      and listed() == [listed_november, "Tunewave,2026-12,1,1,13.00,0.00,13.00"]
  })
}

test "a month that's just like another is a problem until it comes with its row" with scenarios {
  with_november(() => {
    watcher = start_command("watch label")
    write_file("label/inbox/2026-12.csv", without_statement_row(november()))
    wait(3s)
    expect problems().contains("the same lines as statement 2026-11")

    write_file("label/inbox/typed.csv", statement_file("2026-12", [bus_line, frost_line]))
    wait(3s)
    expect problems() == ""
      and listed() == [listed_november, "Tunewave,2026-12,1,2,12.50,40.00,52.50"]
    watcher.signal(:term)
  })
}

// November comes after its correction, so the next scan refuses it, and remembers it.
fn with_november_too_late(scene: fn()) {
  with_catalog([bus_row], () => {
    expect deliver("fix", november_revision_2()) == 0
    write_file("label/inbox/2026-11.csv", without_statement_row(november()))
    sync_label()
    scene()
  })
}

test "whatever fails, a file that was superseded isn't counted by renaming it" with scenarios {
  with_november_too_late(() => {
    simulate(() => { _ = scan_label() })
    expect scan_label() == 3
    power_loss()
    rename("label/inbox/2026-11.csv", "label/inbox/old.csv")
    expect scan_label() == 3 and problems().contains("the same lines as statement 2026-11,")
    expect listed() == ["Tunewave,2026-11,2,2,13.00,5.00,18.00"] and batch(2) is none
  })
}

test "a damaged record of superseded files isn't taken for an empty one" with scenarios {
  with_november_too_late(() => {
    expect scan_label() == 3
    write_file("label/ledger/superseded", "")
    expect run_command("scan label") == CommandResult {
      exit_code: 1,
      stderr: "royalties: \"label/ledger/superseded\" is damaged or missing, so restore the ledger "
        + "from a backup\n",
    }
  })
}

const listed_corrected_sale = "Tunewave,2026-11,2,1,13.00,0.00,13.00"

test "a correction under another name is refused, until it has its statement's" with scenarios {
  with_catalog([bus_row], () => {
    expect deliver("2026-11", unnumbered_sale("12.50")) == 0
    expect deliver("2026-11 (1)", unnumbered_sale("13.00", revision: 2)) == 3 and batch(2) is none
    expect problems()
      == "inbox/2026-11 (1).csv: it's a revision above 1, but its name isn't the number of a "
        + "counted statement. Add a statement row below its source row, with the number of the "
        + "statement that it corrects, or its own if there's none\n"

    rename("label/inbox/2026-11 (1).csv", "label/inbox/2026-11.csv")
    expect scan_label() == 0 and listed() == [listed_corrected_sale]
  })
}

test "a correction that comes first is counted by the scan that counts its statement"
    with scenarios {
  with_catalog([bus_row], () => {
    expect deliver("2026-11", unnumbered_sale("13.00", revision: 2)) == 3 and listed() == []
    expect deliver(each("0", "z"), statement_file("2026-11", [bus_line])) == 0
    expect listed() == [listed_corrected_sale]
  })
}

test "a withdrawal needs a counted statement of its own source too, or a statement row"
    with scenarios {
  with_november(() => {
    (name, source) = each(("2026-12", "Tunewave"), ("2026-11", "Beatbox"))
    expect deliver(name, unnumbered_revision("2", []).replace("Tunewave", source)) == 3
    expect listed() == [listed_november]
    expect deliver(name, revision_file(name, "2", []).replace("Tunewave", source)) == 0
    expect listed() == [listed_november, "{source},{name},2,0,0.00,0.00,0.00"]
  })
}

test "a new month with a corrected one's name is refused, until it has a statement row"
    with scenarios {
  with_catalog([bus_row], () => {
    for file in [
      unnumbered_sale("12.50"),
      unnumbered_sale("13.00", revision: 2),
      unnumbered_sale("12.50"),
    ] {
      expect deliver("November", file) == 0
    }

    expect deliver("November", unnumbered_sale("80.00")) == 3
    expect problems()
      == "inbox/November.csv: its source and number have been counted at a higher revision, and "
        + "never with these lines. If it's an old version, remove it. If it's another statement, "
        + "add a statement row below its source row\n"

    rename("label/inbox/November.csv", "label/inbox/November 2027.csv")
    expect scan_label() == 3 and batch(3) is none
    expect deliver("November 2027", statement_file("2027-11", [bus_at("80.00")])) == 0
    expect status_words() == "matched 93.00 parked 0.00 total of 2 statements 93.00"
  })
}

test "a changed file with no statement row is told that it may need one" with scenarios {
  with_catalog([bus_row], () => {
    expect deliver("report", unnumbered_sale("12.50")) == 0
    expect deliver("report", unnumbered_sale("80.00")) == 3
    expect problems().contains("revision,2") and problems().contains("add a statement row")
  })
}

test "a lower revision needs no attention if it has a row, no lines, or any revision's lines"
    with scenarios {
  with_november(() => {
    expect deliver("2026-11", unnumbered_sale("13.00", revision: 2)) == 0
    lower =
      each(statement_file("2026-11", [bus_at("80.00")]), unnumbered(each([], [bus_at("13.00")])))
    expect deliver("2026-11", lower) == 0 and listed() == [listed_corrected_sale]
  })
}

fn refused_names() -> List<Text> { problems().lines().map(problem => copy problem.cut(':').0) }

test "a file that comes with its copy keeps its number, and so can be corrected" with scenarios {
  with_catalog([bus_row], () => {
    write_file("label/inbox/2026-11 (1).csv", unnumbered_sale("12.50"))
    expect deliver("2026-11", unnumbered_sale("12.50")) == 3
    expect refused_names() == ["inbox/2026-11 (1).csv"]
    expect listed() == ["Tunewave,2026-11,1,1,12.50,0.00,12.50"]

    write_file("label/inbox/2026-11 (1).csv", unnumbered_sale("13.00", revision: 2))
    expect deliver("2026-11", unnumbered_sale("13.00", revision: 2)) == 3
    expect_corrected_beside_copy()
  })
}

fn expect_corrected_beside_copy() {
  expect refused_names() == ["inbox/2026-11 (1).csv"] and batch(3) is none
  expect batch(2) == [
    "reversed,R1,-12.50,Tunewave,2026-11,3,GBAAA2600001,Ana,Bus",
    "matched,R1,13.00,Tunewave,2026-11,4,GBAAA2600001,Ana,Bus",
  ]
}

// One mv is a rename for each file, and the first wakes the watcher.
test "a watcher that sees the copy a moment early still prefers the file" with scenarios {
  with_catalog([bus_row], () => {
    watcher = start_command("watch label")
    wait(3s)
    gap = each(0ms, 1ms, 500ms)
    for file in [unnumbered_sale("12.50"), unnumbered_sale("13.00", revision: 2)] {
      write_file("label/inbox/2026-11 (1).csv", file)
      wait(gap)
      write_file("label/inbox/2026-11.csv", file)
      wait(3s)
    }

    expect_corrected_beside_copy()
    watcher.signal(:term)
  })
}

// Leaves A7.csv refused as changed, and b.csv as its copy.
fn with_refused_pair(scene: fn()) {
  with_catalog([bus_row], () => {
    write_file("label/inbox/a.csv", unnumbered_sale("12.50"))
    expect deliver("zz", statement_file("A7", [bus_line])) == 3
    expect refused_names() == ["inbox/a.csv"]
    expect listed() == ["Tunewave,A7,1,1,12.50,0.00,12.50"]

    write_file("label/inbox/A7.csv", unnumbered_sale("9.00"))
    expect deliver("b", unnumbered_sale("9.00")) == 3
    scene()
  })
}

test "a copy isn't counted though the file that's preferred is refused" with scenarios {
  with_refused_pair(() => {
    [changed, _, copied] = problems().lines() else panic("three files are refused")
    expect changed.starts_with("inbox/A7.csv: ") and changed.contains("revision,2")
    expect changed.contains("add a statement row")
    expect copied.starts_with("inbox/b.csv: it has the same lines as statement A7,")
    expect status_words() == "matched 12.50 parked 0.00 total of 1 statement 12.50"
  })
}

test "a copy isn't counted once its original has been made a correction" with scenarios {
  with_refused_pair(() => {
    rename("label/inbox/b.csv", "label/inbox/0 (1).csv")
    corrected =
      each(unnumbered_sale("9.00", revision: 2), revision_file("Q", "2", [bus_at("9.00")]))
    expect deliver("A7", corrected) == 3
    remove_file("label/inbox/A7.csv")
    expect scan_label() == 3 and refused_names() == ["inbox/0 (1).csv", "inbox/a.csv"]
    expect batch(2) is not none and batch(3) is none
  })
}

test "a copy of a superseded file isn't counted once that file has gone" with scenarios {
  with_catalog([bus_row], () => {
    expect deliver("fix", november_revision_2()) == 0
    write_file("label/inbox/a.csv", without_statement_row(november()))
    write_file("label/inbox/old.csv", november())
    sync_label()
    expect scan_label() == 3 and refused_names() == ["inbox/a.csv"]
    power_loss()
    remove_file("label/inbox/old.csv")
    expect scan_label() == 3 and batch(2) is none

    write_file("label/ledger/copies", "")
    expect scan_label() == 1 and batch(2) is none
  })
}

test "a copy is counted once a refused original has gone, and not while it's away for a moment"
    with scenarios {
  with_refused_pair(() => {
    watcher = start_command("watch label")
    wait(3s)
    rename("label/inbox/A7.csv", "label/A7.csv")
    wait(1s)
    rename("label/A7.csv", "label/inbox/A7.csv")
    wait(5s)
    expect batch(2) is none

    remove_file("label/inbox/A7.csv")
    wait(3s)
    expect listed()[1..] == ["Tunewave,b,1,1,9.00,0.00,9.00"] and refused_names() == ["inbox/a.csv"]
    watcher.signal(:term)
  })
}

test "files that aren't copies are counted in the order of their names, beside a busy one"
    with scenarios {
  with_catalog([bus_row], () => {
    watcher = start_command("watch label")
    wait(3s)
    for name, file in Map.of_pairs([
      ("a", unnumbered_sale("1")),
      ("b", statement_file("b", [bus_at("2")])),
      ("cc", unnumbered_sale("3")),
      ("é", unnumbered_sale("3")),
    ]) {
      write_file("label/inbox/{name}.csv", file)
    }

    for second in 4..8 {
      write_file("label/inbox/busy.csv", unnumbered_sale("{second}"))
      wait(1s)
    }

    expect listed().map(row => copy row.split(',').list()[1]) == ["a", "b", "é"]
    watcher.signal(:term)
  })
}

const yildiz_row = "R2,,Yıldız,Işık"

test "Turkish in capitals is the same name, and the same number" with scenarios {
  with_catalog([bus_row, yildiz_row], () => {
    lines: List<Str> = [",YILDIZ,IŞIK,4.00", "GBAAA2600001,YILDIZ,IŞIK,2.00"]
    expect deliver("a", statement_file("Ekim", lines)) == 0
    expect deliver("b", statement_file("EKİM", lines)) == 0
    expect postings() == "matched R2 4.00" and listed() == ["Tunewave,Ekim,1,2,4.00,2.00,6.00"]
  })
}

// The release that told I, İ and ı apart wrote these ledgers.
const ledger_with_kasim_twice = embed "golden/kasim_twice/"
const ledger_with_kasim_revised = embed "golden/kasim_revised/"
const ledger_with_yildiz = embed "golden/yildiz/"

test "books that have counted Kasım and KASIM keep both, until a revision replaces both"
    with scenarios {
  with_catalog([bus_row], () => {
    install_ledger(ledger_with_kasim_twice)
    expect status_words() == "matched 25.00 parked 0.00 total of 2 statements 25.00"
    expect scan_label() == 0 and batch(3) is none
    expect deliver("a", revision_file("kasim 2026", "2", [bus_at("13.00")])) == 0
    expect listed() == ["Tunewave,Kasım 2026,2,1,13.00,0.00,13.00"]
  })
}

test "books that have counted such spellings at different revisions keep each as it was paid"
    with scenarios {
  with_catalog([bus_row], () => {
    install_ledger(ledger_with_kasim_revised)

    expect deliver("Kasım", unnumbered_sale("4", revision: 2)) == 0
    expect deliver("a", revision_file("Kasım", "3", [bus_at("16")])) == 3
    expect problems().contains("revision,4") and batch(5) is none
    expect listed() == [
      "Tunewave,Kasım,2,1,4.00,0.00,4.00",
      "Tunewave,KASIM,3,1,2.00,0.00,2.00",
      "Tunewave,KASİM,1,1,8.00,0.00,8.00",
    ]

    expect deliver("a", revision_file("KASIM", "4", [bus_at("16")])) == 0
    expect batch(5)?.map(row => copy row.split(',').list()[2])
      == ["-2.00", "-4.00", "-8.00", "16.00"]
    expect scan_label() == 0 and batch(6) is none
    expect listed() == ["Tunewave,Kasım,4,1,16.00,0.00,16.00"]
  })
}

// This ledger also has an alias file with both a title and a TİTLE column, and a superseded file.
test "the next scan puts old books' Turkish matches right, and they forget no superseded file"
    with scenarios {
  with_catalog([bus_row, yildiz_row], () => {
    install_ledger(ledger_with_yildiz)
    expect scan_label() == 0
    expect batch(2) == [
      "matched,R2,4.00,Kıyı,1,5,,YILDIZ,IŞIK",
      "reversed,R1,-2.00,Kıyı,1,6,GBAAA2600001,YILDIZ,IŞIK",
    ]

    renamed = unnumbered_sale("1").replace("Tunewave", each("Kıyı", "KIYI"))
    expect deliver("renamed", renamed) == 3 and batch(3) is none
  })
}

test "a deleted alias is reversed, though its file is now what a refused one was" with scenarios {
  with_catalog([bus_row], () => {
    write_file("label/aliases/a.csv", catalog_file([]))
    write_file("label/aliases/b.csv", catalog_file(["R1,,Cy,Rain"]))
    expect deliver("1", unnumbered([",Cy,Rain,5.00"])) == 0
    write_file("label/aliases/a.csv", catalog_file(["R1,x"]))
    expect scan_label() == 3
    write_file("label/aliases/b.csv", catalog_file([]))
    expect scan_label() == 3 and batch(2) == ["reversed,R1,-5.00,Tunewave,1,3,,Cy,Rain"]
  })
}
