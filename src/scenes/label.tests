// What the scenes share. Each runs the real main on a simulated machine, in the folder "label".
import csv
import io
import server/scenarios {
  CommandResult, main_host, read_file, run_command, start_command, wait, write_file,
}
import ../samples { catalog_file, without_statement_row }
import ../main { with_program }
import ./files { bus_row, january, november }

// A new label, whose catalog has R1 as Harbor.
pub fn with_label(scene: fn()) {
  with_program(() => {
    expect run_command("init label") == CommandResult {}
    write_file("label/catalog/songs.csv", catalog_file(["R1,,Ana Lux,Harbor"]))
    scene()
  })
}

pub fn with_catalog(rows: [Str], scene: fn()) {
  with_label(() => {
    write_file("label/catalog/songs.csv", catalog_file(rows))
    scene()
  })
}

// November has been counted as 2026-11.csv, with no statement row.
pub fn with_november(scene: fn()) {
  with_catalog([bus_row], () => {
    expect deliver("2026-11", without_statement_row(november())) == 0
    scene()
  })
}

// A watcher is running, and has counted January.
pub fn with_watcher(scene: fn()) {
  with_label(() => {
    watcher = start_command("watch label")
    write_file("label/inbox/jan.csv", january())
    wait(3s)
    expect postings() == "matched R1 1.00"
    scene()
    expect watcher.exit_code() is none
    watcher.signal(:term)
  })
}

pub fn scan_label() -> Int { run_command("scan label").exit_code }

// Saves the file as inbox/NAME.csv, and returns the exit code of the scan that follows.
pub fn deliver(name: Str, file: Str) -> Int {
  write_file("label/inbox/{name}.csv", file)
  scan_label()
}

pub fn set_catalog(rows: [Str]) {
  write_file("label/catalog/songs.csv", catalog_file(rows))
  expect scan_label() == 0
}

pub fn rename(from: Path, to: Path) {
  main_host().run_function(() => io.rename(from, to) catch e { panic("{e}") })
}

pub fn make_folder(path: Path) {
  main_host().run_function(() => io.make_folders(path) catch e { panic("{e}") })
}

// What the test has written so far will survive a power cut.
pub fn sync_label() {
  main_host().run_function(() => io.sync_tree("label") catch e { panic("{e}") })
}

// The kind, recording and amount of each posting in the outbox, in order.
pub fn postings() -> Text {
  var found = List<Text>(), number = 1
  while read_file("label/outbox/{number.zero_pad(8)}.csv") is some(batch) {
    for row in batch.lines()[1..] { found.push(row.split(',').list()[..3].join(" ")) }
    number += 1
  }

  found.join(", ")
}

pub fn batch(number: Int) -> List<Text>? {
  file = try read_file("label/outbox/{number.zero_pad(8)}.csv")
  rows_below("kind,recording,amount,source,statement,line,isrc,artist,title", file)
}

// The rows that `statements` prints.
pub fn listed() -> List<Text> {
  printed = run_command("statements label").stdout
  rows_below("source,statement,revision,lines,matched,parked,total", printed)
}

fn rows_below(header: Str, file: Str) -> List<Text> {
  expect file.lines()[0] == header
  file.lines()[1..].map(row => copy row)
}

// The rank, amount and ISRC of each row of missing.csv.
pub fn ranked() -> List<Text> {
  file = read_file("label/reports/missing.csv") else panic("there has been a scan")
  csv.rows(file, ',')[1..].map(row => "{row[0]}|{row[1]}|{row[4]}")
}

pub fn status_words() -> Text { single_spaced(run_command("status label").stdout) }

pub fn single_spaced(text: Str) -> Text { text.words().list().join(" ") }

pub fn problems() -> Text {
  read_file("label/reports/problems.txt") else panic("there was a scan")
}

pub fn refused_names() -> List<Text> { problems().lines().map(problem => copy problem.cut(':').0) }

pub fn expect_november_is_at_revision_2() {
  expect batch(2) == [
    "reversed,R1,-12.50,Tunewave,2026-11,4,GBAAA2600001,Ana,Bus",
    "matched,R1,13.00,Tunewave,2026-11,5,GBAAA2600001,Ana,Bus",
  ]
  expect status_words() == "matched 13.00 parked 5.00 total of 1 statement 18.00"
  expect read_file("label/reports/missing.csv")?.lines()[1..]
    == ["1,5.00,1,a recording with the name Cy / Rain,,Cy,Rain"]
  expect listed() == ["Tunewave,2026-11,2,2,13.00,5.00,18.00"]
}
