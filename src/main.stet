// royalties COMMAND FOLDER
import cli
import io
import tasks
import ./books { Books }
import ./intake { Intake }
import ./ledgers
import ./reports
import ./watcher

// Matches sales statements to a song catalog, and parks the lines that don't match yet.
type Command =
  | init(folder: cli.File)              // make the folders and an empty ledger
  | watch(folder: cli.File, Timing)     // take in files as they arrive and change
  | scan(folder: cli.File, Timing)      // take in what's there now, and exit
  | missing(folder: cli.File, Listing)  // rank the missing entries by the money parked on them
  | parked(folder: cli.File)            // print each parked line and what it lacks, as CSV
  | status(folder: cli.File)            // print the matched and parked totals
  | statements(folder: cli.File)        // print each statement's revision and amounts, as CSV

Command is cli.Cli

data Timing {
  settle: SettleTime = 2s,  // how long a file has to stay the same before it's read
}

Timing is cli.Cli { settle as "--settle DURATION" }

data Listing {
  top: Size = 20,  // how many entries to show
}

Listing is cli.Cli { top as "-n --top N" }

// Two writes within a tick of the disk's clock can leave a file with the same stamp.
type SettleTime = Duration where it >= 50ms, "has to be at least 50ms"

// Books.restore would count 42 beside 0042, so no delivery may reach it.
claim never uses Books.restore except [ledgers.load]

const failed: u8 = 1
const needs_attention: u8 = 3

fn scan(top: Path, timing: Timing) -> u8 {
  var intake = Intake.open(top, timing.settle)
  intake.scan()
  _ = tasks.sleep(timing.settle)
  intake.scan()
  if intake.problems.is_empty() and intake.next_deadline() is none { 0 } else { needs_attention }
}

fn run(command: Command) -> u8 {
  match command {
    :init(folder) => ledgers.create(folder.path())
    :watch(folder, timing) => watcher.run(folder.path(), timing.settle)
    :scan(folder, timing) => return scan(folder.path(), timing)
    :missing(folder, listing) => print(folder, books => reports.missing_table(books, listing.top))
    :parked(folder) => print(folder, reports.parked_csv)
    :status(folder) => print(folder, reports.status)
    :statements(folder) => print(folder, reports.statements_csv)
  }

  0
}

fn print(folder: cli.File, report: fn(Books) -> Text) {
  text = report(ledgers.read_books(folder.path()))
  io.with_stdout(add => add(text))
}

fn main() -> u8 {
  command = cli.read<Command>("royalties") catch e { return cli.report(e) }
  run(command) catch e { io.report(failed, "royalties: {e}") }
}
