// royalties COMMAND FOLDER
import cli
import io
import tasks
import ./intake { Intake }
import ./ledgers
import ./watcher

// Matches sales statements to a song catalog, and parks the lines that don't match yet.
type Command =
  | init(folder: cli.File)           // make the folders and an empty ledger
  | watch(folder: cli.File, Timing)  // take in files as they arrive and change
  | scan(folder: cli.File, Timing)   // take in what's there now, and exit

Command is cli.Cli

data Timing {
  settle: SettleTime = 2s,  // how long a file has to stay the same before it's read
}

Timing is cli.Cli { settle as "--settle DURATION" }

// Two writes within a tick of the disk's clock can leave a file with the same stamp.
type SettleTime = Duration where it >= 50ms, "has to be at least 50ms"

const failed: u8 = 1
const needs_attention: u8 = 3

fn scan(top: Path, timing: Timing) -> u8 {
  var intake = Intake.open(top, timing.settle)
  intake.scan()
  _ = tasks.sleep(timing.settle)
  intake.scan()
  if intake.problems.is_empty() and intake.next_deadline() is none { 0 } else { needs_attention }
}

fn run(command: Command) -> u8 {
  match command {
    :init(folder) => {
      ledgers.create(folder.path())
      0
    }
    :watch(folder, timing) => {
      watcher.run(folder.path(), timing.settle)
      0
    }
    :scan(folder, timing) => scan(folder.path(), timing)
  }
}

fn main() -> u8 {
  command = cli.read<Command>("royalties") catch e { return cli.report(e) }
  run(command) catch e { io.report(failed, "royalties: {e}") }
}
