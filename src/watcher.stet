// The event loop. An event only wakes it, and the scan finds out what has changed, so events that
// are lost or merged do no harm.
import file_watch
import io
import tasks
import ./intake { Intake }
import ./layout { Folder }

// A network disk doesn't report what other machines change.
const rescan_interval = 30s

// Lets events gather, so that a large copy doesn't cause a scan for each of its writes.
const pause = 20ms

// There's no shutdown to do. The ledger is safe against a kill at any moment.
pub fn run(top: Path, settle_time: Duration) {
  var intake = Intake.open(top, settle_time)

  // The watch begins before the first scan, so that no file can arrive unseen between the two.
  own_folders = Folder.all.filter(folder => not folder.holds_inputs).map(folder => "/{folder.name}")
  var watch = file_watch.watch_tree(top, own_folders.map(name => name[..]))
  Log.line("watching {top.display()}")

  while not tasks.is_canceled() {
    intake.scan()
    _ = tasks.sleep(pause)

    var wait = rescan_interval
    if intake.next_deadline() is some(deadline) { wait = min(wait, deadline - Clock.monotonic()) }

    // The lock went with the folder, so whatever has its name now isn't ours to write.
    changes = tasks.limit_waits(max(wait, 1ms), () => watch.next()) else []
    if changes.any(change => change.kind is :watch_ended) { fail io.error(top, :missing) }
  }
}
