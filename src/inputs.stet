// A folder that other people fill. Its files are only read, and only once they're complete.
import file_details
import io
import ./layout { Folder }
import ./settling { Sighting, Stamp, Tracker }

const max_file_mib = 256
const max_file_bytes = max_file_mib << 20

pub type InputFolder {
  path: Path,
  folder: Folder,
  tracker: Tracker,
  looked_at: MonotonicTime,
  listing_problem: Text? = none,
  // These aren't tracked, so one that keeps changing can't stop the folder from settling.
  skipped: List<Text> = [],
}

pub fn InputFolder.new(top: Path, folder: Folder, settle_time: Duration) -> InputFolder {
  InputFolder {
    path: folder.path(top),
    folder,
    tracker: Tracker.new(settle_time),
    looked_at: Clock.monotonic(),
  }
}

// Editors, spreadsheets and copying tools give these names to their locks, drafts and backups.
fn is_temporary(name: Str) -> Bool {
  name.starts_with(".") or name.starts_with("~$") or name.ends_with("~")
}

fn InputFolder.stamp(self, name: Str) -> Stamp? {
  file = try file_details.metadata("{@path}/{name}", follow: false)
  Stamp { kind: file.kind, inode: file.inode, size: file.size, changed: file.changed }
}

// Returns the files to read, and notes the ones to skip.
fn InputFolder.list(edit self) -> Map<Text, Stamp> {
  @skipped.clear()

  var listing = Map<Text, Stamp>()
  for name in io.list_names(@path) {
    if is_temporary(name) { continue }
    stamp = @stamp(name) else continue
    if stamp.kind == :file and name.lower_ascii().ends_with(".csv") {
      listing[name] = stamp
    } else {
      @skipped.push(name)
    }
  }

  listing
}

pub fn InputFolder.look(edit self) {
  @listing_problem = none
  listing: Map<Text, Stamp>? = @list() catch e {
    @listing_problem = "{e.reason}"
    none
  }

  @looked_at = Clock.monotonic()
  @tracker.observe(listing, @looked_at)
}

pub fn InputFolder.lacks(self, name: Str) -> Bool { @tracker.lacks(name) }

pub fn InputFolder.has_read(self, name: Str) -> Bool { @tracker.has_read(name) }

pub fn InputFolder.has_accepted(self, name: Str) -> Bool { @tracker.has_accepted(name) }

pub fn InputFolder.sightings(self) -> Map<Text, Sighting> { @tracker.sightings() }

pub fn InputFolder.is_quiet(self) -> Bool { @tracker.is_quiet() }

// Some file is open or unreadable, or has only just come, gone or changed.
pub fn InputFolder.is_busy(self) -> Bool { not @is_quiet() or @tracker.has_unread_files() }

// Why a file that's gone has to keep its rows, if it does. One that can't be used may be the same
// file under a new name.
pub fn InputFolder.hold_on_removals(self) -> Text? {
  if @tracker.has_unread_files() { return "until the other files can be read" }
  if @tracker.has_refused_files() { return "while another file in its folder is refused" }
  none
}

// The files that have settled and have yet to be taken, in the order of their names.
pub fn InputFolder.settled(self) -> List<Text> { @tracker.settled(@looked_at) }

pub fn InputFolder.next_deadline(self) -> MonotonicTime? { @tracker.next_deadline(@looked_at) }

// The contents of a settled file, which counts as accepted unless `refuse` follows. If it can't be
// read, that becomes its problem.
pub fn InputFolder.take_file(edit self, name: Str) -> List<u8>? {
  match @read(name, @tracker.stamp(name)) {
    :whole(contents) => {
      @tracker.finish(name, none)
      return contents
    }
    :refused(reason) => @tracker.finish(name, reason)
    :not_yet(reason) => @tracker.postpone(name, reason, @looked_at)
  }

  none
}

// The files that have yet to be taken as they are now, whether or not they've settled.
pub fn InputFolder.unread(self) -> List<Text> { @tracker.unread() }

// The contents of a file that may not have settled, if it can be read. It's still unread
// afterwards.
pub fn InputFolder.peek(self, name: Str) -> List<u8>? {
  if @read(name, @tracker.stamp(name)) is :whole(contents) { contents } else { none }
}

pub fn InputFolder.refuse(edit self, name: Str, reason: Str) { @tracker.finish(name, copy reason) }

// `settled` lists this file again, if it's still there and has settled.
pub fn InputFolder.retry(edit self, name: Str) { @tracker.retry(name, @looked_at) }

type Reading = whole(List<u8>) | refused(reason: Text) | not_yet(reason: Text)

// Where Linux can't tell whether a file is open, as for another user's, the settle time decides.
fn InputFolder.read(self, name: Str, stamp: Stamp) -> Reading {
  // No more than 256 MiB is read, even of a file that grows meanwhile, and a larger one isn't
  // opened.
  claim before io.File.read_all(_, max_bytes) { max_bytes <= 268_435_456 }
  claim if succeeds and result is :whole(contents) { contents.size <= 268_435_456 }
  claim if stamp.size > 268_435_456 { file_details.open_regular_file never called }

  if stamp.size > max_file_bytes {
    return :refused(
      "it's over the limit of {max_file_mib} MiB ({max_file_bytes.with_commas()} bytes)"
    )
  }

  path: Path = "{@path}/{name}"
  {
    if io.is_open_for_writing(path) == true { return :not_yet("it's still open for writing") }
    contents = file_details.open_regular_file(path).read_all(max_file_bytes)
    if @stamp(name) == stamp { :whole(contents) } else { :not_yet("it's still changing") }
  } catch e {
    :not_yet("{e.reason}")
  }
}

// `in_use` names the files whose rows are in the catalog.
pub fn InputFolder.problems(self, in_use: [Text] = []) -> List<Text> {
  if @listing_problem is some(problem) { return ["{@folder.name}: {problem}"] }

  var found = @tracker.problems()
  for name in @skipped {
    found.push((name, "it's skipped, since only plain .csv files are read"))
  }

  if @is_quiet() and @hold_on_removals() is some(hold) {
    for name in in_use.filter(name => @lacks(name)) {
      found.push((name, "it's gone, but its rows stay {hold}"))
    }
  }

  found.sorted().map(((name, problem)) => "{@folder.name}/{name}: {problem}")
}
