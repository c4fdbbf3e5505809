// Follows the files of one folder, and says when each has stopped changing.
import system { FileKind, FileTime }

// Differs after any change to a file. It has the inode's change time, which a writer can't put back
// as `cp -p` does the modification time.
pub data Stamp { kind: FileKind, inode: Int, size: Int, changed: FileTime }

// What the next scan needs to know of a file, to tell whether it has been renamed.
pub data Sighting { inode: Int, changed: FileTime, is_accepted: Bool }

// The inode alone won't do, since a file that's saved anew often gets one that was just freed.
pub fn Sighting.is_same_file(self, other: Sighting) -> Bool {
  (@inode, @changed) == (other.inode, other.changed)
}

// `due` is when to read the file. It's none once this version has been dealt with.
data Tracked { stamp: Stamp, due: MonotonicTime?, problem: Text? = none }

pub type Tracker {
  settle_time: Duration,
  files: Map<Text, Tracked> = Map(),
  is_listed: Bool = false,
  // When the whole folder will have settled. Unlike `due`, this counts removals.
  quiet_at: MonotonicTime? = none,
}

pub fn Tracker.new(settle_time: Duration) -> Tracker { Tracker { settle_time } }

// `seen` is none if the folder couldn't be listed.
pub fn Tracker.observe(edit self, take seen: Map<Text, Stamp>?, now: MonotonicTime) {
  settled_at = now + @settle_time
  if @quiet_at is some(time) and time <= now { @quiet_at = none }

  // With no listing to compare with, any file may have only just gone.
  if @is_listed != (seen is not none) { @quiet_at = settled_at }
  @is_listed = seen is not none

  listing = seen else Map()
  known = @files.size
  @files.retain((name, _) => listing.has(name))
  if @files.size < known { @quiet_at = settled_at }

  for name, stamp in listing {
    if @files.get(name)?.stamp == stamp { continue }
    @files[name] = Tracked { stamp, due: settled_at }
    @quiet_at = settled_at
  }
}

// Whether the file is known to be gone. A folder that can't be listed isn't taken for an empty one.
pub fn Tracker.lacks(self, name: Str) -> Bool { @is_listed and not @files.has(name) }

// Whether the file has been read as it is now.
pub fn Tracker.has_read(self, name: Str) -> Bool {
  @files.get(name) is some(file) and file.due is none
}

pub fn Tracker.has_accepted(self, name: Str) -> Bool {
  @has_read(name) and @files[name].problem is none
}

pub fn Tracker.unread(self) -> List<Text> {
  @files.filter((_, file) => file.due is not none).keys()
}

pub fn Tracker.sightings(self) -> Map<Text, Sighting> {
  Map.of_pairs(@files.map((name, file) => {
    Stamp { inode, changed, .. } = file.stamp
    (copy name, Sighting { inode, changed, is_accepted: @has_accepted(name) })
  }))
}

pub fn Tracker.is_quiet(self) -> Bool { @quiet_at is none }

pub fn Tracker.has_unread_files(self) -> Bool { @files.any((_, file) => file.due is not none) }

pub fn Tracker.has_refused_files(self) -> Bool {
  @files.any((_, file) => file.due is none and file.problem is not none)
}

// The files to read now, in the order of their names.
pub fn Tracker.settled(self, now: MonotonicTime) -> List<Text> {
  @files.filter((_, file) => file.due is some(due) and due <= now).keys().sorted()
}

pub fn Tracker.stamp(self, name: Str) -> Stamp { @files[name].stamp }

// The file won't be read again until it changes.
pub fn Tracker.finish(edit self, name: Str, take problem: Text?) {
  edit file = @files[name]
  (file.due, file.problem) = (none, problem)
}

// The file couldn't be read for a reason that may pass without its changing.
pub fn Tracker.postpone(edit self, name: Str, take problem: Text?, now: MonotonicTime) {
  edit file = @files[name]
  (file.due, file.problem) = (now + @settle_time, problem)
}

// Has a file read again though it hasn't changed. One that has changed still has to settle.
pub fn Tracker.retry(edit self, name: Str, now: MonotonicTime) {
  if edit @files.get(name) is some(file) and file.due is none { file.due = now }
}

// The first time after `now` that a file or the folder will have settled.
pub fn Tracker.next_deadline(self, now: MonotonicTime) -> MonotonicTime? {
  var deadlines = @files.filter_map((_, file) => file.due)
  if @quiet_at is some(time) { deadlines.push(time) }
  deadlines.filter(time => time > now).min()
}

// Each file's name, and what's wrong with it.
pub fn Tracker.problems(self) -> List<(Text, Text)> {
  @files.filter_map((name, file) => file.problem.map(problem => (name, problem)))
}
