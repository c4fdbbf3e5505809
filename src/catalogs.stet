// The label's recordings and their aliases, indexed by clue.
import ./sheets
import ./spellings { Clue, Clues, Columns }

// A row of a catalog file or an alias file. `recording` is the label's own id.
pub data Entry { recording: Text, clues: Clues, is_alias: Bool }

// A recording that a clue points to. It isn't listed if only aliases mention it.
pub data Fit { recording: Text, is_listed: Bool }

pub type Catalog { index: Map<Clue, List<Fit>> }

pub fn parse(file: [u8], is_alias: Bool) -> List<Entry> {
  rows = sheets.rows(file)
  header = rows.first() else fail sheets.Invalid { reason: "it has no header" }
  recording_column = header.column("recording")
  columns = Columns.find(header)

  rows[1..].map(row => {
    row.check_width(header)
    recording = row.cells[recording_column]
    if recording.is_empty() { fail row.invalid("the recording is missing") }

    spelling = columns.read(row)
    clues = spelling.clues()
    if clues.isrc is none and not spelling.isrc.is_empty() {
      fail row.invalid("\"{spelling.isrc}\" isn't an ISRC")
    }

    if clues.isrc is none and clues.name is none { fail row.invalid("it has no ISRC and no name") }
    Entry { recording, clues, is_alias }
  })
}

spec fn Catalog.points_to(self, clue: Clue?, recording: Text) -> Bool {
  clue is none or @fits(clue).any(fit => fit.recording == recording)
}

spec fn Catalog.covers(self, entry: Entry) -> Bool {
  @points_to(entry.clues.isrc, entry.recording) and @points_to(entry.clues.name, entry.recording)
}

pub fn Catalog.of(take entries: List<Entry>) -> Catalog {
  // No entry is left out, so a second recording for a clue can't go unseen.
  claim every entry in old entries { result.covers(entry) }

  // This puts each clue's fits in one order, so that moving a row changes nothing.
  entries.sort_by(entry => entry.recording[..])

  var listed = Set<Text>()
  for entry in entries {
    if not entry.is_alias { listed.add(entry.recording) }
  }

  var catalog = Catalog { index: Map() }
  for at, entry in entries {
    invariant every done in entries[..at] { catalog.covers(done) }

    fit = Fit { recording: entry.recording, is_listed: listed.has(entry.recording) }
    if entry.clues.isrc is some(clue) { catalog.add(clue, fit) }
    if entry.clues.name is some(clue) { catalog.add(clue, fit) }
  }

  catalog
}

fn Catalog.add(edit self, clue: Clue, fit: Fit) {
  claim @fits(clue).has(fit)
  claim every other: Clue {
    every kept in (old self).fits(other) { @fits(other).has(kept) }
  }

  edit fits = @index.get_or_insert(clue, [])
  if fits.last() != fit { fits.push(fit) }
}

// Each recording that the clue points to, once.
pub fn Catalog.fits(self, clue: Clue?) -> [Fit] {
  if clue is some(known) and @index.get(known) is some(found) { found } else { [] }
}

// The clues that fit other recordings in `next` than they do here.
pub fn Catalog.changed_clues(self, next: Catalog) -> Set<Clue> {
  claim every clue: Clue { result.has(clue) == (@fits(clue) != next.fits(clue)) }

  var changed = Set<Clue>()
  for clue, _ in @index {
    invariant every found in changed { @fits(found) != next.fits(found) }

    if @fits(clue) != next.fits(clue) { changed.add(clue) }
  }

  for clue, _ in next.index {
    invariant every found in changed { @fits(found) != next.fits(found) }

    if @fits(clue) != next.fits(clue) { changed.add(clue) }
  }

  changed
}
