// The label's recordings and their aliases, indexed by clue.
import ./sheets
import ./spellings { Clue, Clues, Columns }

// A row of a catalog file or an alias file. `recording` is the label's own id.
pub data CatalogRow { recording: Text, clues: Clues, is_alias: Bool }

// A recording that a clue points to. It isn't listed if only aliases mention it.
pub data Fit { recording: Text, is_listed: Bool }

pub type Catalog { index: Map<Clue, List<Fit>> }
  // No clue has a recording twice, which would park its lines as ambiguous.
  claim every _, fits in @index { is_ascending(fits) }

pub fn parse(file: [u8], is_alias: Bool) -> List<CatalogRow> {
  rows = sheets.rows(file)
  header = rows.first() else fail sheets.Invalid { reason: "it has no header" }
  recording_column = header.column("recording")
  columns = Columns.find(header)

  rows[1..].map(row => {
    row.check_width(header)
    recording = row.cells[recording_column]
    if recording.is_empty() { fail row.invalid("the recording is missing") }

    spelling = columns.read(row)
    clues = spelling.clues()
    if clues.isrc is none and not spelling.isrc.is_empty() {
      fail row.invalid("\"{spelling.isrc}\" isn't an ISRC")
    }

    if clues.isrc is none and clues.name is none { fail row.invalid("it has no ISRC and no name") }
    CatalogRow { recording, clues, is_alias }
  })
}

spec fn Catalog.points_to(self, clue: Clue?, recording: Text) -> Bool {
  clue is none or @fits(clue).any(fit => fit.recording == recording)
}

spec fn Catalog.covers(self, row: CatalogRow) -> Bool {
  @points_to(row.clues.isrc, row.recording) and @points_to(row.clues.name, row.recording)
}

// Some row gives this ISRC or name to the recording.
pub spec fn gives(rows: [CatalogRow], clue: Clue, recording: Text) -> Bool {
  any row in rows {
    row.recording == recording and (row.clues.isrc == clue or row.clues.name == clue)
  }
}

// The recording has a row that isn't an alias.
pub spec fn lists(rows: [CatalogRow], recording: Text) -> Bool {
  any row in rows { row.recording == recording and not row.is_alias }
}

spec fn is_ascending(fits: [Fit]) -> Bool {
  every later in 0..fits.size {
    every at in 0..later { fits[at].recording < fits[later].recording }
  }
}

pub fn Catalog.of(take rows: List<CatalogRow>) -> Catalog {
  // No row is left out, so a second recording for a clue can't go unseen.
  claim every row in old rows { result.covers(row) }

  // No fit is made up, and an alias alone doesn't make a recording listed.
  claim every clue: Clue {
    every fit in result.fits(clue) {
      gives(old rows, clue, fit.recording) and fit.is_listed == lists(old rows, fit.recording)
    }
  }

  // This puts each clue's fits in one order, so that moving a row changes nothing.
  rows.sort_by(row => row.recording[..])

  listed = listed_recordings(rows)
  var catalog = Catalog { index: Map() }
  for at, row in rows {
    invariant every done in rows[..at] { catalog.covers(done) }
    invariant every clue: Clue {
      every fit in catalog.fits(clue) {
        gives(rows[..at], clue, fit.recording) and fit.is_listed == listed.has(fit.recording)
      }
    }

    fit = Fit { recording: row.recording, is_listed: listed.has(row.recording) }
    catalog.add(row.clues.isrc, fit)
    catalog.add(row.clues.name, fit)
  }

  catalog
}

fn listed_recordings(rows: [CatalogRow]) -> Set<Text> {
  claim every recording: Text { result.has(recording) == lists(rows, recording) }

  var listed = Set<Text>()
  for row in rows {
    if not row.is_alias { listed.add(row.recording) }
  }

  listed
}

// The fit can go at the end of any clue's list, or is there already.
spec fn Catalog.has_nothing_after(self, fit: Fit) -> Bool {
  every clue: Clue {
    every other in @fits(clue) { other == fit or other.recording < fit.recording }
  }
}

fn Catalog.add(edit self, clue: Clue?, fit: Fit) {
  proved require @has_nothing_after(fit)
  claim @has_nothing_after(fit)
  claim @points_to(clue, fit.recording)
  claim every other: Clue? {
    every recording: Text {
      if (old self).points_to(other, recording) { @points_to(other, recording) }
    }
  }

  claim every other: Clue {
    every found in @fits(other) {
      (old self).fits(other).has(found) or (clue == other and found == fit)
    }
  }

  edit fits = @index.get_or_insert(clue else return, [])
  if fits.last() != fit { fits.push(fit) }
}

// Each recording that the clue points to, once.
pub fn Catalog.fits(self, clue: Clue?) -> [Fit] {
  claim is_ascending(result)

  if clue is some(known) and @index.get(known) is some(found) { found } else { [] }
}

// A name such as Untitled may have thousands of fits, so this doesn't look at each.
pub fn Catalog.has_fit(self, clue: Clue?, fit: Fit) -> Bool {
  claim result == @fits(clue).has(fit)

  fits = @fits(clue)
  fits.get(fits.partition_point(other => other.recording < fit.recording)) == fit
}

// The clues that fit other recordings in `next` than they do here.
pub fn Catalog.changed_clues(self, next: Catalog) -> Set<Clue> {
  claim every clue: Clue { result.has(clue) == (@fits(clue) != next.fits(clue)) }

  var changed = Set<Clue>()
  for clue, _ in @index {
    if @fits(clue) != next.fits(clue) { changed.add(clue) }
  }

  for clue, _ in next.index {
    invariant every found in changed { @fits(found) != next.fits(found) }

    if @fits(clue) != next.fits(clue) { changed.add(clue) }
  }

  changed
}
