// Decides whether a line is matched or parked.
import ./catalogs { Catalog, CatalogRow, Fit, gives, lists }
import ./spellings { Clue, Clues }

pub type Verdict = matched(recording: Text) | parked(Lack)

// The fact that keeps a line from being matched.
pub type Lack =
  | unknown(Clue)                     // no recording has this ISRC or name
  | unlisted(recording: Text)         // an alias points to a recording that isn't in the catalog
  | ambiguous(Clue)                   // several recordings have this ISRC or name
  | conflict(isrc: Clue, name: Clue)  // the ISRC is one recording's, and the name another's
  | unidentified                      // the line has neither an ISRC nor a name

pub fn Verdict.recording(self) -> Text? {
  match self {
    :matched(recording) => recording
    :parked(_) => none
  }
}

spec fn is_lacking(lack: Lack, catalog: Catalog, clues: Clues) -> Bool {
  deciding = clues.isrc else clues.name
  fits = catalog.fits(deciding)
  match lack {
    :unknown(clue) => deciding == clue and fits.is_empty()
    :unlisted(recording) => fits is [fit] and fit.recording == recording and not fit.is_listed
    :ambiguous(clue) => deciding == clue and fits.size > 1
    :conflict(isrc, name) => clues.isrc == isrc
      and clues.name == name
      and fits is [fit]
      and not catalog.fits(name).is_empty()
      and not catalog.fits(name).has(fit)
    :unidentified => deciding is none
  }
}

pub fn judge(catalog: Catalog, clues: Clues) -> Verdict {
  // A match is always to a listed recording that fits.
  claim if result is :matched(recording) {
    catalog.fits(clues.isrc else clues.name).has(Fit { recording, is_listed: true })
  }

  // Nobody is paid for a line whose ISRC, or whose name if it has none, also fits someone else.
  claim if result is :matched(recording) {
    every fit in catalog.fits(clues.isrc else clues.name) { fit.recording == recording }
  }

  // Nor for a line that bears only other recordings' names.
  claim if result is :matched(recording) and not catalog.fits(clues.name).is_empty() {
    catalog.fits(clues.name).any(fit => fit.recording == recording)
  }

  // A line that fits one listed recording, and whose name doesn't object, isn't parked.
  claim if catalog.fits(clues.isrc else clues.name) is [fit] and fit.is_listed {
    if catalog.fits(clues.name).is_empty() or catalog.fits(clues.name).has(fit) {
      result == :matched(fit.recording)
    }
  }

  // What a parked line is said to lack is true of the catalog.
  claim if result is :parked(lack) { is_lacking(lack, catalog, clues) }

  // The ISRC decides if there is one. The name can then only object, by being someone else's.
  clue = (clues.isrc else clues.name) else return :parked(:unidentified)
  fits = catalog.fits(clue)
  if fits.is_empty() { return :parked(:unknown(clue)) }
  if fits.size > 1 { return :parked(:ambiguous(clue)) }

  fit = fits[0]
  if clues.name is some(name)
      and not catalog.fits(name).is_empty()
      and not catalog.has_fit(name, fit) {
    return :parked(:conflict(clue, name))
  }

  if fit.is_listed { :matched(fit.recording) } else { :parked(:unlisted(fit.recording)) }
}

// README.md's rule for a match, in terms of the rows and not of their index.
spec fn is_owner(recording: Text, rows: [CatalogRow], clues: Clues) -> Bool {
  deciding = (clues.isrc else clues.name) else return false
  gives(rows, deciding, recording)
    and lists(rows, recording)
    and every other: Text { other == recording or not gives(rows, deciding, other) }
    and (if clues.name is some(name) {
      gives(rows, name, recording) or every other: Text { not gives(rows, name, other) }
    } else {
      true
    })
}

pub proof fn matches_by_the_rows(rows: List<CatalogRow>, clues: Clues, recording: Text) {
  claim if Catalog.of(rows) returns catalog {
    (judge(catalog, clues) == :matched(recording)) == is_owner(recording, rows, clues)
  }
}
