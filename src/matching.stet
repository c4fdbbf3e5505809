// Decides whether a line is matched or parked.
import ./catalogs { Catalog, Fit }
import ./spellings { Clue, Clues }

pub type Verdict = matched(recording: Text) | parked(Lack)

// The fact that keeps a line from being matched.
pub type Lack =
  | unknown(Clue)                     // no recording has this ISRC or name
  | unlisted(recording: Text)         // an alias points to a recording that isn't in the catalog
  | ambiguous(Clue)                   // several recordings have this ISRC or name
  | conflict(isrc: Clue, name: Clue)  // the ISRC is one recording's, and the name another's
  | unidentified                      // the line has neither an ISRC nor a name

pub fn Verdict.recording(self) -> Text? {
  match self {
    :matched(recording) => recording
    :parked(_) => none
  }
}

pub fn judge(catalog: Catalog, clues: Clues) -> Verdict {
  // A match is always to a listed recording that fits.
  claim if result is :matched(recording) {
    catalog.fits(clues.isrc else clues.name).has(Fit { recording, is_listed: true })
  }

  // Nobody is paid for a line whose ISRC, or whose name if it has none, also fits someone else.
  claim if result is :matched(recording) {
    every fit in catalog.fits(clues.isrc else clues.name) { fit.recording == recording }
  }

  // Nor for a line that bears only other recordings' names.
  claim if result is :matched(recording) and not catalog.fits(clues.name).is_empty() {
    catalog.fits(clues.name).any(fit => fit.recording == recording)
  }

  // A line that fits one listed recording, and whose name doesn't object, isn't parked.
  claim if catalog.fits(clues.isrc else clues.name) is [fit] and fit.is_listed {
    if catalog.fits(clues.name).is_empty() or catalog.fits(clues.name).has(fit) {
      result == :matched(fit.recording)
    }
  }

  decide(clues, catalog.fits(clues.isrc), catalog.fits(clues.name))
}

// The ISRC decides if there is one. The name can then only object, by being someone else's.
fn decide(clues: Clues, by_isrc: [Fit], by_name: [Fit]) -> Verdict {
  clue = (clues.isrc else clues.name) else return :parked(:unidentified)
  fits = if clues.isrc is none { by_name } else { by_isrc }
  if fits.is_empty() { return :parked(:unknown(clue)) }
  if fits.size > 1 { return :parked(:ambiguous(clue)) }

  fit = fits[0]
  if clues.name is some(name) and not by_name.is_empty() and not by_name.has(fit) {
    return :parked(:conflict(clue, name))
  }

  if fit.is_listed { :matched(fit.recording) } else { :parked(:unlisted(fit.recording)) }
}
