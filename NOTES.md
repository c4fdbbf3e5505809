# Notes

## Open questions
SPEC.md is a brief, so these were decided here. The owner may want them otherwise.

- **What makes two files the same statement?** The source and the statement number inside them.
  File names never count. The same lines under another number are another statement, since two
  months can really be alike.
- **May a source correct a statement under its old number?** No. The first version stands, and the
  second is refused and reported. A correction needs a number of its own, and may be negative.
- **What does "settled" mean?** That the file has finished arriving: it has stopped changing,
  nobody has it open for writing, and its lines add up to the total on its last row.
- **When does a line fit a recording?** By its ISRC if it has one, and otherwise by artist and
  title. A known name doesn't make up for an unknown ISRC, which may be a remix or a live take.
  An ISRC of one recording beside the name of another counts as fitting two.
- **Can an alias settle a line that fits two recordings?** No. An alias only adds a fit, so the
  catalog has to be changed until one is left.
- **Currencies and fractions of a cent?** Everything is taken to be in one currency. A statement
  with a fraction of a cent is refused, and never rounded.

## Rules that always hold
1. Matched and parked amounts add up to the statements' totals, to the cent.
2. A line that fits two recordings stays parked.
3. No statement is counted twice, however it's renamed or delivered again.
4. After a catalog edit, no line stays parked that now fits, and no match stands that no longer holds.
5. Each match and each reversal is passed along exactly once, even across a kill or a power cut.
6. A half-written or broken file changes nothing.
7. The entry at the top of the ranked list is the one with the most money parked on it.
