# Notes

## Open questions
- **Is 256 MiB low enough for a machine with 4 GB?** A statement of just that size took 2.3 GB to
  take in with lines of 48 bytes, and 3.8 GB with lines of 20. One with shorter lines, or beside
  large books, can still use up the memory and stop each start until it's removed. The alternatives
  are a lower limit, or reading a file a row at a time.

## Rules that always hold
1. Matched and parked amounts add up to the statements' totals, to the cent.
2. A line that fits two recordings stays parked.
3. No statement is counted twice, however it's renamed or delivered again, with or without leading
   zeros in its number.
4. After a catalog edit, no line stays parked that now fits, and no match stands that no longer holds.
5. Each match and each reversal is passed along exactly once, even across a kill or a power cut.
   A ledger that's older than the outbox passes nothing along.
6. Nothing is taken from a file that's broken or hasn't settled, or a statement that's cut short.
7. Renaming a catalog or alias file to an unused, ordinary .csv name in its folder never reverses a
   match, even if the file is refused.
8. The ranked list adds up to the parked total, with each parked line in just one row. Of the entries
   that have a rank, the first is the one with the most money parked on it.

## Other rules

**Statements**
- The same lines under another number are another statement, since two months can really be alike.
- A second delivery is a repeat if it has the same lines, spelled just the same, in any order.
- A source can't correct a statement under its old number. The first version stands, and the second
  is refused and reported. A correction needs a number of its own, and may be negative.
- Books that an earlier release wrote may have counted both 0042 and 42. They keep both, and a
  delivery of that number with the lines of either is a repeat.
- Everything is taken to be in one currency. A statement with a fraction of a cent is refused, and
  never rounded.
- Removing a statement from the inbox doesn't take it out of the books.

**Matching**
- A known name doesn't make up for an unknown ISRC, which may be a remix or a live take. An ISRC of
  one recording beside the name of another counts as fitting two.
- An alias only adds a fit, so it can't settle a line that fits two recordings. The catalog has to be
  changed until one is left.
- Names, sources and statement numbers are compared without regard to case, or to how much space is
  between their words. Accents and punctuation count. Recording ids are compared exactly, and one
  may have several rows.
- An ISRC may have lower case, invisible marks, and hyphens or spaces of any kind. In a statement, a
  cell that isn't shaped like one, such as N/A or one with a digit left out, counts as no ISRC, so
  that line goes by its name. In a catalog or alias file it's a mistake.
- A line with neither an ISRC nor a name stays parked for good.

**Input files**
- A statement has settled once it has stopped changing, nobody has it open for writing, and its
  lines add up to the total on its last row.
- A file with any mistake is refused whole. A catalog or alias file that's refused or unreadable
  keeps its last good version, even across a restart, and statements go on being matched by that.
- Removing a catalog or alias file withdraws its rows. A folder that's missing or can't be listed
  withdraws nothing. A removal waits, even across a restart, while another file in its folder is
  open, unreadable or refused, since that may be the same file renamed. problems.txt says so.
- A good file that's renamed and not changed is known by its contents, so its old name doesn't wait.
  Any other contents that appear under a name are an edit of the last good version of that name.
- An open catalog or alias file holds up no other file's edit. So a row that's moved into a file that
  stays open is missing until that's closed.
- A catalog or alias file has no closing row. One that's cut short, closed and still valid CSV is an
  edit, so matches are reversed, and a line that fits two recordings may be matched, until it's whole.
- The catalog and the aliases are read only when no .csv file in either folder has come, gone or
  changed for the settle time. Statements wait for that too, and problems.txt says so.
- Names that begin with `.` or `~$`, or end with `~`, are ignored. Anything else that isn't a plain
  .csv file, including a link or a subfolder, is skipped and listed in problems.txt.
- Linux only tells a file's owner, or root, whether it's open for writing. For other files, and on
  a network disk, the settle time alone decides. The folders are also scanned every 30 seconds.

**The ledger, the batches and the reports**
- Every counted statement gets a batch, even if that has only its header.
- If the only backup is older than the last batch, a person has to take the later batches back, as
  README.md says. If the outbox is restored too, rules 3 and 5 depend on the batches' reader refusing
  a number that it has seen.
- In the ranked list, entries with equal amounts go by their earliest lines. An unknown ISRC and an
  unknown name are one entry if some line has both, and money is owed on each.
- If the ledger or the outbox can't be written, the watcher exits with 1, and the next run carries
  on. So it does if the watched folder, the ledger or ledger/lock is moved, removed or replaced. A
  report that can't be saved doesn't stop it, and one that's deleted is back by the next scan.
- `missing` and `parked` print a control character or a direction mark in a cell as U+FFFD, or leave
  it out. Batches and missing.csv keep it.
- `missing`, `parked` and `status` have to be able to read the outbox, if there is one.
- A file in the outbox that has a later batch's name, such as 20270108.csv, is never replaced. It
  stops every command, which names it, until it's moved away. If outbox/.last-batch shows that the
  ledger really is out of date, they say that instead. A running watcher only stops when it comes to
  that batch.
- An outbox/.last-batch that doesn't hold a number stops every command.
