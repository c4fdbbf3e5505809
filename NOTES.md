# Notes

## Rules that always hold
README.md lists the limits within which these hold.

1. Matched and parked amounts add up to the totals of the statements' current revisions, to the cent.
2. A line that fits two recordings stays parked.
3. No statement is counted twice, however it's renamed or delivered again, with or without leading
   zeros in its number. When a file and its copy come together, and either has no statement row,
   their sales are paid once at most.
4. After a catalog edit, no line stays parked that now fits, and no match stands that no longer holds.
5. Each match and each reversal is passed along exactly once, and a replacement happens whole or not
   at all, even across a kill or a power cut. A ledger that's older than the outbox passes nothing
   along.
6. Nothing is taken from a file that's refused or hasn't settled, or a statement that's cut short or
   doesn't add up to its total. So a refused revision leaves the counted one standing.
7. Renaming a catalog or alias file to an unused, ordinary .csv name in its folder never reverses a
   match, even if the file is refused.
8. The ranked list adds up to the parked total, with each parked line in just one row. Of the entries
   that have a rank, the first is the one with the most money parked on it.
9. Only the highest revision of each statement counts. In whatever order revisions arrive, and however
   often, the totals and each recording's sum over the batches are as if that one alone had come.
   There are three exceptions:
   - A correction that comes before its statement is refused until it has a statement row, or that
     statement is counted.
   - A correction that's a copy of another statement's file is refused until it has a statement row,
     even if its own statement once had those lines.
   - Old books that counted Kasım and KASIM at different revisions keep both, since the higher may be
     a withdrawal that undid a double payment.
10. A file with a statement row is read and counted the same, whatever its name.
11. A statement with no statement row, and lines that were never counted, is never dropped without a
    word in problems.txt.

## Other rules
These are the ones that neither SPEC.md nor README.md gives.

**Reading a statement**
- The `.csv` that's cut from a name may be in any case. If the name then gives no number, or isn't
  UTF-8, a file with no statement row is refused, and problems.txt says to add the row.
- A statement row with no value, or several, refuses the file. A header may begin with a column named
  `statement`, which is ignored.
- A revision is written in digits, where leading zeros don't count. Any other value, or one that's
  out of range, refuses the file.
- A statement with a fraction of a cent is refused, and never rounded.

**Revisions**
- Two files have the same lines if those are spelled just the same, in any order.
- A higher revision replaces the counted one even with the same lines. A lower one is logged as
  superseded.
- A replaced line leaves every report, and no catalog edit wakes it.
- For the counted revision with other lines, problems.txt names the row that would make it a
  correction, and where to put it. At 999999999 it says that there's none. If the file has no
  statement row, it offers that too.
- For a lower revision that's refused, problems.txt says to remove it if it's an old version, and to
  add a statement row if it's another statement.
- A withdrawal with no statement row needs a counted statement of its own source and name, as a
  correction does.
- A whole statement that was refused is looked at again when one is counted under its own number.

**Copies**
- A copy that wouldn't have been counted anyway isn't refused as a copy if its own statement was once
  counted with those lines.
- A name's length is counted in characters. A whole file that has yet to settle can be the preferred
  one.
- A refused copy is looked at again if the preferred file changes or goes, once every file in the
  inbox has settled and been read. It stays refused, even across a restart, if that file's statement
  has a higher revision than the copy, or if its lines have been counted at any revision.
- A file isn't taken for a renamed one if it was only ever refused for another reason, or if its
  revision was changed along with its name.

**Matching**
- An ISRC of one recording beside the name of another counts as fitting two.
- An alias only adds a fit, so it can't settle a line that fits two recordings. The catalog has to be
  changed until one is left.
- In names, sources and statement numbers, it doesn't matter how much space is between the words.
  Accents and punctuation count. Recording ids are compared exactly, and one may have several rows.
- I, i, İ and ı are one letter in ISRCs, labels and the names of columns too. But a column such as
  TİTLE is ignored beside one that's spelled with a plain i, since a ledger may hold such a file.
- An ISRC may have lower case, invisible marks, and hyphens or spaces of any kind. In a statement, a
  cell that isn't shaped like one, such as N/A, counts as no ISRC. In a catalog or alias file it's a
  mistake.

**Catalog and alias files**
- A file that's unreadable keeps its last good version, as a refused one does, even across a restart.
- Removing a file withdraws its rows. A folder that's missing or can't be listed withdraws nothing. A
  removal waits, even across a restart, while another file in its folder is open, unreadable or
  refused, and problems.txt says so.
- A good file that's renamed and not changed is known by its contents, so its old name doesn't wait.
  Any other contents that appear under a name are an edit of the last good version of that name.
- A good file that's edited to be just what a refused one last was isn't taken for that one renamed.
  But rule 7 comes first where the two may have swapped names, and then the old rows stay until the
  other is mended or removed. That's if the edited file was itself refused, or a refused file in the
  folder has also changed since the last scan, or that scan was an earlier release's.
- An open file holds up no other file's edit. So a row that's moved into a file that stays open is
  missing until that's closed.
- The catalog and the aliases are read only when no .csv file in either folder has come, gone or
  changed for the settle time. Statements wait for that too, and problems.txt says so.

**All input folders**
- Names that begin with `.` or `~$`, or end with `~`, are ignored. Anything else that isn't a plain
  .csv file, including a subfolder, is skipped and listed in problems.txt.
- A watcher also scans the folders every 30 seconds.

**Batches and reports**
- A statement with no matches gets a batch that has only its header.
- A replacement reverses each match from the recording that has it now. Its reversals and its matches
  are each in line order.
- In the ranked list, entries with equal amounts go by their earliest lines, and so do the spellings
  in `parked`. A replaced line doesn't count for that, and a revision's lines arrive when it's
  counted.
- An unknown ISRC and an unknown name are one entry if some line has both, and money is owed on each.
- `statements` goes by the order in which the statements were first counted. `status` counts a
  withdrawn statement too.
- `missing`, `parked` and `statements` print a control character or a direction mark in a cell as
  U+FFFD, or leave it out. Batches and missing.csv keep it.
- A report that can't be saved doesn't stop the watcher, and one that's deleted is back by the next
  scan.

**The ledger and the outbox**
- If the ledger or the outbox can't be written, the watcher exits with 1, and the next run carries
  on. So it does if the watched folder, the ledger or ledger/lock is moved, removed or replaced.
- `missing`, `parked`, `statements` and `status` have to be able to read the outbox, if there is one.
- A file in the outbox that has a later batch's name, such as 20270108.csv, is never replaced. It
  stops every command, which names it, until it's moved away. If outbox/.last-batch shows that the
  ledger really is out of date, they say that instead. A running watcher only stops when it comes to
  that batch.
- An outbox/.last-batch that doesn't hold a number stops every command.
- ledger/superseded remembers the lower revisions that had no statement row and were never counted.
  If it's damaged, every command stops. If it's missing, there are taken to be none. ledger/copies
  does the same for refused copies, but only `watch` and `scan` read it.

**Old ledgers**
- A ledger from before revisions opens with each statement at revision 1.
- Where old books have counted two spellings of a source or a number, a delivery is compared with the
  higher revision, or with both if those are equal. A revision that replaces both reverses them in the
  order counted, and leaves one statement, with the first one's spelling and place.
