# Notes

## Rules that always hold
1. Matched and parked amounts add up to the totals of the statements' current revisions, to the cent.
2. A line that fits two recordings stays parked.
3. No statement is counted twice, however it's renamed or delivered again, with or without leading
   zeros in its number.
4. After a catalog edit, no line stays parked that now fits, and no match stands that no longer holds.
5. Each match and each reversal is passed along exactly once, even across a kill or a power cut.
   A ledger that's older than the outbox passes nothing along.
6. Nothing is taken from a file that's broken or hasn't settled, or a statement that's cut short or
   doesn't add up to its total, with or without a statement row.
7. Renaming a catalog or alias file to an unused, ordinary .csv name in its folder never reverses a
   match, even if the file is refused.
8. The ranked list adds up to the parked total, with each parked line in just one row. Of the entries
   that have a rank, the first is the one with the most money parked on it.
9. Only the highest revision of each statement counts. In whatever order revisions arrive, and however
   often, the totals and each recording's sum over the batches are as if that one alone had come. But
   a correction that comes before its statement is refused until it has a statement row, or that
   statement is counted. One that's a copy of another statement's file is refused until it has a
   statement row, even if its own statement once had those lines. And old books that counted Kasım and
   KASIM at different revisions keep both, since the higher may be a withdrawal.
10. A replacement happens whole or not at all, and is passed along exactly once, even across a kill or
    a power cut.
11. A refused revision leaves the counted one standing.
12. A file with a statement row is read and counted the same, whatever its name.
13. A statement with no statement row, and lines that were never counted, is never dropped without a
    word in problems.txt.
14. When a file and its copy come together, and either has no statement row, their sales are paid once
    at most.

## Other rules

**Statements**
- With no statement row, the number is the file's name, without the last `.csv` in any case, and
  without white space at either end. If that leaves nothing, or the name isn't UTF-8, the file is
  refused, and problems.txt says to add the row. A file named just `.csv` is hidden, and so ignored.
- A statement row with no value, or several, refuses the file. A header may begin with a column named
  `statement`, which is ignored.
- The same lines under another statement row are another statement, since two months can really be
  alike. The second of two such months needs its row.
- A file with no statement row isn't counted, and replaces nothing, if it may be another file renamed.
  That's when its source, revision and lines are those of a revision that was ever counted, or of a
  lower revision that came too late and had no statement row. It's refused, and problems.txt names
  that statement and says to add the row. It's looked at again when a statement is counted under its
  own number.
- Of files in the inbox with the same source, revision and lines, README.md says which is preferred.
  A name's length is counted in characters. Any other that has no statement row isn't counted, and is
  refused as renamed, unless its own statement was once counted with those lines. A whole file that
  has yet to settle can be the preferred one, but one that's open or unreadable can't.
- Such a copy is looked at again if the preferred file changes or goes, once every file in the inbox
  has settled and been read. It stays refused, even across a restart, if that file's statement has a
  higher revision than the copy, or if its lines have been counted at any revision.
- A file with no lines is never taken for a renamed one, since it has nothing to count twice. Nor is
  one that was only ever refused for another reason, or whose lines or revision were changed along
  with its name.
- A second delivery of a revision is a repeat if it has the same lines, spelled just the same, in
  any order.
- A row `revision,N` right below the statement row, or the source row if there's none, gives the
  revision, in digits from 1 to 999999999, where leading zeros don't count. Any other value refuses
  the file. With no row it's 1.
- A file with no statement row and a revision above 1 is refused, even with no lines, if its name
  isn't the number of a counted statement of its source. It's looked at again once that is counted.
- A new statement with a statement row is counted whatever its revision. A higher revision replaces
  the counted one whole, even with the same lines. A lower one is logged as superseded.
- But a lower revision that has lines and no statement row is refused, unless some revision of that
  statement was counted with those lines. problems.txt says to remove it if it's an old version, and
  to add the row if it's another statement.
- The counted revision with other lines is refused, and problems.txt names the row that would make
  it a correction, and where to put it. At 999999999 it says that there's none. If the file has no
  statement row, it offers that too. The file is looked at again once a higher one is counted.
- A replaced line leaves every report, and no catalog edit wakes it. The source and the number keep
  the spelling that they were first counted under.
- A withdrawn statement, whose highest revision has no lines, still counts as a statement.
- Books that an earlier release wrote may have counted both 0042 and 42. They keep both, and a
  delivery of that number with the lines of either is a repeat. A higher revision replaces both, and
  leaves one statement, with the first one's spelling and place.
- The same goes for books that have counted both Kasım and KASIM, in a number or a source. If their
  revisions differ, a delivery is compared with the higher.
- Everything is taken to be in one currency. A statement with a fraction of a cent is refused, and
  never rounded.
- Removing a statement from the inbox doesn't take it out of the books.

**Matching**
- A known name doesn't make up for an unknown ISRC, which may be a remix or a live take. An ISRC of
  one recording beside the name of another counts as fitting two.
- An alias only adds a fit, so it can't settle a line that fits two recordings. The catalog has to be
  changed until one is left.
- Names, sources and statement numbers are compared without regard to case, or to how much space is
  between their words. Accents and punctuation count. Recording ids are compared exactly, and one
  may have several rows.
- I, i, İ and ı are one letter in ISRCs, labels and the names of columns too. But a column such as
  TİTLE is ignored beside one that's spelled with a plain i, since a ledger may hold such a file.
- An ISRC may have lower case, invisible marks, and hyphens or spaces of any kind. In a statement, a
  cell that isn't shaped like one, such as N/A or one with a digit left out, counts as no ISRC, so
  that line goes by its name. In a catalog or alias file it's a mistake.
- A line with neither an ISRC nor a name stays parked for good.

**Input files**
- A statement has settled once it has stopped changing, nobody has it open for writing, and its
  lines add up to the total on its last row.
- A file with any mistake is refused whole. A catalog or alias file that's refused or unreadable
  keeps its last good version, even across a restart, and statements go on being matched by that.
- Removing a catalog or alias file withdraws its rows. A folder that's missing or can't be listed
  withdraws nothing. A removal waits, even across a restart, while another file in its folder is
  open, unreadable or refused, since that may be the same file renamed. problems.txt says so.
- A good file that's renamed and not changed is known by its contents, so its old name doesn't wait.
  Any other contents that appear under a name are an edit of the last good version of that name.
- A good file that's edited to be just what a refused one last was isn't taken for that one renamed.
  But rule 7 comes first where the two may have swapped names, and then the old rows stay until the
  other is mended or removed. That's if the edited file was itself refused, or a refused file in the
  folder has also changed since the last scan, or that scan was an earlier release's.
- An open catalog or alias file holds up no other file's edit. So a row that's moved into a file that
  stays open is missing until that's closed.
- A catalog or alias file has no closing row. One that's cut short, closed and still valid CSV is an
  edit, so matches are reversed, and a line that fits two recordings may be matched, until it's
  whole.
- The catalog and the aliases are read only when no .csv file in either folder has come, gone or
  changed for the settle time. Statements wait for that too, and problems.txt says so.
- The limit on a file's size is 256 MiB, though a file within it can use up a small machine's memory,
  and stop each start until it's removed.
- Names that begin with `.` or `~$`, or end with `~`, are ignored. Anything else that isn't a plain
  .csv file, including a link or a subfolder, is skipped and listed in problems.txt.
- Linux only tells a file's owner, or root, whether it's open for writing. For other files, and on
  a network disk, the settle time alone decides. The folders are also scanned every 30 seconds.

**The ledger, the batches and the reports**
- Every counted statement or revision gets one batch, even if that has only its header. A
  replacement's has the reversals of the old version's standing matches, each from the recording
  that has it now, and then the new version's matches. Both are in line order, and 0042 and 42 go in
  the order counted.
- If the only backup is older than the last batch, a person has to take the later batches back, as
  README.md says. If the outbox is restored too, rules 3 and 5 depend on the batches' reader refusing
  a number that it has seen.
- In the ranked list, entries with equal amounts go by their earliest lines, and so do the spellings
  in `parked`. A replaced line doesn't count for that, and a revision's lines arrive when it's
  counted.
- An unknown ISRC and an unknown name are one entry if some line has both, and money is owed on each.
- `statements` lists each statement's current revision, in the order that they were first counted.
- If the ledger or the outbox can't be written, the watcher exits with 1, and the next run carries
  on. So it does if the watched folder, the ledger or ledger/lock is moved, removed or replaced. A
  report that can't be saved doesn't stop it, and one that's deleted is back by the next scan.
- `missing`, `parked` and `statements` print a control character or a direction mark in a cell as
  U+FFFD, or leave it out. Batches and missing.csv keep it.
- `missing`, `parked`, `statements` and `status` have to be able to read the outbox, if there is one.
- A file in the outbox that has a later batch's name, such as 20270108.csv, is never replaced. It
  stops every command, which names it, until it's moved away. If outbox/.last-batch shows that the
  ledger really is out of date, they say that instead. A running watcher only stops when it comes to
  that batch.
- An outbox/.last-batch that doesn't hold a number stops every command.
- ledger/superseded remembers the lower revisions that had no statement row and were never counted.
  If it's damaged, every command stops. If it's missing, there are taken to be none. ledger/copies
  does the same for refused copies, but only `watch` and `scan` read it.
- A ledger from before revisions opens with each statement at revision 1. Once this release has
  added to a ledger, earlier releases call it damaged.
