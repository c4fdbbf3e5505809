# Parked Royalty Lines

A record label's sales statements often name recordings that its catalog doesn't know yet.
`royalties` is a Linux program that watches the label's inbox of statements. It passes along the lines
that match the catalog, as numbered CSV files called batches. It parks the other lines, which means
that it holds each one back with a note of the fact that it lacks. When someone saves a catalog or
alias file, it retries the lines that the edit concerns, and reverses the matches that no longer hold.
A ranked list shows which missing entry would clear the most money.

Before you pay anyone by it, read the [limits](#limits), [what's proved](#whats-proved) and
[what's only tested](#whats-only-tested). NOTES.md has the finer rules, and AGENTS.md has a map of the
code.

## Try it

Build the program with `stet build`, and copy tmp/main to a folder on your PATH as `royalties`. Then
run this in an empty folder. The later examples carry on from it.

```sh
royalties init label
royalties watch label &

cat > label/catalog/songs.csv <<END
recording,isrc,artist,title
R1,GBAAA2600001,Ana Lux,Night Bus
END

cat > label/inbox/november.csv <<END
source,Tunewave
statement,2026-11
isrc,artist,title,amount
GBAAA2600001,Ana Lux,Night Bus,12.50
,A. Lux,Nightbus,3.25
GBAAA2600007,The Pines,Frost,40.00
total,55.75
END

sleep 3
royalties missing label   # Frost comes first, with 40.00

cat > label/aliases/spellings.csv <<END
recording,isrc,artist,title
R1,,A. Lux,Nightbus
END

sleep 3
cat label/outbox/*.csv    # two matches for R1
royalties status label    # 15.75 matched, and 40.00 parked
kill $!
```

The two batches are printed like this. The second line of the statement was parked until the alias
was saved.

```text
kind,recording,amount,source,statement,line,isrc,artist,title
matched,R1,12.50,Tunewave,2026-11,4,GBAAA2600001,Ana Lux,Night Bus
kind,recording,amount,source,statement,line,isrc,artist,title
matched,R1,3.25,Tunewave,2026-11,5,,A. Lux,Nightbus
```

## The commands

| Command | What it does |
|-|-|
| `init FOLDER` | Makes the folders below, and an empty ledger |
| `watch FOLDER` | Takes in files as they settle. It's safe to kill at any moment |
| `scan FOLDER` | Takes in what's there now, and exits |
| `missing FOLDER [-n N]` | Prints the top of the ranked list |
| `parked FOLDER` | Prints each parked line and what it lacks, as CSV |
| `status FOLDER` | Prints the matched and parked totals |
| `statements FOLDER` | Prints each counted statement's revision, lines and amounts, as CSV |

A file has settled once it has stayed the same for 2 seconds (`--settle`), and nobody has it open
for writing. The exit code is 1 for a failure, 2 for a wrong command line, and 3 if `scan` left a
file that needs attention.

## The folders

| Folder | What it holds |
|-|-|
| inbox | Statements. They're only read, and may be removed once they're counted |
| catalog | The label's recordings, in any number of files. `recording` is the label's own id |
| aliases | Other ISRCs and names for those recordings, in the same columns |
| outbox | Batches of `matched` and `reversed` lines, numbered from 00000001.csv with no gaps |
| reports | missing.csv, the whole ranked list, and problems.txt, the files that can't be used and why |
| ledger | The program's own record. Back it up, and don't edit it |

Input files are UTF-8 CSV, named *.csv. Columns may come in any order, and extra ones are ignored.
A file with any mistake is refused whole, and problems.txt says what to mend.

A statement is known by its source and its number. If it has a statement row, that alone gives the
number, whatever the file is called. A number that's made only of the digits 0 to 9 is compared
without its leading zeros, so 0042 and 42 are one statement, which keeps the number that it was
counted under.

A batch appears whole and only once, and its reader may remove it. A reversal has the opposite amount
to its match, so summing by `recording` gives what each has earned.

## How a line is matched

A line is looked up by its ISRC, which is a recording's standard code, or by its artist and title if
it has no ISRC. It's matched if that finds exactly one recording, the recording is in the catalog and
not just in an alias, and the line's name doesn't belong only to other recordings.

Wherever case is ignored, as in names, sources and statement numbers, I, i, İ and ı are taken as one
letter, so that `IŞIK` is `Işık`.

## The ranked list

The list goes by the net amount that's parked on each missing fact. ISRCs and names that each fit the
very same two or more recordings, as a duplicate row's do, share one entry, unless their own net
amount is zero or less. Such an entry names five at most of its ISRCs, of its names and of its
recordings, and says how many more there are. Lines with neither an ISRC nor a name come last, with
an empty rank, since no entry can clear them. They count as a row for `-n`.

## A statement with no statement row

Such a statement's number is its file's name, without the last `.csv` and any spaces at either end.
It still needs its source row and its total row.

```sh
cat > label/inbox/2026-12.csv <<END
source,Tunewave
isrc,artist,title,amount
GBAAA2600001,Ana Lux,Night Bus,9.00
total,9.00
END

royalties scan label
royalties statements label   # Tunewave,2026-12,1,1,9.00,0.00,9.00
```

Renaming that file, or delivering it again as `2026-12 (1).csv`, doesn't count it twice. A file with
no statement row is refused if it has the source, the revision and the lines of another statement,
and problems.txt says which. If two months really are alike, give the second a statement row. Months
with no lines don't need one.

If files in the inbox have the same source, revision and lines, one is preferred: one with a statement
row, then one that's named for a counted statement, then the shortest name, then the first in byte
order. No other is counted unless it has a row, even if the preferred one is refused or superseded.

A correction has to keep the file's name, or have a statement row. A revision above 1 with no row is
refused if its name isn't the number of a counted statement, so one that comes before its statement
needs the row, or waits for it.

## Correcting or withdrawing a statement

Deliver the whole statement again, with a `revision` row below its statement row, or below its source
row if it has none. A statement with no revision row is revision 1, and `statements` shows which
revision has been counted.

```sh
cat > label/inbox/november-corrected.csv <<END
source,Tunewave
statement,2026-11
revision,2
isrc,artist,title,amount
GBAAA2600001,Ana Lux,Night Bus,13.00
,Cy,Rain,5.00
total,18.00
END

royalties scan label
royalties statements label   # Tunewave,2026-11,2,2,13.00,5.00,18.00
```

A higher revision, up to 999999999, replaces the counted one whole. One batch reverses the old
version's matches and then has the new one's, and the old parked lines are dropped. A lower revision
changes nothing, so the old file may stay in the inbox. The same revision with other lines is refused.
So is a lower one with no statement row and lines that the statement never had, since it may be next
year's November.csv. Give that a statement row: renaming it doesn't count it.

To withdraw a statement, deliver a higher revision with no lines. If `statements` shows that 2026-11
was counted a second time as Nov-26, this takes that copy back and leaves 2026-11 alone:

```sh
cat > label/inbox/withdraw-nov-26.csv <<END
source,Tunewave
statement,Nov-26
revision,2
isrc,artist,title,amount
total,0.00
END

royalties scan label
```

Nov-26 stays on the list, at 0.00, so that its old file can't bring it back. A yet higher revision can.

## Restoring a backup

Stop the watcher. **First take the refused copies that problems.txt lists out of the inbox,** since
an older ledger may not know them for copies, and would count them.

Then remove the ledger folder, and put the backup of that folder alone in its place.
outbox/.last-batch holds the number of the last batch, and every command refuses a ledger that ends
before it.

If no backup is recent enough, the batches after the ledger's last entry have to be taken back:

1. Have their reader undo them, and remove any that are still in the outbox. Their numbers will be
   used again, perhaps for other lines.
2. Remove outbox/.last-batch, put the statements since the backup in the inbox again, but no refused
   copies, and scan.

## Limits

**A statement can be counted a second time** in these ways, with no warning. `statements` then lists
both, and you can withdraw the second.
- Its statement row is rewritten, such as from 2026-11 to Nov-26.
- Its source or number gains a mark that can't be seen, such as U+200B. That makes another source or
  number, though the two look the same.
- It has no statement row, and comes with both a new name and other lines. One rewritten cell is
  enough.
- It has no statement row, was refused as changed, and is then renamed.
- It has no statement row and was refused as changed, and that file is removed while its copy stays.
- It was counted by its file's name, and is then given a statement row with another number.

**A file's name can mislead,** if the file has no statement row.
- A withdrawal that's renamed to another counted month withdraws that month too.
- A copy that comes first and alone gives the number. If `2026-12 (1).csv` was counted before
  2026-12.csv came, that's the statement to correct. A copy is also alone if the other file is still
  open for writing, or can't be read.

**Beside a refused catalog or alias file, old rows can go on matching,** even for new statements. That
lasts until the file is mended or removed, so do that soon.
- The refused file keeps its last good version.
- A file that's removed from the same folder, or overwritten by a rename, keeps its rows, since the
  refused file may be that one under a new name.
- A file that's edited to be just what the refused one last was keeps its old rows if the two may have
  swapped names. NOTES.md says when that is.
- If a refused file takes a renamed file's old name before the next scan, rows that are then deleted
  from the renamed file stay in use.

**Some mistakes in a file can't be seen.**
- Everything is taken to be in one currency, and a `currency` column is ignored.
- A statement that's cut short just after a subtotal row labeled `total` looks whole.
- A catalog or alias file has no closing row, so one that's cut short, closed and still valid CSV is
  an edit. Matches are then reversed. A line that fits two recordings is matched while the second
  one's row is cut off, or is only in a new file that's refused.
- A line whose ISRC has lost a digit goes by its name, though an unknown ISRC would park it.
- Taking I, i, İ and ı as one letter joins a few different words, such as `kır` and `kir`.

**The folders need some care.**
- The label's subfolders can't be links to elsewhere, such as a shared drive. The program says that
  access is denied. If the catalog is such a link, statements are still counted, but it isn't read.
- A file that's a link is skipped, so a catalog file that's replaced by one counts as removed.
- A backup has to replace the ledger, and not be copied over it. Otherwise the later entries stay
  beside the older catalog, and a batch goes back to that catalog's matches until the next undoes it.
- If the outbox or its hidden files are restored or lost along with the ledger, the program can't
  tell, and passes the later lines along again. Only a reader that refuses a batch number which it has
  seen is safe from that.
- Never remove ledger/lock. The ledger and its lock are checked at each scan and before each batch,
  but not in the middle of one. The lock is free as soon as its watcher has ended.
- Linux only tells a file's owner, or root, whether it's open for writing. For other files, and on a
  network disk, the settle time alone decides.

**The batches and the ranked list have a limit each.**
- Batches are for programs. Unlike the reports, they don't guard a spreadsheet against a title that
  looks like a formula.
- One edit can clear more or less than an entry shows. A new ISRC clears less if some of its lines
  bear another recording's name, and removing a row may clear several entries at once.

**Old ledgers keep what they paid.** One that counted both 0042 and 42, or both Kasım and KASIM, keeps
both until a revision above both replaces them. Once this release has added to an old ledger, the
release that wrote it calls it damaged.

**Size costs time and memory.**
- A file of more than 256 MiB (268,435,456 bytes) is refused without being read.
- A file that's just within that limit takes 2 to 3 GB and 10 to 20 seconds to take in, and more if
  its rows are much shorter than 50 bytes. Replacing it, or comparing it with its copy, takes about
  3.5 GB. On a small machine, it can stop each start until it's removed.
- Taking in a million lines for 100,000 recordings takes about 4 seconds. Each command reads the whole
  ledger when it starts, which at that size takes 2 to 3 seconds and about 220 MB.
- When several new files come together and one has no statement row, most are read twice, which takes
  up to half as long again.
- Replaced revisions stay in the ledger and are read at each start, so a large one goes on costing
  time. Two hundred small ones make no difference that can be measured.

## What's proved

`stet prove` shows that these rules hold for every input. Apart from the first two, the proofs begin
with statements and catalog rows that have been read, and end before anything is turned into text.
They say nothing of a run that's killed or panics, and they rely on the jobs in the next section.

**Input files**
- No more than 256 MiB of a file is taken in, even if it grows while it's read.
- A file that's found to have a statement row is read the same under any name.

**Totals**
- A statement is accepted only if its lines add up to its total, and the matched and parked amounts
  add up to the totals of the revisions that count.
- Each line is filed once, with its own amount, spelling and statement. No catalog edit or other
  statement changes those.
- `statements` lists every revision that counts, and no other. Its matched and parked amounts add up
  to each row's total, and to those of `status`.

**Revisions and copies**
- Of a statement's counted revisions, only the highest stands, unless an old ledger counted them as
  two statements. A new revision takes out all the lines of the earlier ones, and no others.
- A new statement or a higher revision is always counted if it has a statement row. With none, it's
  counted unless it's one of these, which never are:
  - It has lines, and has been found to be a copy of another file in the inbox.
  - It has lines, and its source, revision and lines are those of a revision that was ever counted, or
    of a lower one with no row that came too late.
  - It's a revision above 1, and its name isn't the number of a counted statement.
- Any other delivery changes no line or total. The counted revision is a repeat if it has the same
  lines, and is refused if it doesn't. A lower revision is superseded, or refused if it has no
  statement row and lines that its statement was never counted with.
- So a file with lines and no row is always refused unless its statement has been counted with them.
- Of the alike files with lines that have been read, one that has no row is let through only if every
  other lacks a row too, and is held back. A file that's like no other isn't held back by that.

**Old ledgers**
- A statement that an earlier release counted is put back whole, beside the others or in place of just
  the lower revisions that it replaced then.
- It's turned away if and only if its statement already has a higher revision with the same spelling,
  the same revision under the very same number, or any revision that this release counted.

**Matching**
- A line is matched if and only if the catalog and alias rows meet the rule under "How a line is
  matched", so one that fits two recordings stays parked. What a parked line is said to lack is true
  of the catalog.
- Once a catalog edit has been taken in, it's saved, and every line is matched or parked just as a new
  line would be.
- A scan checks for catalog edits before it counts any statement.

**Batches**
- Unless it fails, counting a statement or a higher revision commits one batch, and so does a
  catalog edit that makes or undoes any match. That batch changes each recording's earnings, and the
  matched total, by just as much as the program's own books changed. So a reader who agreed with the
  books before still does.
- The same goes for each single match, so a reversal has the recording, statement, line and spelling
  of the match that it undoes, and the opposite amount.
- A ledger is refused if its last batch is older than the one that outbox/.last-batch names.
- When `watch` or `scan` starts, one batch makes up any difference between the books and what the
  ledger says was passed along.
- A new batch appears only after it has been written in full, and recorded in the ledger and in
  outbox/.last-batch.

**The ranked list**
- It adds up to the parked total. Each parked line is under just one entry, and each entry has the
  amount and the count of the lines that lack it.
- Lines with neither an ISRC nor a name come last. The rest is in order of amount, and no other fact
  has more money parked on it than the first entry has.
- ISRCs and names that fit several recordings share an entry if and only if they fit the same ones,
  and money is owed on each.
- An unknown ISRC and an unknown name are one entry only if some line has both.

## What's only tested

`stet test --scripts` tries these jobs on chosen and generated cases, which can miss a mistake.

- **Knowing a statement again.** That none is counted twice depends on telling whether two files have
  the same source, number or lines. That includes finding the statement row, making a number from a
  name, and ignoring case and leading zeros.
- **Copies.** Tests cover which file is preferred, that every file has been read before one is
  counted, and that a refused copy is remembered. A file and its copy are paid once at most on
  generated pairs, removals and restarts.
- **Reading files.** Tests cover reading CSV, putting ISRCs and names in a standard form, that a broken
  file changes nothing, and that a refusal reaches problems.txt.
- **Following the catalog.** Tests show that the rows in use are the ones in your files. That covers
  noticing an edit or a removal, choosing the version of a file that's open, refused or renamed,
  gathering every file's rows, and telling aliases from catalog rows. They also show that a rename
  reverses nothing, and that an edit retries no more lines than it concerns.
- **Starting again.** Each command rebuilds the books from the ledger, and checks its checksums and
  its statements' totals. Tests show that it gets back what was saved, even from ledgers that earlier
  releases wrote, and that it spells their numbers as they did. They also cover reading the last
  batch's number from the ledger and from outbox/.last-batch.
- **Crashes.** Each batch arrives exactly once in simulated runs that are killed, lose power and meet
  disk errors. The batches agree with a slow model on generated histories with power cuts, in whatever
  order revisions come.
- **Writing batches and reports.** Tests cover their text, the order of their rows, and that
  missing.csv is kept up to date. In the ranked list, they cover ties, which ISRC is paired with which
  name, and that adding an entry to an empty catalog clears its amount. In `statements`, they cover
  the count of lines, how a total is split between matched and parked, and that a corrected statement
  keeps the spelling of its source and number.
- **Settling, locking and watching** are tried in simulation and against the real kernel.
