# Parked Royalty Lines

`royalties` watches a record label's inbox of sales statements, on Linux. It passes along the lines
that match the catalog, and parks the others with the fact that they lack. When someone saves a
catalog or alias file, it retries the lines that the edit concerns, and reverses the matches that no
longer hold. A ranked list shows which missing entry would clear the most money.

## Try it

Build it with `stet build`, and put tmp/main on your PATH as `royalties`.

```sh
royalties init label
royalties watch label &

cat > label/catalog/songs.csv <<END
recording,isrc,artist,title
R1,GBAAA2600001,Ana Lux,Night Bus
END

cat > label/inbox/november.csv <<END
source,Tunewave
statement,2026-11
isrc,artist,title,amount
GBAAA2600001,Ana Lux,Night Bus,12.50
,A. Lux,Nightbus,3.25
GBAAA2600007,The Pines,Frost,40.00
total,55.75
END

sleep 3
royalties missing label   # Frost comes first, with 40.00

cat > label/aliases/spellings.csv <<END
recording,isrc,artist,title
R1,,A. Lux,Nightbus
END

sleep 3
cat label/outbox/*.csv    # two matches for R1
royalties status label    # 15.75 matched, and 40.00 parked
kill $!
```

| Command | What it does |
|-|-|
| `init FOLDER` | Makes the folders below, and an empty ledger |
| `watch FOLDER` | Takes in files as they settle. It's safe to kill at any moment |
| `scan FOLDER` | Takes in what's there now, and exits |
| `missing FOLDER [-n N]` | Prints the top of the ranked list |
| `parked FOLDER` | Prints each parked line and what it lacks, as CSV |
| `status FOLDER` | Prints the matched and parked totals |
| `statements FOLDER` | Prints each counted statement's revision, lines and amounts, as CSV |

A file has settled once it has stayed the same for 2 seconds (`--settle`), and nobody has it open
for writing. The exit code is 1 for a failure, 2 for a wrong command line, and 3 if `scan` left a
file that needs attention.

## The folders

| Folder | What it holds |
|-|-|
| inbox | Statements. They're only read, and may be removed once they're counted |
| catalog | The label's recordings, in any number of files. `recording` is the label's own id |
| aliases | Other ISRCs and names for those recordings, in the same columns |
| outbox | Batches of `matched` and `reversed` lines, numbered from 00000001.csv with no gaps |
| reports | missing.csv, the whole ranked list, and problems.txt, the files that can't be used and why |
| ledger | The program's own record. Back it up, and don't edit it |

Input files are UTF-8 CSV, named *.csv. Columns may come in any order, and extra ones are ignored.
A file of more than 256 MiB (268,435,456 bytes) is refused without being read.

A statement is known by its source and its number. If it has a statement row, that alone gives the
number, whatever the file is called. A number that's made only of the digits 0 to 9 is compared
without its leading zeros, so 0042 and 42 are one statement, which keeps the number that it was
counted under. **Any other rewriting of that row, such as 2026-11 to Nov-26, makes another statement,
and its lines are counted again** until it's withdrawn.

A batch appears whole, and its reader may remove it. It appears only once, provided that the
outbox's hidden files are never removed or put back to an earlier state. A reversal has the opposite
amount, so summing by `recording` gives what each has earned. Batches are for programs: unlike the
reports, they don't guard a spreadsheet against a title that looks like a formula.

## A statement with no statement row

Its number is its file's name, without the last `.csv` and any spaces at either end. It still needs
its source row and its total row.

```sh
cat > label/inbox/2026-12.csv <<END
source,Tunewave
isrc,artist,title,amount
GBAAA2600001,Ana Lux,Night Bus,9.00
total,9.00
END

royalties scan label
royalties statements label   # Tunewave,2026-12,1,1,9.00,0.00,9.00
```

Renaming that file, or delivering it again as `2026-12 (1).csv`, doesn't count it twice. A file with
no statement row is refused if it has the source, the revision and the lines of another statement,
and problems.txt says which. If two months really are alike, give the second a statement row. Months
with no lines don't need one.

If files in the inbox have the same source, revision and lines, one is preferred: one with a statement
row, then one that's named for a counted statement, then the shortest name, then the first in byte
order. No other is counted unless it has a row, even if the preferred one is refused or superseded.
**A copy that comes first and alone still gives the number,** so if `2026-12 (1).csv` was counted
before 2026-12.csv came, that's the statement to correct. A copy is also alone if the other file is
still open for writing, or can't be read.

**A file with a new name and other lines is another statement.** So a correction has to keep the
name, or have a statement row. A revision above 1 with no row is refused if its name isn't the number
of a counted statement, so one that comes before its original needs the row, or waits for it.

## Correcting or withdrawing a statement

Deliver the whole statement again, with a `revision` row below its statement row, or below its source
row if it has none. A statement with no revision row is revision 1, and `statements` shows which
revision has been counted.

```sh
cat > label/inbox/november-corrected.csv <<END
source,Tunewave
statement,2026-11
revision,2
isrc,artist,title,amount
GBAAA2600001,Ana Lux,Night Bus,13.00
,Cy,Rain,5.00
total,18.00
END

royalties scan label
royalties statements label   # Tunewave,2026-11,2,2,13.00,5.00,18.00
```

A higher revision, up to 999999999, replaces the counted one whole. One batch reverses the old
version's matches and then has the new one's, and the old parked lines are dropped. A lower revision
changes nothing, so the old file may stay in the inbox. The same revision with other lines is refused.
So is a lower one with no statement row and lines that the statement never had, since it may be next
year's November.csv. Give that a statement row: renaming it doesn't count it.

To withdraw a statement, deliver a higher revision with no lines. If `statements` shows that 2026-11
was counted a second time as Nov-26, this takes that copy back and leaves 2026-11 alone:

```sh
cat > label/inbox/withdraw-nov-26.csv <<END
source,Tunewave
statement,Nov-26
revision,2
isrc,artist,title,amount
total,0.00
END

royalties scan label
```

Nov-26 stays on the list, at 0.00, so that its old file can't bring it back. A yet higher revision can.

## Restoring a backup

Stop the watcher. **First take the refused copies that problems.txt lists out of the inbox,** since
an older ledger may not know them for copies, and would count them.

Then restore the ledger folder alone. outbox/.last-batch holds the number of the last batch, and
every command refuses a ledger that ends before it. **If the outbox is restored or lost along with
the ledger, the program can't tell, and passes the later lines along again.**

If no backup is recent enough, the batches after the ledger's last entry have to be taken back:

1. Have their reader undo them, and remove any that are still in the outbox. Their numbers will be
   used again, perhaps for other lines.
2. Remove outbox/.last-batch, put the statements since the backup in the inbox again, but no refused
   copies, and scan.

## How a line is matched

A line is looked up by its ISRC, or by its artist and title if it has no ISRC. It's matched if that
finds exactly one recording, the recording is in the catalog and not just in an alias, and the
line's name doesn't belong only to other recordings. NOTES.md has the finer rules.

Wherever case is ignored, as in names, sources and statement numbers, I, i, İ and ı are taken as one
letter, so that `IŞIK` is `Işık`. **That also joins a few different words,** such as `kır` and `kir`.
Books that have already counted two such spellings of a statement keep both, until a revision above
both replaces them.

## The ranked list

It goes by the net amount that's parked on each fact. ISRCs and names that each fit the very same
two or more recordings, as a duplicate row's do, are one entry, but one whose net amount is zero or
less stays by itself. That entry names five at most of its ISRCs, of its names and of its recordings,
and says how many more there are. Lines with neither an ISRC nor a name come last, with an empty
rank, since no entry can clear them. They count as a row for `-n`.

**One edit can still clear more or less than an entry shows.** A new ISRC clears less if some of its
lines bear another recording's name, and removing a row may clear several entries at once.

## What's proved

The proofs begin with statements and catalog rows that have been read, and end before anything is
turned into text. They say nothing of a run that's killed or panics. Each command rebuilds the books
from the ledger when it starts, and that it gets back what was saved is only tested.

**Input files** have just two proofs.
- No more than 256 MiB of a file is taken in, even if it grows while it's read.
- A file that's found to have a statement row is read the same under any name. Finding that row is
  only tested.

**The books**
- A statement is accepted only if its lines add up to its total, and the matched and parked amounts
  add up to the totals of the revisions that count.
- Each line is filed once, with its own amount, spelling and statement. No catalog edit or other
  statement changes those.
- Of a statement's counted revisions, only the highest stands, unless an earlier release counted them
  as two statements, such as Kasım and KASIM. A new revision takes out all the lines of the earlier
  ones, and no others. That the statement keeps the spelling of its source and number is only tested.
- A new statement or a higher revision is always counted if it has a statement row. With none, it's
  counted unless it's one of these, which never are:
  - A file with lines that the intake has found to be a copy, or whose source, revision and lines are
    those of a revision that was ever counted, or of a lower one with no row that came too late.
  - A revision above 1 whose name isn't the number of a counted statement.
- Any other delivery changes no line or total. The counted revision is a repeat if it has the same
  lines, and is refused if it doesn't. A lower revision is superseded, or refused if it has no
  statement row and lines that its statement was never counted with.
- So a file with lines and no row is always refused unless its statement has been counted with them.
  That the refusal reaches problems.txt is only tested.
- Of the alike files with lines that the intake has read, one that has no row is let through only if
  every other lacks a row too, and is held back. A file that's like no other isn't held back by that.
- `statements` lists every revision that counts, and no other. Its matched and parked amounts add up
  to each row's total, and to those of `status`. How one row's total is split between the two, its
  count of lines and the order of the rows are only tested.

**That a statement is never counted twice is only partly proved.** Telling whether two files have the
same source, number or lines is only tested, and that includes making a number from a name and
ignoring case and leading zeros. So is the rest of what's done about copies: which one is preferred,
that every file has been read before one is counted, and that a refused copy is remembered.

**Matching**
- A line is matched if and only if the catalog and alias rows meet the rule above, so one that fits
  two recordings stays parked. What a parked line is said to lack is true of the catalog. Putting
  ISRCs and names in a standard form is only tested.
- Once a catalog edit has been taken in, it's saved, and every line is matched or parked just as a new
  line would be.
- A scan checks for catalog edits before it counts any statement.

**That those rows are the ones in your files is only tested.** That covers noticing an edit or a
removal, choosing the version of a file that's open, refused or renamed, gathering every file's rows,
and telling aliases from catalog rows.

**Batches**
- Unless it fails, counting a statement or a higher revision commits one batch, and so does a
  catalog edit that makes or undoes any match. That batch changes each recording's earnings, and the
  matched total, by just as much as the books changed. So a reader who agreed with the books before
  still does.
- The same goes for each single match, so a reversal has the recording, statement, line and spelling
  of the match that it undoes, and the opposite amount. The order of a batch's rows is only tested.
- A ledger is refused if its last batch is older than the one that outbox/.last-batch names. Reading
  those two numbers is only tested.
- When `watch` or `scan` starts, one batch makes up any difference between the books and what the
  ledger says was passed along.
- A new batch appears only after it has been written in full, and recorded in the ledger and in
  outbox/.last-batch.

**The ranked list**
- It adds up to the parked total. Each parked line is under just one entry, and each entry has the
  amount and the count of the lines that lack it.
- Lines with neither an ISRC nor a name come last. The rest is in order of amount, and no other fact
  has more money parked on it than the first entry has. The order of ties is only tested.
- ISRCs and names that fit several recordings share an entry if and only if they fit the same ones,
  and money is owed on each.
- An unknown ISRC and an unknown name are one entry only if some line has both. Which pairs are
  chosen is only tested, and so is that adding an entry to an empty catalog clears its amount.
- That reports/missing.csv is kept up to date is only tested.

## What's only tested

- Reading CSV, writing the text of batches and reports, that a broken file changes nothing, and that
  an edit retries no more lines than it concerns.
- That each batch arrives exactly once, within the limits under "Restoring a backup". Simulated runs
  are killed, lose power and meet disk errors.
- That the batches add up across restarts, in whatever order revisions come. They're compared with a
  slow model, on generated histories with power cuts.
- That a file and its copy are paid once at most, on generated pairs, removals and restarts.
- That earlier releases' ledgers open as they were, on ledgers that those wrote.
- Settling, locking and watching, in simulation and against the real kernel.
- That renaming catalog and alias files reverses nothing, on generated renames, typos and restarts,
  and that an edit takes effect beside a refused file, within the limits in NOTES.md.
- Size. Taking in a million lines for 100,000 recordings takes about 4 seconds. Each command reads
  the whole ledger when it starts, which at that size takes 2 to 3 seconds and about 220 MB.
  A file that's just within the limit takes 2 to 3 GB and 10 to 20 seconds to take in, and more if
  its rows are much shorter than 50 bytes. When several new files come together and one has no
  statement row, most are read twice, which takes up to half as long again. Replacing one of the
  largest statements, or comparing it with its copy, takes about 3.5 GB. Replaced revisions stay
  in the ledger and are read at each start, so a large one goes on costing time, but 200 small ones
  make no difference that can be measured.

The ledger's checksums and its statements' totals are checked at each start. That the ledger and
its lock are still in place is checked at each scan and before each batch, but not in the middle of
one, so never remove ledger/lock. It's free as soon as its watcher has ended.
