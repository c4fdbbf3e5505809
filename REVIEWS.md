# Reviews

## 2027-01-08, at 90a6b59

I read the code and ran the built program. Two bugs, of which the first pays a statement twice.

These gave no wrong answer: odd file names and amounts; a byte-order mark, bare CRs and stray quotes;
pipes, links and another label's folder in the inbox; batches and reports fed back in; an inbox that's
removed or replaced under a watcher; a file that's opened over and over while it's read; 250 kills
during corrections and catalog edits, with the 818 batches checked against separate sums; 20,000
statements; 20,000 catalog files; and a file of just 256 MiB, and of one byte more. I didn't try a
power cut, a network disk or another user's files.

### Bug 1: a file that comes together with its copy gets a statement paid twice

Start from `init`, with `R1,GBAAA2600001,Ana,Bus` in the catalog. November is this, in
inbox/2026-11.csv. The correction is the same with `revision,2` as its second row, and 13.00 for both
amounts.

```
source,Tunewave
isrc,artist,title,amount
GBAAA2600001,Ana,Bus,12.50
total,12.50
```

- **The correction comes twice.** Scan November. Overwrite 2026-11.csv with the correction, copy that
  to `2026-11 (1).csv`, and scan. Under a watcher, move both in with one `mv`.
- **The original comes twice.** Put November in as both 2026-11.csv and `2026-11 (1).csv`, and scan.
  Then overwrite 2026-11.csv with the correction, and scan.

**Right answer:** R1 has earned 13.00, from one statement. The correction kept its name, as README.md
asks. SPEC.md says that delivering a statement again never counts it twice, as do rules 3 and 9 in
NOTES.md, and README.md gives this very form of name as safe. It is 13.00 if the copy comes a scan
later.

**What it did:** R1 is paid 25.50 both ways, with no reversal, and `statements` has both 2026-11 and
2026-11 (1). The copy is counted, and 2026-11.csv is refused as "that file renamed. If it is, remove
it". Doing so leaves 25.50. The second way, the scan that pays twice exits with 0, and problems.txt is
empty.

### Bug 2: a deleted alias goes on matching while another file is refused

1. aliases/a.csv has only the header `recording,isrc,artist,title`. aliases/b.csv has that and
   `R1,,Cy,Rain`. R1 is in the catalog, and a statement has `,Cy,Rain,5.00`. Scan, and it's matched.
2. Add the broken row `R1,x` to a.csv, and scan. It's refused.
3. Delete the one row of b.csv, which leaves its header, and scan.

**Right answer:** the match is reversed, and 5.00 is parked. Neither b.csv nor the last good version
of a.csv has the alias, and no file was renamed. See rule 4, and "keeps its last good version", in
NOTES.md.

**What it did:** no batch, and 5.00 stays matched, even after b.csv is saved again with other bytes.
problems.txt names only the broken row. The reversal comes once a.csv is mended. This is a narrow
case, since b.csv has to become just what a.csv last was.

### Gaps for the owner to decide

README.md or NOTES.md names or implies each of these. I tried each, and saw it happen.

Paid twice, with exit 0 and no warning:
- A correction with no statement row that's saved as `2026-11 (1).csv`, as a browser would name it, is
  counted beside the original. If it's then withdrawn and given its right name, it's refused, and
  problems.txt says to remove it, which would leave the uncorrected amount standing.
- A file that was refused as changed is counted as a new statement if it's set aside in the inbox under
  another name, such as 2026-11-refused.csv.
- A file that was counted by its name, such as `Tunewave Nov.csv`, is counted again if someone adds the
  row `statement,2026-11` to it, though its name, source and lines are the same.
- An original that's renamed 2026-11-old.csv before any scan has seen it is counted beside its
  correction. So is a superseded one that's renamed after ledger/superseded has been lost.
- If the outbox is restored along with the ledger, later lines are passed along again.

Perhaps paid wrongly:
- A line whose ISRC has lost a digit is matched by its name, though an unknown ISRC would park it.
- A line that fits two recordings is matched while the second one's row is in a new file that's
  refused, or is cut off the end of a catalog file. The cut gives no warning.
- A catalog file that's replaced by a link to the same contents counts as removed, and its matches are
  reversed. problems.txt only says that it's skipped.
- A `currency` column is ignored, so 5 USD and 500 JPY are passed along as 505.00 if the total says so.
- A statement that's cut short just after a subtotal row labeled `total` is counted as whole, though
  the whole file would be refused.

## 2027-01-08, at 61f4097

A second review of the same code, so bugs 1 and 2 still stand. I read it and ran the built program,
looking where the first review didn't. One more bug, which is narrow but can pay twice.

These gave no wrong answer:
- 600 random histories of 25 steps, a third of them under a watcher, checked against a separate model.
  Catalog and alias files were edited, broken, copied, overwritten and moved between the two folders,
  while revisions came in any order, with blank rows, CRLF and line breaks in cells. While a file was
  refused, I only checked the totals and that no row was passed along twice.
- Ledgers that three earlier commits wrote (7f94376, 583f6cd and 7c4354c), then corrected by this one.
- Writes that fail partway, too few file descriptors, and output that's full or closed.
- A watcher that's paused for 60,000 file changes, one with deep or fleeting subfolders, and one that's
  sent 1,500 deliveries and corrections while `status` runs. A top folder that's a link, or isn't UTF-8.
- 20,000 statements with no statement row (48 s), then all renamed (3 s); 5,000 superseded ones with
  their corrections (19 s); and a million parked spellings, made ambiguous and then cleared (8 s each).
- README.md's examples, and its steps for taking batches back, apart from the gap below.

I didn't try a power cut, a network disk or another user's files either.

### Bug 3: Turkish in capitals isn't the same number or name, so a statement is paid twice

Start from `init`, with `R1,GBAAA2600001,Ana,Bus` in the catalog. Scan this as a.csv. Kasım is November.

```
source,Tunewave
statement,Kasım 2026
isrc,artist,title,amount
GBAAA2600001,Ana,Bus,12.50
total,12.50
```

Deliver it again as b.csv, with the number in capitals, `KASIM 2026`, and scan.

**Right answer:** it's a repeat, and R1 has 12.50. NOTES.md says that names, sources and statement
numbers are compared without regard to case, and `KASIM` is just what upper-casing `Kasım` gives.

**What it did:** both are counted, R1 is paid 25.00, and the scan exits with 0. Likewise:
- With no statement row, a correction to 13.00 in KASIM.csv is counted beside Kasım.csv, for 25.50.
  problems.txt is empty.
- With `R2,,Yıldız,Işık` in the catalog, the line `,YILDIZ,IŞIK,1.00` isn't matched, though
  `,STRASSE,ÇA` does match `Straße,Ça`.
- With that row, `GBAAA2600001,Yıldız,Işık,1.00` is rightly parked as fitting two recordings, but
  `GBAAA2600001,YILDIZ,IŞIK,2.00` is paid to R1, against rule 2.

### More gaps for the owner to decide

Each follows from README.md or NOTES.md, or is something that the program can't tell. I saw each happen.

Not paid, with exit 0 and nothing in problems.txt:
- **Once a statement with no statement row has been corrected or withdrawn, a new one with that file
  name is dropped as superseded.** So goes next year's November.csv, or the next `statement (1).csv`.
  If November.csv is then renamed `November 2027.csv`, it's refused as "that file renamed. If it is,
  remove it", though its lines were never counted.
- A withdrawal with no statement row that's renamed to another month's name withdraws that month too.

Paid twice, with exit 0:
- **README.md's steps for restoring a backup can count a renamed file.** Back up the ledger, and count
  2026-11.csv at 12.50. Rename it nov-old.csv, which is rightly refused, and count a new 2026-11.csv
  with `revision,2` at 13.00. Restore the backup, take the batches back and scan: R1 gets 25.50.
- A mark that can't be seen, such as U+200B after `2026-11`, makes another statement number, so a
  correction is counted beside its original. `statements` shows two numbers that look the same. An
  ISRC may have such marks.
- A file with no statement row that's saved under a new name with one cell rewritten, as when a
  spreadsheet turns the title 007 into 7, is counted again.

Perhaps paid wrongly, for a time:
- While some catalog file is refused, `mv new.csv songs.csv` leaves the overwritten rows of songs.csv
  matching, even for new statements. problems.txt says that it's the rows of new.csv that stay.
- If a catalog file is renamed, and a refused file takes its old name before the next scan, deleting a
  row from the renamed file reverses nothing while the other is refused.
- If an older backup is copied over the ledger, and not put in its place, the later entries stay and
  it's accepted. One batch then goes back to the old catalog's matches, even for a line that now fits
  two recordings, and the next batch undoes that.

Misleading:
- If a source calls every statement report.csv, the second is refused with the advice to add
  `revision,2`. That would replace the first, and the advice to add a statement row isn't given.
- None of inbox, catalog, outbox, ledger and reports may be a link to a folder outside the label's,
  such as a shared drive. It gives "access is denied", and README.md doesn't say so. With a linked
  catalog, statements are still counted, and none of the catalog's rows is read.
