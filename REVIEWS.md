# Reviews

## 2027-01-08, at 90a6b59

I read the code and ran the built program. Two bugs, of which the first pays a statement twice.

These gave no wrong answer: odd file names and amounts; a byte-order mark, bare CRs and stray quotes;
pipes, links and another label's folder in the inbox; batches and reports fed back in; an inbox that's
removed or replaced under a watcher; a file that's opened over and over while it's read; 250 kills
during corrections and catalog edits, with the 818 batches checked against separate sums; 20,000
statements; 20,000 catalog files; and a file of just 256 MiB, and of one byte more. I didn't try a
power cut, a network disk or another user's files.

### Bug 1: a file that comes together with its copy gets a statement paid twice

Start from `init`, with `R1,GBAAA2600001,Ana,Bus` in the catalog. November is this, in
inbox/2026-11.csv. The correction is the same with `revision,2` as its second row, and 13.00 for both
amounts.

```
source,Tunewave
isrc,artist,title,amount
GBAAA2600001,Ana,Bus,12.50
total,12.50
```

- **The correction comes twice.** Scan November. Overwrite 2026-11.csv with the correction, copy that
  to `2026-11 (1).csv`, and scan. Under a watcher, move both in with one `mv`.
- **The original comes twice.** Put November in as both 2026-11.csv and `2026-11 (1).csv`, and scan.
  Then overwrite 2026-11.csv with the correction, and scan.

**Right answer:** R1 has earned 13.00, from one statement. The correction kept its name, as README.md
asks. SPEC.md says that delivering a statement again never counts it twice, as do rules 3 and 9 in
NOTES.md, and README.md gives this very form of name as safe. It is 13.00 if the copy comes a scan
later.

**What it did:** R1 is paid 25.50 both ways, with no reversal, and `statements` has both 2026-11 and
2026-11 (1). The copy is counted, and 2026-11.csv is refused as "that file renamed. If it is, remove
it". Doing so leaves 25.50. The second way, the scan that pays twice exits with 0, and problems.txt is
empty.

### Bug 2: a deleted alias goes on matching while another file is refused

1. aliases/a.csv has only the header `recording,isrc,artist,title`. aliases/b.csv has that and
   `R1,,Cy,Rain`. R1 is in the catalog, and a statement has `,Cy,Rain,5.00`. Scan, and it's matched.
2. Add the broken row `R1,x` to a.csv, and scan. It's refused.
3. Delete the one row of b.csv, which leaves its header, and scan.

**Right answer:** the match is reversed, and 5.00 is parked. Neither b.csv nor the last good version
of a.csv has the alias, and no file was renamed. See rule 4, and "keeps its last good version", in
NOTES.md.

**What it did:** no batch, and 5.00 stays matched, even after b.csv is saved again with other bytes.
problems.txt names only the broken row. The reversal comes once a.csv is mended. This is a narrow
case, since b.csv has to become just what a.csv last was.

### Gaps for the owner to decide

README.md or NOTES.md names or implies each of these. I tried each, and saw it happen.

Paid twice, with exit 0 and no warning:
- A correction with no statement row that's saved as `2026-11 (1).csv`, as a browser would name it, is
  counted beside the original. If it's then withdrawn and given its right name, it's refused, and
  problems.txt says to remove it, which would leave the uncorrected amount standing.
- A file that was refused as changed is counted as a new statement if it's set aside in the inbox under
  another name, such as 2026-11-refused.csv.
- A file that was counted by its name, such as `Tunewave Nov.csv`, is counted again if someone adds the
  row `statement,2026-11` to it, though its name, source and lines are the same.
- An original that's renamed 2026-11-old.csv before any scan has seen it is counted beside its
  correction. So is a superseded one that's renamed after ledger/superseded has been lost.
- If the outbox is restored along with the ledger, later lines are passed along again.

Perhaps paid wrongly:
- A line whose ISRC has lost a digit is matched by its name, though an unknown ISRC would park it.
- A line that fits two recordings is matched while the second one's row is in a new file that's
  refused, or is cut off the end of a catalog file. The cut gives no warning.
- A catalog file that's replaced by a link to the same contents counts as removed, and its matches are
  reversed. problems.txt only says that it's skipped.
- A `currency` column is ignored, so 5 USD and 500 JPY are passed along as 505.00 if the total says so.
- A statement that's cut short just after a subtotal row labeled `total` is counted as whole, though
  the whole file would be refused.
