#!/bin/sh
# Tests $PROGRAM with files that are over the limit. They're sparse, so they take up no room.
set -eu

scan_needs_attention() {
  status=0
  timeout 20 "$PROGRAM" scan label --settle 50ms || status=$?
  test $status = 3
}

"$PROGRAM" init label
printf 'recording,isrc,artist,title\nR1,GBAAA2600001,Ana,Bus\n' > label/catalog/songs.csv
for size in 268435457 8G; do
  truncate -s $size label/inbox/big.csv
  printf 'source,Tunewave\nstatement,%s\nisrc,artist,title,amount\n,Ana,Bus,40\ntotal,40\n' $size \
    > label/inbox/good.csv
  scan_needs_attention
  grep -q '^inbox/big.csv: .*256 MiB (268,435,456 bytes)' label/reports/problems.txt
  grep -q "^matched,R1,40.00,Tunewave,$size," label/outbox/*.csv
done

rm label/inbox/big.csv
truncate -s 8G label/catalog/songs.csv
scan_needs_attention
grep -q '^catalog/songs.csv: .*256 MiB' label/reports/problems.txt
"$PROGRAM" status label | grep -q '^matched  *80.00$'
mv label/catalog/songs.csv label/catalog/renamed.csv
scan_needs_attention
"$PROGRAM" status label | grep -q '^matched  *80.00$'

# A file of just the limit is read.
printf '\377' > label/inbox/big.csv
truncate -s 268435456 label/inbox/big.csv
scan_needs_attention
grep -q "^inbox/big.csv: it isn't UTF-8 text" label/reports/problems.txt
