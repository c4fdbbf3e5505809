#!/bin/sh
# Tests the built program, $PROGRAM, with real files. It runs in an empty folder.
set -eu

"$PROGRAM" init label
printf 'recording,isrc,artist,title\nR1,,Ana Lux,Harbor\n' > label/catalog/songs.csv
printf 'source,Tunewave\nstatement,jan\nisrc,artist,title,amount\n,Ana Lux,Harbor,1\ntotal,1\n' > jan.csv
cp jan.csv "label/inbox/$(printf 'not utf-8 \377').csv"
"$PROGRAM" scan label --settle 50ms
grep -q '^matched,R1,1.00,Tunewave,jan,4,' label/outbox/00000001.csv

# An older ledger is refused, until README.md's steps for restoring a backup have been taken.
cp -a label/ledger backup
sed s/jan/feb/ jan.csv > label/inbox/feb.csv
"$PROGRAM" scan label --settle 50ms
rm -r label/outbox/*.csv label/ledger
mv backup label/ledger
status=0
"$PROGRAM" scan label --settle 50ms || status=$?
test $status = 1
test -z "$(ls label/outbox)"
rm label/outbox/.last-batch
"$PROGRAM" scan label --settle 50ms
test "$(ls label/outbox)" = 00000002.csv

# A pipe doesn't hang the program, and a link isn't followed.
mkfifo label/inbox/pipe.csv
ln -s ../../jan.csv label/inbox/link.csv
status=0
"$PROGRAM" scan label --settle 50ms || status=$?
test $status = 3
test "$(grep -c 'only plain .csv files' label/reports/problems.txt)" = 2

# With no statement row, a name that isn't UTF-8 can't give the number, and any other can.
printf 'source,Tunewave\nisrc,artist,title,amount\n,Ana Lux,Harbor,2\ntotal,2\n' > march.csv
rm label/inbox/*
cp march.csv "label/inbox/$(printf 'M\344rz').csv"
status=0
"$PROGRAM" scan label --settle 50ms || status=$?
test $status = 3
grep -q "its name isn't UTF-8, so add a statement row" label/reports/problems.txt
mv label/inbox/* label/inbox/März.csv
"$PROGRAM" scan label --settle 50ms
grep -q '^matched,R1,2.00,Tunewave,März,3,' label/outbox/00000003.csv
