#!/bin/sh
# Tests a running watcher, $PROGRAM, against real events, open files and signals.
set -eu

# wait_for TEST...: waits up to twenty seconds, which is less than the time between rescans.
wait_for() {
  for _ in $(seq 200); do
    if "$@"; then return; fi
    sleep 0.1
  done
  echo "still not true: $*"
  cat log
  exit 1
}

has_postings() {
  test "$(cat label/outbox/*.csv 2> /dev/null | grep -v ^kind | cut -d, -f1-3 | xargs)" = "$*"
}

start() {
  "$PROGRAM" watch label --settle 300ms 2> log &
  watcher=$!
  wait_for grep -q watching log
}

header=recording,isrc,artist,title
"$PROGRAM" init label
trap 'kill $watcher 2> /dev/null || true' EXIT
start

printf 'source,Tunewave\nstatement,jan\nisrc,artist,title,amount\n,Ana Lux,Harbor,1\ntotal,1\n' > jan.csv
cp jan.csv label/inbox/jan.csv
wait_for grep -qs Harbor label/reports/missing.csv

printf '%s\nR1,,Ana Lux,Harbor\n' $header > label/catalog/songs.csv
wait_for has_postings matched,R1,1.00

# Half of a catalog file is valid CSV, but it isn't read while its writer has it open.
exec 3> label/catalog/songs.csv
echo $header >&3
wait_for grep -q 'still open for writing' label/reports/problems.txt
echo 'R1,,Ana Lux,Harbor' >&3
exec 3>&-
wait_for test ! -s label/reports/problems.txt
has_postings matched,R1,1.00

# Nor does a file lose its rows by being renamed while it's open.
exec 3>> label/catalog/songs.csv
mv label/catalog/songs.csv label/catalog/renamed.csv
wait_for grep -q 'still open for writing' label/reports/problems.txt
has_postings matched,R1,1.00
exec 3>&-
mv label/catalog/renamed.csv label/catalog/songs.csv
wait_for test ! -s label/reports/problems.txt

# An edit that keeps the file's size and modification time is still seen.
printf '%s\nR2,,Ana Lux,Harbor\n' $header > edited.csv
touch -r label/catalog/songs.csv edited.csv
cp -p edited.csv label/catalog/songs.csv
wait_for has_postings matched,R1,1.00 reversed,R1,-1.00 matched,R2,1.00

mv label/inbox/jan.csv label/inbox/renamed.csv
wait_for grep -q 'renamed.csv.*already counted' log

# After a kill, the lock is free, and the batches that were taken away don't come back.
kill -KILL $watcher
wait $watcher || true
rm label/outbox/*.csv label/catalog/songs.csv log
start
wait_for has_postings reversed,R2,-1.00

# One mv brings in a copy just ahead of its file, and the watcher may see it alone at first.
printf 'source,Tunewave\nisrc,artist,title,amount\n,Cy,Rain,2\ntotal,2\n' | tee feb.csv > 'feb (1).csv'
mv 'feb (1).csv' feb.csv label/inbox
wait_for grep -q 'inbox/feb.csv.*counted' log
wait_for grep -q '^inbox/feb (1).csv: it has the same lines as statement feb,' label/reports/problems.txt
"$PROGRAM" statements label | grep -q '^Tunewave,feb,1,'

mv label moved
status=0
wait $watcher || status=$?
test $status = 1
