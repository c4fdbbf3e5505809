#!/usr/bin/env python3
"""Runs a large label through the built program, $PROGRAM, and checks its books to the cent."""
import csv, glob, os, random, subprocess, sys, time
from collections import Counter

RECORDINGS, STATEMENTS = 100_000, 20
LINES = int(sys.argv[1]) if len(sys.argv) > 1 else 1_000_000
HEADER = "recording,isrc,artist,title\n"


def run(*args):
    start = time.time()
    done = subprocess.run([os.environ["PROGRAM"], *args], capture_output=True, text=True)
    assert done.returncode == 0, done.stderr
    print(f"{args[0]}: {time.time() - start:.1f} s")
    return done.stdout


def amount(cents):
    return f"{'-' if cents < 0 else ''}{abs(cents) // 100}.{abs(cents) % 100:02}"


def cents(text):
    return int(text.replace(".", ""))


def names(song):
    return f"Artist {song // 10},Song number {song}"


def check_with_catalog(songs):
    with open("label/catalog/songs.csv", "w") as file:
        file.write(HEADER + "".join(f"R{n},GBAAA{n:07},{names(n)}\n" for n in songs))
    run("scan", "label", "--settle", "50ms")

    for path in glob.glob("label/outbox/*.csv"):
        with open(path) as file:
            for row in list(csv.reader(file))[1:]:
                received[int(row[1][1:])] += cents(row[2])
        os.remove(path)
    assert all(received[n] == (earned[n] if n in songs else 0) for n in range(RECORDINGS))

    with open("label/reports/missing.csv") as file:
        ranked = [cents(row["amount"]) for row in csv.DictReader(file)]
    assert ranked == sorted(ranked, reverse=True)
    assert sum(received.values()) + sum(ranked) == sum(earned.values())


random.seed(1)
earned, received = Counter(), Counter()
run("init", "label")
for number in range(STATEMENTS):
    with open(f"label/inbox/{number}.csv", "w") as file:
        file.write(f"source,Tunewave\nstatement,{number}\nisrc,artist,title,amount\n")
        total = 0
        for _ in range(LINES // STATEMENTS):
            song, sale = random.randrange(RECORDINGS), random.randrange(-100, 5000)
            file.write(f"{f'GBAAA{song:07}' if song % 3 else ''},{names(song)},{amount(sale)}\n")
            earned[song] += sale
            total += sale
        file.write(f"total,{amount(total)}\n")

check_with_catalog(range(0, 60_000))
check_with_catalog(range(20_000, 90_000))

matched = sum(received.values())
parked = sum(earned.values()) - matched
assert run("status", "label").split()[:4] == ["matched", amount(matched), "parked", amount(parked)]
assert sum(cents(row["amount"]) for row in csv.DictReader(run("parked", "label").splitlines())) == parked
assert len(run("missing", "label").splitlines()) == 22
