#!/usr/bin/env python3
"""Checks that $PROGRAM isn't much slower when all the recordings have the same name."""
import os, subprocess

RECORDINGS = 100_000


def seconds_to_match(label, title):
    program = os.environ["PROGRAM"]
    subprocess.run([program, "init", label], check=True)
    rows = [f"GBAAA{n:07},Various,{title(n)}" for n in range(RECORDINGS)]
    with open(f"{label}/catalog/songs.csv", "w") as file:
        file.write("recording,isrc,artist,title\n")
        file.writelines(f"R{n},{row}\n" for n, row in enumerate(rows))
    with open(f"{label}/inbox/jan.csv", "w") as file:
        file.write("source,Tunewave\nstatement,jan\nisrc,artist,title,amount\n")
        file.writelines(f"{row},1\n" for row in rows)
        file.write(f"total,{RECORDINGS}\n")

    start = os.times().children_user
    subprocess.run([program, "scan", label, "--settle", "50ms"], check=True)
    seconds = os.times().children_user - start
    with open(f"{label}/outbox/00000001.csv") as file:
        assert [row.split(",")[1] for row in file][1:] == [f"R{n}" for n in range(RECORDINGS)]
    return seconds


usual = seconds_to_match("usual", lambda n: f"Song {n}")
alike = seconds_to_match("alike", lambda _: "Untitled")
assert alike < 4 * usual, f"{alike:.1f} s with one name, and {usual:.1f} s with many"
