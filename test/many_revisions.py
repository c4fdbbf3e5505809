#!/usr/bin/env python3
"""Checks that 200 small revisions under a watcher don't slow down $PROGRAM's large books."""
import os, subprocess, sys, time

STATEMENTS, LINES, REVISIONS = 20, 1_000_000, 200
# With few recordings, each revision shares its spellings with all the other lines.
RECORDINGS = int(sys.argv[1]) if len(sys.argv) > 1 else 10
PROGRAM = os.environ["PROGRAM"]


def run(*args):
    return subprocess.run([PROGRAM, *args], check=True, stdout=subprocess.PIPE, text=True).stdout


def deliver(number, revision, lines, dollars):
    with open("draft", "w") as file:
        file.write(f"source,Tunewave\nstatement,{number}\nrevision,{revision}\n")
        file.write("isrc,artist,title,amount\n")
        file.writelines(f",Ana,Song {n % RECORDINGS},{dollars}\n" for n in lines)
        file.write(f"total,{len(lines) * dollars}\n")
    os.rename("draft", f"label/inbox/{number}-{revision}.csv")


def wait_for_batch(number):
    deadline = time.time() + 60
    while not os.path.exists(f"label/outbox/{number:08}.csv"):
        assert time.time() < deadline, f"batch {number} never came"
        time.sleep(0.005)


def seconds_for_status(dollars):
    """The least of a few runs' processor times, which a busy machine changes little."""
    half, times = f"{(LINES + 10 * dollars) // 2}.00", []
    for _ in range(3):
        start = os.times().children_user
        words = run("status", "label").split()
        times.append(os.times().children_user - start)
        assert words[:7] == ["matched", half, "parked", half, "total", "of", "21"], words
    return min(times)


run("init", "label")
with open("label/catalog/songs.csv", "w") as file:
    file.write("recording,isrc,artist,title\n")
    file.writelines(f"R{n},,Ana,Song {n}\n" for n in range(0, RECORDINGS, 2))
deliver("0", 1, range(10), 1)
size = LINES // STATEMENTS
for number in range(STATEMENTS):
    deliver(number + 1, 1, range(number * size, (number + 1) * size), 1)
run("scan", "label", "--settle", "50ms")
before = seconds_for_status(1)

for name in os.listdir("label/inbox"):
    os.remove(f"label/inbox/{name}")
watcher = subprocess.Popen([PROGRAM, "watch", "label", "--settle", "50ms"], stderr=subprocess.DEVNULL)
try:
    for revision in range(2, REVISIONS + 2):
        deliver("0", revision, range(10), revision)
        wait_for_batch(STATEMENTS + revision)
finally:
    watcher.kill()
    watcher.wait()

after = seconds_for_status(REVISIONS + 1)
print(f"status took {before:.2f} s before the revisions, and {after:.2f} s after")
assert after < 1.5 * before
assert run("statements", "label").splitlines()[1] == "Tunewave,0,201,10,1005.00,1005.00,2010.00"
