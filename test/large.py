#!/usr/bin/env python3
# Runs every page of the built program, PROGRAM, on a large mill, and checks the printed lists.
# Every roll has some of yarn lot Y-0, so it reaches each carton by many routes.
# It then does the same with one batch and one carton in ten reworked.
import fcntl
import os
import pty
import random
import re
import select
import struct
import subprocess
import sys
import termios
import time

CARTONS = int(sys.argv[1]) if len(sys.argv) > 1 else 200_000
BATCHES, ROLLS, YARNS = CARTONS // 20, CARTONS // 2, CARTONS // 200
COMMAND = [os.environ["PROGRAM"], "lots.csv", "transfers.csv"]


def write_records():
    rng = random.Random(1)
    with open("lots.csv", "w") as lots, open("transfers.csv", "w") as transfers:
        lots.write("lot,stage,kg,customer,mark\n")
        transfers.write("from,to,kg\n")
        for yarn in range(YARNS):
            lots.write(f"Y-{yarn},yarn,100000000,,\n")
        for roll in range(ROLLS):
            lots.write(f"R-{roll},roll,{101 if roll == 7 else 100},,\n")
            transfers.write(f"Y-0,R-{roll},30\nY-{rng.randrange(1, YARNS)},R-{roll},70\n")
            transfers.write(f"R-{roll},D-{roll // 10},100\n")
        for batch in range(BATCHES):
            lots.write(f"D-{batch},batch,1000,,\n")
        for carton in range(CARTONS):
            mark = "good" if carton % 2 else ""
            lots.write(f"C-{carton},carton,48,Customer {rng.randrange(500)},{mark}\n")
            for batch in (carton // 20, (carton // 20 + 1) % BATCHES):
                transfers.write(f"D-{batch},C-{carton},25\n")
        # Two gaps: a roll that's in every batch, and a carton that's on no list.
        lots.write("R-gap,roll,0,,\nC-gap,carton,0,,\n")
        for batch in range(BATCHES):
            transfers.write(f"R-gap,D-{batch},0\n")


# Every tenth batch goes into the next such batch, and so do the cartons, last step first.
def add_rework():
    with open("transfers.csv", "a") as transfers:
        for batch in reversed(range(19, BATCHES, 10)):
            transfers.write(f"D-{batch - 10},D-{batch},0\n")
        for carton in reversed(range(10, CARTONS, 10)):
            transfers.write(f"C-{carton - 10},C-{carton},48\n")


# Types the keys, and waits until the output, less its escape sequences, matches a pattern.
def press(terminal, keys, expected):
    start, output = time.monotonic(), b""
    os.write(terminal, keys.encode())
    while not re.search(expected.encode(), re.sub(rb"\x1b\[[0-9;?]*[A-Za-z]", b"", output)):
        assert select.select([terminal], [], [], 60)[0], f"it didn't show {expected}: {output}"
        output += os.read(terminal, 1 << 16)
    print(f"{time.monotonic() - start:6.2f} s  {expected}")


# Y-0's list by dye batch has the rows of its plain list, and names every batch.
def check_by_batch(plain_lines):
    with open("affected-Y-0-by-batch.txt") as printed:
        heading, *groups, ending = printed.read().split("\n\n")
    os.remove("affected-Y-0-by-batch.txt")
    assert heading.splitlines() == plain_lines[:3]
    batches, all_rows = [], []
    for group in groups:
        line, _, *rows = group.splitlines()
        batch, count, kg = re.fullmatch(r"Dye batch D-(\d+): (\S+) cartons?, (\S+) kg", line).groups()
        assert (count, kg) == (f"{len(rows):,}", f"{sum(int(row.split()[1]) for row in rows):,}")
        batches.append(int(batch))
        all_rows += rows
    assert batches == sorted(set(batches))
    assert sorted(map(str.split, all_rows)) == sorted(map(str.split, plain_lines[5:]))
    assert {*batches, *map(int, re.findall(r"D-(\d+)", ending))} == set(range(BATCHES))


# Returns the lines of Y-0's list, which the steps have to print both ways.
def run(steps):
    terminal, child_end = pty.openpty()
    fcntl.ioctl(terminal, termios.TIOCSWINSZ, struct.pack("HHHH", 24, 100, 0, 0))
    child = subprocess.Popen(COMMAND, stdin=child_end, stdout=child_end, start_new_session=True)
    try:
        for keys, expected in steps:
            press(terminal, keys, expected)
        os.write(terminal, b"q")
        while child.poll() is None:
            if select.select([terminal], [], [], 0.1)[0]:
                os.read(terminal, 1 << 16)
        assert child.returncode == 0
    finally:
        child.kill()

    with open("affected-Y-0.txt") as printed:
        lines = printed.read().splitlines()
    os.remove("affected-Y-0.txt")
    assert lines[2] == "Records are incomplete: 1 other carton can't be ruled out."
    names = [line.split()[0] for line in lines[5:]]
    assert sorted(names) == sorted(f"C-{carton}" for carton in range(CARTONS))
    check_by_batch(lines)
    return lines


print_list = [
    ("/Y-0\r\r", "Tracing yarn lot Y-0"),
    ("a", f"{CARTONS:,} cartons"),
    ("p", "affected-Y-0.txt"),
    ("d", "by-batch.txt"),
]

write_records()
run([
    ("", "1 flagged for weight"),
    ("w", "Weighs 1 kg more"),
    ("/C-40\rb\r", "Tracing carton C-40"),
    ("s", "Sources that every"),
    ("/C-9000\rb\r", "Tracing carton C-9000"),
    ("s", f"Y-0 +yarn lot +{CARTONS // 2:,} +{CARTONS:,}"),
    *print_list,
])

# Nearly every roll and batch leads to the last repacked carton, as does each one before it.
add_rework()
last, emptied = CARTONS - 10, CARTONS // 10 - 1
lines = run([
    ("", "1 flagged for weight"),
    (f"/C-{last}\rb\r", "repacked from"),
    ("s", f"C-{last - 10} *carton *0 *2"),
    ("/C-0\ra", f"{emptied + 1:,} cartons, 48 kg"),
    *print_list,
])
assert lines[1].startswith(f"{CARTONS:,} cartons, {48 * (CARTONS - emptied):,} kg: ")
assert lines[1].endswith(f" 0 not shipped, {emptied:,} emptied.")
assert sum(int(line.split()[1]) for line in lines[5:]) == 48 * (CARTONS - emptied)

with open("transfers.csv", "a") as transfers:
    transfers.write(f"C-{last},C-0,1\n")
refusal = subprocess.run(COMMAND, capture_output=True, text=True)
assert refusal.returncode == 1 and f"loop (C-{last} → C-0 → C-10 → " in refusal.stderr
assert refusal.stderr.endswith(f" → C-{last}): give the reworked lot a new name\n")
