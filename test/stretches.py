#!/usr/bin/env python3
"""Cuts two ribs of 1,500 slices into the most stretches and rings. They differ only in damage."""
import csv
import os
import random
import subprocess
from pathlib import Path

SIDE, SLICES, STRETCHES, RINGS = 24, 1500, 100, 1000
AREA, LENGTH = SIDE * SIDE, SLICES // STRETCHES


def save(path, samples):
    Path(path).write_bytes(b"P5 %d %d 255\n" % (SIDE, SIDE) + bytes(samples))


def run(arguments):
    options = f"{arguments} -c 128 --stretches {STRETCHES} --rings {RINGS}"
    return subprocess.check_output([os.environ["PROGRAM"], *options.split()], encoding="utf-8")


def unshared_rings(table):
    runs = table.splitlines()[-1].removeprefix("Rings not shared: ").removesuffix(".").split(", ")
    ends = [[int(end) for end in text.split(" to ")] for text in runs]
    return {ring for pair in ends for ring in range(pair[0], pair[-1] + 1)}


for rib in "clean", "chipped":
    for kind in "slices", "outlines", "damage":
        Path(rib, kind).mkdir(parents=True)

rng = random.Random(1)
for number in range(SLICES):
    scan, chip = rng.randbytes(AREA), rng.randrange(AREA)
    save(f"chipped/damage/{number}.pgm", (at == chip for at in range(AREA)))
    for rib in "clean", "chipped":
        save(f"{rib}/slices/{number}.pgm", scan)
        save(f"{rib}/outlines/{number}.pgm", [1] * AREA)

# Every slice is equally damaged, so each stretch shows its middle one.
profile = run("profile chipped")
for k in range(STRETCHES):
    first = k * LENGTH
    assert profile.count(f"\n{k}-{k + 1}% ({first} to {first + LENGTH - 1}) ") == 1
    assert profile.count(f"\n{k}-{k + 1}% ({first + LENGTH // 2}) ") == 4

intact, damaged = ([set() for _ in range(STRETCHES)] for _ in range(2))
rows = run("profile chipped --csv rings").splitlines()[1:]
assert len(rows) == SLICES * RINGS
for name, ring, _, _, _, damage, compactness, stretch in csv.reader(rows):
    k = int(name) // LENGTH
    assert int(stretch) == k + 1
    if compactness:
        intact[k].add(int(ring))
    if damage != "0":
        damaged[k].add(int(ring))

parts = run("compare clean chipped --max-damage 0").rstrip().split("\n\n")
places = [f"{k}-{k + 1}%" for k in range(STRETCHES)] + ["Whole rib"]
tie = "No call on clean and chipped: they tie at every cutoff."
assert parts[1::2] == [f"{place}: {tie}" for place in places]
for k in range(STRETCHES):
    assert unshared_rings(parts[2 * k]) == set(range(1, RINGS + 1)) - (intact[k] - damaged[k])
