#!/usr/bin/env python3
"""Cuts two ribs of 1,500 slices into the most stretches and rings. They differ only in damage."""
import csv
import random

from helpers import pgm, run, save_slice

SIDE, SLICES, STRETCHES, RINGS = 24, 1500, 100, 1000
AREA, LENGTH = SIDE * SIDE, SLICES // STRETCHES
OPTIONS = "-c", 128, "--stretches", STRETCHES, "--rings", RINGS


def unshared_rings(table):
    groups = table.splitlines()[-1].removeprefix("Rings not shared: ").removesuffix(".").split(", ")
    ends = [[int(end) for end in text.split(" to ")] for text in groups]
    return {ring for pair in ends for ring in range(pair[0], pair[-1] + 1)}


rng = random.Random(1)
outline = pgm(SIDE, [1] * AREA)
for number in range(SLICES):
    scan, chip = pgm(SIDE, rng.randbytes(AREA)), rng.randrange(AREA)
    save_slice("clean", number, scan, outline)
    save_slice("chipped", number, scan, outline, pgm(SIDE, [at == chip for at in range(AREA)]))

# Every slice is equally damaged, so each stretch shows its middle one.
profile = run("profile", "chipped", *OPTIONS)
for k in range(STRETCHES):
    first = k * LENGTH
    assert profile.count(f"\n{k}-{k + 1}% ({first} to {first + LENGTH - 1}) ") == 1
    assert profile.count(f"\n{k}-{k + 1}% ({first + LENGTH // 2}) ") == 4

intact, damaged = ([set() for _ in range(STRETCHES)] for _ in range(2))
rows = run("profile", "chipped", "--csv", "rings", *OPTIONS).splitlines()[1:]
assert len(rows) == SLICES * RINGS
for name, ring, _, _, _, damage, compactness, stretch in csv.reader(rows):
    k = int(name) // LENGTH
    assert int(stretch) == k + 1
    if compactness:
        intact[k].add(int(ring))
    if damage != "0":
        damaged[k].add(int(ring))

parts = run("compare", "clean", "chipped", "--max-damage", 0, *OPTIONS).rstrip().split("\n\n")
places = [f"{k}-{k + 1}%" for k in range(STRETCHES)] + ["Whole rib"]
tie = "No call on clean and chipped: they tie at every cutoff."
assert parts[1::2] == [f"{place}: {tie}" for place in places]
for k in range(STRETCHES):
    assert unshared_rings(parts[2 * k]) == set(range(1, RINGS + 1)) - (intact[k] - damaged[k])
