#!/usr/bin/env python3
"""Runs the built program, with its real vector instructions, on scans of full size.

The counts and moments are checked against sums that are worked out here, pixel by pixel.
"""
import os
import random
import struct
import time

from helpers import comma_list, csv_rows, pgm, run, save_slice


def tiff(width, height, samples):
    """A 16-bit picture in one strip, low byte first, with its directory before its pixels."""
    tags = [(256, width), (257, height), (258, 16), (262, 1), (273, 98), (278, height)]
    tags.append((279, len(samples)))
    entries = b"".join(struct.pack("<HHII", tag, 4, 1, value) for tag, value in tags)
    return b"II*\0" + struct.pack("<IH", 8, len(tags)) + entries + bytes(4) + samples


def oval(width, height, scale):
    rows = []
    for y in range(height):
        up = (2 * y + 1 - height) / height
        half = int(width / 2 * max(scale**2 - up**2, 0) ** 0.5)
        rows.append((b"\1" * (2 * half)).center(width, b"\0"))
    return b"".join(rows)


def plain(width, samples, outline, damage, cutoffs):
    """The columns from `bone` to `sum_yy`, without `compactness`, at each cutoff."""
    sums = [[0] * 6 for _ in cutoffs]
    intact = damaged = 0
    for at, (sample, is_inside, is_damaged) in enumerate(zip(samples, outline, damage)):
        if is_inside and is_damaged:
            damaged += 1
        elif is_inside:
            intact += 1
            y, x = divmod(at, width)
            for i, cutoff in enumerate(cutoffs):
                if sample >= cutoff:
                    n, sx, sy, xx, xy, yy = sums[i]
                    sums[i] = [n + 1, sx + x, sy + y, xx + x * x, xy + x * y, yy + y * y]
    return [[n, intact - n, damaged, *rest] for n, *rest in sums]


def check(name, width, height, slices, cutoffs, is_tiff):
    rng = random.Random(name)
    stored = rng.randbytes(2 * width * height)
    samples = struct.unpack(f"{'<' if is_tiff else '>'}{width * height}H", stored)
    outline, damage = oval(width, height, 1.0), bytearray(width * height)
    for at in range(0, len(damage) - 40, 1013):
        damage[at : at + 40] = b"\xff" * 40

    scan = tiff(width, height, stored) if is_tiff else pgm(width, samples, 65535)
    for path in save_slice(name, 0, scan, pgm(width, outline), pgm(width, damage)):
        for number in range(1, slices):
            os.link(path, path.with_stem(str(number)))

    start = time.monotonic()
    rows = csv_rows(run("profile", name, "--csv", "slices", "-c", comma_list(cutoffs)))
    print(f"{name}: {slices} slices of {width} by {height} in {time.monotonic() - start:.2f} s")

    columns = "bone cavity damaged sum_x sum_y sum_xx sum_xy sum_yy".split()
    assert [row["slice"] for row in rows] == [str(n) for n in range(slices) for _ in cutoffs]
    expected = plain(width, samples, outline, damage, cutoffs)
    assert [[int(row[c]) for c in columns] for row in rows] == expected * slices, name


check("stack", 2048, 2048, 200, [0, 32768, 60000], is_tiff=True)
check("widest", 65535, 5, 2, [0, 1, 32767, 65535], is_tiff=False)
check("tallest", 5, 65535, 2, [0, 1, 32767, 65535], is_tiff=True)
check("many-cutoffs", 301, 203, 2, range(0, 65536, 1700), is_tiff=False)
