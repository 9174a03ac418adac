#!/usr/bin/env python3
"""Checks a solid slice of the largest size against formulas: PROGRAM=tmp/main slow/largest.py

Its files are sparse, but reading them can fill 8 GB of the disk cache, so the gate leaves it out.
"""
import os
import sys
import tempfile
from pathlib import Path

sys.path.insert(0, str(Path(__file__).resolve().parents[1] / "test"))
from helpers import csv_rows, make_folders, pgm_header, run

SIDE = 65535
HEADER = pgm_header(SIDE, SIDE)


def sheet(folder, kind):
    return csv_rows(run("profile", folder, "-c", 0, "--rings", 3, "--csv", kind))


with tempfile.TemporaryDirectory() as rib:
    make_folders(rib)
    with open(Path(rib, "slices/1.pgm"), "wb") as scan:
        scan.write(HEADER)
        scan.truncate(len(HEADER) + SIDE * SIDE)

    # The outline is a line around the picture's edge.
    with open(Path(rib, "outlines/1.pgm"), "wb") as outline:
        outline.write(HEADER + b"\1" * (SIDE + 1))
        for _ in range(SIDE - 2):
            outline.seek(SIDE - 2, os.SEEK_CUR)
            outline.write(b"\1\1")
        outline.write(b"\1" * (SIDE - 1))

    xs, squares = sum(range(SIDE)), sum(x * x for x in range(SIDE))
    [row] = sheet(rib, "slices")
    found = [int(row[column]) for column in "bone sum_x sum_y sum_xx sum_xy sum_yy".split()]
    assert found == [SIDE**2, SIDE * xs, SIDE * xs, SIDE * squares, xs**2, SIDE * squares]

    # The second copy's edges run through pixels' middles, and it has those on both sides.
    core, second = (SIDE // 3) ** 2, (2 * SIDE // 3 + 1) ** 2
    found = [int(ring["bone"]) for ring in sheet(rib, "rings")]
    assert found == [core, second - core, SIDE**2 - second]
