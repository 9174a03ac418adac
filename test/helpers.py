"""What the scripts share: writing a specimen's files, and running the built program, $PROGRAM.

Each script works out the numbers that it expects by itself.
"""
import csv
import os
import struct
import subprocess
from pathlib import Path


def pgm_header(width, height, white=255):
    return b"P5 %d %d %d\n" % (width, height, white)


def pgm(width, samples, white=255, as_text=False):
    """A PGM file with these samples, row by row."""
    height = len(samples) // width
    if as_text:
        return f"P2 {width} {height} {white} {' '.join(map(str, samples))}\n".encode()
    stored = bytes(samples) if white < 256 else struct.pack(f">{len(samples)}H", *samples)
    return pgm_header(width, height, white) + stored


def make_folders(rib):
    for kind in "slices", "outlines", "damage":
        Path(rib, kind).mkdir(parents=True, exist_ok=True)


def save_slice(rib, name, scan, outline, damage=None):
    """Saves one slice's PGM or TIFF files, and returns their paths."""
    make_folders(rib)
    paths = []
    for kind, contents in ("slices", scan), ("outlines", outline), ("damage", damage):
        if contents is not None:
            ending = "pgm" if contents.startswith(b"P") else "tif"
            paths.append(Path(rib, kind, f"{name}.{ending}"))
            paths[-1].write_bytes(contents)
    return paths


def comma_list(cutoffs):
    return ",".join(map(str, cutoffs))


def run(*arguments):
    """Returns what the program prints. It has to exit with 0."""
    command = [os.environ["PROGRAM"], *map(str, arguments)]
    return subprocess.check_output(command, encoding="utf-8")


def csv_rows(output):
    return list(csv.DictReader(output.splitlines()))
