"""Writes the study that bonefold is timed on: python3 bench/make_study.py FOLDER [SLICES]

It has three ribs of 500 slices each, and takes 21 GB.
"""
import math
import multiprocessing
import random
import struct
import sys
from pathlib import Path

SIDE = 2048
AIR, BONE, NOISE = 6000, 42000, 3500

# How far out the spongy core reaches, its rock's brightness, and whether the outline is a line.
RIBS = {"dense": (0.45, 22000, False), "spongy": (0.7, 24000, False), "infilled": (0.8, 30000, True)}


def save(path, bits, rows):
    """Writes a TIFF with strips of eight rows, and its directory after its pixels."""
    strips, strip_size = SIDE // 8, SIDE * bits
    end = 8 + strips * strip_size
    tags = [(256, 1, SIDE), (257, 1, SIDE), (258, 1, bits), (262, 1, 1), (273, strips, end)]
    tags += [(278, 1, 8), (279, strips, end + 4 * strips)]
    parts = [b"II*\0", struct.pack("<I", end + 8 * strips), *rows]
    parts.append(struct.pack(f"<{2 * strips}I", *range(8, end, strip_size), *[strip_size] * strips))
    parts.append(struct.pack("<H", len(tags)))
    parts += [struct.pack("<HHII", tag, 4, count, value) for tag, count, value in tags]
    path.parent.mkdir(parents=True, exist_ok=True)
    path.write_bytes(b"".join(parts) + bytes(4))


def texture(rng, levels):
    """A long noisy row that takes the levels in turn. Pictures are made of pieces of it."""
    samples = []
    while len(samples) < 1 << 18:
        for level in levels:
            samples += [rng.gauss(level, NOISE) for _ in range(rng.randint(4, 40))]
    return struct.pack(f"<{len(samples)}H", *(max(0, min(65535, round(s))) for s in samples))


def spans(center_x, center_y, wide, tall, lean, phase):
    """Where each row of a wobbly, leaning oval starts and ends."""
    found = []
    for y in range(SIDE):
        down = (y - center_y) / tall
        half = wide * math.sqrt(max(1 - down * down, 0)) * (1 + 0.025 * math.sin(7 * down + phase))
        middle = center_x + lean * down + 10 * math.sin(5 * down - phase)
        found.append((round(middle - half), round(middle + half)))
    return found


def mask(runs):
    rows = [bytearray(SIDE) for _ in range(SIDE)]
    for y, start, end in runs:
        rows[y][start:end] = b"\xff" * (end - start)
    return rows


def line_around(section):
    for y in range(2, SIDE - 2):
        start, end = section[y]
        near = section[y - 2 : y + 3]
        yield y, start, min(end, max(span[0] for span in near) + 2)
        yield y, max(start, min(span[1] for span in near) - 2), end


def cracks_and_chips(rng, section):
    for _ in range(3):
        x, top, slope = rng.uniform(700, 1350), rng.randrange(300, 1000), rng.uniform(-0.6, 0.6)
        for y in range(top, top + rng.randrange(300, 800)):
            x += slope + rng.uniform(-1.5, 1.5)
            yield y, round(x), round(x) + rng.randint(4, 9)
    for _ in range(2):
        middle, radius = rng.randrange(400, 1650), rng.randrange(25, 70)
        x = rng.choice(section[middle])
        for y in range(middle - radius, middle + radius):
            half = math.isqrt(radius**2 - (y - middle) ** 2)
            yield y, max(x - half, 0), min(x + half, SIDE)


def make_rib(folder, slices, core, rock, is_line):
    rng = random.Random(folder.name)
    air, wall, sponge = (texture(rng, levels) for levels in ([AIR], [BONE], [BONE, rock]))
    for number in range(1, slices + 1):
        phase = number / 60
        center = (1024 + 25 * math.sin(phase), 1024 + 25 * math.cos(phase))
        size = (890 + 20 * math.cos(phase), 750 + 20 * math.sin(phase), 120 * math.sin(phase / 2))
        section = spans(*center, *size, phase)
        inner = spans(*center, *(core * length for length in size), phase)
        rows = []
        for (start, end), span in zip(section, inner):
            edges = [0, start, *(max(start, min(end, x)) for x in span), end, SIDE]
            for material, left, right in zip([air, wall, sponge, wall, air], edges, edges[1:]):
                at = 2 * rng.getrandbits(17)
                rows.append(material[at : at + 2 * (right - left)])

        name = f"{number}.tif"
        filled = ((y, *span) for y, span in enumerate(section))
        save(folder / "slices" / name, 16, rows)
        save(folder / "outlines" / name, 8, mask(line_around(section) if is_line else filled))
        if number % 2:
            save(folder / "damage" / name, 8, mask(cracks_and_chips(rng, section)))


if __name__ == "__main__":
    count = int(sys.argv[2]) if len(sys.argv) > 2 else 500
    with multiprocessing.Pool() as pool:
        pool.starmap(make_rib, [(Path(sys.argv[1], rib), count, *RIBS[rib]) for rib in RIBS])
