"""Writes three made-up specimens into a folder: python3 demo/make_ribs.py FOLDER"""
import math
import random
import sys
from pathlib import Path

WIDTH, HEIGHT, SLICES = 200, 160, 4
BONE, NOISE = 185, 14

# How far out the spongy core reaches, and the brightness of the rock that fills it.
RIBS = {"solid": (0.3, 60), "spongy": (0.6, 60), "infilled": (0.8, 125)}


def save(path, pixel):
    path.parent.mkdir(parents=True, exist_ok=True)
    samples = bytes(pixel(x, y) for y in range(HEIGHT) for x in range(WIDTH))
    path.write_bytes(b"P5 %d %d 255\n" % (WIDTH, HEIGHT) + samples)


def make_slice(folder, number, core, rock):
    rng = random.Random(number)
    tilt = math.radians(10 + 8 * number)

    def radius(x, y):
        right, up = x - WIDTH / 2, HEIGHT / 2 - y
        along = right * math.cos(tilt) + up * math.sin(tilt)
        beside = up * math.cos(tilt) - right * math.sin(tilt)
        return math.hypot(along / (66 + 4 * number), beside / (42 + 3 * number))

    def is_crack(x, y):
        return number == 3 and abs(x - 130 - y / 4) < 4

    def brightness(x, y):
        r = radius(x, y)
        strut = math.sin(x / 2 + math.sin(y / 3)) * math.sin(y / 2 + math.sin(x / 4))
        is_bone = r <= 1 and strut > 1 - 2 * (r / core) ** 3 * (1.1 - 0.08 * number)
        level = 240 if is_crack(x, y) else BONE if is_bone else rock
        return max(0, min(255, round(level + NOISE * 2 * (rng.random() + rng.random() - 1))))

    name = f"{number}.pgm"
    save(folder / "slices" / name, brightness)
    save(folder / "outlines" / name, lambda x, y: 255 * (radius(x, y) <= 1))
    if number == 3:
        save(folder / "damage" / name, lambda x, y: 255 * is_crack(x, y))


for rib, (core, rock) in RIBS.items():
    for number in range(1, SLICES + 1):
        make_slice(Path(sys.argv[1]) / rib, number, core, rock)
