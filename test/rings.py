#!/usr/bin/env python3
"""Checks the built program's rings against counts that are worked out here, pixel by pixel.

The outline is a bent and notched oval, so rows have several runs and shrunken copies stick out.
"""
import bisect
import math
import random

from helpers import comma_list, pgm, run, save_slice

WIDTH, HEIGHT = 523, 301
rng = random.Random(1)
pixels = [(x, y) for y in range(HEIGHT) for x in range(WIDTH)]


def is_inside(x, y):
    is_notch = (y < 170 and 330 < x + y // 4 < 350) or (x < 150 and 140 < y < 146)
    return math.hypot((x - 260) / 258, (y - 150 - 40 * math.sin(x / 70)) / 110) < 1 and not is_notch


inside = {pixel for pixel in pixels if is_inside(*pixel)}
damaged = {pixel for pixel in pixels if rng.random() < 0.05}
scan = {pixel: rng.randrange(65536) for pixel in pixels}
masks = (pgm(WIDTH, [pixel in marked for pixel in pixels], 1) for marked in (inside, damaged))
save_slice("bent", 1, pgm(WIDTH, scan.values(), 65535), *masks)


def to_half_pixel(mean):
    middle = math.floor(mean) + 0.5
    return middle if abs(mean - middle) <= 0.25 else round(mean)


center = [to_half_pixel(sum(axis) / len(inside) + 0.5) for axis in zip(*inside)]
JUST_NEARER = 1 - 1e-10


def ring_of(pixel, count):
    for k in range(1, count + 1):
        scale = JUST_NEARER * count / k
        landing = (math.floor(c + (p + 0.5 - c) * scale) for p, c in zip(pixel, center))
        if tuple(landing) in inside:
            return k


def check(count, cutoffs):
    rings = {k: [] for k in range(1, count + 1)}
    for pixel in inside:
        rings[ring_of(pixel, count)].append(pixel)

    expected = []
    for k, ring in rings.items():
        intact = sorted(scan[pixel] for pixel in ring if pixel not in damaged)
        for cutoff in cutoffs:
            cavity = bisect.bisect_left(intact, cutoff)
            expected.append([k, cutoff, len(intact) - cavity, cavity, len(ring) - len(intact)])

    output = run("profile", "bent", "--csv", "rings", "--rings", count, "-c", comma_list(cutoffs))
    found = [list(map(int, line.split(",")[1:6])) for line in output.splitlines()[1:]]
    assert found == expected, count


check(1, [0, 1, 2, 3, 65535])
check(2, range(26000, 38001, 1500))
check(50, range(26000, 38001, 600))
check(7, sorted(rng.sample(range(65536), 70)))
