#!/usr/bin/env python3
"""Ranks 300 ribs in two orders, and 12 at the most cutoffs that allow a call, by exact fractions."""
import os
import random
import subprocess
from bisect import bisect_left
from fractions import Fraction
from itertools import combinations
from pathlib import Path

WHITE = 65535


def save(path, samples):
    path.parent.mkdir(parents=True)
    path.write_text(f"P2 {len(samples)} 1 {WHITE} {' '.join(map(str, samples))}\n")


def make_rib(name, rng):
    bone = rng.randrange(1000)
    murky = [rng.randrange(WHITE) for _ in range(rng.randrange(8))]
    samples = sorted([WHITE] * bone + murky + [0] * (1000 - bone))
    save(Path(name, "slices/1.pgm"), samples)
    save(Path(name, "outlines/1.pgm"), [1] * len(samples))
    Path(name, "damage").mkdir()
    return samples


def compare(*arguments):
    report = subprocess.check_output([os.environ["PROGRAM"], "compare", *arguments], encoding="utf-8")
    return [part.splitlines() for part in report.split("\n\n")]


def check(names, step):
    cutoffs = [*range(1, WHITE, step), WHITE]
    size = {name: len(RIBS[name]) for name in names}
    bone = {name: [size[name] - bisect_left(RIBS[name], c) for c in cutoffs] for name in names}

    def is_more_compact(a, b):
        return all(x * size[b] > y * size[a] for x, y in zip(bone[a], bone[b]))

    left = sorted(names, key=lambda name: -Fraction(sum(bone[name]), size[name]))
    ranks = []
    while left:
        ranks.append([left.pop(0)])
        while not all(is_more_compact(a, b) for a in ranks[-1] for b in left):
            ranks[-1].append(left.pop(0))

    arguments = [*names, "-c", f"1-{WHITE}/{step}"]
    table, sentences = compare(*arguments)
    rank_of = {name: number for number, rank in enumerate(ranks) for name in rank}
    pairs = zip(combinations(names, 2), sentences)
    kept = [sentence for (a, b), sentence in pairs if rank_of[a] == rank_of[b]]
    line = f"Most to least compact: {' > '.join(', '.join(rank) for rank in ranks)}."
    assert compare(*arguments, "--rank") == [table, [line, *kept]]
    return kept


rng = random.Random(1)
RIBS = {f"r{number}": make_rib(f"r{number}", rng) for number in range(300)}
for order in list(RIBS), rng.sample(list(RIBS), len(RIBS)):
    assert any("more compact" in sentence for sentence in check(order, 3000))
check(list(RIBS)[:12], 1)
