#!/usr/bin/env python3
"""Ranks 300 ribs in two orders, and 12 at the most cutoffs that allow a call, by exact fractions."""
import random
from bisect import bisect_left
from fractions import Fraction
from itertools import combinations

from helpers import pgm, run, save_slice

WHITE = 65535


def make_rib(name, rng):
    bone = rng.randrange(1000)
    murky = [rng.randrange(WHITE) for _ in range(rng.randrange(8))]
    samples = sorted([WHITE] * bone + murky + [0] * (1000 - bone))
    pictures = samples, [1] * len(samples)
    save_slice(name, 1, *(pgm(len(row), row, WHITE, as_text=True) for row in pictures))
    return samples


def compare(*arguments):
    return [part.splitlines() for part in run("compare", *arguments).split("\n\n")]


def check(names, step):
    cutoffs = [*range(1, WHITE, step), WHITE]
    size = {name: len(RIBS[name]) for name in names}
    bone = {name: [size[name] - bisect_left(RIBS[name], c) for c in cutoffs] for name in names}

    def is_more_compact(a, b):
        return all(x * size[b] > y * size[a] for x, y in zip(bone[a], bone[b]))

    left = sorted(names, key=lambda name: -Fraction(sum(bone[name]), size[name]))
    ranks = []
    while left:
        ranks.append([left.pop(0)])
        while not all(is_more_compact(a, b) for a in ranks[-1] for b in left):
            ranks[-1].append(left.pop(0))

    arguments = [*names, "-c", f"1-{WHITE}/{step}"]
    table, sentences = compare(*arguments)
    rank_of = {name: number for number, rank in enumerate(ranks) for name in rank}
    pairs = zip(combinations(names, 2), sentences)
    kept = [sentence for (a, b), sentence in pairs if rank_of[a] == rank_of[b]]
    line = f"Most to least compact: {' > '.join(', '.join(rank) for rank in ranks)}."
    assert compare(*arguments, "--rank") == [table, [line, *kept]]
    return kept


rng = random.Random(1)
RIBS = {f"r{number}": make_rib(f"r{number}", rng) for number in range(300)}
for order in list(RIBS), rng.sample(list(RIBS), len(RIBS)):
    assert any("more compact" in sentence for sentence in check(order, 3000))
check(list(RIBS)[:12], 1)
