# Reviews

## 2027-01-08, of d63d37e

Two bugs, both on unusual files. None was found in the counts, strengths, calls or rankings.

### What was tried, on the built program
- About 3,000 random studies (31,000 slices) against a model written apart in Python: ring counts,
  moments, direction, strength, stretches, rankings with and without stretches, and 5,500 outlines
  that had to be refused. They had ties, blank and ragged outlines, sections off the picture's edge,
  up to 1,000 rings and 60 cutoffs, both forms of PGM, and TIFFs in both byte orders. All agreed.
- Pictures cut at every byte, 6,000 with random bytes changed, and a slice replaced or rewritten
  during 1,200 runs. None panicked, and no run mixed two versions of a file.
- Links, a pipe or a folder as a mask, one specimen inside another or given twice, a full disk for
  output, bad options, and names with commas, newlines, Arabic or bytes that aren't UTF-8.
- The largest slice, 30,000 slices, 1,000 specimens and 65,536 cutoffs, each in seconds or less.

### Bugs, worst first

**1. A two-picture TIFF stack can lose its second picture without a word.** This one has a single
directory, whose two resolution tags point to the same value:

```python
import os, struct
for d in "slices", "outlines", "damage": os.makedirs(f"rib/{d}")
tags = [(256, 4, 100), (257, 4, 100), (258, 3, 8), (259, 3, 1), (262, 3, 1), (273, 4, 16),
        (278, 4, 100), (279, 4, 10000), (282, 5, 8), (283, 5, 8)]
open("rib/slices/1.tif", "wb").write(
    b"II*\0" + struct.pack("<3I", 20016, 72, 1) + b"\xc8" * 10000 + b"\x32" * 10000 + b"\n\0"
    + b"".join(struct.pack("<HHII", t, k, 1, v) for t, k, v in tags) + bytes(4))
open("rib/outlines/1.pgm", "wb").write(b"P5 100 100 255\n" + b"\xff" * 10000)
```

- Right answer: `profile rib -c 100` refuses it as a stack. The directory doesn't account for 10,000
  bytes, which hold another picture and are over 4 KB (NOTES.md, on stacks, and rule 5).
- What it did: exited with 0 and printed `whole rib` as 100.0, though the second picture is all rock.
  A stack whose two tags each have a value of their own is refused. The file was made by hand, and I
  don't know of a scanner that writes one like it.

**2. Files that are named by position, with no extension, get another slice's mask, or the wrong order.**

```sh
mkdir -p bare/slices bare/outlines bare/damage
echo 'P2 2 1 255 200 50' > bare/slices/1.25
echo 'P2 2 1 1 1 1' > bare/outlines/1.25
echo 'P2 2 1 1 0 1' > bare/damage/1.75
```

- Right answer: `profile bare -c 100` refuses the mask 1.75, which has no slice (rule 5). It does so
  if the names end in `.pgm`. README.md allows names such as 1.25, and doesn't say that a file needs
  an extension.
- What it did: exited with 0, and put that mask on slice 1.25, which it named `1`. Compactness went
  from 50.0 to 100.0.
- Likewise, files named `-1.5`, `-0.5`, `0.5` and `1.5` should go in that order. They came out as `-0`,
  `-1`, `0`, `1`, so with `--stretches 4` the first two were in each other's stretches.

### For the owner to decide

These follow README.md or NOTES.md, but could mislead. Each run exits with 0. "The tube" is a round
section of radius 40 with a cavity of radius 20, in a picture of 100 by 100. It's 74.8% bone.

Not under README.md's limits:
1. **Positions in names don't space the slices.** Slices 0, 1, 2, 3, 50 and 100 with `--stretches 3`
   give a midshaft of `2 to 3`. Should uneven positions be refused, or used?
2. **An all-white outline means the whole picture,** and isn't named as an all-black one is. One such
   failed export in two slices took the tube to 50.1, and a sound copy beat it by 24.8 points.
3. **A crack in a filled outline can drop the cavity.** A mask of the bone alone, around an off-center
   cavity, gave 87.8. With a one-pixel crack from the cavity to the surface, it gave 100.0.
4. **A slice named `.5.pgm` is ignored** as a hidden file, though `-.5.pgm` is measured.
5. **Positions with a unit or a plus go by name:** `1.5mm, 1.25mm, 1.75mm, 1mm` and `+0, +1, -1, -2`.
   `compare --stretches` prints no slice order that would show it.
6. **A range with no step is slow on 16-bit scans.** On three ribs of the benchmark's size,
   `compare -c 26000-38000` took 108 s on four cores, and `26000-38000/600` took 0.8 s.
7. **One rib with only black outlines blanks the rest,** with `--stretches`: `Nothing to rank in a, b,
   blank.`
8. **A text PGM that's cut inside its last number is read,** so 152 became 15. That's one pixel, and
   it looks like a file with no final newline. Neither page mentions this one.

Already in README.md:

9. **A mask alone can earn a ` > `.** The tube with its core masked ranks above the same scan unmasked,
   79.9 to 74.8. With `--stretches` and the default `--max-damage`, 15 masked pixels still do it.
10. **A damage mask in black on white** took the tube to 100.0, above a rib of 93.7. The one sign is
    98.6 under `damaged`.
11. **Bad outlines that are measured:** black on white over a corner gave 0.0 for 66.9, and a line
    with a gap and a stroke across its center gave 76.6 for 74.8.
12. **Unlike calibration:** the tube beat a dimmer copy of itself by 74.8 points.
13. **`Whole rib` can reverse every stretch:** `s1 > s2` in both halves, and `s2 > s1` in all. The last
    ticket settled this.
14. **Names:** a folder `x > y` that ties with `a` ranks as `x > y, a`, and 1.10 goes before 1.9.

## 2027-01-08, of 25e53cd

A second look at the same code, where the review above didn't go. Two more bugs: a wrong call with a
tiny margin, and a wrong refusal. The two above are still open.

### What was tried, on the release build
- The numbers in all six of `profile`'s tables, with spreads and ratios, against a new Python model on
  1,200 random ribs. They had speckled, comb and lattice outlines, slivers, sizes around a vector's
  width, whites from 1 to 65,535, 16-bit masks, and `--pixel-mm` at both ends of its range. All agreed,
  but for float error of under one part in 10⁸.
- The same ribs on the plain, development and `--no-avx512` builds, which all printed the same bytes.
- Up to 11 MB of output to a stalled pipe, a socket, a terminal and a file. It was always the same as
  on one core. An interrupt, or too low a limit on open files, never ended in exit 0.
- Paths with `.` and `..`, linked folders, misplaced options, and TIFFs with unusual tags.
- Mirrored copies, a third specimen, and whole folders replaced during a run.
- Outlines of 4,096 by 4,096 with millions of runs. The slowest, a comb in 1,000 rings, took 19 s.

### Bugs, worst first

**1. With `--stretches`, a rib can rank above its own mirror image.** Here `right` is `left` with its
scan, outline and damage all flipped. The damage is one crack, two pixels wide.

```python
import math, os
inside = lambda x, y: math.hypot(x - 49.5, y - 49.5) <= 40
scan = lambda x, y: 50 if math.hypot(x - 59.5, y - 49.5) <= 20 else 200
for rib, xs in ("left", range(100)), ("right", range(99, -1, -1)):
    for d, f in ("slices", scan), ("outlines", inside), ("damage", lambda x, y: x in (49, 50)):
        os.makedirs(f"{rib}/{d}")
        open(f"{rib}/{d}/1.pgm", "wb").write(
            b"P5 100 100 255\n" + bytes(f(x, y) for y in range(100) for x in xs))
```

- Right answer: `compare left right -c 100 --stretches 1 --rank` has them tie and share a rank, as they
  do without `--stretches`. Nothing in README.md's rules for rings or zones tells left from right, and
  TICKET.md says that specimens that can't be told apart share a rank.
- What it did: exited with 0 and printed `Whole rib: Most to least compact: right > left.` The margin
  is under 0.1 points, but a ranking doesn't show it.
- `profile` differs too: the ring `40-50%` is 53.7% bone in `left`, and 50.2% in `right`.
- Of 200 random ovals with such a crack, 96 got a ` > ` against their mirror image, at `-c 100-160/20`.
  So did the midshaft of the benchmark's `spongy`, at 12 slices, against a copy flipped top to bottom,
  with `-c 26000-38000/600 --stretches 3 --max-damage 1`. Where every zone was shared, they tied.

**2. A sound TIFF of one picture is refused as a stack, for a line in its description.**

```python
import os, struct
for d in "slices", "outlines", "damage": os.makedirs(f"one/{d}")
text = b"[projections]\nimages=1800\n\0\0"
tags = [(256, 3, 1, 2), (257, 3, 1, 1), (258, 3, 1, 8), (262, 3, 1, 1), (270, 2, len(text), 10),
        (273, 4, 1, 8), (279, 4, 1, 2)]
open("one/slices/1.tif", "wb").write(
    b"II*\0" + struct.pack("<I", 10 + len(text)) + b"\xc8\x32" + text + b"\7\0"
    + b"".join(struct.pack("<HHII", *tag) for tag in tags) + bytes(4))
open("one/outlines/1.pgm", "w").write("P2 2 1 1 1 1")
```

- Right answer: `profile one -c 100` gives 50.0, as it does with `frames=` for `images=`. README.md
  allows this file, and it's no stack by NOTES.md's rule: it has one directory and no spare bytes.
- What it did: exited with 1 and said "there's more after its first picture", which isn't so.
- ImageJ's `images=12` is refused on purpose, by a test, though NOTES.md doesn't say so. This text
  isn't ImageJ's. Even `images=1` is refused, if it ends the text or is followed by CR LF. The files
  were made by hand, and I don't know of a scanner that writes one like them.

### For the owner to decide

None of these is in the list above, whose numbers they continue. "The tube" is the same, and has a
strength of 47,043. Each run exits with 0, except where it says otherwise.

15. **A third rib can reverse the call between two others.** With `--stretches 1`, a rib that's 80.0%
    bone throughout ranks above the tube. Add a tube with a two-pixel crack across it, and rings 1 to 3
    aren't shared, so the sound tube ranks above that rib, 82.2 to 80.0. README.md's limits don't say so.
16. **One damaged pixel can hand a stretch's strength to the rib's tip.** Four slices of the tube with
    one masked pixel each, and a tip of radius 5, give a strength of 102.9 with `--stretches 1`.
17. **A folder that's replaced during a run is measured as a mix.** A rib of solid bone was swapped for
    one of solid rock, by renaming the folders, and came out at 70.0. Repointing a link does the same.
18. **So is a file that's rewritten in place with its size and time kept.** At `-c 1-65535`, a scan
    changed from white to black gave 100% at the first cutoff and 0% at the last. A damage mask cleared
    in that way stopped the run with exit 101 and `not a valid Counts`. README.md names this gap.
19. **A stray stroke on an outline cuts the strength.** A tail of 10 pixels by 1 took the tube's to
    37,634, down by a fifth, while compactness moved by 0.1.
20. **An outline with no pure black in it means the whole picture,** even if it clearly shows a section.
    Labels of 1 for the background and 2 for the section gave the tube 37.6, as did a dark gray line on
    white. The same line in black is refused.
21. **A TIFF's own scale of brightness is ignored.** Copies of the tube whose MaxSampleValue was 4,095
    and 65,535 were compared, and one won by 74.8 points. One whose ImageJ description gave an offset of
    -32,768 was 100.0 at cutoffs on that scale.
22. **`profile --stretches` doesn't name all-black outlines.** With eight of ten black, the rows were
    `0-50% (1 to 5)` and `50-100% (6 to 10)`, both 0.0 damaged. `compare` names them.
23. **More names that go out of order:** `١, ١٠, ٢, ٩` in Arabic digits, `-1.ome` before `-2.ome`, and
    `-0.1` before `-0.2` once a script has written the zero as `2.8e-17`.
24. **A mask that's set aside as `damage/1.old` is still used,** which took the tube to 100.0.
25. **Thousands separators make other cutoffs.** `-c 32,500` is 32 and 500, and two unlike 16-bit ribs
    then "tie at every cutoff". So they do with `-c 26,000-38,000`.
26. **A TIFF whose strip offset is 0** has its header read as pixels, which gave the tube 62.1.
27. **`profile`'s memory grows with slices times cutoffs:** 2 GB for 500 small slices at `-c 26000-38000`.
28. **A right-to-left mark in a folder's name** is left out of the table and the ranking, but is a
    replacement character in the sentences.
29. **A slices/ that's a link out of its specimen is refused** (exit 1), as NOTES.md says. But the
    message tells the researcher to edit package.stet, and README.md doesn't mention the rule.
