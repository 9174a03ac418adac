# Reviews

## 2027-01-08, of d63d37e

Two bugs, both on unusual files. None was found in the counts, strengths, calls or rankings.

### What was tried, on the built program
- About 3,000 random studies (31,000 slices) against a model written apart in Python: ring counts,
  moments, direction, strength, stretches, rankings with and without stretches, and 5,500 outlines
  that had to be refused. They had ties, blank and ragged outlines, sections off the picture's edge,
  up to 1,000 rings and 60 cutoffs, both forms of PGM, and TIFFs in both byte orders. All agreed.
- Pictures cut at every byte, 6,000 with random bytes changed, and a slice replaced or rewritten
  during 1,200 runs. None panicked, and no run mixed two versions of a file.
- Links, a pipe or a folder as a mask, one specimen inside another or given twice, a full disk for
  output, bad options, and names with commas, newlines, Arabic or bytes that aren't UTF-8.
- The largest slice, 30,000 slices, 1,000 specimens and 65,536 cutoffs, each in seconds or less.

### Bugs, worst first

**1. A two-picture TIFF stack can lose its second picture without a word.** This one has a single
directory, whose two resolution tags point to the same value:

```python
import os, struct
for d in "slices", "outlines", "damage": os.makedirs(f"rib/{d}")
tags = [(256, 4, 100), (257, 4, 100), (258, 3, 8), (259, 3, 1), (262, 3, 1), (273, 4, 16),
        (278, 4, 100), (279, 4, 10000), (282, 5, 8), (283, 5, 8)]
open("rib/slices/1.tif", "wb").write(
    b"II*\0" + struct.pack("<3I", 20016, 72, 1) + b"\xc8" * 10000 + b"\x32" * 10000 + b"\n\0"
    + b"".join(struct.pack("<HHII", t, k, 1, v) for t, k, v in tags) + bytes(4))
open("rib/outlines/1.pgm", "wb").write(b"P5 100 100 255\n" + b"\xff" * 10000)
```

- Right answer: `profile rib -c 100` refuses it as a stack. The directory doesn't account for 10,000
  bytes, which hold another picture and are over 4 KB (NOTES.md, on stacks, and rule 5).
- What it did: exited with 0 and printed `whole rib` as 100.0, though the second picture is all rock.
  A stack whose two tags each have a value of their own is refused. The file was made by hand, and I
  don't know of a scanner that writes one like it.

**2. Files that are named by position, with no extension, get another slice's mask, or the wrong order.**

```sh
mkdir -p bare/slices bare/outlines bare/damage
echo 'P2 2 1 255 200 50' > bare/slices/1.25
echo 'P2 2 1 1 1 1' > bare/outlines/1.25
echo 'P2 2 1 1 0 1' > bare/damage/1.75
```

- Right answer: `profile bare -c 100` refuses the mask 1.75, which has no slice (rule 5). It does so
  if the names end in `.pgm`. README.md allows names such as 1.25, and doesn't say that a file needs
  an extension.
- What it did: exited with 0, and put that mask on slice 1.25, which it named `1`. Compactness went
  from 50.0 to 100.0.
- Likewise, files named `-1.5`, `-0.5`, `0.5` and `1.5` should go in that order. They came out as `-0`,
  `-1`, `0`, `1`, so with `--stretches 4` the first two were in each other's stretches.

### For the owner to decide

These follow README.md or NOTES.md, but could mislead. Each run exits with 0. "The tube" is a round
section of radius 40 with a cavity of radius 20, in a picture of 100 by 100. It's 74.8% bone.

Not under README.md's limits:
1. **Positions in names don't space the slices.** Slices 0, 1, 2, 3, 50 and 100 with `--stretches 3`
   give a midshaft of `2 to 3`. Should uneven positions be refused, or used?
2. **An all-white outline means the whole picture,** and isn't named as an all-black one is. One such
   failed export in two slices took the tube to 50.1, and a sound copy beat it by 24.8 points.
3. **A crack in a filled outline can drop the cavity.** A mask of the bone alone, around an off-center
   cavity, gave 87.8. With a one-pixel crack from the cavity to the surface, it gave 100.0.
4. **A slice named `.5.pgm` is ignored** as a hidden file, though `-.5.pgm` is measured.
5. **Positions with a unit or a plus go by name:** `1.5mm, 1.25mm, 1.75mm, 1mm` and `+0, +1, -1, -2`.
   `compare --stretches` prints no slice order that would show it.
6. **A range with no step is slow on 16-bit scans.** On three ribs of the benchmark's size,
   `compare -c 26000-38000` took 108 s on four cores, and `26000-38000/600` took 0.8 s.
7. **One rib with only black outlines blanks the rest,** with `--stretches`: `Nothing to rank in a, b,
   blank.`
8. **A text PGM that's cut inside its last number is read,** so 152 became 15. That's one pixel, and
   it looks like a file with no final newline. Neither page mentions this one.

Already in README.md:

9. **A mask alone can earn a ` > `.** The tube with its core masked ranks above the same scan unmasked,
   79.9 to 74.8. With `--stretches` and the default `--max-damage`, 15 masked pixels still do it.
10. **A damage mask in black on white** took the tube to 100.0, above a rib of 93.7. The one sign is
    98.6 under `damaged`.
11. **Bad outlines that are measured:** black on white over a corner gave 0.0 for 66.9, and a line
    with a gap and a stroke across its center gave 76.6 for 74.8.
12. **Unlike calibration:** the tube beat a dimmer copy of itself by 74.8 points.
13. **`Whole rib` can reverse every stretch:** `s1 > s2` in both halves, and `s2 > s1` in all. The last
    ticket settled this.
14. **Names:** a folder `x > y` that ties with `a` ranks as `x > y, a`, and 1.10 goes before 1.9.
