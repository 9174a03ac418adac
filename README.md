# bonefold

bonefold is a command for researchers who study Egypt's fossil whales. How solid a whale's ribs were is
a clue to how it controlled its buoyancy. bonefold reads scanned slices of a rib, and measures how solid
the rib is and how well it resists bending. It can also compare several ribs.

Its main measure is **compactness**, the share of a cross-section that's bone and not cavity. In a
fossil the cavities are filled with rock, so a scan has to be split at some brightness, the **cutoff**.
A pixel is bone if it's at least that bright, and otherwise it's cavity. Damaged areas count as neither.

No one cutoff is sure to be right, so you give several, and every result is shown at each of them. One
rib is called more compact than another only if that holds at every cutoff.

## A specimen's folder

Each rib, or **specimen**, is a folder with three folders in it. These are the files of a slice named 1:

    slices/1.tif     a gray cross-section, in which bone is brighter than rock
    outlines/1.tif   the section's outer surface, as one closed line or filled shape
    damage/1.tif     the damaged areas, painted in

Every slice needs an outline of the same name and size. Only damaged slices need a damage mask, but
the folder has to be there. Draw both masks in white on black, since any pixel that isn't black is
marked. Number the slices in order along the rib, and save each picture as a PGM or an uncompressed gray
TIFF. [Files in detail](#files-in-detail) has the full rules.

## Try it

From the top of this project, build the program and make three sample ribs:

    stet release -o out/bonefold
    python3 demo/make_ribs.py tmp/ribs
    cd tmp/ribs

`compare` prints each rib's compactness, and then a sentence on each pair. Here the cutoffs run from 100
to 160 in steps of 20:

    $ ../../out/bonefold compare solid spongy infilled --cutoffs 100-160/20
    Compactness, % by cutoff
    specimen  damaged   100   120   140   160  spread
    solid         1.3  94.1  94.1  94.1  93.7     0.4  ███████████████████·
    spongy        1.3  75.7  75.7  75.7  75.3     0.3  ███████████████·····
    infilled      1.3  99.8  86.5  62.5  57.3    42.6  ███████████▒▒▒▒▒▒▒▒▒
    █ bone at every cutoff   ▒ depends on the cutoff   · never bone

    solid is more compact than spongy at every cutoff, by 18.3 to 18.4 points.
    No call on solid and infilled: solid leads at 120, 140, 160; infilled leads at 100.
    No call on spongy and infilled: spongy leads at 140, 160; infilled leads at 100, 120.

`damaged` is the percentage of a rib that's masked as damage, and `spread` is how far a number moves
across the cutoffs. The rock in `infilled` is bright enough to pass for bone at the low cutoffs, so it
gets **no call** against either of the others: neither rib is said to be more compact.

A slice whose outline is all black adds nothing to its specimen, since a scan often runs on past the
rib's ends. But a failed export looks the same, so `compare` names them all, under the legend:

    All-black outlines left out of rib: 1 to 3, 7, 9 to 10.

`profile` describes one rib. It prints compactness from core to surface and along the rib, and then each
slice's strength, stiffest direction and center:

    $ ../../out/bonefold profile infilled --cutoffs 100-160/20 --rings 5 --pixel-mm 0.25
    Compactness from core to surface, % by cutoff
    ring     damaged    100   120   140   160  spread
    0-20%        0.0   99.6  66.8  12.1   1.0    98.6  ▒▒▒▒▒▒▒▒▒▒▒▒▒▒▒▒▒▒▒▒
    20-40%       0.0   99.7  69.8  15.2   4.1    95.6  █▒▒▒▒▒▒▒▒▒▒▒▒▒▒▒▒▒▒▒
    40-60%       0.0   99.6  73.3  27.3  17.5    82.2  ███▒▒▒▒▒▒▒▒▒▒▒▒▒▒▒▒▒
    60-80%       2.8   99.8  89.2  69.2  64.7    35.1  █████████████▒▒▒▒▒▒▒
    80-100%      1.4  100.0  99.7  99.2  98.7     1.3  ████████████████████

    Compactness along the rib, % by cutoff
    slice      damaged   100   120   140   160  spread
    1              0.0  99.9  88.0  66.1  61.4    38.5  ████████████▒▒▒▒▒▒▒▒
    2              0.0  99.8  86.8  64.1  59.2    40.7  ████████████▒▒▒▒▒▒▒▒
    3              4.9  99.8  86.0  61.1  55.9    44.0  ███████████▒▒▒▒▒▒▒▒▒
    4              0.0  99.8  85.4  59.8  53.9    45.8  ███████████▒▒▒▒▒▒▒▒▒
    whole rib      1.3  99.8  86.5  62.5  57.3    42.6  ███████████▒▒▒▒▒▒▒▒▒
    █ bone at every cutoff   ▒ depends on the cutoff   · never bone

    Bending strength in the stiffest direction, mm³ by cutoff
    slice  damaged   100   120   140   160  spread
    1          0.0  2678  2534  2280  2227     452
    2          0.0  3197  3003  2671  2584     613
    3          4.9  3357  3135  2712  2609     748
    4          0.0  4421  4086  3490  3358    1063

    …

## Options

| Option | Meaning |
|-|-|
| `-c`, `--cutoffs LIST` | Required. Brightnesses such as `90,110,130`, or `90-150/15` for a range in steps of 15. Both ends are tested. Span what lies between your brightest rock and your dimmest bone. |
| `--rings N` | Rings from core to surface, from 1 to 1,000. The default is 10. `compare` takes it only with `--stretches`. |
| `--stretches N` | Cuts each rib into N equal stretches, from 1 to 100. |
| `--max-damage P` | For `compare --stretches`: how much of a shared zone may be damaged, as a whole percentage from 0 to 100. The default is 5. |
| `--rank` | For `compare`: ranks the specimens in one line, with sentences only for pairs that share a rank. |
| `--pixel-mm MM` | A pixel's side. Without it, lengths are in pixels. |
| `--csv slices`, `--csv rings` | Unrounded CSV in place of the tables. `slices` has the integer moments, which are always in pixels, the second moments of area (`i_`) and the section moduli (`z_`). |

The program exits with 1 for input that it can't measure, 2 for a wrong command line and 3 if
output was lost.

## What the numbers mean

- A pixel is **intact** if it's inside the outline and isn't damaged. An intact pixel is **bone** if
  it's at least as bright as the cutoff, and otherwise it's **cavity**.
- **Compactness** is bone / (bone + cavity). A whole rib's pools the pixels of all its slices.
- **Rings** are the bands between copies of the outline that are shrunk to 1/N, 2/N and so on about
  its center. A pixel goes by its middle, and belongs to the smallest copy that has it. A middle
  that's exactly on a copy's edge goes as a point just nearer the center would. The outline's center
  is taken to the nearest half pixel, and halfway between a pixel's middle and its edge, to the middle.
  So flipping a slice along with its masks, or turning it by a quarter, changes no ring's counts.
- **Center** is the bone's centroid. **Stiffest direction** is the line along which a load bends the
  rib least, as the picture is seen on screen.
- **Strength** is the section modulus: the bone's second moment of area, over the distance from the
  bending axis to the outline's farthest point. It's of shape alone, and not of material.
- Nothing is guessed for a damaged area. It's left out of compactness, and adds nothing to the
  moments, so a damaged slice's center, direction and second moments are those of the bone that
  remains. Its strength still uses the distance to the whole outline, damaged or not.

## A ranking

`compare --rank` puts the specimens in one line:

    $ ../../out/bonefold compare solid spongy infilled -c 120-160/20 --rank
    Compactness, % by cutoff
    specimen  damaged   120   140   160  spread
    solid         1.3  94.1  94.1  93.7     0.4  ███████████████████·
    spongy        1.3  75.7  75.7  75.3     0.3  ███████████████·····
    infilled      1.3  86.5  62.5  57.3    29.2  ███████████▒▒▒▒▒▒···
    █ bone at every cutoff   ▒ depends on the cutoff   · never bone

    Most to least compact: solid > spongy, infilled.
    No call on spongy and infilled: spongy leads at 140, 160; infilled leads at 120.

- Specimens go by their mean compactness over the cutoffs, highest first, with no rounding. Equal
  means keep the order given.
- There's a ` > ` just where every specimen before it is more compact than every one after it, at
  every cutoff. So two that get no call share a rank, along with any that lie between them.
- Only pairs that share a rank get a sentence.
- Specimens with no intact pixels counted are named on a line of their own: `Nothing to rank in f, e.`
- With `--stretches`, each stretch and the whole rib get their own ranking, as in
  `0-50%: Most to least compact: a > b.`

There can still be a call within a rank. With the cutoff 100 too, `infilled` gets no call against
either of the others, so there's nowhere to put a ` > `:

    Most to least compact: solid, infilled, spongy.
    solid is more compact than spongy at every cutoff, by 18.3 to 18.4 points.
    …

## Stretch by stretch

Where the damage lies can decide a call: mask a rib's spongy core, and what's left looks more compact.
`compare --stretches` counts every rib over the same parts. It reports on each stretch, and then on the
whole rib. With three stretches, the second is the midshaft:

    $ ../../out/bonefold compare solid spongy -c 100-160/20 --stretches 3
    …

    33.3-66.7%: Compactness, % by cutoff
    specimen  unused   100   120   140   160  spread
    solid       14.5  93.2  93.2  93.2  92.8     0.4  ███████████████████·
    spongy      14.5  72.2  72.2  72.2  71.9     0.3  ██████████████······
    █ bone at every cutoff   ▒ depends on the cutoff   · never bone
    Rings not shared: 7.

    33.3-66.7%: solid is more compact than spongy at every cutoff, by 20.9 to 21.0 points.

    …

- A rib runs from its first outlined slice to its last. All-black outlines between those count toward
  its length, and those beyond are in no stretch. Each slice goes to the **stretch** that holds its
  middle, or on a border to the later one. A stretch may be empty.
- A **zone** is one ring of one stretch, pooled over its slices. Rings are numbered from 1 at the core.
- A zone is **shared** if, in every specimen given, it has an intact pixel and no more damage than
  `--max-damage`. Only the intact pixels of shared zones are counted, and `unused` is the percentage
  of a specimen's pixels in that place that aren't.

`profile --stretches` pools compactness over each stretch. A chip can turn the stiffest direction, so
strength, direction and center are those of the stretch's outlined slice with the smallest share of
damage. Ties go to the one nearest the middle, and then to the earlier.

    $ ../../out/bonefold profile infilled -c 100-160/20 --stretches 3 --pixel-mm 0.25
    …

    Compactness along the rib, % by cutoff
    stretch              damaged   100   120   140   160  spread
    0-33.3% (1)              0.0  99.9  88.0  66.1  61.4    38.5  ████████████▒▒▒▒▒▒▒▒
    33.3-66.7% (2 to 3)      2.6  99.8  86.4  62.5  57.5    42.4  ███████████▒▒▒▒▒▒▒▒▒
    66.7-100% (4)            0.0  99.8  85.4  59.8  53.9    45.8  ███████████▒▒▒▒▒▒▒▒▒
    whole rib                1.3  99.8  86.5  62.5  57.3    42.6  ███████████▒▒▒▒▒▒▒▒▒
    █ bone at every cutoff   ▒ depends on the cutoff   · never bone

    Bending strength in the stiffest direction, mm³ by cutoff
    stretch         damaged   100   120   140   160  spread
    0-33.3% (1)         0.0  2678  2534  2280  2227     452
    33.3-66.7% (2)      0.0  3197  3003  2671  2584     613
    66.7-100% (4)       0.0  4421  4086  3490  3358    1063

    …

Either CSV keeps all its rows, and gains a last column, `stretch`: its number from 1, or empty.

## Files in detail

A picture is a PGM or an uncompressed gray TIFF (not BigTIFF), of 8 or 16 bits, one to a file, and up
to 65,535 pixels on a side, which is as far as 64-bit moments reach.

A file's slice name is its whole name, less one ending of `.pgm`, `.pnm`, `.tif` or `.tiff`, in capitals
or not. It needs no ending. Names that start with a dot are ignored, but a slice name that's just a
point and digits, such as `.5`, is refused in all three folders. Write `0.5`.

Slices may be named by position, as in -2, 1.25 and 1.5. If every name in a specimen is a decimal
number (an optional minus, digits, and optionally a point and more digits), and no two have the same
value, they go along the rib by exact value, lowest first. Otherwise they go in order of name, with 9
before 10, so 1.1, 1.9, 1.10 keeps its order.

A mask that has no black pixel is refused unless it's all one value, so labels such as 1 for the
background and 2 for the section won't do. An outline that marks all four corners of its picture is
refused, unless it marks every pixel or exactly the one-pixel frame around the edge. Those two mean the
whole picture. A damage mask may mark any pixels.

## Limits

### Scans and cutoffs

- Scans that are compared have to be calibrated alike. Only a different value for white is noticed.
- A scan in which bone is darker than rock has to be inverted first.
- A TIFF's own scale of brightness is ignored, and a strip offset of 0 is read as given.
- A comma always separates cutoffs, so `32,500` is two.
- A range with no step is slow on 16-bit scans, and `profile`'s memory grows with slices times cutoffs.

### Masks

- A line with a gap that's joined to a mark over its center is measured as drawn.
- An all-white outline means the whole picture. A crack from cavity to surface in an outline leaves
  the cavity out, and a stray stroke lowers the strength.
- A damage mask in black on white isn't noticed. Nor is a black-on-white outline whose section covers
  a corner of the picture.
- Only `compare` says which outlines are all black.

### Files and names

- Slices count as evenly spaced, whatever positions their names give.
- The names 1.9 and 1.10 alone are read as decimals, so 1.10 comes first.
- Positions such as `1.5mm`, `+1` or `-.5` go by name.
- A ranking doesn't quote names, so one that has `, ` or ` > ` in it reads as two.
- Files and folders mustn't be swapped during a run.
- slices/ can't be a link out of its specimen.

### Stretches

- To be compared by stretches, ribs have to be scanned whole and from the same end.
- With `--stretches`, adding a specimen can change the shared zones, and so reverse a call between
  others.
- A stretch's least damaged slice may be the rib's tip.
- Damage within `--max-damage P` can still move a compactness by up to P points.
- `Whole rib` weighs each shared zone by the specimen's own pixels in it. So if two ribs are thickest
  in different stretches, its call can go against that of every stretch.

## What's proved, and what's tested

**The counting and the calls are proved,** for every input. Pixel counts and integer moments equal the
plain pixel-by-pixel sums, and a damaged pixel is neither bone nor cavity. Rings, slices and stretches
add up to the whole rib. One specimen is called more compact than another, or ranked above it, only if
that holds at every cutoff.

**The rest is only tested.** That's reading the command line and the files, filling outlines, working
out strength, direction and center, and printing the results. The lists below give the details.

### Where the proofs stop

What comes before and after the counting and comparing is only tested, for every rule below:
- Reading the command line.
- Finding all of a folder's slices and masks, choosing their order and having each one measured.
- Reading pixels from a file, and filling an outline and finding its center. The proofs suppose that
  a row of pixels is the same each time it's read.
- That good input gets an answer, with no refusal or panic.
- Printing the results with the right labels: the tables and their percentages, CSV, sentences,
  rankings, and the lines on slices left out and rings not shared.

### Proved of each slice

These hold for any pixels, outline, cutoffs and number of rings:
- Every ring's pixel counts, and the bone's integer moments, are exactly the plain pixel-by-pixel sums
  (src/meaning.stet). That's proved of the fast code that runs (`section.measure`), at any size.
- An undamaged pixel inside the outline is bone if it reaches the cutoff, and otherwise cavity.
- A damaged pixel is neither. What the scan shows under damage or outside the outline changes no
  count and no moment.
- Each pixel inside the outline is counted in exactly one ring, that of the smallest copy of the
  outline that has it. The rings add up to their slice.
- If an outline and its center are flipped or turned, every pixel stays in its ring (src/symmetry.stet).
  Rounding the center favors neither side. That the whole slice then has the same counts, or the same
  refusal, is only tested.
- A slice is measured with the scan, outline and damage mask that were paired for it. Each of
  those files has the slice's name, with nothing after it but one of the four endings. That no mask
  is missed, and that an ending is never kept as part of the name, is only tested.
- An outline that marks all four corners is never measured, unless it marks every pixel or exactly
  the frame.

Working out strength, direction and center from the moments is only tested.

### Proved of a specimen and of a comparison

- A specimen's counts, in all and in each ring, are the sums of its slices'. So its two profiles add
  up to the same pixels.
- Sorting loses and repeats no slice. Without `--stretches`, the same slices in any order give the
  same totals.
- `compare` puts each folder's name with that folder's counts.
- The slices listed as left out are just those that add no pixel, intact or damaged, once each and in
  order. That these are the ones with all-black outlines is only tested.
- A is called more compact than B exactly when both have intact pixels and A's fraction of bone is
  greater at every cutoff, with no rounding. It doesn't matter which is named first, and calls never
  go in a circle.
- Every pair gets a sentence, or with `--rank` just those that share a rank. It starts "A is more
  compact than B at every cutoff" if there's a call, and otherwise "No call on". The rest of it, with
  the margins or who leads where, is only tested.
- Two specimens with the same fractions of bone get no call, whatever their sizes or amounts of
  damage. But a damage mask can change those fractions, and so decide a call.

### Proved of stretches and zones

- Every outlined slice is in exactly one stretch, the one that holds its middle.
- A stretch's counts are the sums of its slices', and the stretches add up to the whole rib.
- A zone is shared exactly when, in every specimen, it has an intact pixel and no more damage than
  `--max-damage`. The order of the specimens doesn't matter.
- In each report of `compare --stretches`, every specimen is counted over those same zones, and all
  its other pixels there are set aside. The rules above for calls and sentences hold of those counts.
  Adding the damaged pixels to those set aside, for the `unused` column, is only tested.
- The rings listed for a stretch are just those that aren't shared.
- With `--max-damage 0`, which isn't the default, two ribs that differ only in their damage masks get
  no call, in any stretch or in the whole rib (src/remasking.stet).

Choosing the slice that `profile` shows for a stretch is only tested.

### Proved of a ranking

- A ranking is made from the counts of its own report.
- Each specimen is ranked once if it has intact pixels counted, and otherwise listed once as having
  nothing to rank, and never both.
- A specimen is more compact at every cutoff than each one in a lower rank. No rank could be split
  with that still true.
- Specimens go by their exact means, and equal means keep the order given.
- The order in which specimens are given changes no specimen's rank.

### Tested

- The samples in memory are the picture's, for PGM and for each layout of TIFF. The TIFF reader has
  met files from libtiff (test/libtiff/), but none from a real scanner.
- Filled outlines, their pieces, rings, counts and moments equal those of a plain pixel-by-pixel
  version (src/plain.tests) on generated slices. So do the printed ring counts and calls, on generated
  folders.
- Generated slices have the same ring counts, or are refused alike, in all eight ways that they can
  be flipped or turned.
- The printed stretches, the slices shown for them, the rings not shared, and each place's compactness
  and calls equal the plain version's, on generated ribs. test/stretches.py cuts 1,500 slices into 100
  stretches of 1,000 rings.
- Rankings equal the plain version's, on generated counts and as printed for generated ribs.
  test/ranking.py checks 300 ribs, and 12 at 65,535 cutoffs, against exact fractions.
- The built program's numbers equal plain sums at full size and at the greatest width and height
  (test/large.py), ring by ring (test/rings.py), and on a solid slice of the largest size
  (slow/largest.py, which is run by hand).
- Strength and direction, which are worked out in floats, agree with the textbook's rectangle and
  hollow ellipse.
- Generated decimal names of up to 66 digits come out in order of value, each with its own counts.
- Generated TIFFs with one directory are refused as stacks just if the bytes that nothing points to
  come to 4 KB and could hold another picture, or ImageJ's description counts more than one.
- A generated mask with no black in it, of either kind, is measured just if it's all one value.
- Damaged, unreadable, unpaired and mismatched files are refused, and no number is printed where
  there's nothing to measure.

### Checked on every run

The program checks that the shortcut for comparing a pixel with many cutoffs suits the cutoffs given,
that an outline's pixels are stored in order and lie on the picture, that no area has more bone than
intact pixels, and that other arithmetic doesn't overflow. The proofs rely on these checks, and one that
fails stops the run.

## Speed

bench/make_study.py writes a study of three ribs, each of 500 16-bit slices of 2048 by 2048, and
bench/study.sh runs its ten commands. These times are for all three ribs, with their files cached,
on four cores that have AVX-512. Built without AVX-512, the whole study takes about 4 s.

| Command | Time | Memory |
|-|-|-|
| `profile`, at 9 cutoffs and 10 rings | 0.39 s | 9 MB |
| `profile --csv slices`, at 21 cutoffs | 0.37 s | 8 MB |
| `profile --csv rings`, at 21 cutoffs and 50 rings | 0.38 s | 9 MB |
| `compare`, at 21 cutoffs | 0.27 s | 6 MB |

Over half of that is the system copying the files' bytes. Each core takes one slice, and goes down
it in bands of 32 rows, once for every 29 cutoffs:

1. Each pixel becomes one byte, which says how many cutoffs it reaches (src/levels.stet). Evenly
   spaced cutoffs are the quickest.
2. Those bytes are counted with one bit for each cutoff (src/counter.stet).
3. Counts along the columns and both diagonals give the moments (src/projections.stet), and each
   ring's pixels are gathered and counted together (src/gathering.stet).

Only a PGM in the text form is held in memory whole. One 8-bit slice of the largest size takes about
3 s and 17 MB. A picture that's only a few rows high costs as much as one of 32.

## Finding your way in the code

The program is written in Stet, and src/main.stet is the command. NOTES.md has the rules that a change
has to keep.

| Job | Modules in src/ |
|-|-|
| Finding a specimen's files | `pairing`, `ordering` |
| Reading and checking pictures | `reading`, `pgm`, `tiff`, `stacks`, `picture`, `mask`, `region` |
| Measuring slices | `measuring`, `section`, `tally`, `band`, `rings`, `bending`, and those under Speed |
| Pooling their counts | `specimen`, `stretches`, `zones` |
| Comparing specimens | `verdict`, `ranking` |
| Printing the results | `comparison`, `profile`, `export`, `tables` |

The claims are beside the code, and their lemmas are in src/proofs/. `stet prove --thorough` proves them
all afresh in about two minutes, and `stet test --thorough --scripts` runs all the tests.

A module's tests are beside it. Those in src/end_to_end/ run the whole command on a simulated machine,
and the scripts in test/ run the built program. Tests make pictures with src/samples.tests and
specimens with src/sketches.tests, and the scripts use test/helpers.py.
