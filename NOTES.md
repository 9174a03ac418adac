# Notes

## Open questions
None.

## Rules that must always hold
1. Pixel counts and integer moments match the plain, pixel-by-pixel version exactly.
2. Damaged areas count as neither bone nor cavity: what the scan shows under a damage mask, or
   outside the outline, changes no number.
3. One specimen is called more compact than another only if that holds at every cutoff tested, so even
   one tie withholds the call. In a ranking, that goes for every name before a ` > ` against every name
   after it, so two ranked specimens that get no call share a rank.
4. Every pixel of a section is in exactly one ring, and every outlined slice is in exactly one stretch.
   So the rings, the slices and the stretches each add up to the whole rib.
5. No slice or mask is passed over in silence. One that can't be read or paired stops the run. Every
   slice of a compared specimen is either in its counts, if only as unused pixels, or said to be left
   out, and never both.
6. A mask is used only for the slice that has its name.
7. A mask with no black in it is measured only if it's all one value.
8. An outline that marks all four corners is never measured, unless it's the whole picture or just its
   one-pixel frame.
9. Where there's nothing to measure, no number is printed.
10. Order decides nothing but which stretch a slice is in. Apart from that, the order of the slices
    changes no slice's numbers, no total and no call. The order of the specimens changes no shared zone
    and no rank.
11. Flipping a slice along with its masks, or turning it by a quarter, changes no ring's counts, no
    call, and not whether it's refused.
12. With `--stretches`, every specimen is counted over the same zones, and every other zone is said not
    to be shared.
13. With `--max-damage 0`, two ribs that differ only in their damage masks get no call anywhere.
14. With `--rank`, in each report, every specimen given is either ranked once or said to have nothing
    to rank, and never both.

## Other rules

### The command line
- Cutoffs are sorted, and each is tested once. One above a slice's white is refused.
- An option with a value is refused if it's given twice, so all the cutoffs go in one list. A second
  `--rank` changes nothing.
- A folder that's given twice is two specimens, so a ranking names it twice.

### Files
- A mask with no slice, or two files for one slice, is refused. Anything beside the three folders is
  ignored.
- Only an ending may differ in capitals. `A.pgm` and `a.pgm` are two slices.
- As names of slices, 1, 01 and 1.0 have the same value, and so do 0 and -0.
- All the slices in a run have to have the same value for white. Masks may have any.
- If a file's size or time changes while it's being read, its slice is measured again. The fourth time
  stops the run, and so does finding the file half written.
- No link inside a specimen can lead out of the folder that it's in.

### TIFFs
- A TIFF that's signed or turned, or has reversed bits or 0 for white, is refused, and not converted.
- A TIFF is refused as a stack if any of these holds:
  - It has a second directory.
  - Its description starts with `ImageJ=` and has a line `images=N`, where N is all digits and above 1.
    A line ends in LF, in CR LF or with the text, which ends at a zero byte.
  - The bytes that its directory doesn't account for could hold another picture, and come to 4 KB or
    more. Bytes that are pointed to twice are accounted for just once, whether as values or as strips.
- A TIFF is refused as cut short if its strips, or the values that have to be read, come to more than
  the file, even by overlapping. A description that's given twice counts once.

### Outlines
- A filled outline has to be one piece, and to surround its own center. A center on its very edge,
  even at a corner, counts as surrounded. So a speck beside it is refused, and so is a line with a gap,
  unless what's left of it still touches its own center. A broken rib needs one outline, with the break
  masked as damage.
- Just one of an outline's faults is reported: its size, or else its background, corners, pieces or
  center.

### Numbers
- Pixels are taken to be square, and of one size in every slice.
- A whole rib pools pixels, so a large slice or shared zone weighs more than a small one. It's the
  whole rib's share of bone that bears on buoyancy.
- A number with nothing to measure, as for an all-black outline, is `-`, or empty in CSV. A spread is
  `-` unless every cutoff has a number.
- A section that's equally stiff in every direction has no stiffest one. Its two strengths are for
  loads from the side and from above.

### Stretches
- A slice is outlined unless its outline is all black. So a wholly damaged one can be a rib's end, or
  the slice that's shown for its stretch.
- All-black outlines within a rib are among their stretch's slices, both for the names in its row and
  for finding its middle.
- If a rib has no outlined slice, all its stretches are empty, so no zone is shared by any specimen
  that it's compared with.
