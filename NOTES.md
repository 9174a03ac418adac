# Notes

## Open questions
None.

## Rules that must always hold
1. Pixel counts and integer moments match the plain, pixel-by-pixel version exactly.
2. Damaged areas count as neither bone nor cavity: what the scan shows under a damage mask, or
   outside the outline, changes no number.
3. One specimen is called more compact than another only if that holds at every cutoff tested. In a
   ranking, that goes for every name before a ` > ` against every name after it.
4. Every pixel of a section is in exactly one ring, so the profile from core to surface and the
   profile along the rib add up to the same bone.
5. No slice or mask is passed over in silence. One that can't be read or paired stops the run.
6. Where there's nothing to measure, no number is printed.
7. An outline that marks all four corners is never measured, unless it's the whole picture or just its
   one-pixel frame.
8. Every slice of a compared specimen is either in its counts or said to be left out, and never both.
   With `--stretches`, its counts include the unused pixels.
9. The order of the slices changes no slice's numbers. It changes no total and no call either, except
   by deciding which stretch a slice is in.
10. Every outlined slice is in exactly one stretch, so the stretches' counts add up to the whole rib's.
11. With `--stretches`, every specimen is counted over the same zones, in whatever order they're
    given, and every other zone is said not to be shared.
12. With `--max-damage 0`, two ribs that differ only in their damage masks get no call anywhere.
13. With `--rank`, in each report, every specimen given is either ranked once or said to have nothing
    to rank, and never both.
14. The order in which specimens are given changes no specimen's rank.
15. A mask with no black in it is measured only if it's all one value.
16. A mask is used only for the slice that has its name.
17. Flipping a slice along with its masks, or turning it by a quarter, changes no ring's counts, no
    call, and not whether it's refused.
18. "Can't be told apart" covers every pair that gets no call, so such a pair shares a rank. One rib that
    gets no call against two others puts all three in one rank, even if one of those two is more
    compact than the other. Their sentence still says so.

## Other rules
- The researcher gives the cutoffs. None is chosen automatically.
- Bone is brighter than rock. A scan in which it's darker has to be inverted first.
- Scans that are compared have to be calibrated alike, since they all get the same cutoffs.
- A whole rib pools the pixels of its slices, so a large slice weighs more than a small one.
- `Whole rib` pools the pixels of the shared zones, and doesn't weigh the zones alike, since the whole
  rib's share of bone is what bears on buoyancy.
- A folder that's given twice is two specimens, so a ranking names it twice.
- Strength uses the distance to the whole outline, damaged or not, since that's where the surface was.
- A tie at any cutoff withholds the call, as when both specimens are solid at the lowest one.
- Cutoffs are sorted, and each is tested once. One above a slice's white is refused.
- An option with a value is refused if it's given twice, so all the cutoffs go in one list. A second
  `--rank` changes nothing.
- All the slices in a run have to have the same value for white. Masks may have any.
- A mask with no slice, or two files for one slice, is refused. Anything beside the three folders is
  ignored.
- Only an ending may differ in capitals. `A.pgm` and `a.pgm` are two slices.
- If a file's size or time changes while it's being read, its slice is measured again. The fourth time
  stops the run, and so does finding the file half written.
- A link inside a specimen can't lead out of the folder that it's in, such as slices/.
- An outline may be a line or a filled shape, with no option to say which.
- Just one of an outline's faults is reported: its size, or else its background, corners, pieces or
  center.
- A filled outline has to be one piece, and to surround its own center. A center on its very edge,
  even at a corner, counts as surrounded. So a speck beside it is refused, and so is a line with a gap,
  unless what's left of it still touches its own center. A broken rib needs one outline, with the break
  masked as damage.
- An all-black outline is a slice with nothing to measure. Such a number is `-`, or empty in CSV. A
  spread is `-` unless every cutoff has a number.
- A section that's equally stiff in every direction has no stiffest one. Its two strengths are for
  loads from the side and from above.
- A TIFF that's signed or turned, or has reversed bits or 0 for white, is refused, and not converted.
- A TIFF is refused as a stack if it has a second directory, or if the bytes that its directory doesn't
  account for could hold another picture and come to 4 KB or more. Bytes that are pointed to twice
  are accounted for just once, whether as values or as strips.
- A TIFF's description tells of a stack only if it starts with `ImageJ=` and has a line `images=N`, where
  N is all digits and above 1. A line ends in LF, in CR LF or with the text, which ends at a zero byte.
- A TIFF is refused as cut short if its strips, or the values that have to be read, come to more than
  the file, even by overlapping. A description that's given twice counts once.
- As names of slices, 1, 01 and 1.0 have the same value, and so do 0 and -0.
- Slices are taken to be evenly spaced, with square pixels of one size.
- A slice is outlined unless its outline is all black. So a wholly damaged one can be a rib's end, or
  the slice that's shown for its stretch.
- All-black outlines within a rib are among their stretch's slices, both for the names in its row and
  for finding its middle.
- If a rib has no outlined slice, all its stretches are empty, so no zone is shared by any specimen
  that it's compared with.
