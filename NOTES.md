# Notes

## Open questions
SPEC.md is a brief, so these were decided without the owner.

- **Which cutoffs are plausible?** The researcher has to give them. An automatic threshold assumes
  two materials in fair amounts, and would cut a nearly solid rib's bone in half.
- **Is bone always brighter than the rock?** It's taken to be. A scan in which it's darker has to be
  inverted first.
- **Are two scans' brightnesses comparable?** A comparison uses the same cutoffs for every specimen,
  so it assumes that they were calibrated alike. Only a different value for white can be noticed.
- **What is a whole specimen's compactness?** It's all of its bone over all of its intact area, so a
  large slice weighs more than a small one. The mean of the slices' fractions could rank otherwise.
- **How far away is the surface of a damaged slice?** Strength uses the whole outline, so there damage
  has the same effect as cavity. Using only the intact pixels could make a half-masked slice three
  times as strong.

## Rules that must always hold
1. Pixel counts and integer moments match the plain, pixel-by-pixel version exactly.
2. Damaged areas count as neither bone nor cavity: what the scan shows under a damage mask, or
   outside the outline, changes no number.
3. One specimen is called more compact than another only if that holds at every cutoff tested.
4. Every pixel of a section is in exactly one ring, so the profile from core to surface and the
   profile along the rib add up to the same bone.
5. No slice or mask is passed over in silence. One that can't be read or paired stops the run.
6. Where there's nothing to measure, no number is printed.
7. An outline that marks all four corners is never measured, unless it's the whole picture or just its
   one-pixel frame.
8. Every slice of a compared specimen is either in its counts or said to be left out, and never both.
9. The order of the slices changes no slice's numbers, no total and no call.

## Other rules
- A tie at any cutoff withholds the call, as when both specimens are solid at the lowest one.
- Cutoffs are sorted, and each is tested once. One above a slice's white is refused.
- An option that's given twice is refused, so all the cutoffs go in one list.
- All the slices in a run have to have the same value for white. Masks may have any.
- A mask with no slice, or two files for one slice, is refused. Names that start with a dot are
  ignored, and so is anything beside the three folders.
- If a file's size or time changes while it's being read, its slice is measured again. The fourth time
  stops the run, and so does finding the file half written.
- A link inside a specimen can't lead out of the folder that it's in, such as slices/.
- An outline may be a line or a filled shape, with no option to say which.
- Of an outline's faults, the first of these is reported: its size, its corners, its pieces, its center.
- A filled outline has to be one piece, and to surround its own center, which is taken to the nearest
  half pixel. So a speck beside it is refused, and so is a line with a gap, unless what's left of it
  still covers its own center. A broken rib needs one outline, with the break masked as damage.
- An all-black outline is a slice with nothing to measure. Such a number is `-`, or empty in CSV. A
  spread is `-` unless every cutoff has a number.
- A section that's equally stiff in every direction has no stiffest one. Its two strengths are for
  loads from the side and from above.
- A TIFF that's signed or turned, or has reversed bits or 0 for white, is refused, and not converted.
- A TIFF is refused as a stack if it has a second directory, or if the bytes that its directory doesn't
  account for could hold another picture and come to 4 KB or more.
- Slices are taken to be evenly spaced, with square pixels of one size.
