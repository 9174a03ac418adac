// How many pixels of some area are intact, damaged and bone.

// `bone` has a count for each cutoff. Cavity, rock-filled or not, is the rest of `intact`.
pub data Counts { intact: Size, damaged: Size, bone: List<Size> }
  where every count in bone { count <= intact }

// Adds up separate areas that were measured at the same cutoffs.
pub fn total(parts: [Counts]) -> Counts {
  require parts.size > 0

  Counts {
    intact: parts.sum(part => part.intact),
    damaged: parts.sum(part => part.damaged),
    bone: List.filled_by(parts[0].bone.size, i => parts.sum(part => part.bone[i])),
  }
}
