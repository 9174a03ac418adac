// How many pixels of some area are intact, damaged and bone.

// `bone` has a count for each cutoff. Cavity, rock-filled or not, is the rest of `intact`.
pub data Counts { intact: Size, damaged: Size, bone: List<Size> }
  where every count in bone { count <= intact }

// The marks that a pixel can have, each of which is counted. Bone has one for each cutoff.
pub const intact_mark = 0
pub const damaged_mark = 1
pub const first_bone_mark = 2

pub spec fn Counts.mark_count(self) -> Int { first_bone_mark + @bone.size }

pub spec fn Counts.count(self, mark: Int) -> Int {
  if mark == intact_mark { return @intact }
  if mark == damaged_mark { return @damaged }
  @bone.get(mark - first_bone_mark) else 0
}

// This is written apart from the verdict's own terms, so that one slip can't change both.
pub spec fn is_more_compact(a: Counts, b: Counts) -> Bool {
  a.intact > 0
    and b.intact > 0
    and 0 < a.bone.size
    and a.bone.size == b.bone.size
    and every i in 0..a.bone.size { a.bone[i] * b.intact > b.bone[i] * a.intact }
}

// Adds up separate areas that were measured at the same cutoffs.
pub fn total(parts: [Counts], cutoff_count: Size) -> Counts {
  require every part in parts { part.bone.size == cutoff_count }
  claim result.bone.size == cutoff_count
  claim every mark in 0..result.mark_count() {
    result.count(mark) == parts.sum(part => part.count(mark))
  }

  Counts {
    intact: parts.sum(part => part.intact),
    damaged: parts.sum(part => part.damaged),
    bone: List.filled_by(cutoff_count, i => parts.sum(part => part.bone[i])),
  }
}
