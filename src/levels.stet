// Boils each pixel down to one byte, its level, which says how many cutoffs its brightness reaches,
// or else that it's damaged or outside the outline.
import cpu/simd512
import ./picture { Encoding }

// The pixels in a vector.
pub const lanes = 64

// There are 32 levels, so that one shuffle can look a whole vector up in a table.
pub const level_count = 32
pub const damaged: u8 = 30
pub const outside: u8 = 31
pub const max_cutoffs = 29

// A level is found by a guess that's never too high, and then steps up to the right one. The guess
// is linear in the brightness, so evenly spaced cutoffs take just one step.
pub type Grader {
  tops: [u16; level_count],  // The greatest brightness of each level.
  highest: u16,              // The level of white.
  slope: u16 = 65_535,       // The levels that are guessed for 65,536 of brightness.
  steps: Size = 1,           // The most that a guess falls short by.
}

pub fn Grader.new(cutoffs: [u16]) -> Grader {
  require cutoffs.size <= max_cutoffs

  var tops = cutoffs.filter(cutoff => cutoff > 0).map(cutoff => cutoff - 1).sorted()
  tops.dedup()
  var grader = Grader { tops: [65_535; level_count], highest: u16(tops.size) }
  grader.tops[..tops.size].copy_from(tops)
  for level in 1..tops.size {
    steepest = ((level + 1) * 65_536 - 1) / (tops[level] - tops[0])
    grader.slope = u16(min(Int(grader.slope), steepest))
  }

  for level, top in tops {
    grader.steps = max(grader.steps, level + 1 - grader.guess(top + 1))
  }

  grader
}

inline fn Grader.guess(self, brightness: u16) -> u16 {
  min(u16((u32(brightness.saturating_sub(@tops[0])) * u32(@slope)) >> 16), @highest)
}

// Whether a level's pixels are bone at one of the cutoffs.
pub fn Grader.is_bone(self, level: u8, cutoff: u16) -> Bool {
  level < damaged and @tops[level] >= cutoff
}

// Fills `levels`, which is a whole number of vectors, from stored samples and their damage mask.
pub simd fn Grader.grade(self, stored: [u8], encoding: Encoding, damage: [u8], edit levels: [u8]) {
  require levels.size % lanes == 0
  tested claim every x in 0..levels.size {
    Int(levels[x]) == if damage[x] != 0 { damaged } else { @level_of(encoding.sample(stored, x)) }
  }

  simd512.enable()
  match encoding {
    :one_byte => @grade_as(stored, :one_byte, damage, @steps, edit levels)
    :big_endian => @grade_as(stored, :big_endian, damage, @steps, edit levels)
    :little_endian if @steps == 1 => @grade_as(stored, :little_endian, damage, 1, edit levels)
    :little_endian => @grade_as(stored, :little_endian, damage, @steps, edit levels)
  }
}

spec fn Grader.level_of(self, brightness: u16) -> Int { @tops.count(top => brightness > top) }

// Each call gets a loop of its own, with its literal arguments built in.
inline fn Grader.grade_as(
  self,
  stored: [u8],
  encoding: Encoding,
  damage: [u8],
  steps: Size,
  edit levels: [u8],
) {
  require levels.size * encoding.sample_size <= stored.size, levels.size <= damage.size

  grader = copy self  // A local stays in registers.
  var at: Size = 0
  while at + lanes <= levels.size {
    var brightness = [u16(0); lanes], level = [u16(0); lanes]
    for k in 0..lanes { brightness[k] = encoding.sample(stored, at + k) }
    for k in 0..lanes { level[k] = grader.guess(brightness[k]) }
    for _ in 0..steps {
      // Nothing is brighter than the highest level's top, so a level neither wraps nor passes 31.
      for k in 0..lanes {
        level[k] = if brightness[k] > grader.tops[level[k] & 31] { level[k] +% 1 } else { level[k] }
      }
    }

    for k in 0..lanes {
      levels[at + k] = if damage[at + k] != 0 { damaged } else { u8.wrap(level[k]) }
    }

    at += lanes
  }
}
