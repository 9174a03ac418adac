// Boils each pixel down to one byte, its level, which says how many cutoffs its brightness reaches,
// or else that it's damaged or outside the outline.
part proofs/levels

import cpu/simd512
import ./picture { Encoding }

// The pixels in a vector.
pub const lanes = 64

// There are 32 levels, so that one shuffle can look a whole vector up in a table.
pub const level_count = 32
pub const damaged: u8 = 30
pub const outside: u8 = 31
pub const max_cutoffs = 29

// A guess at a level, which is linear in the brightness. `slope` is in levels per 65,536.
type Guess { start: u16, slope: u16, highest: u16 }

inline fn Guess.at(self, brightness: u16) -> u16 {
  min(u16((u32(brightness.saturating_sub(@start)) * u32(@slope)) >> 16), @highest)
}

// A level is found by a guess that's never too high, and then steps up to the right one. Evenly
// spaced cutoffs take just one step.
pub type Grader {
  tops: [u16; level_count],  // The greatest brightness of each level.
  guess: Guess,
  steps: u8,  // The most that a guess falls short by.
} where finds_every_level(tops, guess, steps)

fn finds_every_level(tops: [u16; level_count], guess: Guess, steps: u8) -> Bool {
  claim result == is_right(tops, guess, steps)

  for level, top in tops {
    if guess.at(top) > level { return false }
    if top < 65_535 and Int(guess.at(top + 1)) + steps <= level { return false }
  }

  tops.is_sorted() and tops[max_cutoffs] == 65_535
}

// An intact pixel's level.
pub spec fn Grader.level_of(self, brightness: u16) -> u8 {
  opaque

  claim result <= max_cutoffs
  claim every level in 0..level_count { (level < result) == (@tops[level] < brightness) }

  proof counts_a_prefix(@tops, brightness)

  u8(@tops.count(top => brightness > top))
}

// The level of a pixel that's inside the outline, given its sample of the damage mask.
pub spec fn Grader.graded(self, brightness: u16, damage: u8) -> u8 {
  if damage != 0 { damaged } else { @level_of(brightness) }
}

// Whether an intact pixel is bone at this cutoff just if its brightness reaches it.
pub spec fn Grader.splits_at(self, cutoff: u16) -> Bool {
  every brightness: u16 {
    @is_bone(@level_of(brightness), cutoff) == (brightness >= cutoff)
  }
}

pub fn Grader.new(cutoffs: [u16]) -> Grader {
  require cutoffs.size <= max_cutoffs
  claim every cutoff in cutoffs { result.splits_at(cutoff) }

  var edges = cutoffs.filter(cutoff => cutoff > 0).sorted()
  edges.dedup()
  var tops = [u16(65_535); level_count], slope = 65_535, steps = 1
  for level, edge in edges { tops[level] = edge - 1 }
  for level in 1..edges.size {
    slope = min(slope, ((level + 1) * 65_536 - 1) / (tops[level] - tops[0]))
  }

  guess = Guess { start: tops[0], slope: u16(slope), highest: u16(edges.size) }
  for level, edge in edges { steps = max(steps, level + 1 - guess.at(edge)) }
  grader = Grader { tops, guess, steps: u8(steps) }
  prove every cutoff in cutoffs { cutoff == 0 or edges.has(cutoff) }
  prove every cutoff in cutoffs { grader.splits_at(cutoff) } by {
    splits_above_a_top(grader, cutoff)
  }

  grader
}

// Whether a level's pixels are bone at one of the cutoffs.
pub fn Grader.is_bone(self, level: u8, cutoff: u16) -> Bool {
  level < damaged and @tops[level] >= cutoff
}

// Fills `levels`, which is a whole number of vectors, from stored samples and their damage mask.
pub simd fn Grader.grade(self, stored: [u8], encoding: Encoding, damage: [u8], edit levels: [u8]) {
  require levels.size % lanes == 0
  require levels.size * encoding.sample_size <= stored.size, levels.size <= damage.size
  claim every x in 0..levels.size { levels[x] == @graded(encoding.value(stored, x), damage[x]) }

  simd512.enable()
  match encoding {
    :one_byte => @grade_as(stored, :one_byte, damage, @steps, edit levels)
    :big_endian => @grade_as(stored, :big_endian, damage, @steps, edit levels)
    :little_endian if @steps == 1 => @grade_as(stored, :little_endian, damage, 1, edit levels)
    :little_endian => @grade_as(stored, :little_endian, damage, @steps, edit levels)
  }
}

// Each call gets a loop of its own, with its literal arguments built in.
inline fn Grader.grade_as(
  self,
  stored: [u8],
  encoding: Encoding,
  damage: [u8],
  steps: Size,
  edit levels: [u8],
) {
  require levels.size * encoding.sample_size <= stored.size, levels.size <= damage.size
  proved require levels.size % lanes == 0, steps == @steps
  claim every x in 0..levels.size { levels[x] == @graded(encoding.value(stored, x), damage[x]) }

  grader = copy self  // A local stays in registers.
  var at: Size = 0
  while at + lanes <= levels.size {
    invariant at % lanes == 0 and at <= levels.size

    var brightness = [u16(0); lanes], level = [u16(0); lanes]
    for k in 0..lanes { brightness[k] = encoding.sample(stored, at + k) }
    for k in 0..lanes { level[k] = grader.guess.at(brightness[k]) }
    prove every k in 0..lanes { level[k] <= @level_of(brightness[k]) <= level[k] + steps } by {
      guess_is_close(self, brightness[k])
    }

    for _step in 0..steps {
      invariant every k in 0..lanes {
        level[k] <= @level_of(brightness[k]) <= level[k] + steps - _step
      }

      // Nothing is brighter than the highest level's top, so a level neither wraps nor passes 31.
      for k in 0..lanes {
        level[k] = if brightness[k] > grader.tops[level[k] & 31] { level[k] +% 1 } else { level[k] }
      }
    }

    for k in 0..lanes {
      levels[at + k] = if damage[at + k] != 0 { damaged } else { u8.wrap(level[k]) }
    }

    at += lanes
  }
}
