// Divides a section into rings from its core to its surface.
//
// Inset k of n is a copy of the outline, shrunk to k/n of its size about its own center, and a
// pixel's ring is the first inset that has it. So rings follow the rib's shape, and never move with
// the cutoff or the damage. Positions here are in half pixels: pixel x starts at 2x, and its middle
// is at 2x + 1.
part gathering, symmetry, proofs/gathering, proofs/rings

import masks
import cpu/simd512
import ./band { Band, band_height, margin, pixel_has_level }
import ./counter { Marks, batch_size }
import ./levels { lanes, outside }
import ./moments { Coordinate, max_side }
import ./region { Region, Run }

// A thousand rings are each a tenth of a percent of the way out, which is as fine as they print.
pub type RingCount = Int where 1 <= it <= 1000

// The outline doesn't surround its own center, so it has no core. Most likely its line has a gap.
pub data NoCore {}

pub type Rings {
  pub readonly outline: read Region,
  pub readonly count: RingCount,
  center_x: Int,
  center_y: Int,

  // The outline is within the rows `top..bottom`.
  pub readonly top: Coordinate,
  pub readonly bottom: Coordinate,

  // Each row's only run, with `to` in the high half, or 0 if the row has none or several.
  only_runs: List<u32>,
}
  claim @outline.is_in_order()
  claim 0 <= @center_x <= 2 * @outline.width and 0 <= @center_y <= 2 * @outline.height()
  claim @top <= @outline.height() and @bottom <= @outline.height()
  claim @only_runs.size == @outline.height()
  claim every y, packed in @only_runs {
    describes(@outline.runs_in(y), packed, @top <= y < @bottom)
  }

// Where a pixel's middle lands, along one axis, when it's moved count/k times as far from the
// center. If that's on an edge, it goes to the pixel that's nearer the center.
spec fn lands(center: Int, count: Int, k: Int, pixel: Int) -> Int {
  opaque

  distance = 2 * pixel + 1 - center
  (center * k + distance * count - Int(distance > 0)).floor_div(2 * max(k, 1))
}

spec fn Rings.is_in_inset(self, k: Int, x: Int, y: Int) -> Bool {
  opaque

  @outline.has(lands(@center_x, @count, k, x), lands(@center_y, @count, k, y))
}

// The one ring that a pixel of the section is in, from 0 at the core.
pub spec fn Rings.ring_of(self, x: Int, y: Int) -> Int {
  opaque

  claim 0 <= result < @count
  claim every k in 1..result + 1 { not @is_in_inset(k, x, y) }
  claim if @outline.has(x, y) { @is_in_inset(result + 1, x, y) }

  proof last_inset_is_the_outline(self, x, y)

  for ring in 0..@count - 1 {
    if @is_in_inset(ring + 1, x, y) { return ring }
  }

  @count - 1
}

// Returns none for an empty outline.
pub fn Rings.of(outline: Region, count: RingCount) -> Rings? {
  proved require outline.is_in_order()
  claim if succeeds {
    if result is some(rings) {
      identical(rings.outline, outline) and rings.count == count
    } else {
      outline.is_empty()
    }
  }

  var area = 0, xs = 0, ys = 0, top = outline.height(), bottom: Coordinate = 0
  var only_runs = List.filled(outline.height(), u32(0))
  for y in 0..outline.height() {
    invariant area >= 0 and xs >= 0 and ys >= 0 and top <= outline.height() and bottom <= y
    invariant every r in 0..y {
      describes(outline.runs_in(r), only_runs[r], top <= r < bottom)
    }

    invariant if area == 0 {
      every r in 0..y {
        every run in outline.runs_in(r) { run.size() == 0 }
      }
    }

    runs = outline.row(y)
    if runs is [only] { only_runs[y] = u32(only.from) | (u32(only.to) << 16) }
    spec (had, highest, lowest) = (area, top, bottom)
    for _i, run in runs {
      invariant area >= had and xs >= 0 and ys >= 0 and top <= highest and lowest <= bottom <= y + 1
      invariant _i == 0 or top <= y < bottom
      invariant if area == 0 {
        every j in 0.._i { runs[j].size() == 0 }
      }

      (top, bottom) = (min(top, y), y + 1)
      area += run.size()
      xs += run.size() * (run.from + run.to)
      ys += run.size() * (2 * y + 1)
    }
  }

  if area == 0 { return none }
  (center_x, center_y) = (nearest(xs, area), nearest(ys, area))
  if not surrounds(outline, center_x, center_y) { fail NoCore {} }
  Rings { outline, count, center_x, center_y, top, bottom, only_runs }
}

// The mean, to the nearest half pixel. One that's halfway goes to the pixel's middle, which is odd.
fn nearest(total: Int, count: Int) -> Int {
  rounded_up = (2 * total + count) / (2 * count)
  is_halfway = (2 * total + count) % (2 * count) == 0
  if is_halfway and rounded_up % 2 == 0 { rounded_up - 1 } else { rounded_up }
}

// Whether a point is in the outline or on its very edge, even at a corner.
fn surrounds(outline: Region, x: Int, y: Int) -> Bool {
  [(y - 1) / 2, y / 2].any(row => outline.row(row).any(run => 2 * run.from <= x <= 2 * run.to))
}

// The function (slope * i + offset) / divisor, rounded down. Vectors can't divide, so it multiplies
// by a reciprocal of 31 bits. That's exact for a result from 0 to 65,535, where nothing wraps.
//
// Ties go the other way past the center, so from i = `turn` on, the offset has `nudge` added.
type Ramp {
  slope: u32,
  offset: u32,
  turn: u32,
  nudge: i32,
  reciprocal: u32,
  shift: Shift,
  divisor: ProofOnly<Int>,
}
  claim @slope * @turn + @offset + @nudge >= 0
  claim 2 <= @divisor <= 2000 and @divisor < 4 << @shift
  claim @reciprocal == (1 << (32 + @shift)) / @divisor + 1

spec fn Ramp.exactly(self, i: Int) -> Int {
  opaque

  @dividend(i) / @divisor
}

spec fn Ramp.dividend(self, i: Int) -> Int {
  @slope * i + @offset + if i < @turn { 0 } else { @nudge }
}

type Shift = Int where 0 <= it < 32

fn Ramp.new(slope: Int, offset: Int, divisor: Int, turn: Int, nudge: i32) -> Ramp {
  require 2 <= divisor <= 2000, slope * turn + offset + nudge >= 0
  claim result.slope == slope, result.offset == offset, result.divisor == divisor
  claim result.turn == turn, result.nudge == nudge

  shift = u32(divisor).bit_width() - 2
  Ramp {
    slope: u32(slope),
    offset: u32(offset),
    turn: u32(turn),
    nudge,
    reciprocal: u32((1 << (32 + shift)) / divisor + 1),
    shift,
    divisor: proof_only(divisor),
  }
}

inline fn Ramp.at(self, i: u32) -> u32 {
  claim if @exactly(i) <= max_side { result == @exactly(i) }

  proof if @exactly(i) <= max_side {
    reciprocal_divides(@dividend(i), @divisor, @reciprocal, @shift)
  }

  offset = if i < @turn { @offset } else { @offset +% u32.wrap(@nudge) }
  u32((u64(@slope *% i +% offset) * u64(@reciprocal)) >> 32) >> @shift
}

// Gives the first pixel of inset `k` that lands at or past the start of pixel i, along one axis.
fn Rings.shrinking(self, center: Size, k: RingCount) -> Ramp {
  claim every i in 0..max_side + 1 { result.exactly(i) == shrunk(center, @count, k, i) }

  offset = center * (@count - k) + @count - 1
  Ramp(2 * k, offset, 2 * @count, turn: center / 2 + 1, nudge: 1)
}

// Gives the row that row `y` + i of inset `k` lands in.
fn Rings.landing(self, y: Int, k: RingCount) -> Ramp {
  claim every i in 0..band_height { result.exactly(i) == lands(@center_y, @count, k, y + i) }

  offset = @center_y * k + (2 * y + 1 - @center_y) * @count
  Ramp(2 * @count, offset, 2 * k, turn: max((@center_y + 1) / 2 - y, 0), nudge: -1)
}
