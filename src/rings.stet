// Divides a section into rings from its core to its surface.
//
// Zone k of n is the outline shrunk to k/n of its size about its own center, and a pixel's ring is
// the first zone that has it. So rings follow the rib's shape, and never move with the cutoff or
// the damage. Positions here are in half pixels: pixel x starts at 2x, and its middle is at 2x + 1.
part proofs/rings

import masks
import cpu/simd512
import ./band { Band, band_height }
import ./counter { batch_size }
import ./levels { lanes, outside }
import ./moments { Coordinate, max_side }
import ./region { Region, Run }

// A thousand rings are each a tenth of a percent of the way out, which is as fine as they print.
pub type RingCount = Int where 1 <= it <= 1000

// The outline doesn't surround its own center, so it has no core. Most likely its line has a gap.
pub data NoCore {}

pub type Rings {
  pub readonly outline: read Region,
  pub readonly count: RingCount,
  center_x: Int,
  center_y: Int,

  // The outline is within the rows `top..bottom`.
  pub readonly top: Coordinate,
  pub readonly bottom: Coordinate,

  // Each row's only run, with `to` in the high half, or 0 if the row has none or several.
  only_runs: List<u32>,
}
  claim @outline.is_in_order()
  claim 0 <= @center_x <= 2 * @outline.width and 0 <= @center_y <= 2 * @outline.height()
  claim @top <= @outline.height() and @bottom <= @outline.height()
  claim @only_runs.size == @outline.height()
  claim every y, packed in @only_runs {
    describes(@outline.runs_in(y), packed, @top <= y < @bottom)
  }

// Where a pixel's middle lands, along one axis, when it's moved count/k times as far from the
// center.
spec fn lands(center: Int, count: Int, k: Int, pixel: Int) -> Int {
  opaque

  (center * k + (2 * pixel + 1 - center) * count).floor_div(2 * max(k, 1))
}

spec fn Rings.is_in_zone(self, k: Int, x: Int, y: Int) -> Bool {
  opaque

  @outline.has(lands(@center_x, @count, k, x), lands(@center_y, @count, k, y))
}

// The one ring that a pixel of the section is in, from 0 at the core.
pub spec fn Rings.ring_of(self, x: Int, y: Int) -> Int {
  opaque

  claim 0 <= result < @count
  claim every k in 1..result + 1 { not @is_in_zone(k, x, y) }
  claim if @outline.has(x, y) { @is_in_zone(result + 1, x, y) }

  proof last_zone_is_the_outline(self, x, y)

  for ring in 0..@count - 1 {
    if @is_in_zone(ring + 1, x, y) { return ring }
  }

  @count - 1
}

// Returns none for an empty outline.
pub fn Rings.of(outline: Region, count: RingCount) -> Rings? {
  proved require outline.is_in_order()
  claim if succeeds {
    if result is some(rings) {
      identical(rings.outline, outline) and rings.count == count
    } else {
      outline.is_empty()
    }
  }

  var area = 0, xs = 0, ys = 0, top = outline.height(), bottom: Coordinate = 0
  var only_runs = List.filled(outline.height(), u32(0))
  for y in 0..outline.height() {
    invariant area >= 0 and xs >= 0 and ys >= 0 and top <= outline.height() and bottom <= y
    invariant only_runs.size == outline.height()
      and every r in y..only_runs.size { only_runs[r] == 0 }
    invariant every r in 0..y {
      describes(outline.runs_in(r), only_runs[r], top <= r < bottom)
    }

    invariant if area == 0 {
      every r in 0..y {
        every run in outline.runs_in(r) { run.size() == 0 }
      }
    }

    runs = outline.row(y)
    if runs is [only] { only_runs[y] = u32(only.from) | (u32(only.to) << 16) }
    prove describes(runs, only_runs[y], true)
    spec (had, highest, lowest) = (area, top, bottom)
    for _i, run in runs {
      invariant area >= had and xs >= 0 and ys >= 0 and top <= highest and lowest <= bottom <= y + 1
      invariant _i == 0 or top <= y < bottom
      invariant if area == 0 {
        every j in 0.._i { runs[j].size() == 0 }
      }

      (top, bottom) = (min(top, y), y + 1)
      area += run.size()
      xs += run.size() * (run.from + run.to)
      ys += run.size() * (2 * y + 1)
    }
  }

  if area == 0 { return none }
  (center_x, center_y) = (nearest(xs, area), nearest(ys, area))
  if not outline.row(center_y / 2).any(run => run.from <= center_x / 2 < run.to) { fail NoCore {} }
  Rings { outline, count, center_x, center_y, top, bottom, only_runs }
}

fn nearest(total: Int, count: Int) -> Int { (2 * total + count) / (2 * count) }

// The function (slope * i + offset) / divisor, rounded down. Vectors can't divide, so it multiplies
// by a reciprocal of 31 bits. That's exact for a result from 0 to 65,535, where nothing wraps.
type Ramp { slope: u32, offset: u32, reciprocal: u32, shift: Shift, divisor: ProofOnly<Int> }
  claim 2 <= @divisor <= 2000 and @divisor < 4 << @shift
  claim @reciprocal == (1 << (32 + @shift)) / @divisor + 1

spec fn Ramp.exactly(self, i: Int) -> Int { (@slope * i + @offset) / @divisor }

type Shift = Int where 0 <= it < 32

fn Ramp.new(slope: Int, offset: Int, divisor: Int) -> Ramp {
  require 2 <= divisor <= 2000
  claim result.slope == slope, result.offset == offset, result.divisor == divisor

  shift = u32(divisor).bit_width() - 2
  Ramp {
    slope: u32(slope),
    offset: u32(offset),
    reciprocal: u32((1 << (32 + shift)) / divisor + 1),
    shift,
    divisor: proof_only(divisor),
  }
}

inline fn Ramp.at(self, i: u32) -> u32 {
  claim if @exactly(i) <= max_side { result == @exactly(i) }

  proof if @exactly(i) <= max_side {
    reciprocal_divides(@slope * i + @offset, @divisor, @reciprocal, @shift)
  }

  u32((u64(@slope *% i +% @offset) * u64(@reciprocal)) >> 32) >> @shift
}

// Gives the first pixel of zone `k` that lands at or past the start of pixel i, along one axis.
fn Rings.shrinking(self, center: Int, k: RingCount) -> Ramp {
  claim every i in 0..max_side + 1 { result.exactly(i) == shrunk(center, @count, k, i) }

  Ramp(2 * k, center * (@count - k) + @count - 1, 2 * @count)
}

// Gives the row that row `y` + i of zone `k` lands in.
fn Rings.landing(self, y: Int, k: RingCount) -> Ramp {
  claim every i in 0..band_height { result.exactly(i) == lands(@center_y, @count, k, y + i) }

  Ramp(2 * @count, @center_y * k + (2 * y + 1 - @center_y) * @count, 2 * k)
}

// One ring's pixels in a band, end to end, so that even short runs fill whole vectors.
pub type Gathered {
  pixels: List<u8> = [],

  // A stretch of each row that's been gathered for some ring. What was gathered apart from it has
  // been erased from the band, so no pixel is counted twice.
  taken_from: Column = [0; band_height],
  taken_to: Column = [0; band_height],
}

// A number for each of a band's rows.
type Column = [u32; band_height]

pub fn Gathered.new() -> Gathered { Gathered {} }

// Calls `visit` with each ring's index, from 0 at the core, and with its pixels in the band, among
// outside ones that make up whole batches. It may erase pixels from the band.
pub fn Rings.each_in_band(self, edit band: Band, edit ring: Gathered, visit: fn(Size, [u8])) {
  ring.pixels.grow_to(band.pixels.size + batch_size * lanes, outside)
  (ring.taken_from, ring.taken_to) = ([0; band_height], [0; band_height])
  for k in 1..=@count {
    down = @shrinking(@center_y, k)
    top = max(Int(down.at(u32(@top))), band.top)
    bottom = min(Int(down.at(u32(@bottom))), band.top + band_height)
    if top >= bottom { continue }
    size = @gather(k, top - band.top, bottom - band.top, edit band, edit ring)
    padded = size.round_up(batch_size * lanes)
    ring.pixels[size..padded].fill(outside)
    visit(k - 1, ring.pixels[..padded])
  }
}

// Gathers what's new in zone `k` from the band's rows `first..end`, with a lane for each row.
simd fn Rings.gather(
  self,
  k: RingCount,
  first: Size,
  end: Size,
  edit band: Band,
  edit ring: Gathered,
) -> Size {
  require first < end <= band_height

  simd512.enable()
  (across, source) = (@shrinking(@center_x, k), @landing(band.top + first, k))
  var runs: Column = [0; band_height]
  for row in first..end { runs[row] = @only_runs[source.at(u32(row - first))] }

  // Nearly always, the zone has one run in a row, and it covers all that's been taken. Then what's
  // new is one piece on the left and one on the right.
  var lefts: Column = [0; band_height], left_sizes: Column = [0; band_height]
  var rights: Column = [0; band_height], right_sizes: Column = [0; band_height]
  var is_usual: Column = [0; band_height]
  for row in 0..band_height {
    (from, to) = (across.at(runs[row] & 0xffff), across.at(runs[row] >> 16))
    (taken_from, taken_to) = (ring.taken_from[row], ring.taken_to[row])
    left = if taken_from == taken_to { from } else { taken_from }
    right = if taken_from == taken_to { from } else { taken_to }
    covers = (runs[row] != 0) & (from <= left) & (right <= to)
    is_usual[row] = if covers { 1 } else { 0 }
    lefts[row] = if covers { from } else { left }
    left_sizes[row] = left -% lefts[row]
    rights[row] = right
    right_sizes[row] = if covers { to -% right } else { 0 }
  }

  for row in 0..band_height { ring.taken_from[row] = lefts[row] }
  for row in 0..band_height { ring.taken_to[row] = rights[row] +% right_sizes[row] }

  var size = u32(0), start = u32(band.offset(first, 0))
  (pixels, stride) = (band.pixels[..], band.stride)
  edit out = ring.pixels[..]
  for row in first..end {
    append(pixels, start + lefts[row], left_sizes[row], edit out, edit size)
    append(pixels, start + rights[row], right_sizes[row], edit out, edit size)
    start += stride
  }

  var unusual = u64(masks.bitmask_x32(row => is_usual[row] == 0)) >> first
  while first + masks.first_set_bit(unusual) < end {
    i = masks.first_set_bit(unusual)
    for run in @outline.row(source.at(u32(i))) {
      size =
        ring.add_run(size, edit band, first + i, across.at(u32(run.from)), across.at(u32(run.to)))
    }

    unusual = masks.clear_first_set_bit(unusual)
  }

  size
}

// Adds what's new in any run to the first `gathered` pixels, and returns how many there are then.
simd fn Gathered.add_run(
  edit self,
  gathered: u32,
  edit band: Band,
  row: Size,
  from: u32,
  to: u32,
) -> u32 {
  var size = gathered, left = @taken_from[row], right = @taken_to[row]
  if left == right { (left, right) = (from, from) }
  start = u32(band.offset(row, 0))
  if to < left or right < from {
    append(band.pixels, start + from, to - from, edit @pixels, edit size)
    band.erase(row, from, to)
    return size
  }

  if from < left {
    append(band.pixels, start + from, left - from, edit @pixels, edit size)
  }

  if right < to {
    append(band.pixels, start + right, to - right, edit @pixels, edit size)
  }

  (@taken_from[row], @taken_to[row]) = (min(from, left), max(to, right))
  size
}

// Copies `count` pixels, starting at `from`, to `out[size..]`, and adds them to `size`. It copies
// whole vectors, so both lists need one to spare.
inline fn append(pixels: [u8], from: u32, count: u32, edit out: [u8], edit size: u32) {
  copy_vector(pixels, from, edit out, size)
  if count > lanes {
    copy_vector(pixels, Int(from) + lanes, edit out, Int(size) + lanes)

    // A `while` would be unrolled, which costs more than it saves on so few passes.
    var done: Size = 2 * lanes
    loop {
      if done >= count { break }
      copy_vector(pixels, from + done, edit out, size + done)
      done += lanes
    }
  }

  size += count
}

inline fn copy_vector(pixels: [u8], from: Size, edit out: [u8], to: Size) {
  out[to..to + lanes].copy_from(pixels[from..from + lanes])
}
