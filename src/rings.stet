// Divides a section into rings from its core to its surface.
//
// Zone k of n is the outline shrunk to k/n of its size about its own center, and a pixel's ring is
// the first zone that has it. So rings follow the rib's shape, and never move with the cutoff or
// the damage. Positions here are in half pixels: pixel x starts at 2x, and its middle is at 2x + 1.
import hint
import cpu/simd512
import ./band { Band, band_height }
import ./counter { batch_size }
import ./levels { lanes, outside }
import ./moments { Coordinate }
import ./region { Region, Run }

// A thousand rings are each a tenth of a percent of the way out, which is as fine as they print.
pub type RingCount = Int where 1 <= it <= 1000

// The outline doesn't surround its own center, so it has no core. Most likely its line has a gap.
pub data NoCore {}

pub type Rings {
  outline: read Region,
  count: RingCount,
  center_x: Int,
  center_y: Int,

  // The outline is within the rows `top..bottom`.
  pub readonly top: Coordinate,
  pub readonly bottom: Coordinate,

  // Each row's only run, or an empty one if it has none or several.
  only_runs: List<(u16, u16)>,
}

// Returns none for an empty outline.
pub fn Rings.of(outline: Region, count: RingCount) -> Rings? {
  var area = 0, xs = 0, ys = 0, top = outline.height(), bottom: Coordinate = 0
  var only_runs = List.filled(outline.height(), (u16(0), u16(0)))
  for y in 0..outline.height() {
    runs = outline.row(y)
    if runs is [only] { only_runs[y] = (u16(only.from), u16(only.to)) }
    for run in runs {
      (top, bottom) = (min(top, y), y + 1)
      area += run.size()
      xs += run.size() * (run.from + run.to)
      ys += run.size() * (2 * y + 1)
    }
  }

  if area == 0 { return none }
  (center_x, center_y) = (nearest(xs, area), nearest(ys, area))
  if not outline.row(center_y / 2).any(run => run.from <= center_x / 2 < run.to) { fail NoCore {} }
  Rings { outline, count, center_x, center_y, top, bottom, only_runs }
}

fn nearest(total: Int, count: Int) -> Int { (2 * total + count) / (2 * count) }

// The function (slope * i + offset) / divisor, rounded down, with a multiplication for the
// division. It's exact for a divisor of up to 2,000 and a result from 0 to 65,535, since the
// reciprocal's error then adds up to less than 1 / divisor.
type Ramp { slope: Int, offset: Int }

const ramp_bits = 40

fn Ramp.new(slope: Int, offset: Int, divisor: Int) -> Ramp {
  reciprocal = (1 << ramp_bits) / divisor + 1
  Ramp { slope: slope * reciprocal, offset: offset * reciprocal }
}

inline fn Ramp.at(self, i: Int) -> Int { (@slope * i + @offset) >> ramp_bits }

// Gives the first pixel of zone `k` that lands at or past the start of pixel i, along one axis. A
// pixel lands where its middle does when it's moved count/k times as far from the center.
fn Rings.shrinking(self, center: Int, k: RingCount) -> Ramp {
  Ramp(2 * k, center * (@count - k) + @count - 1, 2 * @count)
}

// Gives the row that row `y` + i of zone `k` lands in.
fn Rings.landing(self, y: Int, k: RingCount) -> Ramp {
  Ramp(2 * @count, @center_y * k + (2 * y + 1 - @center_y) * @count, 2 * k)
}

// One ring's pixels in a band, end to end, so that even short runs fill whole vectors.
pub type Gathered {
  pixels: List<u8> = [],
  size: Size = 0,

  // A stretch of each row that's been gathered for some ring. What was gathered apart from it has
  // been erased from the band, so no pixel is counted twice.
  taken: [(Int, Int); band_height] = [nothing; band_height],
}

const nothing = (-1, -1)

pub fn Gathered.new() -> Gathered { Gathered {} }

// Calls `visit` with each ring's index, from 0 at the core, and with its pixels in the band, among
// outside ones that make up whole batches. It may erase pixels from the band.
pub fn Rings.each_in_band(self, edit band: Band, edit ring: Gathered, visit: fn(Size, [u8])) {
  ring.pixels.grow_to(band.pixels.size + batch_size * lanes, outside)
  ring.taken = [nothing; band_height]
  for k in 1..=@count {
    down = @shrinking(@center_y, k)
    (top, bottom) = (max(down.at(@top), band.top), min(down.at(@bottom), band.top + band_height))
    if top >= bottom { continue }
    size = @gather(k, top - band.top, bottom - band.top, edit band, edit ring)
    padded = size.round_up(batch_size * lanes)
    ring.pixels[size..padded].fill(outside)
    visit(k - 1, ring.pixels[..padded])
  }
}

// Gathers what's new in zone `k` from the band's rows `first..end`, and returns its size.
simd fn Rings.gather(
  self,
  k: RingCount,
  first: Size,
  end: Size,
  edit band: Band,
  edit ring: Gathered,
) -> Size {
  require end <= band_height

  simd512.enable()
  (across, source) = (@shrinking(@center_x, k), @landing(band.top + first, k))
  var size: Size = 0
  for row in first..end {
    y = source.at(row - first)
    (from, to) = (across.at(@only_runs[y].0), across.at(@only_runs[y].1))
    (left, right) = ring.taken[row]

    // Nearly always, the zone has one run here, which covers all that's been taken.
    if from <= left and right <= to {
      start = band.offset(row, 0)
      size = append(band.pixels, start + from, start + left, edit ring.pixels, size)
      size = append(band.pixels, start + right, start + to, edit ring.pixels, size)
      ring.taken[row] = (from, to)
    } else {
      hint.cold_path()
      ring.size = size
      for run in @outline.row(y) {
        ring.add_run(edit band, row, across.at(run.from), across.at(run.to))
      }

      size = ring.size
    }
  }

  size
}

// Gathers what's new in any run.
simd fn Gathered.add_run(edit self, edit band: Band, row: Size, from: Size, to: Size) {
  hint.no_inline()
  if from == to { return }
  start = band.offset(row, 0)
  (left, right) = if @taken[row] == nothing { (Int(from), Int(from)) } else { @taken[row] }
  if to < left or right < from {
    @size = append(band.pixels, start + from, start + to, edit @pixels, @size)
    band.erase(row, from, to)
    return
  }

  @size = append(band.pixels, start + min(from, left), start + left, edit @pixels, @size)
  @size = append(band.pixels, start + right, start + max(to, right), edit @pixels, @size)
  @taken[row] = (min(from, left), max(to, right))
}

// Copies `pixels[from..to]` to `out[size..]`, and returns the new size. It copies whole vectors, so
// both need a vector to spare.
inline fn append(pixels: [u8], from: Size, to: Size, edit out: [u8], size: Size) -> Size {
  var source = from, target = size
  loop {
    out[target..target + lanes].copy_from(pixels[source..source + lanes])
    source += lanes
    target += lanes
    if source >= to { return size + (to - from) }
  }
}
