// Divides a section into rings from its core to its surface.
//
// Zone k of n is the outline shrunk to k/n of its size about its own center, and a pixel's ring is
// the first zone that has it. So rings follow the rib's shape, and never move with the cutoff or
// the damage. Positions here are in half pixels: pixel x starts at 2x, and its middle is at 2x + 1.
import ./moments { Coordinate }
import ./region { Region, Run }

// A thousand rings are each a tenth of a percent of the way out, which is as fine as they print.
pub type RingCount = Int where 1 <= it <= 1000

// The outline doesn't surround its own center, so it has no core. Most likely its line has a gap.
pub data NoCore {}

pub type Rings { outline: read Region, count: RingCount, center_x: Int, center_y: Int }

// Returns none for an empty outline.
pub fn Rings.of(outline: Region, count: RingCount) -> Rings? {
  var area = 0, xs = 0, ys = 0
  for y in 0..outline.height() {
    for run in outline.row(y) {
      area += run.size()
      xs += run.size() * (run.from + run.to)
      ys += run.size() * (2 * y + 1)
    }
  }

  if area == 0 { return none }
  (center_x, center_y) = (nearest(xs, area), nearest(ys, area))
  if not outline.row(center_y / 2).any(run => run.from <= center_x / 2 < run.to) { fail NoCore {} }
  Rings { outline, count, center_x, center_y }
}

fn nearest(total: Int, count: Int) -> Int { (2 * total + count) / (2 * count) }

// Calls `visit` with each ring's index, from 0 at the core, and with its runs in row `y`.
pub fn Rings.each_in_row(self, y: Coordinate, visit: fn(Size, [Run])) {
  var remaining = copy @outline.row(y)
  var zone = List<Run>(), ring = List<Run>(), rest = List<Run>()
  for k in 1..=@count {
    @zone_row(k, y, edit zone)
    if zone.is_empty() { continue }
    region.split(remaining, zone, edit ring, edit rest)
    visit(k - 1, ring)
    swap(edit remaining, edit rest)
  }
}

// Replaces `zone` with row `y` of zone `k`. A pixel is in the zone if moving its middle count/k
// times as far from the center lands in the outline, so each run is one of the outline's, shrunk.
fn Rings.zone_row(self, k: RingCount, y: Coordinate, edit zone: List<Run>) {
  zone.clear()
  source_y = (@center_y * k + (2 * y + 1 - @center_y) * @count).floor_div(2 * k)
  if not (0 <= source_y < @outline.height()) { return }
  for run in @outline.row(source_y) {
    zone.push(Run { from: @shrunk(run.from, k), to: @shrunk(run.to, k) })
  }
}

// The first pixel that lands at or right of the left edge of pixel `x`.
fn Rings.shrunk(self, x: Coordinate, k: RingCount) -> Coordinate {
  ((2 * x - @center_x) * k + (@center_x - 1) * @count).ceil_div(2 * @count)
}
