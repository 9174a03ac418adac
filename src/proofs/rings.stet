// Why shrinking a run's ends, by a reciprocal, finds just the pixels that land in it.
part of rings

// Whether an entry of `only_runs` is right for a row, which has no runs unless it's `within`.
spec fn describes(runs: [Run], packed: u32, within: Bool) -> Bool {
  (runs.size == 0 or within)
    and (packed == 0
      or (runs.size == 1 and runs[0].from == (packed & 0xffff) and runs[0].to == packed >> 16))
}

// The reciprocal is a little too large, but never by enough to reach the next quotient.
proof fn reciprocal_divides(n: Int, divisor: Int, reciprocal: Int, shift: Shift) {
  scale = 1 << (32 + shift)

  require 2 <= divisor <= 2000, divisor < 4 << shift, reciprocal == scale / divisor + 1
  require 0 <= n, n / divisor <= max_side

  claim n < 1 << 27, ((n * reciprocal) >> 32) >> shift == n / divisor

  (quotient, excess) = (n / divisor, reciprocal * divisor - scale)
  prove n * excess <= (1 << 27) * divisor < scale

  // The product is bounded from below, and then from above.
  scaling_keeps_order(quotient * scale, n * reciprocal, divisor)
  scaling_keeps_order(n * reciprocal, (quotient + 1) * scale, divisor)

  // So the two shifts, which divide by `scale`, leave just the quotient.
  prove quotient * scale <= n * reciprocal < (quotient + 1) * scale
}

// The first pixel that lands at `edge` or past it.
spec fn shrunk(center: Int, count: Int, k: Int, edge: Int) -> Int {
  opaque

  (2 * k * edge + center * (count - k) + count - 1 + Int(2 * edge > center)) / (2 * max(count, 1))
}

proof fn shrinking_undoes_landing(center: Size, count: Int, k: Int, edge: Size, pixel: Int) {
  require 1 <= k <= count
  claim (shrunk(center, count, k, edge) <= pixel) == (edge <= lands(center, count, k, pixel))
}

proof fn shrinking_stays_within(center: Size, count: Int, k: Int, edge: Size, side: Int) {
  require 1 <= k <= count, center <= 2 * side, edge <= side
  claim 0 <= shrunk(center, count, k, edge) <= side
}

proof fn last_inset_is_the_outline(rings: Rings, x: Int, y: Int) {
  claim rings.is_in_inset(rings.count, x, y) == rings.outline.has(x, y)
}

// The outline's runs that are shrunk to make row `y` of inset `k`.
spec fn Rings.sources(self, k: Int, y: Int) -> [Run] {
  @outline.runs_in(lands(@center_y, @count, k, y))
}

spec fn Rings.across(self, k: Int, edge: Int) -> Int { shrunk(@center_x, @count, k, edge) }

// Whether one of the first `n` runs has column `x`, once it's shrunk.
spec fn Rings.reaches(self, k: Int, runs: [Run], n: Int, x: Int) -> Bool {
  require n <= runs.size

  any i in 0..n { @across(k, runs[i].from) <= x < @across(k, runs[i].to) }
}

proof fn inset_is_shrunken_runs(rings: Rings, k: Int, x: Int, y: Int) {
  runs = rings.sources(k, y)

  require 1 <= k <= rings.count

  claim rings.is_in_inset(k, x, y) == rings.reaches(k, runs, runs.size, x)

  landed = lands(rings.center_x, rings.count, k, x)
  prove every run in runs {
    (rings.across(k, run.from) <= x < rings.across(k, run.to)) == (run.from <= landed < run.to)
  } by {
    shrinking_undoes_landing(rings.center_x, rings.count, k, run.from, x)
    shrinking_undoes_landing(rings.center_x, rings.count, k, run.to, x)
  }
}

// Whether a ramp shrinks any edge that's on the picture, and leaves it there.
spec fn Ramp.shrinks(self, center: Int, count: Int, k: Int, side: Coordinate) -> Bool {
  every edge in 0..side + 1 {
    @exactly(edge) == shrunk(center, count, k, edge) and 0 <= @exactly(edge) <= side
  }
}

proof fn rows_of_an_inset(rings: Rings, k: Int, y: Int) {
  center = rings.center_y

  require 1 <= k <= rings.count

  is_near =
    shrunk(center, rings.count, k, rings.top) <= y < shrunk(center, rings.count, k, rings.bottom)
  claim if is_near {
    0 <= lands(center, rings.count, k, y) < rings.outline.height()
  } else {
    rings.sources(k, y).size == 0
  }

  shrinking_undoes_landing(center, rings.count, k, rings.bottom, y)
}

pub proof fn outline_is_within_its_rows(rings: Rings, x: Int, y: Int) {
  claim if rings.outline.has(x, y) { rings.top <= y < rings.bottom }
}
