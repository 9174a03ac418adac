// Why shrinking a run's ends, by a reciprocal, finds just the pixels that land in it.
part of rings

// Whether an entry of `only_runs` is right for a row, which has no runs unless it's `within`.
spec fn describes(runs: [Run], packed: u32, within: Bool) -> Bool {
  (runs.size == 0 or within)
    and (packed == 0
      or (runs.size == 1 and runs[0].from == (packed & 0xffff) and runs[0].to == packed >> 16))
}

// The reciprocal is a little too large, but never by enough to reach the next quotient.
proof fn reciprocal_divides(n: Int, divisor: Int, reciprocal: Int, shift: Shift) {
  scale = 1 << (32 + shift)

  require 2 <= divisor <= 2000, divisor < 4 << shift, reciprocal == scale / divisor + 1
  require 0 <= n, n / divisor <= max_side

  claim n < 1 << 27, ((n * reciprocal) >> 32) >> shift == n / divisor

  (quotient, excess) = (n / divisor, reciprocal * divisor - scale)
  prove n < 1 << 27
  prove 0 < excess <= divisor
  prove n * excess <= (1 << 27) * divisor < scale
  prove n * reciprocal * divisor == n * scale + n * excess
  scaling_keeps_order(quotient * divisor, n, scale)
  scaling_keeps_order(n, (quotient + 1) * divisor, scale)
  scaling_keeps_order(quotient * scale, n * reciprocal, divisor)
  scaling_keeps_order(n * reciprocal, (quotient + 1) * scale, divisor)
  prove quotient * scale <= n * reciprocal < (quotient + 1) * scale
}

// The first pixel that lands at `edge` or past it.
spec fn shrunk(center: Int, count: Int, k: Int, edge: Int) -> Int {
  opaque

  (2 * k * edge + center * (count - k) + count - 1) / (2 * max(count, 1))
}

proof fn last_zone_is_the_outline(rings: Rings, x: Int, y: Int) {
  claim rings.is_in_zone(rings.count, x, y) == rings.outline.has(x, y)

  prove lands(rings.center_x, rings.count, rings.count, x) == x
  prove lands(rings.center_y, rings.count, rings.count, y) == y
}
