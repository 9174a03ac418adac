// Flipping a slice or turning it moves no pixel to another ring, so no tie may favor a side.
part of rings

// Any of the eight ways to lay a picture down. Rows and columns swap before either is reversed, so
// a quarter turn is a swap and one flip.
pub spec data Move { swaps: Bool, flips_x: Bool, flips_y: Bool }

// Where a position goes in a picture whose last column and row are `right` and `bottom`.
spec fn Move.of(self, x: Int, y: Int, right: Int, bottom: Int) -> (Int, Int) {
  (across, down) = if @swaps { (y, x) } else { (x, y) }
  (if @flips_x { right - across } else { across }, if @flips_y { bottom - down } else { down })
}

spec fn Move.pixel(self, x: Int, y: Int, moved: Region) -> (Int, Int) {
  @of(x, y, moved.width - 1, moved.height() - 1)
}

pub proof fn moving_keeps_each_pixel_in_its_ring(a: Rings, b: Rings, move: Move, x: Int, y: Int) {
  (width, height) = (b.outline.width, b.outline.height())
  (u, v) = (move.pixel(x, y, b.outline).0, move.pixel(x, y, b.outline).1)

  require b.count == a.count
  require (b.center_x, b.center_y) == move.of(a.center_x, a.center_y, 2 * width, 2 * height)
  require every column: Int {
    every row: Int {
      moved = move.pixel(column, row, b.outline)
      b.outline.has(moved.0, moved.1) == a.outline.has(column, row)
    }
  }

  claim b.ring_of(u, v) == a.ring_of(x, y)

  prove every k in 1..a.count + 1 { b.is_in_inset(k, u, v) == a.is_in_inset(k, x, y) } by {
    landing_is_mirrored(a.center_x, a.count, k, x, if move.swaps { height } else { width })
    landing_is_mirrored(a.center_y, a.count, k, y, if move.swaps { width } else { height })
  }
}

proof fn landing_is_mirrored(center: Int, count: Int, k: Int, pixel: Int, side: Int) {
  require 1 <= k <= count
  claim lands(2 * side - center, count, k, side - 1 - pixel)
    == side - 1 - lands(center, count, k, pixel)
}

// `total` is the sum of the pixels' middles along one axis.
pub proof fn rounding_the_center_is_mirrored(total: Size, area: u32, side: Coordinate) {
  require area > 0, total <= 2 * side * area
  claim nearest(2 * side * area - total, area) == 2 * side - nearest(total, area)
}
