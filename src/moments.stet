// Exact sums over the coordinates of a set of pixels. x runs right and y down, both from 0.

// The longest side at which the sum of x² over a whole picture still fits in an Int.
pub const max_side = 65_535

pub type Coordinate = Int where 0 <= it <= max_side

// The number of pixels, and the sums of x, y, x², xy and y² over them.
pub data Moments { count: Int = 0, x: Int = 0, y: Int = 0, xx: Int = 0, xy: Int = 0, yy: Int = 0 }

// Adds `count` pixels of row `y`, given the sums of their x and x².
pub fn Moments.add_row(edit self, y: Coordinate, count: Int, x: Int, xx: Int) {
  @count += count
  @x += x
  @y += y * count
  @xx += xx
  @xy += y * x
  @yy += y * y * count
}

test "the largest picture's moments fit" {
  xs = List.filled_by(max_side, x => x)
  (sum, squares) = (xs.sum(), xs.sum(x => x * x))
  var moments = Moments {}
  for y in 0..max_side { moments.add_row(y, max_side, sum, squares) }
  expect moments.xx == squares * max_side and moments.yy == moments.xx
  expect moments.xy == sum * sum
}
