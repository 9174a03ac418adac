// Exact sums over the coordinates of a set of pixels. x runs right and y down, both from 0.

// The longest side at which the sum of x² over a whole picture still fits in an Int.
pub const max_side = 65_535

pub type Coordinate = Int where 0 <= it <= max_side

// The number of pixels, and the sums of x, y, x², xy and y² over them.
pub data Moments { count: Int = 0, x: Int = 0, y: Int = 0, xx: Int = 0, xy: Int = 0, yy: Int = 0 }

// What one pixel adds to each moment.
pub type Term = one | x | y | xx | xy | yy

pub spec fn Term.at(self, x: Int, y: Int) -> Int {
  match self {
    :one => 1
    :x => x
    :y => y
    :xx => x * x
    :xy => x * y
    :yy => y * y
  }
}

pub spec fn Moments.sum_of(self, term: Term) -> Int {
  match term {
    :one => @count
    :x => @x
    :y => @y
    :xx => @xx
    :xy => @xy
    :yy => @yy
  }
}
