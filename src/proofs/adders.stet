// What each stage of the adders has done to the counts.
part of counter

spec fn are_low(low: [Vector; 3], digits: [Vector], width: Int, t: Int) -> Bool {
  require 0 <= t < width, 3 * width <= digits.size

  low[0] == digits[t] and low[1] == digits[width + t] and low[2] == digits[2 * width + t]
}

proof fn three_digits(low: [Vector; 3], digits: [Vector], width: Int, t: Int, k: Int, b: Int) {
  require 0 <= t < width, 3 * width <= digits.size, 0 <= k < lanes, are_low(low, digits, width, t)
  claim number(digits, width, 3, t, k, b) == low_number(low, k, b)
}

spec fn low_number(low: [Vector; 3], k: Int, b: Int) -> Int {
  require 0 <= k < lanes

  bit(low[0][k], b) + 2 * bit(low[1][k], b) + 4 * bit(low[2][k], b)
}

// How many of the first `count` carries are set.
spec fn ones_in(carries: [Vector; 4], count: Int, k: Int, b: Int) -> Int {
  require 0 <= k < lanes

  (if count > 0 { bit(carries[0][k], b) } else { 0 })
    + (if count > 1 { bit(carries[1][k], b) } else { 0 })
    + (if count > 2 { bit(carries[2][k], b) } else { 0 })
    + (if count > 3 { bit(carries[3][k], b) } else { 0 })
}

// How many of a batch's first `count` rows have the mark.
spec fn marked(table: Vector, pixels: [u8], stride: Int, count: Int, k: Int, b: Int) -> Int {
  decreases count

  if count <= 0 { return 0 }
  marked(table, pixels, stride, count - 1, k, b)
    + looked_up(table, level_at(pixels, stride, count - 1, k), b)
}

spec fn looked_up(table: Vector, level: u8, b: Int) -> Int { bit(table[level & 63], b) }

spec fn marked_in(table: Vector, rows: [Vector; 8], k: Int, b: Int) -> Int {
  require 0 <= k < lanes

  marked_in_four(table, rows, 0, k, b) + marked_in_four(table, rows, 4, k, b)
}

spec fn marked_in_four(table: Vector, rows: [Vector; 8], r: Int, k: Int, b: Int) -> Int {
  require 0 <= r <= 4, 0 <= k < lanes

  looked_up(table, rows[r][k], b)
    + looked_up(table, rows[r + 1][k], b)
    + looked_up(table, rows[r + 2][k], b)
    + looked_up(table, rows[r + 3][k], b)
}

spec fn are_rows(rows: [Vector; 8], pixels: [u8], stride: Int, first: Int) -> Bool {
  every r in 0..8 {
    every k in 0..lanes { rows[r][k] == level_at(pixels, stride, first + r, k) }
  }
}

// Whether the low digits and their carries hold `start`, and the first `groups` of eight rows.
spec fn has_added(
  low: [Vector; 3],
  eights: [Vector; 4],
  start: [Vector; 3],
  table: Vector,
  pixels: [u8],
  stride: Int,
  groups: Int,
) -> Bool {
  opaque

  every k in 0..lanes {
    every b in 0..8 {
      low_number(low, k, b) + 8 * ones_in(eights, groups, k, b)
        == low_number(start, k, b) + marked(table, pixels, stride, 8 * groups, k, b)
    }
  }
}

proof fn eight_more(
  was: [Vector; 3],
  had: [Vector; 4],
  low: [Vector; 3],
  eights: [Vector; 4],
  start: [Vector; 3],
  table: Vector,
  pixels: [u8],
  stride: Int,
  i: Int,
  rows: [Vector; 8],
) {
  require 0 <= i < 4, has_added(was, had, start, table, pixels, stride, i)
  require are_rows(rows, pixels, stride, 8 * i), every j in 0..i { eights[j] == had[j] }
  require every k in 0..lanes {
    every b in 0..8 {
      low_number(low, k, b) + 8 * bit(eights[i][k], b)
        == low_number(was, k, b) + marked_in(table, rows, k, b)
    }
  }

  claim has_added(low, eights, start, table, pixels, stride, i + 1)

  prove every k in 0..lanes {
    every b in 0..8 {
      marked(table, pixels, stride, 8 * i + 8, k, b)
        == marked(table, pixels, stride, 8 * i, k, b) + marked_in(table, rows, k, b)
    }
  } by {
    unfold marked(table, pixels, stride, 8 * i + 8, k, b) 8
  }
}

// Whether a table's fourth and fifth digits, and their carry, have gained its carries from below.
spec fn has_eights(
  digits: [Vector],
  before: [Vector],
  width: Int,
  t: Int,
  eights: [Vector; 4],
  carry: Vector,
) -> Bool {
  every k in 0..lanes {
    every b in 0..8 {
      bit_at(digits, 3 * width + t, k, b)
          + 2 * bit_at(digits, 4 * width + t, k, b)
          + 4 * bit(carry[k], b)
        == bit_at(before, 3 * width + t, k, b)
          + 2 * bit_at(before, 4 * width + t, k, b)
          + ones_in(eights, 4, k, b)
    }
  }
}

proof fn eights_are_worth(
  now: [Vector],
  was: [Vector],
  width: Int,
  depth: Int,
  t: Int,
  k: Int,
  b: Int,
  eights: [Vector; 4],
  carry: Vector,
) {
  require 0 <= t < width, 0 <= k < lanes, 0 <= b < 8, low_digits <= depth
  require now.size == depth * width,
    was.size == now.size,
    has_eights(now, was, width, t, eights, carry)
  require every at in 0..now.size { 3 * width <= at < 5 * width or now[at] == was[at] }
  claim number(now, width, depth, t, k, b) + batch_size * bit(carry[k], b)
    == number(was, width, depth, t, k, b) + 8 * ones_in(eights, 4, k, b)

  same_from(now, was, width, 0, 3, t, k, b)
  same_from(now, was, width, 5, depth, t, k, b)
}

spec fn is_carry(sum: Vector, carry: Vector, x: Vector, y: Vector) -> Bool {
  opaque

  every k in 0..lanes {
    every b in 0..8 {
      bit(sum[k], b) + 2 * bit(carry[k], b) == bit(x[k], b) + bit(y[k], b)
    }
  }
}

// Whether the lowest `done` digits and their carries hold what they did at the start, and
// `from_low`.
spec fn has_carried(
  digits: [Vector],
  carries: [Vector],
  start: [Vector],
  from_low: [Vector],
  width: Int,
  done: Int,
) -> Bool {
  opaque

  every t in 0..width {
    every k in 0..lanes {
      every b in 0..8 {
        number(digits, width, done, t, k, b) + worth(bit_at(carries, t, k, b), done)
          == number(start, width, done, t, k, b) + batch_size * bit_at(from_low, t, k, b)
      }
    }
  }
}

proof fn carries_on(
  digits: [Vector],
  carries: [Vector],
  was: [Vector],
  had: [Vector],
  start: [Vector],
  from_low: [Vector],
  width: Int,
  done: Int,
) {
  at = done * width

  require 0 <= done,
    0 <= at,
    at + width <= digits.size,
    was.size == digits.size,
    start.size == digits.size
  require carries.size == width,
    had.size == width,
    has_carried(was, had, start, from_low, width, done)
  require every i in 0..at { digits[i] == was[i] }, every i in at..was.size { was[i] == start[i] }
  require every t in 0..width { is_carry(digits[at + t], carries[t], was[at + t], had[t]) }

  claim has_carried(digits, carries, start, from_low, width, done + 1)

  prove every t in 0..width {
    every k in 0..lanes {
      every b in 0..8 {
        number(digits, width, done + 1, t, k, b) + worth(bit_at(carries, t, k, b), done + 1)
          == number(start, width, done + 1, t, k, b) + batch_size * bit_at(from_low, t, k, b)
      }
    }
  } by {
    same_from(digits, was, width, 0, done, t, k, b)
    unfold is_carry(digits[at + t], carries[t], was[at + t], had[t])
    unfold has_carried(was, had, start, from_low, width, done)
  }
}
