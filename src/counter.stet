// Counts pixels at all the cutoffs at once, with one bit for each.
//
// A table turns a pixel's level into marks, such as "intact" or "bone at the third cutoff". One
// vector then holds 8 marks of 64 pixels, and a few logical operations add it to 512 counts.
import masks
import cpu/simd512
import ./levels { lanes, level_count }

// The vectors of levels that are added in one call.
pub const batch_size = 32

type Vector = [u8; lanes]

// Which marks each level has. Mark m is bit m % 8 in table m / 8.
pub type Marks { pub readonly count: Size, tables: List<Vector> }

pub fn Marks.new(count: Size, has_mark: fn(u8, Size) -> Bool) -> Marks {
  var tables = List.filled(count.ceil_div(8), [u8(0); lanes])
  for mark in 0..count {
    for level in 0..level_count {
      if has_mark(u8(level), mark) { tables[mark / 8][level] |= u8(1) << (mark % 8) }
    }
  }

  Marks { count, tables }
}

// Each lane's count of each mark, in binary, from the lowest digit up. A digit has one vector for
// each of the marks' tables, so a counter always has to be given the same marks.
pub type Counter { digits: List<Vector> = [], batches: Size = 0 }

pub fn Counter.new() -> Counter { Counter {} }
pub fn Counter.is_empty(self) -> Bool { @batches == 0 }

// A batch carries at most 1 out of this many digits.
const low_digits = 5

// Adds a batch of vectors, which start `stride` apart in `pixels`.
pub simd fn Counter.add(edit self, marks: Marks, pixels: [u8], stride: u32) {
  require (batch_size - 1) * Int(stride) + lanes <= pixels.size

  simd512.enable()
  @batches += 1
  (width, depth) = (marks.tables.size, low_digits + u64(@batches).bit_width())
  @digits.grow_to(width * depth, [0; lanes])
  for t in 0..width {
    var lookup = [u8(0); lanes], low = [[u8(0); lanes]; low_digits]
    lookup = marks.tables[t]
    for d in 0..low_digits { low[d] = @digits[d * width + t] }

    // This is the Harley-Seal tree of adders, in which each digit takes the carries of the last.
    var carries = [[u8(0); lanes]; 8]
    for i in 0..8 {
      var rows = [[u8(0); lanes]; 4]
      for r in 0..4 {
        for k in 0..lanes { rows[r][k] = lookup[pixels[(4 * i + r) * stride + k] & 63] }
      }

      first = add_bits(edit low[0], rows[0], rows[1])
      second = add_bits(edit low[0], rows[2], rows[3])
      carries[i] = add_bits(edit low[1], first, second)
    }

    for i in 0..4 {
      carries[i] = add_bits(edit low[2], carries[2 * i], carries[2 * i + 1])
    }

    for i in 0..2 {
      carries[i] = add_bits(edit low[3], carries[2 * i], carries[2 * i + 1])
    }

    var carry = add_bits(edit low[4], carries[0], carries[1])
    for d in 0..low_digits { @digits[d * width + t] = low[d] }
    for d in low_digits..depth {
      carry = add_bits(edit @digits[d * width + t], carry, [0; lanes])
    }
  }
}

// Adds each bit of `a` and of `b` to that bit of `sum`, and returns the carries.
inline fn add_bits(edit sum: Vector, a: Vector, b: Vector) -> Vector {
  var carry = [u8(0); lanes]
  for k in 0..lanes {
    carry[k] = (a[k] & b[k]) | (sum[k] & (a[k] | b[k]))
    sum[k] = sum[k] ^ a[k] ^ b[k]
  }

  carry
}

// Each mark's count, over all the lanes.
pub simd fn Counter.totals(self, marks: Marks) -> List<Size> {
  simd512.enable()
  var totals = List<Size>.filled(marks.count, 0)
  width = marks.tables.size
  for mark in 0..marks.count {
    bit = u8(1) << (mark % 8)
    for d in 0..@digits.size / width {
      digit = @digits[d * width + mark / 8]
      totals[mark] += masks.bitmask_x64(k => (digit[k] & bit) != 0).count_ones() << d
    }
  }

  totals
}

// Each lane's count of one mark, modulo 2^16.
pub inline fn Counter.by_lane(self, marks: Marks, mark: Size) -> [u16; lanes] {
  (width, bit) = (marks.tables.size, u8(1) << (mark % 8))
  var counts = [u16(0); lanes], worth = u16(1), at = mark / 8
  while at < @digits.size {
    for k in 0..lanes {
      counts[k] |= if (@digits[at][k] & bit) != 0 { worth } else { 0 }
    }

    worth = worth <<% 1
    at += width
  }

  counts
}
