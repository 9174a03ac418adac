// Counts pixels at all the cutoffs at once, with one bit for each.
//
// A table turns a pixel's level into marks, such as "intact" or "bone at the third cutoff". One
// vector then holds 8 marks of 64 pixels, and a few logical operations add it to 512 counts.
part proofs/counter

import masks
import cpu/simd512
import ./levels { lanes, level_count, outside }

// The vectors of levels that are added in one call.
pub const batch_size = 32

type Vector = [u8; lanes]

// Which marks each level has. Mark m is bit m % 8 in table m / 8. A table is padded to a whole
// vector, which AVX-512 looks up in one instruction.
pub type Marks { pub readonly count: Size, tables: List<Vector> }
  claim 1 <= @count <= 32 and @tables.size == (@count + 7) / 8

spec fn bit(byte: u8, b: Int) -> Int {
  opaque

  claim 0 <= result <= 1

  Int(0 <= b < 8 and (byte >> b) & 1 == 1)
}

// 1 if a level has a mark, or else 0.
pub spec fn Marks.of(self, level: u8, mark: Int) -> Int {
  opaque

  claim 0 <= result <= 1

  if 0 <= mark < @count { bit(@tables[mark / 8][level & 63], mark % 8) } else { 0 }
}

pub spec fn Marks.ignores_outside(self) -> Bool {
  every mark in 0..@count { @of(outside, mark) == 0 }
}

pub fn Marks.new(count: Size, has_mark: fn(u8, Size) -> Bool) -> Marks {
  require 1 <= count <= 32
  claim result.count == count
  claim every mark in 0..count {
    every level in 0..level_count { result.of(u8(level), mark) == Int(has_mark(u8(level), mark)) }
  }

  var tables = List.filled(count.ceil_div(8), [u8(0); lanes])
  for mark in 0..count {
    invariant tables.size == (count + 7) / 8
    invariant every m in 0..count {
      every l in 0..level_count {
        bit(tables[m / 8][l], m % 8) == Int(m < mark and has_mark(u8(l), m))
      }
    }

    for level in 0..level_count {
      invariant tables.size == (count + 7) / 8
      invariant every m in 0..count {
        every l in 0..level_count {
          bit(tables[m / 8][l], m % 8) == Int(m < mark + Int(l < level) and has_mark(u8(l), m))
        }
      }

      proof setting_a_bit(tables[mark / 8][level], mark % 8)
      if has_mark(u8(level), mark) { tables[mark / 8][level] |= u8(1) << (mark % 8) }
    }
  }

  Marks { count, tables }
}

// Each lane's count of each mark, in binary, from the lowest digit up. A digit has one vector for
// each of the marks' tables, so a counter always has to be given the same marks.
pub type Counter { digits: List<Vector> = [], batches: Size = 0 }

pub fn Counter.new() -> Counter { Counter {} }
pub fn Counter.is_empty(self) -> Bool { @batches == 0 }

// A batch carries at most 1 out of this many digits.
const low_digits = 5

// Adds a batch of vectors, which start `stride` apart in `pixels`.
pub simd fn Counter.add(edit self, marks: Marks, pixels: [u8], stride: u32) {
  require (batch_size - 1) * Int(stride) + lanes <= pixels.size

  simd512.enable()
  @batches += 1
  (width, depth) = (marks.tables.size, low_digits + u64(@batches).bit_width())
  @digits.grow_to(width * depth, [0; lanes])
  match width {
    1 => add_batch<1>(edit @digits, marks.tables, pixels, stride)
    2 => add_batch<2>(edit @digits, marks.tables, pixels, stride)
    3 => add_batch<3>(edit @digits, marks.tables, pixels, stride)
    else => add_batch<4>(edit @digits, marks.tables, pixels, stride)
  }
}

// This is the Harley-Seal tree of adders, in which each digit takes the carries of the one below.
// `width` is the number of tables, and is a constant so that their digits all stay in registers.
inline fn add_batch<width>(edit digits: [Vector], tables: [Vector], pixels: [u8], stride: u32) {
  require tables.size == width, digits.size >= low_digits * width
  require (batch_size - 1) * Int(stride) + lanes <= pixels.size

  var lookup = [[u8(0); lanes]; width], low = [[u8(0); lanes]; 12]
  for t in 0..width { lookup[t] = tables[t] }
  for i in 0..3 * width { low[i] = digits[i] }

  var eights = [[[u8(0); lanes]; 4]; width]
  for i in 0..4 {
    var rows = [[u8(0); lanes]; 8]
    for r in 0..8 {
      for k in 0..lanes { rows[r][k] = pixels[(8 * i + r) * stride + k] }
    }

    for t in 0..width {
      var bits = [[u8(0); lanes]; 8]
      for r in 0..8 {
        for k in 0..lanes { bits[r][k] = lookup[t][rows[r][k] & 63] }
      }

      for j in 0..4 {
        bits[j] = add_bits(edit low[t], bits[2 * j], bits[2 * j + 1])
      }

      for j in 0..2 {
        bits[j] = add_bits(edit low[width + t], bits[2 * j], bits[2 * j + 1])
      }

      eights[t][i] = add_bits(edit low[2 * width + t], bits[0], bits[1])
    }
  }

  for i in 0..3 * width { digits[i] = low[i] }
  var carries = [[u8(0); lanes]; width]
  for t in 0..width {
    var digit = digits[3 * width + t]
    first = add_bits(edit digit, eights[t][0], eights[t][1])
    second = add_bits(edit digit, eights[t][2], eights[t][3])
    digits[3 * width + t] = digit
    carries[t] = add_bits(edit digits[4 * width + t], first, second)
  }

  var at: Size = low_digits * width
  while at + width <= digits.size {
    for t in 0..width {
      carries[t] = add_bits(edit digits[at + t], carries[t], [0; lanes])
    }

    at += width
  }
}

// Adds each bit of `a` and of `b` to that bit of `sum`, and returns the carries.
inline fn add_bits(edit sum: Vector, a: Vector, b: Vector) -> Vector {
  var carry = [u8(0); lanes]
  for k in 0..lanes {
    carry[k] = (a[k] & b[k]) | (sum[k] & (a[k] | b[k]))
    sum[k] = sum[k] ^ a[k] ^ b[k]
  }

  carry
}

// Each mark's count, over all the lanes.
pub simd fn Counter.totals(self, marks: Marks) -> List<Size> {
  simd512.enable()
  var totals = List<Size>.filled(marks.count, 0)
  width = marks.tables.size
  for mark in 0..marks.count {
    bit = u8(1) << (mark % 8)
    for d in 0..@digits.size / width {
      digit = @digits[d * width + mark / 8]
      totals[mark] += masks.bitmask_x64(k => (digit[k] & bit) != 0).count_ones() << d
    }
  }

  totals
}

// Each lane's count of one mark, modulo 2^16. Its two bytes are put together one at a time.
pub inline fn Counter.by_lane(self, marks: Marks, mark: Size) -> [u16; lanes] {
  (width, bit) = (marks.tables.size, u8(1) << (mark % 8))
  var bytes = [[u8(0); lanes]; 2], at = mark / 8
  for half in 0..2 {
    var worth = [u8(1); lanes]
    end = min(at + 8 * width, @digits.size)
    while at < end {
      for k in 0..lanes {
        bytes[half][k] |= if (@digits[at][k] & bit) != 0 { worth[k] } else { 0 }
        worth[k] = worth[k] +% worth[k]
      }

      at += width
    }
  }

  var counts = [u16(0); lanes]
  for k in 0..lanes { counts[k] = u16(bytes[0][k]) | (u16(bytes[1][k]) << 8) }
  counts
}
