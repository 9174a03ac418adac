// Counts pixels at all the cutoffs at once, with one bit for each.
//
// A table turns a pixel's level into marks, such as "intact" or "bone at the third cutoff". One
// vector then holds 8 marks of 64 pixels, and a few logical operations add it to 512 counts.
part adders, proofs/adders, proofs/counter

import masks
import cpu/simd512
import ./levels { lanes, level_count, outside }

// The vectors of levels that are added in one call.
pub const batch_size = 32

type Vector = [u8; lanes]

// Which marks each level has. Mark m is bit m % 8 in table m / 8. A table is padded to a whole
// vector, which AVX-512 looks up in one instruction.
pub type Marks { pub readonly count: Size, tables: List<Vector> }
  claim 1 <= @count <= 32 and @tables.size == (@count + 7) / 8

spec fn bit(byte: u8, b: Int) -> Int {
  opaque

  claim 0 <= result <= 1

  Int(0 <= b < 8 and (byte >> b) & 1 == 1)
}

// 1 if a level has a mark, or else 0.
pub spec fn Marks.of(self, level: u8, mark: Int) -> Int {
  opaque

  claim 0 <= result <= 1

  if 0 <= mark < @count { bit(@tables[mark / 8][level & 63], mark % 8) } else { 0 }
}

pub spec fn Marks.ignores_outside(self) -> Bool {
  every mark in 0..@count { @of(outside, mark) == 0 }
}

pub fn Marks.new(count: Size, has_mark: fn(u8, Size) -> Bool) -> Marks {
  require 1 <= count <= 32
  claim result.count == count
  claim every mark in 0..count {
    every level in 0..level_count { result.of(u8(level), mark) == Int(has_mark(u8(level), mark)) }
  }

  var tables = List.filled(count.ceil_div(8), [u8(0); lanes])
  for mark in 0..count {
    invariant tables.size == (count + 7) / 8
    invariant every m in 0..count {
      every l in 0..level_count {
        bit(tables[m / 8][l], m % 8) == Int(m < mark and has_mark(u8(l), m))
      }
    }

    for level in 0..level_count {
      invariant tables.size == (count + 7) / 8
      invariant every m in 0..count {
        every l in 0..level_count {
          bit(tables[m / 8][l], m % 8) == Int(m < mark + Int(l < level) and has_mark(u8(l), m))
        }
      }

      proof setting_a_bit(tables[mark / 8][level], mark % 8)
      if has_mark(u8(level), mark) { tables[mark / 8][level] |= u8(1) << (mark % 8) }
    }
  }

  Marks { count, tables }
}

// Each lane's count of each mark, in binary, from the lowest digit up. A digit has one vector for
// each of the marks' tables, so a counter always has to be given the same marks.
pub type Counter { digits: List<Vector> = [], batches: Size = 0 }

// Whether the digits are laid out for these marks, with room for every pixel that's been added.
pub spec fn Counter.suits(self, marks: Marks) -> Bool {
  opaque

  @digits.size == marks.tables.size * @depth() and every mark in 0..marks.count {
    every k in 0..lanes { @count(marks, mark, k) <= batch_size * @batches }
  }
}

spec fn Counter.depth(self) -> Int { depth_for(@batches) }

// Lane k's count of a mark.
pub spec fn Counter.count(self, marks: Marks, mark: Int, k: Int) -> Int {
  opaque

  claim result >= 0

  number(@digits, marks.tables.size, @depth(), mark / 8, k, mark % 8)
}

pub spec fn Counter.is_clear(self, marks: Marks) -> Bool {
  @suits(marks) and every mark in 0..marks.count {
    every k in 0..lanes { @count(marks, mark, k) == 0 }
  }
}

pub fn Counter.new() -> Counter {
  claim every marks: Marks { result.is_clear(marks) }

  Counter {}
}

pub fn Counter.is_empty(self) -> Bool {
  claim if result {
    every marks: Marks {
      if @suits(marks) { @is_clear(marks) }
    }
  }

  @batches == 0
}

// A batch carries at most 1 out of this many digits.
const low_digits = 5

// Lane k of one of a batch's rows.
pub spec fn level_at(pixels: [u8], stride: Int, row: Int, k: Int) -> u8 {
  opaque

  pixels.get(row * stride + k) else outside
}

// How many of a batch's pixels in lane k have a mark.
pub spec fn Marks.in_lane(self, pixels: [u8], stride: Int, mark: Int, k: Int) -> Int {
  opaque

  claim 0 <= result <= batch_size

  range_list(0, batch_size).sum(row => @of(level_at(pixels, stride, row, k), mark))
}

// Whether each lane's count of each mark has gained just a batch's pixels.
pub spec fn Counter.has_gained(
  self,
  was: Counter,
  marks: Marks,
  pixels: [u8],
  stride: Int,
) -> Bool {
  @suits(marks) and every mark in 0..marks.count {
    every k in 0..lanes {
      @count(marks, mark, k) == was.count(marks, mark, k) + marks.in_lane(pixels, stride, mark, k)
    }
  }
}

// Adds a batch of vectors, which start `stride` apart in `pixels`.
pub simd fn Counter.add(edit self, marks: Marks, pixels: [u8], stride: u32) {
  require (batch_size - 1) * Int(stride) + lanes <= pixels.size
  claim if (old self).suits(marks) { @has_gained(old self, marks, pixels, stride) }

  simd512.enable()
  @batches += 1
  (width, depth) = (marks.tables.size, low_digits + u64(@batches).bit_width())
  @digits.grow_to(width * depth, [0; lanes])
  spec grown = @digits

  match width {
    1 => add_batch<1>(edit @digits, marks.tables, pixels, stride)
    2 => add_batch<2>(edit @digits, marks.tables, pixels, stride)
    3 => add_batch<3>(edit @digits, marks.tables, pixels, stride)
    else => add_batch<4>(edit @digits, marks.tables, pixels, stride)
  }

  proof if (old self).suits(marks) {
    batch_is_counted(self, old self, grown, marks, pixels, stride)
  }
}

// A mark's count, over all the lanes.
pub spec fn Counter.total(self, marks: Marks, mark: Int) -> Int {
  opaque

  range_list(0, lanes).sum(k => @count(marks, mark, k))
}

pub simd fn Counter.totals(self, marks: Marks) -> List<Size> {
  claim result.size == marks.count
  claim if @suits(marks) {
    every mark, total in result { total == @total(marks, mark) }
  }

  simd512.enable()
  var totals = List<Size>.filled(marks.count, 0)
  width = marks.tables.size
  for mark in 0..marks.count {
    var total: Size = 0
    for d in 0..@digits.size / width {
      invariant total == in_all_lanes(@digits, width, d, mark / 8, mark % 8)

      total += lanes_with(@digits[d * width + mark / 8], mark % 8) << d
      proof a_digit_of_all_lanes(@digits, width, d, mark / 8, mark % 8)
    }

    totals[mark] = total
    proof if @suits(marks) { total_is_in_all_lanes(self, marks, mark) }
  }

  totals
}

inline fn lanes_with(digit: Vector, b: Size) -> Size {
  require b < 8
  claim result == range_list(0, lanes).sum(k => bit(digit[k], b))

  mask = u8(1) << b
  set = masks.bitmask_x64(k => (digit[k] & mask) != 0)
  prove every k in 0..lanes { Int(has_bit(set, k)) == bit(digit[k], b) }

  proof ones_are_set_bits(set)
  set.count_ones()
}

// Each lane's count of one mark, modulo 2^16. Its two bytes are put together one at a time.
pub inline fn Counter.by_lane(self, marks: Marks, mark: Size) -> [u16; lanes] {
  claim if @suits(marks) and mark < marks.count {
    every k in 0..lanes { result[k] == @count(marks, mark, k) % 65_536 }
  }

  (low, high) = (@byte_by_lane(marks, mark, 0), @byte_by_lane(marks, mark, 8))
  var counts = [u16(0); lanes]
  for k in 0..lanes { counts[k] = u16(low[k]) | (u16(high[k]) << 8) }
  proof if @suits(marks) and mark < marks.count {
    prove every k in 0..lanes { counts[k] == @count(marks, mark, k) % 65_536 } by {
      two_bytes(self, marks, mark, k)
    }
  }

  counts
}

// Eight digits of each lane's count, from digit `first` up.
inline fn Counter.byte_by_lane(self, marks: Marks, mark: Size, first: Size) -> Vector {
  claim every k in 0..lanes {
    result[k]
      == number(@digits, marks.tables.size, 8, first * marks.tables.size + mark / 8, k, mark % 8)
  }

  (width, mask) = (marks.tables.size, u8(1) << (mark % 8))
  start = first * width + mark / 8
  end = min(start + 8 * width, @digits.size)
  var byte = [u8(0); lanes], place = [u8(1); lanes], at = start
  spec var done = 0
  while at < end {
    invariant 0 <= done <= 8 and at == done * width + start
    invariant every k in 0..lanes {
      place[k] == (1 << done) % 256 and byte[k] == number(@digits, width, done, start, k, mark % 8)
    }

    spec (had, was) = (byte, place)
    for k in 0..lanes {
      byte[k] |= if (@digits[at][k] & mask) != 0 { place[k] } else { 0 }
      place[k] = place[k] +% place[k]
    }

    prove done < 8
    prove every k in 0..lanes {
      place[k] == (1 << (done + 1)) % 256
        and byte[k] == number(@digits, width, done + 1, start, k, mark % 8)
    } by {
      testing_a_bit(@digits[at][k], mark % 8)
      placing_a_digit(had[k], was[k], done)
    }

    spec done += 1
    at += width
  }

  byte
}
