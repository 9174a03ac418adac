// The arithmetic of bits and digits that the counter's claims rest on.
part of counter

proof fn zero_has_no_bits(b: Int) {
  about bit(0, b)
  claim bit(0, b) == 0
}

proof fn setting_a_bit(byte: u8, place: Int) {
  require 0 <= place < 8
  claim every b in 0..8 {
    bit(byte | u8(1 << place), b) == if b == place { 1 } else { bit(byte, b) }
  }
}

// From here on, one count is picked out by its table `t`, its lane `k` and its bit `b`.

spec fn bit_at(vectors: [Vector], at: Int, k: Int, b: Int) -> Int {
  if 0 <= at < vectors.size and 0 <= k < lanes { bit(vectors[at][k], b) } else { 0 }
}

spec fn worth(digit: Int, d: Int) -> Int {
  if digit == 0 or d < 0 { 0 } else { 1 << d }
}

// The number that a count's lowest `depth` digits spell.
spec fn number(digits: [Vector], width: Int, depth: Int, t: Int, k: Int, b: Int) -> Int {
  decreases depth
  claim 0 <= result < 1 << max(depth, 0)

  if depth <= 0 { return 0 }
  number(digits, width, depth - 1, t, k, b)
    + worth(bit_at(digits, (depth - 1) * width + t, k, b), depth - 1)
}

// Digits that are alike from some digit on add the same to both numbers.
proof fn same_from(
  now: [Vector],
  was: [Vector],
  width: Int,
  from: Int,
  depth: Int,
  t: Int,
  k: Int,
  b: Int,
) {
  require 0 <= t < width, 0 <= from <= depth, depth * width <= now.size, depth * width <= was.size
  require every at in from * width..depth * width { now[at] == was[at] }
  decreases depth
  claim number(now, width, depth, t, k, b) - number(now, width, from, t, k, b)
    == number(was, width, depth, t, k, b) - number(was, width, from, t, k, b)

  if from < depth { same_from(now, was, width, from, depth - 1, t, k, b) }
}

// Whether each count has gained a batch's pixels, if it has room for them.
spec fn has_batch(
  now: [Vector],
  was: [Vector],
  tables: [Vector],
  depth: Int,
  pixels: [u8],
  stride: Int,
) -> Bool {
  opaque

  depth >= 0 and every t in 0..tables.size {
    every k in 0..lanes {
      every b in 0..8 {
        sum = number(was, tables.size, depth, t, k, b)
          + marked(tables[t], pixels, stride, batch_size, k, b)
        if sum < 1 << depth { number(now, tables.size, depth, t, k, b) == sum }
      }
    }
  }
}

// There are always enough digits, so no carry is lost off the top.
spec fn depth_for(batches: Size) -> Int {
  claim result >= 0 and batch_size * batches < 1 << result

  if batches == 0 { 0 } else { low_digits + u64(batches).bit_width() }
}

spec fn is_grown(grown: [Vector], digits: [Vector]) -> Bool {
  digits.size <= grown.size
    and (every at in 0..digits.size { grown[at] == digits[at] })
    and every at in digits.size..grown.size {
      every k in 0..lanes { grown[at][k] == 0 }
    }
}

proof fn zeros_add_nothing(
  grown: [Vector],
  digits: [Vector],
  width: Int,
  had: Int,
  depth: Int,
  t: Int,
  k: Int,
  b: Int,
) {
  require 0 <= t < width, 0 <= had <= depth, digits.size == had * width, is_grown(grown, digits)
  decreases depth
  claim number(grown, width, depth, t, k, b) == number(digits, width, had, t, k, b)

  if had < depth {
    zeros_add_nothing(grown, digits, width, had, depth - 1, t, k, b)
  }
}

proof fn marked_is_a_sum(marks: Marks, pixels: [u8], stride: Int, count: Int, mark: Int, k: Int) {
  require 0 <= mark < marks.count
  decreases count
  claim marked(marks.tables[mark / 8], pixels, stride, count, k, mark % 8)
    == range_list(0, count).sum(row => marks.of(level_at(pixels, stride, row, k), mark))

  if count > 0 { marked_is_a_sum(marks, pixels, stride, count - 1, mark, k) }
}

proof fn batch_is_counted(
  now: Counter,
  was: Counter,
  grown: [Vector],
  marks: Marks,
  pixels: [u8],
  stride: Int,
) {
  width = marks.tables.size

  require was.suits(marks), now.batches == was.batches + 1, is_grown(grown, was.digits)
  require now.digits.size == max(was.digits.size, width * now.depth())
  require has_batch(now.digits, grown, marks.tables, now.depth(), pixels, stride)

  claim now.has_gained(was, marks, pixels, stride)

  prove every mark in 0..marks.count {
    every k in 0..lanes {
      now.count(marks, mark, k)
        == was.count(marks, mark, k) + marks.in_lane(pixels, stride, mark, k)
    }
  } by {
    zeros_add_nothing(grown, was.digits, width, was.depth(), now.depth(), mark / 8, k, mark % 8)
    marked_is_a_sum(marks, pixels, stride, batch_size, mark, k)
  }
}

proof fn testing_a_bit(byte: u8, b: Int) {
  require 0 <= b < 8
  claim Int((byte & u8(1 << b)) != 0) == bit(byte, b)
}

proof fn ones_are_set_bits(set: u64) {
  claim set.count_ones() == range_list(0, lanes).sum(k => Int(has_bit(set, k)))
}

spec fn in_all_lanes(digits: [Vector], width: Int, depth: Int, t: Int, b: Int) -> Int {
  range_list(0, lanes).sum(k => number(digits, width, depth, t, k, b))
}

proof fn a_digit_of_all_lanes(digits: [Vector], width: Int, d: Int, t: Int, b: Int) {
  require 0 <= d, 0 <= d * width + t < digits.size
  claim in_all_lanes(digits, width, d + 1, t, b)
    == in_all_lanes(digits, width, d, t, b)
      + (range_list(0, lanes).sum(k => bit(digits[d * width + t][k], b)) << d)

  sum_scaled(
    range_list(0, lanes),
    1 << d,
    k => bit_at(digits, d * width + t, k, b),
    k => worth(bit_at(digits, d * width + t, k, b), d),
  )
}

proof fn total_is_in_all_lanes(counter: Counter, marks: Marks, mark: Int) {
  width = marks.tables.size

  require counter.suits(marks)

  claim counter.total(marks, mark)
    == in_all_lanes(counter.digits, width, counter.digits.size / width, mark / 8, mark % 8)

  prove counter.digits.size / width == counter.depth()
}

proof fn placing_a_digit(byte: u8, place: u8, d: Int) {
  require 0 <= d < 8, byte < 1 << d, place == (1 << d) % 256
  claim (byte | place) == byte + (1 << d), place +% place == (1 << (d + 1)) % 256
}

proof fn no_more_digits(
  digits: [Vector],
  width: Int,
  had: Int,
  depth: Int,
  t: Int,
  k: Int,
  b: Int,
) {
  require 0 <= width, 0 <= had <= depth, had == depth or had * width + t >= digits.size
  decreases depth
  claim number(digits, width, depth, t, k, b) == number(digits, width, had, t, k, b)

  if had < depth { no_more_digits(digits, width, had, depth - 1, t, k, b) }
}

proof fn above_a_byte(digits: [Vector], width: Int, more: Int, t: Int, k: Int, b: Int) {
  require 0 <= more
  decreases more
  claim number(digits, width, 8 + more, t, k, b)
    == number(digits, width, 8, t, k, b) + 256 * number(digits, width, more, 8 * width + t, k, b)

  if more > 0 { above_a_byte(digits, width, more - 1, t, k, b) }
}

proof fn two_bytes(counter: Counter, marks: Marks, mark: Int, k: Int) {
  digits = counter.digits
  width = marks.tables.size

  require counter.suits(marks), 0 <= mark < marks.count

  claim counter.count(marks, mark, k) % 65_536
    == number(digits, width, 8, mark / 8, k, mark % 8)
      + 256 * number(digits, width, 8, 8 * width + mark / 8, k, mark % 8)

  (depth, t, b) = (counter.depth(), mark / 8, mark % 8)
  no_more_digits(digits, width, depth, depth + 16, t, k, b)
  above_a_byte(digits, width, depth + 8, t, k, b)
  above_a_byte(digits, width, depth, 8 * width + t, k, b)
}
