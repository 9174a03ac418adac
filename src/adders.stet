// The adders that put a batch of pixels into a counter's digits.
part of counter

// This is the Harley-Seal tree of adders, in which each digit takes the carries of the one below.
// `width` is the number of tables, and is a constant so that their digits all stay in registers.
inline fn add_batch<width>(edit digits: [Vector], tables: [Vector], pixels: [u8], stride: u32) {
  require tables.size == width, digits.size >= low_digits * width
  require (batch_size - 1) * Int(stride) + lanes <= pixels.size
  require digits.size % width == 0
  claim has_batch(digits, old digits, tables, old digits.size / width, pixels, stride)

  spec depth = digits.size / width
  eights = add_pixels<width>(edit digits, tables, pixels, stride)
  spec between = digits
  carries = add_eights<width>(edit digits, eights)
  prove every t in 0..width {
    every k in 0..lanes {
      every b in 0..8 {
        number(digits, width, depth, t, k, b) + batch_size * bit(carries[t][k], b)
          == number(old digits, width, depth, t, k, b)
            + marked(tables[t], pixels, stride, batch_size, k, b)
      }
    }
  } by {
    same_from(between, old digits, width, 3, depth, t, k, b)
    eights_are_worth(digits, between, width, depth, t, k, b, eights[t], carries[t])
  }

  carry_up<width>(edit digits, carries)
}

// Adds the pixels to the three lowest digits, and returns each table's four carries out of those.
inline fn add_pixels<width>(
  edit digits: [Vector],
  tables: [Vector],
  pixels: [u8],
  stride: u32,
) -> [[Vector; 4]; width] {
  require tables.size == width, digits.size >= low_digits * width
  require (batch_size - 1) * Int(stride) + lanes <= pixels.size
  claim every at in 3 * width..digits.size { digits[at] == (old digits)[at] }
  claim every t in 0..width {
    every k in 0..lanes {
      every b in 0..8 {
        number(digits, width, 3, t, k, b) + 8 * ones_in(result[t], 4, k, b)
          == number(old digits, width, 3, t, k, b)
            + marked(tables[t], pixels, stride, batch_size, k, b)
      }
    }
  }

  var lookup = [[u8(0); lanes]; width], low = [[[u8(0); lanes]; 3]; width]
  for t in 0..width {
    invariant every s in 0..t { lookup[s] == tables[s] and are_low(low[s], digits, width, s) }

    lookup[t] = tables[t]
    low[t] = [digits[t], digits[width + t], digits[2 * width + t]]
  }

  spec start = low
  var eights = [[[u8(0); lanes]; 4]; width]
  for i in 0..4 {
    invariant every t in 0..width {
      has_added(low[t], eights[t], start[t], tables[t], pixels, stride, i)
    }

    rows = load_rows(pixels, stride, 8 * i)
    for t in 0..width {
      invariant every s in 0..t {
        has_added(low[s], eights[s], start[s], tables[s], pixels, stride, i + 1)
      }

      // The other tables have yet to get these rows.
      invariant every s in t..width {
        has_added(low[s], eights[s], start[s], tables[s], pixels, stride, i)
      }

      spec (was, had) = (low[t], eights[t])
      eights[t][i] = add_rows(edit low[t], lookup[t], rows)
      proof eight_more(was, had, low[t], eights[t], start[t], tables[t], pixels, stride, i, rows)
    }
  }

  for t in 0..width {
    invariant every s in 0..t { are_low(low[s], digits, width, s) }

    digits[t] = low[t][0]
    digits[width + t] = low[t][1]
    digits[2 * width + t] = low[t][2]
  }

  prove every t in 0..width {
    every k in 0..lanes {
      every b in 0..8 {
        number(digits, width, 3, t, k, b) + 8 * ones_in(eights[t], 4, k, b)
          == number(old digits, width, 3, t, k, b)
            + marked(tables[t], pixels, stride, batch_size, k, b)
      }
    }
  } by {
    three_digits(start[t], old digits, width, t, k, b)
    three_digits(low[t], digits, width, t, k, b)
    unfold has_added(low[t], eights[t], start[t], tables[t], pixels, stride, 4)
  }

  eights
}

inline fn load_rows(pixels: [u8], stride: u32, first: Size) -> [Vector; 8] {
  require first + 8 <= batch_size, (batch_size - 1) * Int(stride) + lanes <= pixels.size
  claim are_rows(result, pixels, stride, first)

  var rows = [[u8(0); lanes]; 8]
  for r in 0..8 {
    for k in 0..lanes { rows[r][k] = pixels[(first + r) * stride + k] }
  }

  rows
}

// Adds the marks that one table gives eight rows to its three lowest digits, and returns the
// carries.
inline fn add_rows(edit low: [Vector; 3], table: Vector, rows: [Vector; 8]) -> Vector {
  claim every k in 0..lanes {
    every b in 0..8 {
      low_number(low, k, b) + 8 * bit(result[k], b)
        == low_number(old low, k, b) + marked_in(table, rows, k, b)
    }
  }

  var ones = low[0], twos = low[1], fours = low[2]
  first = add_four(edit ones, edit twos, table, rows, 0)
  second = add_four(edit ones, edit twos, table, rows, 4)
  eights = add_bits(edit fours, first, second)
  low = [ones, twos, fours]
  eights
}

// The same for the four rows from `r` on, and two digits.
inline fn add_four(
  edit ones: Vector,
  edit twos: Vector,
  table: Vector,
  rows: [Vector; 8],
  r: Size,
) -> Vector {
  require r <= 4
  claim every k in 0..lanes {
    every b in 0..8 {
      bit(ones[k], b) + 2 * bit(twos[k], b) + 4 * bit(result[k], b)
        == bit((old ones)[k], b) + 2 * bit((old twos)[k], b) + marked_in_four(table, rows, r, k, b)
    }
  }

  first = add_bits(edit ones, look_up(table, rows[r]), look_up(table, rows[r + 1]))
  second = add_bits(edit ones, look_up(table, rows[r + 2]), look_up(table, rows[r + 3]))
  add_bits(edit twos, first, second)
}

inline fn look_up(table: Vector, row: Vector) -> Vector {
  claim every k in 0..lanes { result[k] == table[row[k] & 63] }

  var bits = [u8(0); lanes]
  for k in 0..lanes { bits[k] = table[row[k] & 63] }
  bits
}

// Adds those carries to the next two digits, and returns each table's carry out of them.
inline fn add_eights<width>(
  edit digits: [Vector],
  eights: [[Vector; 4]; width],
) -> [Vector; width] {
  require digits.size >= low_digits * width
  claim every at in 0..digits.size {
    3 * width <= at < 5 * width or digits[at] == (old digits)[at]
  }

  claim every t in 0..width {
    has_eights(digits, old digits, width, t, eights[t], result[t])
  }

  var carries = [[u8(0); lanes]; width]
  for t in 0..width {
    invariant every at in 0..digits.size {
      0 <= at - 3 * width < t or 0 <= at - 4 * width < t or digits[at] == (old digits)[at]
    }

    invariant every s in 0..t {
      has_eights(digits, old digits, width, s, eights[s], carries[s])
    }

    var digit = digits[3 * width + t]
    first = add_bits(edit digit, eights[t][0], eights[t][1])
    second = add_bits(edit digit, eights[t][2], eights[t][3])
    digits[3 * width + t] = digit
    carries[t] = add_bits(edit digits[4 * width + t], first, second)
  }

  carries
}

// Adds the carries out of the low digits to the rest.
inline fn carry_up<width>(edit digits: [Vector], from_low: [Vector; width]) {
  spec depth = old digits.size / width
  proved require digits.size == depth * width, depth >= low_digits
  claim every t in 0..width {
    every k in 0..lanes {
      every b in 0..8 {
        sum = number(old digits, width, depth, t, k, b) + batch_size * bit(from_low[t][k], b)
        if sum < 1 << depth { number(digits, width, depth, t, k, b) == sum }
      }
    }
  }

  var carries = from_low, at: Size = low_digits * width
  spec var done = low_digits
  while at + width <= digits.size {
    invariant at == done * width and low_digits <= done <= depth
    invariant has_carried(digits, carries, old digits, from_low, width, done)

    spec (was, had) = (digits, carries)
    carry_into<width>(edit digits, at, edit carries)
    proof carries_on(digits, carries, was, had, old digits, from_low, width, done)
    spec done += 1
    at += width
  }
}

// Adds the carries to the digit that starts at `at`, and replaces them with its own.
inline fn carry_into<width>(edit digits: [Vector], at: Size, edit carries: [Vector; width]) {
  require at + width <= digits.size
  claim every i in 0..digits.size { at <= i < at + width or digits[i] == (old digits)[i] }
  claim every t in 0..width {
    is_carry(digits[at + t], carries[t], (old digits)[at + t], (old carries)[t])
  }

  for t in 0..width {
    carries[t] = add_bits(edit digits[at + t], carries[t], [0; lanes])
  }
}

// Adds each bit of `x` and of `y` to that bit of `sum`, and returns the carries.
inline fn add_bits(edit sum: Vector, x: Vector, y: Vector) -> Vector {
  claim every k in 0..lanes {
    every b in 0..8 {
      bit(sum[k], b) + 2 * bit(result[k], b) == bit((old sum)[k], b) + bit(x[k], b) + bit(y[k], b)
    }
  }

  var carry = [u8(0); lanes]
  for k in 0..lanes {
    carry[k] = (x[k] & y[k]) | (sum[k] & (x[k] | y[k]))
    sum[k] = sum[k] ^ x[k] ^ y[k]
  }

  carry
}
