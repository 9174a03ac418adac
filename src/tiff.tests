import random
import ./picture { Problem }
import ./samples { Grid, TiffLayout, grid_of, tiff_file, tiff_with_entries }

pub fn read(file: [u8]) -> Grid { grid_of(decode(:held(copy file))) }

pub const rows: Grid = [[1, 2, 3], [4, 5, 6], [7, 8, 9]]

// libtiff 4.5 wrote these from `rows`, times 1,000 at 16 bits.
const by_libtiff: [u8] = embed "../test/libtiff/8-bit.tif"
const big_by_libtiff: [u8] = embed "../test/libtiff/16-bit-big-endian.tif"
const little_by_libtiff: [u8] = embed "../test/libtiff/16-bit-little-endian.tif"
const reversed_by_libtiff: [u8] = embed "../test/libtiff/reversed-bits.tif"

// The fields of TIFF 6.0 that say what a strip's bytes mean, and their values for plain gray:
// bits, compression, color, order of bits, orientation, channels and kind of number.
const plain_values =
  Map<Int, Int>.of_pairs([(258, 8), (259, 1), (262, 1), (266, 1), (274, 1), (277, 1), (339, 1)])

test "every layout reads back" (seed: Int, is_big_endian: Bool) {
  var rng = random.new(seed)
  sample_size = each(1, 2)
  width = 1 + rng.below(70)
  grid = List.filled_by(
    1 + rng.below(7),
    _ => List.filled_by(width, _ => rng.below(1 << (8 * sample_size))),
  )
  file =
    tiff_file(grid, TiffLayout { is_big_endian, sample_size, rows_per_strip: 1 + rng.below(8) })
  expect read(file) == grid
  expect decode(:held(file)).white == (1 << (8 * sample_size)) - 1
}

test "libtiff's files read back" {
  expect read(by_libtiff) == rows
  deep = rows.map(row => row.map(sample => 1000 * sample))
  expect read(big_by_libtiff) == deep and read(little_by_libtiff) == deep
}

test "a file whose bytes have their bits reversed is refused" {
  expect read(reversed_by_libtiff) fails Problem.reversed_bits
}

test "any range of rows reads back, across strips" (is_in_order: Bool) {
  column = List.filled_by(7, y => List.filled(1, y))
  layout = TiffLayout { is_in_order, rows_per_strip: each(1, 2, 3, 9) }
  decoded = decode(:held(tiff_file(column, layout)))
  for top in 0..7 {
    for bottom in top..=7 {
      var stored = List.filled(bottom - top, u8(99))
      decoded.read_rows(top, bottom, edit stored)
      expect stored == List.filled_by(bottom - top, i => u8(top + i))
    }
  }
}

test "a picture that would be misread is refused" {
  (tag, problem) = each(
    ((258, 32), Problem.not_plain_gray),
    ((259, 5), Problem.packed),
    ((262, 0), Problem.inverted),
    ((262, 3), Problem.not_plain_gray),
    ((274, 4), Problem.turned),
    ((277, 3), Problem.not_plain_gray),
    ((322, 16), Problem.packed),
    ((339, 2), Problem.not_plain_gray),
    ((256, 0), Problem.bad_size),
    ((257, 65_536), Problem.bad_size),
    ((278, 0), Problem.bad_header),
    ((278, 1), Problem.bad_header),
    ((256, 4), Problem.truncated),
    ((256, 65_535), Problem.truncated),
  )

  _ = read(tiff_file(rows, TiffLayout { tags: [tag] })) catch Problem(found) {
    expect found == problem
    return
  }

  panic("it was accepted")
}

test "a picture is read just if every field on its bytes' meaning is plain" (is_big_endian: Bool) {
  for code, plain in plain_values {
    accepted = List.filled_by(33, value => value).filter(value => {
      file = tiff_file(rows, TiffLayout { is_big_endian, tags: [(code, value)] })
      found = read(file) catch Problem(_) { return false }
      expect found == rows
      true
    })

    expect accepted == [plain]
  }
}

test "a file that's cut short is refused" {
  file = tiff_file(rows)
  for size in 4..file.size { expect read(file[..size]) fails Problem.truncated }
  past_the_end = TiffLayout { rows_per_strip: 3, tags: [(273, file.size)] }
  expect read(tiff_file(rows, past_the_end)) fails Problem.truncated
}

test "so is one with a strip or a value that it can't hold, and it isn't taken for a stack" {
  (offset, other) = each((5000, (40_000, 2, 1, 0)), (8, (40_000, 2, 5000, 8)))
  entries = [(273, 4, 1, offset), (279, 4, 1, 4096), other]
  expect read(tiff_with_entries([7; 4096], 64, entries)) fails Problem.truncated
}

test "no damaged byte causes a panic, or makes a picture larger than its file" {
  file = tiff_file(rows, TiffLayout { is_big_endian: each(false, true), sample_size: 2 })
  for at in 0..file.size {
    for byte in [u8(0), 1, 4, 128, 255] {
      var damaged = copy file
      damaged[at] = byte
      grid = read(damaged) catch _ { continue }
      expect grid.size * grid[0].size <= file.size
    }
  }
}
