import random
import ./picture { Problem }
import ./samples { Grid, TiffLayout, grid_of, tiff_file }

fn read(file: [u8]) -> Grid { grid_of(decode(:held(copy file))) }

const rows: Grid = [[1, 2, 3], [4, 5, 6], [7, 8, 9]]

test "every layout reads back" (seed: Int, is_big_endian: Bool) {
  var rng = random.new(seed)
  sample_size = each(1, 2)
  width = 1 + rng.below(70)
  grid = List.filled_by(
    1 + rng.below(7),
    _ => List.filled_by(width, _ => rng.below(1 << (8 * sample_size))),
  )
  file =
    tiff_file(grid, TiffLayout { is_big_endian, sample_size, rows_per_strip: 1 + rng.below(8) })
  expect read(file) == grid
  expect decode(:held(file)).white == (1 << (8 * sample_size)) - 1
}

// libtiff 4.5 wrote these from `rows`, times 1,000 at 16 bits.
const by_libtiff: [u8] = embed "../test/libtiff/8-bit.tif"
const big_by_libtiff: [u8] = embed "../test/libtiff/16-bit-big-endian.tif"
const little_by_libtiff: [u8] = embed "../test/libtiff/16-bit-little-endian.tif"
const reversed_by_libtiff: [u8] = embed "../test/libtiff/reversed-bits.tif"

test "libtiff's files read back" {
  expect read(by_libtiff) == rows
  deep = rows.map(row => row.map(sample => 1000 * sample))
  expect read(big_by_libtiff) == deep and read(little_by_libtiff) == deep
}

test "a file whose bytes have their bits reversed is refused" {
  expect read(reversed_by_libtiff) fails Problem.reversed_bits
}

test "any range of rows reads back, across strips" (is_in_order: Bool) {
  column = List.filled_by(7, y => List.filled(1, y))
  layout = TiffLayout { is_in_order, rows_per_strip: each(1, 2, 3, 9) }
  decoded = decode(:held(tiff_file(column, layout)))
  for top in 0..7 {
    for bottom in top..=7 {
      var stored = List.filled(bottom - top, u8(99))
      decoded.read_rows(top, bottom, edit stored)
      expect stored == List.filled_by(bottom - top, i => u8(top + i))
    }
  }
}

test "a picture that would be misread is refused" {
  (tag, problem) = each(
    ((258, 32), Problem.not_plain_gray),
    ((259, 5), Problem.packed),
    ((262, 0), Problem.inverted),
    ((262, 3), Problem.not_plain_gray),
    ((274, 4), Problem.turned),
    ((277, 3), Problem.not_plain_gray),
    ((322, 16), Problem.packed),
    ((339, 2), Problem.not_plain_gray),
    ((256, 0), Problem.bad_size),
    ((257, 65_536), Problem.bad_size),
    ((278, 0), Problem.bad_header),
    ((278, 1), Problem.bad_header),
    ((256, 4), Problem.truncated),
    ((256, 65_535), Problem.truncated),
  )

  _ = read(tiff_file(rows, TiffLayout { tags: [tag] })) catch Problem(found) {
    expect found == problem
    return
  }

  panic("it was accepted")
}

// The fields of TIFF 6.0 that say what a strip's bytes mean, and their values for plain gray:
// bits, compression, color, order of bits, orientation, channels and kind of number.
const plain_values =
  Map<Int, Int>.of_pairs([(258, 8), (259, 1), (262, 1), (266, 1), (274, 1), (277, 1), (339, 1)])

test "a picture is read just if every field on its bytes' meaning is plain" (is_big_endian: Bool) {
  for code, plain in plain_values {
    accepted = List.filled_by(33, value => value).filter(value => {
      file = tiff_file(rows, TiffLayout { is_big_endian, tags: [(code, value)] })
      found = read(file) catch Problem(_) { return false }
      expect found == rows
      true
    })

    expect accepted == [plain]
  }
}

test "a stack in one file is refused" {
  var file = tiff_file(rows)
  file[file.size - 4] = 8
  expect read(file) fails Problem.several
}

test "so is a stack that only ImageJ's description tells of" {
  expect read(tiff_file(rows, TiffLayout {
    description: "ImageJ=1.54\nimages=12\n",
  })) fails Problem.several

  description = each("a", "ImageJ=1.54\nunit=mm\n", "ImageJ=1.11a\nimages=1\n")
  expect read(tiff_file(rows, TiffLayout { description })) == rows
}

test "so is a stack that only tifffile's description tells of" {
  description = `{"shape": [3, 80, 80], "truncated": true}`
  layout = TiffLayout { rows_per_strip: 80, description, unlisted_size: 2 * 80 * 80 }
  expect read(tiff_file(List.filled(80, List.filled(80, 7)), layout)) fails Problem.several
}

test "a description isn't taken for a stack's just because it mentions images" {
  description = each(
    "[projections]\nimages=1800\n\u{0}",
    "ImageJ=1.54\nimages=1\u{0}",
    "ImageJ=1.54\r\nimages=1\r\n\u{0}",
  )

  expect read(tiff_file(rows, TiffLayout { description })) == rows
}

test "a description tells of a stack just if it's ImageJ's, with over one image" (seed: Int) {
  var rng = random.new(seed)
  several = ["2", "10", "11", "1800", "002", "1" + "0".repeat(30)].map(count => "images={count}")
  others = [
    "images=1", "images=0", "images=01", "images=", "images=-2", "images=2x", "images=2.5",
    "num_images=2", "Images=2", "x images=2", "slices=2", "unit=µm", "ImageJ=1.54", "",
  ]
  lines = List.filled_by(rng.below(4), _ => {
    if rng.chance(0.3) { several[rng.below(several.size)] } else { others[rng.below(others.size)] }
  })

  first = each("ImageJ=1.54", "ImageJ=", "ImageJ 1.54", " ImageJ=1.54", "imagej=1", "images=2", "")
  var description = "{first}"
  for line in lines { description.add(["\n", "\r\n"][rng.below(2)] + line) }

  // A zero byte ends the text, and may have anything after it.
  description.add(["", "\n", "\r\n"][rng.below(3)])
  description.add(["", "\u{0}", "\u{0}\u{0}", "\u{0}\nimages=2\n"][rng.below(4)])
  file = tiff_file(rows, TiffLayout { description })
  if first.starts_with("ImageJ=") and lines.any(line => several.has(line)) {
    expect read(file) fails Problem.several
  } else {
    expect read(file) == rows
  }
}

test "a file is refused just if it has room for more pictures, whoever wrote it" (seed: Int) {
  var rng = random.new(seed)
  (width, height, sample_size) = (64 + rng.below(9), 64 + rng.below(9), 1 + rng.below(2))
  (grid, size) = (List.filled(height, List.filled(width, 7)), width * height * sample_size)
  layout = TiffLayout {
    is_big_endian: rng.chance(0.5),
    sample_size,
    rows_per_strip: 1 + rng.below(80),
    is_in_order: true,
    description: "a".repeat([0, 4, 5, 2 * size][rng.below(4)]),
  }

  unlisted_size = each(0, size - 1, size, 3 * size)
  file = tiff_file(grid, TiffLayout { ..layout, unlisted_size })
  if unlisted_size < size {
    expect read(file) == grid
  } else {
    expect read(file) fails Problem.several
  }
}

// A tag, a type, a count, and a value or its offset.
type Entry = (Int, Int, Int, Int)

// A file of 8-bit rows of 64, with `body` from offset 8, and then a directory with these entries
// too.
fn file_with(body: [u8], height: Int, more: [Entry]) -> List<u8> {
  usual: List<Entry> = [(256, 4, 1, 64), (257, 4, 1, height), (258, 3, 1, 8), (262, 3, 1, 1)]
  var file = concat(["II*\u{0}", u32(8 + body.size).le_bytes(), body])
  file.put_le16(u16(usual.size + more.size))
  for (code, kind, count, value) in usual + more {
    for short in [code, kind] { file.put_le16(u16(short)) }
    for long in [count, value] { file.put_le32(u32(long)) }
  }

  file.put_le32(0)
  file
}

test "a stack is refused even if its two resolutions are one value" {
  resolution = concat([u32(72).le_bytes(), u32(1).le_bytes()])
  (first, second) = (List.filled(4096, u8(120)), List.filled(4096, u8(50)))
  entries = [(273, 4, 1, 16), (278, 4, 1, 64), (279, 4, 1, 4096), (282, 5, 1, 8), (283, 5, 1, 8)]
  expect read(file_with(resolution + first + second, 64, entries)) fails Problem.several
  expect read(file_with(resolution + first, 64, entries)) == List.filled(64, List.filled(64, 120))
}

// Values and strips may lie on each other, on the header or on the directory, or past the file's
// end.
test "the room for another picture is just the bytes that nothing points to" (seed: Int) {
  var rng = random.new(seed)
  body_size = 4096 + rng.below(2000)
  strips = List.filled_by(2, _ => (rng.below(body_size - 2048), 2048))
  values = List.filled_by(3, _ => {
    size = 5 + rng.below([20, body_size][rng.below(2)])
    (rng.below(body_size + 50 - size), size)
  })

  var entries: List<Entry> = [(273, 4, 2, 8), (278, 4, 1, 32), (279, 4, 2, 16)]
  var used: List<(Int, Int)> = strips + [(0, 24)]
  for i in 0..rng.below(8) {
    // The description may be given several times too.
    which = rng.below(3)
    (start, size) = values[which]
    entries.push((if which == 0 { 270 } else { 40_000 + i }, 2, size, start))
    used.push((start, size))
  }

  if rng.chance(0.3) { entries.push((50_000, 2, 100, 1_000_000)) }

  var body = List<u8>()
  for long in [strips[0].0, strips[1].0, 2048, 2048] { body.put_le32(u32(long)) }
  body.grow_to(body_size, 7)
  var file = file_with(body, 64, entries)
  unused = List
    .filled_by(8 + body_size, at => Int(at))
    .count(at => not used.any(((start, size)) => start <= at < start + size))

  room = each(4095, 4096)
  file.grow_by(room - unused, 0)
  if room < 4096 {
    expect decode(:held(file)).height == 64
  } else {
    expect decode(:held(file)) fails Problem.several
  }
}

test "a stack that lists the strips of both its pictures is called a stack" {
  lists = [8 + 16, 8 + 16 + 4096, 4096, 4096].flat_map(long => copy u32(long).le_bytes()[..])
  file = file_with(lists + List.filled(8192, 7), 64, [(273, 4, 2, 8), (279, 4, 2, 16)])
  expect read(file) fails Problem.several
}

test "padding isn't taken for more of a tiny picture" {
  expect read(tiff_file(rows, TiffLayout { is_in_order: true, unlisted_size: 4095 })) == rows
}

test "a file that's cut short is refused" {
  file = tiff_file(rows)
  for size in 4..file.size { expect read(file[..size]) fails Problem.truncated }
  past_the_end = TiffLayout { rows_per_strip: 3, tags: [(273, file.size)] }
  expect read(tiff_file(rows, past_the_end)) fails Problem.truncated
}

test "so is one with a strip or a value that it can't hold, and it isn't taken for a stack" {
  (offset, other) = each((5000, (40_000, 2, 1, 0)), (8, (40_000, 2, 5000, 8)))
  entries = [(273, 4, 1, offset), (279, 4, 1, 4096), other]
  expect read(file_with([7; 4096], 64, entries)) fails Problem.truncated
}

test "no damaged byte causes a panic, or makes a picture larger than its file" {
  file = tiff_file(rows, TiffLayout { is_big_endian: each(false, true), sample_size: 2 })
  for at in 0..file.size {
    for byte in [u8(0), 1, 4, 128, 255] {
      var damaged = copy file
      damaged[at] = byte
      grid = read(damaged) catch _ { continue }
      expect grid.size * grid[0].size <= file.size
    }
  }
}
