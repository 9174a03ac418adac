import random
import ./picture { Problem }
import ./samples { RawEntry, TiffLayout, tiff_file, tiff_with_entries }
import ./tiff { decode, read, rows }

test "a stack in one file is refused" {
  var file = tiff_file(rows)
  file[file.size - 4] = 8
  expect read(file) fails Problem.several
}

test "so is a stack that only ImageJ's description tells of" {
  expect read(tiff_file(rows, TiffLayout {
    description: "ImageJ=1.54\nimages=12\n",
  })) fails Problem.several

  description = each("a", "ImageJ=1.54\nunit=mm\n", "ImageJ=1.11a\nimages=1\n")
  expect read(tiff_file(rows, TiffLayout { description })) == rows
}

test "so is a stack that only tifffile's description tells of" {
  description = `{"shape": [3, 80, 80], "truncated": true}`
  layout = TiffLayout { rows_per_strip: 80, description, unlisted_size: 2 * 80 * 80 }
  expect read(tiff_file(List.filled(80, List.filled(80, 7)), layout)) fails Problem.several
}

test "a description isn't taken for a stack's just because it mentions images" {
  description = each(
    "[projections]\nimages=1800\n\u{0}",
    "ImageJ=1.54\nimages=1\u{0}",
    "ImageJ=1.54\r\nimages=1\r\n\u{0}",
  )

  expect read(tiff_file(rows, TiffLayout { description })) == rows
}

test "a description tells of a stack just if it's ImageJ's, with over one image" (seed: Int) {
  var rng = random.new(seed)
  several = ["2", "10", "11", "1800", "002", "1" + "0".repeat(30)].map(count => "images={count}")
  others = [
    "images=1", "images=0", "images=01", "images=", "images=-2", "images=2x", "images=2.5",
    "num_images=2", "Images=2", "x images=2", "slices=2", "unit=µm", "ImageJ=1.54", "",
  ]
  lines = List.filled_by(rng.below(4), _ => {
    if rng.chance(0.3) { several[rng.below(several.size)] } else { others[rng.below(others.size)] }
  })

  first = each("ImageJ=1.54", "ImageJ=", "ImageJ 1.54", " ImageJ=1.54", "imagej=1", "images=2", "")
  var description = "{first}"
  for line in lines { description.add(["\n", "\r\n"][rng.below(2)] + line) }

  // A zero byte ends the text, and may have anything after it.
  description.add(["", "\n", "\r\n"][rng.below(3)])
  description.add(["", "\u{0}", "\u{0}\u{0}", "\u{0}\nimages=2\n"][rng.below(4)])
  file = tiff_file(rows, TiffLayout { description })
  if first.starts_with("ImageJ=") and lines.any(line => several.has(line)) {
    expect read(file) fails Problem.several
  } else {
    expect read(file) == rows
  }
}

test "of a stack's description and a damaged entry, the earlier gives the reason" {
  var body = concat(["ImageJ=1\nimages=2\n"])
  description: RawEntry = (270, 2, body.size, 8)
  body.grow_to(4096, 0)
  repeated: RawEntry = (256, 4, 1, 64)
  too_long: RawEntry = (273, 4, 5000, 8)
  for damaged in [repeated, too_long] {
    expect read(tiff_with_entries(body, 64, [description, damaged])) fails Problem.several
  }

  expect read(tiff_with_entries(body, 64, [repeated, description])) fails Problem.bad_header
  expect read(tiff_with_entries(body, 64, [too_long, description])) fails Problem.truncated
}

test "a file is refused just if it has room for more pictures, whoever wrote it" (seed: Int) {
  var rng = random.new(seed)
  (width, height, sample_size) = (64 + rng.below(9), 64 + rng.below(9), 1 + rng.below(2))
  (grid, size) = (List.filled(height, List.filled(width, 7)), width * height * sample_size)
  layout = TiffLayout {
    is_big_endian: rng.chance(0.5),
    sample_size,
    rows_per_strip: 1 + rng.below(80),
    is_in_order: true,
    description: "a".repeat([0, 4, 5, 2 * size][rng.below(4)]),
  }

  unlisted_size = each(0, size - 1, size, 3 * size)
  file = tiff_file(grid, TiffLayout { ..layout, unlisted_size })
  if unlisted_size < size {
    expect read(file) == grid
  } else {
    expect read(file) fails Problem.several
  }
}

test "a stack is refused even if its two resolutions are one value" {
  resolution = concat([u32(72).le_bytes(), u32(1).le_bytes()])
  (first, second) = (List.filled(4096, u8(120)), List.filled(4096, u8(50)))
  entries = [(273, 4, 1, 16), (278, 4, 1, 64), (279, 4, 1, 4096), (282, 5, 1, 8), (283, 5, 1, 8)]
  expect read(tiff_with_entries(resolution + first + second, 64, entries)) fails Problem.several
  expect read(tiff_with_entries(resolution + first, 64, entries))
    == List.filled(64, List.filled(64, 120))
}

// Values and strips may lie on each other, on the header or on the directory, or past the file's
// end.
test "the room for another picture is just the bytes that nothing points to" (seed: Int) {
  var rng = random.new(seed)
  body_size = 4096 + rng.below(2000)
  strips = List.filled_by(2, _ => (rng.below(body_size - 2048), 2048))
  values = List.filled_by(3, _ => {
    size = 5 + rng.below([20, body_size][rng.below(2)])
    (rng.below(body_size + 50 - size), size)
  })

  var entries: List<RawEntry> = [(273, 4, 2, 8), (278, 4, 1, 32), (279, 4, 2, 16)]
  var used: List<(Int, Int)> = strips + [(0, 24)]
  for i in 0..rng.below(8) {
    // The description may be given several times too.
    which = rng.below(3)
    (start, size) = values[which]
    entries.push((if which == 0 { 270 } else { 40_000 + i }, 2, size, start))
    used.push((start, size))
  }

  if rng.chance(0.3) { entries.push((50_000, 2, 100, 1_000_000)) }

  var body = List<u8>()
  for long in [strips[0].0, strips[1].0, 2048, 2048] { body.put_le32(u32(long)) }
  body.grow_to(body_size, 7)
  var file = tiff_with_entries(body, 64, entries)
  unused = List
    .filled_by(8 + body_size, at => Int(at))
    .count(at => not used.any(((start, size)) => start <= at < start + size))

  room = each(4095, 4096)
  file.grow_by(room - unused, 0)
  if room < 4096 {
    expect decode(:held(file)).height == 64
  } else {
    expect decode(:held(file)) fails Problem.several
  }
}

test "a stack that lists the strips of both its pictures is called a stack" {
  lists = [8 + 16, 8 + 16 + 4096, 4096, 4096].flat_map(long => copy u32(long).le_bytes()[..])
  file = tiff_with_entries(lists + List.filled(8192, 7), 64, [(273, 4, 2, 8), (279, 4, 2, 16)])
  expect read(file) fails Problem.several
}

test "padding isn't taken for more of a tiny picture" {
  expect read(tiff_file(rows, TiffLayout { is_in_order: true, unlisted_size: 4095 })) == rows
}
