import random
import ./counts { Counts }
import ./fake_disk { disk_with_rib, measured, refusal, replace_slices }
import ./samples {
  Grid, TiffLayout, drawn, painted_over, pgm_file, picture_of, tiff_file, valid_mask,
}
import ./sketches { Sketch }

with Fs, Disk, FileInfo, FileControl = disk_with_rib()

// How many times over a TIFF is read, if 100 entries for one tag point to bytes `step` apart.
fn times_read(code: u16, kind: u16, step: Int) -> Int {
  var file = concat(["II*\u{0}", u32(8).le_bytes(), u16(100).le_bytes()])
  for i in 0..100 {
    file.extend(concat([code.le_bytes(), kind.le_bytes(), u32(1000).le_bytes()]))
    file.put_le32(u32(8 + i * step))
  }

  file.grow_to(5000, 0)
  Fs.files["odd.tif"] = file
  earlier = Disk.read_at.calls.size
  expect read_picture("odd.tif") fails Refused { .. }
  total = Disk.read_at.calls[earlier..].sum(call => if call.result is :ok(size) { size } else { 0 })
  total.ceil_div(file.size)
}

// Makes the only slice one that's all bone, with this outline.
fn use_outline(outline: Grid) {
  replace_slices([
    Sketch { scan: painted_over(outline, 99), outline, damage: painted_over(outline, 0) },
  ])
}

// Gives the only slice this outline or damage mask. Otherwise its outline is just one pixel.
fn expect_black_or_one_value(kind: Str, mask: Grid, file: [u8]) {
  var dot = painted_over(mask, 0)
  dot[0][0] = 1
  use_outline(dot)
  path = if kind == "outline" { "rib/outlines/1.pgm" } else { "rib/damage/1.pgm" }
  Fs.files[path] = copy file

  samples = mask.flat_map(row => row)
  if samples.has(0) {
    expect not refusal().contains("background")
  } else if samples.any(sample => sample != samples[0]) {
    expect refusal().starts_with("{path}: it has no black pixel")
  } else if kind == "outline" {
    expect measured([50], 1).total()
      == Counts { intact: samples.size, damaged: 0, bone: [samples.size] }
  } else {
    expect measured([50], 1).total() == Counts { intact: 0, damaged: 1, bone: [0] }
  }
}

test "a TIFF's version is known in either byte order, as a slice or as a mask" {
  path = "rib/{each("slices/s9.pgm", "outlines/s9.PGM", "damage/s9.pgm")}"
  version = u16(each(41..=44))
  Fs.files[path] = each(concat(["II", version.le_bytes()]), concat(["MM", version.be_bytes()]))
  reason = match version {
    42 => "it's cut short"
    43 => "it's a BigTIFF. Save it as an ordinary TIFF"
    else => "it isn't a PGM or TIFF picture"
  }

  expect refusal() == "{path}: {reason}"
}

test "no tag has a TIFF read over and over" {
  (kind, step) = (u16(each(2, 3, 4, 99)), each(0, 1))
  for code in 254..=341 { expect 1 <= times_read(u16(code), kind, step) <= 2 }
}

test "a mask with no black in it is measured just if it's all one value" (seed: Int) {
  var rng = random.new(seed)
  (width, height, sample_size) = (1 + rng.below(70), 1 + rng.below(4), 1 + rng.below(2))

  // Some of these differ in just one byte, or have one that's 0.
  values: List<Int> = if sample_size == 1 { [0, 1, 2, 255] } else { [0, 1, 256, 257, 513, 65_535] }
  var mask = List.filled(height, List.filled(width, values[rng.below(values.size)]))
  for _ in 0..each(0, 1, 2) {
    mask[rng.below(height)][rng.below(width)] = values[rng.below(values.size)]
  }

  file = if rng.chance(0.3) {
    pgm_file(mask, values[values.size - 1])
  } else {
    tiff_file(mask, TiffLayout { is_big_endian: rng.chance(0.5), sample_size })
  }

  expect_black_or_one_value(each("outline", "damage"), mask, file)
}

test "that goes for every row of a mask that takes several reads" {
  var mask = List.filled(4, List.filled(22_000, 1))
  expect picture_of(mask, 65_535).rows_per_read() == 2
  mask[each(0..4)].fill(2)
  if each(false, true) { mask[3][21_999] = 0 }
  expect_black_or_one_value("damage", mask, pgm_file(mask, 65_535))
}

test "an outline with a gap is refused" {
  use_outline(drawn("###. #... ###."))
  expect refusal().starts_with("rib/outlines/1.pgm: it doesn't surround its own center")
}

test "so is one with a gap and a mark at its center, or with a speck beside it" {
  (art, mark) = each(
    ("#####. #...#. #.#... #...#. #####.", "2,2"),
    ("#####.. #...#.. #...#.. #...#.. #####.#", "6,4"),
  )

  use_outline(drawn(art))
  expect refusal().starts_with("rib/outlines/1.pgm: it has separate pieces at 0,0 and {mark}.")
}

test "four corners are complained of before a gap or a second piece" {
  use_outline(drawn(each("### #.. ###", "##### #...# #.#.. #...# #####")))
  expect refusal().starts_with("rib/outlines/1.pgm: it marks all four corners")
}

test "a line is measured just if it's closed, and every separate mark is inside it" (seed: Int) {
  var rng = random.new(seed), outline = List.filled(21, List.filled(21, 0))
  (radius, is_square) = (3 + rng.below(6), rng.chance(0.5))

  // The pixels at each distance from the middle make a closed square, or a thin diamond.
  var loops = List.filled(21, List<(Int, Int)>())
  for y in 0..21 {
    for x in 0..21 {
      (dx, dy) = ((x - 10).abs(), (y - 10).abs())
      loops[if is_square { max(dx, dy) } else { dx + dy }].push((x, y))
    }
  }

  // A square without its corner would still be closed.
  (has_gap, is_inside) = (each(false, true), each(false, true))
  sides = loops[radius].filter(((x, y)) => (x - 10).abs() != (y - 10).abs())
  gap = sides[rng.below(sides.size)]
  clearance = if is_square { 2 } else { 3 }  // Any nearer, and two loops would touch.
  other = loops[if is_inside { rng.below(radius - clearance + 1) } else { radius + clearance }]
  for (x, y) in loops[radius] { outline[y][x] = Int(not has_gap or (x, y) != gap) }
  for (x, y) in other.first_items(if is_inside { each(0, 1, 99) } else { 1 }) { outline[y][x] = 1 }

  use_outline(outline)
  if is_inside and not has_gap {
    expect measured([50], 1).total().intact == loops[..radius + 1].sum(pixels => pixels.size)
  } else {
    expect refusal().starts_with("rib/outlines/1.pgm: ")
  }
}

// Nothing tells this from a filled shape with a notch.
test "a line with a gap is measured as it's drawn, if it's joined to a mark at its center" {
  use_outline(drawn("..#.. .#... #.#.# .#.#. ..#.."))
  expect measured([50], 1).total().intact == 10
}

test "with four corners, only the whole picture or its frame is measured" (seed: Int) {
  var rng = random.new(seed)
  (width, height) = ([1, 2, 3, 4, 7, 64, 65][rng.below(7)], 1 + rng.below(6))
  whole = List.filled(height, List.filled(width, 1))
  frame = List.filled_by(height, y => {
    List.filled_by(width, x => Int(not (0 < x < width - 1 and 0 < y < height - 1)))
  })

  // The drawings that are nearest to those two are the likeliest to be taken for them.
  striped = List.filled_by(height, y => if rng.chance(0.5) { whole[y] } else { frame[y] })
  noise = whole.map(row => row.map(_ => rng.below(2)))
  var outline = copy [whole, frame, striped, noise][each(0..4)]
  for _ in 0..each(0, 1, 2) { outline[rng.below(height)][rng.below(width)] ^= 1 }

  use_outline(valid_mask(outline.map(row => row.map(mark => mark * (1 + rng.below(255))))))
  if outline == whole or outline == frame {
    expect measured([50], 1).total().intact == width * height
  } else {
    has_corners = [0, height - 1].all(y => outline[y][0] == 1 and outline[y][width - 1] == 1)
    expect refusal().contains("corners") == has_corners
  }
}
