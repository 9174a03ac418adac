import random
import system { FakeDisk }
import ./counts { Counts }
import ./samples {
  Grid, TiffLayout, valid_mask, drawn, flips_and_turns, pgm_file, picture_of, speckled, tiff_file,
}

// Slice 9 has a line for its outline, and a damaged corner.
fn disk_with_rib() -> FakeDisk {
  var disk = FakeDisk.new()
  for (path, art) in [
    ("slices/s10.pgm", "99 91"),
    ("outlines/s10.pgm", "## ##"),
    ("slices/s9.pgm", "999 959 999"),
    ("outlines/s9.PGM", "### #.# ###"),
    ("damage/s9.pgm", "#.. ... ..."),
  ] {
    disk.files["rib/{path}"] = pgm_file(drawn(art))
  }

  disk.files["rib/slices/.DS_Store"] = []
  disk
}

with Fs, Disk, FileInfo, FileControl = disk_with_rib()

fn measured(cutoffs: [u16], ring_count: Int) -> Specimen {
  measure("rib", Plan { cutoffs, ring_count })
}

fn refusal(cutoff: u16 = 50) -> Text {
  _ = measured([cutoff], 1) catch Refused(e) { return "{e.path}: {e.reason}" }
  "accepted"
}

test "slices are paired with their masks, and put in order" {
  rib = measured([50, 60], 1)
  expect rib.slices.map(slice => slice.name) == ["s9", "s10"]
  expect rib.total() == Counts { intact: 12, damaged: 1, bone: [11, 10] }
  expect rib.rings() == [rib.total()]
}

test "a TIFF slice can have PGM masks" {
  expected = measured([50, 60], 2).rings()
  _ = Fs.files.swap_remove("rib/slices/s9.pgm")
  Fs.files["rib/slices/s9.tif"] = tiff_file(drawn("999 959 999"))
  expect measured([50, 60], 2).rings() == expected
}

test "numbers in names sort by value" {
  names = ["0", "1", "02", "2a", "2b", "10", "a", "a00", "a9-2", "a9-10", "a010", "b1"]
  expect names.reversed().sorted_by(name => natural_key(name)) == names
}

// Measures a rib with these slices, and returns their order. Each has to keep its own numbers.
fn order_of(names: [Text]) -> List<Text> {
  Fs.files.clear()
  Fs.files["rib/damage/.keep"] = []
  for i, name in names {
    for kind in ["slices", "outlines"] {
      Fs.files["rib/{kind}/{name}.pgm"] = pgm_file(drawn("#".repeat(i + 1)))
    }
  }

  rib = measured([50], 1)
  for slice in rib.slices {
    expect names[slice.section.total().bone[0] - 1] == slice.name
  }

  expect rib.total().bone[0] == names.size * (names.size + 1) / 2
  rib.slices.map(slice => slice.name)
}

// Any of the ways to write a count of hundredths. The same `lead` before each keeps their order.
fn spelled(edit rng: random.Rng, hundredths: Int, lead: Str) -> Text {
  sign = if hundredths < 0 or (hundredths == 0 and rng.chance(0.5)) { "-" } else { "" }
  var fraction = (hundredths.abs() % 100).zero_pad(2) + "0"
  while fraction.ends_with("0") and rng.chance(0.7) { _ = fraction.pop() }
  whole = "{sign}{"0".repeat(rng.below(3))}{lead}{hundredths.abs() / 100}"
  if fraction.is_empty() { whole } else { "{whole}.{fraction}" }
}

test "decimal names go by value, however they're written and however long" (seed: Int) {
  var rng = random.new(seed)
  values = List.filled_by(1 + rng.below(12), _ => (rng.below(61) - 30) * [1, 5, 50][rng.below(3)])
  lead = "7".repeat(each(0, 60))
  names = Set.of(values).keys().sorted().map(value => spelled(edit rng, value, lead))
  expect order_of(names) == names
}

test "with a name that's no decimal, or a value twice, each run of digits is a whole number" {
  other =
    each("a", "+3", "--3", "-", "3.", "-.5", "3.1.4", "3e1", "3.-1", " 3", "٣", "1.50", "-0.0")
  names: List<Text> = ["-1", "-2", "0", "1.5", "1.25"]
  expect order_of(names + [other]).filter(name => name != other) == names
}

test "1.9 and 1.10 alone are read as decimals" {
  expect order_of(["1.9", "1.10"]) == ["1.10", "1.9"]
}

const stems: List<Text> = [
  "1", "1.2", "1.7", "1.old", "1.", "-.5", "1pgm", "1.tif.x", "1.tiffs", "é",
]

const spellings: List<Text> = ["", ".pgm", ".pnm", ".tif", ".tiff", ".PGM", ".Pnm", ".tIF", ".TIFF"]

// Each of the two slices is two pixels of bone, and the mask marks one.
test "a mask is used just for the slice that has its name" (seed: Int) {
  var rng = random.new(seed)
  names = List.filled_by(3, _ => stems[rng.below(stems.size)] + ["", ".pgm"][rng.below(2)])

  // A name that has an ending of its own needs another.
  files = List.filled_by(5, i => {
    (name, least) = (names[i / 2], Int(names[i / 2].ends_with(".pgm")))
    name + spellings[least + rng.below(spellings.size - least)]
  })

  if names[0] == names[1] { return }
  Fs.files.clear()
  for i, kind in ["slices", "outlines", "slices", "outlines", "damage"] {
    Fs.files["rib/{kind}/{files[i]}"] = pgm_file(drawn(if kind == "damage" { "#." } else { "##" }))
  }

  if names[..2].has(names[2]) {
    expect measured([50], 1).slices
        .map(slice => (slice.name, slice.section.total().damaged))
        .sorted()
      == names[..2].map(name => (name, Size(Int(name == names[2])))).sorted()
  } else {
    expect refusal() == "rib/damage/{files[4]}: it has no slice"
  }
}

test "a name that starts with a point is refused if the rest is digits, and otherwise ignored" {
  (kind, ending) = (each("slices", "outlines", "damage"), each(spellings))
  expected = measured([50], 1).total()
  for name in [".", ".x", "..5", ".5.", ".5x", ".-5", ".5.5", ".5.old", ".٥", "._5", ".5.pgm.x"] {
    if name + ending != "." { Fs.files["rib/{kind}/{name}{ending}"] = [] }
  }

  expect measured([50], 1).total() == expected

  file = each(".5", ".0", ".0123456789") + ending
  Fs.files["rib/{kind}/{file}"] = []
  expect refusal().starts_with("rib/{kind}/{file}: its name is just a point and digits")
}

test "no file is passed over" {
  (path, contents, reason) = each(
    ("damage/s09.pgm", "", "it has no slice"),
    ("outlines/s11.pgm", "", "it has no slice"),
    ("slices/s11.pgm", "", "it has no outline"),
    ("damage/s9.tif", "", "it's for the same slice as s9.pgm"),
    ("damage/s10.pgm", "P2 2 1 1 0 0", "it's 2 by 1, but its slice is 2 by 2"),
    ("outlines/s10.pgm", "P2 1 2 1 1 1", "it's 1 by 2, but its slice is 2 by 2"),
    ("damage/s10.pgm", "P5 2 2 255\nabc", "it's cut short"),
    ("damage/s10.pgm", "", "it isn't a PGM or TIFF picture"),
  )

  Fs.files["rib/{path}"] = copy contents.bytes
  expect refusal() == "rib/{path}: {reason}"
}

test "a specimen with no slices is refused" {
  for name in ["s9", "s10"] { _ = Fs.files.swap_remove("rib/slices/{name}.pgm") }
  expect refusal() == "rib/slices: it has no slices"
}

test "a read that fails stops the run" {
  Disk.read_at.answer_next(:failed(:denied))
  expect measured([50], 1) fails io.Error { reason: :denied, .. }
}

test "a failing disk never changes a number" {
  expected = measured([50, 60], 2).slices.map(slice => slice.section)
  simulate(() => {
    rib = measured([50, 60], 2) catch io.Error(_) { return }
    expect rib.slices.map(slice => slice.section) == expected
  })
}

test "a TIFF's version is known in either byte order, as a slice or as a mask" {
  path = "rib/{each("slices/s9.pgm", "outlines/s9.PGM", "damage/s9.pgm")}"
  version = u16(each(41..=44))
  Fs.files[path] = each(concat(["II", version.le_bytes()]), concat(["MM", version.be_bytes()]))
  reason = match version {
    42 => "it's cut short"
    43 => "it's a BigTIFF. Save it as an ordinary TIFF"
    else => "it isn't a PGM or TIFF picture"
  }

  expect refusal() == "{path}: {reason}"
}

// How many times over a TIFF is read, if 100 entries for one tag point to bytes `step` apart.
fn times_read(code: u16, kind: u16, step: Int) -> Int {
  var file = concat(["II*\u{0}", u32(8).le_bytes(), u16(100).le_bytes()])
  for i in 0..100 {
    file.extend(concat([code.le_bytes(), kind.le_bytes(), u32(1000).le_bytes()]))
    file.put_le32(u32(8 + i * step))
  }

  file.grow_to(5000, 0)
  Fs.files["odd.tif"] = file
  earlier = Disk.read_at.calls.size
  expect read_picture("odd.tif") fails Refused { .. }
  total = Disk.read_at.calls[earlier..].sum(call => if call.result is :ok(size) { size } else { 0 })
  total.ceil_div(file.size)
}

test "no tag has a TIFF read over and over" {
  (kind, step) = (u16(each(2, 3, 4, 99)), each(0, 1))
  for code in 254..=341 { expect 1 <= times_read(u16(code), kind, step) <= 2 }
}

test "an outline with a gap is refused" {
  keep_only(drawn("###. #... ###."))
  expect refusal().starts_with("rib/outlines/s9.PGM: it doesn't surround its own center")
}

// Makes the only slice one that's all bone, with this outline.
fn keep_only(outline: Grid) {
  Fs.files.retain((path, _) => not path.contains("s10"))
  for (path, sample) in [("slices/s9.pgm", 99), ("damage/s9.pgm", 0)] {
    Fs.files["rib/{path}"] = pgm_file(outline.map(row => List.filled(row.size, sample)))
  }

  Fs.files["rib/outlines/s9.PGM"] = pgm_file(outline)
}

test "so is one with a gap and a mark at its center, or with a speck beside it" {
  (art, mark) = each(
    ("#####. #...#. #.#... #...#. #####.", "2,2"),
    ("#####.. #...#.. #...#.. #...#.. #####.#", "6,4"),
  )

  keep_only(drawn(art))
  expect refusal().starts_with("rib/outlines/s9.PGM: it has separate pieces at 0,0 and {mark}.")
}

test "four corners are complained of before a gap or a second piece" {
  keep_only(drawn(each("### #.. ###", "##### #...# #.#.. #...# #####")))
  expect refusal().starts_with("rib/outlines/s9.PGM: it marks all four corners")
}

test "a line is measured just if it's closed, and every separate mark is inside it" (seed: Int) {
  var rng = random.new(seed), outline = List.filled(21, List.filled(21, 0))
  (radius, is_square) = (3 + rng.below(6), rng.chance(0.5))

  // The pixels at each distance from the middle make a closed square, or a thin diamond.
  var loops = List.filled(21, List<(Int, Int)>())
  for y in 0..21 {
    for x in 0..21 {
      (dx, dy) = ((x - 10).abs(), (y - 10).abs())
      loops[if is_square { max(dx, dy) } else { dx + dy }].push((x, y))
    }
  }

  // A square without its corner would still be closed.
  (has_gap, is_inside) = (each(false, true), each(false, true))
  sides = loops[radius].filter(((x, y)) => (x - 10).abs() != (y - 10).abs())
  gap = sides[rng.below(sides.size)]
  clearance = if is_square { 2 } else { 3 }  // Any nearer, and two loops would touch.
  other = loops[if is_inside { rng.below(radius - clearance + 1) } else { radius + clearance }]
  for (x, y) in loops[radius] { outline[y][x] = Int(not has_gap or (x, y) != gap) }
  for (x, y) in other.first_items(if is_inside { each(0, 1, 99) } else { 1 }) { outline[y][x] = 1 }

  keep_only(outline)
  if is_inside and not has_gap {
    expect measured([50], 1).total().intact == loops[..radius + 1].sum(pixels => pixels.size)
  } else {
    expect refusal().starts_with("rib/outlines/s9.PGM: ")
  }
}

test "with four corners, only the whole picture or its frame is measured" (seed: Int) {
  var rng = random.new(seed)
  (width, height) = ([1, 2, 3, 4, 7, 64, 65][rng.below(7)], 1 + rng.below(6))
  whole = List.filled(height, List.filled(width, 1))
  frame = List.filled_by(height, y => {
    List.filled_by(width, x => Int(not (0 < x < width - 1 and 0 < y < height - 1)))
  })

  // The drawings that are nearest to those two are the likeliest to be taken for them.
  striped = List.filled_by(height, y => if rng.chance(0.5) { whole[y] } else { frame[y] })
  noise = whole.map(row => row.map(_ => rng.below(2)))
  var outline = copy [whole, frame, striped, noise][each(0..4)]
  for _ in 0..each(0, 1, 2) { outline[rng.below(height)][rng.below(width)] ^= 1 }

  keep_only(valid_mask(outline.map(row => row.map(mark => mark * (1 + rng.below(255))))))
  if outline == whole or outline == frame {
    expect measured([50], 1).total().intact == width * height
  } else {
    has_corners = [0, height - 1].all(y => outline[y][0] == 1 and outline[y][width - 1] == 1)
    expect refusal().contains("corners") == has_corners
  }
}

// Gives the only slice this outline or damage mask. Otherwise its outline is just one pixel.
fn expect_black_or_one_value(kind: Str, mask: Grid, file: [u8]) {
  var dot = mask.map(row => List.filled(row.size, 0))
  dot[0][0] = 1
  keep_only(dot)
  path = if kind == "outline" { "rib/outlines/s9.PGM" } else { "rib/damage/s9.pgm" }
  Fs.files[path] = copy file

  samples = mask.flat_map(row => row)
  if samples.has(0) {
    expect not refusal().contains("background")
  } else if samples.any(sample => sample != samples[0]) {
    expect refusal().starts_with("{path}: it has no black pixel")
  } else if kind == "outline" {
    expect measured([50], 1).total()
      == Counts { intact: samples.size, damaged: 0, bone: [samples.size] }
  } else {
    expect measured([50], 1).total() == Counts { intact: 0, damaged: 1, bone: [0] }
  }
}

test "a mask with no black in it is measured just if it's all one value" (seed: Int) {
  var rng = random.new(seed)
  (width, height, sample_size) = (1 + rng.below(70), 1 + rng.below(4), 1 + rng.below(2))

  // Some of these differ in just one byte, or have one that's 0.
  values: List<Int> = if sample_size == 1 { [0, 1, 2, 255] } else { [0, 1, 256, 257, 513, 65_535] }
  var mask = List.filled(height, List.filled(width, values[rng.below(values.size)]))
  for _ in 0..each(0, 1, 2) {
    mask[rng.below(height)][rng.below(width)] = values[rng.below(values.size)]
  }

  file = if rng.chance(0.3) {
    pgm_file(mask, values[values.size - 1])
  } else {
    tiff_file(mask, TiffLayout { is_big_endian: rng.chance(0.5), sample_size })
  }

  expect_black_or_one_value(each("outline", "damage"), mask, file)
}

test "that goes for every row of a mask that takes several reads" {
  var mask = List.filled(4, List.filled(22_000, 1))
  expect picture_of(mask, 65_535).rows_per_read() == 2
  mask[each(0..4)].fill(2)
  if each(false, true) { mask[3][21_999] = 0 }
  expect_black_or_one_value("damage", mask, pgm_file(mask, 65_535))
}

// The rings of a rib whose only slice has these pictures, or none if it's refused.
fn rings_of(scan: Grid, outline: Grid, damage: Grid, ring_count: Int) -> List<Counts>? {
  Fs.files.clear()
  for (kind, rows) in [("slices", scan), ("outlines", outline), ("damage", damage)] {
    Fs.files["rib/{kind}/1.pgm"] = pgm_file(rows)
  }

  rib = measured([60, 140], ring_count) catch Refused(_) { return none }
  rib.rings()
}

// Calls are made from these counts alone. Ties are commonest in small pictures.
test "flipping or turning a slice changes no ring, and not whether it's refused" (seed: Int) {
  var rng = random.new(seed)
  (widest, tallest) = [(4, 4), (8, 8), (5, 40)][rng.below(3)]
  (width, height) = (1 + rng.below(widest), 1 + rng.below(tallest))
  scan = speckled(edit rng, width, height, 1.0)
  outline = valid_mask(speckled(edit rng, width, height, each(0.5, 0.8, 1.0)))
  damage = speckled(edit rng, width, height, 0.2)
  ring_count = [2, 3, 4, 7, 10][rng.below(5)]

  expected = rings_of(scan, outline, damage, ring_count)
  (outlines, masks) = (flips_and_turns(outline), flips_and_turns(damage))
  for i, other in flips_and_turns(scan) {
    expect rings_of(other, outlines[i], masks[i], ring_count) == expected
  }
}

// Nothing tells this from a filled shape with a notch.
test "a line with a gap is measured as it's drawn, if it's joined to a mark at its center" {
  keep_only(drawn("..#.. .#... #.#.# .#.#. ..#.."))
  expect measured([50], 1).total().intact == 10
}

test "cutoffs and slices have to share a scale of brightness" {
  expect refusal(255) == "accepted"
  expect refusal(256) == "rib/slices/s9.pgm: the cutoff 256 is above its white, 255"
  Fs.files["rib/slices/s10.pgm"] = pgm_file(drawn("99 91"), 4095)
  expect refusal() == "rib/slices/s10: its white is 4095, but that of s9 is 255"
}

test "a file that changes while it's open is noticed" {
  mask = read_picture("rib/outlines/s10.pgm")
  Fs.files["rib/outlines/s10.pgm"] = pgm_file(drawn(each("##", "## ## ##")))
  expect Region.marked_in(mask) fails io.Error { reason: :changed, .. }
}

test "so is a scan or a damage mask that changes" {
  (scan, damage) = (read_picture("rib/slices/s9.pgm"), some(read_picture("rib/damage/s9.pgm")))
  outline = Region.marked_in(scan)
  Fs.files["rib/{each("slices", "damage")}/s9.pgm"] = pgm_file(drawn("### ### ### ###"))
  plan = Plan { cutoffs: [50], ring_count: 1 }
  expect section.measure(scan, outline, damage, plan) fails io.Error { reason: :changed, .. }
}

test "a slice is read again if it was being rewritten, but not forever" {
  expected = measured([50], 1).total()
  Disk.read_at.answer_next(:ok(0))
  expect measured([50], 1).total() == expected

  for _ in 0..4 { Disk.read_at.answer_next(:ok(0)) }
  expect measured([50], 1) fails io.Error { reason: :changed, .. }
}
