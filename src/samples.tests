// Helpers that make pictures for the other tests, and read them back.
import random
import ./mask { Mask }
import ./moments { Moments }
import ./pgm
import ./picture { Picture }
import ./section { Plan }
import ./specimen { MeasuredSlice, Specimen }

pub type Grid = List<List<Int>>

// A binary PGM file with these rows.
pub fn pgm_file(rows: Grid, white: Int = 255) -> List<u8> {
  var bytes = concat(["P5\n{rows[0].size} {rows.size}\n{white}\n"])
  for row in rows {
    for sample in row {
      if white < 256 { bytes.push(u8(sample)) } else { bytes.put_be16(u16(sample)) }
    }
  }

  bytes
}

pub fn grid_of(picture: Picture) -> Grid {
  List.filled_by(picture.height, y => {
    var stored = List.filled(picture.row_size(), u8(0))
    picture.read_rows(y, y + 1, edit stored)
    List.filled_by(picture.width, x => Int(picture.encoding.sample(stored, x)))
  })
}

pub fn picture_of(rows: Grid, white: Int = 255) -> Picture {
  pgm.decode(:held(pgm_file(rows, white)))
}

pub fn mask_of(rows: Grid, white: Int = 255) -> Mask {
  Mask.of(picture_of(valid_mask(rows), white))
}

// Reads rows such as "#.# #+#", for a scan or a mask.
pub fn drawn(art: Str) -> Grid {
  art.words().map(row => row.bytes.map(symbol => brightness(symbol)))
}

fn brightness(symbol: u8) -> Int {
  match symbol {
    '#' => 255
    '+' => 120
    '.' => 0
    else => 10 * (symbol.to_digit(10) else panic("any other symbol is a digit"))
  }
}

// A picture of the same size that's all one value.
pub fn painted_over(rows: Grid, value: Int) -> Grid {
  rows.map(row => List.filled(row.size, value))
}

// A mask in which each pixel is marked, with any value but 0, by the given chance.
pub fn speckled(edit rng: random.Rng, width: Size, height: Size, chance: F64) -> Grid {
  List.filled_by(height, _ => {
    List.filled_by(width, _ => if rng.chance(chance) { 1 + rng.below(255) } else { 0 })
  })
}

// The same marks, but all of one value if there's no black, so that the mask isn't refused.
pub fn valid_mask(take mask: Grid) -> Grid {
  if mask.any(row => row.has(0)) { mask } else { painted_over(mask, mask[0][0]) }
}

// The picture flipped or turned in each of the seven other ways that it can lie.
pub fn flips_and_turns(rows: Grid) -> List<Grid> {
  swapped = List.filled_by(rows[0].size, x => rows.map(row => row[x]))
  var found = List<Grid>()
  for grid in [rows, swapped] {
    mirrored = grid.map(row => row.reversed())
    found.extend([grid, grid.reversed(), mirrored, mirrored.reversed()])
  }

  copy found[1..]
}

// A specimen whose slices have these numbers of intact and damaged pixels.
pub fn specimen_of(slices: [(Int, Int)]) -> Specimen {
  var found = List<MeasuredSlice>()
  for index, (intact, damaged) in slices {
    width = intact + damaged + 1
    outline = mask_of([List.filled_by(width, x => Int(x < intact + damaged))])
    damage = mask_of([List.filled_by(width, x => Int(x < damaged))])
    plan = Plan { cutoffs: [1], ring_count: 1, wants_moments: false }
    measured = section.measure(outline.picture, outline.region(), damage, plan)
    found.push(MeasuredSlice { name: "{index}", white: 255, section: measured, bending: [] })
  }

  Specimen { slices: found }
}

// Adds `count` pixels of row `y`, given the sums of their x and x².
pub fn add_row(edit sums: Moments, y: Int, count: Int, x: Int, xx: Int) {
  sums.count += count
  sums.x += x
  sums.y += y * count
  sums.xx += xx
  sums.xy += y * x
  sums.yy += y * y * count
}

pub data TiffLayout {
  is_big_endian: Bool = false,
  sample_size: Int = 1,
  rows_per_strip: Int = 2,
  is_in_order: Bool = false,  // If not, strips are stored last first, with a spare byte after each.
  tags: List<(Int, Int)> = [],  // These are added to the usual ones, or replace them.
  description: Text = "",
  unlisted_size: Size = 0,  // This many bytes follow the strips, and the directory leaves them out.
}

// A TIFF file with these rows.
pub fn tiff_file(rows: Grid, layout: TiffLayout = TiffLayout {}) -> List<u8> {
  var body = List<u8>(), offsets = List<Int>(), sizes = List<Int>()
  strips = rows.chunks(layout.rows_per_strip).list()
  for strip in if layout.is_in_order { strips } else { strips.reversed() } {
    start = body.size
    for row in strip {
      for sample in row { layout.put(edit body, sample, layout.sample_size) }
    }

    place = if layout.is_in_order { offsets.size } else { 0 }
    offsets.insert(place, 8 + start)
    sizes.insert(place, body.size - start)
    if not layout.is_in_order { body.push(0xee) }
  }

  body.grow_by(layout.unlisted_size, 0xdd)

  var tags = Map<Int, List<Int>>()
  usual = [(256, rows[0].size), (257, rows.size), (258, 8 * layout.sample_size), (262, 1)]
  for (code, value) in usual { tags[code] = [value] }
  tags[273] = offsets
  tags[278] = [layout.rows_per_strip]
  tags[279] = sizes
  for (code, value) in layout.tags { tags[code] = [value] }

  if not layout.description.is_empty() { tags[270] = layout.description.bytes.map(c => Int(c)) }

  var directory = List<u8>()
  layout.put(edit directory, tags.size, 2)
  for code in tags.keys().sorted() {
    values = tags[code]
    size = if code == 270 {
      1
    } else if code == 273 or values.any(value => value > 65_535) {
      4
    } else {
      2
    }

    var packed = List<u8>()
    for value in values { layout.put(edit packed, value, size) }
    layout.put(edit directory, code, 2)
    layout.put(edit directory, if size == 1 { 2 } else if size == 2 { 3 } else { 4 }, 2)
    layout.put(edit directory, values.size, 4)
    if packed.size <= 4 {
      packed.grow_to(4, 0)
      directory.append(packed)
    } else {
      layout.put(edit directory, 8 + body.size, 4)
      body.append(packed)
    }
  }

  var header = concat([if layout.is_big_endian { "MM" } else { "II" }])
  layout.put(edit header, 42, 2)
  layout.put(edit header, 8 + body.size, 4)
  directory.put_le32(0)
  header + body + directory
}

fn TiffLayout.put(self, edit out: List<u8>, value: Int, size: Int) {
  bytes = u32(value).le_bytes()
  out.append(if @is_big_endian { bytes[..size].reversed() } else { copy bytes[..size] })
}

// A tag, a type, a count, and a value or its offset.
pub type RawEntry = (Int, Int, Int, Int)

// A file of 8-bit rows of 64, with `body` from offset 8, and then a directory with these entries
// too.
pub fn tiff_with_entries(body: [u8], height: Int, more: [RawEntry]) -> List<u8> {
  usual: List<RawEntry> = [(256, 4, 1, 64), (257, 4, 1, height), (258, 3, 1, 8), (262, 3, 1, 1)]
  var file = concat(["II*\u{0}", u32(8 + body.size).le_bytes(), body])
  file.put_le16(u16(usual.size + more.size))
  for (code, kind, count, value) in usual + more {
    for short in [code, kind] { file.put_le16(u16(short)) }
    for long in [count, value] { file.put_le32(u32(long)) }
  }

  file.put_le32(0)
  file
}
