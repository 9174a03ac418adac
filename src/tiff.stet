// Reads the TIFF files that scanners export: one uncompressed gray picture of 8 or 16 bits, in
// strips. Any other kind is refused, since misreading it would still give plausible numbers.
//
// A file's header points to a directory of 12-byte entries. Each has a tag, a type, a count, and
// either its values or, if they take more than four bytes, their offset.
import ./picture { Encoding, Picture, Problem }

table Tag         | code: u16 {
  width           | 256
  height          | 257
  bits_per_sample | 258
  compression     | 259
  photometric     | 262
  strip_offsets   | 273
  orientation     | 274
  channels        | 277
  rows_per_strip  | 278
  strip_sizes     | 279
  tile_width      | 322
  sample_format   | 339
}

type ByteOrder = little | big

const entry_size = 12
const short_type = 3
const long_type = 4
const description_code = 270

pub fn is_tiff(bytes: [u8]) -> Bool {
  bytes.starts_with("II*\u{0}") or bytes.starts_with("MM\u{0}*")
}

pub fn decode(take bytes: List<u8>) -> Picture {
  if not is_tiff(bytes) { fail Problem.unknown_format }
  order: ByteOrder = if bytes[0] == 'I' { :little } else { :big }
  directory = read_directory(bytes, order)
  directory.check_is_plain_gray()
  (white, encoding) = match directory.one(:bits_per_sample, 1) {
    8 => (u16(255), Encoding.one_byte)
    16 => (u16(65_535), if order is :little { Encoding.little_endian } else { :big_endian })
    else => fail Problem.not_plain_gray
  }

  width = picture.side(directory.one(:width))
  height = picture.side(directory.one(:height))
  row_size = width * encoding.sample_size

  // Strips could overlap, and so make a huge picture out of a small file.
  if height * row_size > bytes.size { fail Problem.truncated }
  row_starts = directory.row_starts(height, row_size)
  Picture(width, white, encoding, bytes, row_starts)
}

type Directory { values: Map<Tag, List<u32>> }

fn read_directory(bytes: [u8], order: ByteOrder) -> Directory {
  start = number_at(bytes, 4, 4, order)
  end = start + 2 + entry_size * number_at(bytes, start, 2, order)
  if number_at(bytes, end, 4, order) != 0 { fail Problem.several }

  var values = Map<Tag, List<u32>>()
  for entry in start + 2..end by entry_size {
    code = number_at(bytes, entry, 2, order)
    if code == description_code and describes_stack(bytes, entry, order) { fail Problem.several }
    tag = Tag.all.first_where(known => known.code == code) else continue
    if values.has(tag) { fail Problem.bad_header }
    values[tag] = entry_values(bytes, entry, order)
  }

  Directory { values }
}

// ImageJ gives a stack of over 4 GB just one directory, so only its description shows the rest.
fn describes_stack(bytes: [u8], entry: Int, order: ByteOrder) -> Bool {
  size = number_at(bytes, entry + 4, 4, order)
  if size <= 4 { return false }
  start = number_at(bytes, entry + 8, 4, order)
  text = bytes.slice(start, start + size) else fail Problem.truncated
  text.contains("\nimages=") and not text.contains("\nimages=1\n")
}

fn entry_values(bytes: [u8], entry: Int, order: ByteOrder) -> List<u32> {
  kind = number_at(bytes, entry + 2, 2, order)
  size = if kind == short_type {
    2
  } else if kind == long_type {
    4
  } else {
    fail Problem.bad_header
  }

  count = number_at(bytes, entry + 4, 4, order)
  start = if count * size <= 4 { entry + 8 } else { number_at(bytes, entry + 8, 4, order) }
  if start + count * size > bytes.size { fail Problem.truncated }

  var values = List<u32>()
  for i in 0..count {
    values.push(u32(number_at(bytes, start + i * size, size, order)))
  }

  values
}

// Reads a number of two or four bytes.
fn number_at(bytes: [u8], at: Int, size: Int, order: ByteOrder) -> Size {
  field = bytes.slice(at, at + size) else fail Problem.truncated
  var number = 0
  for i in 0..size {
    number = number * 256 + field[if order is :big { i } else { size - 1 - i }]
  }

  number
}

// The value of a tag that has just one. A tag with no `standard` value has to be there.
fn Directory.one(self, tag: Tag, standard: u32? = none) -> u32 {
  values = @values.get(tag) else return standard else fail Problem.bad_header
  [value] = values else fail Problem.bad_header
  value
}

fn Directory.check_is_plain_gray(self) {
  if @one(:channels, 1) != 1 or @one(:sample_format, 1) != 1 { fail Problem.not_plain_gray }
  if @one(:compression, 1) != 1 or @values.has(:tile_width) { fail Problem.packed }
  if @one(:orientation, 1) != 1 { fail Problem.turned }
  match @one(:photometric) {
    0 => fail Problem.inverted
    1 => {}
    else => fail Problem.not_plain_gray
  }
}

fn Directory.row_starts(self, height: Size, row_size: Size) -> List<Size> {
  offsets = @values.get(:strip_offsets) else fail Problem.bad_header
  sizes = @values.get(:strip_sizes) else fail Problem.bad_header
  rows_per_strip = Int(@one(:rows_per_strip, u32.max_value()))
  if rows_per_strip == 0 { fail Problem.bad_header }
  strip_count = height.ceil_div(rows_per_strip)
  if offsets.size != strip_count or sizes.size != strip_count { fail Problem.bad_header }

  var starts = List<Size>()
  for y in 0..height {
    (strip, within) = (y / rows_per_strip, y % rows_per_strip * row_size)
    if within + row_size > sizes[strip] { fail Problem.truncated }
    starts.push(offsets[strip] + within)
  }

  starts
}
