// Reads the TIFF files that scanners export: one uncompressed gray picture of 8 or 16 bits, in
// strips. Any other kind is refused, since misreading it would still give plausible numbers.
//
// A file's header points to a directory of 12-byte entries. Each has a tag, a type, a count, and
// either its values or, if they take more than four bytes, their offset.
import ./picture { Encoding, Picture, Problem, Side, Strips }
import ./source { Source }

table Tag         | code: u16 {
  width           | 256
  height          | 257
  bits_per_sample | 258
  compression     | 259
  photometric     | 262
  fill_order      | 266
  strip_offsets   | 273
  orientation     | 274
  channels        | 277
  rows_per_strip  | 278
  strip_sizes     | 279
  tile_width      | 322
  sample_format   | 339
}

type ByteOrder = little | big

const entry_size = 12
const short_type = 3
const long_type = 4
const description_code = 270

// The size of one value of each type. A type that's unknown accounts for no bytes.
table value_size(kind: Size) -> Size {
  1 or 2 or 6 or 7   => 1
  3 or 8             => 2
  4 or 9 or 11 or 13 => 4
  5 or 10 or 12      => 8
  else               => 0
}

// Fewer spare bytes than this are taken for padding, however small the picture is.
const padding_limit = 4096

pub fn is_tiff(file: Source) -> Bool {
  header = file.read_up_to(0, 4)
  byte_order(header) is not none or is_big_tiff(header)
}

fn is_big_tiff(header: [u8]) -> Bool {
  header.starts_with("II+\u{0}") or header.starts_with("MM\u{0}+")
}

fn byte_order(header: [u8]) -> ByteOrder? {
  if header.starts_with("II*\u{0}") { return :little }
  if header.starts_with("MM\u{0}*") { :big } else { none }
}

pub fn decode(take file: Source) -> Picture {
  header = file.read_up_to(0, 8)
  if is_big_tiff(header) { fail Problem.big_tiff }
  order = byte_order(header) else fail Problem.unknown_format
  directory = read_directory(file, number_at(header, 4, 4, order), order)
  directory.check_is_plain_gray()
  (white, encoding) = match directory.one(:bits_per_sample, 1) {
    8 => (u16(255), Encoding.one_byte)
    16 => (u16(65_535), if order is :little { Encoding.little_endian } else { :big_endian })
    else => fail Problem.not_plain_gray
  }

  width = picture.side(directory.one(:width))
  height = picture.side(directory.one(:height))
  row_size = width * encoding.sample_size

  // Strips could overlap, and so make a huge picture out of a small file.
  picture_size = height * row_size
  if picture_size > file.size() { fail Problem.truncated }

  // Some programs give a stack just one directory, and each has its own way to tell of the rest.
  // A file with room for more, wherever its strips lie, is called a stack even if they're damaged.
  (file_size, room) = (file.size(), max(picture_size, padding_limit))
  var used = directory.spans + [Span { start: 0, size: header.size }]
  if file_size - covered_size(used, file_size) - picture_size >= room { fail Problem.several }

  strips = directory.strips(height, row_size)
  for i, start in strips.starts {
    used.push(Span { start, size: min(strips.rows, height - i * strips.rows) * row_size })
  }

  decoded = Picture(width, height, white, encoding, file, strips)
  if file_size - covered_size(used, file_size) >= room { fail Problem.several }
  decoded
}

// Some of a file's bytes. It may run past the file's end.
data Span { start: Size, size: Size }

// How many of the bytes before `limit` are in any of the spans.
fn covered_size(spans: [Span], limit: Int) -> Int {
  var covered = 0, reached = 0
  for span in spans.sorted_by(span => span.start) {
    (from, to) = (max(span.start, reached), min(span.start + span.size, limit))
    if from < to { (covered, reached) = (covered + to - from, to) }
  }

  covered
}

type Directory {
  values: Map<Tag, List<u32>>,
  spans: List<Span>,  // Its own bytes, and those of all the values that it points to.
}

fn read_directory(file: Source, start: Size, order: ByteOrder) -> Directory {
  size = entry_size * number_at(read_exact(file, start, 2), 0, 2, order)
  entries = read_exact(file, start + 2, size + 4)
  if number_at(entries, size, 4, order) != 0 { fail Problem.several }

  var values = Map<Tag, List<u32>>(), spans: List<Span> = [Span { start, size: 2 + entries.size }]
  var descriptions = Set<Span>(), read_size: Size = 0
  for entry in entries[..size].chunks(entry_size) {
    stored_size = number_at(entry, 4, 4, order) * value_size(number_at(entry, 2, 2, order))
    span = Span { start: number_at(entry, 8, 4, order), size: stored_size }
    if stored_size > 4 { spans.push(span) }

    code = number_at(entry, 0, 2, order)
    known = Tag.all.first_where(tag => tag.code == code)
    is_new_description = code == description_code and stored_size > 4 and descriptions.add(span)
    if known is none and not is_new_description { continue }

    // Values could overlap, and so have a file read thousands of times over.
    read_size += stored_size
    if read_size > file.size() { fail Problem.truncated }

    if known is some(tag) {
      if values.has(tag) { fail Problem.bad_header }
      values[tag] = entry_values(file, entry, order)
    } else if describes_stack(read_exact(file, span.start, span.size)) {
      fail Problem.several
    }
  }

  if covered_size(spans, Int.max_value()) > file.size() { fail Problem.truncated }
  Directory { values, spans }
}

// ImageJ's description tells of a stack even if the rest of it has been cut off.
fn describes_stack(description: [u8]) -> Bool {
  text = description[..description.find_or_end(0)]
  text.starts_with("ImageJ=") and text.replace("\r\n", "\n").split('\n').any(line => {
    line.strip_prefix("images=") is some(count) and is_above_one(count)
  })
}

// A number may have any count of digits.
fn is_above_one(number: [u8]) -> Bool {
  digits = number[number.skip(0, "0")..]
  digits.all(byte => byte.is_digit()) and digits != "" and digits != "1"
}

fn entry_values(file: Source, entry: [u8], order: ByteOrder) -> List<u32> {
  kind = number_at(entry, 2, 2, order)
  if kind != short_type and kind != long_type { fail Problem.bad_header }
  size = value_size(kind)
  count = number_at(entry, 4, 4, order)
  stored = if count * size <= 4 {
    copy entry[8..]
  } else {
    read_exact(file, number_at(entry, 8, 4, order), count * size)
  }

  var values = List<u32>()
  for i in 0..count { values.push(u32(number_at(stored, i * size, size, order))) }
  values
}

fn read_exact(file: Source, at: Size, size: Size) -> List<u8> {
  if at + size > file.size() { fail Problem.truncated }
  file.read_up_to(at, size)
}

// Reads a number of two or four bytes.
inline fn number_at(bytes: [u8], at: Int, size: Int, order: ByteOrder) -> Size {
  if at + size > bytes.size { fail Problem.truncated }
  match order {
    :little => if size == 2 { bytes.load_le16(at) } else { bytes.load_le32(at) }
    :big => if size == 2 { bytes.load_be16(at) } else { bytes.load_be32(at) }
  }
}

// The value of a tag that has just one. A tag with no `standard` value has to be there.
fn Directory.one(self, tag: Tag, standard: u32? = none) -> u32 {
  values = @values.get(tag) else return standard else fail Problem.bad_header
  [value] = values else fail Problem.bad_header
  value
}

fn Directory.check_is_plain_gray(self) {
  if @one(:channels, 1) != 1 or @one(:sample_format, 1) != 1 { fail Problem.not_plain_gray }
  if @one(:compression, 1) != 1 or @values.has(:tile_width) { fail Problem.packed }
  if @one(:fill_order, 1) != 1 { fail Problem.reversed_bits }
  if @one(:orientation, 1) != 1 { fail Problem.turned }
  match @one(:photometric) {
    0 => fail Problem.inverted
    1 => {}
    else => fail Problem.not_plain_gray
  }
}

fn Directory.strips(self, height: Side, row_size: Size) -> Strips {
  offsets = @values.get(:strip_offsets) else fail Problem.bad_header
  sizes = @values.get(:strip_sizes) else fail Problem.bad_header
  rows = min(Int(@one(:rows_per_strip, u32.max_value())), height)
  if rows == 0 { fail Problem.bad_header }
  strip_count = height.ceil_div(rows)
  if offsets.size != strip_count or sizes.size != strip_count { fail Problem.bad_header }
  for i, size in sizes {
    if min(rows, height - i * rows) * row_size > size { fail Problem.truncated }
  }

  Strips { rows, starts: offsets.map(offset => Size(offset)) }
}
