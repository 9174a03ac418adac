// Reads the TIFF files that scanners export: one uncompressed gray picture of 8 or 16 bits, in
// strips. Any other kind is refused, since misreading it would still give plausible numbers.
//
// A file's header points to a directory of 12-byte entries. Each has a tag, a type, a count, and
// either its values or, if they take more than four bytes, their offset.
import ./picture { Encoding, Picture, Problem, Side, Strips }
import ./source { Source }
import ./spans { Span, covered_size }
import ./stacks

table Tag         | code: u16 {
  width           | 256
  height          | 257
  bits_per_sample | 258
  compression     | 259
  photometric     | 262
  fill_order      | 266
  strip_offsets   | 273
  orientation     | 274
  channels        | 277
  rows_per_strip  | 278
  strip_sizes     | 279
  tile_width      | 322
  sample_format   | 339
}

type ByteOrder = little | big

const entry_size = 12
const short_type = 3
const long_type = 4
const description_code = 270

// The size of one value of each type. A type that's unknown accounts for no bytes.
table value_size(kind: Size) -> Size {
  1 or 2 or 6 or 7   => 1
  3 or 8             => 2
  4 or 9 or 11 or 13 => 4
  5 or 10 or 12      => 8
  else               => 0
}

pub fn is_tiff(file: Source) -> Bool {
  header = file.read_up_to(0, 4)
  byte_order(header) is not none or is_big_tiff(header)
}

fn is_big_tiff(header: [u8]) -> Bool {
  header.starts_with("II+\u{0}") or header.starts_with("MM\u{0}+")
}

fn byte_order(header: [u8]) -> ByteOrder? {
  if header.starts_with("II*\u{0}") { return :little }
  if header.starts_with("MM\u{0}*") { :big } else { none }
}

pub fn decode(take file: Source) -> Picture {
  header = file.read_up_to(0, 8)
  if is_big_tiff(header) { fail Problem.big_tiff }
  order = byte_order(header) else fail Problem.unknown_format
  directory = read_directory(file, number_at(header, 4, 4, order), order)
  directory.check_is_plain_gray()
  (white, encoding) = match directory.one(:bits_per_sample, 1) {
    8 => (u16(255), Encoding.one_byte)
    16 => (u16(65_535), if order is :little { Encoding.little_endian } else { :big_endian })
    else => fail Problem.not_plain_gray
  }

  width = picture.side(directory.one(:width))
  height = picture.side(directory.one(:height))
  row_size = width * encoding.sample_size

  // Strips could overlap, and so make a huge picture out of a small file.
  picture_size = height * row_size
  if picture_size > file.size() { fail Problem.truncated }

  // A stack's strips may look damaged, as when it lists those of all its pictures. So that's only
  // reported once the file is known not to be one.
  metadata = directory.spans + [Span { start: 0, size: header.size }]
  placed = directory.sound_strips(file, height, row_size)
  stacks.check_room(file.size(), metadata, picture_size, placed)

  Picture(width, height, white, encoding, file, directory.strips(height, row_size))
}

type Directory {
  values: Map<Tag, List<u32>>,
  spans: List<Span>,  // Its own bytes, and those of all the values that it points to.
}

fn read_directory(file: Source, start: Size, order: ByteOrder) -> Directory {
  size = entry_size * number_at(read_exact(file, start, 2), 0, 2, order)
  stored = read_exact(file, start + 2, size + 4)
  stacks.check_next_directory(number_at(stored, size, 4, order))

  entries = stored[..size].chunks(entry_size).map(bytes => Entry.of(bytes, order))
  values = read_values(file, needed(entries), order)

  spans = entries.filter_map(entry => entry.span) + [Span { start, size: 2 + stored.size }]
  if covered_size(spans, Int.max_value()) > file.size() { fail Problem.truncated }
  Directory { values, spans }
}

type Entry {
  code: Size,
  tag: Tag?,  // It's none unless it's one that this reader uses.
  kind: Size,
  size: Size,   // Of all its values, in bytes.
  span: Span?,  // Where they are, unless they fit in `field`.
  field: [u8],
}

fn Entry.of(bytes: [u8], order: ByteOrder) -> Entry {
  (code, kind) = (number_at(bytes, 0, 2, order), number_at(bytes, 2, 2, order))
  size = number_at(bytes, 4, 4, order) * value_size(kind)
  Entry {
    code,
    tag: Tag.all.first_where(tag => tag.code == code),
    kind,
    size,
    span: if size > 4 { Span { start: number_at(bytes, 8, 4, order), size } } else { none },
    field: bytes[8..],
  }
}

// The entries of known tags, and of each description that's long enough to tell of a stack.
fn needed(entries: [Entry]) -> List<Entry> {
  var descriptions = Set<Span>(), found = List<Entry>()
  for entry in entries {
    is_new_description =
      entry.code == description_code and entry.span is some(span) and descriptions.add(span)
    if entry.tag is not none or is_new_description { found.push(entry) }
  }

  found
}

// Entries are read in order, so a file is refused for the first one that's wrong.
fn read_values(file: Source, entries: [Entry], order: ByteOrder) -> Map<Tag, List<u32>> {
  readable = count_within(entries, file.size())
  var values = Map<Tag, List<u32>>()
  for entry in entries[..readable] {
    match entry.tag {
      some(tag) if values.has(tag) => fail Problem.bad_header
      some(tag) => values[tag] = entry.numbers(file, order)
      none => stacks.check_description(entry.bytes(file))
    }
  }

  if readable < entries.size { fail Problem.truncated }
  values
}

// How many entries can be read before their values come to more than `limit` bytes. Values could
// overlap, and so have a file read thousands of times over.
fn count_within(entries: [Entry], limit: Size) -> Size {
  var total = 0
  for at, entry in entries {
    total += entry.size
    if total > limit { return at }
  }

  entries.size
}

fn Entry.bytes(self, file: Source) -> List<u8> {
  if @span is some(span) { read_exact(file, span.start, span.size) } else { copy @field[..@size] }
}

fn Entry.numbers(self, file: Source, order: ByteOrder) -> List<u32> {
  if @kind != short_type and @kind != long_type { fail Problem.bad_header }
  (stored, size) = (@bytes(file), value_size(@kind))
  List.filled_by(@size / size, i => u32(number_at(stored, i * size, size, order)))
}

fn read_exact(file: Source, at: Size, size: Size) -> List<u8> {
  if at + size > file.size() { fail Problem.truncated }
  file.read_up_to(at, size)
}

// Reads a number of two or four bytes.
inline fn number_at(bytes: [u8], at: Int, size: Int, order: ByteOrder) -> Size {
  if at + size > bytes.size { fail Problem.truncated }
  match order {
    :little => if size == 2 { bytes.load_le16(at) } else { bytes.load_le32(at) }
    :big => if size == 2 { bytes.load_be16(at) } else { bytes.load_be32(at) }
  }
}

// The value of a tag that has just one. A tag with no `standard` value has to be there.
fn Directory.one(self, tag: Tag, standard: u32? = none) -> u32 {
  values = @values.get(tag) else return standard else fail Problem.bad_header
  [value] = values else fail Problem.bad_header
  value
}

fn Directory.check_is_plain_gray(self) {
  if @one(:channels, 1) != 1 or @one(:sample_format, 1) != 1 { fail Problem.not_plain_gray }
  if @one(:compression, 1) != 1 or @values.has(:tile_width) { fail Problem.packed }
  if @one(:fill_order, 1) != 1 { fail Problem.reversed_bits }
  if @one(:orientation, 1) != 1 { fail Problem.turned }
  match @one(:photometric) {
    0 => fail Problem.inverted
    1 => {}
    else => fail Problem.not_plain_gray
  }
}

fn Directory.strips(self, height: Side, row_size: Size) -> Strips {
  offsets = @values.get(:strip_offsets) else fail Problem.bad_header
  sizes = @values.get(:strip_sizes) else fail Problem.bad_header
  rows = min(Int(@one(:rows_per_strip, u32.max_value())), height)
  if rows == 0 { fail Problem.bad_header }
  strip_count = height.ceil_div(rows)
  if offsets.size != strip_count or sizes.size != strip_count { fail Problem.bad_header }
  for i, size in sizes {
    if min(rows, height - i * rows) * row_size > size { fail Problem.truncated }
  }

  Strips { rows, starts: offsets.map(offset => Size(offset)) }
}

// The bytes of each strip, or none if the strips are damaged or aren't all in the file.
fn Directory.sound_strips(self, file: Source, height: Side, row_size: Size) -> List<Span>? {
  strips = @strips(height, row_size) catch Problem(_) { return none }
  if not strips.fit(file, height, row_size) { return none }
  List.filled_by(strips.starts.size, i => strips.span(i, height, row_size))
}
