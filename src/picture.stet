// A grayscale picture. Its samples stay where they are in the file's bytes, and are converted a
// row at a time, so a large slice is never copied.
import ./moments { max_side }

pub type Side = Int where 1 <= it <= max_side

pub table Encoding | sample_size: Size {
  one_byte         | 1
  big_endian       | 2
  little_endian    | 2
}

// Why a file can't be read as a picture.
pub table Problem | message: Str {
  unknown_format  | "it isn't a PGM or TIFF picture"
  bad_header      | "its header is damaged"
  bad_size        | "its sides have to be from 1 to 65,535 pixels"
  bad_sample      | "a pixel isn't a number from 0 to the header's maximum"
  truncated       | "it's cut short"
  several         | "there's more after its first picture, and a file has to hold just one"
  not_plain_gray  | "it has to be gray, with unsigned samples of 8 or 16 bits"
  packed          | "it's compressed or tiled. Save it as a plain TIFF"
  turned          | "it's stored turned or flipped. Save it with its first row at the top"
  inverted        | "it has 0 for white. Save it with 0 for black"
}

pub type Picture {
  pub readonly width: Side,
  pub readonly height: Side,
  pub readonly white: u16,  // The brightest value that the format allows.
  encoding: Encoding,
  bytes: List<u8>,
  row_starts: List<Size>,
}

pub fn side(pixels: Int) -> Side { Side.of(pixels) else fail Problem.bad_size }

// `row_starts` has the offset in `bytes` of each row, from the top.
pub fn Picture.new(
  width: Side,
  white: u16,
  encoding: Encoding,
  take bytes: List<u8>,
  take row_starts: List<Size>,
) -> Picture {
  last_start = bytes.size - width * encoding.sample_size
  if row_starts.any(start => start > last_start) { fail Problem.truncated }
  Picture { width, height: side(row_starts.size), white, encoding, bytes, row_starts }
}

// Fills `row` with the samples of row `y`.
pub simd fn Picture.read_row(self, y: Size, edit row: [u16]) {
  require y < @height, row.size == @width

  stored = @bytes[@row_starts[y]..]
  match @encoding {
    :one_byte => widen(stored[..row.size], edit row)
    :big_endian => join_pairs(stored[..2 * row.size], 0, edit row)
    :little_endian => join_pairs(stored[..2 * row.size], 1, edit row)
  }
}

inline fn widen(stored: [u8], edit row: [u16]) {
  require stored.size == row.size

  for x in 0..row.size { row[x] = stored[x] }
}

// `high` says which byte of each pair is the high one.
inline fn join_pairs(stored: [u8], high: Size, edit row: [u16]) {
  require stored.size == 2 * row.size, high <= 1

  for x in 0..row.size {
    row[x] = (u16(stored[2 * x + high]) << 8) | stored[2 * x + 1 - high]
  }
}

pub simd fn Picture.brightest(self) -> u16 {
  var row = List.filled(@width, u16(0)), brightest = u16(0)
  for y in 0..@height {
    @read_row(y, edit row)
    for sample in row { brightest = max(brightest, sample) }
  }

  brightest
}
