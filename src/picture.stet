// A grayscale picture. Its samples stay in its file, and are read a few rows at a time, so they're
// still in the processor's cache when they're used.
import ./moments { max_side }
import ./source { Source }
import ./spans { Span }

pub type Side = Int where 1 <= it <= max_side

pub table Encoding | sample_size: Size {
  one_byte         | 1
  big_endian       | 2
  little_endian    | 2
}

// Why a file can't be read as a picture.
pub table Problem | message: Str {
  unknown_format  | "it isn't a PGM or TIFF picture"
  big_tiff        | "it's a BigTIFF. Save it as an ordinary TIFF"
  bad_header      | "its header is damaged"
  bad_size        | "its sides have to be from 1 to 65,535 pixels"
  bad_sample      | "a pixel isn't a number from 0 to the header's maximum"
  truncated       | "it's cut short"
  several         | "there's more after its first picture, and a file has to hold just one"
  not_plain_gray  | "it has to be gray, with unsigned samples of 8 or 16 bits"
  packed          | "it's compressed or tiled. Save it as a plain TIFF"
  reversed_bits   | "its bytes have their bits reversed. Save it with a fill order of 1"
  turned          | "it's stored turned or flipped. Save it with its first row at the top"
  inverted        | "it has 0 for white. Save it with 0 for black"
  no_background   | "it has no black pixel, and more than one value. The background has to be black"
}

pub type Picture {
  pub readonly width: Side,
  pub readonly height: Side,
  pub readonly white: u16,  // The brightest value that the format allows.
  pub readonly encoding: Encoding,
  source: Source,
  strips: Strips,
}

// Where the rows are in a file. Each strip has `rows` of them end to end, or fewer if it's the
// last.
pub data Strips { rows: Side, starts: List<Size> }

pub fn Strips.span(self, index: Size, height: Side, row_size: Size) -> Span {
  Span { start: @starts[index], size: min(@rows, height - index * @rows) * row_size }
}

pub fn Strips.fit(self, file: Source, height: Side, row_size: Size) -> Bool {
  for index in 0..@starts.size {
    span = @span(index, height, row_size)
    if span.start + span.size > file.size() { return false }
  }

  true
}

pub fn side(pixels: Int) -> Side { Side.of(pixels) else fail Problem.bad_size }

pub fn Picture.new(
  width: Side,
  height: Side,
  white: u16,
  encoding: Encoding,
  take source: Source,
  take strips: Strips,
) -> Picture {
  require strips.starts.size == height.ceil_div(strips.rows)

  if not strips.fit(source, height, width * encoding.sample_size) { fail Problem.truncated }
  Picture { width, height, white, encoding, source, strips }
}

// In bytes.
pub fn Picture.row_size(self) -> Size { @width * @encoding.sample_size }

// Reads of this many bytes are the fastest. Smaller ones take more calls, and larger ones more
// cache.
const best_read_size = 128 * 1024

// How many rows to read at once, to go through the whole picture.
pub fn Picture.rows_per_read(self) -> Side { min(best_read_size / @row_size(), @height) }

// Puts the rows `top..bottom` at the start of `into`, as they're stored.
pub fn Picture.read_rows(self, top: Size, bottom: Size, edit into: [u8]) {
  require top <= bottom <= @height

  (rows, row_size) = (@strips.rows, @row_size())
  starts = @strips.starts
  var y = top
  while y < bottom {
    var strip = y / rows
    start = starts[strip] + y % rows * row_size

    // Strips that follow each other in the file take one read.
    while (strip + 1) * rows < bottom and starts[strip + 1] == starts[strip] + rows * row_size {
      strip += 1
    }

    end = min((strip + 1) * rows, bottom)
    @source.read_into(start, edit into[(y - top) * row_size..(end - top) * row_size])
    y = end
  }
}

pub fn Picture.check_unchanged(self) { @source.check_unchanged() }

// Sample `i` of some stored rows, or 0 if they have none.
pub spec fn Encoding.value(self, stored: [u8], i: Int) -> u16 {
  opaque

  if i < 0 or (i + 1) * @sample_size > stored.size { return 0 }
  match self {
    :one_byte => u16(stored[i])
    :big_endian => u16(256 * Int(stored[2 * i]) + stored[2 * i + 1])
    :little_endian => u16(stored[2 * i] + 256 * Int(stored[2 * i + 1]))
  }
}

pub proof fn skipping_samples(encoding: Encoding, stored: [u8], skipped: Int, i: Int) {
  require 0 <= skipped, skipped * encoding.sample_size <= stored.size, 0 <= i
  claim encoding.value(stored[skipped * encoding.sample_size..], i)
    == encoding.value(stored, skipped + i)
}

pub inline fn Encoding.sample(self, stored: [u8], i: Size) -> u16 {
  claim result == @value(stored, i)

  match self {
    :one_byte => stored[i]
    :big_endian => stored.load_be16(2 * i)
    :little_endian => stored.load_le16(2 * i)
  }
}

pub fn Picture.brightest(self) -> u16 {
  var stored = List.filled(@rows_per_read() * @row_size(), u8(0)), brightest = u16(0)
  for top in 0..@height by @rows_per_read() {
    bottom = min(top + @rows_per_read(), @height)
    @read_rows(top, bottom, edit stored)
    brightest = max(brightest, extremes(stored[..(bottom - top) * @row_size()], @encoding).1)
  }

  brightest
}

// The darkest of some stored samples, and the brightest.
pub simd fn extremes(stored: [u8], encoding: Encoding) -> (u16, u16) {
  var darkest = u16.max_value(), brightest = u16(0)
  match encoding {
    :one_byte => {
      // Twice as many of these fit in a vector.
      var low = u8.max_value(), high = u8(0)
      for sample in stored { (low, high) = (min(low, sample), max(high, sample)) }
      (darkest, brightest) = (low, high)
    }
    :big_endian => for i in 0..stored.size / 2 {
      sample = stored.load_be16(2 * i)
      (darkest, brightest) = (min(darkest, sample), max(brightest, sample))
    }
    :little_endian => for i in 0..stored.size / 2 {
      sample = stored.load_le16(2 * i)
      (darkest, brightest) = (min(darkest, sample), max(brightest, sample))
    }
  }

  (darkest, brightest)
}
