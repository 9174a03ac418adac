// Reads Netpbm's gray format, in its binary (P5) and text (P2) forms, at 8 or 16 bits.
//
// The header is the form's name, the width, the height and the value of white, with blanks or
// comments between them. In P5 one blank follows, and then the samples, high byte first.
import ./picture { Encoding, Picture, Problem, Side, Strips }
import ./source { Source }

const blanks = ascii_set(" \t\r\n")
const line_ends = ascii_set("\r\n")
const digits = ascii_set("0123456789")

pub fn is_pgm(bytes: [u8]) -> Bool { bytes.starts_with("P5") or bytes.starts_with("P2") }

pub fn decode(take file: Source) -> Picture {
  bytes = read_past_header(file)
  if not is_pgm(bytes) { fail Problem.unknown_format }
  var at: Size = 2
  width = picture.side(next_number(bytes, edit at, :bad_header))
  height = picture.side(next_number(bytes, edit at, :bad_header))
  white = u16.of(next_number(bytes, edit at, :bad_header)) else fail Problem.bad_header
  if white == 0 { fail Problem.bad_header }

  if bytes.starts_with("P2") {
    text = file.read_up_to(at, file.size())
    file.check_unchanged()
    return decode_text(text, width, height, white)
  }

  separator = bytes.get(at) else fail Problem.truncated
  if not blanks.has(separator) { fail Problem.bad_header }
  decode_binary(file, at + 1, width, height, white)
}

// Returns enough of the file's start to hold its header and one more byte. Comments may be long.
fn read_past_header(file: Source) -> List<u8> {
  var size: Size = 256
  loop {
    bytes = file.read_up_to(0, size)
    if bytes.size < size { return bytes }
    var at: Size = 2
    for _ in 0..3 { at = bytes.skip(skip_blanks(bytes, at), digits) }
    if at < size { return bytes }
    size *= 2
  }
}

fn decode_binary(take file: Source, start: Size, width: Side, height: Side, white: u16) -> Picture {
  encoding: Encoding = if white < 256 { :one_byte } else { :big_endian }
  row_size = width * encoding.sample_size

  // Even one extra byte is refused. A header that ends in CR LF would shift every sample.
  if file.size() > start + height * row_size { fail Problem.several }
  decoded = Picture(width, height, white, encoding, file, Strips { rows: height, starts: [start] })
  if white != 255 and white != 65_535 and decoded.brightest() > white { fail Problem.bad_sample }
  decoded
}

fn decode_text(text: [u8], width: Side, height: Side, white: u16) -> Picture {
  var samples = List<u8>(), at: Size = 0
  for _ in 0..width * height {
    sample = next_number(text, edit at, :bad_sample)
    if sample > white { fail Problem.bad_sample }
    samples.put_le16(u16(sample))
  }

  if skip_blanks(text, at) < text.size { fail Problem.several }
  Picture(width, height, white, :little_endian, :held(samples), Strips {
    rows: height,
    starts: [0],
  })
}

// Reads the number at or after `at`, and fails with `otherwise` if something else is there.
fn next_number(bytes: [u8], edit at: Size, otherwise: Problem) -> u32 {
  start = skip_blanks(bytes, at)
  if start == bytes.size { fail Problem.truncated }
  at = bytes.skip(start, digits)
  number = bytes[start..at].parse_digits(10) else fail otherwise
  u32.of(number) else fail otherwise
}

// Passes over comments too.
fn skip_blanks(bytes: [u8], from: Size) -> Size {
  var at = bytes.skip(from, blanks)
  while bytes.get(at) == '#' {
    comment_size = bytes[at..].find_in(line_ends) else return bytes.size
    at = bytes.skip(at + comment_size, blanks)
  }

  at
}
