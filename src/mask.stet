// An outline or a damage mask, in which any pixel that isn't black is marked.
import ./picture { Picture, Problem, extremes }
import ./region { Region, Run }

// Only `Mask.of` makes one, so every mask has been checked. One that it found to be all marked
// isn't read again.
pub type Mask { pub readonly picture: Picture, is_all_marked: Bool }

// Refuses a picture that has no black, unless it's all one value. Labels such as 1 for the
// background and 2 for the section would mark every pixel.
pub fn Mask.of(take picture: Picture) -> Mask {
  var stored = List<u8>(), darkest = u16.max_value(), brightest = u16(0), top: Size = 0
  while top < picture.height {
    // Nearly every mask has black in its first row, so that's read by itself.
    bottom = if top == 0 { 1 } else { min(top + picture.rows_per_read(), picture.height) }
    size = (bottom - top) * picture.row_size()
    stored.grow_to(size, 0)
    picture.read_rows(top, bottom, edit stored)
    (low, high) = extremes(stored[..size], picture.encoding)
    if low == 0 { return Mask { picture, is_all_marked: false } }
    (darkest, brightest) = (min(darkest, low), max(brightest, high))
    top = bottom
  }

  picture.check_unchanged()
  if darkest != brightest { fail Problem.no_background }
  Mask { picture, is_all_marked: true }
}

// Like `Picture.read_rows`, but leaves one byte for each pixel, which is 0 unless it's marked.
pub fn Mask.read_rows(self, top: Size, bottom: Size, edit into: [u8]) {
  if @is_all_marked {
    into[..(bottom - top) * @picture.width].fill(1)
    return
  }

  @picture.read_rows(top, bottom, edit into)
  if @picture.encoding is not :one_byte {
    merge_pairs(edit into[..(bottom - top) * @picture.row_size()])
  }
}

simd fn merge_pairs(edit bytes: [u8]) {
  var at: Size = 0
  while 2 * at + 64 <= bytes.size {
    var merged = [u8(0); 32]
    for k in 0..32 {
      merged[k] = if bytes.load_le16(2 * (at + k)) == 0 { 0 } else { 1 }
    }

    for k in 0..32 { bytes[at + k] = merged[k] }
    at += 32
  }

  for i in at..bytes.size / 2 { bytes[i] = bytes[2 * i] | bytes[2 * i + 1] }
}

// The marked pixels.
pub fn Mask.region(self) -> Region {
  (width, height, step) = (@picture.width, @picture.height, @picture.rows_per_read())
  if @is_all_marked {
    return Region.of_rows(width, List.filled(height, [Run { from: 0, to: width }]))
  }

  var pixels = List.filled(step * @picture.row_size() + 64, u8(0))
  var marked = Region.of_rows(width, [])
  for top in 0..height by step {
    bottom = min(top + step, height)
    @read_rows(top, bottom, edit pixels)
    for i in 0..bottom - top { marked.add_row(pixels[i * width..]) }
  }

  @picture.check_unchanged()
  marked
}
