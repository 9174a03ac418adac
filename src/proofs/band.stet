// How a band's rows lie in its one list of pixels.
part of band

spec fn cell(pixels: [u8], stride: Int, row: Int, x: Int) -> u8 {
  opaque

  pixels.get(row * stride + margin + x) else outside
}

// This covers the row's margins too.
spec fn is_blank_beyond(pixels: [u8], stride: Int, row: Int, extent: Run) -> Bool {
  every x in -margin..stride - margin {
    extent.from <= x < extent.to or cell(pixels, stride, row, x) == outside
  }
}

spec fn is_outside_beyond(line: [u8], extent: Run) -> Bool {
  every x, level in line { extent.from <= x < extent.to or level == outside }
}

proof fn one_row_changes(now: [u8], was: [u8], stride: Int, row: Int) {
  require 0 <= stride, now.size == was.size
  require every at in 0..now.size {
    row * stride <= at < row * stride + stride or now[at] == was[at]
  }

  claim every r in 0..band_height {
    every x in -margin..stride - margin {
      r == row or cell(now, stride, r, x) == cell(was, stride, r, x)
    }
  }
}

proof fn row_starts_blank(pixels: [u8], stride: Int, row: Int, extent: Run) {
  require 0 <= row < band_height, margin <= stride, pixels.size == band_height * stride
  require is_blank_beyond(pixels, stride, row, extent)
  claim is_outside_beyond(pixels[row * stride + margin..row * stride + stride], extent)
}

proof fn row_ends_blank(now: [u8], was: [u8], stride: Int, row: Int, previous: Run, extent: Run) {
  require 0 <= row < band_height,
    margin <= stride,
    now.size == band_height * stride,
    was.size == now.size
  require is_blank_beyond(was, stride, row, previous)
  require every at in 0..row * stride + margin { now[at] == was[at] }
  require is_outside_beyond(now[row * stride + margin..row * stride + stride], extent)
  claim is_blank_beyond(now, stride, row, extent)
}

// A vector that runs into a margin finds only outside pixels there.
pub proof fn pixel_has_level(band: Band, row: Int, x: Int) {
  require 0 <= row < band_height, -margin <= x < band.width + margin
  claim band.pixels.get(row * band.stride + margin + x) == band.level(row, x)

  prove cell(band.pixels, band.stride, row, x) == band.level(row, x)
}
