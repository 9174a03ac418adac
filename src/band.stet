// The levels of a few whole rows of a slice, which is measured one band at a time.
import ./counter { batch_size }
import ./levels { Grader, lanes, outside }
import ./moments { Coordinate, max_side }
import ./picture { Picture }
import ./region { Region, Run }

pub const band_height = batch_size

// Each row has this many outside pixels at both ends, so a slanting column of vectors can run off
// it.
const margin = 2 * lanes

pub type Band {
  pub readonly pixels: List<u8>,
  pub readonly stride: u32,  // From one row to the next, in `pixels`.
  pub readonly top: Coordinate = 0,
  extents: [Run; band_height] = [Run { from: 0, to: 0 }; band_height],  // The rest is outside.
  stored_scan: List<u8>,
  stored_damage: List<u8>,
}

pub fn Band.new(scan: Picture, damage: Picture?) -> Band {
  // An odd number of cache lines keeps a column's rows from evicting each other.
  stride = (scan.width.round_up(lanes) + 2 * margin) | lanes
  rows = min(band_height, scan.height)
  damage_size = if damage is some(mask) { rows * mask.row_size() } else { scan.width }
  Band {
    pixels: List.filled(band_height * stride, outside),
    stride: u32(stride),

    // A row's last vector may reach past its end.
    stored_scan: List.filled(rows * scan.row_size() + 2 * lanes, 0),
    stored_damage: List.filled(damage_size + lanes, 0),
  }
}

// Where column `x` of one of the band's rows is, in `pixels`.
pub inline fn Band.offset(self, row: Size, x: Int) -> Size { row * @stride + margin + x }

// The columns beyond which every pixel is outside, or none if all of them are.
pub fn Band.extent(self) -> Run? {
  var from: Coordinate = max_side, to: Coordinate = 0
  for extent in @extents {
    if extent.size() > 0 { (from, to) = (min(from, extent.from), max(to, extent.to)) }
  }

  if from < to { Run { from, to } } else { none }
}

// Sets the pixels in `from..to`, if there are any, to outside.
pub fn Band.erase(edit self, row: Size, from: Size, to: Size) {
  start = @offset(row, 0)
  if from < to { @pixels[start + from..start + to].fill(outside) }
}

// Moves the band to start at row `top`. Any rows below the picture are outside.
pub fn Band.load(
  edit self,
  top: Coordinate,
  scan: Picture,
  outline: Region,
  damage: Picture?,
  grader: Grader,
) {
  @top = top
  bottom = min(top + band_height, scan.height)
  scan.read_rows(top, bottom, edit @stored_scan)
  if damage is some(mask) { mask.read_mask_rows(top, bottom, edit @stored_damage) }

  // With no mask, all the rows share one black row.
  damage_stride = if damage is none { 0 } else { scan.width }
  for row in 0..band_height {
    previous = replace(edit @extents[row], Run { from: 0, to: 0 })
    extent = (if top + row < bottom { outline.extent(top + row) } else { none }) else {
      @erase(row, previous.from, previous.to)
      continue
    }

    @extents[row] = extent
    (from, to) = (extent.from / lanes * lanes, extent.to.round_up(lanes))
    start = @offset(row, 0)
    grader.grade(
      @stored_scan[row * scan.row_size() + from * scan.encoding.sample_size..],
      scan.encoding,
      @stored_damage[row * damage_stride + from..],
      edit @pixels[start + from..start + to],
    )

    var gap = if previous.size() > 0 { min(from, previous.from) } else { from }
    for run in outline.row(top + row) {
      @erase(row, gap, run.from)
      gap = run.to
    }

    @erase(row, gap, max(to, previous.to))
  }
}
