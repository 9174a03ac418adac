// The levels of a few whole rows of a slice, which is measured one band at a time.
part proofs/band

import ./counter { Marks, batch_size }
import ./levels { Grader, lanes, outside }
import ./mask { Mask }
import ./moments { Coordinate, Term, max_side }
import ./picture { Encoding, Picture, Side }
import ./region { Region, Run, are_in_order, covers }

pub const band_height = batch_size

// Each row has this many outside pixels at both ends, so a slanting column of vectors can run off
// it.
pub const margin = 2 * lanes

// A band's rows of the scan and of its damage mask, as they were read.
pub type Samples {
  pub readonly width: Side,
  encoding: Encoding,
  has_mask: Bool,
  scan: List<u8>,
  mask: List<u8>,
}
  // With no mask, all the rows share one black row.
  claim @has_mask or every byte in @mask { byte == 0 }

pub spec fn Samples.brightness(self, row: Int, x: Int) -> u16 {
  @encoding.value(@scan, row * @width + x)
}

pub spec fn Samples.damage(self, row: Int, x: Int) -> u8 {
  if @has_mask { @mask.get(row * @width + x) else 0 } else { 0 }
}

fn Samples.new(scan: Picture, damage: Mask?) -> Samples {
  rows = min(band_height, scan.height)
  mask_size = if damage is some(mask) { rows * mask.picture.row_size() } else { scan.width }
  Samples {
    width: scan.width,
    encoding: scan.encoding,
    has_mask: damage is not none,

    // A row's last vector may reach past its end.
    scan: List.filled(rows * scan.row_size() + 2 * lanes, 0),
    mask: List.filled(mask_size + lanes, 0),
  }
}

fn Samples.read(edit self, top: Size, bottom: Size, scan: Picture, damage: Mask?) {
  require scan.width == @width, scan.encoding == @encoding, (damage is not none) == @has_mask

  scan.read_rows(top, bottom, edit @scan)
  if damage is some(mask) { mask.read_rows(top, bottom, edit @mask) }
}

pub type Band {
  pub readonly width: Side,  // The picture's, as `height` is.
  pub readonly height: Side,
  pub readonly samples: Samples,
  pub readonly pixels: List<u8>,
  pub readonly stride: u32,  // From one row to the next, in `pixels`.
  pub readonly top: Coordinate = 0,
  extents: [Run; band_height] = [Run { from: 0, to: 0 }; band_height],  // The rest is outside.
}
  claim @samples.width == @width
  claim @stride >= @width + 2 * margin and @pixels.size == band_height * @stride
  claim every row, extent in @extents {
    extent.to <= @width
      and is_blank_beyond(@pixels, @stride, row, extent)
      and (@top + row < @height or extent.size() == 0)
  }

// The row of the picture that comes after the band.
pub spec fn Band.bottom(self) -> Int { min(@top + band_height, @height) }

// The level of column `x` in one of the band's rows.
pub spec fn Band.level(self, row: Int, x: Int) -> u8 {
  opaque

  claim result == outside or (0 <= x < @width and 0 <= row < band_height and @top + row < @height)

  if 0 <= row < band_height and 0 <= x < @width { cell(@pixels, @stride, row, x) } else { outside }
}

// The plain sum of a term over the band's pixels that have a mark.
pub spec fn Band.moment(self, marks: Marks, mark: Int, term: Term) -> Int {
  opaque

  range_list(0, band_height).sum(row => @row_moment(marks, mark, term, row))
}

pub spec fn Band.row_moment(self, marks: Marks, mark: Int, term: Term, row: Int) -> Int {
  opaque

  range_list(0, @width)
    .sum(x => if marks.of(@level(row, x), mark) == 1 { term.at(x, @top + row) } else { 0 })
}

// Whether two bands differ in nothing but their levels.
pub spec fn Band.is_like(self, other: Band) -> Bool {
  @width == other.width
    and @height == other.height
    and @stride == other.stride
    and @top == other.top
}

pub fn Band.new(scan: Picture, damage: Mask?) -> Band {
  claim result.width == scan.width, result.height == scan.height

  // An odd number of cache lines keeps a column's rows from evicting each other.
  stride = (scan.width.round_up(lanes) + 2 * margin) | lanes
  Band {
    width: scan.width,
    height: scan.height,
    samples: Samples(scan, damage),
    pixels: List.filled(band_height * stride, outside),
    stride: u32(stride),
  }
}

// Where column `x` of one of the band's rows is, in `pixels`.
pub inline fn Band.offset(self, row: Size, x: Int) -> Size { row * @stride + margin + x }

// The columns beyond which every pixel is outside, or none if all of them are.
pub fn Band.extent(self) -> Run? {
  claim if result is some(found) { found.from < found.to <= @width }
  claim @is_within(result else Run { from: 0, to: 0 })

  var from: Coordinate = max_side, to: Coordinate = 0
  for extent in @extents {
    // No row's extent goes off the picture, so neither does the widest.
    invariant to <= @width

    if extent.size() > 0 { (from, to) = (min(from, extent.from), max(to, extent.to)) }
  }

  if from < to { Run { from, to } } else { none }
}

pub spec fn Band.is_within(self, columns: Run) -> Bool {
  every row in 0..band_height {
    every x in 0..@width { columns.from <= x < columns.to or @level(row, x) == outside }
  }
}

// Sets the pixels in `from..to`, if there are any, to outside.
pub fn Band.erase(edit self, row: Size, from: Size, to: Size) {
  require row < band_height, to <= @width
  claim @is_like(old self)
  claim every r in 0..band_height {
    every x in 0..@width {
      @level(r, x) == if r == row and from <= x < to { outside } else { (old self).level(r, x) }
    }
  }

  start = @offset(row, 0)
  blank(edit @pixels, start + from, start + to)
}

inline fn blank(edit pixels: [u8], from: Size, to: Size) {
  claim every x, level in pixels {
    level == if from <= x < to { outside } else { (old pixels)[x] }
  }

  if from < to { pixels[from..to].fill(outside) }
}

// Moves the band to start at row `top`. Any rows below the picture are outside.
pub fn Band.load(
  edit self,
  top: Coordinate,
  scan: Picture,
  outline: Region,
  damage: Mask?,
  grader: Grader,
) {
  require outline.width == @width, outline.height() == @height
  proved require outline.is_in_order()
  claim @width == old @width, @height == old @height
  claim if succeeds { @top == top and @shows(outline, grader) }

  @samples.read(top, min(top + band_height, @height), scan, damage)
  @grade(top, outline, grader)
}

// Whether the pixels inside the outline have their samples' levels, and the rest are outside.
pub spec fn Band.shows(self, outline: Region, grader: Grader) -> Bool {
  every row in 0..band_height {
    every x in 0..@width {
      @level(row, x)
        == if outline.has(x, @top + row) { @samples.level(grader, row, x) } else { outside }
    }
  }
}

pub spec fn Samples.level(self, grader: Grader, row: Int, x: Int) -> u8 {
  opaque

  grader.graded(@brightness(row, x), @damage(row, x))
}

fn Band.grade(edit self, top: Coordinate, outline: Region, grader: Grader) {
  require outline.width == @width, outline.height() == @height
  proved require outline.is_in_order()
  claim @top == top and @shows(outline, grader)

  @top = top
  for row in 0..band_height {
    invariant every r in 0..row {
      every x in 0..@width {
        cell(@pixels, @stride, r, x)
          == if outline.has(x, top + r) { @samples.level(grader, r, x) } else { outside }
      }
    }

    runs: [Run] = if top + row < @height { outline.row(top + row) } else { [] }
    (start, end) = (row * @stride + margin, row * @stride + @stride)
    spec (before, previous) = (@pixels, @extents[row])
    proof row_starts_blank(before, @stride, row, previous)
    @samples.grade_row(row, runs, grader, edit @pixels[start..end], edit @extents[row])
    proof one_row_changes(@pixels, before, @stride, row)
    proof row_ends_blank(@pixels, before, @stride, row, previous, @extents[row])
  }
}

// Replaces one row's levels, which are outside beyond its `extent`.
inline fn Samples.grade_row(
  self,
  row: Size,
  runs: [Run],
  grader: Grader,
  edit line: [u8],
  edit extent: Run,
) {
  proved require are_in_order(runs, @width), is_outside_beyond(line, extent)
  claim extent.to <= @width, runs.size > 0 or extent.size() == 0, is_outside_beyond(line, extent)
  claim every x, level in line {
    level == if covers(runs, x) { @level(grader, row, x) } else { outside }
  }

  previous = replace(edit extent, Run { from: 0, to: 0 })
  if runs.is_empty() {
    blank(edit line, previous.from, previous.to)
    return
  }

  extent = Run { from: runs[0].from, to: runs[runs.size - 1].to }
  (from, to) = (extent.from / lanes * lanes, extent.to.round_up(lanes))
  @grade_columns(row, from, to, grader, edit line)

  spec graded = line
  var gap = if previous.size() > 0 { min(from, previous.from) } else { from }
  for i, run in runs {
    invariant if i == 0 { gap <= from } else { gap == runs[i - 1].to }
    invariant every x, level in line {
      level == if x >= gap or covers(runs, x) { graded[x] } else { outside }
    }

    blank(edit line, gap, run.from)
    gap = run.to
  }

  blank(edit line, gap, max(to, previous.to))
}

inline fn Samples.grade_columns(
  self,
  row: Size,
  from: Size,
  to: Size,
  grader: Grader,
  edit line: [u8],
) {
  claim every x, level in line {
    level == if from <= x < to { @level(grader, row, x) } else { (old line)[x] }
  }

  first = row * @width + from
  (stored, damage) =
    (@scan[first * @encoding.sample_size..], @mask[if @has_mask { first } else { from }..])
  grader.grade(stored, @encoding, damage, edit line[from..to])
}
