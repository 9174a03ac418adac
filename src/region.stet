// Sets of pixels, such as an outline or a damage mask, kept as runs along each row. A mask has
// millions of pixels but only a few runs in a row, so the geometry costs next to nothing.
import graph { UnionFind }
import masks
import ./moments { Coordinate, max_side }

// The pixels in `from..to` of one row. A row's runs are in order, and don't overlap.
pub data Run { from: Coordinate, to: Coordinate } where from <= to

pub fn Run.size(self) -> Size { @to - @from }

// All the runs are in one list, from the top row down. `starts` has the index of each row's first
// run, and then the list's size.
pub type Region { pub readonly width: Coordinate, runs: List<Run> = [], starts: List<u32> = [0] }
  where 1 <= starts.size <= max_side + 1

pub Region is Equal

pub fn Region.of_rows(width: Coordinate, rows: [List<Run>]) -> Region {
  var region = Region { width }
  for row in rows {
    region.runs.extend(row)
    region.end_row()
  }

  region
}

fn Region.end_row(edit self) { @starts.push(u32(@runs.size)) }

pub fn Region.height(self) -> Coordinate { @starts.size - 1 }

pub inline fn Region.row(self, y: Size) -> [Run] {
  claim result == @runs_in(y)

  @runs[@starts[y]..@starts[y + 1]]
}

// A row's runs, of which there are none off the picture.
pub spec fn Region.runs_in(self, y: Int) -> [Run] {
  opaque

  claim result.size == 0 or 0 <= y < @height()

  if 0 <= y < @height() and @starts[y] <= @starts[y + 1] <= @runs.size {
    @runs[@starts[y]..@starts[y + 1]]
  } else {
    []
  }
}

pub spec fn covers(runs: [Run], x: Int) -> Bool {
  any run in runs { run.from <= x < run.to }
}

pub spec fn Region.has(self, x: Int, y: Int) -> Bool {
  opaque

  covers(@runs_in(y), x)
}

pub spec fn Region.is_empty(self) -> Bool {
  every y in 0..@height() {
    every run in @runs_in(y) { run.size() == 0 }
  }
}

pub spec fn Region.has_corners(self) -> Bool {
  (right, bottom) = (@width - 1, @height() - 1)
  @has(0, 0) and @has(right, 0) and @has(0, bottom) and @has(right, bottom)
}

pub spec fn Region.is_whole(self) -> Bool {
  every y in 0..@height() {
    every x in 0..@width { @has(x, y) }
  }
}

pub spec fn Region.is_frame(self) -> Bool {
  every y in 0..@height() {
    every x in 0..@width {
      @has(x, y) == (x == 0 or y == 0 or x == @width - 1 or y == @height() - 1)
    }
  }
}

pub spec fn are_in_order(runs: [Run], width: Int) -> Bool {
  every j, run in runs {
    run.to <= width and every i in 0..j { runs[i].to <= run.from }
  }
}

pub spec fn Region.is_in_order(self) -> Bool {
  every y in 0..@height() { are_in_order(@runs_in(y), @width) }
}

// How runs are found is only tested, so this checks all that the proofs need of them.
pub fn Region.check_order(self) {
  claim @is_in_order()

  for y in 0..@height() {
    var end: Coordinate = 0
    runs = @row(y)
    for i, run in runs {
      invariant are_in_order(runs[..i], end)

      if run.from < end { panic("a row's runs are in order") }
      end = run.to
    }

    if end > @width { panic("a row's runs are on the picture") }
  }
}

// From the first pixel in a row to its last, or none if the row is empty.
pub inline fn Region.extent(self, y: Size) -> Run? {
  runs = @row(y)
  if runs.is_empty() { none } else { Run { from: runs[0].from, to: runs[runs.size - 1].to } }
}

// Adds a row of the pixels that aren't 0. They have to go on for 64 bytes past the width.
pub fn Region.add_row(edit self, pixels: [u8]) {
  add_marked_runs(pixels, @width, edit @runs)
  @end_row()
}

simd fn add_marked_runs(row: [u8], width: Coordinate, edit runs: List<Run>) {
  require width + 64 <= row.size

  // Every bit of `previous` is the last pixel's.
  var from: Coordinate = 0, previous = u64(0), at: Size = 0
  while at <= width {
    var marked = masks.bitmask_x64(k => row[at + k] != 0)
    while marked == previous and at + 64 <= width {
      at += 64
      marked = masks.bitmask_x64(k => row[at + k] != 0)
    }

    if width - at < 64 { marked &= (u64(1) << (width - at)) - 1 }

    // An edge is a pixel that differs from the one to its left.
    var edges = marked ^ ((marked <<% 1) | (previous & 1))
    while edges != 0 {
      x = at + masks.first_set_bit(edges)
      if previous == 0 { from = x } else { runs.push(Run { from, to: x }) }
      previous = ~previous
      edges = masks.clear_first_set_bit(edges)
    }

    at += 64
  }
}

// Whether an outline was most likely drawn in black on white. Ask before it's filled.
pub fn Region.looks_inverted(self) -> Bool {
  claim if @has_corners() and not result { @is_whole() or @is_frame() }
  claim if result { @has_corners() }

  (right, bottom) = (@width - 1, @height() - 1)
  corners = [(0, 0), (right, 0), (0, bottom), (right, bottom)]
  if not corners.all(((x, y)) => @row(y).any(run => run.from <= x < run.to)) { return false }

  whole_row = Run { from: 0, to: @width }
  sides = [Run { from: 0, to: 1 }, Run { from: right, to: @width }]
  var is_whole = true, is_frame = true
  for y in 0..@height() {
    is_full = @row(y) == [whole_row]
    is_whole = is_whole and is_full
    is_frame = is_frame and if 0 < y < bottom { @row(y) == sides } else { is_full }
  }

  not (is_whole or is_frame)
}

// Returns the region with all that it encloses, so an outline may be a line or a filled shape.
// The outside spreads from the picture's edges, and never diagonally, so a thin line holds it back.
pub fn Region.filled(take self) -> Region {
  if not @has_gaps() { return self }
  is_open = @open_gaps()
  var filled = Region { width: @width }
  for y in 0..@height() {
    var first = Int(@starts[y])
    for i in first..@starts[y + 1] {
      if is_open[i] or i + 1 == @starts[y + 1] {
        filled.runs.push(Run { from: @runs[first].from, to: @runs[i].to })
        first = i + 1
      }
    }

    filled.end_row()
  }

  filled
}

// Gap i is what's between runs i and i + 1, if they're in the same row.
fn Region.has_gaps(self) -> Bool {
  for y in 0..@height() {
    if @starts[y + 1] > @starts[y] + 1 { return true }
  }

  false
}

// Whether the outside reaches each gap.
fn Region.open_gaps(self) -> List<Bool> {
  var is_open = List.filled(@runs.size, false), pending = List<(Size, Size)>()
  for y in 0..@height() {
    for gap in Int(@starts[y])..Int(@starts[y + 1]) - 1 {
      if @juts_past(gap, y - 1) or @juts_past(gap, y + 1) {
        is_open[gap] = true
        pending.push((y, gap))
      }
    }
  }

  while pending.pop() is some((y, gap)) {
    (from, to) = (@runs[gap].to, @runs[gap + 1].from)
    for near in [y - 1, y + 1] {
      if not (0 <= near < @height()) { continue }
      row = @row(near)
      for i in max(row.partition_point(run => run.from <= from) - 1, 0)..row.size - 1 {
        if row[i].to >= to { break }
        other = @starts[near] + i
        if not replace(edit is_open[other], true) { pending.push((near, other)) }
      }
    }
  }

  is_open
}

// Whether a gap goes beyond the extent of row `y`, which may be off the picture.
inline fn Region.juts_past(self, gap: Size, y: Int) -> Bool {
  if not (0 <= y < @height()) { return true }
  extent = @extent(y) else return true
  @runs[gap].to < extent.from or @runs[gap + 1].from > extent.to
}

pub data Pixel { x: Coordinate, y: Coordinate }

// The first pixel of each separate piece. Pixels that touch at a corner are in the same one.
pub fn Region.pieces(self) -> List<Pixel> {
  var joined = UnionFind()
  for y in 1..@height() {
    var above = @starts[y - 1], below = @starts[y]
    while above < @starts[y] and below < @starts[y + 1] {
      (upper, lower) = (@runs[above], @runs[below])
      if upper.from <= lower.to and lower.from <= upper.to { _ = joined.union(above, below) }
      if upper.to < lower.to { above += 1 } else { below += 1 }
    }
  }

  var firsts = List<Pixel>()
  for y in 0..@height() {
    for i in @starts[y]..@starts[y + 1] {
      if joined.find(i) == i { firsts.push(Pixel { x: @runs[i].from, y }) }
    }
  }

  firsts
}
