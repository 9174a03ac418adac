// Sets of pixels, such as an outline or a damage mask, kept as runs along each row. A mask has
// millions of pixels but only a few runs in a row, so the geometry costs next to nothing.
import masks
import ./moments { Coordinate }
import ./picture { Picture }

// The pixels in `from..to` of one row. A row's runs are in order, and don't overlap.
pub data Run { from: Coordinate, to: Coordinate } where from <= to

pub fn Run.size(self) -> Size { @to - @from }

pub data Region { width: Coordinate, rows: List<List<Run>> }

pub fn Region.empty(width: Coordinate, height: Coordinate) -> Region {
  Region { width, rows: List.filled(height, List<Run>()) }
}

// The pixels of a mask that aren't black.
pub fn Region.marked_in(mask: Picture) -> Region {
  (width, step) = (mask.width, mask.rows_per_read())
  var pixels = List.filled(step * mask.row_size() + 64, u8(0)), rows = List<List<Run>>()
  for top in 0..mask.height by step {
    bottom = min(top + step, mask.height)
    mask.read_mask_rows(top, bottom, edit pixels)
    for i in 0..bottom - top { rows.push(marked_runs(pixels[i * width..], width)) }
  }

  mask.check_unchanged()
  Region { width, rows }
}

// `row` has to go on for 64 bytes past `width`.
simd fn marked_runs(row: [u8], width: Coordinate) -> List<Run> {
  require width + 64 <= row.size

  var runs = List<Run>(), from: Coordinate = 0, previous = u64(0)
  for at in 0..width + 1 by 64 {
    var marked = masks.bitmask_x64(k => row[at + k] != 0)
    if width - at < 64 { marked &= (u64(1) << (width - at)) - 1 }

    // An edge is a pixel that differs from the one to its left.
    var edges = marked ^ ((marked <<% 1) | previous)
    while edges != 0 {
      x = at + masks.first_set_bit(edges)
      if x < width and row[x] != 0 { from = x } else { runs.push(Run { from, to: x }) }
      edges = masks.clear_first_set_bit(edges)
    }

    previous = marked >> 63
  }

  runs
}

// Replaces `inside` with the parts of `runs` that `cover` has, and `outside` with the rest.
pub fn split(runs: [Run], cover: [Run], edit inside: List<Run>, edit outside: List<Run>) {
  inside.clear()
  outside.clear()
  var next: Size = 0
  for run in runs {
    var from = run.from
    while from < run.to {
      while next < cover.size and cover[next].to <= from { next += 1 }
      if next == cover.size {
        outside.push(Run { from, to: run.to })
        break
      }

      is_covered = cover[next].from <= from
      to = min(run.to, if is_covered { cover[next].to } else { cover[next].from })
      if is_covered { inside.push(Run { from, to }) } else { outside.push(Run { from, to }) }
      from = to
    }
  }
}

// Returns the region with all that it encloses, so an outline may be a line or a filled shape.
// The outside spreads from the picture's edges, and never diagonally, so a thin line holds it back.
pub fn Region.filled(self) -> Region {
  gaps = @rows.map(runs => complement(runs, @width))
  var is_outside = gaps.map(row => List.filled(row.size, false))
  var pending = List<(Size, Size)>()
  for y, row in gaps {
    for i, gap in row {
      if y == 0 or y == gaps.size - 1 or gap.from == 0 or gap.to == @width {
        is_outside[y][i] = true
        pending.push((y, i))
      }
    }
  }

  while pending.pop() is some((y, i)) {
    gap = gaps[y][i]
    for near in [y - 1, y + 1] {
      row = gaps.get(near) else continue
      for j in row.partition_point(other => other.to <= gap.from)..row.size {
        if row[j].from >= gap.to { break }
        if not replace(edit is_outside[near][j], true) { pending.push((near, j)) }
      }
    }
  }

  rows = List.filled_by(gaps.size, y => {
    var outside = List<Run>()
    for i, gap in gaps[y] {
      if is_outside[y][i] { outside.push(gap) }
    }

    complement(outside, @width)
  })

  Region { width: @width, rows }
}

fn complement(runs: [Run], width: Coordinate) -> List<Run> {
  var covered = List<Run>(), rest = List<Run>()
  split([Run { from: 0, to: width }], runs, edit covered, edit rest)
  rest
}
