// Why gathering inset after inset gives each ring just its own pixels, once each.
//
// Two things are followed: which pixels are left in the band, and that whatever stops being left
// has been copied out.
part of rings

spec fn Taken.fits(self, width: Int) -> Bool {
  every row in 0..band_height { @from[row] <= @to[row] <= width }
}

// A pixel's level if it's yet to be gathered, or else outside.
spec fn Taken.left(self, band: Band, row: Int, x: Int) -> u8 {
  require 0 <= row < band_height

  if @from[row] <= x < @to[row] { outside } else { band.level(row, x) }
}

// Which pixels are left

spec fn Taken.has_rings(self, rings: Rings, done: Int, band: Band, whole: Band) -> Bool {
  opaque

  claim if result { @fits(band.width) and band.width == rings.outline.width }

  @fits(band.width)
    and band.is_like(whole)
    and rings.surround(whole)
    and every row in 0..band_height {
      every x in 0..band.width {
        @left(band, row, x)
          == if rings.ring_of(x, band.top + row) < done { outside } else { whole.level(row, x) }
      }
    }
}

spec fn Rings.has_inset_row(
  self,
  k: Int,
  row: Int,
  taken: Taken,
  band: Band,
  had: Taken,
  was: Band,
) -> Bool {
  opaque

  require 0 <= row < band_height

  every x in 0..band.width {
    taken.left(band, row, x)
      == if @is_in_inset(k, x, band.top + row) { outside } else { had.left(was, row, x) }
  }
}

spec fn keeps_row(row: Int, taken: Taken, band: Band, had: Taken, was: Band) -> Bool {
  require 0 <= row < band_height

  every x in 0..band.width { taken.left(band, row, x) == had.left(was, row, x) }
}

spec fn keeps_other_rows(row: Int, taken: Taken, band: Band, had: Taken, was: Band) -> Bool {
  every other in 0..band_height { other == row or keeps_row(other, taken, band, had, was) }
}

spec fn Rings.has_inset(self, k: Int, taken: Taken, band: Band, had: Taken, was: Band) -> Bool {
  taken.fits(band.width)
    and every row in 0..band_height { @has_inset_row(k, row, taken, band, had, was) }
}

spec fn Rings.has_inset_except(
  self,
  k: Int,
  rows: u64,
  taken: Taken,
  band: Band,
  had: Taken,
  was: Band,
) -> Bool {
  opaque

  claim if result {
    taken.fits(band.width) and (rows != 0 or @has_inset(k, taken, band, had, was))
  }

  taken.fits(band.width) and every row in 0..band_height {
    if has_bit(rows, row) {
      keeps_row(row, taken, band, had, was)
    } else {
      @has_inset_row(k, row, taken, band, had, was)
    }
  }
}

// A row that's gathered lands on the picture, and one that isn't has none of the inset.
spec fn Rings.is_inset_row(self, k: Int, y: Int, is_gathered: Bool) -> Bool {
  if is_gathered {
    0 <= lands(@center_y, @count, k, y) < @outline.height()
  } else {
    @sources(k, y).size == 0
  }
}

proof fn ramp_shrinks(rings: Rings, k: Int, across: Ramp) {
  require 1 <= k <= rings.count,
    every edge in 0..max_side + 1 { across.exactly(edge) == rings.across(k, edge) }
  claim across.shrinks(rings.center_x, rings.count, k, rings.outline.width)
}

proof fn one_more_row(
  rings: Rings,
  k: Int,
  row: Int,
  rows: u64,
  more_rows: u64,
  taken: Taken,
  band: Band,
  had: Taken,
  was: Band,
  first_had: Taken,
  first_was: Band,
) {
  require 0 <= row < band_height, has_bit(more_rows, row), band.is_like(was), taken.fits(band.width)
  require every r in 0..band_height { has_bit(rows, r) == (has_bit(more_rows, r) and r != row) }
  require rings.has_inset_except(k, more_rows, had, was, first_had, first_was)
  require rings.has_inset_row(k, row, taken, band, had, was),
    keeps_other_rows(row, taken, band, had, was)
  claim rings.has_inset_except(k, rows, taken, band, first_had, first_was)
}

// How many are left

// The count of a mark in a row's first `n` pixels.
spec fn up_to(band: Band, mark: Mark, row: Int, n: Int) -> Int {
  decreases n

  if n <= 0 {
    0
  } else {
    up_to(band, mark, row, n - 1) + mark.of(band.level(row, n - 1))
  }
}

spec fn Taken.count(self, band: Band, mark: Mark, row: Int) -> Int {
  require 0 <= row < band_height

  up_to(band, mark, row, @to[row]) - up_to(band, mark, row, @from[row])
}

spec fn Taken.left_in_row(self, band: Band, mark: Mark, row: Int) -> Int {
  opaque

  if 0 <= row < band_height {
    up_to(band, mark, row, band.width) - @count(band, mark, row)
  } else {
    0
  }
}

spec fn Taken.left_in(self, band: Band, mark: Mark) -> Int {
  opaque

  range_list(0, band_height).sum(row => @left_in_row(band, mark, row))
}

// Whether the pixels that are out and those that are left still have each mark as often.
spec fn conserves(
  taken: Taken,
  band: Band,
  out: [u8],
  had: Taken,
  was: Band,
  was_out: [u8],
) -> Bool {
  opaque

  every mark: Mark {
    mark.count_in(out) + taken.left_in(band, mark)
      == mark.count_in(was_out) + had.left_in(was, mark)
  }
}

proof fn one_row_conserves(
  row: Int,
  taken: Taken,
  band: Band,
  out: [u8],
  had: Taken,
  was: Band,
  was_out: [u8],
) {
  require 0 <= row < band_height
  require every mark: Mark {
    every r in 0..band_height {
      had.left_in_row(was, mark, r) - taken.left_in_row(band, mark, r)
        == if r == row { mark.count_in(out) - mark.count_in(was_out) } else { 0 }
    }
  }

  claim conserves(taken, band, out, had, was, was_out)

  prove every mark: Mark {
    mark.count_in(out) + taken.left_in(band, mark)
      == mark.count_in(was_out) + had.left_in(was, mark)
  } by {
    sum_differs_at(
      range_list(0, band_height),
      row,
      r => taken.left_in_row(band, mark, r),
      r => had.left_in_row(was, mark, r),
    )
  }
}

proof fn widening_conserves(
  taken: Taken,
  had: Taken,
  band: Band,
  row: Int,
  out: [u8],
  was_out: [u8],
) {
  require 0 <= row < band_height
  require every r in 0..band_height {
    r == row or (taken.from[r] == had.from[r] and taken.to[r] == had.to[r])
  }

  require every mark: Mark {
    mark.count_in(out) - mark.count_in(was_out)
      == taken.count(band, mark, row) - had.count(band, mark, row)
  }

  claim conserves(taken, band, out, had, band, was_out)

  one_row_conserves(row, taken, band, out, had, band, was_out)
}

spec fn is_erased(band: Band, was: Band, row: Int, from: Int, to: Int) -> Bool {
  band.width == was.width and 0 <= from <= to and every r in 0..band_height {
    every x in 0..band.width {
      band.level(r, x) == if r == row and from <= x < to { outside } else { was.level(r, x) }
    }
  }
}

proof fn erasing_subtracts(
  band: Band,
  was: Band,
  row: Int,
  from: Int,
  to: Int,
  mark: Mark,
  r: Int,
  n: Int,
) {
  require is_erased(band, was, row, from, to), 0 <= r < band_height, 0 <= n <= band.width
  decreases n
  claim up_to(was, mark, r, n) - up_to(band, mark, r, n)
    == if r == row and n > from {
      up_to(was, mark, r, min(n, to)) - up_to(was, mark, r, from)
    } else {
      0
    }

  if n > 0 { erasing_subtracts(band, was, row, from, to, mark, r, n - 1) }
}

proof fn erasing_conserves(
  taken: Taken,
  band: Band,
  was: Band,
  row: Int,
  from: Int,
  to: Int,
  out: [u8],
  was_out: [u8],
) {
  require 0 <= row < band_height, is_erased(band, was, row, from, to), to <= band.width
  require taken.fits(band.width), to < taken.from[row] or taken.to[row] < from
  require every mark: Mark {
    mark.count_in(out)
      == mark.count_in(was_out) + up_to(was, mark, row, to) - up_to(was, mark, row, from)
  }

  claim conserves(taken, band, out, taken, was, was_out)

  prove every mark: Mark {
    every r in 0..band_height {
      taken.left_in_row(was, mark, r) - taken.left_in_row(band, mark, r)
        == if r == row { mark.count_in(out) - mark.count_in(was_out) } else { 0 }
    }
  } by {
    erasing_subtracts(band, was, row, from, to, mark, r, taken.from[r])
    erasing_subtracts(band, was, row, from, to, mark, r, taken.to[r])
  }

  one_row_conserves(row, taken, band, out, taken, was, was_out)
}

// Copying

spec fn has_copy(out: [u8], was: [u8], to: Size, pixels: [u8], from: Size, count: Size) -> Bool {
  to + count <= out.size
    and out.size == was.size
    and from + count <= pixels.size
    and every i in 0..to + count {
      out[i] == if i < to { was[i] } else { pixels[i - to + from] }
    }
}

spec fn in_segment(pixels: [u8], mark: Mark, from: Int, count: Int) -> Int {
  decreases count

  if count <= 0 { return 0 }
  in_segment(pixels, mark, from, count - 1) + mark.of(pixels.get(from + count - 1) else outside)
}

proof fn copying_adds(out: [u8], was: [u8], to: Size, pixels: [u8], from: Size, count: Size) {
  require has_copy(out, was, to, pixels, from, count)
  decreases count
  claim every mark: Mark {
    mark.count_in(out[..to + count])
      == mark.count_in(was[..to]) + in_segment(pixels, mark, from, count)
  }

  if count == 0 {} else { copying_adds(out, was, to, pixels, from, count - 1) }
}

spec fn in_piece(band: Band, mark: Mark, row: Int, from: Int, count: Int) -> Int {
  in_segment(band.pixels, mark, row * band.stride + margin + from, count)
}

proof fn piece_is_in_its_row(band: Band, mark: Mark, row: Int, from: Int, count: Int) {
  require 0 <= row < band_height, 0 <= from, 0 <= count, from + count <= band.width
  decreases count
  claim in_piece(band, mark, row, from, count)
    == up_to(band, mark, row, from + count) - up_to(band, mark, row, from)

  if count > 0 { piece_is_in_its_row(band, mark, row, from, count - 1) }
}

proof fn padding_counts_for_nothing(padded: [u8], found: [u8]) {
  require found.is_prefix_of(padded), every i in found.size..padded.size { padded[i] == outside }
  claim every mark: Mark { mark.count_in(padded) == mark.count_in(found) }
}

// The usual rows

// Whether a row's pieces lie either side of what was taken, and reach just to the ends of its run.
spec fn Pieces.are_new(self, row: Int, had: Taken, run: u32, across: Ramp) -> Bool {
  require 0 <= row < band_height

  (from, to) = (across.exactly(run & 0xffff), across.exactly(run >> 16))
  (left, right) = (Int(@lefts[row]) + @left_sizes[row], Int(@rights[row]))
  if from > max_side or to > max_side { return true }
  (if had.from[row] == had.to[row] {
    left == from and right == from
  } else {
    left == had.from[row] and right == had.to[row]
  })
    and if @is_usual[row] == 0 {
      @left_sizes[row] == 0 and @right_sizes[row] == 0
    } else {
      run != 0 and @lefts[row] == from and right + @right_sizes[row] == to
    }
}

spec fn Pieces.span(self, row: Int, taken: Taken) -> Bool {
  require 0 <= row < band_height

  taken.from[row] == @lefts[row] and taken.to[row] == @rights[row] +% @right_sizes[row]
}

spec fn Pieces.count_in_row(self, band: Band, mark: Mark, row: Int) -> Int {
  require 0 <= row < band_height

  in_piece(band, mark, row, @lefts[row], @left_sizes[row])
    + in_piece(band, mark, row, @rights[row], @right_sizes[row])
}

spec fn Pieces.count(self, band: Band, mark: Mark, first: Size, end: Int) -> Int {
  require end <= band_height
  decreases end

  if end <= first {
    0
  } else {
    @count(band, mark, first, end - 1) + @count_in_row(band, mark, end - 1)
  }
}

proof fn usual_row(
  rings: Rings,
  k: Int,
  across: Ramp,
  run: u32,
  pieces: Pieces,
  row: Int,
  taken: Taken,
  had: Taken,
  band: Band,
) {
  require 1 <= k <= rings.count,
    0 <= row < band_height,
    band.width == rings.outline.width,
    had.fits(band.width)
  require across.shrinks(rings.center_x, rings.count, k, band.width),
    describes(rings.sources(k, band.top + row), run, true)
  require pieces.are_new(row, had, run, across), pieces.span(row, taken)
  claim taken.from[row] <= taken.to[row] <= band.width
  claim if pieces.is_usual[row] == 0 {
    keeps_row(row, taken, band, had, band)
  } else {
    run != 0 and rings.has_inset_row(k, row, taken, band, had, band)
  }

  claim pieces.account_for(row, run != 0, taken, had, band)

  (y, from, to) = (band.top + row, Int(run & 0xffff), Int(run >> 16))
  prove from <= band.width and to <= band.width
  if run != 0 {
    prove every x in 0..band.width {
      rings.is_in_inset(k, x, y) == (across.exactly(from) <= x < across.exactly(to))
    } by {
      inset_is_shrunken_runs(rings, k, x, y)
    }
  }

  prove every mark: Mark {
    pieces.count_in_row(band, mark, row)
      == had.left_in_row(band, mark, row) - taken.left_in_row(band, mark, row)
  } by {
    piece_is_in_its_row(band, mark, row, pieces.lefts[row], pieces.left_sizes[row])
  }
}

// Whether a row has lost just its pieces, or nothing if it isn't copied.
spec fn Pieces.account_for(
  self,
  row: Int,
  is_copied: Bool,
  taken: Taken,
  had: Taken,
  band: Band,
) -> Bool {
  require 0 <= row < band_height

  every mark: Mark {
    lost = had.left_in_row(band, mark, row) - taken.left_in_row(band, mark, row)
    lost == @count_in_row(band, mark, row) and (is_copied or lost == 0)
  }
}

proof fn pieces_add_up(
  pieces: Pieces,
  first: Size,
  end: Int,
  taken: Taken,
  had: Taken,
  band: Band,
  mark: Mark,
  n: Int,
) {
  require 0 <= n <= band_height, first < end <= band_height
  require every row in 0..band_height {
    pieces.account_for(row, first <= row < end, taken, had, band)
  }

  decreases n
  claim pieces.count(band, mark, first, min(n, end))
      + range_list(0, n).sum(row => taken.left_in_row(band, mark, row))
    == range_list(0, n).sum(row => had.left_in_row(band, mark, row))

  if n > 0 {
    pieces_add_up(pieces, first, end, taken, had, band, mark, n - 1)
  }
}

proof fn usual_rows(
  rings: Rings,
  k: Int,
  across: Ramp,
  runs: Column,
  pieces: Pieces,
  first: Size,
  end: Int,
  unusual: u64,
  taken: Taken,
  had: Taken,
  band: Band,
  out: [u8],
) {
  require 1 <= k <= rings.count,
    first < end <= band_height,
    band.width == rings.outline.width,
    had.fits(band.width)
  require across.shrinks(rings.center_x, rings.count, k, band.width)
  require every row in 0..band_height {
    describes(rings.sources(k, band.top + row), runs[row], first <= row < end)
  }

  require every row in 0..band_height {
    pieces.are_new(row, had, runs[row], across) and pieces.span(row, taken)
  }

  require every row in 0..band_height {
    has_bit(unusual, row) == (first <= row < end and pieces.is_usual[row] == 0)
  }

  require every mark: Mark { mark.count_in(out) == pieces.count(band, mark, first, end) }
  claim rings.has_inset_except(k, unusual, taken, band, had, band)
  claim conserves(taken, band, out, had, band, [])

  prove every row in 0..band_height {
    taken.from[row] <= taken.to[row] <= band.width
      and pieces.account_for(row, first <= row < end, taken, had, band)
      and if has_bit(unusual, row) {
        keeps_row(row, taken, band, had, band)
      } else {
        rings.has_inset_row(k, row, taken, band, had, band)
      }
  } by {
    usual_row(rings, k, across, runs[row], pieces, row, taken, had, band)
  }

  prove every mark: Mark {
    mark.count_in(out) + taken.left_in(band, mark) == had.left_in(band, mark)
  } by {
    pieces_add_up(pieces, first, end, taken, had, band, mark, band_height)
  }
}

// From insets to rings

proof fn a_row_loses_a_ring(
  rings: Rings,
  ring: Int,
  taken: Taken,
  band: Band,
  had: Taken,
  was: Band,
  whole: Band,
  mark: Mark,
  row: Int,
  n: Int,
) {
  require 0 <= row < band_height, 0 <= n <= whole.width
  require taken.has_rings(rings, ring + 1, band, whole), had.has_rings(rings, ring, was, whole)
  decreases n
  claim had.left_up_to(was, mark, row, n) - taken.left_up_to(band, mark, row, n)
    == rings.count_in_row(whole, ring, mark, row, n)

  if n > 0 {
    a_row_loses_a_ring(rings, ring, taken, band, had, was, whole, mark, row, n - 1)
  }
}

spec fn Taken.left_up_to(self, band: Band, mark: Mark, row: Int, n: Int) -> Int {
  require 0 <= row < band_height, @from[row] <= @to[row]
  decreases n
  claim result
    == up_to(band, mark, row, n)
      - up_to(band, mark, row, min(n, @to[row]))
      + up_to(band, mark, row, min(n, @from[row]))

  if n <= 0 {
    0
  } else {
    @left_up_to(band, mark, row, n - 1) + mark.of(@left(band, row, n - 1))
  }
}

proof fn an_inset_adds_a_ring(
  rings: Rings,
  ring: Int,
  taken: Taken,
  band: Band,
  had: Taken,
  was: Band,
  whole: Band,
  out: [u8],
) {
  require 0 <= ring < rings.count, band.is_like(was), had.has_rings(rings, ring, was, whole)
  require rings.has_inset(ring + 1, taken, band, had, was),
    conserves(taken, band, out, had, was, [])
  claim taken.has_rings(rings, ring + 1, band, whole)
  claim every mark: Mark { mark.count_in(out) == rings.count_in(whole, ring, mark) }

  prove taken.has_rings(rings, ring + 1, band, whole)

  prove every mark: Mark {
    had.left_in(was, mark) - taken.left_in(band, mark) == rings.count_in(whole, ring, mark)
  } by {
    prove every row in 0..band_height {
      had.left_in_row(was, mark, row) - taken.left_in_row(band, mark, row)
        == rings.count_in_row(whole, ring, mark, row, whole.width)
    } by {
      a_row_loses_a_ring(rings, ring, taken, band, had, was, whole, mark, row, whole.width)
    }
  }
}
