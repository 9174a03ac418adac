// Why batches add up to a band, and bands to a slice.
part of tally

// From batches to a ring's part of a band

spec fn has_ring(
  now: Counter,
  was: Counter,
  band: Band,
  rings: Rings,
  ring: Int,
  marks: Marks,
) -> Bool {
  opaque

  now.suits(marks) and every index in 0..marks.count {
    now.total(marks, index)
      == was.total(marks, index) + rings.count_in(band, ring, Mark { marks, index })
  }
}

spec fn has_pixels(now: Counter, was: Counter, pixels: [u8], marks: Marks) -> Bool {
  now.suits(marks) and every index in 0..marks.count {
    now.total(marks, index) == was.total(marks, index) + Mark { marks, index }.count_in(pixels)
  }
}

spec fn in_lanes(marks: Marks, pixels: [u8], stride: Int, mark: Int, n: Int) -> Int {
  range_list(0, n).sum(k => marks.in_lane(pixels, stride, mark, k))
}

proof fn total_gains(
  now: Counter,
  was: Counter,
  marks: Marks,
  pixels: [u8],
  stride: Int,
  mark: Int,
) {
  require now.has_gained(was, marks, pixels, stride), 0 <= mark < marks.count
  claim now.total(marks, mark)
    == was.total(marks, mark) + in_lanes(marks, pixels, stride, mark, lanes)
}

spec fn in_vector(batch: [u8], mark: Mark, row: Int, n: Int) -> Int {
  range_list(0, n).sum(k => mark.of(level_at(batch, lanes, row, k)))
}

proof fn vectors_are_end_to_end(batch: [u8], mark: Mark, rows: Int, n: Int) {
  require 0 <= rows, 0 <= n <= lanes, rows * lanes + n <= batch.size
  decreases (rows, n)
  claim mark.count_in(batch[..rows * lanes + n])
    == range_list(0, rows).sum(row => in_vector(batch, mark, row, lanes))
      + in_vector(batch, mark, rows, n)

  if n > 0 {
    vectors_are_end_to_end(batch, mark, rows, n - 1)
  } else if rows > 0 {
    vectors_are_end_to_end(batch, mark, rows - 1, lanes)
  }
}

proof fn lanes_make_a_batch(batch: [u8], marks: Marks, index: Int) {
  mark = Mark { marks, index }

  require batch.size == batch_pixels, marks.ignores_outside(), 0 <= index < marks.count

  claim in_lanes(marks, batch, lanes, index, lanes) == mark.count_in(batch)

  vectors_are_end_to_end(batch, mark, batch_size, 0)
  prove every level: u8 { mark.of(level) == marks.of(level, index) }
  sum_by_rows_or_columns(
    range_list(0, batch_size),
    range_list(0, lanes),
    (row, k) => mark.of(level_at(batch, lanes, row, k)),
    row => in_vector(batch, mark, row, lanes),
    k => marks.in_lane(batch, lanes, index, k),
  )
}

proof fn one_more_batch(
  now: Counter,
  was: Counter,
  first: Counter,
  pixels: [u8],
  at: Size,
  marks: Marks,
) {
  end = at + batch_pixels

  require end <= pixels.size, marks.ignores_outside(), has_pixels(was, first, pixels[..at], marks)
  require now.has_gained(was, marks, pixels[at..end], lanes)

  claim has_pixels(now, first, pixels[..end], marks)

  prove every index in 0..marks.count {
    now.total(marks, index)
      == first.total(marks, index) + Mark { marks, index }.count_in(pixels[..end])
  } by {
    mark = Mark { marks, index }
    total_gains(now, was, marks, pixels[at..end], lanes, index)
    lanes_make_a_batch(pixels[at..end], marks, index)
    prove mark.count_in(pixels[..end])
      == mark.count_in(pixels[..at]) + mark.count_in(pixels[at..end])
  }
}

// The count of a mark in a band's first `n` columns.
spec fn in_columns(band: Band, marks: Marks, mark: Int, n: Int) -> Int {
  decreases n

  if n <= 0 {
    0
  } else {
    in_columns(band, marks, mark, n - 1) + in_column(band, marks, mark, n - 1)
  }
}

spec fn in_column(band: Band, marks: Marks, mark: Int, x: Int) -> Int {
  opaque

  range_list(0, band_height).sum(row => marks.of(band.level(row, x), mark))
}

spec fn has_columns(now: Counter, was: Counter, band: Band, marks: Marks, n: Int) -> Bool {
  now.suits(marks) and every mark in 0..marks.count {
    now.total(marks, mark) == was.total(marks, mark) + in_columns(band, marks, mark, n)
  }
}

proof fn blank_columns(band: Band, marks: Marks, extent: Run, from: Int, to: Int) {
  require marks.ignores_outside(),
    band.is_within(extent),
    0 <= from <= to,
    to <= extent.from or from >= extent.to
  decreases to
  claim every mark in 0..marks.count {
    in_columns(band, marks, mark, to) == in_columns(band, marks, mark, from)
  }

  if from < to { blank_columns(band, marks, extent, from, to - 1) }
}

proof fn lanes_are_columns(band: Band, marks: Marks, mark: Int, x: Size, n: Int) {
  require x < band.width, 0 <= n <= lanes
  decreases n
  claim in_columns(band, marks, mark, x + n)
    == in_columns(band, marks, mark, x)
      + in_lanes(marks, band.pixels[margin + x..], band.stride, mark, n)

  if n > 0 {
    (k, pixels) = (n - 1, band.pixels[margin + x..])
    lanes_are_columns(band, marks, mark, x, k)
    prove every row in 0..band_height {
      level_at(pixels, band.stride, row, k) == band.level(row, x + k)
    } by {
      pixel_has_level(band, row, x + k)
    }

    prove marks.in_lane(pixels, band.stride, mark, k) == in_column(band, marks, mark, x + k)
  }
}

proof fn more_columns(
  now: Counter,
  was: Counter,
  first: Counter,
  band: Band,
  marks: Marks,
  x: Size,
) {
  require x < band.width, has_columns(was, first, band, marks, x)
  require now.has_gained(was, marks, band.pixels[margin + x..], band.stride)
  claim has_columns(now, first, band, marks, x + lanes)

  prove every mark in 0..marks.count {
    now.total(marks, mark) == first.total(marks, mark) + in_columns(band, marks, mark, x + lanes)
  } by {
    total_gains(now, was, marks, band.pixels[margin + x..], band.stride, mark)
    lanes_are_columns(band, marks, mark, x, lanes)
  }
}

proof fn columns_or_rows(band: Band, rings: Rings, marks: Marks, index: Int, n: Int) {
  mark = Mark { marks, index }

  require marks.ignores_outside(), rings.count == 1, 0 <= index < marks.count, 0 <= n
  decreases n

  claim in_columns(band, marks, index, n)
    == range_list(0, band_height).sum(row => rings.count_in_row(band, 0, mark, row, n))

  if n > 0 {
    columns_or_rows(band, rings, marks, index, n - 1)
    prove every row in 0..band_height {
      rings.count_in_row(band, 0, mark, row, n)
        == rings.count_in_row(band, 0, mark, row, n - 1) + marks.of(band.level(row, n - 1), index)
    }
  }
}

proof fn columns_make_the_ring(
  now: Counter,
  was: Counter,
  band: Band,
  rings: Rings,
  marks: Marks,
  extent: Run,
  x: Int,
) {
  require marks.ignores_outside(), rings.count == 1, band.is_within(extent)
  require extent.to <= min(x, band.width), has_columns(now, was, band, marks, x)
  claim has_ring(now, was, band, rings, 0, marks)

  blank_columns(band, marks, extent, extent.to, x)
  blank_columns(band, marks, extent, extent.to, band.width)
  prove every index in 0..marks.count {
    in_columns(band, marks, index, band.width) == rings.count_in(band, 0, Mark { marks, index })
  } by {
    columns_or_rows(band, rings, marks, index, band.width)
  }
}

// From bands to a slice

spec fn Tally.suits(self, rows: Int, rings: Rings, marks: Marks) -> Bool {
  (@by_ring.size == rings.count
      or (@by_ring.size == 0 and rings.count == 1 and @projections is not none))
    and (every counter in @by_ring { counter.suits(marks) })
    and if @projections is some(all) {
      all.suit(marks, rings.outline.width, rings.outline.height(), rows)
    }
}

spec fn Tally.is_clear(self, rings: Rings, marks: Marks) -> Bool {
  @suits(0, rings, marks)
    and (every counter in @by_ring { counter.is_clear(marks) })
    and if @projections is some(all) {
      every mark in 0..marks.count {
        every term: Term { all.moment(marks, mark, term) == 0 }
      }
    }
}

// Whether it has counted just the picture's first `rows`.
spec fn Tally.has_rows(
  self,
  rows: Int,
  pixels: Pixels,
  rings: Rings,
  cutoffs: [u16],
  marks: Marks,
) -> Bool {
  opaque

  @suits(rows, rings, marks)
    and every mark in 0..marks.count { @has_mark(mark, rows, pixels, rings, cutoffs, marks) }
}

spec fn Tally.has_mark(
  self,
  mark: Int,
  rows: Int,
  pixels: Pixels,
  rings: Rings,
  cutoffs: [u16],
  marks: Marks,
) -> Bool {
  (every ring, counter in @by_ring {
    counter.total(marks, mark) == pixels.count(rings, cutoffs, mark, ring, rows)
  })
    and if @projections is some(all) {
      every term: Term {
        all.moment(marks, mark, term) == pixels.moment(rings.outline, cutoffs, mark, term, rows)
      }
    }
}

spec fn Tally.has_band(self, was: Tally, band: Band, rings: Rings, marks: Marks) -> Bool {
  opaque

  is_ready = was.suits(band.top, rings, marks)
    and marks.ignores_outside()
    and rings.surround(band)
    and band.height == rings.outline.height()
    and band.top <= band.height
  if not is_ready { return true }
  @suits(band.bottom(), rings, marks)
    and @by_ring.size == was.by_ring.size
    and (every ring, counter in @by_ring {
      has_ring(counter, was.by_ring[ring], band, rings, ring, marks)
    })
    and if @projections is some(all) {
      was.projections is some(had) and has_moments(all, had, band, marks)
    }
}

spec fn has_moments(now: Projections, was: Projections, band: Band, marks: Marks) -> Bool {
  every mark in 0..marks.count {
    every term: Term {
      now.moment(marks, mark, term)
        == was.moment(marks, mark, term) + band.moment(marks, mark, term)
    }
  }
}

proof fn blank_rows(pixels: Pixels, rings: Rings, cutoffs: [u16], mark: Int, from: Int, to: Int) {
  outline = rings.outline

  require 0 <= from <= to, to <= rings.top or from >= rings.bottom
  decreases to

  claim every ring in 0..rings.count {
    pixels.count(rings, cutoffs, mark, ring, to) == pixels.count(rings, cutoffs, mark, ring, from)
  }

  claim every term: Term {
    pixels.moment(outline, cutoffs, mark, term, to)
      == pixels.moment(outline, cutoffs, mark, term, from)
  }

  if from < to {
    y = to - 1
    blank_rows(pixels, rings, cutoffs, mark, from, y)
    prove every x in 0..outline.width { not pixels.has_mark(outline, cutoffs, mark, x, y) }

    prove every ring in 0..rings.count { pixels.row_count(rings, cutoffs, mark, ring, y) == 0 }
    prove every term: Term { pixels.row_moment(outline, cutoffs, mark, term, y) == 0 }
  }
}

proof fn nothing_is_above(
  tally: Tally,
  pixels: Pixels,
  rings: Rings,
  cutoffs: [u16],
  marks: Marks,
) {
  require tally.is_clear(rings, marks)
  claim tally.has_rows(rings.top, pixels, rings, cutoffs, marks)

  prove every mark in 0..marks.count {
    tally.has_mark(mark, rings.top, pixels, rings, cutoffs, marks)
  } by {
    blank_rows(pixels, rings, cutoffs, mark, 0, rings.top)
  }
}

// Whether a band's levels have a mark just where the picture's pixels should.
spec fn shows_mark(
  band: Band,
  marks: Marks,
  mark: Int,
  pixels: Pixels,
  rings: Rings,
  cutoffs: [u16],
) -> Bool {
  band.width == rings.outline.width
    and marks.of(outside, mark) == 0
    and every row in 0..band_height {
      every x in 0..band.width {
        marks.of(band.level(row, x), mark)
          == Int(pixels.has_mark(rings.outline, cutoffs, mark, x, band.top + row))
      }
    }
}

proof fn rows_add_counts(
  band: Band,
  marks: Marks,
  index: Int,
  pixels: Pixels,
  rings: Rings,
  cutoffs: [u16],
  ring: Int,
  n: Int,
) {
  mark = Mark { marks, index }

  require shows_mark(band, marks, index, pixels, rings, cutoffs), 0 <= n <= band_height
  decreases n

  claim pixels.count(rings, cutoffs, index, ring, band.top + n)
    == pixels.count(rings, cutoffs, index, ring, band.top)
      + range_list(0, n).sum(row => rings.count_in_row(band, ring, mark, row, band.width))

  if n > 0 {
    rows_add_counts(band, marks, index, pixels, rings, cutoffs, ring, n - 1)
    prove pixels.row_count(rings, cutoffs, index, ring, band.top + n - 1)
      == rings.count_in_row(band, ring, mark, n - 1, band.width)
  }
}

proof fn rows_add_moments(
  band: Band,
  marks: Marks,
  mark: Int,
  pixels: Pixels,
  rings: Rings,
  cutoffs: [u16],
  term: Term,
  n: Int,
) {
  require shows_mark(band, marks, mark, pixels, rings, cutoffs), 0 <= n <= band_height
  decreases n
  claim pixels.moment(rings.outline, cutoffs, mark, term, band.top + n)
    == pixels.moment(rings.outline, cutoffs, mark, term, band.top)
      + range_list(0, n).sum(row => band.row_moment(marks, mark, term, row))

  if n > 0 {
    rows_add_moments(band, marks, mark, pixels, rings, cutoffs, term, n - 1)
    prove pixels.row_moment(rings.outline, cutoffs, mark, term, band.top + n - 1)
      == band.row_moment(marks, mark, term, n - 1)
  }
}

spec fn is_loaded(band: Band, grader: Grader, pixels: Pixels, rings: Rings) -> Bool {
  band.width == rings.outline.width
    and band.height == rings.outline.height()
    and band.top <= band.height
    and band.shows(rings.outline, grader)
    and pixels.are_in(band)
}

proof fn a_band_adds_its_rows(
  now: Tally,
  was: Tally,
  band: Band,
  grader: Grader,
  pixels: Pixels,
  rings: Rings,
  cutoffs: [u16],
  marks: Marks,
) {
  require is_loaded(band, grader, pixels, rings),
    marks_rightly(grader, marks, cutoffs),
    marks.ignores_outside()
  require was.has_rows(band.top, pixels, rings, cutoffs, marks),
    now.has_band(was, band, rings, marks)
  claim now.has_rows(band.bottom(), pixels, rings, cutoffs, marks)

  unfold was.has_rows(band.top, pixels, rings, cutoffs, marks)
  unfold now.has_band(was, band, rings, marks)
  prove rings.surround(band)
  prove every mark in 0..marks.count {
    now.has_mark(mark, band.bottom(), pixels, rings, cutoffs, marks)
  } by {
    a_band_is_its_rows(band, marks, mark, pixels, rings, cutoffs)
  }
}

proof fn a_band_is_its_rows(
  band: Band,
  marks: Marks,
  index: Int,
  pixels: Pixels,
  rings: Rings,
  cutoffs: [u16],
) {
  outline = rings.outline

  require shows_mark(band, marks, index, pixels, rings, cutoffs), band.height == outline.height()

  claim every ring in 0..rings.count {
    pixels.count(rings, cutoffs, index, ring, band.bottom())
      == pixels.count(rings, cutoffs, index, ring, band.top)
        + rings.count_in(band, ring, Mark { marks, index })
  } by {
    rows_add_counts(band, marks, index, pixels, rings, cutoffs, ring, band_height)
  }

  claim every term: Term {
    pixels.moment(outline, cutoffs, index, term, band.bottom())
      == pixels.moment(outline, cutoffs, index, term, band.top) + band.moment(marks, index, term)
  } by {
    rows_add_moments(band, marks, index, pixels, rings, cutoffs, term, band_height)
  }

  if band.bottom() == band.height {
    blank_rows(pixels, rings, cutoffs, index, band.height, band.top + band_height)
  }
}

spec fn Tally.is_read_as(self, by_ring: [List<Size>], by_cutoff: [Moments], marks: Marks) -> Bool {
  has_totals = by_ring.size == @by_ring.size and every ring, counter in @by_ring {
    by_ring[ring].size == marks.count
      and if counter.suits(marks) {
        every mark, total in by_ring[ring] { total == counter.total(marks, mark) }
      }
  }

  all = @projections else return has_totals
  if not all.fit(marks) { return true }
  by_cutoff.size == marks.count - first_bone_mark
    and (every i, sums in by_cutoff {
      every term: Term {
        sums.sum_of(term) == all.moment(marks, first_bone_mark + i, term)
      }
    })
    and if @by_ring.size > 0 {
      has_totals
    } else {
      by_ring.size == 1
        and by_ring[0].size == marks.count
        and every mark, total in by_ring[0] { total == all.moment(marks, mark, :one) }
    }
}

proof fn only_ring_has_every_pixel(
  pixels: Pixels,
  rings: Rings,
  cutoffs: [u16],
  mark: Int,
  rows: Int,
) {
  require rings.count == 1
  claim pixels.count(rings, cutoffs, mark, 0, rows)
    == pixels.moment(rings.outline, cutoffs, mark, :one, rows)

  prove every y in 0..rows {
    pixels.row_count(rings, cutoffs, mark, 0, y)
      == pixels.row_moment(rings.outline, cutoffs, mark, :one, y)
  }
}

proof fn nothing_is_below(
  by_ring: [List<Size>],
  by_cutoff: [Moments],
  tally: Tally,
  rows: Int,
  pixels: Pixels,
  rings: Rings,
  cutoffs: [u16],
  marks: Marks,
) {
  height = rings.outline.height()

  require rings.bottom <= rows <= height, marks.count == first_bone_mark + cutoffs.size
  require tally.has_rows(rows, pixels, rings, cutoffs, marks),
    tally.is_read_as(by_ring, by_cutoff, marks)

  claim are_counts(by_ring, pixels, rings, cutoffs)
  claim if tally.projections is not none { are_moments(by_cutoff, pixels, rings, cutoffs) }

  if tally.projections is some(all) { lines_fit(all, marks, rings.outline.width, height, rows) }
  prove every mark in 0..marks.count {
    tally.has_mark(mark, height, pixels, rings, cutoffs, marks)
  } by {
    blank_rows(pixels, rings, cutoffs, mark, rows, height)
  }

  if rings.count == 1 {
    prove every mark in 0..marks.count {
      pixels.count(rings, cutoffs, mark, 0, height)
        == pixels.moment(rings.outline, cutoffs, mark, :one, height)
    } by {
      only_ring_has_every_pixel(pixels, rings, cutoffs, mark, height)
    }
  }
}

// From passes to all the cutoffs

spec fn is_joined(totals: [Size], had: [Size], more: [Size]) -> Bool {
  more.size >= first_bone_mark and totals == had + more[first_bone_mark..]
}

spec fn are_joined(by_ring: [List<Size>], had: [List<Size>], more: [List<Size>]) -> Bool {
  had.size == by_ring.size
    and more.size == by_ring.size
    and every ring, totals in by_ring { is_joined(totals, had[ring], more[ring]) }
}

// A mark means the same in a pass, where it's `mark`, as among all the cutoffs, where it's `same`.
proof fn same_mark(pixels: Pixels, rings: Rings, part: [u16], mark: Size, all: [u16], same: Size) {
  require if mark < first_bone_mark {
    same == mark
  } else {
    same >= first_bone_mark and part.get(mark - first_bone_mark) == all.get(same - first_bone_mark)
  }

  claim meaning.counts_alike(rings, pixels, part, mark, pixels, all, same)

  meaning.same_marks_count_alike(rings, pixels, part, mark, pixels, all, same)
}

proof fn counts_join(
  by_ring: [List<Size>],
  had: [List<Size>],
  more: [List<Size>],
  pixels: Pixels,
  rings: Rings,
  cutoffs: [u16],
  done: Size,
  end: Size,
) {
  require done <= end <= cutoffs.size <= 1 << 48, are_joined(by_ring, had, more)
  require are_counts(had, pixels, rings, cutoffs[..done]),
    are_counts(more, pixels, rings, cutoffs[done..end])
  claim are_counts(by_ring, pixels, rings, cutoffs[..end])

  prove every ring, totals in by_ring {
    every mark, total in totals {
      total == pixels.count(rings, cutoffs[..end], mark, ring, rings.outline.height())
    }
  } by {
    if mark < first_bone_mark + done {
      same_mark(pixels, rings, cutoffs[..done], mark, cutoffs[..end], mark)
    } else {
      same_mark(pixels, rings, cutoffs[done..end], mark - done, cutoffs[..end], mark)
    }
  }
}

proof fn moments_join(
  by_cutoff: [Moments],
  had: [Moments],
  more: [Moments],
  pixels: Pixels,
  rings: Rings,
  cutoffs: [u16],
  done: Size,
  end: Size,
) {
  require done <= end <= cutoffs.size <= 1 << 48, by_cutoff == had + more
  require are_moments(had, pixels, rings, cutoffs[..done]),
    are_moments(more, pixels, rings, cutoffs[done..end])
  claim are_moments(by_cutoff, pixels, rings, cutoffs[..end])

  prove every i, sums in by_cutoff {
    every term: Term {
      sums.sum_of(term) == pixels.moment(
        rings.outline,
        cutoffs[..end],
        first_bone_mark + i,
        term,
        rings.outline.height(),
      )
    }
  } by {
    mark = first_bone_mark + i
    if i < done {
      same_mark(pixels, rings, cutoffs[..done], mark, cutoffs[..end], mark)
    } else {
      same_mark(pixels, rings, cutoffs[done..end], mark - done, cutoffs[..end], mark)
    }
  }
}
