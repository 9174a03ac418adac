// Why counts along lines add up to the plain sums over pixels.
part of projections

spec fn raised(u: Int, power: Int) -> Int {
  if power == 0 { 1 } else if power == 1 { u } else { u * u }
}

spec fn has_at_most(counter: Counter, marks: Marks, most: Int) -> Bool {
  counter.suits(marks) and every mark in 0..marks.count {
    every k in 0..lanes { counter.count(marks, mark, k) <= most }
  }
}

spec fn Projection.is_ready_for(self, band: Band, marks: Marks) -> Bool {
  @suits(marks, band.width, band.height, band.top)
    and marks.ignores_outside()
    and band.top <= band.height
}

// What `count` pixels on the line u add to the sum of a power.
spec fn share(count: Int, u: Int, power: Int) -> Int {
  opaque

  claim if count == 0 { result == 0 }

  count * raised(u, power)
}

spec fn lanes_sum(
  counter: Counter,
  start: Int,
  marks: Marks,
  mark: Int,
  power: Int,
  n: Int,
) -> Int {
  range_list(0, n).sum(k => share(counter.count(marks, mark, k), start + k, power))
}

spec fn counter_sum(counter: Counter, start: Int, marks: Marks, mark: Int, power: Int) -> Int {
  opaque

  lanes_sum(counter, start, marks, mark, power, lanes)
}

spec fn counters_sum(
  counters: [Counter],
  n: Int,
  first: Int,
  marks: Marks,
  mark: Int,
  power: Int,
) -> Int {
  require n <= counters.size
  decreases n

  if n <= 0 { return 0 }
  counters_sum(counters, n - 1, first, marks, mark, power)
    + counter_sum(counters[n - 1], first + (n - 1) * lanes, marks, mark, power)
}

// Counting a band

// How many of a band's pixels on the line u have a mark.
spec fn on_line(band: Band, slant: Int, marks: Marks, mark: Int, u: Int) -> Int {
  opaque

  range_list(0, band_height).sum(row => crossing(band, slant, marks, mark, u, row))
}

spec fn crossing(band: Band, slant: Int, marks: Marks, mark: Int, u: Int, row: Int) -> Int {
  marks.of(band.level(row, u - slant * (band.top + row)), mark)
}

// Whether a counter has gained the band's pixels on the lines from `start` up.
spec fn has_lines(
  now: Counter,
  was: Counter,
  band: Band,
  marks: Marks,
  slant: Int,
  start: Int,
) -> Bool {
  opaque

  now.suits(marks) and every mark in 0..marks.count {
    every k in 0..lanes {
      now.count(marks, mark, k)
        == was.count(marks, mark, k) + on_line(band, slant, marks, mark, start + k)
    }
  }
}

proof fn lines_miss(
  counter: Counter,
  band: Band,
  marks: Marks,
  slant: Slant,
  start: Int,
  extent: Run,
) {
  left = start - slant * band.top
  drift = slant * (band_height - 1)

  require counter.suits(marks), marks.ignores_outside(), band.is_within(extent)
  require extent.size() == 0
    or left + lanes <= extent.from + min(drift, 0)
    or left >= extent.to + max(drift, 0)

  claim has_lines(counter, counter, band, marks, slant, start)
}

proof fn lanes_follow_lines(
  now: Counter,
  was: Counter,
  band: Band,
  marks: Marks,
  slant: Slant,
  start: Int,
  pixels: [u8],
) {
  left = start - slant * band.top

  require -lanes - band_height <= left <= band.width + band_height
  require pixels == band.pixels[margin + left..]
  require now.has_gained(was, marks, pixels, Int(band.stride) - slant)

  claim has_lines(now, was, band, marks, slant, start)

  stride = Int(band.stride) - slant
  prove every mark in 0..marks.count {
    every k in 0..lanes {
      marks.in_lane(pixels, stride, mark, k) == on_line(band, slant, marks, mark, start + k)
    }
  } by {
    prove every row in 0..band_height {
      level_at(pixels, stride, row, k) == band.level(row, start + k - slant * (band.top + row))
    } by {
      pixel_has_level(band, row, start + k - slant * (band.top + row))
    }
  }
}

// The plain sum of a power of u over a band's pixels that have a mark.
spec fn band_sum(band: Band, slant: Int, marks: Marks, mark: Int, power: Int) -> Int {
  opaque

  range_list(0, band_height).sum(row => row_sum(band, slant, marks, mark, power, row, band.width))
}

// The same for a row's first `n` pixels.
spec fn row_sum(
  band: Band,
  slant: Int,
  marks: Marks,
  mark: Int,
  power: Int,
  row: Int,
  n: Int,
) -> Int {
  decreases n

  if n <= 0 { return 0 }
  row_sum(band, slant, marks, mark, power, row, n - 1)
    + share(marks.of(band.level(row, n - 1), mark), n - 1 + slant * (band.top + row), power)
}

// The same for the pixels that come before the line u.
spec fn sum_before(band: Band, slant: Int, marks: Marks, mark: Int, power: Int, u: Int) -> Int {
  opaque

  range_list(0, band_height).sum(
    row => row_sum(
      band,
      slant,
      marks,
      mark,
      power,
      row,
      min(u - slant * (band.top + row), band.width),
    )
  )
}

proof fn one_more_line(band: Band, slant: Int, marks: Marks, mark: Int, power: Int, u: Int) {
  require marks.ignores_outside(), 0 <= mark < marks.count
  claim sum_before(band, slant, marks, mark, power, u + 1)
    == sum_before(band, slant, marks, mark, power, u)
      + share(on_line(band, slant, marks, mark, u), u, power)

  rows = range_list(0, band_height)
  prove every row in rows {
    x = u - slant * (band.top + row)
    row_sum(band, slant, marks, mark, power, row, min(x + 1, band.width))
      == row_sum(band, slant, marks, mark, power, row, min(x, band.width))
        + share(crossing(band, slant, marks, mark, u, row), u, power)
  }

  sum_scaled(
    rows,
    raised(u, power),
    row => crossing(band, slant, marks, mark, u, row),
    row => share(crossing(band, slant, marks, mark, u, row), u, power),
  )
}

proof fn lanes_add_up(
  now: Counter,
  was: Counter,
  band: Band,
  marks: Marks,
  slant: Int,
  start: Int,
  mark: Int,
  power: Int,
  n: Int,
) {
  require marks.ignores_outside(),
    0 <= mark < marks.count,
    0 <= n <= lanes,
    has_lines(now, was, band, marks, slant, start)
  decreases n
  claim lanes_sum(now, start, marks, mark, power, n) - lanes_sum(was, start, marks, mark, power, n)
    == sum_before(band, slant, marks, mark, power, start + n)
      - sum_before(band, slant, marks, mark, power, start)

  if n > 0 {
    (k, u) = (n - 1, start + n - 1)
    lanes_add_up(now, was, band, marks, slant, start, mark, power, k)
    one_more_line(band, slant, marks, mark, power, u)
    prove share(now.count(marks, mark, k), u, power)
      == share(was.count(marks, mark, k), u, power)
        + share(on_line(band, slant, marks, mark, u), u, power)
  }
}

spec fn has_band(now: Projection, was: Projection, band: Band, marks: Marks) -> Bool {
  now.slant == was.slant
    and now.first == was.first
    and now.counters.size == was.counters.size
    and every i, counter in now.counters {
      has_lines(counter, was.counters[i], band, marks, now.slant, now.first + i * lanes)
    }
}

proof fn counters_add_up(
  now: Projection,
  was: Projection,
  band: Band,
  marks: Marks,
  mark: Int,
  power: Int,
  n: Int,
) {
  require marks.ignores_outside(),
    0 <= mark < marks.count,
    0 <= n <= now.counters.size,
    has_band(now, was, band, marks)
  decreases n
  claim counters_sum(now.counters, n, now.first, marks, mark, power)
      - counters_sum(was.counters, n, now.first, marks, mark, power)
    == sum_before(band, now.slant, marks, mark, power, now.first + n * lanes)
      - sum_before(band, now.slant, marks, mark, power, now.first)

  if n > 0 {
    i = n - 1
    counters_add_up(now, was, band, marks, mark, power, i)
    lanes_add_up(
      now.counters[i],
      was.counters[i],
      band,
      marks,
      now.slant,
      now.first + i * lanes,
      mark,
      power,
      lanes,
    )
  }
}

proof fn a_pixel_in_each_row(band: Band, slant: Int, marks: Marks, mark: Int, u: Int, n: Int) {
  require marks.ignores_outside(), 0 <= mark < marks.count, band.top <= band.height, 0 <= n
  decreases n
  claim band.top + range_list(0, n).sum(row => crossing(band, slant, marks, mark, u, row))
    <= min(band.top + n, band.height)

  if n > 0 { a_pixel_in_each_row(band, slant, marks, mark, u, n - 1) }
}

spec fn Projection.has_gained(self, was: Projection, band: Band, marks: Marks) -> Bool {
  opaque

  @slant == was.slant
    and @suits(marks, band.width, band.height, band.bottom())
    and every mark in 0..marks.count {
      every power in 0..3 {
        @sum(marks, mark, power)
          == was.sum(marks, mark, power) + band_sum(band, @slant, marks, mark, power)
      }
    }
}

proof fn lines_add_up(now: Projection, was: Projection, band: Band, marks: Marks) {
  require was.is_ready_for(band, marks), has_band(now, was, band, marks)
  claim now.has_gained(was, band, marks)

  (slant, size) = (now.slant, now.counters.size)
  prove every i, counter in now.counters { has_at_most(counter, marks, band.bottom()) } by {
    unfold has_lines(counter, was.counters[i], band, marks, slant, now.first + i * lanes)
    prove every mark in 0..marks.count {
      every k in 0..lanes { counter.count(marks, mark, k) <= band.bottom() }
    } by {
      a_pixel_in_each_row(band, slant, marks, mark, now.first + i * lanes + k, band_height)
    }
  }

  // No pixel comes before the first line, and all of them come before the end of the last counter.
  prove every mark in 0..marks.count {
    every power in 0..3 {
      now.sum(marks, mark, power)
        == was.sum(marks, mark, power) + band_sum(band, slant, marks, mark, power)
    }
  } by {
    counters_add_up(now, was, band, marks, mark, power, size)
    lines_span(band, slant, marks, mark, power, now.first, now.first + size * lanes)
  }
}

proof fn lines_span(
  band: Band,
  slant: Slant,
  marks: Marks,
  mark: Int,
  power: Int,
  first: Int,
  end: Int,
) {
  drift = slant * (band.height + band_height)

  require band.top <= band.height, first == min(drift, 0), end >= band.width + max(drift, 0)

  claim sum_before(band, slant, marks, mark, power, first) == 0
  claim sum_before(band, slant, marks, mark, power, end)
    == band_sum(band, slant, marks, mark, power)
}

// From powers of u to moments

// Whether the sums of 1, x + slant * y and its square are what multiplying those out gives.
spec fn expands(band: Band, slant: Int, marks: Marks, mark: Int) -> Bool {
  band_sum(band, slant, marks, mark, 0) == band.moment(marks, mark, :one)
    and band_sum(band, slant, marks, mark, 1)
      == band.moment(marks, mark, :x) + slant * band.moment(marks, mark, :y)
    and band_sum(band, slant, marks, mark, 2)
      == band.moment(marks, mark, :xx)
        + 2 * slant * band.moment(marks, mark, :xy)
        + slant * slant * band.moment(marks, mark, :yy)
}

spec fn part_moment(band: Band, marks: Marks, mark: Int, term: Term, row: Int, n: Int) -> Int {
  range_list(0, n)
    .sum(x => if marks.of(band.level(row, x), mark) == 1 { term.at(x, band.top + row) } else { 0 })
}

proof fn row_expands(band: Band, slant: Slant, marks: Marks, mark: Int, row: Int, n: Int) {
  decreases n
  claim row_sum(band, slant, marks, mark, 0, row, n) == part_moment(band, marks, mark, :one, row, n)
  claim row_sum(band, slant, marks, mark, 1, row, n)
    == part_moment(band, marks, mark, :x, row, n)
      + slant * part_moment(band, marks, mark, :y, row, n)
  claim row_sum(band, slant, marks, mark, 2, row, n)
    == part_moment(band, marks, mark, :xx, row, n)
      + 2 * slant * part_moment(band, marks, mark, :xy, row, n)
      + slant * slant * part_moment(band, marks, mark, :yy, row, n)

  if n > 0 { row_expands(band, slant, marks, mark, row, n - 1) }
}

proof fn band_expands(band: Band, slant: Slant, marks: Marks, mark: Int) {
  claim expands(band, slant, marks, mark)

  prove every row in 0..band_height {
    row_sum(band, slant, marks, mark, 0, row, band.width) == band.row_moment(marks, mark, :one, row)
      and row_sum(band, slant, marks, mark, 1, row, band.width)
        == band.row_moment(marks, mark, :x, row) + slant * band.row_moment(marks, mark, :y, row)
      and row_sum(band, slant, marks, mark, 2, row, band.width)
        == band.row_moment(marks, mark, :xx, row)
          + 2 * slant * band.row_moment(marks, mark, :xy, row)
          + slant * slant * band.row_moment(marks, mark, :yy, row)
  } by {
    row_expands(band, slant, marks, mark, row, band.width)
  }

  cases slant
}

proof fn gain_in_moments(now: Projection, was: Projection, band: Band, marks: Marks, mark: Int) {
  slant = was.slant

  require now.has_gained(was, band, marks), 0 <= mark < marks.count

  claim now.sum(marks, mark, 0) == was.sum(marks, mark, 0) + band_sum(band, slant, marks, mark, 0)
  claim now.sum(marks, mark, 1) == was.sum(marks, mark, 1) + band_sum(band, slant, marks, mark, 1)
  claim now.sum(marks, mark, 2) == was.sum(marks, mark, 2) + band_sum(band, slant, marks, mark, 2)
  claim expands(band, slant, marks, mark)

  band_expands(band, slant, marks, mark)
}

spec fn Projections.have_gained(self, was: Projections, band: Band, marks: Marks) -> Bool {
  was.suit(marks, band.width, band.height, band.top)
    and @columns.has_gained(was.columns, band, marks)
    and @plus.has_gained(was.plus, band, marks)
    and @minus.has_gained(was.minus, band, marks)
}

proof fn one_mark_adds_up(
  now: Projections,
  was: Projections,
  band: Band,
  marks: Marks,
  mark: Int,
  term: Term,
) {
  require now.have_gained(was, band, marks), 0 <= mark < marks.count
  claim (now.plus.sum(marks, mark, 2) - now.minus.sum(marks, mark, 2)) % 4 == 0
  claim now.moment(marks, mark, term)
    == was.moment(marks, mark, term) + band.moment(marks, mark, term)

  prove was.columns.slant == 0, was.plus.slant == 1, was.minus.slant == -1
  prove (was.plus.sum(marks, mark, 2) - was.minus.sum(marks, mark, 2)) % 4 == 0

  gain_in_moments(now.columns, was.columns, band, marks, mark)
  gain_in_moments(now.plus, was.plus, band, marks, mark)
  gain_in_moments(now.minus, was.minus, band, marks, mark)
}

proof fn moments_add_up(now: Projections, was: Projections, band: Band, marks: Marks) {
  require now.have_gained(was, band, marks)
  claim now.suit(marks, band.width, band.height, band.bottom())
  claim every mark in 0..marks.count {
    every term: Term {
      now.moment(marks, mark, term)
        == was.moment(marks, mark, term) + band.moment(marks, mark, term)
    }
  } by {
    one_mark_adds_up(now, was, band, marks, mark, term)
  }

  prove every mark in 0..marks.count {
    (now.plus.sum(marks, mark, 2) - now.minus.sum(marks, mark, 2)) % 4 == 0
  } by {
    one_mark_adds_up(now, was, band, marks, mark, :one)
  }
}

// Reading the sums out

spec fn are_sums(sums: Sums, projection: Projection, n: Int, marks: Marks, mark: Int) -> Bool {
  n <= projection.counters.size
    and sums.count == counters_sum(projection.counters, n, projection.first, marks, mark, 0)
    and sums.u == counters_sum(projection.counters, n, projection.first, marks, mark, 1)
    and sums.uu == counters_sum(projection.counters, n, projection.first, marks, mark, 2)
}

// The ways to choose 0, 1 or 2 of k things.
spec fn ways(k: Int, chosen: Int) -> Int {
  if chosen == 0 { 1 } else if chosen == 1 { k } else { k * (k - 1) / 2 }
}

// The exact sum of the first `n` counts, when lane k weighs `ways(k, chosen)`.
spec fn weighed(counts: [u16; lanes], n: Int, chosen: Int) -> Int {
  require n <= lanes
  decreases n

  if n <= 0 {
    0
  } else {
    weighed(counts, n - 1, chosen) + counts[n - 1] * ways(n - 1, chosen)
  }
}

proof fn weighed_grows(counts: [u16; lanes], n: Int) {
  require 0 <= n <= lanes
  decreases n
  claim 0 <= weighed(counts, n, 0) <= 65_535 * n, 0 <= weighed(counts, n, 1) <= 65_535 * lanes * n
  claim 0 <= 6 * weighed(counts, n, 2) <= 65_535 * n * (n - 1) * (n - 2)

  if n > 0 { weighed_grows(counts, n - 1) }
}

proof fn weighed_fits(counts: [u16; lanes], n: Int) {
  require 0 <= n <= lanes
  claim 0 <= weighed(counts, n, 0) < 1 << 32,
    0 <= weighed(counts, n, 1) < 1 << 32,
    0 <= weighed(counts, n, 2) < 1 << 32

  weighed_grows(counts, n)
}

proof fn a_square(count: Int, start: Int, k: Int, pairs: Int) {
  require 2 * pairs + k == k * k
  claim share(count, start + k, 2)
    == start * (start * count + 2 * count * k) + count * k + 2 * count * pairs
}

proof fn from_lanes_to_lines(
  counts: [u16; lanes],
  counter: Counter,
  start: Int,
  marks: Marks,
  mark: Int,
  n: Int,
) {
  require 0 <= n <= lanes, every k in 0..lanes { counts[k] == counter.count(marks, mark, k) }
  decreases n

  count = weighed(counts, n, 0)
  ks = weighed(counts, n, 1)
  claim lanes_sum(counter, start, marks, mark, 0, n) == count
  claim lanes_sum(counter, start, marks, mark, 1, n) == start * count + ks
  claim lanes_sum(counter, start, marks, mark, 2, n)
    == start * (start * count + 2 * ks) + ks + 2 * weighed(counts, n, 2)

  if n > 0 {
    k = n - 1
    from_lanes_to_lines(counts, counter, start, marks, mark, k)
    prove 2 * ways(k, 2) + k == k * k by { cases k }
    a_square(counts[k], start, k, ways(k, 2))
  }
}

pub proof fn skipping_rows(all: Projections, marks: Marks, width: Int, height: Int, rows: Size) {
  require all.suit(marks, width, height, 0)
  claim all.suit(marks, width, height, rows)
}
