// Finds a slice's moments by counting alone, with no multiplication for each pixel.
//
// The pixels are counted along each column, and along each diagonal of both slants. That gives the
// sums of x, x + y and x - y and of their squares, and those determine all six moments.
part proofs/projections

import cpu/simd512
import ./band { Band, band_height, margin, pixel_has_level }
import ./counter { Counter, Marks, level_at }
import ./levels { lanes }
import ./moments { Coordinate, Moments, Term }
import ./region { Run }

type Slant = Int where -1 <= it <= 1

// The counts along the lines x + slant * y = u, with a lane for each u from `first` up.
type Projection { slant: Slant, first: Int, counters: List<Counter> }

// Whether it has a line through every pixel of a picture, and none has counted more than `rows`.
spec fn Projection.suits(self, marks: Marks, width: Int, height: Int, rows: Int) -> Bool {
  drift = @slant * (height + band_height)
  @first == min(drift, 0)
    and @first + lanes * @counters.size >= width + max(drift, 0)
    and every counter in @counters { has_at_most(counter, marks, rows) }
}

// The sum of a power of u, over the pixels that have been counted for a mark.
spec fn Projection.sum(self, marks: Marks, mark: Int, power: Int) -> Int {
  opaque

  counters_sum(@counters, @counters.size, @first, marks, mark, power)
}

fn Projection.new(slant: Slant, width: Coordinate, height: Coordinate) -> Projection {
  claim result.slant == slant
  claim every marks: Marks {
    result.suits(marks, width, height, 0) and every mark in 0..marks.count {
      every power in 0..3 { result.sum(marks, mark, power) == 0 }
    }
  }

  drift = slant * (height + band_height)
  counters = List.filled((width + drift.abs()).ceil_div(lanes), Counter())
  prove every marks: Marks {
    every mark in 0..marks.count {
      every power in 0..3 {
        counters_sum(counters, counters.size, min(drift, 0), marks, mark, power) == 0
      }
    }
  }

  Projection { slant, first: min(drift, 0), counters }
}

fn Projection.add(edit self, band: Band, marks: Marks) {
  spec is_ready = (old self).is_ready_for(band, marks)
  claim if is_ready { @has_gained(old self, band, marks) }

  @count_lines(band, marks)
  proof if is_ready { lines_add_up(self, old self, band, marks) }
}

inline fn Projection.count_lines(edit self, band: Band, marks: Marks) {
  spec is_ready = (old self).is_ready_for(band, marks)
  claim @slant == old @slant, @first == old @first, @counters.size == old @counters.size
  claim if is_ready {
    every i, counter in @counters {
      has_lines(counter, (old @counters)[i], band, marks, @slant, @first + i * lanes)
    }
  }

  extent = band.extent() else return

  // The first line crosses the band's top row at `left`, and its bottom row at `left - drift`.
  (left, drift) = (@first - @slant * band.top, @slant * (band_height - 1))
  (from, to) = (extent.from - left + min(drift, 0), extent.to - left + max(drift, 0))
  (first, end) = (from / lanes, to.ceil_div(lanes))
  for i in first..end {
    invariant every j, counter in @counters {
      if is_ready and first <= j < i {
        has_lines(counter, (old @counters)[j], band, marks, @slant, @first + j * lanes)
      }
    }

    pixels = band.pixels[band.offset(0, left + i * lanes)..]
    @counters[i].add(marks, pixels, u32(Int(band.stride) - @slant))
    proof if is_ready {
      lanes_follow_lines(
        @counters[i],
        (old @counters)[i],
        band,
        marks,
        @slant,
        @first + i * lanes,
        pixels,
      )
    }
  }

  prove every i, counter in @counters {
    if is_ready and not (first <= i < end) {
      has_lines(counter, counter, band, marks, @slant, @first + i * lanes)
    }
  } by {
    lines_miss(counter, band, marks, @slant, @first + i * lanes, extent)
  }
}

// The number of some pixels, and the sums of their u and u².
type Sums { count: Int = 0, u: Int = 0, uu: i128 = 0 }

spec fn Sums.of_power(self, power: Int) -> Int {
  if power == 0 { @count } else if power == 1 { @u } else { @uu }
}

simd fn Projection.sums(self, marks: Marks) -> List<Sums> {
  spec fits = every counter in @counters { has_at_most(counter, marks, moments.max_side) }
  claim result.size == marks.count
  claim if fits {
    every mark, sums in result {
      every power in 0..3 { sums.of_power(power) == @sum(marks, mark, power) }
    }
  }

  simd512.enable()
  weights = Weights()
  var by_mark = List.filled(marks.count, Sums {})
  for i, counter in @counters {
    invariant if fits {
      every m, sums in by_mark { are_sums(sums, self, i, marks, m) }
    }

    start = @first + i * lanes
    if counter.is_empty() { continue }

    for mark in 0..marks.count {
      invariant if fits {
        every m, sums in by_mark { are_sums(sums, self, i + Int(m < mark), marks, m) }
      }

      by_mark[mark].add(counter, start, marks, mark, weights)
    }
  }

  by_mark
}

// Adds a counter's lines, of which the first has u = `start`.
inline fn Sums.add(
  edit self,
  counter: Counter,
  start: Int,
  marks: Marks,
  mark: Size,
  weights: Weights,
) {
  spec fits = has_at_most(counter, marks, moments.max_side) and mark < marks.count
  claim if fits {
    @count == old @count + counter_sum(counter, start, marks, mark, 0)
      and @u == old @u + counter_sum(counter, start, marks, mark, 1)
      and @uu == old @uu + counter_sum(counter, start, marks, mark, 2)
  }

  counts = counter.by_lane(marks, mark)
  (count, ks, pairs) = lane_sums(counts, weights)

  // u is start + k, and k² is k and twice its pairs.
  @count += count
  @u += start * count + ks
  @uu += start * (start * count + 2 * Int(ks)) + ks + 2 * Int(pairs)
  proof if fits {
    from_lanes_to_lines(counts, counter, start, marks, mark, lanes)
  }
}

// These are made once for all the counters, or else each sum would build them again.
type Weights { lane: [u32; lanes], pairs: [u32; lanes] }
  claim every k in 0..lanes { @lane[k] == k and @pairs[k] == k * (k - 1) / 2 }

inline fn Weights.new() -> Weights {
  var lane = [u32(0); lanes], pairs = [u32(0); lanes]
  for k in 0..lanes { (lane[k], pairs[k]) = (u32(k), u32(k * (k - 1) / 2)) }
  Weights { lane, pairs }
}

// The counts' sum, and their sums when lane k weighs k and k(k - 1)/2. None of them wraps.
inline fn lane_sums(counts: [u16; lanes], weights: Weights) -> (u32, u32, u32) {
  claim result.0 == weighed(counts, lanes, 0)
  claim result.1 == weighed(counts, lanes, 1)
  claim result.2 == weighed(counts, lanes, 2)

  var count = u32(0), ks = u32(0), pairs = u32(0)
  for k in 0..lanes {
    // Each is the exact sum so far, and the next one fits in 32 bits too.
    invariant count == weighed(counts, k, 0),
      ks == weighed(counts, k, 1),
      pairs == weighed(counts, k, 2)

    proof weighed_fits(counts, k + 1)
    count = count +% u32(counts[k])
    ks = ks +% u32(counts[k]) *% weights.lane[k]
    pairs = pairs +% u32(counts[k]) *% weights.pairs[k]
  }

  (count, ks, pairs)
}

pub type Projections { columns: Projection, plus: Projection, minus: Projection }

// Whether they're for these marks and this size of picture, and have counted at most `rows` of it.
pub spec fn Projections.suit(self, marks: Marks, width: Int, height: Int, rows: Int) -> Bool {
  opaque

  @columns.slant == 0
    and @plus.slant == 1
    and @minus.slant == -1
    and @columns.suits(marks, width, height, rows)
    and @plus.suits(marks, width, height, rows)
    and @minus.suits(marks, width, height, rows)
    and every mark in 0..marks.count {
      (@plus.sum(marks, mark, 2) - @minus.sum(marks, mark, 2)) % 4 == 0
    }
}

// The sum of a term over the pixels that have been counted for a mark. The next three claims show
// that, whatever this says: it starts at 0, gains each band's plain sum, and is what's returned.
pub spec fn Projections.moment(self, marks: Marks, mark: Int, term: Term) -> Int {
  opaque

  (xx, plus, minus) =
    (@columns.sum(marks, mark, 2), @plus.sum(marks, mark, 2), @minus.sum(marks, mark, 2))
  match term {
    :one => @columns.sum(marks, mark, 0)
    :x => @columns.sum(marks, mark, 1)
    :y => @plus.sum(marks, mark, 1) - @columns.sum(marks, mark, 1)
    :xx => xx
    :xy => (plus - minus) / 4
    :yy => (plus + minus) / 2 - xx
  }
}

pub fn Projections.new(width: Coordinate, height: Coordinate) -> Projections {
  claim every marks: Marks {
    result.suit(marks, width, height, 0) and every mark in 0..marks.count {
      every term: Term { result.moment(marks, mark, term) == 0 }
    }
  }

  Projections {
    columns: Projection(0, width, height),
    plus: Projection(1, width, height),
    minus: Projection(-1, width, height),
  }
}

pub fn Projections.add(edit self, band: Band, marks: Marks) {
  spec is_ready = (old self).suit(marks, band.width, band.height, band.top)
    and marks.ignores_outside()
    and band.top <= band.height
  claim if is_ready {
    @suit(marks, band.width, band.height, band.bottom()) and every mark in 0..marks.count {
      every term: Term {
        @moment(marks, mark, term)
          == (old self).moment(marks, mark, term) + band.moment(marks, mark, term)
      }
    }
  }

  @columns.add(band, marks)
  @plus.add(band, marks)
  @minus.add(band, marks)
  proof if is_ready { moments_add_up(self, old self, band, marks) }
}

// The moments of the pixels that have each mark.
pub fn Projections.moments(self, marks: Marks) -> List<Moments> {
  claim result.size == marks.count
  claim if @fit(marks) {
    every mark, sums in result {
      every term: Term { sums.sum_of(term) == @moment(marks, mark, term) }
    }
  }

  (columns, plus, minus) = (@columns.sums(marks), @plus.sums(marks), @minus.sums(marks))
  List.filled_by(marks.count, i => Moments {
    count: columns[i].count,
    x: columns[i].u,
    y: plus[i].u - columns[i].u,
    xx: Int(columns[i].uu),
    xy: Int((plus[i].uu - minus[i].uu) / 4),
    yy: Int((plus[i].uu + minus[i].uu) / 2 - columns[i].uu),
  })
}

// Whether every line's count fits in 16 bits.
pub spec fn Projections.fit(self, marks: Marks) -> Bool {
  opaque

  every counter in @columns.counters + @plus.counters + @minus.counters {
    has_at_most(counter, marks, moments.max_side)
  }
}

// No picture has 2^16 rows, and a line has one pixel in each.
pub proof fn lines_fit(all: Projections, marks: Marks, width: Int, height: Int, rows: Coordinate) {
  require all.suit(marks, width, height, rows)
  claim all.fit(marks)
}
