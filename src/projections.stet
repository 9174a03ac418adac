// Finds a slice's moments by counting alone, with no multiplication for each pixel.
//
// The pixels are counted along each column, and along each diagonal of both slants. That gives the
// sums of x, x + y and x - y and of their squares, and those determine all six moments.
import cpu/simd512
import ./band { Band, band_height }
import ./counter { Counter, Marks }
import ./levels { lanes }
import ./moments { Coordinate, Moments }

type Slant = Int where -1 <= it <= 1

// The counts along the lines x + slant * y = u, with a lane for each u from `first` up.
type Projection { slant: Slant, first: Int, counters: List<Counter> }

fn Projection.new(slant: Slant, width: Coordinate, height: Coordinate) -> Projection {
  drift = slant * (height + band_height)
  counters = List.filled((width + drift.abs()).ceil_div(lanes), Counter())
  Projection { slant, first: min(drift, 0), counters }
}

fn Projection.add(edit self, band: Band, marks: Marks) {
  extent = band.extent() else return

  // The first line crosses the band's top row at `left`, and its bottom row at `left - drift`.
  (left, drift) = (@first - @slant * band.top, @slant * (band_height - 1))
  (from, to) = (extent.from - left + min(drift, 0), extent.to - left + max(drift, 0))
  for i in from / lanes..to.ceil_div(lanes) {
    start = band.offset(0, left + i * lanes)
    @counters[i].add(marks, band.pixels[start..], u32(Int(band.stride) - @slant))
  }
}

// The number of some pixels, and the sums of their u and u².
type Sums { count: Int = 0, u: Int = 0, uu: i128 = 0 }

simd fn Projection.sums(self, marks: Marks) -> List<Sums> {
  simd512.enable()
  var by_mark = List.filled(marks.count, Sums {})
  var lane = [u32(0); lanes], lane_pairs = [u32(0); lanes]
  for k in 0..lanes { (lane[k], lane_pairs[k]) = (u32(k), u32(k * (k - 1) / 2)) }
  for i, counter in @counters {
    if counter.is_empty() { continue }
    start = @first + i * lanes
    for mark, edit sums in by_mark {
      // No line has 2^16 pixels, so these counts are whole, and none of their sums wraps.
      counts = counter.by_lane(marks, mark)
      var count = u32(0), ks = u32(0), pairs = u32(0)
      for k in 0..lanes {
        count = count +% u32(counts[k])
        ks = ks +% u32(counts[k]) *% lane[k]
        pairs = pairs +% u32(counts[k]) *% lane_pairs[k]
      }

      // u is start + k, and k² is k and twice its pairs.
      sums.count += count
      sums.u += start * count + ks
      sums.uu += start * (start * count + 2 * Int(ks)) + ks + 2 * Int(pairs)
    }
  }

  by_mark
}

pub type Projections { columns: Projection, plus: Projection, minus: Projection }

pub fn Projections.new(width: Coordinate, height: Coordinate) -> Projections {
  Projections {
    columns: Projection(0, width, height),
    plus: Projection(1, width, height),
    minus: Projection(-1, width, height),
  }
}

pub fn Projections.add(edit self, band: Band, marks: Marks) {
  @columns.add(band, marks)
  @plus.add(band, marks)
  @minus.add(band, marks)
}

// The moments of the pixels that have each mark.
pub fn Projections.moments(self, marks: Marks) -> List<Moments> {
  (columns, plus, minus) = (@columns.sums(marks), @plus.sums(marks), @minus.sums(marks))
  List.filled_by(marks.count, i => Moments {
    count: columns[i].count,
    x: columns[i].u,
    y: plus[i].u - columns[i].u,
    xx: Int(columns[i].uu),
    xy: Int((plus[i].uu - minus[i].uu) / 4),
    yy: Int((plus[i].uu + minus[i].uu) / 2 - columns[i].uu),
  })
}
