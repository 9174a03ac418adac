// The vector kernel. It tallies a row's bone at 16 cutoffs at once, with one cutoff in each lane.
//
// Since the lanes are cutoffs and not neighboring pixels, a run of pixels can start and end
// anywhere, with no tail to mask and no sum across lanes.
import ./moments { Coordinate, max_side }

pub const lanes = 16

// The largest of a block's 16-bit sums reaches 64 * 63 * 62 / 6, which is 41,664.
const block_size = 64

// For each cutoff, the number of bone pixels so far in one row, and the sums of their x and x².
pub data RowSums {
  count: [u32; lanes] = [0; lanes],
  x: [u32; lanes] = [0; lanes],
  xx: [u64; lanes] = [0; lanes],
}

// Returns the sums over the pixels in `from..to` that are at least as bright as each cutoff.
//
// None of the wrapping operators wraps, even in a row of `max_side` bone pixels. They keep overflow
// guards out of the vector code.
pub simd fn sum_run(
  row: [u16],
  from: Coordinate,
  to: Coordinate,
  cutoffs: [u16; lanes],
) -> RowSums {
  require from <= to <= row.size
  tested claim every lane in 0..lanes {
    result.count[lane] == power_sum(row, from, to, cutoffs[lane], 0)
      and result.x[lane] == power_sum(row, from, to, cutoffs[lane], 1)
      and result.xx[lane] == power_sum(row, from, to, cutoffs[lane], 2)
  }

  var count = [u32(0); lanes], x = [u32(0); lanes], xx = [u64(0); lanes]
  for start in from..to by block_size {
    // Running sums of running sums give the moments with no multiplying. Going from right to left,
    // a bone pixel at offset k adds 1 to `once`, k to `twice` and k(k - 1)/2 to `thrice`.
    var once = [u16(0); lanes], twice = [u16(0); lanes], thrice = [u16(0); lanes]
    for brightness in reverse row[start..min(start + block_size, to)] {
      for lane in 0..lanes {
        thrice[lane] = thrice[lane] +% twice[lane]
        twice[lane] = twice[lane] +% once[lane]
        once[lane] = once[lane] +% if brightness >= cutoffs[lane] { u16(1) } else { 0 }
      }
    }

    // x is start + k, so x² is start * (x + k) + k².
    for lane in 0..lanes {
      offsets = u32(twice[lane])
      squared_offsets = 2 *% u32(thrice[lane]) +% offsets
      xs = u32(start) *% u32(once[lane]) +% offsets
      count[lane] = count[lane] +% u32(once[lane])
      x[lane] = x[lane] +% xs
      xx[lane] = xx[lane] +% u64(u32(start)) *% u64(xs +% offsets) +% u64(squared_offsets)
    }
  }

  RowSums { count, x, xx }
}

// The sum of x to the given power, over the bone pixels in `from..to`.
spec fn power_sum(row: [u16], from: Int, to: Int, cutoff: u16, power: Int) -> Int {
  range_list(from, to).sum(x => if row[x] >= cutoff { x.pow(power) } else { 0 })
}
