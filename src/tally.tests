import random
import ./moments { max_side }

fn plain_sums(row: [u16], from: Int, to: Int, cutoffs: [u16; lanes]) -> RowSums {
  var sums = RowSums {}
  for lane, cutoff in cutoffs {
    for x in from..to {
      if row[x] < cutoff { continue }
      sums.count[lane] += 1
      sums.x[lane] += u32(x)
      sums.xx[lane] += u64(x * x)
    }
  }

  sums
}

test "any run matches the plain sums" (seed: Int, from: u8, size: u8, cutoffs: [u16; lanes]) {
  var rng = random.new(seed)
  to = Int(from) + size

  // Half of the pixels are exactly at a cutoff.
  row = List.filled_by(to + 3, _ => {
    if rng.chance(0.5) { cutoffs[rng.below(lanes)] } else { u16(rng.below(65_536)) }
  })

  expect sum_run(row, from, to, cutoffs) == plain_sums(row, from, to, cutoffs)
}

test "nothing wraps in the widest row of solid bone" {
  set_max_claim_steps(100_000_000)
  row = List.filled(max_side, u16(65_535))
  from = each(0, 1, max_side - 64)
  expect sum_run(row, from, max_side, [1; lanes]) == plain_sums(row, from, max_side, [1; lanes])
}
