import random
import ./picture { Encoding }

fn stored_as(samples: [u16], encoding: Encoding) -> List<u8> {
  var stored = List<u8>()
  for sample in samples {
    match encoding {
      :one_byte => stored.push(u8(sample))
      :big_endian => stored.put_be16(sample)
      :little_endian => stored.put_le16(sample)
    }
  }

  stored
}

test "an intact pixel is bone just if it reaches the cutoff" (seed: Int, encoding: Encoding) {
  var rng = random.new(seed)
  white = if encoding is :one_byte { 255 } else { 65_535 }
  (low, step) = (rng.below(white) * rng.below(2), 1 + rng.below(1 << rng.below(13)))
  jitter = [1, 1, step, white][rng.below(4)]
  cutoffs = List.filled_by(1 + rng.below(max_cutoffs), i => {
    u16(min(low + i * step + rng.below(jitter), white))
  })

  // A level can only be wrong if it's wrong on one side of a cutoff, or at black or white.
  var samples = cutoffs + cutoffs.map(cutoff => cutoff.saturating_sub(1)) + [0, u16(white)]
  while samples.size < 2 * lanes { samples.push(u16(rng.below(white))) }
  damage = List.filled_by(2 * lanes, x => if x < 100 { u8(0) } else { u8(rng.below(3)) })

  grader = Grader(cutoffs)
  var levels = List.filled(2 * lanes, outside)
  grader.grade(stored_as(samples, encoding), encoding, damage, edit levels)
  for x, level in levels {
    expect (level == damaged) == (damage[x] != 0) and level != outside
    expect cutoffs.all(cutoff => {
      grader.is_bone(level, cutoff) == (damage[x] == 0 and samples[x] >= cutoff)
    })
  }
}

test "a range of cutoffs takes one step" {
  step = each(1, 15, 600, 1500)
  expect Grader(List.filled_by(each(1, 9, 21), i => u16(26_000 + i * step))).steps == 1
}

test "any cutoffs have a grader" (cutoffs: List<u16>) {
  grader = Grader(cutoffs.first_items(max_cutoffs))
  expect grader.steps <= max_cutoffs
}
