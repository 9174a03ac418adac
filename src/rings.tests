import random
import ./levels { Grader, max_cutoffs }
import ./plain
import ./samples { Grid, drawn, mask_of, picture_of, speckled }

// Finds the pixels' rings a few at a time, by giving those pixels levels that no others have.
fn ring_numbers(mask: Grid, count: RingCount) -> Grid {
  outline = mask_of(mask).region().filled()
  var numbers = mask.map(row => List.filled(row.size, 0))
  rings = Rings.of(outline, count) else return numbers
  (width, grader) = (mask[0].size, Grader(List.filled_by(max_cutoffs, i => u16(i + 1))))
  for first in 0..width * mask.size by max_cutoffs {
    scan = picture_of(List.filled_by(mask.size, y => List.filled_by(width, x => {
      level = y * width + x - first + 1
      if 1 <= level <= max_cutoffs { level } else { 0 }
    })))

    var band = Band(scan, none), gathered = Gathered()
    band.load(0, scan, outline, none, grader)
    spec whole = band
    gathered.start(band, rings)
    for ring in 0..count {
      size = gathered.take_ring(rings, ring, edit band, proof_only(whole))
      for level in gathered.pixels[..size] {
        if not (1 <= level <= max_cutoffs) { continue }
        (y, x) = ((first + level - 1) / width, (first + level - 1) % width)
        expect numbers[y][x] == 0  // No pixel is in two rings.
        numbers[y][x] = ring + 1
      }
    }
  }

  numbers
}

test "a ramp divides exactly, even just short of its largest result" {
  for divisor in 2..=2000 {
    for quotient in [1, 65_535] {
      ramp = Ramp(1, quotient * divisor - 1, divisor, turn: 0, nudge: 0)
      expect ramp.at(0) == quotient - 1 and ramp.at(1) == quotient
    }
  }
}

test "rings follow the shape of the outline" {
  expect ring_numbers(List.filled(6, List.filled(12, 1)), 3) == [
    [3, 3, 3, 3, 3, 3, 3, 3, 3, 3, 3, 3],
    [3, 3, 2, 2, 2, 2, 2, 2, 2, 2, 3, 3],
    [3, 3, 2, 2, 1, 1, 1, 1, 2, 2, 3, 3],
    [3, 3, 2, 2, 1, 1, 1, 1, 2, 2, 3, 3],
    [3, 3, 2, 2, 2, 2, 2, 2, 2, 2, 3, 3],
    [3, 3, 3, 3, 3, 3, 3, 3, 3, 3, 3, 3],
  ]
}

expect ring_numbers(drawn("##### #...# #.... #...# #####"), 2) fails NoCore {}

test "rings match the plain version, whatever the shape" (seed: Int, width: u8, height: u8) {
  var rng = random.new(seed)
  mask = speckled(edit rng, width % 20 + 1, height % 20 + 1, each(0.05, 0.5, 0.8))
  count = [1, 2, 3, 7, 10, 50][rng.below(6)]
  if plain.ring_numbers(plain.enclosed(mask), count) is some(expected) {
    expect ring_numbers(mask, count) == expected
  } else {
    expect ring_numbers(mask, count) fails NoCore {}
  }
}
