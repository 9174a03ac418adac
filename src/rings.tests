import random
import ./plain
import ./region { Region }
import ./samples { Grid, drawn, picture_of, speckled }

fn ring_numbers(mask: Grid, count: RingCount) -> Grid {
  outline = Region.marked_in(picture_of(mask)).filled()
  var numbers = mask.map(row => List.filled(row.size, 0))
  rings = Rings.of(outline, count) else return numbers
  for y in 0..mask.size {
    rings.each_in_row(y, (ring, runs) => {
      for run in runs {
        for x in run.from..run.to {
          expect numbers[y][x] == 0  // No pixel is in two rings.
          numbers[y][x] = ring + 1
        }
      }
    })
  }

  numbers
}

test "rings follow the shape of the outline" {
  expect ring_numbers(List.filled(6, List.filled(12, 1)), 3) == [
    [3, 3, 3, 3, 3, 3, 3, 3, 3, 3, 3, 3],
    [3, 3, 2, 2, 2, 2, 2, 2, 2, 2, 3, 3],
    [3, 3, 2, 2, 1, 1, 1, 1, 2, 2, 3, 3],
    [3, 3, 2, 2, 1, 1, 1, 1, 2, 2, 3, 3],
    [3, 3, 2, 2, 2, 2, 2, 2, 2, 2, 3, 3],
    [3, 3, 3, 3, 3, 3, 3, 3, 3, 3, 3, 3],
  ]
}

expect ring_numbers(drawn("##### #...# #.... #...# #####"), 2) fails NoCore {}

test "rings match the plain version, whatever the shape" (seed: Int, width: u8, height: u8) {
  var rng = random.new(seed)
  mask = speckled(edit rng, width % 20 + 1, height % 20 + 1, each(0.05, 0.5, 0.8))
  count = [1, 2, 3, 7, 10, 50][rng.below(6)]
  if plain.ring_numbers(plain.enclosed(mask), count) is some(expected) {
    expect ring_numbers(mask, count) == expected
  } else {
    expect ring_numbers(mask, count) fails NoCore {}
  }
}
