import random
import ./band { Band, band_height }
import ./counter { Marks }
import ./levels { Grader, outside }
import ./moments { Moments }
import ./samples { add_row, mask_of, picture_of, speckled }

test "the moments of any shape, over several bands and vectors" (seed: Int) {
  var rng = random.new(seed)
  (width, height) = (1 + rng.below(140), 1 + rng.below(70))
  mask = speckled(edit rng, width, height, [0.001, 0.02, 0.5, 1.0][rng.below(4)])
  var expected = Moments {}
  for y, row in mask {
    for x, value in row {
      if value != 0 { add_row(edit expected, y, 1, x, x * x) }
    }
  }

  (scan, marks) = (picture_of(mask), Marks(1, (level, _) => level != outside))
  shape = mask_of(mask).region()
  var band = Band(scan, none), projections = Projections(width, height)
  for top in 0..height by band_height {
    band.load(top, scan, shape, none, Grader([1]))
    projections.add(band, marks)
  }

  expect projections.moments(marks) == [expected]
}
