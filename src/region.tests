import random
import ./plain
import ./samples { Grid, drawn, mask_of, picture_of, speckled }

fn region_of(mask: Grid) -> Region { mask_of(mask).region() }

fn Region.rows(self) -> List<List<Run>> { List.filled_by(@height(), y => copy @row(y)) }

// Also checks that the runs are in order, and that none is empty.
fn pixels(runs: [Run], width: Size) -> List<Bool> {
  for i, run in runs {
    expect run.size() > 0 and (i == 0 or runs[i - 1].to <= run.from)
  }

  List.filled_by(width, x => runs.any(run => run.from <= x < run.to))
}

test "a mask's runs hold just its marked pixels" (seed: Int) {
  var rng = random.new(seed)
  width = each(1, 31, 32, 33, 63, 64, 65, 100, 192)
  var mask = speckled(edit rng, width, 2, each(0.0, 0.5, 0.95, 1.0))

  // With a black row below them, even full rows have to be read.
  if each(false, true) { mask.push(List.filled(width, 0)) }
  for y, runs in region_of(mask).rows() { expect pixels(runs, width) == mask[y].map(v => v != 0) }
}

expect mask_of([[0, 256, 1]], 65_535).region().rows() == [[Run { from: 1, to: 3 }]]

test "a 16-bit mask is marked by either byte" (seed: Int) {
  var rng = random.new(seed)
  mask = speckled(edit rng, 1 + rng.below(100), 3, 0.5)
  deep = mask.map(row => row.map(value => value << (8 * rng.below(2))))
  expect mask_of(deep, 65_535).region() == region_of(mask)
}

test "filling matches the plain version" (seed: Int, width: u8, height: u8) {
  var rng = random.new(seed)
  mask = speckled(edit rng, width % 14 + 1, height % 14 + 1, each(0.3, 0.45, 0.7))
  expect region_of(mask).filled().rows().map(runs => pixels(runs, mask[0].size))
    == plain.enclosed(mask)
}

test "a thin diagonal line encloses its inside, unless it has a gap" {
  expect region_of(drawn("..#.. .#.#. #...# .#.#. ..#..")).filled()
    == region_of(drawn("..#.. .###. ##### .###. ..#.."))
  open = region_of(drawn("..#.. .#... #...# .#.#. ..#.."))
  expect open.filled() == open
}

test "pieces match the plain version" (seed: Int, width: u8, height: u8) {
  var rng = random.new(seed)
  mask = speckled(edit rng, width % 14 + 1, height % 14 + 1, each(0.0, 0.2, 0.4, 0.7))
  expect region_of(mask).pieces().map(first => (Int(first.x), Int(first.y))) == plain.pieces(mask)
}

test "a mask that takes several reads" {
  mask = List.filled_by(5, y => List.filled_by(60_000, x => Int(y <= x < 59_000 + y)))
  expect picture_of(mask).rows_per_read() < 5
  expect region_of(mask).rows()
    == List.filled_by(5, y => List.filled(1, Run { from: y, to: 59_000 + y }))
}
