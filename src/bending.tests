import math { pi }
import random
import ./moments { Moments }
import ./region { Region, Run }
import ./samples { Grid, add_row, drawn, mask_of, speckled }

// Takes the marked pixels as bone, and what they enclose as the outline.
fn bend(bone: Grid) -> Bending? {
  var sums = Moments {}
  for y, row in bone {
    for x, sample in row {
      if sample != 0 { add_row(edit sums, y, 1, x, x * x) }
    }
  }

  Bending.of(sums, Surface.of(mask_of(bone).region().filled()))
}

fn bent(bone: Grid) -> Bending { bend(bone) else panic("no bone") }

fn is_close(a: F64?, b: F64, tolerance: F64 = 1e-9) -> Bool {
  a is some(v) and (v - b).abs() <= tolerance
}

// The resistance to a load along a direction, from each pixel's middle and corners.
fn plain_resistance(bone: Grid, center_x: F64, center_y: F64, degrees: F64) -> Resistance {
  (right, up) = (degrees.to_radians().cos(), degrees.to_radians().sin())
  var stiffness = 0.0, farthest = 0.0
  for y, row in bone {
    for x, sample in row {
      if sample == 0 { continue }
      offset = (F64(x) + 0.5 - center_x) * right - (F64(y) + 0.5 - center_y) * up
      stiffness += offset * offset + 1.0 / 12.0
      farthest = max(farthest, offset.abs() + (right.abs() + up.abs()) / 2.0)
    }
  }

  Resistance { stiffness, strength: stiffness / farthest }
}

test "a rectangle has the textbook's bh³/12 and bh²/6" {
  expect bent(drawn("....... .###### .######")) == Bending {
    center_x: 4.0,
    center_y: 2.0,
    direction: 0.0,
    stiffest: Resistance { stiffness: 36.0, strength: 12.0 },
    across: Resistance { stiffness: 4.0, strength: 4.0 },
  }
}

expect is_close(bent(drawn("# # #")).direction, 90.0)
expect is_close(bent(drawn("..# .#. #..")).direction, 45.0)
expect is_close(bent(drawn("#.. .#. ..#")).direction, 135.0)
expect bent(drawn("### #.# ###")).direction is none
expect bend(drawn(".. ..")) is none

test "a tilted hollow ellipse is within 2% of its formulas" {
  tilt = F64(each(30, 110)).to_radians()
  tube = List.filled_by(130, y => List.filled_by(130, x => {
    (right, up) = (F64(x) - 64.5, 64.5 - F64(y))
    along = (right * tilt.cos() + up * tilt.sin()) / 60.0
    beside = (up * tilt.cos() - right * tilt.sin()) / 40.0
    Int(0.5 <= along.hypot(beside) <= 1.0)
  }))

  found = bent(tube)
  most = pi / 4.0 * 60.0.powi(3) * 40.0 * 15.0 / 16.0
  least = pi / 4.0 * 40.0.powi(3) * 60.0 * 15.0 / 16.0
  expect is_close(found.direction, tilt.to_degrees(), 0.3)
  expect is_close(found.stiffest.stiffness / most, 1.0, 0.02)
  expect is_close(found.across.stiffness / least, 1.0, 0.02)
  expect is_close(found.stiffest.strength / (most / 60.0), 1.0, 0.02)
  expect is_close(found.across.strength / (least / 40.0), 1.0, 0.02)
}

test "no direction is stiffer than the stiffest" (seed: Int) {
  var rng = random.new(seed)
  bone = speckled(edit rng, 1 + rng.below(9), 1 + rng.below(9), 0.5)
  found = bend(bone) else return
  for degrees in 0..180 by 10 {
    other = plain_resistance(bone, found.center_x, found.center_y, F64(degrees))
    expect found.across.stiffness - 1e-9 <= other.stiffness <= found.stiffest.stiffness + 1e-9
  }

  for (turn, reported) in [(0.0, found.stiffest), (90.0, found.across)] {
    plain =
      plain_resistance(bone, found.center_x, found.center_y, (found.direction else 0.0) + turn)
    expect is_close(reported.stiffness, plain.stiffness)
      and is_close(reported.strength, plain.strength)
  }
}

test "a small square in the far corner keeps its shape" {
  var sums = Moments {}, rows = List.filled(65_535, List<Run>())
  for y in 65_532..65_535 {
    rows[y].push(Run { from: 65_532, to: 65_535 })
    for x in 65_532..65_535 { add_row(edit sums, y, 1, x, x * x) }
  }

  found = Bending.of(sums, Surface.of(Region.of_rows(65_535, rows))) else panic("no bone")
  expect found.direction is none and found.stiffest == Resistance { stiffness: 6.75, strength: 4.5 }
}
