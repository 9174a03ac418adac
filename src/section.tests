import random
import ./counts { Counts }
import ./moments { Moments }
import ./plain
import ./rings { NoCore, RingCount }
import ./samples { Grid, drawn, mask_of, picture_of, speckled }

fn measured(scan: Grid, outline: Grid, damage: Grid, cutoffs: [u16], rings: RingCount) -> Section {
  inside = mask_of(outline).region().filled()
  (picture, mask) = (picture_of(scan, 65_535), some(mask_of(damage)))
  plan = Plan { cutoffs, ring_count: rings }
  found = measure(picture, inside, mask, plan)
  expect measure(picture, inside, mask, Plan { ..plan, wants_moments: false }).rings()
    == found.rings()
  found
}

fn noise(edit rng: random.Rng, width: Size, height: Size, shades: Int) -> Grid {
  List.filled_by(height, _ => List.filled_by(width, _ => rng.below(shades)))
}

test "a small slice, counted by hand" {
  found =
    measured(drawn("9959 9199 9999"), drawn("###. ###. ###."), drawn("#... .... ...#"), [50, 51], 1)
  expect found.rings() == [Counts { intact: 8, damaged: 1, bone: [7, 6] }]
  expect found.moments[0] == Moments { count: 7, x: 8, y: 8, xx: 14, xy: 8, yy: 14 }
}

test "counts and moments match the plain version" (seed: Int) {
  var rng = random.new(seed)
  (widest, tallest) = [(12, 9), (160, 9), (12, 80)][rng.below(3)]
  (width, height) = (1 + rng.below(widest), 1 + rng.below(tallest))
  shades = [4, 256, 65_536][rng.below(3)]
  scan = noise(edit rng, width, height, shades)
  outline = speckled(edit rng, width, height, [0.0, 0.6, 0.9, 1.0][rng.below(4)])
  damage = speckled(edit rng, width, height, [0.0, 0.02, 0.5, 1.0][rng.below(4)])
  cutoffs = List.filled_by([1, 5, 16, 17, 29, 33][rng.below(6)], _ => u16(rng.below(shades)))
  ring_count = [1, 2, 5, 10][rng.below(4)]

  if plain.measure(scan, outline, damage, cutoffs, ring_count) is some((rings, sums)) {
    found = measured(scan, outline, damage, cutoffs, ring_count)
    expect found.rings() == rings and found.moments == sums
  } else {
    expect measured(scan, outline, damage, cutoffs, ring_count) fails NoCore {}
  }
}

test "what the scan shows under damage or outside the outline changes nothing" (seed: Int) {
  var rng = random.new(seed)
  outline = drawn("..####... .######.. ########. .######.. ..###....")
  damage = speckled(edit rng, 9, 5, 0.3)
  scan = noise(edit rng, 9, 5, 256)
  paint = each(0, 65_535)
  painted = List.filled_by(5, y => List.filled_by(9, x => {
    if damage[y][x] != 0 or outline[y][x] == 0 { paint } else { scan[y][x] }
  }))

  cutoffs: List<u16> = [0, 100, 200]
  found = measured(scan, outline, damage, cutoffs, 3)
  expect measured(painted, outline, damage, cutoffs, 3) == found

  // Damage isn't cavity either: if all that's intact is bone, the section is solid.
  total = found.total()
  expect total.bone[0] == total.intact and total.intact + total.damaged == 27

  // The rings add up to the whole.
  expect measured(scan, outline, damage, cutoffs, 1).rings() == [total]
  expect found.moments.map(sums => sums.count) == total.bone.map(count => Int(count))
}

test "an outline may leave whole bands empty" {
  outline = List.filled_by(145, y => List.filled(3, Int(y % 72 == 0)))
  (scan, damage) = (drawn("123 ".repeat(145)), drawn("..# ".repeat(145)))
  ring_count = each(1, 3)
  found = measured(scan, outline, damage, [15], ring_count)
  expect plain.measure(scan, outline, damage, [15], ring_count) == (found.rings(), found.moments)
}

test "the most rings, on a section with far fewer pixels" {
  var rng = random.new(1)
  (scan, damage) = (noise(edit rng, 7, 40, 256), speckled(edit rng, 7, 40, 0.1))
  outline = List.filled(40, List.filled(7, 1))
  found = measured(scan, outline, damage, [128], 1000)
  expect plain.measure(scan, outline, damage, [128], 1000) == (found.rings(), found.moments)
}
