import random
import ./counts { Counts }
import ./fake_disk { disk_with_rib, measured, refusal, replace_slices }
import ./samples { Grid, drawn, flips_and_turns, pgm_file, speckled, valid_mask }
import ./sketches { Sketch }

with Fs, Disk, FileInfo, FileControl = disk_with_rib()

// The rings of a rib whose only slice has these pictures, or none if it's refused.
fn rings_of(scan: Grid, outline: Grid, damage: Grid, ring_count: Int) -> List<Counts>? {
  replace_slices([Sketch { scan, outline, damage }])
  rib = measured([60, 140], ring_count) catch Refused(_) { return none }
  rib.rings()
}

// Calls are made from these counts alone. Ties are commonest in small pictures.
test "flipping or turning a slice changes no ring, and not whether it's refused" (seed: Int) {
  var rng = random.new(seed)
  (widest, tallest) = [(4, 4), (8, 8), (5, 40)][rng.below(3)]
  (width, height) = (1 + rng.below(widest), 1 + rng.below(tallest))
  scan = speckled(edit rng, width, height, 1.0)
  outline = valid_mask(speckled(edit rng, width, height, each(0.5, 0.8, 1.0)))
  damage = speckled(edit rng, width, height, 0.2)
  ring_count = [2, 3, 4, 7, 10][rng.below(5)]

  expected = rings_of(scan, outline, damage, ring_count)
  (outlines, masks) = (flips_and_turns(outline), flips_and_turns(damage))
  for i, other in flips_and_turns(scan) {
    expect rings_of(other, outlines[i], masks[i], ring_count) == expected
  }
}

test "cutoffs and slices have to share a scale of brightness" {
  expect refusal(255) == "accepted"
  expect refusal(256) == "rib/slices/s9.pgm: the cutoff 256 is above its white, 255"
  Fs.files["rib/slices/s10.pgm"] = pgm_file(drawn("99 91"), 4095)
  expect refusal() == "rib/slices/s10: its white is 4095, but that of s9 is 255"
}

test "a read that fails stops the run" {
  Disk.read_at.answer_next(:failed(:denied))
  expect measured([50], 1) fails io.Error { reason: :denied, .. }
}

test "a failing disk never changes a number" {
  expected = measured([50, 60], 2).slices.map(slice => slice.section)
  simulate(() => {
    rib = measured([50, 60], 2) catch io.Error(_) { return }
    expect rib.slices.map(slice => slice.section) == expected
  })
}

test "a mask that changes while it's open is noticed, as it's checked or as it's read" {
  (unchecked, checked) =
    (read_picture("rib/outlines/s10.pgm"), Mask.of(read_picture("rib/damage/s9.pgm")))
  rewritten = pgm_file(drawn(each("##", "### ### ### ###")))
  for path in ["rib/outlines/s10.pgm", "rib/damage/s9.pgm"] { Fs.files[path] = rewritten }
  expect Mask.of(unchecked) fails io.Error { reason: :changed, .. }
  expect checked.region() fails io.Error { reason: :changed, .. }
}

test "so is a scan or a damage mask that changes" {
  scan = read_picture("rib/slices/s9.pgm")
  outline = read_outline("rib/outlines/s9.PGM", scan)
  damage = some(read_mask("rib/damage/s9.pgm", scan))
  Fs.files["rib/{each("slices", "damage")}/s9.pgm"] = pgm_file(drawn("### ### ### ###"))
  plan = Plan { cutoffs: [50], ring_count: 1 }
  expect section.measure(scan, outline, damage, plan) fails io.Error { reason: :changed, .. }
}

test "a slice is read again if it was being rewritten, but not forever" {
  expected = measured([50], 1).total()
  Disk.read_at.answer_next(:ok(0))
  expect measured([50], 1).total() == expected

  for _ in 0..4 { Disk.read_at.answer_next(:ok(0)) }
  expect measured([50], 1) fails io.Error { reason: :changed, .. }
}
