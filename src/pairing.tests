import random
import ./counts { Counts }
import ./fake_disk { disk_with_rib, measured, refusal }
import ./samples { drawn, pgm_file, tiff_file }

with Fs, Disk, FileInfo, FileControl = disk_with_rib()

const stems: List<Text> = [
  "1", "1.2", "1.7", "1.old", "1.", "-.5", "1pgm", "1.tif.x", "1.tiffs", "é",
]

const spellings: List<Text> = ["", ".pgm", ".pnm", ".tif", ".tiff", ".PGM", ".Pnm", ".tIF", ".TIFF"]

test "slices are paired with their masks, and put in order" {
  rib = measured([50, 60], 1)
  expect rib.slices.map(slice => slice.name) == ["s9", "s10"]
  expect rib.total() == Counts { intact: 12, damaged: 1, bone: [11, 10] }
  expect rib.rings() == [rib.total()]
}

test "a TIFF slice can have PGM masks" {
  expected = measured([50, 60], 2).rings()
  _ = Fs.files.swap_remove("rib/slices/s9.pgm")
  Fs.files["rib/slices/s9.tif"] = tiff_file(drawn("999 959 999"))
  expect measured([50, 60], 2).rings() == expected
}

// Each of the two slices is two pixels of bone, and the mask marks one.
test "a mask is used just for the slice that has its name" (seed: Int) {
  var rng = random.new(seed)
  names = List.filled_by(3, _ => stems[rng.below(stems.size)] + ["", ".pgm"][rng.below(2)])

  // A name that has an ending of its own needs another.
  files = List.filled_by(5, i => {
    (name, least) = (names[i / 2], Int(names[i / 2].ends_with(".pgm")))
    name + spellings[least + rng.below(spellings.size - least)]
  })

  if names[0] == names[1] { return }
  Fs.files.clear()
  for i, kind in ["slices", "outlines", "slices", "outlines", "damage"] {
    Fs.files["rib/{kind}/{files[i]}"] = pgm_file(drawn(if kind == "damage" { "#." } else { "##" }))
  }

  if names[..2].has(names[2]) {
    expect measured([50], 1).slices
        .map(slice => (slice.name, slice.section.total().damaged))
        .sorted()
      == names[..2].map(name => (name, Size(Int(name == names[2])))).sorted()
  } else {
    expect refusal() == "rib/damage/{files[4]}: it has no slice"
  }
}

test "a name that starts with a point is refused if the rest is digits, and otherwise ignored" {
  (kind, ending) = (each("slices", "outlines", "damage"), each(spellings))
  expected = measured([50], 1).total()
  for name in [".", ".x", "..5", ".5.", ".5x", ".-5", ".5.5", ".5.old", ".٥", "._5", ".5.pgm.x"] {
    if name + ending != "." { Fs.files["rib/{kind}/{name}{ending}"] = [] }
  }

  expect measured([50], 1).total() == expected

  file = each(".5", ".0", ".0123456789") + ending
  Fs.files["rib/{kind}/{file}"] = []
  expect refusal().starts_with("rib/{kind}/{file}: its name is just a point and digits")
}

test "no file is passed over" {
  (path, contents, reason) = each(
    ("damage/s09.pgm", "", "it has no slice"),
    ("outlines/s11.pgm", "", "it has no slice"),
    ("slices/s11.pgm", "", "it has no outline"),
    ("damage/s9.tif", "", "it's for the same slice as s9.pgm"),
    ("damage/s10.pgm", "P2 2 1 1 0 0", "it's 2 by 1, but its slice is 2 by 2"),
    ("outlines/s10.pgm", "P2 1 2 1 1 1", "it's 1 by 2, but its slice is 2 by 2"),
    ("damage/s10.pgm", "P5 2 2 255\nabc", "it's cut short"),
    ("damage/s10.pgm", "", "it isn't a PGM or TIFF picture"),
  )

  Fs.files["rib/{path}"] = copy contents.bytes
  expect refusal() == "rib/{path}: {reason}"
}

test "a specimen with no slices is refused" {
  for name in ["s9", "s10"] { _ = Fs.files.swap_remove("rib/slices/{name}.pgm") }
  expect refusal() == "rib/slices: it has no slices"
}
