// What `compare --stretches` prints.
import server/scenarios { CommandResult, run_command }
import ../main { refused, with_files, with_sample_ribs }
import ../sketches { all_black, clean, masked, rib_files }

const dense = "###### ###+## ##..## ##.+## ###### ######"
const middling = "###### ##++## #+..+# #...+# ##.+## ######"
const hollow = "###### #+..+# #....# #....# #+..## ######"
const crushed_core = "...... ...... ..##.. ..#... ...... ......"

test "a rib with its core masked doesn't beat its own scan" with scenarios {
  expected = """
    0-100%: Compactness, % by cutoff
    specimen  unused    100   150  spread
    clean       11.1  100.0  96.9     3.1  ███████████████████▒
    crushed     11.1  100.0  96.9     3.1  ███████████████████▒
    █ bone at every cutoff   ▒ depends on the cutoff   · never bone
    Rings not shared: 1.

    0-100%: No call on clean and crushed: they tie at every cutoff.

    Whole rib: Compactness, % by cutoff
    specimen  unused    100   150  spread
    clean       11.1  100.0  96.9     3.1  ███████████████████▒
    crushed     11.1  100.0  96.9     3.1  ███████████████████▒
    █ bone at every cutoff   ▒ depends on the cutoff   · never bone

    Whole rib: No call on clean and crushed: they tie at every cutoff.

    """

  files = rib_files("clean", [clean(dense)]) + rib_files("crushed", [masked(dense, crushed_core)])
  with_files(files, () => {
    expect run_command("compare clean crushed -c 100,150 --stretches 1 --rings 3 --max-damage 0")
      == CommandResult { stdout: expected }
  })
}

test "one specimen's damage takes a zone from them all" with scenarios {
  expected = """
    0-50%: Compactness, % by cutoff
    specimen  unused   100   150  spread
    a            0.0  91.7  86.1     5.6  █████████████████▒··
    b            0.0  66.7  58.3     8.3  ████████████▒·······
    c            0.0  83.3  66.7    16.7  █████████████▒▒▒▒···
    █ bone at every cutoff   ▒ depends on the cutoff   · never bone

    0-50%: a is more compact than b at every cutoff, by 25.0 to 27.8 points.
    0-50%: a is more compact than c at every cutoff, by 8.3 to 19.4 points.
    0-50%: c is more compact than b at every cutoff, by 8.3 to 16.7 points.

    50-100%: Compactness, % by cutoff
    specimen  unused    100    150  spread
    a           44.4  100.0  100.0     0.0  ████████████████████
    b           44.4  100.0  100.0     0.0  ████████████████████
    c           44.4  100.0  100.0     0.0  ████████████████████
    █ bone at every cutoff   ▒ depends on the cutoff   · never bone
    Rings not shared: 1 to 2.

    50-100%: No call on a and b: they tie at every cutoff.
    50-100%: No call on a and c: they tie at every cutoff.
    50-100%: No call on b and c: they tie at every cutoff.

    Whole rib: Compactness, % by cutoff
    specimen  unused   100   150  spread
    a           22.2  94.6  91.1     3.6  ██████████████████▒·
    b           29.6  84.2  80.3     3.9  ████████████████▒···
    c           22.2  89.3  78.6    10.7  ████████████████▒▒··
    █ bone at every cutoff   ▒ depends on the cutoff   · never bone
    All-black outlines left out of a: 1, 4 to 5.

    Whole rib: a is more compact than b at every cutoff, by 10.4 to 10.8 points.
    Whole rib: a is more compact than c at every cutoff, by 5.4 to 12.5 points.
    Whole rib: No call on b and c: b leads at 150; c leads at 100.

    """

  chips = "...... .#.... ..#... ...... ...... ......"
  var files = rib_files("a", [
    all_black(hollow),
    clean(dense),
    clean(hollow),
    all_black(hollow),
    all_black(hollow),
  ])
  files.append(rib_files("b", [clean(hollow), clean(dense), clean(middling)]))
  files.append(rib_files("c", [clean(middling), masked(middling, chips)]))
  with_files(files, () => {
    expect run_command("compare a b c -c 100,150 --stretches 2 --rings 3")
      == CommandResult { stdout: expected }
  })
}

test "by default, a zone is shared if at most 5% of its pooled pixels are damaged" with scenarios {
  expected = """
    0-100%: Compactness, % by cutoff
    specimen  unused   100   150  spread
    a           36.1  87.0  82.6     4.3  █████████████████···
    b           33.3  83.3  83.3     0.0  █████████████████···
    █ bone at every cutoff   ▒ depends on the cutoff   · never bone
    Rings not shared: 2.

    0-100%: No call on a and b: a leads at 100; b leads at 150.

    Whole rib: Compactness, % by cutoff
    specimen  unused   100   150  spread
    a           36.1  87.0  82.6     4.3  █████████████████···
    b           33.3  83.3  83.3     0.0  █████████████████···
    █ bone at every cutoff   ▒ depends on the cutoff   · never bone

    Whole rib: No call on a and b: a leads at 100; b leads at 150.

    """

  chips = "##.... .##... ...... ...... ...... ......"
  files = rib_files("a", [masked(dense, chips), clean(dense)]) + rib_files("b", [clean(middling)])
  with_files(files, () => {
    expect run_command("compare a b -c 100,150 --stretches 1 --rings 3")
      == CommandResult { stdout: expected }
  })
}

test "a zone that's empty or wholly damaged is never shared" with scenarios {
  expected = """
    0-33.3%: Compactness, % by cutoff
    specimen  unused    100   150  spread
    short       11.1  100.0  96.9     3.1  ███████████████████▒
    long        11.1   93.8  75.0    18.8  ███████████████▒▒▒▒·
    █ bone at every cutoff   ▒ depends on the cutoff   · never bone
    Rings not shared: 1.

    0-33.3%: short is more compact than long at every cutoff, by 6.3 to 21.9 points.

    33.3-66.7%: Compactness, % by cutoff
    specimen  unused  100  150  spread
    short          -    -    -       -
    long       100.0    -    -       -
    █ bone at every cutoff   ▒ depends on the cutoff   · never bone
    Rings not shared: 1 to 3.

    33.3-66.7%: No call on short and long: no zone is shared.

    66.7-100%: Compactness, % by cutoff
    specimen  unused    100   150  spread
    short        8.3  100.0  93.9     6.1  ███████████████████▒
    long         0.0   66.7  58.3     8.3  ████████████▒·······
    █ bone at every cutoff   ▒ depends on the cutoff   · never bone

    66.7-100%: short is more compact than long at every cutoff, by 33.3 to 35.6 points.

    Whole rib: Compactness, % by cutoff
    specimen  unused    100   150  spread
    short        9.7  100.0  95.4     4.6  ███████████████████▒
    long        37.0   79.4  66.2    13.2  █████████████▒▒▒····
    █ bone at every cutoff   ▒ depends on the cutoff   · never bone

    Whole rib: short is more compact than long at every cutoff, by 20.6 to 29.2 points.

    """

  whole_core = "...... ...... ..##.. ..##.. ...... ......"
  var files = rib_files("short", [masked(dense, whole_core), masked(dense, crushed_core)])
  files.append(rib_files("long", [clean(middling), clean(dense), clean(hollow)]))
  with_files(files, () => {
    expect run_command("compare short long -c 100,150 --stretches 3 --rings 3 --max-damage 100")
      == CommandResult { stdout: expected }
  })
}

test "a rib with no outlined slice leaves no zone to share" with scenarios {
  expected = """
    All-black outlines left out of blank: 1.

    Whole rib: No call on solid and dim: no zone is shared.
    Whole rib: No call on solid and blank: no zone is shared.
    Whole rib: No call on dim and blank: no zone is shared.

    """

  with_sample_ribs(() => {
    report = run_command("compare solid dim blank -c 60 --stretches 1").stdout
    expect report.contains("bone\nRings not shared: 1 to 10.\n\n") and report.ends_with(expected)
  })
}

test "the whole rib pools pixels, so its call can go against every stretch's" with scenarios {
  var files = rib_files("a", [clean("##"), clean("#... #...")])
  files.append(rib_files("b", [clean("###. ###."), clean("..")]))
  with_files(files, () => {
    lines = run_command("compare a b -c 100 --stretches 2 --rings 1").stdout.lines()
    expect lines.filter(line => line.contains("more compact")) == [
      "0-50%: a is more compact than b at every cutoff, by 25.0 points.",
      "50-100%: a is more compact than b at every cutoff, by 25.0 points.",
      "Whole rib: b is more compact than a at every cutoff, by 20.0 points.",
    ]
  })
}

test "a cracked rib ties with its mirror image" with scenarios {
  crack = "...... ...... ..##.. ...... ...... ......"
  var files = rib_files("left", [masked("###### ###### #..### #..### ###### ######", crack)])
  files.append(rib_files("right", [masked("###### ###### ###..# ###..# ###### ######", crack)]))
  expected = """
    0-100%: Compactness, % by cutoff
    specimen  unused    100  spread
    left        44.4  100.0     0.0  ████████████████████
    right       44.4  100.0     0.0  ████████████████████
    █ bone at every cutoff   ▒ depends on the cutoff   · never bone
    Rings not shared: 1.

    0-100%: Most to least compact: left, right.
    0-100%: No call on left and right: they tie at every cutoff.

    Whole rib: Compactness, % by cutoff
    specimen  unused    100  spread
    left        44.4  100.0     0.0  ████████████████████
    right       44.4  100.0     0.0  ████████████████████
    █ bone at every cutoff   ▒ depends on the cutoff   · never bone

    Whole rib: Most to least compact: left, right.
    Whole rib: No call on left and right: they tie at every cutoff.

    """

  with_files(files, () => {
    expect run_command("compare left right -c 100 --stretches 1 --rings 2 --rank")
      == CommandResult { stdout: expected }
  })
}

test "stretches aren't compared across different values for white" with scenarios {
  with_sample_ribs(() => {
    expect run_command("compare rib deep -c 40 --stretches 2")
      == refused(1, "deep: its white is 65535, but that of rib is 255")
  })
}

test "a different white is refused before the next folder is read" with scenarios {
  options = each("-c 100", "-c 100 --stretches 1")
  with_sample_ribs(() => {
    expect run_command("compare solid deep missing {options}")
      == refused(1, "deep: its white is 65535, but that of solid is 255")
  })
}
