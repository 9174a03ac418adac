// What `compare --rank` prints.
import server/scenarios { CommandResult, run_command }
import ../main { with_files }
import ../sketches { File, all_black, clean, masked, rib_files }

const all_damaged = "#### #### #### ####"

// A scan of 4 by 4, in which this many pixels are bone at 150, and two more are at 100.
fn scan_with_bone(bright: Size) -> Text {
  pixels = ("#".repeat(bright) + "++").pad_end(16, '.')
  List.filled_by(4, row => "{pixels[4 * row..4 * row + 4]}").join(" ")
}

// The files of a specimen that has such a scan for each slice.
fn rib_with_bone(rib: Str, slices: [Size]) -> List<File> {
  rib_files(rib, slices.map(bright => clean(scan_with_bone(bright))))
}

test "a ranking takes the place of the sentences" with scenarios {
  expected = """
    Compactness, % by cutoff
    specimen  damaged   100   150  spread
    a             0.0  62.5  50.0    12.5  ██████████▒▒▒·······
    b             0.0  87.5  75.0    12.5  ███████████████▒▒▒··
    c             0.0  37.5  25.0    12.5  █████▒▒▒············
    █ bone at every cutoff   ▒ depends on the cutoff   · never bone

    Most to least compact: b > a > c.

    """

  files = rib_with_bone("a", [8]) + rib_with_bone("b", [12]) + rib_with_bone("c", [4])
  with_files(files, () => {
    expect run_command("compare a b c -c 100,150 --rank") == CommandResult { stdout: expected }
  })
}

test "ribs that tie share a rank in the order given, and keep their sentence" with scenarios {
  expected = """
    Compactness, % by cutoff
    specimen  damaged   100   150  spread
    d             0.0  62.5  50.0    12.5  ██████████▒▒▒·······
    c             0.0  37.5  25.0    12.5  █████▒▒▒············
    b             0.0  87.5  75.0    12.5  ███████████████▒▒▒··
    a             0.0  62.5  50.0    12.5  ██████████▒▒▒·······
    █ bone at every cutoff   ▒ depends on the cutoff   · never bone

    Most to least compact: b > d, a > c.
    No call on d and a: they tie at every cutoff.

    """

  files = rib_with_bone("a", [6, 10])
    + rib_with_bone("b", [12])
    + rib_with_bone("c", [4])
    + rib_with_bone("d", [8])
  with_files(files, () => {
    expect run_command("compare d c b a -c 100,150 --rank") == CommandResult { stdout: expected }
  })
}

test "a ranking doesn't round" with scenarios {
  expected = """
    Compactness, % by cutoff
    specimen  damaged   100   150  spread
    a             1.6  98.4  98.4     0.0  ████████████████████
    b             0.0  98.4  98.4     0.0  ████████████████████
    █ bone at every cutoff   ▒ depends on the cutoff   · never bone

    Most to least compact: b > a.

    """

  (scan, chip) = ("######## ".repeat(7) + "#######.", "#......." + " ........".repeat(7))
  files = rib_files("a", [masked(scan, chip)]) + rib_files("b", [clean(scan)])
  with_files(files, () => {
    expect run_command("compare a b -c 100,150 --rank") == CommandResult { stdout: expected }
  })
}

test "ribs with no intact pixels aren't ranked, and one with no bone is" with scenarios {
  expected = """
    Compactness, % by cutoff
    specimen  damaged   100   150  spread
    f           100.0     -     -       -
    a             0.0   0.0   0.0     0.0  ····················
    e               -     -     -       -
    b             0.0  87.5  75.0    12.5  ███████████████▒▒▒··
    █ bone at every cutoff   ▒ depends on the cutoff   · never bone
    All-black outlines left out of e: 1.

    Most to least compact: b > a.
    Nothing to rank in f, e.

    """

  var files = rib_files("a", [clean(".... .... .... ....")]) + rib_with_bone("b", [12])
  files.append(rib_files("e", [all_black(scan_with_bone(8))]))
  files.append(rib_files("f", [masked(scan_with_bone(8), all_damaged)]))
  with_files(files, () => {
    expect run_command("compare f a e b -c 100,150 --rank") == CommandResult { stdout: expected }
  })
}

test "a ranking may have just one name" with scenarios {
  expected = """
    Compactness, % by cutoff
    specimen  damaged   100   150  spread
    a           100.0     -     -       -
    b             0.0  87.5  75.0    12.5  ███████████████▒▒▒··
    █ bone at every cutoff   ▒ depends on the cutoff   · never bone

    Most to least compact: b.
    Nothing to rank in a.

    """

  files = rib_files("a", [masked(scan_with_bone(8), all_damaged)]) + rib_with_bone("b", [12])
  with_files(files, () => {
    expect run_command("compare a b -c 100,150 --rank") == CommandResult { stdout: expected }
  })
}

// By their means alone these would be top > b > murky > a > end, but murky leads b at 100.
test "a call within a rank is left to its sentence" with scenarios {
  expected = """
    Compactness, % by cutoff
    specimen  damaged    100   150  spread
    a             0.0   50.0  37.5    12.5  ████████▒▒··········
    end           0.0   18.8   6.3    12.5  █▒▒▒················
    b             0.0   62.5  50.0    12.5  ██████████▒▒▒·······
    top           0.0  100.0  87.5    12.5  ██████████████████▒▒
    murky         0.0   81.3  18.8    62.5  ████▒▒▒▒▒▒▒▒▒▒▒▒····
    █ bone at every cutoff   ▒ depends on the cutoff   · never bone

    Most to least compact: top > b, murky, a > end.
    b is more compact than a at every cutoff, by 12.5 points.
    No call on a and murky: a leads at 150; murky leads at 100.
    No call on b and murky: b leads at 150; murky leads at 100.

    """

  var files = rib_with_bone("a", [6]) + rib_with_bone("b", [8])
  files.append(rib_with_bone("top", [14]) + rib_with_bone("end", [1]))
  files.append(rib_files("murky", [clean("###+ ++++ ++++ +...")]))
  with_files(files, () => {
    expect run_command("compare a end b top murky -c 100,150 --rank")
      == CommandResult { stdout: expected }
  })
}

test "each stretch and the whole rib get their own ranking" with scenarios {
  expected = """
    0-50%: Compactness, % by cutoff
    specimen  unused    100   150  spread
    a            0.0  100.0  87.5    12.5  ██████████████████▒▒
    b            0.0   62.5  50.0    12.5  ██████████▒▒▒·······
    c            0.0   37.5  25.0    12.5  █████▒▒▒············
    █ bone at every cutoff   ▒ depends on the cutoff   · never bone

    0-50%: Most to least compact: a > b > c.

    50-100%: Compactness, % by cutoff
    specimen  unused   100   150  spread
    a            0.0  50.0  37.5    12.5  ████████▒▒··········
    b            0.0  37.5  25.0    12.5  █████▒▒▒············
    c            0.0  87.5  75.0    12.5  ███████████████▒▒▒··
    █ bone at every cutoff   ▒ depends on the cutoff   · never bone

    50-100%: Most to least compact: c > a > b.

    Whole rib: Compactness, % by cutoff
    specimen  unused   100   150  spread
    a            0.0  75.0  62.5    12.5  █████████████▒▒·····
    b            0.0  50.0  37.5    12.5  ████████▒▒··········
    c            0.0  62.5  50.0    12.5  ██████████▒▒▒·······
    █ bone at every cutoff   ▒ depends on the cutoff   · never bone

    Whole rib: Most to least compact: a > c > b.

    """

  files = rib_with_bone("a", [14, 6]) + rib_with_bone("b", [8, 4]) + rib_with_bone("c", [4, 12])
  with_files(files, () => {
    expect run_command("compare a b c -c 100,150 --stretches 2 --rings 1 --rank")
      == CommandResult { stdout: expected }
  })
}

test "a stretch with no shared zone has nothing to rank" with scenarios {
  expected = """
    0-50%: Compactness, % by cutoff
    specimen  unused  100  150  spread
    a          100.0    -    -       -
    b          100.0    -    -       -
    █ bone at every cutoff   ▒ depends on the cutoff   · never bone
    Rings not shared: 1.

    0-50%: Nothing to rank in a, b.

    50-100%: Compactness, % by cutoff
    specimen  unused   100   150  spread
    a            0.0  50.0  37.5    12.5  ████████▒▒··········
    b            0.0  62.5  50.0    12.5  ██████████▒▒▒·······
    █ bone at every cutoff   ▒ depends on the cutoff   · never bone

    50-100%: Most to least compact: b > a.

    Whole rib: Compactness, % by cutoff
    specimen  unused   100   150  spread
    a           50.0  50.0  37.5    12.5  ████████▒▒··········
    b           50.0  62.5  50.0    12.5  ██████████▒▒▒·······
    █ bone at every cutoff   ▒ depends on the cutoff   · never bone

    Whole rib: Most to least compact: b > a.

    """

  files = rib_files("a", [
    masked(scan_with_bone(14), "#### .... .... ...."),
    clean(scan_with_bone(6)),
  ]) + rib_with_bone("b", [2, 8])
  with_files(files, () => {
    expect run_command("compare a b -c 100,150 --stretches 2 --rings 1 --rank")
      == CommandResult { stdout: expected }
  })
}

test "a folder that's given twice is ranked twice" with scenarios {
  expected = """
    0-100%: Compactness, % by cutoff
    specimen  unused   100   150  spread
    a            0.0  50.0  37.5    12.5  ████████▒▒··········
    b            0.0  62.5  50.0    12.5  ██████████▒▒▒·······
    a            0.0  50.0  37.5    12.5  ████████▒▒··········
    █ bone at every cutoff   ▒ depends on the cutoff   · never bone

    0-100%: Most to least compact: b > a, a.
    0-100%: No call on a and a: they tie at every cutoff.

    Whole rib: Compactness, % by cutoff
    specimen  unused   100   150  spread
    a            0.0  50.0  37.5    12.5  ████████▒▒··········
    b            0.0  62.5  50.0    12.5  ██████████▒▒▒·······
    a            0.0  50.0  37.5    12.5  ████████▒▒··········
    █ bone at every cutoff   ▒ depends on the cutoff   · never bone

    Whole rib: Most to least compact: b > a, a.
    Whole rib: No call on a and a: they tie at every cutoff.

    """

  files = rib_with_bone("a", [6]) + rib_with_bone("b", [8])
  with_files(files, () => {
    expect run_command("compare a b a -c 100,150 --stretches 1 --rings 1 --rank")
      == CommandResult { stdout: expected }
  })
}

test "a profile has no ranking" with scenarios {
  with_files(rib_with_bone("a", [8]), () => {
    outcome = run_command("profile a -c 100 --rank")
    expect outcome is CommandResult { exit_code: 2, stdout: "", .. }
    expect outcome.stderr.contains("--rank")
  })
}
