// What `compare` prints for whole ribs.
import server/scenarios { CommandResult, run_command }
import ../main { refused, with_files, with_sample_ribs }
import ../samples { painted_over, pgm_file }
import ../sketches { File, all_black, clean, masked, rib_files }

test "a comparison" with scenarios {
  expected = """
    Compactness, % by cutoff
    specimen  damaged     40     60  spread
    rib          23.1   85.0   75.0    10.0  ███████████████▒▒···
    solid         0.0  100.0  100.0     0.0  ████████████████████
    dim           0.0  100.0   25.0    75.0  █████▒▒▒▒▒▒▒▒▒▒▒▒▒▒▒
    █ bone at every cutoff   ▒ depends on the cutoff   · never bone

    solid is more compact than rib at every cutoff, by 15.0 to 25.0 points.
    No call on rib and dim: rib leads at 60; dim leads at 40.
    No call on solid and dim: solid leads at 60; they tie at 40.

    """

  with_sample_ribs(() => {
    expect run_command("compare rib solid dim -c 40,60") == CommandResult { stdout: expected }
    expect run_command("compare rib deep -c 40")
      == refused(1, "deep: its white is 65535, but that of rib is 255")
    expect run_command("compare rib -c 40").exit_code == 2
  })
}

test "a comparison of 16-bit scans, with masks of either depth" with scenarios {
  expected = """
    Compactness, % by cutoff
    specimen  damaged   5000  25000  35000  spread
    a             0.0  100.0   62.5   50.0    50.0  ██████████▒▒▒▒▒▒▒▒▒▒
    b             0.0  100.0   87.5   25.0    75.0  █████▒▒▒▒▒▒▒▒▒▒▒▒▒▒▒
    c           100.0      -      -      -       -
    █ bone at every cutoff   ▒ depends on the cutoff   · never bone

    No call on a and b: a leads at 35000; b leads at 25000; they tie at 5000.
    No call on a and c: c has no intact pixels.
    No call on b and c: c has no intact pixels.

    """

  (high, middle, low) = (40_000, 30_000, 9000)
  solid = List.filled(2, List.filled(4, high))

  // A mark of 256 has a low byte of 0.
  (wide_mask, narrow_mask) =
    (pgm_file(painted_over(solid, 256), 65_535), pgm_file(painted_over(solid, 1), 1))
  files: List<File> = [
    ("a/slices/1.pgm", pgm_file([[high, high, high, high], [middle, low, low, low]], 65_535)),
    ("a/outlines/1.pgm", wide_mask),
    ("a/damage/.keep", []),
    (
      "b/slices/1.pgm",
      pgm_file([[high, high, middle, middle], [middle, middle, middle, low]], 65_535),
    ),
    ("b/outlines/1.pgm", narrow_mask),
    ("b/damage/.keep", []),
    ("c/slices/1.pgm", pgm_file(solid, 65_535)),
    ("c/outlines/1.pgm", wide_mask),
    ("c/damage/1.pgm", wide_mask),
  ]

  with_files(files, () => {
    expect run_command("compare a b c -c 35000,5000,25000") == CommandResult { stdout: expected }
  })
}

test "an empty outline has no numbers, and gets no verdict" with scenarios {
  with_sample_ribs(() => {
    expect run_command("profile blank -c 50").stdout.contains("whole rib        -   -       -\n")
    expect run_command("compare solid blank -c 50").stdout
      .ends_with("blank has no intact pixels.\n")
  })
}

test "a comparison names a slice whose outline is all black" with scenarios {
  expected = """
    Compactness, % by cutoff
    specimen  damaged   100   150  spread
    rib           0.0  75.0  75.0     0.0  ███████████████·····
    other         0.0  50.0  25.0    25.0  █████▒▒▒▒▒··········
    █ bone at every cutoff   ▒ depends on the cutoff   · never bone
    All-black outlines left out of rib: 2.

    rib is more compact than other at every cutoff, by 25.0 to 50.0 points.

    """

  files =
    rib_files("rib", [clean("## #5"), all_black("55 55")]) + rib_files("other", [clean("#+ 55")])
  with_files(files, () => {
    expect run_command("compare rib other -c 100,150") == CommandResult { stdout: expected }
  })
}

test "neighbors that are left out go together, and a wholly damaged one isn't named"
    with scenarios {
  expected = """
    Compactness, % by cutoff
    specimen  damaged   100  spread
    rib          50.0  75.0     0.0  ███████████████·····
    blank           -     -       -
    █ bone at every cutoff   ▒ depends on the cutoff   · never bone
    All-black outlines left out of rib: 1 to 4, 7, 9 to 10.
    All-black outlines left out of blank: a to b.

    No call on rib and blank: blank has no intact pixels.

    """

  counted = [clean("## #5").named("5"), masked("## ##", "## ##").named("8")]
  black = all_black("## ##")
  files = rib_files("rib", [1, 2, 4, 7, 9, 10].map(number => black.named("{number}")) + counted)
    + rib_files("blank", [black.named("a"), black.named("b")])
  with_files(files, () => {
    expect run_command("compare rib blank -c 100") == CommandResult { stdout: expected }
  })
}
