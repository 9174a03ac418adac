// What `compare` prints for whole ribs.
import server/scenarios { CommandResult, run_command }
import ../main { refused, with_files, with_sample_ribs }
import ../sketches { all_black, clean, masked, rib_files }

test "a comparison" with scenarios {
  expected = """
    Compactness, % by cutoff
    specimen  damaged     40     60  spread
    rib          23.1   85.0   75.0    10.0  ███████████████▒▒···
    solid         0.0  100.0  100.0     0.0  ████████████████████
    dim           0.0  100.0   25.0    75.0  █████▒▒▒▒▒▒▒▒▒▒▒▒▒▒▒
    █ bone at every cutoff   ▒ depends on the cutoff   · never bone

    solid is more compact than rib at every cutoff, by 15.0 to 25.0 points.
    No call on rib and dim: rib leads at 60; dim leads at 40.
    No call on solid and dim: solid leads at 60; they tie at 40.

    """

  with_sample_ribs(() => {
    expect run_command("compare rib solid dim -c 40,60") == CommandResult { stdout: expected }
    expect run_command("compare rib deep -c 40")
      == refused(1, "deep: its white is 65535, but that of rib is 255")
    expect run_command("compare rib -c 40").exit_code == 2
  })
}

test "an empty outline has no numbers, and gets no verdict" with scenarios {
  with_sample_ribs(() => {
    expect run_command("profile blank -c 50").stdout.contains("whole rib        -   -       -\n")
    expect run_command("compare solid blank -c 50").stdout
      .ends_with("blank has no intact pixels.\n")
  })
}

test "a comparison names a slice whose outline is all black" with scenarios {
  expected = """
    Compactness, % by cutoff
    specimen  damaged   100   150  spread
    rib           0.0  75.0  75.0     0.0  ███████████████·····
    other         0.0  50.0  25.0    25.0  █████▒▒▒▒▒··········
    █ bone at every cutoff   ▒ depends on the cutoff   · never bone
    All-black outlines left out of rib: 2.

    rib is more compact than other at every cutoff, by 25.0 to 50.0 points.

    """

  files =
    rib_files("rib", [clean("## #5"), all_black("55 55")]) + rib_files("other", [clean("#+ 55")])
  with_files(files, () => {
    expect run_command("compare rib other -c 100,150") == CommandResult { stdout: expected }
  })
}

test "neighbors that are left out go together, and a wholly damaged one isn't named"
    with scenarios {
  expected = """
    Compactness, % by cutoff
    specimen  damaged   100  spread
    rib          50.0  75.0     0.0  ███████████████·····
    blank           -     -       -
    █ bone at every cutoff   ▒ depends on the cutoff   · never bone
    All-black outlines left out of rib: 1 to 4, 7, 9 to 10.
    All-black outlines left out of blank: a to b.

    No call on rib and blank: blank has no intact pixels.

    """

  counted = [clean("## #5").named("5"), masked("## ##", "## ##").named("8")]
  black = all_black("## ##")
  files = rib_files("rib", [1, 2, 4, 7, 9, 10].map(number => black.named("{number}")) + counted)
    + rib_files("blank", [black.named("a"), black.named("b")])
  with_files(files, () => {
    expect run_command("compare rib blank -c 100") == CommandResult { stdout: expected }
  })
}
