// Which of a specimen's files are measured, in what order, and which are refused.
import server/scenarios { CommandResult, run_command }
import ../main { refused, with_files, with_sample_ribs }
import ../samples { TiffLayout, drawn, pgm_file, tiff_file }
import ../sketches { File, Sketch, clean, drawn_file, masked, outlined, rib_files }

test "slices that are named by position go by value, unless two have the same" with scenarios {
  names = each("-2 -1.5 -1.25 0 1.25 1.5 1.500000000000000000001 10", "1.1 1.9 1.10")
  kinds = [("#5 55", "1,3,0,0.25"), ("## 55", "2,2,0,0.5"), ("## #5", "3,1,0,0.75")]
  var slices = List<Sketch>()
  var expected = "slice,ring,cutoff,bone,cavity,damaged,compactness\n"
  for i, name in names.words().list() {
    (scan, counts) = kinds[i % 3]
    slices.push(clean(scan).named(name))
    expected.add("{name},1,100,{counts}\n")
  }

  with_files(rib_files("rib", slices), () => {
    expect run_command("profile rib -c 100 --rings 1 --csv rings")
      == CommandResult { stdout: expected }
  })
}

test "files that are named by position need no ending" with scenarios {
  files: List<File> = [
    drawn_file("rib/slices/-1.5", "#555"),
    drawn_file("rib/outlines/-1.5", "####"),
    drawn_file("rib/slices/-0.5", "##55"),
    drawn_file("rib/outlines/-0.5.pnm", "####"),
    drawn_file("rib/slices/0.5", "###5"),
    drawn_file("rib/outlines/0.5", "####"),
    drawn_file("rib/damage/0.5.pgm", "#..."),
    drawn_file("rib/slices/1.5.PGM", "####"),
    drawn_file("rib/outlines/1.5", "####"),
    ("rib/slices/._1.5.PGM", []),
    ("rib/outlines/.1.5.swp", []),
  ]

  expected = """
    slice,ring,cutoff,bone,cavity,damaged,compactness,stretch
    -1.5,1,100,1,3,0,0.25,1
    -0.5,1,100,2,2,0,0.5,2
    0.5,1,100,2,1,1,0.6666666666666666,3
    1.5,1,100,4,0,0,1,4

    """

  with_files(files, () => {
    expect run_command("profile rib -c 100 --rings 1 --stretches 4 --csv rings")
      == CommandResult { stdout: expected }
  })
}

test "a mask isn't put on a slice whose name just starts alike" with scenarios {
  (slice, mask) = each(("1.25", "1.75"), ("1.pgm", "1.old"))
  files = [
    drawn_file("rib/slices/{slice}", "#5"),
    drawn_file("rib/outlines/{slice}", "##"),
    drawn_file("rib/damage/{mask}", ".#"),
  ]

  with_files(files, () => {
    expect run_command("profile rib -c 100") == refused(1, "rib/damage/{mask}: it has no slice")
  })
}

test "a position that starts with its point isn't taken for a hidden file" with scenarios {
  reason = "its name is just a point and digits, so put a 0 first, as in 0.5.pgm"
  with_files(rib_files("rib", [".5", "1", "1.5"].map(name => clean("#5").named(name))), () => {
    expect run_command("profile rib -c 100") == refused(1, "rib/slices/.5.pgm: {reason}")
  })
}

test "input that can't be measured prints no report" with scenarios {
  with_sample_ribs(() => {
    expect run_command("profile misnamed -c 50")
      == refused(1, "misnamed/damage: no such file or folder")
    expect run_command("profile rib -c 300")
      == refused(1, "rib/slices/1.pgm: the cutoff 300 is above its white, 255")
  })
}

test "an outline in black on white is refused, as a shape or as a line" with scenarios {
  scan = "5555555 555#555 55###55 5##5##5 55###55 555#555 5555555"
  outline = each(
    "####### ###.### ##...## #.....# ##...## ###.### #######",
    "###.### ##.#.## #.###.# #.###.# ##.#.## ###.### #######",
  )

  reason = "it marks all four corners of the picture. Draw it in white on black"
  files = rib_files("good", [clean("## #5")]) + rib_files("rib", [outlined(scan, outline)])
  with_files(files, () => {
    for arguments in ["profile rib -c 100", "compare good rib -c 100"] {
      expect run_command(arguments) == refused(1, "rib/outlines/1.pgm: {reason}")
    }
  })
}

test "an outline may mark all, the frame or three corners, and damage all four" with scenarios {
  scan = "#### #55# ##5# ####"
  files = rib_files("rib", [
    clean(scan),
    outlined(scan, "#### #..# #..# ####"),
    outlined(scan, "#### #### #### ###."),
    masked(scan, "#..# .... .... #..#"),
  ])

  expected = """
    slice,ring,cutoff,bone,cavity,damaged,compactness
    1,1,100,13,3,0,0.8125
    2,1,100,13,3,0,0.8125
    3,1,100,12,3,0,0.8
    4,1,100,9,3,4,0.75

    """

  with_files(files, () => {
    expect run_command("profile rib -c 100 --rings 1 --csv rings")
      == CommandResult { stdout: expected }
  })
}

test "an outline with a speck beside it is refused" with scenarios {
  reason = "it has separate pieces at 0,0 and 4,2. Draw one closed line around the whole section"
  with_files(rib_files("rib", [outlined("##### ##### #####", "###.. #.#.. ###.#")]), () => {
    expect run_command("profile rib -c 100") == refused(1, "rib/outlines/1.pgm: {reason}")
  })
}

test "an outline or a damage mask of labels is refused" with scenarios {
  (scan, outline) = ("55555 5###5 5#5#5 5###5 55555", "..... .###. .###. .###. .....")
  path = "rib/{each("outlines", "damage")}/1.pgm"
  var files = ["good", "rib"].flat_map(rib => rib_files(rib, [outlined(scan, outline)]))
  files.retain(((other, _)) => other != path)
  files.push((path, pgm_file(drawn(outline).map(row => row.map(mark => 1 + Int(mark > 0))))))

  reason = "it has no black pixel, and more than one value. The background has to be black"
  with_files(files, () => {
    for arguments in ["profile rib -c 100", "compare good rib -c 100"] {
      expect run_command(arguments) == refused(1, "{path}: {reason}")
    }
  })
}

test "a BigTIFF is refused as what it is" with scenarios {
  files: List<File> = [
    ("rib/slices/1.tif", concat(["II+\u{0}", u32(8).le_bytes(), u64(16).le_bytes(), [0; 16]])),
    drawn_file("rib/outlines/1.pgm", "## ##"),
    ("rib/damage/.keep", []),
  ]

  with_files(files, () => {
    expect run_command("profile rib -c 100")
      == refused(1, "rib/slices/1.tif: it's a BigTIFF. Save it as an ordinary TIFF")
  })
}

// It has two strips of 64 rows, and says that it's 64 high.
test "a stack that lists the strips of both its pictures is refused as a stack" with scenarios {
  rows = List.filled(64, List.filled(64, 120))
  layout = TiffLayout { rows_per_strip: 64, is_in_order: true, tags: [(257, 64)] }
  files: List<File> = [
    ("rib/slices/1.tif", tiff_file(rows + rows, layout)),
    ("rib/outlines/1.pgm", pgm_file(rows)),
    ("rib/damage/.keep", []),
  ]

  reason = "there's more after its first picture, and a file has to hold just one"
  with_files(files, () => {
    expect run_command("profile rib -c 100") == refused(1, "rib/slices/1.tif: {reason}")
  })
}
