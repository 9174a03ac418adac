// What `profile --stretches` prints.
import server/scenarios { CommandResult, run_command }
import ../main { with_files }
import ../sketches { Sketch, all_black, clean, masked, rib_files }

// `long` has all-black outlines at both ends and within, and `short` has fewer slices than
// stretches.
fn with_stretched_ribs(scene: fn()) {
  (a, b, c) = ("####+ #..+# ####.", ".#### #+..# #####", "##### #.+.# +###.")
  long = rib_files("long", [
    all_black(a),
    clean(a),
    clean(b),
    clean(c),
    clean(a),
    masked(b, "##... ..... ....."),
    all_black(a),
    masked(a, "##... ..... ....."),
    masked(b, "..... ..... ..###"),
    masked(c, "....# ..... ....."),
    all_black(a),
    all_black(a),
  ])

  short = rib_files("short", [clean(a), all_black(a), masked(b, "##### ##### #####")])
  with_files(long + short + rib_files("blank", [all_black(a)]), scene)
}

test "a profile by stretches" with scenarios {
  expected = """
    Compactness from core to surface, % by cutoff
    ring    damaged   100   150  spread
    0-100%      6.7  79.5  67.9    11.6  ██████████████▒▒····

    Compactness along the rib, % by cutoff
    stretch            damaged   100   150  spread
    0-50% (2 to 5)         0.0  80.0  68.3    11.7  ██████████████▒▒····
    50-100% (6 to 10)     13.3  78.8  67.3    11.5  █████████████▒▒▒····
    whole rib              6.7  79.5  67.9    11.6  ██████████████▒▒····
    █ bone at every cutoff   ▒ depends on the cutoff   · never bone

    Bending strength in the stiffest direction, px³ by cutoff
    stretch       damaged    100    150  spread
    0-50% (3)         0.0  9.548  8.707   0.841
    50-100% (10)      6.7  6.796  5.585   1.212

    Bending strength across the stiffest direction, px³ by cutoff
    stretch       damaged    100    150  spread
    0-50% (3)         0.0  5.082  4.853   0.229
    50-100% (10)      6.7  5.944  3.606   2.339

    Stiffest direction, degrees counterclockwise from the right by cutoff
    stretch       damaged  100    150  spread  ratio
    0-50% (3)         0.0  7.3    8.3     1.0   2.62
    50-100% (10)      6.7  0.0  168.8    11.2   2.18
    ratio: stiffest over least stiff, at its lowest. Near 1, the direction means little.

    Center of the bone, x,y in px from the top left by cutoff
    stretch       damaged      100      150   spread
    0-50% (3)         0.0  2.6,1.6  2.7,1.6  0.1,0.0
    50-100% (10)      6.7  2.1,1.5  2.3,1.4  0.1,0.1

    """

  with_stretched_ribs(() => {
    expect run_command("profile long -c 100,150 --rings 1 --stretches 2")
      == CommandResult { stdout: expected }
  })
}

test "a stretch may be empty, or have nothing outlined or nothing intact" with scenarios {
  expected = """
    Compactness from core to surface, % by cutoff
    ring    damaged   100   150  spread
    0-100%     50.0  80.0  66.7    13.3  █████████████▒▒▒····

    Compactness along the rib, % by cutoff
    stretch      damaged   100   150  spread
    0-25% (1)        0.0  80.0  66.7    13.3  █████████████▒▒▒····
    25-50%             -     -     -       -
    50-75% (2)         -     -     -       -
    75-100% (3)    100.0     -     -       -
    whole rib       50.0  80.0  66.7    13.3  █████████████▒▒▒····
    █ bone at every cutoff   ▒ depends on the cutoff   · never bone

    Bending strength in the stiffest direction, px³ by cutoff
    stretch      damaged    100    150  spread
    0-25% (1)        0.0  9.548  6.632   2.916
    75-100% (3)    100.0      -      -       -

    Bending strength across the stiffest direction, px³ by cutoff
    stretch      damaged    100    150  spread
    0-25% (1)        0.0  5.082  5.889   0.806
    75-100% (3)    100.0      -      -       -

    Stiffest direction, degrees counterclockwise from the right by cutoff
    stretch      damaged  100  150  spread  ratio
    0-25% (1)        0.0  7.3  0.0     7.3   2.18
    75-100% (3)    100.0    -    -       -      -
    ratio: stiffest over least stiff, at its lowest. Near 1, the direction means little.

    Center of the bone, x,y in px from the top left by cutoff
    stretch      damaged      100      150   spread
    0-25% (1)        0.0  2.4,1.4  2.1,1.5  0.3,0.1
    75-100% (3)    100.0        -        -        -

    """

  with_stretched_ribs(() => {
    expect run_command("profile short -c 100,150 --rings 1 --stretches 4")
      == CommandResult { stdout: expected }
  })
}

test "a rib with no outlined slice has only empty stretches" with scenarios {
  with_stretched_ribs(() => {
    report = run_command("profile blank -c 100 --stretches 2").stdout
    expect report.contains("\n0-50%            -    -       -\n50-100%          -    -       -\n")
    expect report.ends_with("from the top left by cutoff\nstretch  damaged  100  spread\n")
  })
}

test "a slice that isn't shown doesn't set the decimal places" with scenarios {
  (large, chip) = ("######### ".repeat(9), "#........ " + "......... ".repeat(8))
  with_files(rib_files("rib", [masked(large, chip), clean("## ##")]), () => {
    expect run_command("profile rib -c 100 --stretches 1").stdout
        .count("\n0-100% (2)      0.0  1.333   0.000\n")
      == 2
  })
}

test "the CSV of rings numbers the stretch of each slice that's in one" with scenarios {
  expected = """
    slice,ring,cutoff,bone,cavity,damaged,compactness,stretch
    1,1,100,0,0,0,,
    2,1,100,3,1,0,0.75,1
    3,1,100,0,0,0,,2
    4,1,100,1,3,0,0.25,2

    """

  slices: List<Sketch> = [all_black("#+ .#"), clean("#+ .#"), all_black("#+ .#"), clean("#. ..")]
  with_files(rib_files("rib", slices), () => {
    expect run_command("profile rib -c 100 --rings 1 --stretches 2 --csv rings")
      == CommandResult { stdout: expected }
  })
}

test "the CSV of slices does too, and has no strength where there's no bone" with scenarios {
  expected = """
    slice,cutoff,bone,cavity,damaged,compactness,sum_x,sum_y,sum_xx,sum_xy,sum_yy,center_x,center_y,direction,i_max,i_min,z_stiffest,z_across,unit,stretch
    1,100,12,0,0,1,30,6,110,15,6,1.5,0.5,0,2.25,0.25,1.5,0.5,mm,1
    2,100,0,3,1,0,0,0,0,0,0,,,,,,,,mm,2
    3,100,0,0,0,,0,0,0,0,0,,,,,,,,mm,

    """

  files = rib_files("rib", [clean("###### ######"), masked(".. ..", "#. .."), all_black("## ##")])
  with_files(files, () => {
    expect run_command("profile rib -c 100 --pixel-mm 0.5 --stretches 2 --csv slices")
      == CommandResult { stdout: expected }
  })
}

test "either CSV gains a last column, and is otherwise the same" with scenarios {
  command = "profile long -c 100,150 --rings 2 --csv {each("slices", "rings")}"
  numbers = ["", "1", "1", "1", "1", "2", "2", "2", "2", "2", "", ""]
  with_stretched_ribs(() => {
    expected = run_command(command).stdout.lines().map(line => {
      slice = line.cut(',').0.to_int() else return "{line},stretch"
      "{line},{numbers[slice - 1]}"
    })

    expect expected.size > numbers.size
    expect run_command("{command} --stretches 2").stdout == expected.join("\n") + "\n"
  })
}
