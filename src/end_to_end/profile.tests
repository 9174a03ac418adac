// What `profile` prints for each slice, as tables and as CSV.
import server/scenarios { CommandResult, run_command }
import ../main { with_files, with_sample_ribs }
import ../sketches { masked, outlined, rib_files }

// At the cutoff 60, slice 1 is an 8 by 4 box with a 4 by 2 hole, whose strengths are 40 and 20.
test "a profile" with scenarios {
  expected = """
    Compactness from core to surface, % by cutoff
    ring     damaged     40    60  spread
    0-50%       37.5   40.0  20.0    20.0  ████▒▒▒▒············
    50-100%     16.7  100.0  93.3     6.7  ███████████████████▒

    Compactness along the rib, % by cutoff
    slice      damaged     40    60  spread
    1              0.0   81.3  75.0     6.3  ███████████████▒····
    2             50.0  100.0  75.0    25.0  ███████████████▒▒▒▒▒
    3            100.0      -     -       -
    whole rib     23.1   85.0  75.0    10.0  ███████████████▒▒···
    █ bone at every cutoff   ▒ depends on the cutoff   · never bone

    Bending strength in the stiffest direction, px³ by cutoff
    slice  damaged     40     60  spread
    1          0.0  39.71  40.00    0.29
    2         50.0   5.33   1.80    3.53
    3        100.0      -      -       -

    Bending strength across the stiffest direction, px³ by cutoff
    slice  damaged     40     60  spread
    1          0.0  19.64  20.00    0.36
    2         50.0   0.89   0.67    0.22
    3        100.0      -      -       -

    Stiffest direction, degrees counterclockwise from the right by cutoff
    slice  damaged     40    60  spread  ratio
    1          0.0  179.6   0.0     0.4   4.00
    2         50.0   90.0  90.0     0.0   2.25
    3        100.0      -     -       -      -
    ratio: stiffest over least stiff, at its lowest. Near 1, the direction means little.

    Center of the bone, x,y in px from the top left by cutoff
    slice  damaged       40       60   spread
    1          0.0  3.9,2.0  4.0,2.0  0.1,0.0
    2         50.0  1.0,2.0  1.0,1.5  0.0,0.5
    3        100.0        -        -        -

    """

  with_sample_ribs(() => {
    expect run_command("profile rib --cutoffs 60,40 --rings 2")
      == CommandResult { stdout: expected }
  })
}

test "a profile over a range whose steps miss its top" with scenarios {
  expected = """
    Compactness from core to surface, % by cutoff
    ring     damaged    100   140   150  spread
    0-50%        0.0   35.7   7.1   7.1    28.6  █▒▒▒▒▒▒·············
    50-100%      7.7  100.0  95.8  95.8     4.2  ███████████████████▒

    Compactness along the rib, % by cutoff
    slice      damaged   100   140   150  spread
    1              0.0  75.0  65.0  65.0    10.0  █████████████▒▒·····
    2             10.0  77.8  61.1  61.1    16.7  ████████████▒▒▒▒····
    whole rib      5.0  76.3  63.2  63.2    13.2  █████████████▒▒·····
    █ bone at every cutoff   ▒ depends on the cutoff   · never bone

    Bending strength in the stiffest direction, px³ by cutoff
    slice  damaged    100    140    150  spread
    1          0.0  13.69  12.11  12.11    1.57
    2         10.0   9.60   8.92   8.92    0.68

    Bending strength across the stiffest direction, px³ by cutoff
    slice  damaged    100    140    150  spread
    1          0.0  9.937  9.615  9.615   0.322
    2         10.0  6.954  4.530  4.530   2.424

    Stiffest direction, degrees counterclockwise from the right by cutoff
    slice  damaged    100   140   150  spread  ratio
    1          0.0  177.9   2.2   2.2     4.3   1.88
    2         10.0   68.5  54.5  54.5    13.9   1.50
    ratio: stiffest over least stiff, at its lowest. Near 1, the direction means little.

    Center of the bone, x,y in px from the top left by cutoff
    slice  damaged      100      140      150   spread
    1          0.0  3.1,2.0  3.1,2.0  3.1,2.0  0.0,0.0
    2         10.0  2.1,2.8  2.0,2.7  2.0,2.7  0.1,0.1

    """

  files = rib_files("rib", [
    outlined("#####+ #+..## #...+# ######", ".####. #....# #....# .####."),
    masked("#### #+.# #..# #.+# ###+", "##.. .... .... .... ...."),
  ])

  with_files(files, () => {
    expect run_command("profile rib -c 100-150/40 --rings 2") == CommandResult { stdout: expected }
  })
}

test "a pixel's size scales lengths once, and strengths three times" with scenarios {
  with_sample_ribs(() => {
    report = run_command("profile rib -c 60 --pixel-mm 0.5").stdout
    expect report.contains(
      "mm³ by cutoff\nslice  damaged     60  spread\n1          0.0  5.000   0.000"
    )
    expect report.contains("1          0.0  2.00,1.00  0.00,0.00")
    expect run_command("profile rib -c 60 --pixel-mm 0").exit_code == 2
  })
}

test "CSV of the slices, and of their rings" with scenarios {
  slices = """
    slice,cutoff,bone,cavity,damaged,compactness,sum_x,sum_y,sum_xx,sum_xy,sum_yy,center_x,center_y,direction,i_max,i_min,z_stiffest,z_across,unit
    1,60,24,8,0,0.75,84,36,452,126,92,2,1,0,10,2.5,5,2.5,mm
    2,60,6,2,8,0.75,3,6,3,3,10,0.5,0.75,90,0.28125,0.125,0.225,0.08333333333333333,mm
    3,60,0,0,4,,0,0,0,0,0,,,,,,,,mm

    """

  rings = """
    slice,ring,cutoff,bone,cavity,damaged,compactness
    1,1,60,0,8,0,0
    1,2,60,24,0,0,1
    2,1,60,2,0,2,1
    2,2,60,4,2,6,0.6666666666666666
    3,1,60,0,0,4,
    3,2,60,0,0,0,

    """

  with_sample_ribs(() => {
    expect run_command("profile rib -c 60 --pixel-mm 0.5 --csv slices")
      == CommandResult { stdout: slices }
    expect run_command("profile rib -c 60 --rings 2 --csv rings") == CommandResult { stdout: rings }
    expect run_command("profile named -c 60 --rings 1 --csv rings").stdout.lines()[1]
      == `"a,""b""",1,60,1,0,0,1`
  })
}

// The first two have a center that's halfway to an edge, and the others have it on a corner.
test "a tie in where the center is goes the same way in a mirror" with scenarios {
  scans = ["#55 ###", "55# ###", "#5 ##", "## #5"]
  files = rib_files("rib", scans.map(scan => outlined(scan, scan.replace("5", "."))))
  expected = """
    slice,ring,cutoff,bone,cavity,damaged,compactness
    1,1,100,1,0,0,1
    1,2,100,3,0,0,1
    1,3,100,0,0,0,
    2,1,100,1,0,0,1
    2,2,100,3,0,0,1
    2,3,100,0,0,0,
    3,1,100,0,0,0,
    3,2,100,3,0,0,1
    3,3,100,0,0,0,
    4,1,100,0,0,0,
    4,2,100,3,0,0,1
    4,3,100,0,0,0,

    """

  with_files(files, () => {
    expect run_command("profile rib -c 100 --rings 3 --csv rings")
      == CommandResult { stdout: expected }
  })
}
