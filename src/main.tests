// Tests of the command line, and the helpers that run the real main on a simulated machine. The
// tests of what it prints are in end_to_end/.
import server/scenarios { CommandResult, run_command, start_command }
import ./samples { drawn }
import ./sketches { File, Sketch, all_black, drawn_file, masked, outlined, rib_files }

pub fn with_files(files: [File], scene: fn()) {
  scenarios.run(
    main,
    autostart: false,
    files: files.map(((path, bytes)) => (path[..], bytes[..])),
    scene,
  )
}

// In `rib`, slice 1 is a tube whose core is partly filled, slice 2 is half damaged, and slice 3 is
// all damaged.
pub fn with_sample_ribs(scene: fn()) {
  rib = rib_files("rib", [
    outlined("99999999 99551199 99111199 99999999", "######## #......# #......# ########"),
    masked("9900 9900 9900 5500", "..## ..## ..## ..##"),
    masked("99 99", "## ##"),
  ])

  others = rib_files("solid", [masked("99 99", ".. ..")])
    + rib_files("dim", [masked("55 59", ".. ..")])
    + rib_files("deep", [Sketch { scan: [[900]], outline: [[255]], damage: [[0]], white: 65_535 }])
    + rib_files("blank", [Sketch { ..all_black("99"), damage: drawn("#.") }])
    + rib_files("named", [masked("9", ".").named(`a,"b"`)])

  misnamed = [
    drawn_file("misnamed/slices/1.pgm", "9"),
    drawn_file("misnamed/outlines/1.pgm", "#"),
    drawn_file("misnamed/masks/1.pgm", "#"),
  ]

  with_files(rib + others + misnamed, scene)
}

pub fn refused(exit_code: u8, message: Str) -> CommandResult {
  CommandResult { exit_code, stderr: "bonefold: {message}\n" }
}

test "a wrong command line" with scenarios {
  with_sample_ribs(() => {
    for arguments in ["profile rib", "profile rib -c 9-3", "profile rib -c 9 --rings 0", "-c 9"] {
      expect run_command(arguments) is CommandResult { exit_code: 2, stdout: "", .. }
    }

    expect run_command("--help").stdout.contains("usage")
  })
}

// These two tie at 40, so a call would be made only if that cutoff were dropped.
test "a second list of cutoffs can't replace the first" with scenarios {
  arguments = each("compare solid dim -c 40 -c 60", "--cutoffs 40 compare solid dim -c 60")
  with_sample_ribs(() => {
    outcome = run_command(arguments)
    expect outcome is CommandResult { exit_code: 2, stdout: "", .. }
    expect outcome.stderr.contains("was given twice")
  })
}

test "a reader that goes away ends the tool with 141" with scenarios {
  with_sample_ribs(() => {
    process = start_command("profile rib -c 50")
    process.close_output()
    expect process.wait_for_exit(1m) == 141
  })
}

test "a comparison's rings and limit on damage need stretches" with scenarios {
  (option, value) = each(("--max-damage", 5), ("--rings", 10))
  with_sample_ribs(() => {
    outcome = run_command("compare solid dim -c 100 {option} {value}")
    expect outcome is CommandResult { exit_code: 2, stdout: "", .. }
    expect outcome.stderr.contains("{option} needs --stretches")
  })
}

test "the ranges of stretches, rings and damage" with scenarios {
  (command, low, high) = each(
    ("profile rib --stretches", 1, 100),
    ("compare rib dim --stretches", 1, 100),
    ("compare rib dim --stretches 2 --rings", 1, 1000),
    ("compare rib dim --stretches 2 --max-damage", 0, 100),
  )

  with_sample_ribs(() => {
    for value in [low, high] { expect run_command("{command} {value} -c 60").exit_code == 0 }
    for value in ["{low - 1}", "{high + 1}", "2.5"] {
      expect run_command("{command} {value} -c 60")
        is CommandResult { exit_code: 2, stdout: "", .. }
    }
  })
}
