// Tests of the command line, and the helpers that run the real main on a simulated machine. The
// tests of what it prints are in end_to_end/.
import random
import server/scenarios { CommandResult, run_command, start_command }
import ./counts { Counts }
import ./plain
import ./samples { drawn, painted_over, speckled, valid_mask }
import ./sketches { File, Sketch, all_black, clean, drawn_file, masked, outlined, rib_files }

pub fn with_files(files: [File], scene: fn()) {
  scenarios.run(
    main,
    autostart: false,
    files: files.map(((path, bytes)) => (path[..], bytes[..])),
    scene,
  )
}

// In `rib`, slice 1 is a tube whose core is partly filled, slice 2 is half damaged, and slice 3 is
// all damaged.
pub fn with_sample_ribs(scene: fn()) {
  rib = rib_files("rib", [
    outlined("99999999 99551199 99111199 99999999", "######## #......# #......# ########"),
    masked("9900 9900 9900 5500", "..## ..## ..## ..##"),
    masked("99 99", "## ##"),
  ])

  others = rib_files("solid", [masked("99 99", ".. ..")])
    + rib_files("dim", [masked("55 59", ".. ..")])
    + rib_files("deep", [Sketch { scan: [[900]], outline: [[255]], damage: [[0]], white: 65_535 }])
    + rib_files("blank", [Sketch { ..all_black("99"), damage: drawn("#.") }])
    + rib_files("named", [masked("9", ".").named(`a,"b"`)])

  misnamed = [
    drawn_file("misnamed/slices/1.pgm", "9"),
    drawn_file("misnamed/outlines/1.pgm", "#"),
    drawn_file("misnamed/masks/1.pgm", "#"),
  ]

  with_files(rib + others + misnamed, scene)
}

pub fn refused(exit_code: u8, message: Str) -> CommandResult {
  CommandResult { exit_code, stderr: "bonefold: {message}\n" }
}

test "a comparison" with scenarios {
  expected = """
    Compactness, % by cutoff
    specimen  damaged     40     60  spread
    rib          23.1   85.0   75.0    10.0  ███████████████▒▒···
    solid         0.0  100.0  100.0     0.0  ████████████████████
    dim           0.0  100.0   25.0    75.0  █████▒▒▒▒▒▒▒▒▒▒▒▒▒▒▒
    █ bone at every cutoff   ▒ depends on the cutoff   · never bone

    solid is more compact than rib at every cutoff, by 15.0 to 25.0 points.
    No call on rib and dim: rib leads at 60; dim leads at 40.
    No call on solid and dim: solid leads at 60; they tie at 40.

    """

  with_sample_ribs(() => {
    expect run_command("compare rib solid dim -c 40,60") == CommandResult { stdout: expected }
    expect run_command("compare rib deep -c 40")
      == refused(1, "deep: its white is 65535, but that of rib is 255")
    expect run_command("compare rib -c 40").exit_code == 2
  })
}

test "an empty outline has no numbers, and gets no verdict" with scenarios {
  with_sample_ribs(() => {
    expect run_command("profile blank -c 50").stdout.contains("whole rib        -   -       -\n")
    expect run_command("compare solid blank -c 50").stdout
      .ends_with("blank has no intact pixels.\n")
  })
}

test "a comparison names a slice whose outline is all black" with scenarios {
  expected = """
    Compactness, % by cutoff
    specimen  damaged   100   150  spread
    rib           0.0  75.0  75.0     0.0  ███████████████·····
    other         0.0  50.0  25.0    25.0  █████▒▒▒▒▒··········
    █ bone at every cutoff   ▒ depends on the cutoff   · never bone
    All-black outlines left out of rib: 2.

    rib is more compact than other at every cutoff, by 25.0 to 50.0 points.

    """

  files =
    rib_files("rib", [clean("## #5"), all_black("55 55")]) + rib_files("other", [clean("#+ 55")])
  with_files(files, () => {
    expect run_command("compare rib other -c 100,150") == CommandResult { stdout: expected }
  })
}

test "neighbors that are left out go together, and a wholly damaged one isn't named"
    with scenarios {
  expected = """
    Compactness, % by cutoff
    specimen  damaged   100  spread
    rib          50.0  75.0     0.0  ███████████████·····
    blank           -     -       -
    █ bone at every cutoff   ▒ depends on the cutoff   · never bone
    All-black outlines left out of rib: 1 to 4, 7, 9 to 10.
    All-black outlines left out of blank: a to b.

    No call on rib and blank: blank has no intact pixels.

    """

  counted = [clean("## #5").named("5"), masked("## ##", "## ##").named("8")]
  black = all_black("## ##")
  files = rib_files("rib", [1, 2, 4, 7, 9, 10].map(number => black.named("{number}")) + counted)
    + rib_files("blank", [black.named("a"), black.named("b")])
  with_files(files, () => {
    expect run_command("compare rib blank -c 100") == CommandResult { stdout: expected }
  })
}

test "a wrong command line" with scenarios {
  with_sample_ribs(() => {
    for arguments in ["profile rib", "profile rib -c 9-3", "profile rib -c 9 --rings 0", "-c 9"] {
      expect run_command(arguments) is CommandResult { exit_code: 2, stdout: "", .. }
    }

    expect run_command("--help").stdout.contains("usage")
  })
}

// These two tie at 40, so a call would be made only if that cutoff were dropped.
test "a second list of cutoffs can't replace the first" with scenarios {
  arguments = each("compare solid dim -c 40 -c 60", "--cutoffs 40 compare solid dim -c 60")
  with_sample_ribs(() => {
    outcome = run_command(arguments)
    expect outcome is CommandResult { exit_code: 2, stdout: "", .. }
    expect outcome.stderr.contains("was given twice")
  })
}

test "a reader that goes away ends the tool with 141" with scenarios {
  with_sample_ribs(() => {
    process = start_command("profile rib -c 50")
    process.close_output()
    expect process.wait_for_exit(1m) == 141
  })
}

// Slices that differ in size, and so in weight. Each is outlined, and has a damage mask.
fn any_damaged_slices(edit rng: random.Rng) -> List<Sketch> {
  List.filled_by(1 + rng.below(3), _ => {
    (width, height) = (1 + rng.below(6), 1 + rng.below(6))
    scan = speckled(edit rng, width, height, rng.float())
    damage = valid_mask(speckled(edit rng, width, height, 0.3))
    Sketch { scan, outline: painted_over(scan, 1), damage }
  })
}

test "from files to what's printed, counts and calls match the plain version" (seed: Int)
    with scenarios {
  var rng = random.new(seed), files = List<File>()
  names = ["a", "b", "c"]
  specimens = names.map(_ => any_damaged_slices(edit rng))
  for i, name in names { files.append(rib_files(name, specimens[i])) }
  counted = specimens.map(slices => plain_rib(slices, 2))

  var rows = List<Text>()
  for at, rings in counted[0] {
    for index, ring in rings {
      for i, cutoff in [60, 140] {
        bone = ring.bone[i]
        rows.push("{at + 1},{index + 1},{cutoff},{bone},{ring.intact - bone},{ring.damaged}")
      }
    }
  }

  with_files(files, () => {
    sheet = run_command("profile a -c 140,60 --rings 2 --csv rings").stdout
    expect sheet.lines()[1..].map(line => "{line.cut_last(',').0}") == rows

    report = run_command("compare a b c -c 140,60").stdout
    areas = counted.map(rib => rib.flat_map(rings => rings))
    for a, a_name in names {
      for b, b_name in names {
        holds = [0, 1].all(i => compactness(areas[a], i) > compactness(areas[b], i))
        expect report.count("{a_name} is more compact than {b_name}") == Int(holds)
      }
    }
  })
}

type Kind = intact | damaged | all_black

// Reads a list such as "1 to 3, 7" back into its numbers. Neighbors have to be written together.
fn numbers_in(list: Str) -> List<Int> {
  var numbers = List<Int>()
  for stretch in list.split_text(", ") {
    ends = stretch.split_text(" to ").map(name => name.to_int() else panic("a name is a number"))
    (first, last) = (ends[0], ends[ends.size - 1])
    expect ends.size == 1 + Int(first < last) and numbers.last() != first - 1
    for number in first..=last { numbers.push(number) }
  }

  numbers
}

test "each compared slice is counted or said to be left out, and never both" (seed: Int)
    with scenarios {
  var rng = random.new(seed), files = List<File>()
  ribs = ["b", "a"].map(rib => {
    (rib, List.filled_by(1 + rng.below(12), _ => Kind.all[rng.below(3)]))
  })

  // Slice i is one pixel of brightness i, so the cutoffs show which slices were counted.
  for (rib, kinds) in ribs {
    files.append(rib_files(rib, List.filled_by(kinds.size, i => {
      is_outlined = kinds[i] != :all_black
      is_masked = kinds[i] == :damaged or (not is_outlined and rng.chance(0.5))
      Sketch { name: "{i}", scan: [[i]], outline: [[Int(is_outlined)]], damage: [[Int(is_masked)]] }
    })))
  }

  with_files(files, () => {
    lines = run_command("compare b a -c 0-11/1").stdout.lines()
    var next = 5  // The line under the legend.
    for row, (rib, kinds) in ribs {
      intact = kinds.count(kind => kind == :intact)
      for cutoff, cell in lines[2 + row].words().list()[2..14] {
        bone = kinds[min(cutoff, kinds.size)..].count(kind => kind == :intact)
        expect cell == if intact == 0 { "-" } else { (F64(100 * bone) / F64(intact)).to_fixed(1) }
      }

      left_out = List.filled_by(kinds.size, i => Int(i)).filter(i => kinds[i] == :all_black)
      if left_out.is_empty() { continue }
      list = lines[next].strip_prefix("All-black outlines left out of {rib}: ")?.strip_suffix(".")
      expect list.map(text => numbers_in(text)) == left_out
      next += 1
    }

    expect lines[next] == ""
  })
}

const dense = "###### ###+## ##..## ##.+## ###### ######"
const middling = "###### ##++## #+..+# #...+# ##.+## ######"
const hollow = "###### #+..+# #....# #....# #+..## ######"
const crushed_core = "...... ...... ..##.. ..#... ...... ......"

test "a rib with its core masked doesn't beat its own scan" with scenarios {
  expected = """
    0-100%: Compactness, % by cutoff
    specimen  unused    100   150  spread
    clean       11.1  100.0  96.9     3.1  ███████████████████▒
    crushed     11.1  100.0  96.9     3.1  ███████████████████▒
    █ bone at every cutoff   ▒ depends on the cutoff   · never bone
    Rings not shared: 1.

    0-100%: No call on clean and crushed: they tie at every cutoff.

    Whole rib: Compactness, % by cutoff
    specimen  unused    100   150  spread
    clean       11.1  100.0  96.9     3.1  ███████████████████▒
    crushed     11.1  100.0  96.9     3.1  ███████████████████▒
    █ bone at every cutoff   ▒ depends on the cutoff   · never bone

    Whole rib: No call on clean and crushed: they tie at every cutoff.

    """

  files = rib_files("clean", [clean(dense)]) + rib_files("crushed", [masked(dense, crushed_core)])
  with_files(files, () => {
    expect run_command("compare clean crushed -c 100,150 --stretches 1 --rings 3 --max-damage 0")
      == CommandResult { stdout: expected }
  })
}

test "one specimen's damage takes a zone from them all" with scenarios {
  expected = """
    0-50%: Compactness, % by cutoff
    specimen  unused   100   150  spread
    a            0.0  91.7  86.1     5.6  █████████████████▒··
    b            0.0  66.7  58.3     8.3  ████████████▒·······
    c            0.0  83.3  66.7    16.7  █████████████▒▒▒▒···
    █ bone at every cutoff   ▒ depends on the cutoff   · never bone

    0-50%: a is more compact than b at every cutoff, by 25.0 to 27.8 points.
    0-50%: a is more compact than c at every cutoff, by 8.3 to 19.4 points.
    0-50%: c is more compact than b at every cutoff, by 8.3 to 16.7 points.

    50-100%: Compactness, % by cutoff
    specimen  unused    100    150  spread
    a           44.4  100.0  100.0     0.0  ████████████████████
    b           44.4  100.0  100.0     0.0  ████████████████████
    c           44.4  100.0  100.0     0.0  ████████████████████
    █ bone at every cutoff   ▒ depends on the cutoff   · never bone
    Rings not shared: 1 to 2.

    50-100%: No call on a and b: they tie at every cutoff.
    50-100%: No call on a and c: they tie at every cutoff.
    50-100%: No call on b and c: they tie at every cutoff.

    Whole rib: Compactness, % by cutoff
    specimen  unused   100   150  spread
    a           22.2  94.6  91.1     3.6  ██████████████████▒·
    b           29.6  84.2  80.3     3.9  ████████████████▒···
    c           22.2  89.3  78.6    10.7  ████████████████▒▒··
    █ bone at every cutoff   ▒ depends on the cutoff   · never bone
    All-black outlines left out of a: 1, 4 to 5.

    Whole rib: a is more compact than b at every cutoff, by 10.4 to 10.8 points.
    Whole rib: a is more compact than c at every cutoff, by 5.4 to 12.5 points.
    Whole rib: No call on b and c: b leads at 150; c leads at 100.

    """

  chips = "...... .#.... ..#... ...... ...... ......"
  var files = rib_files("a", [
    all_black(hollow),
    clean(dense),
    clean(hollow),
    all_black(hollow),
    all_black(hollow),
  ])
  files.append(rib_files("b", [clean(hollow), clean(dense), clean(middling)]))
  files.append(rib_files("c", [clean(middling), masked(middling, chips)]))
  with_files(files, () => {
    expect run_command("compare a b c -c 100,150 --stretches 2 --rings 3")
      == CommandResult { stdout: expected }
  })
}

test "by default, a zone is shared if at most 5% of its pooled pixels are damaged" with scenarios {
  expected = """
    0-100%: Compactness, % by cutoff
    specimen  unused   100   150  spread
    a           36.1  87.0  82.6     4.3  █████████████████···
    b           33.3  83.3  83.3     0.0  █████████████████···
    █ bone at every cutoff   ▒ depends on the cutoff   · never bone
    Rings not shared: 2.

    0-100%: No call on a and b: a leads at 100; b leads at 150.

    Whole rib: Compactness, % by cutoff
    specimen  unused   100   150  spread
    a           36.1  87.0  82.6     4.3  █████████████████···
    b           33.3  83.3  83.3     0.0  █████████████████···
    █ bone at every cutoff   ▒ depends on the cutoff   · never bone

    Whole rib: No call on a and b: a leads at 100; b leads at 150.

    """

  chips = "##.... .##... ...... ...... ...... ......"
  files = rib_files("a", [masked(dense, chips), clean(dense)]) + rib_files("b", [clean(middling)])
  with_files(files, () => {
    expect run_command("compare a b -c 100,150 --stretches 1 --rings 3")
      == CommandResult { stdout: expected }
  })
}

test "a zone that's empty or wholly damaged is never shared" with scenarios {
  expected = """
    0-33.3%: Compactness, % by cutoff
    specimen  unused    100   150  spread
    short       11.1  100.0  96.9     3.1  ███████████████████▒
    long        11.1   93.8  75.0    18.8  ███████████████▒▒▒▒·
    █ bone at every cutoff   ▒ depends on the cutoff   · never bone
    Rings not shared: 1.

    0-33.3%: short is more compact than long at every cutoff, by 6.3 to 21.9 points.

    33.3-66.7%: Compactness, % by cutoff
    specimen  unused  100  150  spread
    short          -    -    -       -
    long       100.0    -    -       -
    █ bone at every cutoff   ▒ depends on the cutoff   · never bone
    Rings not shared: 1 to 3.

    33.3-66.7%: No call on short and long: no zone is shared.

    66.7-100%: Compactness, % by cutoff
    specimen  unused    100   150  spread
    short        8.3  100.0  93.9     6.1  ███████████████████▒
    long         0.0   66.7  58.3     8.3  ████████████▒·······
    █ bone at every cutoff   ▒ depends on the cutoff   · never bone

    66.7-100%: short is more compact than long at every cutoff, by 33.3 to 35.6 points.

    Whole rib: Compactness, % by cutoff
    specimen  unused    100   150  spread
    short        9.7  100.0  95.4     4.6  ███████████████████▒
    long        37.0   79.4  66.2    13.2  █████████████▒▒▒····
    █ bone at every cutoff   ▒ depends on the cutoff   · never bone

    Whole rib: short is more compact than long at every cutoff, by 20.6 to 29.2 points.

    """

  whole_core = "...... ...... ..##.. ..##.. ...... ......"
  var files = rib_files("short", [masked(dense, whole_core), masked(dense, crushed_core)])
  files.append(rib_files("long", [clean(middling), clean(dense), clean(hollow)]))
  with_files(files, () => {
    expect run_command("compare short long -c 100,150 --stretches 3 --rings 3 --max-damage 100")
      == CommandResult { stdout: expected }
  })
}

test "a rib with no outlined slice leaves no zone to share" with scenarios {
  expected = """
    All-black outlines left out of blank: 1.

    Whole rib: No call on solid and dim: no zone is shared.
    Whole rib: No call on solid and blank: no zone is shared.
    Whole rib: No call on dim and blank: no zone is shared.

    """

  with_sample_ribs(() => {
    report = run_command("compare solid dim blank -c 60 --stretches 1").stdout
    expect report.contains("bone\nRings not shared: 1 to 10.\n\n") and report.ends_with(expected)
  })
}

test "stretches aren't compared across different values for white" with scenarios {
  with_sample_ribs(() => {
    expect run_command("compare rib deep -c 40 --stretches 2")
      == refused(1, "deep: its white is 65535, but that of rib is 255")
  })
}

test "a comparison's rings and limit on damage need stretches" with scenarios {
  (option, value) = each(("--max-damage", 5), ("--rings", 10))
  with_sample_ribs(() => {
    outcome = run_command("compare solid dim -c 100 {option} {value}")
    expect outcome is CommandResult { exit_code: 2, stdout: "", .. }
    expect outcome.stderr.contains("{option} needs --stretches")
  })
}

test "the ranges of stretches, rings and damage" with scenarios {
  (command, low, high) = each(
    ("profile rib --stretches", 1, 100),
    ("compare rib dim --stretches", 1, 100),
    ("compare rib dim --stretches 2 --rings", 1, 1000),
    ("compare rib dim --stretches 2 --max-damage", 0, 100),
  )

  with_sample_ribs(() => {
    for value in [low, high] { expect run_command("{command} {value} -c 60").exit_code == 0 }
    for value in ["{low - 1}", "{high + 1}", "2.5"] {
      expect run_command("{command} {value} -c 60")
        is CommandResult { exit_code: 2, stdout: "", .. }
    }
  })
}

// Slices of several sizes, some with all-black outlines.
fn any_slices(edit rng: random.Rng) -> List<Sketch> {
  List.filled_by(1 + rng.below(9), _ => {
    (width, height) = (2 + rng.below(5), 2 + rng.below(5))
    outline = List.filled(height, List.filled(width, Int(rng.chance(0.75))))
    Sketch { scan: speckled(edit rng, width, height, rng.float()), outline }
  })
}

// The same slices, with new damage masks.
fn with_any_damage(edit rng: random.Rng, slices: [Sketch]) -> List<Sketch> {
  slices.map(slice => {
    chance = [0.0, 0.0, 0.0, 0.03, 0.2, 1.0][rng.below(6)]
    damage = valid_mask(speckled(edit rng, slice.scan[0].size, slice.scan.size, chance))
    Sketch { ..slice, damage }
  })
}

// The plain version's counts, at the cutoffs 60 and 140.
fn plain_rib(slices: [Sketch], ring_count: Int) -> plain.Rib {
  slices.map(slice => {
    damage = slice.damage else painted_over(slice.scan, 0)
    (rings, _) = plain.measure(slice.scan, slice.outline, damage, [60, 140], ring_count)
      else panic("a box has a core")
    rings
  })
}

fn share(part: Int, whole: Int) -> F64 { F64(100 * part) / F64(whole) }

// With no intact pixels this is NaN, which is neither more nor less than any other.
fn compactness(areas: [Counts], cutoff: Int) -> F64 {
  share(areas.sum(area => area.bone[cutoff]), areas.sum(area => area.intact))
}

// Checks a row's share of pixels that weren't counted, and its compactness at both cutoffs.
fn expect_row(line: Str, label: Str, counted: [Counts], all: [Counts]) {
  pixels = plain.pixels_in(all)
  unused = share(pixels - counted.sum(area => area.intact), pixels)
  cells = [unused, compactness(counted, 0), compactness(counted, 1)].map(
    value => if value.is_nan() { "-" } else { value.to_fixed(1) }
  )
  expect line.words().list().join(" ").starts_with("{label} {cells.join(" ")} ")
}

test "a profile's stretches match the plain version" (seed: Int) with scenarios {
  var rng = random.new(seed)
  slices = with_any_damage(edit rng, any_slices(edit rng))
  (rib, count) = (plain_rib(slices, 3), [1, 2, 4, 5][rng.below(4)])
  with_files(rib_files("a", slices), () => {
    report = run_command("profile a -c 60,140 --stretches {count}").stdout
    parts = report.split_text("\n\n").map(part => part.lines())
    var shown = List<Text>(), pooled = List<Counts>()
    for stretch in 0..count {
      name = "{100 * stretch / count}-{100 * (stretch + 1) / count}%"
      inside = plain.slices_in(rib, stretch, count)
      ends = [inside.first(), inside.last()].filter_map(end => end.map(at => "{at + 1}"))
      label = if inside.is_empty() { name } else { "{name} ({Set.of(ends).keys().join(" to ")})" }
      areas = inside.flat_map(at => rib[at])
      expect_row(parts[1][2 + stretch], label, areas, areas)
      pooled.append(areas)
      if plain.least_damaged(rib, inside) is some(at) { shown.push("{name} ({at + 1}") }
    }

    expect_row(parts[1][2 + count], "whole rib", pooled, pooled)
    for part in parts[2..6] {
      expect part.filter(line => line.contains("%")).map(line => "{line.cut(')').0}") == shown
    }
  })
}

fn paragraphs(arguments: Str) -> List<List<Text>> {
  report = run_command(arguments).stdout
  report.split_text("\n\n").map(part => part.lines().map(line => "{line}"))
}

// What `--rank` should print in place of one place's sentences.
fn plain_ranking(names: [Text], counted: [List<Counts>], sentences: [Text]) -> List<Text> {
  pooled = counted.map(areas => Counts {
    intact: areas.sum(area => area.intact),
    damaged: 0,
    bone: [0, 1].map(i => areas.sum(area => area.bone[i])),
  })

  place = sentences[0].cut(':').0
  ranks = plain.ranks(pooled).map(rank => rank.map(at => names[at]))
  unranked = names.filter(name => not ranks.any(rank => rank.has(name)))
  var lines = List<Text>(), next = 0
  if not ranks.is_empty() {
    lines.push("{place}: Most to least compact: {ranks.map(rank => rank.join(", ")).join(" > ")}.")
  }

  if not unranked.is_empty() {
    lines.push("{place}: Nothing to rank in {unranked.join(", ")}.")
  }

  for i, a in names {
    for b in names[i + 1..] {
      if ranks.any(rank => rank.has(a) and rank.has(b)) { lines.push(sentences[next]) }
      next += 1
    }
  }

  lines
}

test "a comparison's zones, counts and calls match the plain version" (seed: Int) with scenarios {
  var rng = random.new(seed), files = List<File>()
  names = ["a", "b", "c"]
  specimens = names.map(_ => with_any_damage(edit rng, any_slices(edit rng)))
  for i, name in names { files.append(rib_files(name, specimens[i])) }
  ribs = specimens.map(slices => plain_rib(slices, 3))
  (count, limit) = (1 + rng.below(4), [0, 5, 25, 50, 100][rng.below(5)])
  var order = [0, 1, 2]
  rng.shuffle(edit order)
  options = "-c 60,140 --rings 3 --stretches {count} --max-damage {limit}"
  with_files(files, () => {
    given = order.map(i => "{names[i]}")
    parts = paragraphs("compare {given.join(" ")} {options}")
    ranked_parts = paragraphs("compare {given.join(" ")} {options} --rank")
    expect parts.size == 2 * (count + 1) and ranked_parts.size == parts.size

    // The last place is the whole rib.
    for place in 0..=count {
      var counted = ribs.map(_ => List<Counts>()), all = ribs.map(_ => List<Counts>())
      var unshared = List<Int>()
      for stretch in 0..count {
        if place != stretch and place != count { continue }
        for ring in 0..3 {
          is_shared = plain.is_shared(ribs, stretch, count, ring, limit)
          if not is_shared and place == stretch { unshared.push(ring + 1) }
          for i, rib in ribs {
            all[i].append(plain.zone(rib, stretch, count, ring))
            if is_shared { counted[i].append(plain.zone(rib, stretch, count, ring)) }
          }
        }
      }

      (rows, verdicts) = (parts[2 * place], parts[2 * place + 1])
      listed = rows.filter_map(line => line.strip_prefix("Rings not shared: ")?.strip_suffix("."))
      expect listed.flat_map(list => numbers_in(list)) == unshared
      for row, a in order {
        expect_row(rows[2 + row], names[a], counted[a], all[a])
        for b in order {
          holds = [0, 1].all(i => compactness(counted[a], i) > compactness(counted[b], i))
          call = ": {names[a]} is more compact than {names[b]}"
          expect verdicts.count(line => line.contains(call)) == Int(holds)
        }
      }

      expect ranked_parts[2 * place] == rows
      expect ranked_parts[2 * place + 1]
        == plain_ranking(given, order.map(i => counted[i]), verdicts)
    }
  })
}

test "with no damage allowed, masks alone never make a call" (seed: Int) with scenarios {
  var rng = random.new(seed), files = List<File>()
  (slices, count) = (any_slices(edit rng), 1 + rng.below(6))
  for name in ["a", "b"] {
    files.append(rib_files(name, with_any_damage(edit rng, slices)))
  }

  options = "-c {rng.below(256)} --stretches {count} --rings {1 + rng.below(6)} --max-damage 0"
  with_files(files, () => {
    report = run_command("compare a b {options}").stdout
    expect report.count(": No call on a and b: ") == count + 1
    expect not report.contains("more compact") and not report.contains("leads")
  })
}

test "the whole rib pools pixels, so its call can go against every stretch's" with scenarios {
  var files = rib_files("a", [clean("##"), clean("#... #...")])
  files.append(rib_files("b", [clean("###. ###."), clean("..")]))
  with_files(files, () => {
    lines = run_command("compare a b -c 100 --stretches 2 --rings 1").stdout.lines()
    expect lines.filter(line => line.contains("more compact")) == [
      "0-50%: a is more compact than b at every cutoff, by 25.0 points.",
      "50-100%: a is more compact than b at every cutoff, by 25.0 points.",
      "Whole rib: b is more compact than a at every cutoff, by 20.0 points.",
    ]
  })
}

// A scan of 4 by 4, in which this many pixels are bone at 150, and two more are at 100.
fn scan_with_bone(bright: Size) -> Text {
  pixels = ("#".repeat(bright) + "++").pad_end(16, '.')
  List.filled_by(4, row => "{pixels[4 * row..4 * row + 4]}").join(" ")
}

// The files of a specimen that has such a scan for each slice.
fn rib_with_bone(rib: Str, slices: [Size]) -> List<File> {
  rib_files(rib, slices.map(bright => clean(scan_with_bone(bright))))
}

const all_damaged = "#### #### #### ####"

test "a ranking takes the place of the sentences" with scenarios {
  expected = """
    Compactness, % by cutoff
    specimen  damaged   100   150  spread
    a             0.0  62.5  50.0    12.5  ██████████▒▒▒·······
    b             0.0  87.5  75.0    12.5  ███████████████▒▒▒··
    c             0.0  37.5  25.0    12.5  █████▒▒▒············
    █ bone at every cutoff   ▒ depends on the cutoff   · never bone

    Most to least compact: b > a > c.

    """

  files = rib_with_bone("a", [8]) + rib_with_bone("b", [12]) + rib_with_bone("c", [4])
  with_files(files, () => {
    expect run_command("compare a b c -c 100,150 --rank") == CommandResult { stdout: expected }
  })
}

test "ribs that tie share a rank in the order given, and keep their sentence" with scenarios {
  expected = """
    Compactness, % by cutoff
    specimen  damaged   100   150  spread
    d             0.0  62.5  50.0    12.5  ██████████▒▒▒·······
    c             0.0  37.5  25.0    12.5  █████▒▒▒············
    b             0.0  87.5  75.0    12.5  ███████████████▒▒▒··
    a             0.0  62.5  50.0    12.5  ██████████▒▒▒·······
    █ bone at every cutoff   ▒ depends on the cutoff   · never bone

    Most to least compact: b > d, a > c.
    No call on d and a: they tie at every cutoff.

    """

  files = rib_with_bone("a", [6, 10])
    + rib_with_bone("b", [12])
    + rib_with_bone("c", [4])
    + rib_with_bone("d", [8])
  with_files(files, () => {
    expect run_command("compare d c b a -c 100,150 --rank") == CommandResult { stdout: expected }
  })
}

test "a ranking doesn't round" with scenarios {
  expected = """
    Compactness, % by cutoff
    specimen  damaged   100   150  spread
    a             1.6  98.4  98.4     0.0  ████████████████████
    b             0.0  98.4  98.4     0.0  ████████████████████
    █ bone at every cutoff   ▒ depends on the cutoff   · never bone

    Most to least compact: b > a.

    """

  (scan, chip) = ("######## ".repeat(7) + "#######.", "#......." + " ........".repeat(7))
  files = rib_files("a", [masked(scan, chip)]) + rib_files("b", [clean(scan)])
  with_files(files, () => {
    expect run_command("compare a b -c 100,150 --rank") == CommandResult { stdout: expected }
  })
}

test "ribs with no intact pixels aren't ranked, and one with no bone is" with scenarios {
  expected = """
    Compactness, % by cutoff
    specimen  damaged   100   150  spread
    f           100.0     -     -       -
    a             0.0   0.0   0.0     0.0  ····················
    e               -     -     -       -
    b             0.0  87.5  75.0    12.5  ███████████████▒▒▒··
    █ bone at every cutoff   ▒ depends on the cutoff   · never bone
    All-black outlines left out of e: 1.

    Most to least compact: b > a.
    Nothing to rank in f, e.

    """

  var files = rib_files("a", [clean(".... .... .... ....")]) + rib_with_bone("b", [12])
  files.append(rib_files("e", [all_black(scan_with_bone(8))]))
  files.append(rib_files("f", [masked(scan_with_bone(8), all_damaged)]))
  with_files(files, () => {
    expect run_command("compare f a e b -c 100,150 --rank") == CommandResult { stdout: expected }
  })
}

test "a ranking may have just one name" with scenarios {
  expected = """
    Compactness, % by cutoff
    specimen  damaged   100   150  spread
    a           100.0     -     -       -
    b             0.0  87.5  75.0    12.5  ███████████████▒▒▒··
    █ bone at every cutoff   ▒ depends on the cutoff   · never bone

    Most to least compact: b.
    Nothing to rank in a.

    """

  files = rib_files("a", [masked(scan_with_bone(8), all_damaged)]) + rib_with_bone("b", [12])
  with_files(files, () => {
    expect run_command("compare a b -c 100,150 --rank") == CommandResult { stdout: expected }
  })
}

// By their means alone these would be top > b > murky > a > end, but murky leads b at 100.
test "a call within a rank is left to its sentence" with scenarios {
  expected = """
    Most to least compact: top > b, murky, a > end.
    b is more compact than a at every cutoff, by 12.5 points.
    No call on a and murky: a leads at 150; murky leads at 100.
    No call on b and murky: b leads at 150; murky leads at 100.

    """

  var files = rib_with_bone("a", [6]) + rib_with_bone("b", [8])
  files.append(rib_with_bone("top", [14]) + rib_with_bone("end", [1]))
  files.append(rib_files("murky", [clean("###+ ++++ ++++ +...")]))
  with_files(files, () => {
    report = run_command("compare a end b top murky -c 100,150 --rank").stdout
    expect report.cut_text("\n\n").1 == expected
  })
}

test "a cracked rib ties with its mirror image" with scenarios {
  crack = "...... ...... ..##.. ...... ...... ......"
  var files = rib_files("left", [masked("###### ###### #..### #..### ###### ######", crack)])
  files.append(rib_files("right", [masked("###### ###### ###..# ###..# ###### ######", crack)]))
  expected = """
    0-100%: Compactness, % by cutoff
    specimen  unused    100  spread
    left        44.4  100.0     0.0  ████████████████████
    right       44.4  100.0     0.0  ████████████████████
    █ bone at every cutoff   ▒ depends on the cutoff   · never bone
    Rings not shared: 1.

    0-100%: Most to least compact: left, right.
    0-100%: No call on left and right: they tie at every cutoff.

    Whole rib: Compactness, % by cutoff
    specimen  unused    100  spread
    left        44.4  100.0     0.0  ████████████████████
    right       44.4  100.0     0.0  ████████████████████
    █ bone at every cutoff   ▒ depends on the cutoff   · never bone

    Whole rib: Most to least compact: left, right.
    Whole rib: No call on left and right: they tie at every cutoff.

    """

  with_files(files, () => {
    expect run_command("compare left right -c 100 --stretches 1 --rings 2 --rank")
      == CommandResult { stdout: expected }
  })
}

// The first two have a center that's halfway to an edge, and the others have it on a corner.
test "a tie in where the center is goes the same way in a mirror" with scenarios {
  scans = ["#55 ###", "55# ###", "#5 ##", "## #5"]
  files = rib_files("rib", scans.map(scan => outlined(scan, scan.replace("5", "."))))
  expected = """
    slice,ring,cutoff,bone,cavity,damaged,compactness
    1,1,100,1,0,0,1
    1,2,100,3,0,0,1
    1,3,100,0,0,0,
    2,1,100,1,0,0,1
    2,2,100,3,0,0,1
    2,3,100,0,0,0,
    3,1,100,0,0,0,
    3,2,100,3,0,0,1
    3,3,100,0,0,0,
    4,1,100,0,0,0,
    4,2,100,3,0,0,1
    4,3,100,0,0,0,

    """

  with_files(files, () => {
    expect run_command("profile rib -c 100 --rings 3 --csv rings")
      == CommandResult { stdout: expected }
  })
}

test "a profile has no ranking" with scenarios {
  with_files(rib_with_bone("a", [8]), () => {
    outcome = run_command("profile a -c 100 --rank")
    expect outcome is CommandResult { exit_code: 2, stdout: "", .. }
    expect outcome.stderr.contains("--rank")
  })
}

test "each stretch and the whole rib get their own ranking" with scenarios {
  expected = """
    0-50%: Compactness, % by cutoff
    specimen  unused    100   150  spread
    a            0.0  100.0  87.5    12.5  ██████████████████▒▒
    b            0.0   62.5  50.0    12.5  ██████████▒▒▒·······
    c            0.0   37.5  25.0    12.5  █████▒▒▒············
    █ bone at every cutoff   ▒ depends on the cutoff   · never bone

    0-50%: Most to least compact: a > b > c.

    50-100%: Compactness, % by cutoff
    specimen  unused   100   150  spread
    a            0.0  50.0  37.5    12.5  ████████▒▒··········
    b            0.0  37.5  25.0    12.5  █████▒▒▒············
    c            0.0  87.5  75.0    12.5  ███████████████▒▒▒··
    █ bone at every cutoff   ▒ depends on the cutoff   · never bone

    50-100%: Most to least compact: c > a > b.

    Whole rib: Compactness, % by cutoff
    specimen  unused   100   150  spread
    a            0.0  75.0  62.5    12.5  █████████████▒▒·····
    b            0.0  50.0  37.5    12.5  ████████▒▒··········
    c            0.0  62.5  50.0    12.5  ██████████▒▒▒·······
    █ bone at every cutoff   ▒ depends on the cutoff   · never bone

    Whole rib: Most to least compact: a > c > b.

    """

  files = rib_with_bone("a", [14, 6]) + rib_with_bone("b", [8, 4]) + rib_with_bone("c", [4, 12])
  with_files(files, () => {
    expect run_command("compare a b c -c 100,150 --stretches 2 --rings 1 --rank")
      == CommandResult { stdout: expected }
  })
}

test "a stretch with no shared zone has nothing to rank" with scenarios {
  expected = """
    0-50%: Compactness, % by cutoff
    specimen  unused  100  150  spread
    a          100.0    -    -       -
    b          100.0    -    -       -
    █ bone at every cutoff   ▒ depends on the cutoff   · never bone
    Rings not shared: 1.

    0-50%: Nothing to rank in a, b.

    50-100%: Compactness, % by cutoff
    specimen  unused   100   150  spread
    a            0.0  50.0  37.5    12.5  ████████▒▒··········
    b            0.0  62.5  50.0    12.5  ██████████▒▒▒·······
    █ bone at every cutoff   ▒ depends on the cutoff   · never bone

    50-100%: Most to least compact: b > a.

    Whole rib: Compactness, % by cutoff
    specimen  unused   100   150  spread
    a           50.0  50.0  37.5    12.5  ████████▒▒··········
    b           50.0  62.5  50.0    12.5  ██████████▒▒▒·······
    █ bone at every cutoff   ▒ depends on the cutoff   · never bone

    Whole rib: Most to least compact: b > a.

    """

  files = rib_files("a", [
    masked(scan_with_bone(14), "#### .... .... ...."),
    clean(scan_with_bone(6)),
  ]) + rib_with_bone("b", [2, 8])
  with_files(files, () => {
    expect run_command("compare a b -c 100,150 --stretches 2 --rings 1 --rank")
      == CommandResult { stdout: expected }
  })
}
