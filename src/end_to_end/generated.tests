// What's printed for generated ribs, mostly against the plain version.
import random
import server/scenarios { run_command }
import ../counts { Counts }
import ../main { with_files }
import ../plain
import ../samples { painted_over, speckled, valid_mask }
import ../sketches { File, Sketch, rib_files }

type Kind = intact | damaged | all_black

// Slices that differ in size, and so in weight. Each is outlined, and has a damage mask.
fn any_damaged_slices(edit rng: random.Rng) -> List<Sketch> {
  List.filled_by(1 + rng.below(3), _ => {
    (width, height) = (1 + rng.below(6), 1 + rng.below(6))
    scan = speckled(edit rng, width, height, rng.float())
    damage = valid_mask(speckled(edit rng, width, height, 0.3))
    Sketch { scan, outline: painted_over(scan, 1), damage }
  })
}

// Slices of several sizes, some with all-black outlines.
fn any_slices(edit rng: random.Rng) -> List<Sketch> {
  List.filled_by(1 + rng.below(9), _ => {
    (width, height) = (2 + rng.below(5), 2 + rng.below(5))
    outline = List.filled(height, List.filled(width, Int(rng.chance(0.75))))
    Sketch { scan: speckled(edit rng, width, height, rng.float()), outline }
  })
}

// The same slices, with new damage masks.
fn with_any_damage(edit rng: random.Rng, slices: [Sketch]) -> List<Sketch> {
  slices.map(slice => {
    chance = [0.0, 0.0, 0.0, 0.03, 0.2, 1.0][rng.below(6)]
    damage = valid_mask(speckled(edit rng, slice.scan[0].size, slice.scan.size, chance))
    Sketch { ..slice, damage }
  })
}

// The plain version's counts, at the cutoffs 60 and 140.
fn plain_rib(slices: [Sketch], ring_count: Int) -> plain.Rib {
  slices.map(slice => {
    damage = slice.damage else painted_over(slice.scan, 0)
    (rings, _) = plain.measure(slice.scan, slice.outline, damage, [60, 140], ring_count)
      else panic("a box has a core")
    rings
  })
}

// What `--rank` should print in place of one place's sentences.
fn plain_ranking(names: [Text], counted: [List<Counts>], sentences: [Text]) -> List<Text> {
  pooled = counted.map(areas => Counts {
    intact: areas.sum(area => area.intact),
    damaged: 0,
    bone: [0, 1].map(i => areas.sum(area => area.bone[i])),
  })

  place = sentences[0].cut(':').0
  ranks = plain.ranks(pooled).map(rank => rank.map(at => names[at]))
  unranked = names.filter(name => not ranks.any(rank => rank.has(name)))
  var lines = List<Text>(), next = 0
  if not ranks.is_empty() {
    lines.push("{place}: Most to least compact: {ranks.map(rank => rank.join(", ")).join(" > ")}.")
  }

  if not unranked.is_empty() {
    lines.push("{place}: Nothing to rank in {unranked.join(", ")}.")
  }

  for i, a in names {
    for b in names[i + 1..] {
      if ranks.any(rank => rank.has(a) and rank.has(b)) { lines.push(sentences[next]) }
      next += 1
    }
  }

  lines
}

fn share(part: Int, whole: Int) -> F64 { F64(100 * part) / F64(whole) }

// With no intact pixels this is NaN, which is neither more nor less than any other.
fn compactness(areas: [Counts], cutoff: Int) -> F64 {
  share(areas.sum(area => area.bone[cutoff]), areas.sum(area => area.intact))
}

fn paragraphs(arguments: Str) -> List<List<Text>> {
  report = run_command(arguments).stdout
  report.split_text("\n\n").map(part => part.lines().map(line => "{line}"))
}

// Reads a list such as "1 to 3, 7" back into its numbers. Neighbors have to be written together.
fn numbers_in(list: Str) -> List<Int> {
  var numbers = List<Int>()
  for group in list.split_text(", ") {
    ends = group.split_text(" to ").map(name => name.to_int() else panic("a name is a number"))
    (first, last) = (ends[0], ends[ends.size - 1])
    expect ends.size == 1 + Int(first < last) and numbers.last() != first - 1
    for number in first..=last { numbers.push(number) }
  }

  numbers
}

// Checks a row's share of pixels that weren't counted, and its compactness at both cutoffs.
fn expect_row(line: Str, label: Str, counted: [Counts], all: [Counts]) {
  pixels = plain.pixels_in(all)
  unused = share(pixels - counted.sum(area => area.intact), pixels)
  cells = [unused, compactness(counted, 0), compactness(counted, 1)].map(
    value => if value.is_nan() { "-" } else { value.to_fixed(1) }
  )
  expect line.words().list().join(" ").starts_with("{label} {cells.join(" ")} ")
}

test "from files to what's printed, counts and calls match the plain version" (seed: Int)
    with scenarios {
  var rng = random.new(seed), files = List<File>()
  names = ["a", "b", "c"]
  specimens = names.map(_ => any_damaged_slices(edit rng))
  for i, name in names { files.append(rib_files(name, specimens[i])) }
  counted = specimens.map(slices => plain_rib(slices, 2))

  var rows = List<Text>()
  for at, rings in counted[0] {
    for index, ring in rings {
      for i, cutoff in [60, 140] {
        bone = ring.bone[i]
        rows.push("{at + 1},{index + 1},{cutoff},{bone},{ring.intact - bone},{ring.damaged}")
      }
    }
  }

  with_files(files, () => {
    sheet = run_command("profile a -c 140,60 --rings 2 --csv rings").stdout
    expect sheet.lines()[1..].map(line => "{line.cut_last(',').0}") == rows

    report = run_command("compare a b c -c 140,60").stdout
    areas = counted.map(rib => rib.flat_map(rings => rings))
    for a, a_name in names {
      for b, b_name in names {
        holds = [0, 1].all(i => compactness(areas[a], i) > compactness(areas[b], i))
        expect report.count("{a_name} is more compact than {b_name}") == Int(holds)
      }
    }
  })
}

test "each compared slice is counted or said to be left out, and never both" (seed: Int)
    with scenarios {
  var rng = random.new(seed), files = List<File>()
  ribs = ["b", "a"].map(rib => {
    (rib, List.filled_by(1 + rng.below(12), _ => Kind.all[rng.below(3)]))
  })

  // Slice i is one pixel of brightness i, so the cutoffs show which slices were counted.
  for (rib, kinds) in ribs {
    files.append(rib_files(rib, List.filled_by(kinds.size, i => {
      is_outlined = kinds[i] != :all_black
      is_masked = kinds[i] == :damaged or (not is_outlined and rng.chance(0.5))
      Sketch { name: "{i}", scan: [[i]], outline: [[Int(is_outlined)]], damage: [[Int(is_masked)]] }
    })))
  }

  with_files(files, () => {
    lines = run_command("compare b a -c 0-11/1").stdout.lines()
    var next = 5  // The line under the legend.
    for row, (rib, kinds) in ribs {
      intact = kinds.count(kind => kind == :intact)
      for cutoff, cell in lines[2 + row].words().list()[2..14] {
        bone = kinds[min(cutoff, kinds.size)..].count(kind => kind == :intact)
        expect cell == if intact == 0 { "-" } else { (F64(100 * bone) / F64(intact)).to_fixed(1) }
      }

      left_out = List.filled_by(kinds.size, i => Int(i)).filter(i => kinds[i] == :all_black)
      if left_out.is_empty() { continue }
      list = lines[next].strip_prefix("All-black outlines left out of {rib}: ")?.strip_suffix(".")
      expect list.map(text => numbers_in(text)) == left_out
      next += 1
    }

    expect lines[next] == ""
  })
}

test "a profile's stretches match the plain version" (seed: Int) with scenarios {
  var rng = random.new(seed)
  slices = with_any_damage(edit rng, any_slices(edit rng))
  (rib, count) = (plain_rib(slices, 3), [1, 2, 4, 5][rng.below(4)])
  with_files(rib_files("a", slices), () => {
    report = run_command("profile a -c 60,140 --stretches {count}").stdout
    parts = report.split_text("\n\n").map(part => part.lines())
    var shown = List<Text>(), pooled = List<Counts>()
    for stretch in 0..count {
      name = "{100 * stretch / count}-{100 * (stretch + 1) / count}%"
      inside = plain.slices_in(rib, stretch, count)
      ends = [inside.first(), inside.last()].filter_map(end => end.map(at => "{at + 1}"))
      label = if inside.is_empty() { name } else { "{name} ({Set.of(ends).keys().join(" to ")})" }
      areas = inside.flat_map(at => rib[at])
      expect_row(parts[1][2 + stretch], label, areas, areas)
      pooled.append(areas)
      if plain.least_damaged(rib, inside) is some(at) { shown.push("{name} ({at + 1}") }
    }

    expect_row(parts[1][2 + count], "whole rib", pooled, pooled)
    for part in parts[2..6] {
      expect part.filter(line => line.contains("%")).map(line => "{line.cut(')').0}") == shown
    }
  })
}

test "a comparison's zones, counts and calls match the plain version" (seed: Int) with scenarios {
  var rng = random.new(seed), files = List<File>()
  names = ["a", "b", "c"]
  specimens = names.map(_ => with_any_damage(edit rng, any_slices(edit rng)))
  for i, name in names { files.append(rib_files(name, specimens[i])) }
  ribs = specimens.map(slices => plain_rib(slices, 3))
  (count, limit) = (1 + rng.below(4), [0, 5, 25, 50, 100][rng.below(5)])
  var order = [0, 1, 2]
  rng.shuffle(edit order)
  options = "-c 60,140 --rings 3 --stretches {count} --max-damage {limit}"
  with_files(files, () => {
    given = order.map(i => "{names[i]}")
    parts = paragraphs("compare {given.join(" ")} {options}")
    ranked_parts = paragraphs("compare {given.join(" ")} {options} --rank")
    expect parts.size == 2 * (count + 1) and ranked_parts.size == parts.size

    // The last place is the whole rib.
    for place in 0..=count {
      var counted = ribs.map(_ => List<Counts>()), all = ribs.map(_ => List<Counts>())
      var unshared = List<Int>()
      for stretch in 0..count {
        if place != stretch and place != count { continue }
        for ring in 0..3 {
          is_shared = plain.is_shared(ribs, stretch, count, ring, limit)
          if not is_shared and place == stretch { unshared.push(ring + 1) }
          for i, rib in ribs {
            all[i].append(plain.zone(rib, stretch, count, ring))
            if is_shared { counted[i].append(plain.zone(rib, stretch, count, ring)) }
          }
        }
      }

      (rows, verdicts) = (parts[2 * place], parts[2 * place + 1])
      listed = rows.filter_map(line => line.strip_prefix("Rings not shared: ")?.strip_suffix("."))
      expect listed.flat_map(list => numbers_in(list)) == unshared
      for row, a in order {
        expect_row(rows[2 + row], names[a], counted[a], all[a])
        for b in order {
          holds = [0, 1].all(i => compactness(counted[a], i) > compactness(counted[b], i))
          call = ": {names[a]} is more compact than {names[b]}"
          expect verdicts.count(line => line.contains(call)) == Int(holds)
        }
      }

      expect ranked_parts[2 * place] == rows
      expect ranked_parts[2 * place + 1]
        == plain_ranking(given, order.map(i => counted[i]), verdicts)
    }
  })
}

test "with no damage allowed, masks alone never make a call" (seed: Int) with scenarios {
  var rng = random.new(seed), files = List<File>()
  (slices, count) = (any_slices(edit rng), 1 + rng.below(6))
  for name in ["a", "b"] {
    files.append(rib_files(name, with_any_damage(edit rng, slices)))
  }

  options = "-c {rng.below(256)} --stretches {count} --rings {1 + rng.below(6)} --max-damage 0"
  with_files(files, () => {
    report = run_command("compare a b {options}").stdout
    expect report.count(": No call on a and b: ") == count + 1
    expect not report.contains("more compact") and not report.contains("leads")
  })
}
