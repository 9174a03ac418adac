import random
import ./counts { Counts }

fn said(a: (Size, List<Size>), b: (Size, List<Size>)) -> Text {
  Request { cutoffs: [90, 110, 130] }.sentence(
    Row { name: "a", counts: Counts { intact: a.0, damaged: 0, bone: a.1 } },
    Row { name: "b", counts: Counts { intact: b.0, damaged: 7, bone: b.1 } },
  )
}

fn rib_of_one_zone(name: Str, total: Counts, left_out: Listing = []) -> Compared {
  Compared { name, zones: Zones { cutoff_count: total.bone.size, by_stretch: [[total]] }, left_out }
}

test "each kind of verdict" {
  expect said((10, [9, 8, 7]), (100, [85, 70, 69]))
    == "a is more compact than b at every cutoff, by 1.0 to 10.0 points."
  expect said((100_000, [49_999, 49_999, 49_999]), (2, [1, 1, 1]))
    == "b is more compact than a at every cutoff, by under 0.1 points."
  expect said((10, [9, 8, 7]), (100, [90, 80, 70]))
    == "No call on a and b: they tie at every cutoff."
  expect said((10, [9, 8, 7]), (100, [85, 70, 71]))
    == "No call on a and b: a leads at 90, 110; b leads at 130."
  expect said((10, [10, 8, 7]), (100, [100, 81, 71]))
    == "No call on a and b: b leads at 110, 130; they tie at 90."
  expect said((10, [9, 8, 7]), (0, [0, 0, 0])) == "No call on a and b: b has no intact pixels."
  expect said((0, [0, 0, 0]), (10, [9, 8, 7])) == "No call on a and b: a has no intact pixels."
}

test "a lead of exactly a tenth of a point isn't under 0.1" {
  expect said((1000, [563, 563, 563]), (1000, [562, 562, 562])).ends_with("by 0.1 points.")
}

test "equal leads are worded alike, however compact or large the two are" (seed: Int) {
  var rng = random.new(seed)
  (lead, base, times) = (each(1..=30), rng.below(9970), 1 + rng.below(1 << 30))
  more = (10_000 * times, List.filled(3, Size((base + lead) * times)))
  expect said(more, (10_000, List.filled(3, Size(base))))
    == said((10_000, List.filled(3, Size(lead))), (1, [0, 0, 0]))
}

test "a specimen is printed as more compact just when it is at every cutoff" (seed: Int) {
  var rng = random.new(seed)
  specimens: List<(Text, Counts)> = List.filled_by(4, i => {
    intact = rng.below(6)
    (
      "s{i}",
      Counts { intact, damaged: rng.below(9), bone: List.filled_by(2, _ => rng.below(intact + 1)) },
    )
  })

  ribs = specimens.map(((name, total)) => rib_of_one_zone(name, total))
  text = Request { cutoffs: [1, 2] }.report(ribs)
  for (a_name, a) in specimens {
    for (b_name, b) in specimens {
      // With no intact pixels a fraction is NaN, which is neither more nor less than any other.
      holds = [0, 1].all(i => F64(a.bone[i]) / F64(a.intact) > F64(b.bone[i]) / F64(b.intact))
      expect text.count("{a_name} is more compact than {b_name}") == Int(holds)
    }
  }
}

test "names that are left out can't add a line, or reach the terminal" {
  pooled = Counts { intact: 0, damaged: 0, bone: [0] }
  rib = rib_of_one_zone("r\tib", pooled, left_out: [["1\n"], ["3", "4", "\u{1b}[2J"]])
  expect Request { cutoffs: [1] }.report([rib])
    .ends_with("bone\nAll-black outlines left out of r\u{fffd}ib: 1\u{fffd}, 3 to \u{fffd}[2J.\n\n")
}

test "a ranking names specimens as the table does" {
  (name, shown) =
    each(("a\n\u{1b}b", "a\u{fffd}\u{fffd}b"), ("ضلع\u{200f}7", "ضلع7"), (" a/ ", " a/ "))
  ribs = [1, 0].map(intact => {
    rib_of_one_zone(name, Counts { intact, damaged: 0, bone: [0] })
  })

  text = Request { cutoffs: [1], wants_ranking: true }.report(ribs)
  expect text.count("\n{shown}  ") == 2
  expect text.ends_with("\n\nMost to least compact: {shown}.\nNothing to rank in {shown}.\n")
}
