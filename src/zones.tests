fn area(intact: Size, damaged: Size, bone: Size = 0) -> Counts {
  Counts { intact, damaged, bone: [bone] }
}

// Whether a zone is shared with a sound one, which mustn't depend on which is given first.
fn shares(intact: Size, damaged: Size, max_damage: Percentage) -> Bool {
  zoning = Zoning { stretch_count: 1, ring_count: 1, max_damage }
  ribs =
    [area(intact, damaged), area(7, 0)].map(zone => Zones { cutoff_count: 1, by_stretch: [[zone]] })
  expect zoning.sharing(ribs) == zoning.sharing(ribs.reversed())
  zoning.sharing(ribs)[0][0]
}

test shares {
  95, 5, 5        => true
  94_999, 5001, 5 => false  // It prints as 5.0.
  1, 0, 0         => true
  1 << 56, 1, 0   => false
  1, 1 << 56, 99  => false
  1, 1 << 56, 100 => true
  0, 9, 100       => false
  0, 0, 100       => false
}

test "only shared zones are counted, and the others' pixels aren't taken for damage" {
  a = Zones {
    cutoff_count: 1,
    by_stretch: [[area(10, 0, 2), area(19, 1, 18)], [area(4, 0, 4), area(6, 0, 5)]],
  }

  b = Zones { cutoff_count: 1, by_stretch: [[area(5, 5, 5), area(30, 0, 20)], []] }
  sharing = Zoning { stretch_count: 2, ring_count: 2, max_damage: 5 }.sharing([a, b])
  expect sharing == [[false, true], [false, false]]
  expect a.stretch_total(0, sharing) == Pooled { shared: area(19, 1, 18), unshared: 10 }
  expect a.stretch_total(1, sharing) == Pooled { shared: area(0, 0), unshared: 10 }
  expect b.stretch_total(1, sharing) == Pooled { shared: area(0, 0), unshared: 0 }
  expect a.total(sharing) == Pooled { shared: area(19, 1, 18), unshared: 20 }
  expect b.total(sharing) == Pooled { shared: area(30, 0, 20), unshared: 10 }
}
