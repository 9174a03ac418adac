import random
import ./counts { Counts }
import ./plain

fn area(intact: Size, take bone: List<Size>) -> Counts { Counts { intact, damaged: 3, bone } }

fn ranked(specimens: [Counts]) -> List<List<Int>> {
  ranking = of(specimens)
  ranking.by_rank().map(rank => rank.map(at => Int(at)))
}

// Few pixels make ties common, and little change between cutoffs makes calls common.
fn any_specimens(edit rng: random.Rng) -> List<Counts> {
  (cutoff_count, most) = (1 + rng.below(3), [4, 12, 40][rng.below(3)])
  List.filled_by(rng.below(13), _ => {
    intact = rng.below(most)
    base = rng.below(intact + 1)
    area(intact, List.filled_by(cutoff_count, _ => min(base + rng.below(4), intact)))
  })
}

expect ranked([area(10, [6, 5]), area(100, [61, 51]), area(5, [2, 2])]) == [[1], [0], [2]]

test "equal means keep the order given, and any higher one goes first" {
  expect ranked([area(10, [6, 4]), area(20, [18, 2]), area(10, [5, 5]), area(99, [50, 50])])
    == [[3, 0, 1, 2]]
}

test "a higher mean wins no rank without a lead at every cutoff" {
  expect ranked([area(10, [5, 4]), area(10, [10, each(3, 4)])]) == [[1, 0]]
}

test "a rib that gets no call against two others joins their ranks, wherever its mean is" {
  (high, low) = (area(100, [70, 60]), area(100, [50, 40]))
  expect ranked([high, low, area(100, [100, 39])]) == [[2, 0, 1]]
  expect ranked([high, low, area(100, [100, 10])]) == [[0, 2, 1]]
  expect ranked([high, low, area(100, [71, 0])]) == [[0, 1, 2]]
}

test "a chain of ribs that get no call is one rank, and others can be above and below it" {
  chain = List.filled_by(4, i => area(100, [[70, 69, 50, 50][i], [40, 40, 40, 30][i]]))
  expect ranked(chain + [area(10, [4, 2]), area(10, [8, 5])]) == [[5], [0, 1, 2, 3], [4]]
}

test "means that are the same as floats are told apart, at the most cutoffs" {
  (more, less) = (1 << 48, (1 << 48) - 1)
  expect ranked([less, more].map(intact => area(intact, List.filled(65_535, intact - 1) + [0])))
    == [[1, 0]]
}

test "a specimen with no bone is ranked, and one with no intact pixels isn't" {
  (empty, hollow) = (area(0, [0]), area(1, [0]))
  expect of([empty, hollow, empty]) == Ranking { order: [1], ranks: [none, 0, none] }
  expect of([empty, hollow, empty]).unranked() == [0, 2]
  expect ranked([empty, empty]).is_empty()
}

test "rankings match the plain version" (seed: Int) {
  var rng = random.new(seed)
  specimens = any_specimens(edit rng)
  expect ranked(specimens) == plain.ranks(specimens)
}

test "the order given changes no specimen's rank" (seed: Int) {
  var rng = random.new(seed)
  specimens = any_specimens(edit rng)
  var shuffled = positions(specimens.size)
  rng.shuffle(edit shuffled)
  ranks = of(specimens).ranks
  expect of(shuffled.map(at => specimens[at])).ranks == shuffled.map(at => ranks[at])
}
