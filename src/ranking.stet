// Ranks specimens from most to least compact. Their means only put them in order, and it takes a
// verdict on every pair across it to start a new rank.
part proofs/ranking

import ./counts { Counts, is_more_compact }
import ./verdict

// Specimens are known by their positions as given. `order` has those that are ranked, from the
// highest mean down. `ranks` has each specimen's rank, which is 0 at the top.
pub data Ranking { order: List<Size>, ranks: List<Size?> }
  where every at in order { at < ranks.size }

spec fn Ranking.is_of(self, specimens: [Counts]) -> Bool {
  is_by_mean(specimens, @order)
    and @ranks.size == specimens.size
    and (every at, specimen in specimens { (@ranks[at] is none) == (specimen.intact == 0) })
    and are_ranks_along(@order.map(at => specimens[at]), @order.map(at => @ranks[at] else 0))
}

// All the specimens have to be measured at the same cutoffs.
pub fn of(specimens: [Counts]) -> Ranking {
  claim result.is_of(specimens)

  order = by_mean(specimens)
  ranks_in_order = ranks_along(order.map(at => specimens[at]))
  ranks = List.filled_by(specimens.size, at => order.find(at).map(k => ranks_in_order[k]))
  Ranking { order, ranks }
}

// The specimens of each rank, from the top.
pub fn Ranking.by_rank(self) -> List<[Size]> {
  claim result.flat_map(rank => rank) == @order

  @order.chunks_by(at => @ranks[at])
}

pub fn Ranking.unranked(self) -> List<Size> {
  claim every at, rank in @ranks { result.count(listed => listed == at) == Int(rank is none) }

  positions(@ranks.size).filter(at => @ranks[at] is none)
}

pub fn Ranking.share_rank(self, a: Size, b: Size) -> Bool {
  claim result == (@ranks[a] is some(ours) and @ranks[b] is some(theirs) and ours == theirs)

  @ranks[a] is not none and @ranks[a] == @ranks[b]
}

fn positions(count: Size) -> List<Size> { List.filled_by(count, at => at) }

// Whether `order` has just the specimens with intact pixels, by falling mean and then as given.
spec fn is_by_mean(specimens: [Counts], order: [Size]) -> Bool {
  (every at in order { at < specimens.size and specimens[at].intact > 0 })
    and (every at, specimen in specimens { specimen.intact == 0 or order.has(at) })
    and every j, b in order {
      every i in 0..j {
        mean_exceeds(specimens[order[i]], specimens[b])
          or (order[i] < b and not mean_exceeds(specimens[b], specimens[order[i]]))
      }
    }
}

spec fn mean_exceeds(a: Counts, b: Counts) -> Bool {
  a.bone.sum() * b.intact > b.bone.sum() * a.intact
}

fn by_mean(specimens: [Counts]) -> List<Size> {
  claim is_by_mean(specimens, result)

  means = List.filled_by(specimens.size, at => Mean.of(specimens[at]))
  var order = positions(specimens.size).filter(at => specimens[at].intact > 0)
  spec given = order
  prove every j in 0..given.size {
    every i in 0..j { given[i] < given[j] }
  }

  proof means_are_ordered(specimens, order)
  order.sort_with((a, b) => means[a].exceeds(means[b]))

  prove every j in 0..order.size {
    every i in 0..j {
      mean_exceeds(specimens[order[i]], specimens[order[j]]) or order[i] < order[j]
    }
  }

  order
}

// Mean compactness as an exact fraction, times the number of cutoffs, which is the same for all.
type Mean { bone: BoneSum, intact: Size }

// Any Size times this fits in an i128. At the most cutoffs, it holds a rib of under 2^55 pixels.
type BoneSum = i128 where 0 <= it < 1 << 71

fn Mean.of(area: Counts) -> Mean {
  claim result.bone == area.bone.sum() and result.intact == area.intact

  Mean { bone: area.bone.sum(count => i128(count)), intact: area.intact }
}

fn Mean.exceeds(self, other: Mean) -> Bool { @bone * other.intact > other.bone * @intact }

// Whether the ranks start at 0, and go up by one just where the list splits.
spec fn are_ranks_along(sorted: [Counts], ranks: [Size]) -> Bool {
  ranks.size == sorted.size and every at, rank in ranks { rank == next_rank(sorted, ranks, at) }
}

spec fn next_rank(sorted: [Counts], ranks: [Size], at: Int) -> Int {
  if ranks.get(at - 1) is some(previous) { previous + Int(splits(sorted, at)) } else { 0 }
}

spec fn splits(sorted: [Counts], at: Int) -> Bool {
  every i, a in sorted {
    every j, b in sorted {
      if i < at <= j { is_more_compact(a, b) }
    }
  }
}

// A rank ends wherever each specimen so far is more compact than each of the rest. Looking only at
// neighbors wouldn't do, since two that get no call may have others between them.
fn ranks_along(sorted: [Counts]) -> List<Size> {
  claim are_ranks_along(sorted, result)

  var ranks = List<Size>(), rank: Size = 0
  var last_in_rank: Size = 0
  for at, specimen in sorted {
    invariant ranks.size == at and rank == next_rank(sorted, ranks, at)

    invariant last_in_rank <= at
      or (last_in_rank < sorted.size
        and any i in 0..at { not is_more_compact(sorted[i], sorted[last_in_rank]) })

    ranks.push(rank)
    last_in_rank = max(last_in_rank, at)
    for later in last_in_rank + 1..sorted.size {
      // The rank reaches this specimen at least, and none that's yet to be looked at.
      invariant at <= last_in_rank < later and last_in_rank < sorted.size
      invariant every i in 0..at {
        every j in last_in_rank + 1..sorted.size { is_more_compact(sorted[i], sorted[j]) }
      }

      invariant every j in last_in_rank + 1..later { is_more_compact(specimen, sorted[j]) }
      invariant last_in_rank == at
        or any i in 0..=at { not is_more_compact(sorted[i], sorted[last_in_rank]) }

      if verdict.of(specimen, sorted[later]) is not :more_compact { last_in_rank = later }
    }

    // Unless the rank reaches further, no pair across this border is without a call.
    prove splits(sorted, at + 1) == (last_in_rank == at)
    if last_in_rank == at { rank += 1 }
  }

  ranks
}

// The claims below are about what would mislead a researcher, however the ranks are found.

pub proof fn each_is_listed_once(specimens: [Counts], found: Ranking, at: Size) {
  require found.is_of(specimens), at < specimens.size
  claim found.by_rank().flat_map(rank => rank).count(listed => listed == at)
    == Int(specimens[at].intact > 0)
  claim found.unranked().count(listed => listed == at) == Int(specimens[at].intact == 0)

  prove every j in 0..found.order.size {
    every i in 0..j { found.order[i] != found.order[j] }
  }
}

pub proof fn each_is_listed_in_its_rank(specimens: [Counts], found: Ranking) {
  require found.is_of(specimens)
  claim every number, rank in found.by_rank() {
    every at in rank { found.ranks[at] == number }
  }

  chunks_are_ranks(found.order, found.ranks, 0)
}

spec fn Ranking.is_above(self, a: Int, b: Int) -> Bool {
  0 <= a < @ranks.size
    and 0 <= b < @ranks.size
    and @ranks[a] is some(ours)
    and @ranks[b] is some(theirs)
    and ours < theirs
}

pub proof fn higher_rank_is_more_compact(specimens: [Counts], found: Ranking, a: Size, b: Size) {
  require found.is_of(specimens), a < specimens.size, b < specimens.size
  claim if found.is_above(a, b) { is_more_compact(specimens[a], specimens[b]) }

  if found.is_above(a, b) {
    (i, j) = (found.order.find(a) else 0, found.order.find(b) else 0)
    (sorted, ranks) =
      (found.order.map(at => specimens[at]), found.order.map(at => found.ranks[at] else 0))
    ranks_rise_at_splits(sorted, ranks, min(i, j), max(i, j))
  }
}

// Whether each of `upper` is more compact than every other specimen that has intact pixels.
spec fn stand_apart(upper: [Counts], specimens: [Counts]) -> Bool {
  every a in upper {
    every b in specimens { upper.has(b) or b.intact == 0 or is_more_compact(a, b) }
  }
}

pub proof fn no_rank_could_be_split(
  specimens: [Counts],
  found: Ranking,
  upper: [Counts],
  a: Size,
  b: Size,
) {
  require found.is_of(specimens), a < specimens.size, b < specimens.size
  require stand_apart(upper, specimens)
  require upper.has(specimens[a]), not upper.has(specimens[b]), specimens[b].intact > 0
  claim found.is_above(a, b)

  prove is_more_compact(specimens[a], specimens[b])

  (i, j) = (found.order.find(a) else 0, found.order.find(b) else 0)
  (sorted, ranks) =
    (found.order.map(at => specimens[at]), found.order.map(at => found.ranks[at] else 0))
  splits_below(upper, sorted, i, j)
  ranks_rise_at_splits(sorted, ranks, i, j)
}

pub proof fn order_changes_no_rank(
  given: [Counts],
  shuffled: [Counts],
  first: Ranking,
  second: Ranking,
  a: Size,
  b: Size,
) {
  require is_permutation(given, shuffled), first.is_of(given), second.is_of(shuffled)
  require a < given.size, b < shuffled.size, given[a] == shuffled[b]
  claim first.ranks[a] == second.ranks[b]

  if given[a].intact > 0 {
    rank_is_no_less(given, shuffled, first, second, a, b)
    rank_is_no_less(shuffled, given, second, first, b, a)
  }
}
