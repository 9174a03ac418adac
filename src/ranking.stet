// Ranks specimens from most to least compact. Their means only put them in order, and it takes a
// verdict on every pair across it to start a new rank.
import ./counts { Counts }
import ./verdict

// Specimens are known by their positions as given. `order` has those that are ranked, from the
// highest mean down. `ranks` has each specimen's rank, which is 0 at the top.
pub data Ranking { order: List<Size>, ranks: List<Size?> }

// All the specimens have to be measured at the same cutoffs.
pub fn of(specimens: [Counts]) -> Ranking {
  order = by_mean(specimens)
  ranks_in_order = ranks_along(order.map(at => specimens[at]))
  ranks = List.filled_by(specimens.size, at => order.find(at).map(k => ranks_in_order[k]))
  Ranking { order, ranks }
}

// The specimens of each rank, from the top.
pub fn Ranking.by_rank(self) -> List<[Size]> { @order.chunks_by(at => @ranks[at]) }

pub fn Ranking.unranked(self) -> List<Size> {
  positions(@ranks.size).filter(at => @ranks[at] is none)
}

pub fn Ranking.share_rank(self, a: Size, b: Size) -> Bool {
  @ranks[a] is not none and @ranks[a] == @ranks[b]
}

fn positions(count: Size) -> List<Size> { List.filled_by(count, at => at) }

fn by_mean(specimens: [Counts]) -> List<Size> {
  var order = positions(specimens.size).filter(at => specimens[at].intact > 0)
  order.sort_with((a, b) => has_higher_mean(specimens[a], specimens[b]))
  order
}

fn has_higher_mean(a: Counts, b: Counts) -> Bool {
  a.bone.sum(count => i128(count)) * b.intact > b.bone.sum(count => i128(count)) * a.intact
}

// A rank ends wherever each specimen so far is more compact than each of the rest. Looking only at
// neighbors wouldn't do, since two that get no call may have others between them.
fn ranks_along(sorted: [Counts]) -> List<Size> {
  var ranks = List<Size>(), rank: Size = 0
  var last_in_rank: Size = 0
  for at, specimen in sorted {
    ranks.push(rank)
    last_in_rank = max(last_in_rank, at)
    for later in last_in_rank + 1..sorted.size {
      if verdict.of(specimen, sorted[later]) is not :more_compact { last_in_rank = later }
    }

    if last_in_rank == at { rank += 1 }
  }

  ranks
}
