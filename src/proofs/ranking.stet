// Facts about means, and about where a list that's sorted by them splits.
part of ranking

proof fn means_are_ordered(specimens: [Counts], order: [Size]) {
  require every at in order { at < specimens.size and specimens[at].intact > 0 }
  claim is_strict_weak_order(order, (a, b) => mean_exceeds(specimens[a], specimens[b]))
}

proof fn call_needs_higher_mean(a: Counts, b: Counts) {
  claim if is_more_compact(a, b) { mean_exceeds(a, b) }

  if is_more_compact(a, b) { leads_add_up(a, b, a.bone.size) }
}

proof fn leads_add_up(a: Counts, b: Counts, count: Size) {
  require is_more_compact(a, b), count <= a.bone.size
  decreases count
  claim a.bone[..count].sum() * b.intact >= b.bone[..count].sum() * a.intact + count

  if count > 0 { leads_add_up(a, b, count - 1) }
}

proof fn ranks_rise_at_splits(sorted: [Counts], ranks: [Size], i: Size, j: Size) {
  require are_ranks_along(sorted, ranks), i <= j < sorted.size
  decreases j
  claim ranks[i] <= ranks[j]
  claim if ranks[i] < ranks[j] {
    any at in i + 1..=j { splits(sorted, at) }
  }

  claim every at in i + 1..=j {
    if splits(sorted, at) { ranks[i] < ranks[j] }
  }

  if i < j { ranks_rise_at_splits(sorted, ranks, i, j - 1) }
}

proof fn no_rank_is_skipped(sorted: [Counts], ranks: [Size], j: Size) {
  require are_ranks_along(sorted, ranks), j < sorted.size, ranks[j] > 0
  decreases j
  claim any i in 0..j { ranks[i] == ranks[j] - 1 }

  if ranks[j - 1] == ranks[j] { no_rank_is_skipped(sorted, ranks, j - 1) }
}

// Specimens that stand apart have the highest means, so they come first.
proof fn splits_below(upper: [Counts], sorted: [Counts], i: Size, j: Size) {
  require stand_apart(upper, sorted), every specimen in sorted { specimen.intact > 0 }
  require every b in 0..sorted.size {
    every a in 0..b { not mean_exceeds(sorted[b], sorted[a]) }
  }

  require i < sorted.size, j < sorted.size, upper.has(sorted[i]), not upper.has(sorted[j])
  claim i < j and any at in i + 1..=j { splits(sorted, at) }

  prove every a in 0..sorted.size {
    every b in 0..sorted.size {
      if upper.has(sorted[a]) and not upper.has(sorted[b]) { a < b }
    }
  } by {
    call_needs_higher_mean(sorted[a], sorted[b])
  }

  border = sorted.find_where(specimen => not upper.has(specimen)) else 0
  prove splits(sorted, border)
}

// The ranks above a specimen's stand apart in either order, so they stay above it.
proof fn rank_is_no_less(
  given: [Counts],
  shuffled: [Counts],
  first: Ranking,
  second: Ranking,
  a: Size,
  b: Size,
) {
  require first.is_of(given), second.is_of(shuffled)
  require (every specimen in given { shuffled.has(specimen) }),
    (every specimen in shuffled { given.has(specimen) })
  require a < given.size, b < shuffled.size, given[a] == shuffled[b], given[a].intact > 0
  decreases first.ranks[a] else 0
  claim (first.ranks[a] else 0) <= (second.ranks[b] else 0)

  rank = first.ranks[a] else 0
  if rank > 0 {
    has_rank_above(given, first, a)
    above = first.ranks.find_where(other => other == rank - 1) else 0
    moved = shuffled.find(given[above]) else 0
    rank_is_no_less(given, shuffled, first, second, above, moved)
    upper = ranked_above(given, first, a)
    higher_ranks_stand_apart(given, first, a)
    no_rank_could_be_split(shuffled, second, upper, moved, b)
  }
}

proof fn has_rank_above(specimens: [Counts], found: Ranking, a: Size) {
  require found.is_of(specimens), a < specimens.size, (found.ranks[a] else 0) > 0
  claim any other in found.ranks { other == (found.ranks[a] else 0) - 1 }

  (sorted, ranks) =
    (found.order.map(at => specimens[at]), found.order.map(at => found.ranks[at] else 0))
  no_rank_is_skipped(sorted, ranks, found.order.find(a) else 0)
}

spec fn ranked_above(specimens: [Counts], found: Ranking, a: Size) -> [Counts] {
  specimens.filter(specimen => any at in 0..specimens.size {
    specimens[at] == specimen and found.is_above(at, a)
  })
}

proof fn higher_ranks_stand_apart(specimens: [Counts], found: Ranking, a: Size) {
  require found.is_of(specimens), a < specimens.size
  claim stand_apart(ranked_above(specimens, found, a), specimens)
  claim every at, specimen in specimens {
    if found.is_above(at, a) { ranked_above(specimens, found, a).has(specimen) }
  }

  claim not ranked_above(specimens, found, a).has(specimens[a])

  prove every i in 0..specimens.size {
    every j in 0..specimens.size {
      if found.is_above(i, j) { is_more_compact(specimens[i], specimens[j]) }
    }
  } by {
    higher_rank_is_more_compact(specimens, found, i, j)
  }
}

proof fn chunks_are_ranks(order: [Size], ranks: [Size?], top: Int) {
  require every at in order { at < ranks.size and ranks[at] is not none }
  require order.size == 0 or (ranks[order[0]] else 0) == top
  require every k in 1..order.size {
    0 <= (ranks[order[k]] else 0) - (ranks[order[k - 1]] else 0) <= 1
  }

  decreases order.size
  claim every number, chunk in order.chunks_by(at => ranks[at]) {
    every at in chunk { (ranks[at] else 0) == top + number }
  }

  if order.size > 0 {
    end = order.chunks_by(at => ranks[at])[0].size
    chunks_are_ranks(order[end..], ranks, top + 1)
  }
}
