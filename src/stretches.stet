// Cuts a rib into stretches of equal length, and pools the slices of each.
part proofs/stretches

import ./counts { Counts, damaged_mark, intact_mark }
import ./specimen { MeasuredSlice, Specimen }

pub type StretchCount = Int where 1 <= it <= 100

// A specimen's slices from `start` up to, but not including, `end`.
pub data Stretch { start: Size, end: Size } where start <= end

pub fn Stretch.is_empty(self) -> Bool { @start == @end }

pub fn Stretch.has(self, at: Int) -> Bool { @start <= at < @end }

// Whether the middle of slice `at` is in part `index` of `count` equal parts. A border belongs to
// the later part.
spec fn Stretch.part_holds(self, index: Int, count: Int, at: Int) -> Bool {
  length = @end - @start
  2 * index * length <= (2 * (at - @start) + 1) * count < 2 * (index + 1) * length
}

pub fn cut(rib: Specimen, count: StretchCount) -> List<Stretch> {
  claim result.size == count
  claim every index, stretch in result {
    every at in 0..rib.slices.size { stretch.has(at) == extent(rib).part_holds(index, count, at) }
  }

  claim covers(result, rib)

  whole = extent(rib)
  List.filled_by(count, index => {
    Stretch { start: whole.border(index, count), end: whole.border(index + 1, count) }
  })
}

// Whether the stretches follow one another with no gap or overlap, and leave out no outlined slice.
pub spec fn covers(all: [Stretch], rib: Specimen) -> Bool {
  all.size > 0
    and (every stretch in all { stretch.end <= rib.slices.size })
    and (every index in 1..all.size { all[index].start == all[index - 1].end })
    and every at, slice in rib.slices {
      if slice.is_counted() { all[0].start <= at < all[all.size - 1].end }
    }
}

// The rib runs from its first outlined slice to its last.
fn extent(rib: Specimen) -> Stretch {
  claim result.end <= rib.slices.size
  claim every at, slice in rib.slices {
    if slice.is_counted() { result.has(at) }
  }

  claim result.is_empty()
    or (rib.slices[result.start].is_counted() and rib.slices[result.end - 1].is_counted())

  first = rib.slices.find_where(slice => slice.is_outlined())
    else return Stretch { start: 0, end: 0 }
  last = rib.slices.find_last_where(slice => slice.is_outlined()) else panic("there's a first")
  Stretch { start: first, end: last + 1 }
}

// The first slice whose middle is at least index/count of the way along.
fn Stretch.border(self, index: Size, count: StretchCount) -> Size {
  @start + (2 * index * (@end - @start) + count - 1) / (2 * count)
}

pub spec fn Stretch.slices(self, rib: Specimen) -> [MeasuredSlice] {
  if @end <= rib.slices.size { rib.slices[@start..@end] } else { [] }
}

// How many pixels of the stretch have a mark, in all and in one ring.
pub spec fn Stretch.total_count(self, rib: Specimen, mark: Int) -> Int {
  @slices(rib).sum(slice => slice.section.total_count(mark))
}

pub spec fn Stretch.count(self, rib: Specimen, ring: Int, mark: Int) -> Int {
  @slices(rib).sum(slice => slice.section.count(ring, mark))
}

pub fn Stretch.total(self, rib: Specimen) -> Counts {
  claim result.bone.size == rib.cutoff_count()
  claim every mark in 0..result.mark_count() { result.count(mark) == @total_count(rib, mark) }

  counts.total(rib.slices[@start..@end].map(slice => slice.section.total()), rib.cutoff_count())
}

// Each ring's counts over the stretch. An empty one has no rings.
pub fn Stretch.rings(self, rib: Specimen) -> List<Counts> {
  claim @are_rings(rib, result)

  if @is_empty() { return [] }
  List.filled_by(rib.slices[0].section.ring_count, ring => @ring(rib, ring))
}

pub spec fn Stretch.are_rings(self, rib: Specimen, rings: [Counts]) -> Bool {
  rings.size == (if @start == @end { 0 } else { rib.slices[0].section.ring_count })
    and every ring, pooled in rings { @is_ring(rib, ring, pooled) }
}

spec fn Stretch.is_ring(self, rib: Specimen, ring: Int, pooled: Counts) -> Bool {
  pooled.mark_count() == rib.slices[0].section.mark_count
    and every mark in 0..pooled.mark_count() { pooled.count(mark) == @count(rib, ring, mark) }
}

fn Stretch.ring(self, rib: Specimen, ring: Size) -> Counts {
  claim @is_ring(rib, ring, result)

  counts.total(rib.slices[@start..@end].map(slice => slice.section.ring(ring)), rib.cutoff_count())
}

// The position of the outlined slice with the smallest share of damage. Ties go to the one nearest
// the middle of the stretch, and then to the earlier.
pub fn Stretch.least_damaged(self, rib: Specimen) -> Size? {
  var best: Size? = none
  for at in @start..@end {
    if not rib.slices[at].is_outlined() { continue }
    if best is some(earlier) and not @prefers(rib, at, earlier) { continue }
    best = at
  }

  best
}

fn Stretch.prefers(self, rib: Specimen, at: Size, other: Size) -> Bool {
  (a, b) = (rib.slices[at].section.total(), rib.slices[other].section.total())
  ours = i128(a.damaged) * (b.intact + b.damaged)
  theirs = i128(b.damaged) * (a.intact + a.damaged)
  ours < theirs or (ours == theirs and @off_middle(at) < @off_middle(other))
}

// How far a slice is from the middle of the stretch, in half slices.
fn Stretch.off_middle(self, at: Size) -> Int { (2 * at + 1 - @start - @end).abs() }

// The claims below are about what would mislead a researcher, wherever the borders are.

pub proof fn each_outlined_slice_is_in_one(all: [Stretch], rib: Specimen, at: Size) {
  require covers(all, rib), at < rib.slices.size, rib.slices[at].is_counted()
  claim all.count(stretch => stretch.has(at)) == 1

  joined_once(all, all.size, at)
}

pub proof fn stretches_add_up(all: [Stretch], rib: Specimen, whole: Counts, mark: Size) {
  require covers(all, rib), rib.is_total(whole), mark < whole.mark_count()

  // A slice with no pixels has no bone. Counts checks that as the total is made.
  require every slice in rib.slices { slice.is_counted() or slice.section.total_count(mark) == 0 }
  claim all.sum(stretch => stretch.total_count(rib, mark)) == whole.count(mark)

  joined_sum(all, all.size, rib, mark)
  (start, end) = (all[0].start, all[all.size - 1].end)
  prove rib.slices[..start].sum(slice => slice.section.total_count(mark)) == 0
  prove rib.slices[end..].sum(slice => slice.section.total_count(mark)) == 0
}
