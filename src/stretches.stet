// Cuts a rib into stretches of equal length, and pools the slices of each.
import ./counts { Counts }
import ./specimen { Specimen }

pub type StretchCount = Int where 1 <= it <= 100

// A specimen's slices from `start` up to, but not including, `end`.
pub data Stretch { start: Size, end: Size } where start <= end

pub fn Stretch.is_empty(self) -> Bool { @start == @end }

pub fn Stretch.has(self, at: Int) -> Bool { @start <= at < @end }

// The rib runs from its first outlined slice to its last.
pub fn cut(rib: Specimen, count: StretchCount) -> List<Stretch> {
  whole = extent(rib)
  List.filled_by(count, index => {
    Stretch { start: whole.border(index, count), end: whole.border(index + 1, count) }
  })
}

fn extent(rib: Specimen) -> Stretch {
  first = rib.slices.find_where(slice => slice.is_outlined())
    else return Stretch { start: 0, end: 0 }
  last = rib.slices.find_last_where(slice => slice.is_outlined()) else panic("there's a first")
  Stretch { start: first, end: last + 1 }
}

// The first slice whose middle is at least index/count of the way along.
fn Stretch.border(self, index: Size, count: StretchCount) -> Size {
  @start + (2 * index * (@end - @start) + count - 1) / (2 * count)
}

pub fn Stretch.total(self, rib: Specimen) -> Counts {
  counts.total(rib.slices[@start..@end].map(slice => slice.section.total()), rib.cutoff_count())
}

// Each ring's counts over the stretch. An empty one has no rings.
pub fn Stretch.rings(self, rib: Specimen) -> List<Counts> {
  if @is_empty() { return [] }
  List.filled_by(rib.slices[0].section.ring_count, ring => @ring(rib, ring))
}

fn Stretch.ring(self, rib: Specimen, ring: Size) -> Counts {
  counts.total(rib.slices[@start..@end].map(slice => slice.section.ring(ring)), rib.cutoff_count())
}

// The position of the outlined slice with the smallest share of damage. Ties go to the one nearest
// the middle of the stretch, and then to the earlier.
pub fn Stretch.least_damaged(self, rib: Specimen) -> Size? {
  var best: Size? = none
  for at in @start..@end {
    if not rib.slices[at].is_outlined() { continue }
    if best is some(earlier) and not @prefers(rib, at, earlier) { continue }
    best = at
  }

  best
}

fn Stretch.prefers(self, rib: Specimen, at: Size, other: Size) -> Bool {
  (a, b) = (rib.slices[at].section.total(), rib.slices[other].section.total())
  ours = i128(a.damaged) * (b.intact + b.damaged)
  theirs = i128(b.damaged) * (a.intact + a.damaged)
  ours < theirs or (ours == theirs and @off_middle(at) < @off_middle(other))
}

// How far a slice is from the middle of the stretch, in half slices.
fn Stretch.off_middle(self, at: Size) -> Int { (2 * at + 1 - @start - @end).abs() }
