// A rib's measured slices, and their counts pooled.
import ./bending { Bending }
import ./counts { Counts, damaged_mark, first_bone_mark, intact_mark }
import ./listing { Listing }
import ./section { Section }

pub data MeasuredSlice {
  name: Text,
  white: u16,
  section: Section,
  bending: List<Bending?>,  // At each cutoff, if moments were wanted.
}

// The slices are in order along the rib.
pub data Specimen { slices: List<MeasuredSlice> } where slices.size > 0

pub fn Specimen.white(self) -> u16 { @slices[0].white }

pub fn Specimen.cutoff_count(self) -> Size { @slices[0].section.mark_count - first_bone_mark }

// Whether every slice's pixels are pooled, once each.
pub spec fn Specimen.is_total(self, pooled: Counts) -> Bool {
  pooled.mark_count() == @slices[0].section.mark_count and every mark in 0..pooled.mark_count() {
    pooled.count(mark) == @slices.sum(slice => slice.section.total_count(mark))
  }
}

pub fn Specimen.total(self) -> Counts {
  claim @is_total(result)

  counts.total(@slices.map(slice => slice.section.total()), @cutoff_count())
}

// Whether just the slices that add no pixel to the total are named, once each and in order.
pub spec fn Specimen.is_left_out(self, named: [List<Text>]) -> Bool {
  named.flat_map(names => names)
    == @slices.filter(slice => not slice.is_counted()).map(slice => slice.name)
}

pub spec fn MeasuredSlice.is_counted(self) -> Bool {
  @section.total_count(intact_mark) + @section.total_count(damaged_mark) > 0
}

// The names of the slices that have no pixel in the total, in groups of neighbors.
pub fn Specimen.left_out(self) -> Listing {
  claim @is_left_out(result)

  listing.of(@slices, slice => not slice.is_outlined(), slice => slice.name)
}

// Every pixel inside an outline is intact or damaged, so only an all-black outline has neither.
pub fn MeasuredSlice.is_outlined(self) -> Bool {
  claim result == @is_counted()

  @section.has_pixels()
}

// Each ring's counts over the whole length of the rib.
pub fn Specimen.rings(self) -> List<Counts> {
  claim result.size == @slices[0].section.ring_count
  claim every ring, pooled in result { @is_ring(ring, pooled) }

  List.filled_by(@slices[0].section.ring_count, ring => @ring(ring))
}

spec fn Specimen.is_ring(self, ring: Int, pooled: Counts) -> Bool {
  pooled.mark_count() == @slices[0].section.mark_count and every mark in 0..pooled.mark_count() {
    pooled.count(mark) == @slices.sum(slice => slice.section.count(ring, mark))
  }
}

fn Specimen.ring(self, ring: Size) -> Counts {
  claim @is_ring(ring, result)

  counts.total(@slices.map(slice => slice.section.ring(ring)), @cutoff_count())
}

// The profile from core to surface and the one along the rib add up to the same pixels.
pub proof fn profiles_agree(rib: Specimen, by_ring: [Counts], whole: Counts, mark: Size) {
  require every slice in rib.slices { slice.section.ring_count == by_ring.size }
  require every ring, pooled in by_ring { rib.is_ring(ring, pooled) }
  require rib.is_total(whole), mark < whole.mark_count()
  claim by_ring.sum(ring => ring.count(mark)) == whole.count(mark)

  indexes = range_list(0, by_ring.size)
  sum_by_rows_or_columns(
    rib.slices,
    indexes,
    (slice, ring) => slice.section.count(ring, mark),
    slice => slice.section.total_count(mark),
    ring => if 0 <= ring < by_ring.size { by_ring[ring].count(mark) } else { 0 },
  )
}

// A call is made from the totals alone, so the order can't change one either.
pub proof fn order_changes_no_total(a: Specimen, b: Specimen, a_total: Counts, b_total: Counts) {
  require is_permutation(a.slices, b.slices)
  require every slice in a.slices { slice.section.mark_count == a_total.mark_count() }
  require a.is_total(a_total), b.is_total(b_total)
  claim a_total == b_total

  prove a_total.count(intact_mark) == b_total.count(intact_mark)
  prove a_total.count(damaged_mark) == b_total.count(damaged_mark)
}
