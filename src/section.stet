// Measures one slice, in one pass over its rows for every 29 cutoffs.
import ./counts { Counts, damaged_mark, first_bone_mark, intact_mark }
import ./levels
import ./moments { Moments }
import ./picture { Picture }
import ./region { Region }
import ./rings { RingCount, Rings }
import ./tally

// What to measure. A pixel is bone if it's at least as bright as the cutoff.
pub data Plan { cutoffs: [u16], ring_count: RingCount, wants_moments: Bool = true }

pub type Section {
  pub readonly ring_count: RingCount,
  pub readonly mark_count: Size,
  counts: List<u32>,  // Each ring's count of each mark. No picture has 2^32 pixels.
  pub readonly moments: List<Moments>,  // The bone's at each cutoff, if they were wanted.
} where mark_count >= first_bone_mark and counts.size == ring_count * mark_count

pub Section is Equal

// How many of a ring's pixels have a mark.
pub spec fn Section.count(self, ring: Int, mark: Int) -> Int {
  @counts.get(ring * @mark_count + mark) else 0
}

pub spec fn Section.total_count(self, mark: Int) -> Int {
  range_list(0, @ring_count).sum(ring => @count(ring, mark))
}

// Ring 0 is the core.
pub fn Section.ring(self, index: Size) -> Counts {
  require index < @ring_count
  claim result.mark_count() == @mark_count
  claim every mark in 0..@mark_count { result.count(mark) == @count(index, mark) }

  counts_of(@counts.chunk(index, @mark_count))
}

pub fn Section.rings(self) -> List<Counts> { List.filled_by(@ring_count, index => @ring(index)) }

pub fn Section.total(self) -> Counts {
  claim result.mark_count() == @mark_count
  claim every mark in 0..@mark_count { result.count(mark) == @total_count(mark) }

  var sums = List.filled(@mark_count, u32(0))
  for ring in 0..@ring_count {
    invariant sums.size == @mark_count
    invariant every m, sum in sums { sum == range_list(0, ring).sum(r => @count(r, m)) }

    for mark, count in @counts.chunk(ring, @mark_count) { sums[mark] += count }
  }

  counts_of(sums)
}

fn counts_of(marks: [u32]) -> Counts {
  Counts {
    intact: marks[intact_mark],
    damaged: marks[damaged_mark],
    bone: marks[first_bone_mark..].map(count => Size(count)),
  }
}

// `outline` has to be filled already.
pub fn measure(scan: Picture, outline: Region, damage: Picture?, plan: Plan) -> Section {
  require outline.width == scan.width, outline.height() == scan.height
  require if damage is some(mask) { mask.width == scan.width and mask.height == scan.height }

  outline.check_order()
  layout = Rings.of(outline, plan.ring_count)
  mark_count = first_bone_mark + plan.cutoffs.size
  var by_ring = List.filled(plan.ring_count * mark_count, u32(0)), by_cutoff = List<Moments>()
  var done: Size = 0
  for cutoffs in plan.cutoffs.chunks(levels.max_cutoffs) {
    (totals, sums) = if layout is some(rings) {
      tally.one_pass(scan, damage, rings, cutoffs, plan.wants_moments)
    } else {
      (List<List<Size>>(), List.filled(cutoffs.size, Moments {}))
    }

    by_cutoff.extend(sums)
    for ring, marks in totals {
      for mark, count in marks {
        by_ring[ring * mark_count + mark + if mark < first_bone_mark { 0 } else { done }] =
          u32(count)
      }
    }

    done += cutoffs.size
  }

  scan.check_unchanged()
  if damage is some(mask) { mask.check_unchanged() }
  Section { ring_count: plan.ring_count, mark_count, counts: by_ring, moments: by_cutoff }
}
