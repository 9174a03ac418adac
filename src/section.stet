// One slice's counts and moments.
import ./band { Band }
import ./counts { Counts, damaged_mark, first_bone_mark, intact_mark }
import ./mask { Mask }
import ./meaning { Pixels, was_read }
import ./moments { Moments }
import ./picture { Picture }
import ./region { Region }
import ./rings { RingCount, Rings }
import ./tally

// What to measure. A pixel is bone if it's at least as bright as the cutoff.
pub data Plan { cutoffs: [u16], ring_count: RingCount, wants_moments: Bool = true }

pub type Section {
  pub readonly ring_count: RingCount,
  pub readonly mark_count: Size,
  counts: List<u32>,  // Each ring's count of each mark. No picture has 2^32 pixels.
  pub readonly moments: List<Moments>,  // The bone's at each cutoff, if they were wanted.
} where mark_count >= first_bone_mark and counts.size == ring_count * mark_count

pub Section is Equal

// How many of a ring's pixels have a mark.
pub spec fn Section.count(self, ring: Int, mark: Int) -> Int {
  @counts.get(ring * @mark_count + mark) else 0
}

pub spec fn Section.total_count(self, mark: Int) -> Int {
  range_list(0, @ring_count).sum(ring => @count(ring, mark))
}

// Ring 0 is the core.
pub fn Section.ring(self, index: Size) -> Counts {
  require index < @ring_count
  claim result.mark_count() == @mark_count
  claim every mark in 0..@mark_count { result.count(mark) == @count(index, mark) }

  counts_of(@counts.chunk(index, @mark_count))
}

pub fn Section.rings(self) -> List<Counts> {
  claim result.size == @ring_count
  claim every index, ring in result {
    ring.mark_count() == @mark_count
      and every mark in 0..@mark_count { ring.count(mark) == @count(index, mark) }
  }

  List.filled_by(@ring_count, index => @ring(index))
}

pub fn Section.total(self) -> Counts {
  claim result.mark_count() == @mark_count
  claim every mark in 0..@mark_count { result.count(mark) == @total_count(mark) }

  var sums = List.filled(@mark_count, u32(0))
  for ring in 0..@ring_count {
    invariant sums.size == @mark_count

    for mark, count in @counts.chunk(ring, @mark_count) { sums[mark] += count }
  }

  counts_of(sums)
}

pub fn Section.has_pixels(self) -> Bool {
  claim never panics
  claim result == (@total_count(intact_mark) + @total_count(damaged_mark) > 0)

  for ring in 0..@ring_count {
    marks = @counts.chunk(ring, @mark_count)
    if marks[intact_mark] > 0 or marks[damaged_mark] > 0 { return true }
  }

  false
}

fn counts_of(marks: [u32]) -> Counts {
  Counts {
    intact: marks[intact_mark],
    damaged: marks[damaged_mark],
    bone: marks[first_bone_mark..].map(count => Size(count)),
  }
}

// Whether every count and moment is the plain sum over these pixels.
pub spec fn Section.is_exact(self, pixels: Pixels, rings: Rings, plan: Plan) -> Bool {
  (if plan.wants_moments { tally.are_moments(@moments, pixels, rings, plan.cutoffs) })
    and every ring in 0..@ring_count {
      every mark in 0..@mark_count {
        @count(ring, mark) == pixels.count(rings, plan.cutoffs, mark, ring, rings.outline.height())
      }
    }
}

pub spec fn Section.is_blank(self) -> Bool {
  (every count in @counts { count == 0 }) and every sums in @moments { sums == Moments {} }
}

// `outline` has to be filled already.
pub fn measure(scan: Picture, outline: Region, damage: Mask?, plan: Plan) -> Section {
  require outline.width == scan.width, outline.height() == scan.height
  require if damage is some(mask) {
    mask.picture.width == scan.width and mask.picture.height == scan.height
  }

  claim if succeeds {
    result.ring_count == plan.ring_count
      and result.mark_count == first_bone_mark + plan.cutoffs.size
  }

  claim if succeeds {
    any Rings.of(_, _) returned layout {
      if layout is some(rings) {
        identical(rings.outline, outline)
          and rings.count == plan.ring_count
          and every pixels: Pixels {
            if was_read(pixels) { result.is_exact(pixels, rings, plan) }
          }
      } else {
        outline.is_empty() and result.is_blank()
      }
    }
  }

  // Those pixels are read from this scan and this mask, in every pass.
  claim before Band.load(_, _, from, _, mask, _) {
    identical(from, scan) and identical(mask, damage)
  }

  outline.check_order()
  section = if Rings.of(outline, plan.ring_count) is some(rings) {
    measure_rings(scan, rings, damage, plan)
  } else {
    Section.blank(plan)
  }

  scan.check_unchanged()
  if damage is some(mask) { mask.picture.check_unchanged() }
  section
}

fn measure_rings(scan: Picture, rings: Rings, damage: Mask?, plan: Plan) -> Section {
  claim if succeeds {
    result.ring_count == rings.count and result.mark_count == first_bone_mark + plan.cutoffs.size
  }

  claim every pixels: Pixels {
    if succeeds and was_read(pixels) { result.is_exact(pixels, rings, plan) }
  }

  (by_ring, by_cutoff) = tally.all_passes(scan, damage, rings, plan.cutoffs, plan.wants_moments)
  mark_count = first_bone_mark + plan.cutoffs.size
  Section {
    ring_count: rings.count,
    mark_count,
    counts: end_to_end(by_ring, mark_count),
    moments: by_cutoff,
  }
}

fn end_to_end(by_ring: [List<Size>], mark_count: Size) -> List<u32> {
  require every totals in by_ring { totals.size == mark_count }
  claim every ring, totals in by_ring {
    every mark, total in totals { result.get(ring * mark_count + mark) == total }
  }

  var all = List<u32>()
  all.reserve(by_ring.size * mark_count)
  for _done, totals in by_ring {
    invariant all.size == _done * mark_count

    all.append(totals.map(total => u32(total)))
  }

  all
}

fn Section.blank(plan: Plan) -> Section {
  mark_count = first_bone_mark + plan.cutoffs.size
  Section {
    ring_count: plan.ring_count,
    mark_count,
    counts: List.filled(plan.ring_count * mark_count, 0),
    moments: List.filled(if plan.wants_moments { plan.cutoffs.size } else { 0 }, Moments {}),
  }
}
