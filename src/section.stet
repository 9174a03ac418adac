// Measures one slice, in one pass over its rows for every 29 cutoffs.
import ./band { Band, band_height }
import ./counter { Counter, Marks, batch_size }
import ./counts { Counts, damaged_mark, first_bone_mark, intact_mark }
import ./levels { Grader, lanes }
import ./moments { Moments }
import ./picture { Picture }
import ./projections { Projections }
import ./region { Region }
import ./rings { Gathered, RingCount, Rings }

// What to measure. A pixel is bone if it's at least as bright as the cutoff.
pub data Plan { cutoffs: [u16], ring_count: RingCount, wants_moments: Bool = true }

pub type Section {
  pub readonly ring_count: RingCount,
  pub readonly mark_count: Size,
  counts: List<u32>,  // Each ring's count of each mark. No picture has 2^32 pixels.
  pub readonly moments: List<Moments>,  // The bone's at each cutoff, if they were wanted.
} where mark_count >= first_bone_mark and counts.size == ring_count * mark_count

pub Section is Equal

// How many of a ring's pixels have a mark.
pub spec fn Section.count(self, ring: Int, mark: Int) -> Int {
  @counts.get(ring * @mark_count + mark) else 0
}

pub spec fn Section.total_count(self, mark: Int) -> Int {
  range_list(0, @ring_count).sum(ring => @count(ring, mark))
}

// Ring 0 is the core.
pub fn Section.ring(self, index: Size) -> Counts {
  require index < @ring_count
  claim result.mark_count() == @mark_count
  claim every mark in 0..@mark_count { result.count(mark) == @count(index, mark) }

  counts_of(@counts.chunk(index, @mark_count))
}

pub fn Section.rings(self) -> List<Counts> { List.filled_by(@ring_count, index => @ring(index)) }

pub fn Section.total(self) -> Counts {
  claim result.mark_count() == @mark_count
  claim every mark in 0..@mark_count { result.count(mark) == @total_count(mark) }

  var sums = List.filled(@mark_count, u32(0))
  for ring in 0..@ring_count {
    invariant sums.size == @mark_count
    invariant every m, sum in sums { sum == range_list(0, ring).sum(r => @count(r, m)) }

    for mark, count in @counts.chunk(ring, @mark_count) { sums[mark] += count }
  }

  counts_of(sums)
}

fn counts_of(marks: [u32]) -> Counts {
  Counts {
    intact: marks[intact_mark],
    damaged: marks[damaged_mark],
    bone: marks[first_bone_mark..].map(count => Size(count)),
  }
}

// Whether a pixel inside the outline is to be counted for a mark, in README.md's terms. Cavity is
// what's intact and isn't bone, so a damaged pixel is neither.
spec fn is_counted(mark: Int, brightness: u16, damage: u8, cutoffs: [u16]) -> Bool {
  if damage != 0 { return mark == damaged_mark }
  mark == intact_mark
    or (cutoffs.get(mark - first_bone_mark) is some(cutoff) and brightness >= cutoff)
}

// Whether grading a pixel and then looking up its level gives it just the marks that it should
// have.
spec fn marks_rightly(grader: Grader, marks: Marks, cutoffs: [u16]) -> Bool {
  every mark in 0..marks.count {
    every brightness: u16 {
      every damage: u8 {
        marks.of(grader.graded(brightness, damage), mark)
          == Int(is_counted(mark, brightness, damage, cutoffs))
      }
    }
  }
}

fn marks_for(grader: Grader, cutoffs: [u16]) -> Marks {
  proved require every cutoff in cutoffs { grader.splits_at(cutoff) }
  claim result.count == first_bone_mark + cutoffs.size
  claim marks_rightly(grader, result, cutoffs)
  claim result.ignores_outside()

  Marks(first_bone_mark + cutoffs.size, (level, mark) => {
    if mark == intact_mark { return level < levels.damaged }
    if mark == damaged_mark { return level == levels.damaged }
    grader.is_bone(level, cutoffs[mark - first_bone_mark])
  })
}

// `outline` has to be filled already.
pub fn measure(scan: Picture, outline: Region, damage: Picture?, plan: Plan) -> Section {
  require outline.width == scan.width, outline.height() == scan.height
  require if damage is some(mask) { mask.width == scan.width and mask.height == scan.height }

  outline.check_order()
  layout = Rings.of(outline, plan.ring_count)
  mark_count = first_bone_mark + plan.cutoffs.size
  var by_ring = List.filled(plan.ring_count * mark_count, u32(0)), by_cutoff = List<Moments>()
  var band = Band(scan, damage), done: Size = 0
  for cutoffs in plan.cutoffs.chunks(levels.max_cutoffs) {
    grader = Grader(cutoffs)
    var tally = Tally(marks_for(grader, cutoffs), scan, plan)
    if layout is some(found) {
      for top in found.top..found.bottom by band_height {
        band.load(top, scan, outline, damage, grader)
        tally.add(edit band, found)
      }
    }

    (totals, sums) = tally.finish()
    by_cutoff.extend(sums)
    for ring, marks in totals {
      for mark, count in marks {
        by_ring[ring * mark_count + mark + if mark < first_bone_mark { 0 } else { done }] =
          u32(count)
      }
    }

    done += cutoffs.size
  }

  scan.check_unchanged()
  if damage is some(mask) { mask.check_unchanged() }
  Section { ring_count: plan.ring_count, mark_count, counts: by_ring, moments: by_cutoff }
}

// The running counts of one pass. If there are projections, they can count a single ring too.
type Tally { marks: Marks, projections: Projections?, by_ring: List<Counter>, gathered: Gathered }

fn Tally.new(take marks: Marks, scan: Picture, plan: Plan) -> Tally {
  ring_count = if plan.wants_moments and plan.ring_count == 1 { 0 } else { plan.ring_count }
  Tally {
    marks,
    projections: if plan.wants_moments { Projections(scan.width, scan.height) } else { none },
    by_ring: List.filled(ring_count, Counter()),
    gathered: Gathered(),
  }
}

fn Tally.add(edit self, edit band: Band, layout: Rings) {
  // This has to come first, since gathering rings erases some of the band.
  if edit @projections is some(projections) { projections.add(band, @marks) }
  if @by_ring.is_empty() { return }

  // A single ring has the whole band, which can be counted where it is.
  if @by_ring.size == 1 {
    extent = band.extent() else return
    for x in extent.from / lanes * lanes..extent.to by lanes {
      @by_ring[0].add(@marks, band.pixels[band.offset(0, x)..], band.stride)
    }

    return
  }

  spec whole = band
  @gathered.start(band, layout)
  for ring in 0..layout.count {
    size = @gathered.take_ring(layout, ring, edit band, proof_only(whole))
    for batch in @gathered.pixels[..size].chunks(batch_size * lanes) {
      @by_ring[ring].add(@marks, batch, lanes)
    }
  }
}

// Returns each ring's count of each mark, and any moments of the bone.
fn Tally.finish(self) -> (List<List<Size>>, List<Moments>) {
  var totals = @by_ring.map(ring => ring.totals(@marks))
  projections = @projections else return (totals, [])
  by_mark = projections.moments(@marks)
  if totals.is_empty() { totals.push(by_mark.map(sums => Size(sums.count))) }
  (totals, copy by_mark[first_bone_mark..])
}
