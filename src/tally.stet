// Counts a slice's pixels, in one pass over its rows for every 29 cutoffs.
part proofs/tally

import ./band { Band, band_height, margin, pixel_has_level }
import ./counter { Counter, Marks, batch_size, level_at }
import ./counts { damaged_mark, first_bone_mark, intact_mark }
import ./levels { Grader, lanes, max_cutoffs, outside }
import ./mask { Mask }
import ./meaning { Pixels, is_counted, was_read }
import ./moments { Moments, Term }
import ./picture { Picture }
import ./projections { Projections, lines_fit, skipping_rows }
import ./region { Run }
import ./rings { Gathered, Mark, Rings, outline_is_within_its_rows }

// Returns each ring's count of each mark, and any moments of the bone at each cutoff.
pub fn all_passes(
  scan: Picture,
  damage: Mask?,
  rings: Rings,
  cutoffs: [u16],
  wants_moments: Bool,
) -> (List<List<Size>>, List<Moments>) {
  claim every pixels: Pixels {
    if succeeds and was_read(pixels) {
      are_exact(result.0, result.1, pixels, rings, cutoffs, wants_moments)
    }
  }

  var band = Band(scan, damage), done = min(max_cutoffs, cutoffs.size)
  var found = one_pass(edit band, scan, damage, rings, cutoffs[..done], wants_moments)
  while done < cutoffs.size {
    invariant every pixels: Pixels {
      if was_read(pixels) {
        are_exact(found.0, found.1, pixels, rings, cutoffs[..done], wants_moments)
      }
    }

    end = min(done + max_cutoffs, cutoffs.size)
    (by_ring, by_cutoff) =
      one_pass(edit band, scan, damage, rings, cutoffs[done..end], wants_moments)
    spec had = found
    add_bone_counts(edit found.0, by_ring)
    found.1.extend(by_cutoff)
    prove every pixels: Pixels {
      if was_read(pixels) {
        are_exact(found.0, found.1, pixels, rings, cutoffs[..end], wants_moments)
      }
    } by {
      counts_join(found.0, had.0, by_ring, pixels, rings, cutoffs, done, end)
      if wants_moments {
        moments_join(found.1, had.1, by_cutoff, pixels, rings, cutoffs, done, end)
      }
    }

    done = end
  }

  found
}

// Every pass finds the same intact and damaged pixels, so a later one only adds counts of bone.
fn add_bone_counts(edit by_ring: List<List<Size>>, more: [List<Size>]) {
  require by_ring.size == more.size
  claim are_joined(by_ring, old by_ring, more)

  for ring, totals in more { by_ring[ring].extend(totals[first_bone_mark..]) }
}

fn one_pass(
  edit band: Band,
  scan: Picture,
  damage: Mask?,
  rings: Rings,
  cutoffs: [u16],
  wants_moments: Bool,
) -> (List<List<Size>>, List<Moments>) {
  require rings.outline.width == scan.width, rings.outline.height() == scan.height
  require band.width == scan.width, band.height == scan.height
  claim every pixels: Pixels {
    if succeeds and was_read(pixels) {
      are_exact(result.0, result.1, pixels, rings, cutoffs, wants_moments)
    }
  }

  grader = Grader(cutoffs)
  marks = marks_for(grader, cutoffs)
  var tally = Tally(rings, wants_moments), top: Size = rings.top
  prove every pixels: Pixels { tally.has_rows(top, pixels, rings, cutoffs, marks) } by {
    nothing_is_above(tally, pixels, rings, cutoffs, marks)
  }

  while top < rings.bottom {
    invariant band.width == scan.width,
      band.height == scan.height,
      (tally.projections is not none) == wants_moments
    invariant every pixels: Pixels {
      if was_read(pixels) {
        tally.has_rows(min(top, scan.height), pixels, rings, cutoffs, marks)
      }
    }

    band.load(top, scan, rings.outline, damage, grader)
    spec (was, loaded) = (tally, band)
    tally.add(edit band, rings, marks)
    prove every pixels: Pixels {
      if was_read(pixels) {
        tally.has_rows(loaded.bottom(), pixels, rings, cutoffs, marks)
      }
    } by {
      a_band_adds_its_rows(tally, was, loaded, grader, pixels, rings, cutoffs, marks)
    }

    top += band_height
  }

  found = tally.finish(marks)
  prove every pixels: Pixels {
    if was_read(pixels) {
      are_exact(found.0, found.1, pixels, rings, cutoffs, wants_moments)
    }
  } by {
    nothing_is_below(found.0, found.1, tally, min(top, scan.height), pixels, rings, cutoffs, marks)
  }

  found
}

pub spec fn are_exact(
  by_ring: [List<Size>],
  by_cutoff: [Moments],
  pixels: Pixels,
  rings: Rings,
  cutoffs: [u16],
  wants_moments: Bool,
) -> Bool {
  are_counts(by_ring, pixels, rings, cutoffs)
    and if wants_moments { are_moments(by_cutoff, pixels, rings, cutoffs) }
}

pub spec fn are_counts(
  by_ring: [List<Size>],
  pixels: Pixels,
  rings: Rings,
  cutoffs: [u16],
) -> Bool {
  opaque

  by_ring.size == rings.count and every ring, totals in by_ring {
    totals.size == first_bone_mark + cutoffs.size and every mark, total in totals {
      total == pixels.count(rings, cutoffs, mark, ring, rings.outline.height())
    }
  }
}

pub spec fn are_moments(
  by_cutoff: [Moments],
  pixels: Pixels,
  rings: Rings,
  cutoffs: [u16],
) -> Bool {
  opaque

  by_cutoff.size == cutoffs.size and every i, sums in by_cutoff {
    every term: Term {
      sums.sum_of(term)
        == pixels.moment(rings.outline, cutoffs, first_bone_mark + i, term, rings.outline.height())
    }
  }
}

// Whether grading a pixel and then looking up its level gives it just the marks that it should
// have.
spec fn marks_rightly(grader: Grader, marks: Marks, cutoffs: [u16]) -> Bool {
  every mark in 0..marks.count {
    every brightness: u16 {
      every damage: u8 {
        marks.of(grader.graded(brightness, damage), mark)
          == Int(is_counted(mark, brightness, damage, cutoffs))
      }
    }
  }
}

fn marks_for(grader: Grader, cutoffs: [u16]) -> Marks {
  proved require every cutoff in cutoffs { grader.splits_at(cutoff) }
  claim result.count == first_bone_mark + cutoffs.size
  claim marks_rightly(grader, result, cutoffs)
  claim result.ignores_outside()

  Marks(first_bone_mark + cutoffs.size, (level, mark) => {
    if mark == intact_mark { return level < levels.damaged }
    if mark == damaged_mark { return level == levels.damaged }
    grader.is_bone(level, cutoffs[mark - first_bone_mark])
  })
}

// The running counts. If there are projections, they can count a single ring too.
type Tally { projections: Projections?, by_ring: List<Counter>, gathered: Gathered }

fn Tally.new(rings: Rings, wants_moments: Bool) -> Tally {
  claim (result.projections is not none) == wants_moments
  claim every marks: Marks { result.is_clear(rings, marks) }

  ring_count = if wants_moments and rings.count == 1 { 0 } else { rings.count }
  Tally {
    projections: if wants_moments {
      Projections(rings.outline.width, rings.outline.height())
    } else {
      none
    },
    by_ring: List.filled(ring_count, Counter()),
    gathered: Gathered(),
  }
}

fn Tally.add(edit self, edit band: Band, rings: Rings, marks: Marks) {
  claim (@projections is none) == (old @projections is none)
  claim band.is_like(old band)
  claim @has_band(old self, old band, rings, marks)

  // This has to come first, since gathering rings erases some of the band.
  if edit @projections is some(projections) { projections.add(band, marks) }
  match @by_ring.size {
    0 => {}
    1 => count_only_ring(edit @by_ring[0], band, rings, marks)
    else => count_rings(edit @by_ring, edit @gathered, edit band, rings, marks)
  }
}

// A single ring has the whole band, which can be counted where it is.
fn count_only_ring(edit counter: Counter, band: Band, _rings: Rings, marks: Marks) {
  spec is_ready = (old counter).suits(marks) and marks.ignores_outside() and _rings.count == 1
  claim if is_ready { has_ring(counter, old counter, band, _rings, 0, marks) }

  extent = band.extent() else Run { from: 0, to: 0 }
  var x: Size = extent.from / lanes * lanes
  proof if is_ready { blank_columns(band, marks, extent, 0, x) }
  while x < extent.to {
    spec was = counter
    counter.add(marks, band.pixels[band.offset(0, x)..], band.stride)
    proof if is_ready { more_columns(counter, was, old counter, band, marks, x) }
    x += lanes
  }

  proof if is_ready {
    columns_make_the_ring(counter, old counter, band, _rings, marks, extent, x)
  }
}

fn count_rings(
  edit by_ring: [Counter],
  edit gathered: Gathered,
  edit band: Band,
  rings: Rings,
  marks: Marks,
) {
  spec is_ready = marks.ignores_outside()
    and rings.surround(old band)
    and every counter in old by_ring { counter.suits(marks) }
  claim band.is_like(old band)
  claim if is_ready {
    every ring, counter in by_ring {
      has_ring(counter, (old by_ring)[ring], old band, rings, ring, marks)
    }
  }

  gathered.start(band, rings)
  for ring in 0..by_ring.size {
    invariant if is_ready { gathered.has_taken(rings, ring, band, old band) }
    invariant if is_ready {
      every r in 0..ring {
        has_ring(by_ring[r], (old by_ring)[r], old band, rings, r, marks)
      }
    }

    size = gathered.take_ring(rings, ring, edit band, proof_only(old band))
    count_batches(edit by_ring[ring], gathered.pixels[..size], marks)
  }
}

const batch_pixels = batch_size * lanes

inline fn count_batches(edit counter: Counter, pixels: [u8], marks: Marks) {
  spec is_ready = (old counter).suits(marks) and marks.ignores_outside()
  claim if is_ready { has_pixels(counter, old counter, pixels, marks) }

  var at: Size = 0
  while at < pixels.size {
    spec was = counter
    counter.add(marks, pixels[at..at + batch_pixels], lanes)
    proof if is_ready { one_more_batch(counter, was, old counter, pixels, at, marks) }
    at += batch_pixels
  }
}

fn Tally.finish(self, marks: Marks) -> (List<List<Size>>, List<Moments>) {
  claim @is_read_as(result.0, result.1, marks)

  var totals = @by_ring.map(ring => ring.totals(marks))
  projections = @projections else return (totals, [])
  by_mark = projections.moments(marks)
  if totals.is_empty() { totals.push(by_mark.map(sums => Size(sums.count))) }
  (totals, copy by_mark[first_bone_mark..])
}
