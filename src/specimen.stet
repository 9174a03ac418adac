// Reads and measures a specimen's slices, and pools their counts.
import cores
import io
import ./bending { Bending, Surface }
import ./counts { Counts, damaged_mark, first_bone_mark, intact_mark }
import ./listing { Listing }
import ./pairing { Files, pair_files }
import ./pgm
import ./picture { Picture, Problem }
import ./refusals { Refused }
import ./region { Region }
import ./rings { NoCore }
import ./section { Plan, Section }
import ./source
import ./tiff

pub data MeasuredSlice {
  name: Text,
  white: u16,
  section: Section,
  bending: List<Bending?>,  // At each cutoff, if moments were wanted.
}

// The slices are in order along the rib.
pub data Specimen { slices: List<MeasuredSlice> } where slices.size > 0

pub fn Specimen.white(self) -> u16 { @slices[0].white }

pub fn Specimen.cutoff_count(self) -> Size { @slices[0].section.mark_count - first_bone_mark }

// Whether every slice's pixels are pooled, once each.
pub spec fn Specimen.is_total(self, pooled: Counts) -> Bool {
  pooled.mark_count() == @slices[0].section.mark_count and every mark in 0..pooled.mark_count() {
    pooled.count(mark) == @slices.sum(slice => slice.section.total_count(mark))
  }
}

pub fn Specimen.total(self) -> Counts {
  claim @is_total(result)

  counts.total(@slices.map(slice => slice.section.total()), @cutoff_count())
}

// Whether just the slices that add no pixel to the total are named, once each and in order.
pub spec fn Specimen.is_left_out(self, named: [List<Text>]) -> Bool {
  named.flat_map(names => names)
    == @slices.filter(slice => not slice.is_counted()).map(slice => slice.name)
}

pub spec fn MeasuredSlice.is_counted(self) -> Bool {
  @section.total_count(intact_mark) + @section.total_count(damaged_mark) > 0
}

// The names of the slices that have no pixel in the total, in groups of neighbors.
pub fn Specimen.left_out(self) -> Listing {
  claim @is_left_out(result)

  listing.of(@slices, slice => not slice.is_outlined(), slice => slice.name)
}

// Every pixel inside an outline is intact or damaged, so only an all-black outline has neither.
pub fn MeasuredSlice.is_outlined(self) -> Bool {
  claim result == @is_counted()

  @section.has_pixels()
}

// Each ring's counts over the whole length of the rib.
pub fn Specimen.rings(self) -> List<Counts> {
  claim result.size == @slices[0].section.ring_count
  claim every ring, pooled in result { @is_ring(ring, pooled) }

  List.filled_by(@slices[0].section.ring_count, ring => @ring(ring))
}

spec fn Specimen.is_ring(self, ring: Int, pooled: Counts) -> Bool {
  pooled.mark_count() == @slices[0].section.mark_count and every mark in 0..pooled.mark_count() {
    pooled.count(mark) == @slices.sum(slice => slice.section.count(ring, mark))
  }
}

fn Specimen.ring(self, ring: Size) -> Counts {
  claim @is_ring(ring, result)

  counts.total(@slices.map(slice => slice.section.ring(ring)), @cutoff_count())
}

// The profile from core to surface and the one along the rib add up to the same pixels.
pub proof fn profiles_agree(rib: Specimen, by_ring: [Counts], whole: Counts, mark: Size) {
  require every slice in rib.slices { slice.section.ring_count == by_ring.size }
  require every ring, pooled in by_ring { rib.is_ring(ring, pooled) }
  require rib.is_total(whole), mark < whole.mark_count()
  claim by_ring.sum(ring => ring.count(mark)) == whole.count(mark)

  indexes = range_list(0, by_ring.size)
  sum_by_rows_or_columns(
    rib.slices,
    indexes,
    (slice, ring) => slice.section.count(ring, mark),
    slice => slice.section.total_count(mark),
    ring => if 0 <= ring < by_ring.size { by_ring[ring].count(mark) } else { 0 },
  )
}

// A call is made from the totals alone, so the order can't change one either.
pub proof fn order_changes_no_total(a: Specimen, b: Specimen, a_total: Counts, b_total: Counts) {
  require is_permutation(a.slices, b.slices)
  require every slice in a.slices { slice.section.mark_count == a_total.mark_count() }
  require a.is_total(a_total), b.is_total(b_total)
  claim a_total == b_total

  prove a_total.count(intact_mark) == b_total.count(intact_mark)
  prove a_total.count(damaged_mark) == b_total.count(damaged_mark)
}

pub fn measure(folder: Path, plan: Plan) -> Specimen {
  slices = cores.map(pair_files(folder), files => {
    again_if_changed(() => measure_slice(folder, files, plan))
  })

  for slice in slices {
    check_same_white("{folder}/slices/{slice.name}", slice.white, slices[0].name, slices[0].white)
  }

  Specimen { slices }
}

// A cutoff means something else on another scale of brightness.
pub fn check_same_white(path: Str, white: u16, first: Str, first_white: u16) {
  if white != first_white {
    fail Refused { path, reason: "its white is {white}, but that of {first} is {first_white}" }
  }
}

// A slice is measured afresh if a file is rewritten meanwhile, unless that keeps happening.
fn again_if_changed(attempt: fn() -> MeasuredSlice fails Refused | io.Error) -> MeasuredSlice {
  for _ in 0..3 {
    return attempt() catch io.Error { reason: :changed, .. } { continue }
  }

  attempt()
}

const outline_advice = "Draw one closed line around the whole section"

fn measure_slice(folder: Path, files: Files, plan: Plan) -> MeasuredSlice {
  // A slice is measured as planned, and its damage mask is never left out.
  claim if succeeds {
    any section.measure(_, _, damage, used) returned measured {
      identical(used, plan)
        and (damage is none) == (files.damage is none)
        and identical(result.section, measured)
    }
  }

  // The pictures that are measured are this slice's own scan and damage mask.
  claim before section.measure(measured, _, damage, _) {
    (any read_picture(path) returned found {
      path == path_in(folder, "slices", files.scan) and identical(found, measured)
    })
      and if damage is some(mask) and files.damage is some(file) {
        any read_mask(path, _) returned found {
          path == path_in(folder, "damage", file) and identical(found, mask)
        }
      }
  }

  // An outline that marks all four corners is measured only if it's the whole picture or its frame.
  claim before section.measure(_, inside, _, _) {
    any Region.marked_in(mask) returned drawn {
      (if drawn.has_corners() { drawn.is_whole() or drawn.is_frame() })
        and identical(inside, drawn.filled())
        and any read_mask(path, _) returned found {
          path == path_in(folder, "outlines", files.outline) and identical(found, mask)
        }
    }
  }

  scan_path = path_in(folder, "slices", files.scan)
  scan = read_picture(scan_path)
  if plan.cutoffs.first_where(cutoff => cutoff > scan.white) is some(cutoff) {
    fail Refused {
      path: "{scan_path}",
      reason: "the cutoff {cutoff} is above its white, {scan.white}",
    }
  }

  outline_path = path_in(folder, "outlines", files.outline)
  outline = read_outline(outline_path, scan)
  damage = if files.damage is some(file) {
    read_mask(path_in(folder, "damage", file), scan)
  } else {
    none
  }

  measured = section.measure(scan, outline, damage, plan) catch NoCore(_) {
    reason = "it doesn't surround its own center. {outline_advice}"
    fail Refused { path: "{outline_path}", reason }
  }

  var by_cutoff = List<Bending?>()
  if plan.wants_moments {
    surface = Surface.of(outline)
    by_cutoff = measured.moments.map(bone => Bending.of(bone, surface))
  }

  MeasuredSlice { name: files.name, white: scan.white, section: measured, bending: by_cutoff }
}

fn path_in(folder: Path, kind: Str, file: Str) -> Path { "{folder}/{kind}/{file}" }

fn read_outline(path: Path, scan: Picture) -> Region {
  drawn = Region.marked_in(read_mask(path, scan))
  if drawn.looks_inverted() {
    reason = "it marks all four corners of the picture. Draw it in white on black"
    fail Refused { path: "{path}", reason }
  }

  // A second piece could stand in for the core of a line with a gap, or be taken for the farthest
  // point of the surface.
  outline = drawn.filled()
  if outline.pieces() is [a, b, ..] {
    reason = "it has separate pieces at {a.x},{a.y} and {b.x},{b.y}. {outline_advice}"
    fail Refused { path: "{path}", reason }
  }

  outline
}

fn read_mask(path: Path, scan: Picture) -> Picture {
  mask = read_picture(path)
  if mask.width != scan.width or mask.height != scan.height {
    reason = "it's {mask.width} by {mask.height}, but its slice is {scan.width} by {scan.height}"
    fail Refused { path: "{path}", reason }
  }

  mask.as_mask() catch Problem(problem) { fail Refused { path: "{path}", reason: problem.message } }
}

fn read_picture(path: Path) -> Picture {
  file = source.open(path)
  (if tiff.is_tiff(file) { tiff.decode(file) } else { pgm.decode(file) }) catch Problem(problem) {
    fail Refused { path: "{path}", reason: problem.message }
  }
}
