// Measures all the slices in a specimen's folder, each on any core.
import cores
import io
import ./bending { Bending, Surface }
import ./mask { Mask }
import ./pairing { Files, pair_files }
import ./reading { outline_advice, read_mask, read_outline, read_picture }
import ./refusals { Refused }
import ./rings { NoCore }
import ./section { Plan }
import ./specimen { MeasuredSlice, Specimen }

pub fn measure(folder: Path, plan: Plan) -> Specimen {
  slices = cores.map(pair_files(folder), files => {
    again_if_changed(() => measure_slice(folder, files, plan))
  })

  for slice in slices {
    check_same_white("{folder}/slices/{slice.name}", slice.white, slices[0].name, slices[0].white)
  }

  Specimen { slices }
}

// A cutoff means something else on another scale of brightness.
pub fn check_same_white(path: Str, white: u16, first: Str, first_white: u16) {
  if white != first_white {
    fail Refused { path, reason: "its white is {white}, but that of {first} is {first_white}" }
  }
}

// A slice is measured afresh if a file is rewritten meanwhile, unless that keeps happening.
fn again_if_changed(attempt: fn() -> MeasuredSlice fails Refused | io.Error) -> MeasuredSlice {
  for _ in 0..3 {
    return attempt() catch io.Error { reason: :changed, .. } { continue }
  }

  attempt()
}

fn measure_slice(folder: Path, files: Files, plan: Plan) -> MeasuredSlice {
  // A slice is measured as planned, and its damage mask is never left out.
  claim if succeeds {
    any section.measure(_, _, damage, used) returned measured {
      identical(used, plan)
        and (damage is none) == (files.damage is none)
        and identical(result.section, measured)
    }
  }

  // The pictures that are measured are this slice's own scan and damage mask.
  claim before section.measure(measured, _, damage, _) {
    (any read_picture(path) returned found {
      path == path_in(folder, "slices", files.scan) and identical(found, measured)
    })
      and if damage is some(mask) and files.damage is some(file) {
        any read_mask(path, _) returned found {
          path == path_in(folder, "damage", file) and identical(found, mask)
        }
      }
  }

  // An outline that marks all four corners is measured only if it's the whole picture or its frame.
  claim before section.measure(_, inside, _, _) {
    any Mask.region(mask) returned drawn {
      (if drawn.has_corners() { drawn.is_whole() or drawn.is_frame() })
        and identical(inside, drawn.filled())
        and any read_mask(path, _) returned found {
          path == path_in(folder, "outlines", files.outline) and identical(found, mask)
        }
    }
  }

  scan_path = path_in(folder, "slices", files.scan)
  scan = read_picture(scan_path)
  if plan.cutoffs.first_where(cutoff => cutoff > scan.white) is some(cutoff) {
    fail Refused {
      path: "{scan_path}",
      reason: "the cutoff {cutoff} is above its white, {scan.white}",
    }
  }

  outline_path = path_in(folder, "outlines", files.outline)
  outline = read_outline(outline_path, scan)
  damage = if files.damage is some(file) {
    read_mask(path_in(folder, "damage", file), scan)
  } else {
    none
  }

  measured = section.measure(scan, outline, damage, plan) catch NoCore(_) {
    reason = "it doesn't surround its own center. {outline_advice}"
    fail Refused { path: "{outline_path}", reason }
  }

  var by_cutoff = List<Bending?>()
  if plan.wants_moments {
    surface = Surface.of(outline)
    by_cutoff = measured.moments.map(bone => Bending.of(bone, surface))
  }

  MeasuredSlice { name: files.name, white: scan.white, section: measured, bending: by_cutoff }
}

fn path_in(folder: Path, kind: Str, file: Str) -> Path { "{folder}/{kind}/{file}" }
