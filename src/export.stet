// One specimen's measurements as CSV, with nothing rounded. A cell is empty where there's nothing
// to measure.
import csv
import ./counts { Counts }
import ./profile { Scale }
import ./specimen { Specimen }

pub type Sheet = slices | rings

pub fn text(sheet: Sheet, rib: Specimen, cutoffs: [u16], scale: Scale) -> Text {
  var out = csv.Writer.for_programs(',', :lf)
  match sheet {
    :slices => write_slices(edit out, rib, cutoffs, scale)
    :rings => write_rings(edit out, rib, cutoffs)
  }

  out.take_text()
}

const count_columns = "cutoff bone cavity damaged compactness"
const moment_columns = "sum_x sum_y sum_xx sum_xy sum_yy"
const bending_columns = "center_x center_y direction i_max i_min z_stiffest z_across unit"

fn write_slices(edit out: csv.Writer, rib: Specimen, cutoffs: [u16], scale: Scale) {
  write_header(edit out, "slice {count_columns} {moment_columns} {bending_columns}")
  for slice in rib.slices {
    total = slice.section.total()
    for i, cutoff in cutoffs {
      out.write_cell(slice.name)
      write_counts(edit out, total, i, cutoff)
      sums = slice.section.moments[i]
      for sum in [sums.x, sums.y, sums.xx, sums.xy, sums.yy] { out.write_cell("{sum}") }

      // Each number has the power of length that it's scaled by.
      bent = slice.bending[i]
      for (value, power) in [
        (bent?.center_x, 1),
        (bent?.center_y, 1),
        (bent?.direction, 0),
        (bent.map(b => b.stiffest.stiffness), 4),
        (bent.map(b => b.across.stiffness), 4),
        (bent.map(b => b.stiffest.strength), 3),
        (bent.map(b => b.across.strength), 3),
      ] {
        out.write_cell(value.map(v => "{v * scale.pixel.powi(power)}") else "")
      }

      out.write_cell(scale.unit)
      out.end_row()
    }
  }
}

fn write_rings(edit out: csv.Writer, rib: Specimen, cutoffs: [u16]) {
  write_header(edit out, "slice ring {count_columns}")
  for slice in rib.slices {
    for index, ring in slice.section.rings {
      for i, cutoff in cutoffs {
        out.write_cell(slice.name)
        out.write_cell("{index + 1}")
        write_counts(edit out, ring, i, cutoff)
        out.end_row()
      }
    }
  }
}

fn write_header(edit out: csv.Writer, names: Str) {
  for name in names.words() { out.write_cell(name) }
  out.end_row()
}

fn write_counts(edit out: csv.Writer, area: Counts, i: Size, cutoff: u16) {
  bone = area.bone[i]
  for count in [Int(cutoff), bone, area.intact - bone, area.damaged] { out.write_cell("{count}") }
  out.write_cell(if area.intact == 0 { "" } else { "{F64(bone) / F64(area.intact)}" })
}
