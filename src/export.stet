// One specimen's measurements as CSV, with nothing rounded. A cell is empty where there's nothing
// to measure.
import cores
import csv
import ./counts { Counts }
import ./profile { Scale }
import ./specimen { MeasuredSlice, Specimen }
import ./stretches { Stretch }

pub type Sheet = slices | rings

// A sheet can be very long, so each slice's rows are made on any core, and printed in their turn.
pub fn print(sheet: Sheet, rib: Specimen, cut: List<Stretch>?, cutoffs: [u16], scale: Scale) {
  Stdout.write(header(sheet) + if cut is none { "\n" } else { ",stretch\n" })
  _ = cores.fold(
    List.filled_by(rib.slices.size, at => at),
    :in_order,
    0,
    at => match sheet {
      :slices => slice_rows(rib.slices[at], cutoffs, scale, row_end(cut, at))
      :rings => ring_rows(rib.slices[at], cutoffs, row_end(cut, at))
    },
    (edit _, take rows) => Stdout.write(rows),
  )
}

const count_columns = "cutoff,bone,cavity,damaged,compactness"
const moment_columns = "sum_x,sum_y,sum_xx,sum_xy,sum_yy"
const bending_columns = "center_x,center_y,direction,i_max,i_min,z_stiffest,z_across,unit"

fn header(sheet: Sheet) -> Text {
  match sheet {
    :slices => "slice,{count_columns},{moment_columns},{bending_columns}"
    :rings => "slice,ring,{count_columns}"
  }
}

// A row's first cell and the comma after it. No other cell can need quotes.
fn name_cell(name: Str) -> Text {
  var writer = csv.Writer.for_programs(',', :lf)
  writer.write_row([name, ""])
  writer.take_text().trim_suffix("\n")
}

// If the rib has been cut into stretches, a slice's rows end with the number of its own.
fn row_end(cut: List<Stretch>?, at: Size) -> Text {
  all = cut else return "\n"
  index = all.find_where(stretch => stretch.has(at)) else return ",\n"
  ",{index + 1}\n"
}

fn slice_rows(slice: MeasuredSlice, cutoffs: [u16], scale: Scale, end: Str) -> Text {
  var out = ""
  (name, total) = (name_cell(slice.name), slice.section.total())
  for i, cutoff in cutoffs {
    out.add(name)
    add_counts(edit out, total, i, cutoff)
    sums = slice.section.moments[i]
    for sum in [sums.x, sums.y, sums.xx, sums.xy, sums.yy] { out.add(",{sum}") }

    // Each number has the power of length that it's scaled by.
    bent = slice.bending[i]
    for (value, power) in [
      (bent?.center_x, 1),
      (bent?.center_y, 1),
      (bent?.direction, 0),
      (bent.map(b => b.stiffest.stiffness), 4),
      (bent.map(b => b.across.stiffness), 4),
      (bent.map(b => b.stiffest.strength), 3),
      (bent.map(b => b.across.strength), 3),
    ] {
      out.push(',')
      if value is some(number) { out.add_f64(number * scale.pixel.powi(power)) }
    }

    out.add(",{scale.unit}{end}")
  }

  out
}

fn ring_rows(slice: MeasuredSlice, cutoffs: [u16], end: Str) -> Text {
  var out = ""
  name = name_cell(slice.name)
  for index, ring in slice.section.rings() {
    start = "{name}{index + 1},"
    for i, cutoff in cutoffs {
      out.add(start)
      add_counts(edit out, ring, i, cutoff)
      out.add(end)
    }
  }

  out
}

fn add_counts(edit out: Text, area: Counts, i: Size, cutoff: u16) {
  bone = area.bone[i]
  out.add("{cutoff},{bone},{area.intact - bone},{area.damaged},")
  if area.intact > 0 { out.add_f64(F64(bone) / F64(area.intact)) }
}
