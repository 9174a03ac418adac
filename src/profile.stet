// The report on one specimen.
import parallel
import ./bending { Bending }
import ./specimen { MeasuredSlice, Specimen }
import ./stretches { Stretch }
import ./tables { Row, fixed, spread }

// The unit of length, and how many of it a pixel's side is.
pub data Scale { unit: Text = "px", pixel: F64 = 1.0 }

// The tables, in order.
type Part = rings | slices | stiffest | across | direction | center

// The slices whose strength, direction and center are printed, each with its row's label.
data Selection { heading: Str, slices: List<(Text, read MeasuredSlice)> }

// If the rib has been cut into stretches, they have the rows in place of its slices.
pub fn report(rib: Specimen, cut: List<Stretch>?, cutoffs: [u16], scale: Scale) -> Text {
  heading = if cut is none { "slice" } else { "stretch" }
  shown = Selection { heading, slices: slices_to_show(rib, cut) }
  parts = parallel.map(Part.all, part => match part {
    :rings => core_to_surface(rib, cutoffs)
    :slices => along_the_rib(rib, cut, heading, cutoffs) + "{tables.bar_legend}\n"
    :stiffest =>
      strength("in the stiffest direction", shown, cutoffs, scale, b => b.stiffest.strength)
    :across =>
      strength("across the stiffest direction", shown, cutoffs, scale, b => b.across.strength)
    :direction => direction(shown, cutoffs)
    :center => center(shown, cutoffs, scale)
  })

  parts.join("\n")
}

fn core_to_surface(rib: Specimen, cutoffs: [u16]) -> Text {
  rings = rib.rings()
  areas =
    List.filled_by(rings.size, i => Row { name: tables.span_name(i, rings.size), counts: rings[i] })
  tables.compactness("Compactness from core to surface, % by cutoff", "ring", cutoffs, areas)
}

fn along_the_rib(rib: Specimen, cut: List<Stretch>?, heading: Str, cutoffs: [u16]) -> Text {
  var areas: List<Row> = if cut is some(all) {
    List.filled_by(all.size, i => Row {
      name: stretch_label(rib, all, i),
      counts: all[i].total(rib),
    })
  } else {
    rib.slices.map(slice => Row { name: slice.name, counts: slice.section.total() })
  }

  areas.push(Row { name: "whole rib", counts: rib.total() })
  tables.compactness("Compactness along the rib, % by cutoff", heading, cutoffs, areas)
}

fn stretch_label(rib: Specimen, cut: [Stretch], index: Size) -> Text {
  name = tables.span_name(index, cut.size)
  slices = rib.slices[cut[index].start..cut[index].end]
  match slices {
    [] => name
    [only] => "{name} ({only.name})"
    else => "{name} ({slices[0].name} to {slices[slices.size - 1].name})"
  }
}

fn slices_to_show(rib: Specimen, cut: List<Stretch>?) -> List<(Text, read MeasuredSlice)> {
  var labeled = List<(Text, read MeasuredSlice)>()
  if cut is some(all) {
    for index, stretch in all {
      at = stretch.least_damaged(rib) else continue
      labeled.push(("{tables.span_name(index, all.size)} ({rib.slices[at].name})", rib.slices[at]))
    }
  } else {
    for slice in rib.slices { labeled.push((slice.name, slice)) }
  }

  labeled
}

// A row for each slice. Damage adds no strength, so each row says how much of it there is.
fn by_slice(
  title: Str,
  shown: Selection,
  cutoffs: [u16],
  after: [Text],
  cells: fn([Bending?]) -> List<Text>,
) -> Text {
  var rows: List<List<Text>> = [tables.header([shown.heading, "damaged"], cutoffs, after)]
  for (label, slice) in shown.slices {
    var row: List<Text> = [label, tables.damaged(slice.section.total())]
    row.append(cells(slice.bending))
    rows.push(row)
  }

  tables.titled(title, rows)
}

fn strength(
  way: Str,
  shown: Selection,
  cutoffs: [u16],
  scale: Scale,
  pick: fn(Bending) -> F64,
) -> Text {
  volume = scale.pixel.powi(3)
  places = places_for(
    shown.slices.flat_map(
      ((_, slice)) => slice.bending.filter_map(bent => bent.map(b => pick(b) * volume))
    )
  )
  by_slice("Bending strength {way}, {scale.unit}³ by cutoff", shown, cutoffs, ["spread"], all => {
    values = all.map(bent => bent.map(b => pick(b) * volume))
    values.map(value => fixed(value, places)) + [fixed(spread(values), places)]
  })
}

// Enough decimal places to give the largest value four digits.
fn places_for(values: [F64]) -> Int {
  largest = values.max_by(value => value) else return 0
  var places = 0
  while largest * 10.0.powi(places) < 1000.0 { places += 1 }
  places
}

fn direction(shown: Selection, cutoffs: [u16]) -> Text {
  title = "Stiffest direction, degrees counterclockwise from the right by cutoff"
  by_slice(title, shown, cutoffs, ["spread", "ratio"], all => {
    angles = all.map(bent => bent?.direction)
    ratios = all.filter_map(bent => bent.map(b => b.stiffest.stiffness / b.across.stiffness))
    angles.map(angle => fixed(angle.map(degrees => degrees.round_to(1) % 180.0), 1))
      + [fixed(arc(angles), 1), fixed(ratios.min_by(ratio => ratio), 2)]
  }) + "ratio: stiffest over least stiff, at its lowest. Near 1, the direction means little.\n"
}

// The narrowest fan that holds every direction, given that 179 degrees is next to 0.
fn arc(angles: [F64?]) -> F64? {
  known = angles.filter_map(angle => angle).sorted_by(angle => angle)
  if known.size < angles.size { return none }
  var narrowest = (try known.last()) - known[0]
  for i in 1..known.size {
    narrowest = min(narrowest, 180.0 - (known[i] - known[i - 1]))
  }

  narrowest
}

expect arc([178.0, 3.0, 1.0]) == 5.0
expect arc([100.0, 80.0]) == 20.0
expect arc([100.0, none]) is none

fn center(shown: Selection, cutoffs: [u16], scale: Scale) -> Text {
  places = max(places_for([scale.pixel]) - 2, 0)  // A tenth of a pixel shows.
  title = "Center of the bone, x,y in {scale.unit} from the top left by cutoff"
  by_slice(title, shown, cutoffs, ["spread"], all => {
    xs = all.map(bent => bent.map(b => b.center_x * scale.pixel))
    ys = all.map(bent => bent.map(b => b.center_y * scale.pixel))
    List.filled_by(all.size, i => point(xs[i], ys[i], places))
      + [point(spread(xs), spread(ys), places)]
  })
}

fn point(x: F64?, y: F64?, places: Int) -> Text {
  if x is none { tables.missing } else { "{fixed(x, places)},{fixed(y, places)}" }
}
