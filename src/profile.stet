// The report on one specimen.
import ./counts { Counts }
import ./specimen { Specimen }
import ./tables

pub fn report(rib: Specimen, cutoffs: [u16]) -> Text {
  parts: List<Text> = [
    core_to_surface(rib, cutoffs),
    along_the_rib(rib, cutoffs) + "{tables.bar_legend}\n",
  ]

  parts.join("\n")
}

fn core_to_surface(rib: Specimen, cutoffs: [u16]) -> Text {
  rings = rib.rings()
  areas = List.filled_by(rings.size, i => (ring_name(i, rings.size), rings[i]))
  tables.compactness("Compactness from core to surface, % by cutoff", "ring", cutoffs, areas)
}

// Says how far a ring is along the way from the center to the surface.
fn ring_name(index: Size, count: Size) -> Text {
  edges = [index, index + 1].map(k => (100.0 * F64(k) / F64(count)).round_to(1))
  "{edges[0]}-{edges[1]}%"
}

fn along_the_rib(rib: Specimen, cutoffs: [u16]) -> Text {
  var areas: List<(Text, Counts)> = rib.slices.map(slice => (slice.name, slice.section.total()))
  areas.push(("whole rib", rib.total()))
  tables.compactness("Compactness along the rib, % by cutoff", "slice", cutoffs, areas)
}
