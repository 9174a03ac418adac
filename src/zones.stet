// Decides which parts of several ribs are sound enough in all of them to be compared. A zone is one
// ring of one stretch, pooled over its slices.
import ./counts { Counts }
import ./rings { RingCount }
import ./specimen { Specimen }
import ./stretches { StretchCount }

pub type Percentage = Int where 0 <= it <= 100

pub data Zoning { stretch_count: StretchCount, ring_count: RingCount, max_damage: Percentage }

// One specimen's counts for each ring of each stretch. An empty stretch has no rings, so that it
// takes no memory.
pub data Zones { cutoff_count: Size, by_stretch: List<List<Counts>> }

// Whether each ring of each stretch is shared.
pub type Sharing = List<List<Bool>>

pub fn of(rib: Specimen, stretch_count: StretchCount) -> Zones {
  by_stretch = stretches.cut(rib, stretch_count).map(stretch => stretch.rings(rib))
  Zones { cutoff_count: rib.cutoff_count(), by_stretch }
}

pub fn Zoning.sharing(self, specimens: [Zones]) -> Sharing {
  List.filled_by(@stretch_count, stretch => {
    List.filled_by(@ring_count, ring => {
      specimens.all(rib => rib.is_sound(stretch, ring, @max_damage))
    })
  })
}

fn Zones.is_sound(self, stretch: Size, ring: Size, max_damage: Percentage) -> Bool {
  zone = @by_stretch[stretch].get(ring) else return false
  zone.intact > 0 and 100 * i128(zone.damaged) <= i128(max_damage) * (zone.intact + zone.damaged)
}

// A zone that isn't shared counts as if it were all masked, so `damaged` has every unused pixel.
pub fn Zones.stretch_total(self, stretch: Size, sharing: Sharing) -> Counts {
  rings = @by_stretch[stretch]
  parts = List.filled_by(rings.size, ring => {
    if sharing[stretch][ring] { rings[ring] } else { all_masked(rings[ring]) }
  })

  counts.total(parts, @cutoff_count)
}

fn all_masked(zone: Counts) -> Counts {
  Counts { intact: 0, damaged: zone.intact + zone.damaged, bone: List.filled(zone.bone.size, 0) }
}

pub fn Zones.total(self, sharing: Sharing) -> Counts {
  parts = List.filled_by(@by_stretch.size, stretch => @stretch_total(stretch, sharing))
  counts.total(parts, @cutoff_count)
}
