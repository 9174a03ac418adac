// Decides which parts of several ribs are sound enough in all of them to be compared. A zone is one
// ring of one stretch, pooled over its slices.
import ./counts { Counts, damaged_mark, intact_mark }
import ./rings { RingCount }
import ./specimen { Specimen }
import ./stretches { Stretch, StretchCount }

pub type Percentage = Int where 0 <= it <= 100

pub data Zoning { stretch_count: StretchCount, ring_count: RingCount, max_damage: Percentage }

// One specimen's counts for each ring of each stretch. An empty stretch has no rings, so that it
// takes no memory.
pub data Zones { cutoff_count: Size, by_stretch: List<List<Counts>> }

// Whether each ring of each stretch is shared.
pub type Sharing = List<List<Bool>>

pub spec fn Zones.are_of(self, rib: Specimen, cut: [Stretch]) -> Bool {
  @by_stretch.size == cut.size
    and every index, stretch in cut { stretch.are_rings(rib, @by_stretch[index]) }
}

// Whether the rib is divided as `zoning` says, or else is all in one zone.
pub spec fn Zones.divide(self, rib: Specimen, zoning: Zoning?) -> Bool {
  if zoning is some(wanted) {
    @are_of(rib, stretches.cut(rib, wanted.stretch_count))
  } else {
    @by_stretch is [[only]] and only.bone.size == @cutoff_count and rib.is_total(only)
  }
}

pub fn of(rib: Specimen, zoning: Zoning?) -> Zones {
  claim result.divide(rib, zoning)

  by_stretch: List<List<Counts>> = if zoning is some(wanted) {
    stretches.cut(rib, wanted.stretch_count).map(stretch => stretch.rings(rib))
  } else {
    [[rib.total()]]
  }

  Zones { cutoff_count: rib.cutoff_count(), by_stretch }
}

// Whether just those zones are shared that have an intact pixel in every specimen, and no more than
// the allowed share of damage in any.
pub spec fn Zoning.is_sharing(self, specimens: [Zones], sharing: Sharing) -> Bool {
  sharing.size == @stretch_count and every stretch, rings in sharing {
    rings.size == @ring_count and every ring, is_shared in rings {
      is_shared == every rib in specimens { @accepts(rib, stretch, ring) }
    }
  }
}

spec fn Zoning.accepts(self, rib: Zones, stretch: Int, ring: Int) -> Bool {
  (rib.by_stretch.get(stretch) else []).get(ring) is some(zone)
    and zone.intact >= 1
    and (100 - @max_damage) * zone.damaged <= @max_damage * zone.intact
}

pub fn Zoning.sharing(self, specimens: [Zones]) -> Sharing {
  require every rib in specimens { rib.by_stretch.size == @stretch_count }
  claim @is_sharing(specimens, result)

  List.filled_by(@stretch_count, stretch => {
    List.filled_by(@ring_count, ring => {
      specimens.all(rib => rib.is_sound(stretch, ring, @max_damage))
    })
  })
}

fn Zones.is_sound(self, stretch: Size, ring: Size, max_damage: Percentage) -> Bool {
  zone = @by_stretch[stretch].get(ring) else return false
  zone.intact > 0 and 100 * i128(zone.damaged) <= i128(max_damage) * (zone.intact + zone.damaged)
}

// Some of one specimen's zones: the counts of those that are shared, and how many pixels the others
// have. A report calls those pixels unused, along with the damaged ones in shared zones.
pub data Pooled { shared: Counts, unshared: Size }

spec fn Pooled.pixel_count(self) -> Int { @shared.intact + @shared.damaged + @unshared }

// Whether just the shared zones are counted, and every other pixel is unshared.
pub spec fn is_pooled(rings: [Counts], is_shared: [Bool], pooled: Pooled) -> Bool {
  pooled.pixel_count() == rings.sum(zone => zone.intact + zone.damaged)
    and every mark in 0..pooled.shared.mark_count() {
      pooled.shared.count(mark) == shared_count(rings, is_shared, mark)
    }
}

pub spec fn shared_count(rings: [Counts], is_shared: [Bool], mark: Int) -> Int {
  range_list(0, rings.size).sum(ring => {
    if rings.get(ring) is some(zone) and is_shared.get(ring) == true { zone.count(mark) } else { 0 }
  })
}

pub fn Zones.stretch_total(self, stretch: Size, sharing: Sharing) -> Pooled {
  require stretch < @by_stretch.size, stretch < sharing.size
  claim result.shared.bone.size == @cutoff_count
  claim is_pooled(@by_stretch[stretch], sharing[stretch], result)

  rings = @by_stretch[stretch]
  var parts = List<Counts>()
  for ring, zone in rings {
    invariant every mark: Int {
      parts.sum(part => part.count(mark)) == shared_count(rings[..ring], sharing[stretch], mark)
    }

    if sharing[stretch][ring] { parts.push(zone) }
  }

  shared = counts.total(parts, @cutoff_count)
  Pooled { unshared: pixels_in(rings) - shared.intact - shared.damaged, shared }
}

pub spec fn Zones.is_total(self, sharing: Sharing, pooled: Pooled) -> Bool {
  pooled.shared.bone.size == @cutoff_count
    and pooled.pixel_count()
      == @by_stretch.sum(rings => rings.sum(zone => zone.intact + zone.damaged))
    and every mark in 0..pooled.shared.mark_count() {
      pooled.shared.count(mark) == range_list(0, @by_stretch.size).sum(stretch => {
        shared_count(@by_stretch.get(stretch) else [], sharing.get(stretch) else [], mark)
      })
    }
}

pub fn Zones.total(self, sharing: Sharing) -> Pooled {
  require sharing.size == @by_stretch.size
  claim @is_total(sharing, result)

  parts = List.filled_by(@by_stretch.size, stretch => @stretch_total(stretch, sharing).shared)
  shared = counts.total(parts, @cutoff_count)
  all = @by_stretch.sum(rings => pixels_in(rings))
  Pooled { unshared: all - shared.intact - shared.damaged, shared }
}

fn pixels_in(areas: [Counts]) -> Int { areas.sum(area => area.intact + area.damaged) }

// The claims below are about what would mislead a researcher, whatever the rule is.

pub proof fn order_changes_no_zone(
  zoning: Zoning,
  given: [Zones],
  shuffled: [Zones],
  a: Sharing,
  b: Sharing,
) {
  require is_permutation(given, shuffled)
  require zoning.is_sharing(given, a), zoning.is_sharing(shuffled, b)
  claim a == b
}

// With no zoning, a specimen is judged by the sums of all its slices.
pub proof fn one_zone_counts_the_whole_rib(rib: Specimen, whole: Zones, pooled: Pooled) {
  require whole.divide(rib, none), whole.is_total([[true]], pooled)
  claim rib.is_total(pooled.shared) and pooled.unshared == 0

  only = whole.by_stretch[0][0]
  prove pooled.shared.count(intact_mark) == only.intact
  prove pooled.shared.count(damaged_mark) == only.damaged
  prove pooled.pixel_count() == only.intact + only.damaged
}
