// With no damage allowed, two ribs that differ only in their damage masks get no call. The lemmas
// go from pixels to a slice's counts, from those to zones, and from zones to the verdict.
import ./counts { Counts, damaged_mark, first_bone_mark, intact_mark }
import ./meaning { Pixels }
import ./rings { Rings }
import ./section { Section }
import ./specimen { Specimen }
import ./stretches { Stretch, StretchCount }
import ./verdict
import ./zones { Pooled, Sharing, Zones, Zoning }

// An area keeps its size under any mask, and all its counts unless one of the masks marks it.
spec fn counts_agree(a: fn(Int) -> Int, b: fn(Int) -> Int, mark_count: Int) -> Bool {
  a(intact_mark) + a(damaged_mark) == b(intact_mark) + b(damaged_mark)
    and if a(damaged_mark) == 0 and b(damaged_mark) == 0 {
      every mark in 0..mark_count { a(mark) == b(mark) }
    }
}

spec fn sections_agree(a: Section, b: Section) -> Bool {
  a.ring_count == b.ring_count and a.mark_count == b.mark_count and every ring in 0..a.ring_count {
    counts_agree(mark => a.count(ring, mark), mark => b.count(ring, mark), a.mark_count)
  }
}

spec fn specimens_agree(a: Specimen, b: Specimen) -> Bool {
  a.slices.size == b.slices.size and every at, slice in a.slices {
    sections_agree(slice.section, b.slices[at].section)
      and slice.section.ring_count == a.slices[0].section.ring_count
      and slice.section.mark_count == a.slices[0].section.mark_count
  }
}

spec fn rings_agree(a: [Counts], b: [Counts]) -> Bool {
  a.size == b.size and every ring, zone in a {
    if zone.damaged == 0 and b[ring].damaged == 0 { zone == b[ring] }
  }
}

spec fn zones_agree(a: Zones, b: Zones) -> Bool {
  a.by_stretch.size == b.by_stretch.size
    and every stretch, areas in a.by_stretch { rings_agree(areas, b.by_stretch[stretch]) }
}

pub proof fn same_scan_gives_agreeing_sections(
  a: Section,
  b: Section,
  a_pixels: Pixels,
  b_pixels: Pixels,
  layout: Rings,
  plan: section.Plan,
) {
  require a_pixels.scan == b_pixels.scan
  require a.ring_count == b.ring_count, a.mark_count == b.mark_count
  require a.is_exact(a_pixels, layout, plan), b.is_exact(b_pixels, layout, plan)
  claim sections_agree(a, b)

  prove every ring in 0..a.ring_count {
    counts_agree(mark => a.count(ring, mark), mark => b.count(ring, mark), a.mark_count)
  } by {
    meaning.masks_change_no_size(a_pixels, b_pixels, layout, plan.cutoffs, ring)
    prove every mark in 0..a.mark_count {
      if a.count(ring, damaged_mark) == 0 and b.count(ring, damaged_mark) == 0 {
        a.count(ring, mark) == b.count(ring, mark)
      }
    } by {
      meaning.masks_change_only_their_rings(a_pixels, b_pixels, layout, plan.cutoffs, ring, mark)
    }
  }
}

pub proof fn masks_move_no_border(a: Specimen, b: Specimen, count: StretchCount) {
  require specimens_agree(a, b)
  claim stretches.cut(a, count) == stretches.cut(b, count)

  prove every at, slice in a.slices { slice.is_counted() == b.slices[at].is_counted() }
}

proof fn stretch_agrees(
  a: Specimen,
  b: Specimen,
  stretch: Stretch,
  a_rings: [Counts],
  b_rings: [Counts],
) {
  require specimens_agree(a, b), stretch.are_rings(a, a_rings), stretch.are_rings(b, b_rings)
  claim rings_agree(a_rings, b_rings)

  prove every ring, zone in a_rings {
    if zone.damaged == 0 and b_rings[ring].damaged == 0 { zone == b_rings[ring] }
  } by {
    prove every mark in 0..zone.mark_count() {
      if zone.damaged == 0 and b_rings[ring].damaged == 0 {
        zone.count(mark) == b_rings[ring].count(mark)
      }
    } by {
      undamaged_zone_agrees(a, b, stretch, ring, mark)
    }

    prove zone.count(intact_mark) == zone.intact
  }
}

proof fn undamaged_zone_agrees(a: Specimen, b: Specimen, stretch: Stretch, ring: Size, mark: Size) {
  require specimens_agree(a, b)
  require ring < a.slices[0].section.ring_count, mark < a.slices[0].section.mark_count
  claim if stretch.count(a, ring, damaged_mark) == 0 and stretch.count(b, ring, damaged_mark) == 0 {
    stretch.count(a, ring, mark) == stretch.count(b, ring, mark)
  }
}

pub proof fn agreeing_specimens_give_agreeing_zones(
  a: Specimen,
  b: Specimen,
  cut: [Stretch],
  a_zones: Zones,
  b_zones: Zones,
) {
  require specimens_agree(a, b), a_zones.are_of(a, cut), b_zones.are_of(b, cut)
  claim zones_agree(a_zones, b_zones)

  prove every index, areas in a_zones.by_stretch {
    rings_agree(areas, b_zones.by_stretch[index])
  } by {
    stretch_agrees(a, b, cut[index], areas, b_zones.by_stretch[index])
  }
}

proof fn shared_zones_are_equal(
  all: [Zones],
  a: Zones,
  b: Zones,
  zoning: Zoning,
  sharing: Sharing,
) {
  require all.has(a), all.has(b), zones_agree(a, b), a.by_stretch.size == sharing.size
  require zoning.max_damage == 0, zoning.is_sharing(all, sharing)
  claim every stretch, is_shared in sharing {
    every mark: Int {
      zones.shared_count(a.by_stretch[stretch], is_shared, mark)
        == zones.shared_count(b.by_stretch[stretch], is_shared, mark)
    }
  }

  prove every stretch, areas in a.by_stretch {
    every ring, zone in areas {
      if sharing[stretch].get(ring) == true { zone == b.by_stretch[stretch][ring] }
    }
  }
}

// That holds in each stretch and in the whole rib, whichever others are compared with the two.
pub proof fn agreeing_zones_get_no_call(
  all: [Zones],
  a: Zones,
  b: Zones,
  zoning: Zoning,
  sharing: Sharing,
  a_pooled: Pooled,
  b_pooled: Pooled,
) {
  require all.has(a), all.has(b), zones_agree(a, b), a.by_stretch.size == sharing.size
  require zoning.max_damage == 0, zoning.is_sharing(all, sharing)
  require a_pooled.shared.bone.size == b_pooled.shared.bone.size
  require (a.is_total(sharing, a_pooled) and b.is_total(sharing, b_pooled))
    or any stretch, is_shared in sharing {
      zones.is_pooled(a.by_stretch[stretch], is_shared, a_pooled)
        and zones.is_pooled(b.by_stretch[stretch], is_shared, b_pooled)
    }

  claim verdict.of(a_pooled.shared, b_pooled.shared) is :equal | :unmeasured

  shared_zones_are_equal(all, a, b, zoning, sharing)
  prove every mark in 0..a_pooled.shared.mark_count() {
    a_pooled.shared.count(mark) == b_pooled.shared.count(mark)
  }

  prove a_pooled.shared.count(intact_mark) == b_pooled.shared.count(intact_mark)
}
