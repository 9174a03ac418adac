// What a slice's counts and moments mean, as plain sums over its pixels. The vector code is proved
// to give these.
part proofs/meaning

import ./band { Band, band_height }
import ./counts { damaged_mark, first_bone_mark, intact_mark }
import ./moments { Term }
import ./region { Region }
import ./rings { Rings }

// The samples of a scan and of its damage mask, row by row.
pub spec data Pixels { scan: List<List<u16>>, mask: List<List<u8>> }

pub spec fn Pixels.brightness(self, x: Int, y: Int) -> u16 {
  opaque

  (@scan.get(y) else []).get(x) else 0
}

pub spec fn Pixels.damage(self, x: Int, y: Int) -> u8 {
  opaque

  (@mask.get(y) else []).get(x) else 0
}

// Whether every band that's been read had these samples. A proof can't know what a file holds.
pub spec fn was_read(pixels: Pixels) -> Bool {
  every Band.load(loaded) returned _ { pixels.are_in(loaded) }
}

pub spec fn Pixels.are_in(self, band: Band) -> Bool {
  opaque

  every row in 0..min(band_height, band.height - band.top) {
    every x in 0..band.width {
      band.samples.brightness(row, x) == @brightness(x, band.top + row)
        and band.samples.damage(row, x) == @damage(x, band.top + row)
    }
  }
}

// Whether a pixel inside the outline is to be counted for a mark, in README.md's terms. Cavity is
// what's intact and isn't bone, so a damaged pixel is neither.
pub spec fn is_counted(mark: Int, brightness: u16, damage: u8, cutoffs: [u16]) -> Bool {
  if damage != 0 { return mark == damaged_mark }
  mark == intact_mark
    or (cutoffs.get(mark - first_bone_mark) is some(cutoff) and brightness >= cutoff)
}

pub spec fn Pixels.has_mark(
  self,
  outline: Region,
  cutoffs: [u16],
  mark: Int,
  x: Int,
  y: Int,
) -> Bool {
  opaque

  outline.has(x, y) and is_counted(mark, @brightness(x, y), @damage(x, y), cutoffs)
}

// How many of a ring's pixels have a mark, in the first `rows` of the picture.
pub spec fn Pixels.count(
  self,
  rings: Rings,
  cutoffs: [u16],
  mark: Int,
  ring: Int,
  rows: Int,
) -> Int {
  opaque

  range_list(0, rows).sum(y => @row_count(rings, cutoffs, mark, ring, y))
}

pub spec fn Pixels.row_count(
  self,
  rings: Rings,
  cutoffs: [u16],
  mark: Int,
  ring: Int,
  y: Int,
) -> Int {
  opaque

  range_list(0, rings.outline.width)
    .sum(x => Int(@has_mark(rings.outline, cutoffs, mark, x, y) and rings.ring_of(x, y) == ring))
}

// The sum of a term over the pixels that have a mark, in the first `rows` of the picture.
pub spec fn Pixels.moment(
  self,
  outline: Region,
  cutoffs: [u16],
  mark: Int,
  term: Term,
  rows: Int,
) -> Int {
  opaque

  range_list(0, rows).sum(y => @row_moment(outline, cutoffs, mark, term, y))
}

pub spec fn Pixels.row_moment(
  self,
  outline: Region,
  cutoffs: [u16],
  mark: Int,
  term: Term,
  y: Int,
) -> Int {
  opaque

  range_list(0, outline.width)
    .sum(x => if @has_mark(outline, cutoffs, mark, x, y) { term.at(x, y) } else { 0 })
}

// The claims below are about what would mislead a researcher, whatever those definitions say.

// Cavity is what's intact and isn't bone.
pub proof fn damage_is_neither_bone_nor_cavity(
  pixels: Pixels,
  outline: Region,
  cutoffs: [u16],
  x: Int,
  y: Int,
) {
  require pixels.damage(x, y) != 0
  claim not pixels.has_mark(outline, cutoffs, intact_mark, x, y)
  claim every i in 0..cutoffs.size {
    not pixels.has_mark(outline, cutoffs, first_bone_mark + i, x, y)
  }

  claim pixels.has_mark(outline, cutoffs, damaged_mark, x, y) == outline.has(x, y)
}

pub proof fn intact_is_bone_just_if_it_reaches_the_cutoff(
  pixels: Pixels,
  outline: Region,
  cutoffs: [u16],
  x: Int,
  y: Int,
) {
  require outline.has(x, y), pixels.damage(x, y) == 0
  claim pixels.has_mark(outline, cutoffs, intact_mark, x, y)
  claim not pixels.has_mark(outline, cutoffs, damaged_mark, x, y)
  claim every i, cutoff in cutoffs {
    pixels.has_mark(outline, cutoffs, first_bone_mark + i, x, y)
      == (pixels.brightness(x, y) >= cutoff)
  }
}

// What the scan shows under damage, or outside the outline, changes no count and no moment.
pub proof fn repainting_changes_nothing(
  pixels: Pixels,
  painted: Pixels,
  rings: Rings,
  cutoffs: [u16],
  mark: Int,
) {
  (outline, height) = (rings.outline, rings.outline.height())

  require painted.mask == pixels.mask
  require every y in 0..height {
    every x in 0..outline.width {
      if outline.has(x, y) and pixels.damage(x, y) == 0 {
        painted.brightness(x, y) == pixels.brightness(x, y)
      }
    }
  }

  claim counts_alike(rings, painted, cutoffs, mark, pixels, cutoffs, mark)

  same_marks_count_alike(rings, painted, cutoffs, mark, pixels, cutoffs, mark)
}

// Every pixel is in exactly one ring, so the rings add up to a count that takes no notice of them.
pub proof fn rings_add_up_to_the_slice(pixels: Pixels, rings: Rings, cutoffs: [u16], mark: Int) {
  (outline, height, indexes) = (rings.outline, rings.outline.height(), range_list(0, rings.count))
  claim indexes.sum(ring => pixels.count(rings, cutoffs, mark, ring, height))
    == pixels.moment(outline, cutoffs, mark, :one, height)

  prove every y in 0..height {
    indexes.sum(ring => pixels.row_count(rings, cutoffs, mark, ring, y))
      == pixels.row_moment(outline, cutoffs, mark, :one, y)
  } by {
    rings_add_up_to_a_row(pixels, rings, cutoffs, mark, y)
  }

  sum_by_rows_or_columns(
    range_list(0, height),
    indexes,
    (y, ring) => pixels.row_count(rings, cutoffs, mark, ring, y),
    y => pixels.row_moment(outline, cutoffs, mark, :one, y),
    ring => pixels.count(rings, cutoffs, mark, ring, height),
  )
}

// A ring has the same number of pixels under any damage mask.
pub proof fn masks_change_no_size(a: Pixels, b: Pixels, rings: Rings, cutoffs: [u16], ring: Int) {
  height = rings.outline.height()
  claim a.count(rings, cutoffs, intact_mark, ring, height)
      + a.count(rings, cutoffs, damaged_mark, ring, height)
    == b.count(rings, cutoffs, intact_mark, ring, height)
      + b.count(rings, cutoffs, damaged_mark, ring, height)

  prove every y in 0..height {
    a.row_count(rings, cutoffs, intact_mark, ring, y)
        + a.row_count(rings, cutoffs, damaged_mark, ring, y)
      == b.row_count(rings, cutoffs, intact_mark, ring, y)
        + b.row_count(rings, cutoffs, damaged_mark, ring, y)
  }
}

// Damage in other rings changes none of a ring's counts.
pub proof fn masks_change_only_their_rings(
  a: Pixels,
  b: Pixels,
  rings: Rings,
  cutoffs: [u16],
  ring: Int,
  mark: Int,
) {
  height = rings.outline.height()

  require a.scan == b.scan
  require a.count(rings, cutoffs, damaged_mark, ring, height) == 0
  require b.count(rings, cutoffs, damaged_mark, ring, height) == 0

  claim a.count(rings, cutoffs, mark, ring, height) == b.count(rings, cutoffs, mark, ring, height)

  prove every y in 0..height {
    a.row_count(rings, cutoffs, mark, ring, y) == b.row_count(rings, cutoffs, mark, ring, y)
  } by {
    no_count_no_mark(a, rings, cutoffs, damaged_mark, ring, y)
    no_count_no_mark(b, rings, cutoffs, damaged_mark, ring, y)
  }
}
