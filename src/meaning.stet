// What a slice's counts and moments mean, as plain sums over its pixels. The vector code is proved
// to give these.
import ./band { Band, band_height }
import ./counts { damaged_mark, first_bone_mark, intact_mark }
import ./moments { Term }
import ./region { Region }
import ./rings { Rings }

// The samples of a scan and of its damage mask, row by row.
pub spec data Pixels { scan: List<List<u16>>, mask: List<List<u8>> }

pub spec fn Pixels.brightness(self, x: Int, y: Int) -> u16 {
  opaque

  (@scan.get(y) else []).get(x) else 0
}

pub spec fn Pixels.damage(self, x: Int, y: Int) -> u8 {
  opaque

  (@mask.get(y) else []).get(x) else 0
}

// Whether every band that's been read had these samples. A proof can't know what a file holds.
pub spec fn was_read(pixels: Pixels) -> Bool {
  every Band.load(loaded) returned _ { pixels.are_in(loaded) }
}

pub spec fn Pixels.are_in(self, band: Band) -> Bool {
  opaque

  every row in 0..min(band_height, band.height - band.top) {
    every x in 0..band.width {
      band.samples.brightness(row, x) == @brightness(x, band.top + row)
        and band.samples.damage(row, x) == @damage(x, band.top + row)
    }
  }
}

// Whether a pixel inside the outline is to be counted for a mark, in README.md's terms. Cavity is
// what's intact and isn't bone, so a damaged pixel is neither.
pub spec fn is_counted(mark: Int, brightness: u16, damage: u8, cutoffs: [u16]) -> Bool {
  if damage != 0 { return mark == damaged_mark }
  mark == intact_mark
    or (cutoffs.get(mark - first_bone_mark) is some(cutoff) and brightness >= cutoff)
}

pub spec fn Pixels.has_mark(
  self,
  outline: Region,
  cutoffs: [u16],
  mark: Int,
  x: Int,
  y: Int,
) -> Bool {
  opaque

  outline.has(x, y) and is_counted(mark, @brightness(x, y), @damage(x, y), cutoffs)
}

// How many of a ring's pixels have a mark, in the first `rows` of the picture.
pub spec fn Pixels.count(
  self,
  rings: Rings,
  cutoffs: [u16],
  mark: Int,
  ring: Int,
  rows: Int,
) -> Int {
  opaque

  range_list(0, rows).sum(y => @row_count(rings, cutoffs, mark, ring, y))
}

pub spec fn Pixels.row_count(
  self,
  rings: Rings,
  cutoffs: [u16],
  mark: Int,
  ring: Int,
  y: Int,
) -> Int {
  opaque

  range_list(0, rings.outline.width)
    .sum(x => Int(@has_mark(rings.outline, cutoffs, mark, x, y) and rings.ring_of(x, y) == ring))
}

// The sum of a term over the pixels that have a mark, in the first `rows` of the picture.
pub spec fn Pixels.moment(
  self,
  outline: Region,
  cutoffs: [u16],
  mark: Int,
  term: Term,
  rows: Int,
) -> Int {
  opaque

  range_list(0, rows).sum(y => @row_moment(outline, cutoffs, mark, term, y))
}

pub spec fn Pixels.row_moment(
  self,
  outline: Region,
  cutoffs: [u16],
  mark: Int,
  term: Term,
  y: Int,
) -> Int {
  opaque

  range_list(0, outline.width)
    .sum(x => if @has_mark(outline, cutoffs, mark, x, y) { term.at(x, y) } else { 0 })
}
