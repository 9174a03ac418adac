import random
import ./levels { Grader }
import ./mask { Mask }
import ./picture { Picture }
import ./samples { Grid, TiffLayout, mask_of, picture_of, speckled, tiff_file, valid_mask }
import ./tiff

// A PGM, or a TIFF of any layout.
fn stored_any_way(edit rng: random.Rng, rows: Grid, sample_size: Int) -> Picture {
  if rng.chance(0.3) {
    return picture_of(rows, if sample_size == 1 { 255 } else { 65_535 })
  }

  tiff.decode(:held(tiff_file(rows, TiffLayout {
    is_big_endian: rng.chance(0.5),
    sample_size,
    rows_per_strip: 1 + rng.below(40),
    is_in_order: rng.chance(0.5),
  })))
}

// The proofs start from a band's samples, so this is what ties them to the files.
test "a band's samples are those of its rows of the pictures" (seed: Int) {
  var rng = random.new(seed)
  (width, height) = (1 + rng.below(9), 1 + rng.below(80))
  (scan_size, mask_size) = (1 + rng.below(2), 1 + rng.below(2))
  rows = List.filled_by(height, _ => List.filled_by(width, _ => rng.below(1 << (8 * scan_size))))
  mask = speckled(edit rng, width, height, 0.3)
    .map(row => row.map(value => value << (8 * rng.below(mask_size))))

  scan = stored_any_way(edit rng, rows, scan_size)
  damage = some(Mask.of(stored_any_way(edit rng, valid_mask(mask), mask_size)))
  outline = mask_of(speckled(edit rng, width, height, 0.5)).region()
  var band = Band(scan, damage)
  for top in rng.below(height)..height by band_height {
    band.load(top, scan, outline, damage, Grader([1]))
    for y in top..min(top + band_height, height) {
      for x in 0..width {
        at = (y - top) * width + x
        expect band.samples.encoding.sample(band.samples.scan, at) == rows[y][x]
        expect (band.samples.mask[at] != 0) == (mask[y][x] != 0)
      }
    }
  }
}
