// Helpers that make pictures for the other tests, and read them back.
import random
import ./pgm
import ./picture { Picture }

pub type Grid = List<List<Int>>

// A binary PGM file with these rows.
pub fn pgm_file(rows: Grid, white: Int = 255) -> List<u8> {
  var bytes = concat(["P5\n{rows[0].size} {rows.size}\n{white}\n"])
  for row in rows {
    for sample in row {
      if white < 256 { bytes.push(u8(sample)) } else { bytes.put_be16(u16(sample)) }
    }
  }

  bytes
}

pub fn grid_of(picture: Picture) -> Grid {
  List.filled_by(picture.height, y => {
    var row = List.filled(picture.width, u16(0))
    picture.read_row(y, edit row)
    row.map(sample => Int(sample))
  })
}

pub fn picture_of(rows: Grid, white: Int = 255) -> Picture { pgm.decode(pgm_file(rows, white)) }

// Reads rows such as "#.# ###", in which `#` is 255, `.` is 0 and a digit is ten times its value.
pub fn drawn(art: Str) -> Grid {
  art.words()
    .map(row => row.bytes.map(c => if c == '#' { 255 } else { 10 * (c.to_digit(10) else 0) }))
}

// A mask in which each pixel is marked, with any value but 0, by the given chance.
pub fn speckled(edit rng: random.Rng, width: Size, height: Size, chance: F64) -> Grid {
  List.filled_by(height, _ => {
    List.filled_by(width, _ => if rng.chance(chance) { 1 + rng.below(255) } else { 0 })
  })
}
