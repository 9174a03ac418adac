// Helpers that make pictures for the other tests, and read them back.
import ./picture { Picture }

pub type Grid = List<List<Int>>

// A binary PGM file with these rows.
pub fn pgm_file(rows: Grid, white: Int = 255) -> List<u8> {
  var bytes = concat(["P5\n{rows[0].size} {rows.size}\n{white}\n"])
  for row in rows {
    for sample in row {
      if white < 256 { bytes.push(u8(sample)) } else { bytes.put_be16(u16(sample)) }
    }
  }

  bytes
}

pub fn grid_of(picture: Picture) -> Grid {
  List.filled_by(picture.height, y => {
    var row = List.filled(picture.width, u16(0))
    picture.read_row(y, edit row)
    row.map(sample => Int(sample))
  })
}
