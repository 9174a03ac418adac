// Helpers that make a specimen's files, for the tests that read one from a disk.
import ./samples { Grid, drawn, painted_over, pgm_file }

// A path, and the bytes that are saved there.
pub type File = (Text, List<u8>)

// One slice's pictures. Without a name, it's numbered by its position, from 1.
pub data Sketch {
  scan: Grid,
  outline: Grid,
  damage: Grid? = none,
  name: Text? = none,
  white: Int = 255,  // The scan's.
}

// This and the next three take pictures as `drawn` reads them.
pub fn outlined(scan: Str, outline: Str) -> Sketch {
  Sketch { scan: drawn(scan), outline: drawn(outline) }
}

// Its outline is the whole picture.
pub fn clean(scan: Str) -> Sketch {
  Sketch { scan: drawn(scan), outline: painted_over(drawn(scan), 255) }
}

// The same, with a damage mask.
pub fn masked(scan: Str, damage: Str) -> Sketch { Sketch { ..clean(scan), damage: drawn(damage) } }

// Its outline marks nothing.
pub fn all_black(scan: Str) -> Sketch {
  Sketch { scan: drawn(scan), outline: painted_over(drawn(scan), 0) }
}

pub fn Sketch.named(take self, name: Str) -> Sketch { Sketch { ..self, name } }

// The files of a specimen's folder, which always has damage/ in it.
pub fn rib_files(rib: Str, slices: [Sketch]) -> List<File> {
  var files: List<File> = [("{rib}/damage/.keep", [])]
  for i, slice in slices {
    name = slice.name else "{i + 1}"
    files.push(("{rib}/slices/{name}.pgm", pgm_file(slice.scan, slice.white)))
    files.push(("{rib}/outlines/{name}.pgm", pgm_file(slice.outline)))
    if slice.damage is some(mask) { files.push(("{rib}/damage/{name}.pgm", pgm_file(mask))) }
  }

  files
}

// One picture, for a test that's about its path.
pub fn drawn_file(path: Str, art: Str) -> File { (path, pgm_file(drawn(art))) }
