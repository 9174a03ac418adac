// Reads a slice's pictures, and refuses any that can't be measured.
import ./mask { Mask }
import ./pgm
import ./picture { Picture, Problem }
import ./refusals { Refused }
import ./region { Region }
import ./source
import ./tiff

pub const outline_advice = "Draw one closed line around the whole section"

pub fn read_picture(path: Path) -> Picture {
  file = source.open(path)
  (if tiff.is_tiff(file) { tiff.decode(file) } else { pgm.decode(file) }) catch Problem(problem) {
    fail Refused { path: "{path}", reason: problem.message }
  }
}

pub fn read_mask(path: Path, scan: Picture) -> Mask {
  found = read_picture(path)
  if found.width != scan.width or found.height != scan.height {
    reason = "it's {found.width} by {found.height}, but its slice is {scan.width} by {scan.height}"
    fail Refused { path: "{path}", reason }
  }

  Mask.of(found) catch Problem(problem) { fail Refused { path: "{path}", reason: problem.message } }
}

pub fn read_outline(path: Path, scan: Picture) -> Region {
  drawn = read_mask(path, scan).region()
  if drawn.looks_inverted() {
    reason = "it marks all four corners of the picture. Draw it in white on black"
    fail Refused { path: "{path}", reason }
  }

  // A second piece could stand in for the core of a line with a gap, or be taken for the farthest
  // point of the surface.
  outline = drawn.filled()
  if outline.pieces() is [a, b, ..] {
    reason = "it has separate pieces at {a.x},{a.y} and {b.x},{b.y}. {outline_advice}"
    fail Refused { path: "{path}", reason }
  }

  outline
}
