// The plain version, which works pixel by pixel from README.md's definitions. It calls none of the
// program's code, and has to stay that way, or one slip could change both.
import ./samples { Grid }

// Whether each pixel is marked or enclosed by marked ones.
pub fn enclosed(outline: Grid) -> List<List<Bool>> {
  (width, height) = (outline[0].size, outline.size)
  var inside = List.filled(height, List.filled(width, true))
  var changed = true
  while changed {
    changed = false
    for y in 0..height {
      for x in 0..width {
        if not inside[y][x] or outline[y][x] != 0 { continue }
        if not has(inside, x - 1, y)
            or not has(inside, x + 1, y)
            or not has(inside, x, y - 1)
            or not has(inside, x, y + 1) {
          inside[y][x] = false
          changed = true
        }
      }
    }
  }

  inside
}

fn has(pixels: [List<Bool>], x: Int, y: Int) -> Bool {
  0 <= y < pixels.size and 0 <= x < pixels[y].size and pixels[y][x]
}
