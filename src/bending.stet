// Beam theory for one slice at one cutoff. Each bone pixel is a unit square, and lengths are in
// pixels from the picture's top left corner.
import ./moments { Moments }
import ./region { Region }

pub data Bending {
  center_x: F64,
  center_y: F64,

  // The line along which a load bends the bone least, in degrees counterclockwise from the
  // picture's rightward, from 0 up to 180. It's none if every direction is as stiff.
  direction: F64?,

  stiffest: Resistance,
  across: Resistance,  // To a load at right angles, which is the least stiff direction.
}

pub data Resistance {
  stiffness: F64,  // The second moment of area.
  strength: F64,   // The section modulus: the stiffness over the distance to the farthest surface.
}

// Returns none if there's no bone.
pub fn Bending.of(bone: Moments, surface: Surface) -> Bending? {
  if bone.count == 0 { return none }
  area = F64(bone.count)
  center_x = F64(bone.x) / area + 0.5
  center_y = F64(bone.y) / area + 0.5

  // These are the central moments times the count. They're taken in integers, since floats would
  // lose a small bone's shape far from the corner, and could make up a direction for a round one.
  xx = i128(bone.count) * bone.xx - i128(bone.x) * bone.x
  yy = i128(bone.count) * bone.yy - i128(bone.y) * bone.y
  xy = i128(bone.count) * bone.xy - i128(bone.x) * bone.y

  // This is Mohr's circle. A pixel has a second moment of 1/12 about its own middle.
  mean = F64(xx + yy) / (2.0 * area) + area / 12.0
  radius = F64(xx - yy).hypot(F64(2 * xy)) / (2.0 * area)

  // As y runs down, this angle is clockwise.
  angle = F64(2 * xy).atan2(F64(xx - yy)) / 2.0
  (cos, sin) = (angle.cos(), angle.sin())
  Bending {
    center_x,
    center_y,
    direction: if xx == yy and xy == 0 {
      none
    } else {
      (180.0 - angle.to_degrees()).floor_mod(180.0)
    },
    stiffest: resistance(mean + radius, surface.reach(center_x, center_y, cos, sin)),
    across: resistance(mean - radius, surface.reach(center_x, center_y, -sin, cos)),
  }
}

fn resistance(stiffness: F64, distance: F64) -> Resistance {
  Resistance { stiffness, strength: stiffness / distance }
}

const lanes = 16

// The two ends of each of an outline's rows, halfway down the row. The last point is repeated to
// fill a vector.
pub type Surface { xs: List<F64>, ys: List<F64> } where xs.size == ys.size

pub fn Surface.of(outline: Region) -> Surface {
  var xs = List<F64>(), ys = List<F64>()
  for y in 0..outline.height() {
    extent = outline.extent(y) else continue
    for x in [extent.from, extent.to] {
      xs.push(F64(x))
      ys.push(F64(y) + 0.5)
    }
  }

  while xs.size % lanes != 0 {
    xs.push(xs[xs.size - 1])
    ys.push(ys[ys.size - 1])
  }

  Surface { xs, ys }
}

// How far the surface extends from a point, either way along the unit vector (dx, dy).
simd fn Surface.reach(self, from_x: F64, from_y: F64, dx: F64, dy: F64) -> F64 {
  var by_lane = [0.0; lanes], at: Size = 0
  while at + lanes <= @xs.size {
    for k in 0..lanes {
      distance = ((@xs[at + k] - from_x) * dx + (@ys[at + k] - from_y) * dy).abs()
      by_lane[k] = if distance > by_lane[k] { distance } else { by_lane[k] }
    }

    at += lanes
  }

  var farthest = 0.0
  for distance in by_lane { farthest = max(farthest, distance) }

  // That was along the middle of each row, and a corner is half a pixel above or below it.
  farthest + dy.abs() / 2.0
}
