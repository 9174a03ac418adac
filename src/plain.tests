// The plain version, which works pixel by pixel from README.md's definitions. It calls none of the
// program's code, and has to stay that way, or one slip could change both.
import ./counts { Counts }
import ./moments { Moments }
import ./samples { Grid }

// Whether each pixel is marked or enclosed by marked ones.
pub fn enclosed(outline: Grid) -> List<List<Bool>> {
  (width, height) = (outline[0].size, outline.size)
  var inside = List.filled(height, List.filled(width, true))
  var changed = true
  while changed {
    changed = false
    for y in 0..height {
      for x in 0..width {
        if not inside[y][x] or outline[y][x] != 0 { continue }
        if not has(inside, x - 1, y)
            or not has(inside, x + 1, y)
            or not has(inside, x, y - 1)
            or not has(inside, x, y + 1) {
          inside[y][x] = false
          changed = true
        }
      }
    }
  }

  inside
}

// The first pixel of each piece, from the top left. A piece spreads in all eight directions.
pub fn pieces(mask: Grid) -> List<(Int, Int)> {
  var unseen = mask.map(row => row.map(sample => sample != 0)), firsts = List<(Int, Int)>()
  for top, row in mask {
    for left in 0..row.size {
      if not unseen[top][left] { continue }
      firsts.push((left, top))
      var pending: List<(Int, Int)> = [(left, top)]
      while pending.pop() is some((x, y)) {
        if not has(unseen, x, y) { continue }
        unseen[y][x] = false
        for i in 0..9 { pending.push((x + i % 3 - 1, y + i / 3 - 1)) }
      }
    }
  }

  firsts
}

fn has(pixels: [List<Bool>], x: Int, y: Int) -> Bool {
  0 <= y < pixels.size and 0 <= x < pixels[y].size and pixels[y][x]
}

// Each pixel's ring, from 1 at the core, or 0 if it's outside. Returns none if there's no core.
pub fn ring_numbers(inside: [List<Bool>], count: Int) -> Grid? {
  var pixels = List<(Int, Int)>()
  for y, row in inside {
    for x, is_inside in row {
      if is_inside { pixels.push((x, y)) }
    }
  }

  var numbers = inside.map(row => List.filled(row.size, 0))
  if pixels.is_empty() { return numbers }
  center_x = mean_to_half_pixel(pixels.map(pixel => pixel.0))
  center_y = mean_to_half_pixel(pixels.map(pixel => pixel.1))
  if not pixels.any(((x, y)) => touches(x, center_x) and touches(y, center_y)) { return none }

  for (x, y) in pixels {
    var k = 1
    while not has(inside, landing(x, center_x, count, k), landing(y, center_y, count, k)) { k += 1 }
    numbers[y][x] = k
  }

  numbers
}

// The middle of the pixel that the mean is in, unless one of its edges is nearer.
fn mean_to_half_pixel(positions: [Int]) -> F64 {
  mean = positions.sum(p => F64(p) + 0.5) / F64(positions.size)
  middle = mean.floor() + 0.5
  if (mean - middle).abs() <= 0.25 { middle } else { mean.round() }
}

fn touches(pixel: Int, position: F64) -> Bool { F64(pixel) <= position <= F64(pixel + 1) }

// The pixel reached by moving count/k times as far from the center. It starts just nearer the
// center than the pixel's middle, by too little to matter unless that would land on an edge.
fn landing(pixel: Int, center: F64, count: Int, k: Int) -> Int {
  distance = (F64(pixel) + 0.5 - center) * (1.0 - 1e-10)
  (center + distance * F64(count) / F64(k)).floor().to_int() else panic("finite")
}

// The counts for each ring and the moments at each cutoff, or none if the outline has no core.
pub fn measure(
  scan: Grid,
  outline: Grid,
  damage: Grid,
  cutoffs: [u16],
  ring_count: Int,
) -> (List<Counts>, List<Moments>)? {
  numbers = try ring_numbers(enclosed(outline), ring_count)
  var rings = List.filled(ring_count, Counts { intact: 0, damaged: 0, bone: cutoffs.map(_ => 0) })
  var sums = cutoffs.map(_ => Moments {})
  for y, row in scan {
    for x, brightness in row {
      if numbers[y][x] == 0 { continue }
      ring = numbers[y][x] - 1
      if damage[y][x] != 0 {
        rings[ring].damaged += 1
        continue
      }

      rings[ring].intact += 1
      for i, cutoff in cutoffs {
        if brightness < cutoff { continue }
        rings[ring].bone[i] += 1
        sums[i].count += 1
        sums[i].x += x
        sums[i].y += y
        sums[i].xx += x * x
        sums[i].xy += x * y
        sums[i].yy += y * y
      }
    }
  }

  (rings, sums)
}

// A specimen's slices, each as the counts of its rings.
pub type Rib = List<List<Counts>>

pub fn pixels_in(areas: [Counts]) -> Int { areas.sum(area => area.intact + area.damaged) }

// The positions of the slices whose middles are in a stretch, which is numbered from 0.
pub fn slices_in(rib: Rib, stretch: Int, count: Int) -> List<Int> {
  outlined = List.filled_by(rib.size, at => Int(at)).filter(at => pixels_in(rib[at]) > 0)
  if outlined.is_empty() { return [] }
  (first, last) = (outlined[0], outlined[outlined.size - 1])
  var found = List<Int>()
  for at in first..=last {
    middle = (F64(at - first) + 0.5) * F64(count) / F64(last + 1 - first)
    if F64(stretch) <= middle < F64(stretch + 1) { found.push(at) }
  }

  found
}

// The slice that stands for these, which are one stretch's.
pub fn least_damaged(rib: Rib, slices: [Int]) -> Int? {
  middle = F64(slices.sum()) / F64(slices.size)
  ranked = slices
    .filter(at => pixels_in(rib[at]) > 0)
    .sorted_by(at => { (percent_damaged(rib[at]), (F64(at) - middle).abs(), at) })

  ranked.first()
}

fn percent_damaged(areas: [Counts]) -> F64 {
  F64(100 * areas.sum(area => area.damaged)) / F64(pixels_in(areas))
}

// One ring of each slice in a stretch.
pub fn zone(rib: Rib, stretch: Int, count: Int, ring: Int) -> List<Counts> {
  slices_in(rib, stretch, count).map(at => rib[at][ring])
}

pub fn is_shared(ribs: [Rib], stretch: Int, count: Int, ring: Int, max_damage: Int) -> Bool {
  ribs.all(rib => {
    areas = zone(rib, stretch, count, ring)
    areas.any(area => area.intact > 0) and percent_damaged(areas) <= F64(max_damage)
  })
}

// The positions of the specimens in each rank. The next rank is the fewest of those left that are
// each more compact than all the others. Floats are exact enough for the small counts in tests.
pub fn ranks(specimens: [Counts]) -> List<List<Int>> {
  var left = List
    .filled_by(specimens.size, at => Int(at))
    .filter(at => specimens[at].intact > 0)
    .sorted_by(at => (-F64(specimens[at].bone.sum()) / F64(specimens[at].intact), at))
  var found = List<List<Int>>()
  while not left.is_empty() {
    var rank: List<Int> = [left.remove(0)]
    while not rank.all(a => left.all(b => is_more_compact(specimens[a], specimens[b]))) {
      rank.push(left.remove(0))
    }

    found.push(rank)
  }

  found
}

fn is_more_compact(a: Counts, b: Counts) -> Bool {
  for i, bone in a.bone {
    if F64(bone) / F64(a.intact) <= F64(b.bone[i]) / F64(b.intact) { return false }
  }

  true
}
