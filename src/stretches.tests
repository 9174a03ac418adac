import ./samples { specimen_of }

// Each character is a slice, which is `#` if it's outlined. Shows the slices of each stretch.
fn pieces(art: Str, count: StretchCount) -> Text {
  rib = specimen_of(art.bytes.map(c => if c == '#' { (1, 0) } else { (0, 0) }))
  cut(rib, count).map(stretch => "{art[stretch.start..stretch.end]}").join("|")
}

// Each slice has these numbers of intact and damaged pixels.
fn chosen(slices: [(Int, Int)]) -> Size? {
  Stretch { start: 0, end: slices.size }.least_damaged(specimen_of(slices))
}

test pieces {
  "####", 2      => "##|##"
  "###", 2       => "#|##"  // A middle that's on a border goes to the later stretch.
  "..#..#...", 2 => "#.|.#"
  "#.#", 4       => "#||.|#"
  ".#.", 1       => "#"
  "#", 4         => "||#|"
  "...", 3       => "||"
}

test "each slice is in just the stretch that holds its middle" {
  for length in 1..=40 {
    rib = specimen_of(List.filled(length, (1, 0)))
    for count in 1..=100 {
      for index, stretch in cut(rib, count) {
        for slice in 0..length {
          expect (stretch.start <= slice < stretch.end)
            == ((2 * slice + 1) * count / (2 * length) == index)
        }
      }
    }
  }
}

test "the share of damage decides, and not its size or its rounded percentage" {
  expect chosen([(90, 10), (4, 1), (4, 1)]) == 0
  expect chosen([(9998, 1), (9998, 1), (9999, 1)]) == 2
}

test "ties go to the middle, and then to the earlier" {
  expect chosen([(9, 1), (18, 2), (9, 1)]) == 1
  expect chosen([(1, 0), (1, 0), (1, 0), (1, 0)]) == 1
  expect chosen([(1, 0), (1, 1), (1, 0)]) == 0
  expect chosen([(1, 0), (1, 0), (1, 0), (0, 0), (0, 0)]) == 2
}

test "an all-black outline is never chosen" {
  expect chosen([(0, 0), (0, 0), (0, 5)]) == 2
  expect chosen([(0, 0)]) is none
}
