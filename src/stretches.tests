import ./samples { specimen_of }

// Each character is a slice, which is `#` if it's outlined. Shows the slices of each stretch.
fn pieces(art: Str, count: StretchCount) -> Text {
  rib = specimen_of(art.bytes.map(c => if c == '#' { (1, 0) } else { (0, 0) }))
  cut(rib, count).map(stretch => "{art[stretch.start..stretch.end]}").join("|")
}

test pieces {
  "####", 2      => "##|##"
  "###", 2       => "#|##"  // A middle that's on a border goes to the later stretch.
  "..#..#...", 2 => "#.|.#"
  "#.#", 4       => "#||.|#"
  ".#.", 1       => "#"
  "#", 4         => "||#|"
  "...", 3       => "||"
}

test "each slice is in just the stretch that holds its middle" {
  for length in 1..=40 {
    rib = specimen_of(List.filled(length, (1, 0)))
    for count in 1..=100 {
      for index, stretch in cut(rib, count) {
        for slice in 0..length {
          expect (stretch.start <= slice < stretch.end)
            == ((2 * slice + 1) * count / (2 * length) == index)
        }
      }
    }
  }
}
