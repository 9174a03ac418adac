import random
import ./picture { Problem }
import ./samples { grid_of, pgm_file }

fn read(file: [u8]) -> samples.Grid { grid_of(decode(:held(copy file))) }

test "both forms read back" (seed: Int, width: u8, height: u8) {
  var rng = random.new(seed)
  white = each(1, 255, 256, 4095, 65_535)
  rows =
    List.filled_by(height % 5 + 1, _ => List.filled_by(Int(width) + 1, _ => rng.below(white + 1)))
  expect read(pgm_file(rows, white)) == rows

  lines = rows.map(row => row.map(sample => "{sample}").join(" ")).join("\n")
  expect read("P2 {rows[0].size} {rows.size} {white}\n{lines}\n") == rows
}

expect read("P2\r\n# by hand\r\n2 1 # wide\r\n9\r\n3 9 # the end") == [[3, 9]]

test "a header can be of any length" {
  expect read("P5 #{"-".repeat(each(235..255) + each(0, 256))}\n2 1 255\nab") == [[97, 98]]
}

// These samples look like blanks and a comment.
expect read("P5 3 1 255\n\n #") == [[10, 32, 35]]
expect read("P5 1 1 65535\nab") == [[0x6162]]

test "a damaged file is refused with its reason" {
  expect read("") fails Problem.unknown_format
  expect read("P6 1 1 255\nabc") fails Problem.unknown_format
  expect read("P5 x") fails Problem.bad_header
  expect read("P5 1 1 0\na") fails Problem.bad_header
  expect read("P5 1 1 65536\nab") fails Problem.bad_header
  expect read("P5 1 1 255ab") fails Problem.bad_header
  expect read("P5 99999999999999999999 1 255\na") fails Problem.bad_header
  expect read("P5 0 1 255\n") fails Problem.bad_size
  expect read("P5 1 65536 255\n") fails Problem.bad_size
  expect read("P5 1 1") fails Problem.truncated
  expect read("P5 2 2 255\nabc") fails Problem.truncated
  expect read("P5 65535 65535 65535\nab") fails Problem.truncated
  expect read("P2 2 1 9 3") fails Problem.truncated
  expect read("P5 1 1 96\na") fails Problem.bad_sample
  expect read("P2 1 1 9 10") fails Problem.bad_sample
  expect read("P2 1 1 9 -1") fails Problem.bad_sample
  expect read("P5 1 1 255\r\na") fails Problem.several
  expect read("P2 1 1 9 3 4") fails Problem.several
}
