import random
import ./levels { lanes, level_count }

test "counts match plain ones, in each lane and in all" (seed: Int) {
  var rng = random.new(seed)
  marks = Marks(1 + rng.below(31), (level, mark) => level >= mark)
  var counter = Counter(), expected = List.filled(marks.count, [u16(0); lanes])
  for _ in 0..rng.below(6) {
    stride = rng.below(100)
    pixels = List.filled_by(batch_size * stride + lanes, _ => u8(rng.below(level_count)))
    counter.add(marks, pixels, u32(stride))
    for row in 0..batch_size {
      for k in 0..lanes {
        for mark in 0..min(Int(pixels[row * stride + k]) + 1, marks.count) {
          expected[mark][k] += 1
        }
      }
    }
  }

  expect List.filled_by(marks.count, mark => counter.by_lane(marks, mark)) == expected
  expect counter.totals(marks) == expected.map(counts => Size(counts.sum(count => Int(count))))
}

test "no carry is lost as the counts gain digits" {
  marks = Marks(9, (_, mark) => mark != 1)
  var counter = Counter()
  for batches in 1..=70 {
    counter.add(marks, [u8(0); lanes], 0)
    totals = counter.totals(marks)
    expect totals[1] == 0 and totals[8] == batches * batch_size * lanes
  }
}
