import ./samples { add_row }

test "the largest picture's moments fit" {
  xs = List.filled_by(max_side, x => x)
  (sum, squares) = (xs.sum(), xs.sum(x => x * x))
  var moments = Moments {}
  for y in 0..max_side { add_row(edit moments, y, max_side, sum, squares) }
  expect moments.xx == squares * max_side and moments.yy == moments.xx
  expect moments.xy == sum * sum
}
