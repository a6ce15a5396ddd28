fn shades(made: Glass) -> List<F64> {
  List.filled_by(32 * 27, i => made.shade_at(vector(F64(i % 32), F64(i / 32)) * 20.0 + 10.0))
}

test "a batch always gives the same glass, and another batch gives different glass" {
  set_time_limit(120s)
  first = pour(7, :ruby)
  expect first == pour(7, :ruby)
  expect first != pour(8, :ruby)
}

test "every sheet has both pale and deep glass" {
  set_time_limit(120s)
  for sheet in Sheet.all {
    found = shades(pour(1, sheet)).sorted()
    expect found[found.size * 19 / 20] - found[found.size / 20] > 30.0
  }
}
