expect Summary.of([4, none, -9, 6]) == Summary { count: 3, missing: 1, total: 1, peak: 6 }
expect Summary.of([4, 6]).is_complete() and not Summary.of([4, none]).is_complete()

test "a turbine that only draws power has a negative peak" {
  expect Summary.of([none, -7, -3]).peak == -3
}

test "without readings there's no peak and no average" {
  expect Summary.of([none]).peak is none
  expect Summary.of([none]).average_milliwatts() is none
}

test "the average leaves out missing readings, and a half rounds away from zero" {
  expect Summary.of([1, none, 1, 0]).average_milliwatts() == 667
  expect Summary { count: 2000, total: 1, peak: 1 }.average_milliwatts() == 1
  expect Summary { count: 2000, total: -1, peak: 0 }.average_milliwatts() == -1
}

test "the largest readings add up exactly" {
  watts = each(Int.max_value(), Int.min_value())
  summary = Summary.of([watts, watts, watts])
  expect summary.total == i128(watts) * 3
  expect summary.average_milliwatts() == i128(watts) * 1000
}
