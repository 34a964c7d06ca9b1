fn summary_of(samples: [Sample]) -> Summary {
  var summary = Summary {}
  for sample in samples { summary = summary.plus(Summary.of(sample)) }
  summary
}

expect summary_of([4, none, -9, 6]) == Summary { count: 3, missing: 1, total: 1, peak: 6 }
expect summary_of([4, 6]).is_complete() and not summary_of([4, none]).is_complete()

test "a turbine that only draws power has a negative peak" {
  expect summary_of([none, -7, -3]).peak == -3
}

test "without readings there's no peak and no average" {
  expect summary_of([none]).peak is none
  expect summary_of([none]).average_milliwatts() is none
}

test "the average leaves out missing readings, and a half rounds away from zero" {
  expect summary_of([1, none, 1, 0]).average_milliwatts() == 667
  expect Summary { count: 2000, total: 1, peak: 1 }.average_milliwatts() == 1
  expect Summary { count: 2000, total: -1, peak: 0 }.average_milliwatts() == -1
}

test "the largest readings add up exactly" {
  watts = each(Int.max_value(), Int.min_value())
  summary = summary_of([watts, watts, watts])
  expect summary.total == i128(watts) * 3
  expect summary.average_milliwatts() == i128(watts) * 1000
}
