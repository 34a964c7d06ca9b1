test "a second has a sample for each reading that was due, in whatever order they came" {
  var turbine = Turbine(250, 10)
  turbine.accept(10_750, -4)
  turbine.accept(11_000, 9)
  turbine.accept(10_000, 7)
  expect turbine.settle_second() == [7, none, none, -4]
  expect turbine.settle_second() == [9, none, none, none]
  expect turbine.pending.is_empty()
}

test "a period needn't divide a second" {
  expect due_times(300, 0) == [0, 300, 600, 900]
  expect due_times(300, 1) == [1200, 1500, 1800]
  expect due_times(2500, 1).is_empty()
  expect due_times(2500, 2) == [2500]
}

test "a refused reading counts nowhere" {
  var turbine = Turbine(500, 10)
  turbine.accept(10_000, 1)
  expect turbine.accept(10_000, 2) fails :duplicate
  expect turbine.accept(10_499, 3) fails :off_schedule
  expect turbine.accept(9_500, 4) fails :late
  expect turbine.settle_second() == [1, none]

  expect turbine.accept(10_500, 5) fails :late
  expect turbine.settle_second() == [none, none]
}

test "a reading stands until the next is due, across seconds, and never longer" {
  var turbine = Turbine(2500, 10)
  turbine.accept(10_000, 7)
  whole = Coverage { stands: [Stand { from: 0, to: 1000, watts: 7 }] }
  half = Coverage { stands: [Stand { from: 0, to: 500, watts: 7 }], has_gap: true }
  for expected in [whole, whole, half, Coverage { has_gap: true }] {
    expect turbine.coverage() == expected
    _ = turbine.settle_second()
  }
}

test "nothing stands before a turbine's first reading" {
  var turbine = Turbine(600, 10)
  turbine.accept(10_200, 1)
  turbine.accept(10_800, 2)
  stands: List<Stand> = [
    Stand { from: 200, to: 800, watts: 1 },
    Stand { from: 800, to: 1000, watts: 2 },
  ]
  expect turbine.coverage() == Coverage { stands, has_gap: true }
}
