import ./summary { Summary }

// Each second has one reading, of as many watts as its number, and ends with a cut.
fn finely_cut(seconds: Int, kept: Int) -> Timeline<Summary> {
  var timeline = Timeline<Summary>(0)
  for second in 0..seconds {
    timeline.add_second([second], is_cut: true)
    timeline.forget_before(timeline.now - kept)
  }

  timeline
}

test "slices of different lengths combine" {
  var timeline = Timeline<Summary>(100)
  timeline.add_second([1000], is_cut: true)
  timeline.add_second([5, none], is_cut: false)
  timeline.add_second([9, 2], is_cut: true)
  timeline.add_second([-3], is_cut: true)

  expect timeline.cuts() == [101, 103, 104]
  expect timeline.combine(101, 103) == Summary { count: 3, missing: 1, total: 16, peak: 9 }
  expect timeline.combine(101, 104) == Summary { count: 4, missing: 1, total: 13, peak: 9 }
  expect timeline.combine(103, 104) == Summary { count: 1, total: -3, peak: -3 }
}

test "any two cuts that are kept give the readings between them" {
  timeline = finely_cut(100, 40)
  expect timeline.cuts() == List.filled_by(41, i => 60 + i)
  for start in 60..100 {
    for end in start + 1..=100 {
      count = end - start
      total = count * (start + end - 1) / 2
      expect timeline.combine(start, end) == Summary { count, total, peak: end - 1 }
    }
  }
}

test "a long window takes few steps, even after old slices have been dropped" {
  timeline = finely_cut(20_000, 3600)
  for end in 19_000..=20_000 {
    var steps = 0, reached = end
    while reached > 16_400 {
      reached = timeline.longest_span(16_400, reached).start
      steps += 1
    }

    expect steps <= 36
  }
}
