import ./summary { Summary }

const grid = 1
const mechanic = 2

// Runs until `end`, with a reading in each second of as many watts as its number.
fn run_until(edit series: Series<Summary>, end: Int) -> List<Window<Summary>> {
  var reports = List<Window<Summary>>()
  while series.timeline.now < end { reports.append(series.advance([series.timeline.now])) }
  reports
}

fn Series.cuts(self) -> List<Int> { @timeline.cuts() }

test "a feed gets each window as it ends" {
  var series = Series<Summary>(0)
  expect series.join(grid, Schedule { length: 3, step: 2 }) == 4
  expect run_until(edit series, 7) == [
    Window { feed: grid, start: 1, end: 4, value: Summary { count: 3, total: 6, peak: 3 } },
    Window { feed: grid, start: 3, end: 6, value: Summary { count: 3, total: 12, peak: 5 } },
  ]
}

test "future slices are recut as feeds come and go" {
  var series = Series<Summary>(-1)
  _ = series.join(mechanic, Schedule { length: 100, step: 10 })
  _ = run_until(edit series, 22)
  expect series.cuts() == [0, 10, 20]

  _ = series.join(grid, Schedule { length: 3, step: 5 })
  _ = run_until(edit series, 36)
  expect series.cuts() == [0, 10, 20, 27, 30, 32, 35]

  series.leave(grid)
  _ = run_until(edit series, 55)
  expect series.cuts() == [0, 10, 20, 27, 30, 32, 35, 40, 50]
}

test "the grid operator and the mechanic share slices, which go when nobody needs them" {
  var series = Series<Summary>(-1)
  _ = series.join(grid, Schedule { length: 60, step: 10 })
  _ = series.join(mechanic, Schedule { length: 3600, step: 60 })
  expect run_until(edit series, 7200).size == 715 + 61
  expect series.cuts() == List.filled_by(355, i => 3660 + 10 * i)

  // An hour's slices take 24 seconds to go.
  series.leave(mechanic)
  _ = run_until(edit series, 7224)
  expect series.cuts() == [7170, 7180, 7190, 7200, 7210, 7220]

  series.leave(grid)
  _ = run_until(edit series, 7225)
  expect series.cuts().is_empty()
}

test "a resized feed cuts time only for its new windows, and keeps no more than those need" {
  var series = Series<Summary>(-1)
  _ = series.join(mechanic, Schedule { length: 100, step: 10 })
  _ = run_until(edit series, 123)
  expect series.resize(mechanic, Schedule { length: 40, step: 20 }) == 140
  expect run_until(edit series, 145).map(window => (window.start, window.end)) == [(100, 140)]
  expect series.cuts() == [120, 140]

  // This one begins just where time is settled, in the middle of a slice.
  expect series.resize(mechanic, Schedule { length: 5, step: 50 }) == 150
  summary = Summary { count: 5, total: 735, peak: 149 }
  expect run_until(edit series, 150)
    == [Window { feed: mechanic, start: 145, end: 150, value: summary }]
  expect series.cuts() == [150]

  series.leave(mechanic)
  expect series.cut_records.is_empty()
}

test "a resize doesn't borrow the cuts that another feed happens to have" {
  var series = Series<Summary>(-1)
  _ = series.join(mechanic, Schedule { length: 20, step: 10 })
  if each(false, true) { _ = series.join(grid, Schedule { length: 100, step: 1 }) }
  _ = run_until(edit series, 123)
  (length, step, end) = each((60, 10, 170), (20, 5, 140))
  expect series.resize(mechanic, Schedule { length, step }) == end
}

test "the longest window works with the shortest step" {
  set_time_limit(120s)
  day = feed.max_seconds
  var series = Series<Summary>(-1)
  _ = series.join(grid, Schedule { length: day, step: 1 })
  reports = run_until(edit series, day + 1000)
  expect reports.size == 1001 and series.cuts().size == day
  for start, window in reports {
    total = day * (2 * start + day - 1) / 2
    expect window.value == Summary { count: day, total, peak: start + day - 1 }
  }
}

// The ways in which a feed can stop needing a day's slices.
type Release = window_ends | leaves | shrinks

test "a day's slices go a few at a time, and all within ten minutes, however they're let go" {
  set_time_limit(120s)
  (day, release) = (feed.max_seconds, each(Release.all))
  var series = Series<Summary>(-1)
  _ = series.join(grid, Schedule { length: 60, step: 1 })
  _ = series.join(mechanic, Schedule { length: day, step: day })
  _ = run_until(edit series, day - 1)
  match release {
    :window_ends => {}
    :leaves => series.leave(mechanic)
    :shrinks => {
      _ = series.resize(mechanic, Schedule { length: 30, step: 1 })
    }
  }

  for second in day..day + 600 {
    earliest = series.timeline.kept_from
    windows = series.advance([second - 1])
    expect series.timeline.kept_from - earliest <= 150
    for window in windows {
      (start, count) = (window.start, second - window.start)
      total = count * (start + second - 1) / 2
      expect window.value == Summary { count, total, peak: second - 1 }
    }
  }

  needed_from = if release == :window_ends { day } else { day + 540 }
  expect series.cuts() == List.filled_by(day + 600 - needed_from, i => needed_from + i)
}
