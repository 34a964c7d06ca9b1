import ./summary { Summary }

pub fn cuts_of<K: Key + Copy + Owned, D: Digest>(table: SeriesTable<K, D>, key: K) -> List<Int> {
  table.rows.at(key).timeline.cuts()
}

test "each feed gets its own series' samples, and the windows come in the order of the keys" {
  var table = SeriesTable<Int, Summary>(-1)
  for key in [7, 8, 9] { table.add(key) }
  for (id, key) in [(1, 7), (2, 9), (3, 7)] {
    _ = table.join(id, key, Schedule { length: 1, step: 1 })
  }

  table.leave(3)

  expect table.advance([9, 8, 7], [[], [], []]).is_empty()
  windows = table.advance([9, 8, 7], [[90], [80], [70]])
  expect windows.map(window => (window.feed, window.value.peak)) == [(2, 90), (1, 70)]
}
