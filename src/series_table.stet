// Several series that move on together, each under its own key, and which of them each feed is in.
// The summarizer keeps the sources' feeds in one of these, and the combiner the groups' in another.
import shared_state { Table, Visitor }
import ./cut_record { CutRecord }
import ./digest { Digest }
import ./feed { Feed, FeedId, Schedule, has_moved_on }
import ./history { History }
import ./series { Series, Window, is_on_time, of_feed }

pub type SeriesTable<K: Key + Copy + Owned, D: Digest> {
  pub readonly now: Int,  // The first second that isn't settled.
  rows: Table<K, Series<D>> = Table(),
  feed_keys: Table<FeedId, K> = Table(),
}
  // Each series is at the same second.
  claim every key: K {
    if @rows.get(key) is some(row) { row.timeline.now == @now }
  }

  // A feed is in the series that it asked for, and no other.
  claim every id: FeedId {
    every key: K {
      (@feed_keys.get(id) == key) == (feed_in(@rows, key, id) is not none)
    }
  }

  claim every method except [advance] { @now == old @now }

spec fn feed_in<K: Key + Copy + Owned, D: Digest>(
  rows: Table<K, Series<D>>,
  key: K,
  id: FeedId,
) -> Feed? {
  if rows.get(key) is some(row) { row.feed(id) } else { none }
}

pub spec fn SeriesTable.feed(self, id: FeedId) -> Feed? {
  opaque

  claim (result is not none) == @has_feed(id)

  if @feed_keys.get(id) is some(key) { feed_in(@rows, key, id) } else { none }
}

pub spec fn SeriesTable.cut_record_of(self, id: FeedId) -> CutRecord? {
  opaque

  if @feed_keys.get(id) is some(key) and @rows.get(key) is some(row) {
    row.cut_record_of(id)
  } else {
    none
  }
}

pub spec fn SeriesTable.has_same_feed(self, other: SeriesTable<K, D>, id: FeedId) -> Bool {
  @feed(id) == other.feed(id)
    and @key_of(id) == other.key_of(id)
    and @cut_record_of(id) == other.cut_record_of(id)
}

// Every sample that a series has been given.
pub spec fn SeriesTable.history_of(self, key: K) -> History<D.Sample>? {
  opaque

  claim (result is not none) == @has(key)
  claim if result is some(raw) { raw.end() == @now }

  if @rows.get(key) is some(row) { row.timeline.history } else { none }
}

pub spec fn SeriesTable.has_same_series(self, other: SeriesTable<K, D>, key: K) -> Bool {
  @history_of(key) == other.history_of(key) and @is_in_use(key) == other.is_in_use(key)
}

pub fn SeriesTable.new<K: Key + Copy + Owned, D: Digest>(now: Int) -> SeriesTable<K, D> {
  claim result.now == now and every key: K { not result.has(key) }
  claim every id: FeedId { not result.has_feed(id) }

  SeriesTable { now }
}

pub fn SeriesTable.visit_tables(edit self, edit visitor: Visitor) {
  claim every key: K { @has_same_series(old self, key) }
  claim every id: FeedId { @has_same_feed(old self, id) }

  visit_rows(edit @rows, edit visitor)
  @feed_keys.visit(edit visitor)
}

fn visit_rows<K: Key + Copy + Owned, D: Digest>(
  edit rows: Table<K, Series<D>>,
  edit visitor: Visitor,
) {
  claim every key: K { rows.has(key) == (old rows).has(key) }
  claim every key: K {
    if rows.get(key) is some(row) and (old rows).get(key) is some(was) {
      row.timeline.history == was.timeline.history
        and row.has_feeds() == was.has_feeds()
        and every id: FeedId { row.has_same_feed(was, id) }
    }
  }

  rows.visit_with_rows(edit visitor, Series.visit_tables)
}

pub fn SeriesTable.size(self) -> Size { @rows.size() }

pub fn SeriesTable.has(self, key: read K) -> Bool { @rows.has(key) }

pub fn SeriesTable.keys(self) -> List<K> {
  claim every key: K { result.has(key) == @rows.has(key) }
  claim every at, key in result { not result[..at].has(key) }

  @rows.keys()
}

// Whether these are its keys, each once.
pub spec fn SeriesTable.has_just(self, keys: [K]) -> Bool {
  (every key: K { keys.has(key) == @has(key) })
    and every at, key in keys { not keys[..at].has(key) }
}

// Whether there's such a series, and it has a feed.
pub fn SeriesTable.is_in_use(self, key: read K) -> Bool {
  @rows.get(key) is some(row) and row.has_feeds()
}

pub fn SeriesTable.has_feed(self, id: FeedId) -> Bool { @feed_keys.has(id) }

pub fn SeriesTable.key_of(self, id: FeedId) -> read K? { @feed_keys.get(id) }

// Adds a series with no feeds.
pub fn SeriesTable.add(edit self, key: read K) {
  proved require not @has(key)
  claim @history_of(key) is some(raw) and raw.seconds.is_empty()
  claim every other: K { other == key or @has_same_series(old self, other) }
  claim every id: FeedId { @has_same_feed(old self, id) }

  @rows.put(key, Series(@now))
}

// All of the series' slices go at once.
pub fn SeriesTable.remove(edit self, key: read K) {
  proved require not @is_in_use(key)
  claim not @has(key) and every other: K { other == key or @has_same_series(old self, other) }
  claim every id: FeedId { @has_same_feed(old self, id) }

  @rows.remove(key)
}

// Adds a feed, and returns the end of its first window.
pub fn SeriesTable.join(edit self, id: FeedId, key: read K, schedule: Schedule) -> Int {
  proved require not @has_feed(id)
  spec joined = Feed(id, schedule, old @now)
  claim @feed(id) == joined and @key_of(id) == key and @is_in_use(key)
  claim result == joined.end() and @cut_record_of(id) == CutRecord(joined, @now)
  claim every other: FeedId { other == id or @has_same_feed(old self, other) }
  claim @history_of(key) == (old self).history_of(key)
  claim every other: K { other == key or @has_same_series(old self, other) }

  @feed_keys.put(id, key)
  @rows.at_to_edit(key).join(id, schedule)
}

// Returns the end of the feed's next window.
pub fn SeriesTable.resize(edit self, id: FeedId, schedule: Schedule) -> Int {
  spec before = old self
  claim @key_of(id) == before.key_of(id)
  claim cut_record.is_resized(
    before.cut_record_of(id),
    before.feed(id),
    schedule,
    @now,
    @feed(id),
    result,
  )
  claim every other: FeedId { other == id or @has_same_feed(before, other) }
  claim every key: K { @has_same_series(before, key) }

  @rows.at_to_edit(@feed_keys.at(id)).resize(id, schedule)
}

// The series stays, even if this was its last feed.
pub fn SeriesTable.leave(edit self, id: FeedId) {
  claim not @has_feed(id)
  claim every other: FeedId { other == id or @has_same_feed(old self, other) }
  claim every key: K { @history_of(key) == (old self).history_of(key) }
  claim every key: K {
    (old self).key_of(id) == key or @has_same_series(old self, key)
  }

  @rows.at_to_edit(@feed_keys.at(id)).leave(id)
  @feed_keys.remove(id)
}

// Whether a window has the digest of what its feed's series was given in that time, up to now.
pub spec fn SeriesTable.gives(self, window: Window<D>) -> Bool {
  @key_of(window.feed) is some(key)
    and @history_of(key) is some(raw)
    and raw.first <= window.start < window.end
    and window.end == @now
    and window.value.is_exact_for(raw.between(window.start, window.end))
}

// Gives each series its samples for the next second, and returns the windows that end with it.
// `samples` and the windows are in the order of `keys`.
pub fn SeriesTable.advance(edit self, keys: [K], samples: [List<D.Sample>]) -> List<Window<D>> {
  proved require @has_just(keys) and samples.size == keys.size
  spec before = old self
  claim @now == before.now + 1
  claim every at, key in keys {
    before.history_of(key) is some(raw) and @history_of(key) == raw.with_second(samples[at])
  }

  claim every key: K {
    @has(key) == before.has(key) and @is_in_use(key) == before.is_in_use(key)
  }

  claim every id: FeedId { @has_advanced_feed(before, id) }
  claim every id: FeedId { is_on_time(of_feed(result, id), before.feed(id), @now) }
  claim every window in result { @gives(window) }

  var ended = List<Window<D>>()
  for at, key in keys {
    spec done = keys[..at]

    // The series that are done are a second on, and the rest haven't been touched.
    invariant every i, each in done { has_advanced(before.rows, @rows, each, samples[i]) }
    invariant every each: K {
      done.has(each) or identical(@rows.get(each), before.rows.get(each))
    }

    // Their feeds have their windows, and no others do.
    invariant every id: FeedId {
      if @feed_keys.get(id) is some(each) and done.has(each) {
        is_on_time(of_feed(ended, id), feed_in(before.rows, each, id), @now + 1)
      } else {
        of_feed(ended, id).is_empty()
      }
    }

    invariant every window in ended {
      @feed_keys.get(window.feed) is some(each)
        and done.has(each)
        and @rows.get(each) is some(row)
        and is_from(window, row)
    }

    prove not done.has(key)
    added = advance_row(edit @rows, key, samples[at])
    prove every id: FeedId {
      of_feed(ended + added, id) == of_feed(ended, id) + of_feed(added, id)
    }

    ended.append(added)
  }

  @now += 1
  ended
}

pub spec fn SeriesTable.has_advanced_feed(self, before: SeriesTable<K, D>, id: FeedId) -> Bool {
  has_moved_on(before.feed(id), @feed(id), @now)
    and @key_of(id) == before.key_of(id)
    and @cut_record_of(id) == before.cut_record_of(id)
}

spec fn is_from<D: Digest>(window: Window<D>, row: Series<D>) -> Bool {
  row.timeline.history.first <= window.start < window.end
    and window.end == row.timeline.now
    and window.value.is_exact_for(row.timeline.history.between(window.start, window.end))
}

// Whether a series in `after` is the one in `before`, with one more second.
spec fn has_advanced<K: Key + Copy + Owned, D: Digest>(
  before: Table<K, Series<D>>,
  after: Table<K, Series<D>>,
  key: K,
  samples: [D.Sample],
) -> Bool {
  before.get(key) is some(was)
    and after.get(key) is some(row)
    and row.timeline.history == was.timeline.history.with_second(samples)
    and row.has_feeds() == was.has_feeds()
    and every id: FeedId {
      has_moved_on(was.feed(id), row.feed(id), row.timeline.now)
        and row.cut_record_of(id) == was.cut_record_of(id)
    }
}

fn advance_row<K: Key + Copy + Owned, D: Digest>(
  edit rows: Table<K, Series<D>>,
  key: K,
  samples: [D.Sample],
) -> List<Window<D>> {
  claim has_advanced(old rows, rows, key, samples)
  claim every other: K {
    other == key or identical(rows.get(other), (old rows).get(other))
  }

  claim every id: FeedId {
    is_on_time(of_feed(result, id), feed_in(old rows, key, id), rows.at(key).timeline.now)
  }

  claim every window in result {
    feed_in(old rows, key, window.feed) is not none and is_from(window, rows.at(key))
  }

  rows.at_to_edit(key).advance(samples)
}
