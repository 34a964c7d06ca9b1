// The feeds of one source or group, and the slices that they share.
//
// No cut is planned ahead. As each second ends, it's cut there if one of the present feeds needs
// that. So the future is recut whenever a feed comes, goes or is resized, and the past is left
// alone.
import shared_state { Table, Visitor }
import ./digest { Digest }
import ./feed { Feed, FeedId, Schedule }
import ./history { History }
import ./cut_record { CutRecord }
import ./timeline { Timeline }

// Slices that no feed needs are dropped this many seconds' worth at a time, which gets through a
// day's in under ten minutes. No reading is read meanwhile, and every series may have a day's to
// drop in the same second.
const max_dropped = 150

// One window of one feed. It includes the second `start`, and not the second `end`.
pub data Window<V> { feed: FeedId, start: Int, end: Int, value: V }

// Returns the same window of the same feed, with another value.
pub fn Window.holding<D, E>(self, take value: E) -> Window<E> {
  Window { feed: @feed, start: @start, end: @end, value }
}

pub spec fn of_feed<D: Copy>(all: [Window<D>], id: FeedId) -> [Window<D>] {
  all.filter(window => window.feed == id)
}

// Whether `given` is just what a feed is owed as `raw` ends: one window's exact figures if its next
// window ends there, and otherwise nothing.
pub spec fn is_owed<D: Digest>(given: [Window<D>], owner: Feed?, raw: History<D.Sample>) -> Bool {
  if owner is some(each) and each.start + each.schedule.length == raw.end() {
    given.size == 1
      and given[0].start == each.start
      and given[0].end == raw.end()
      and given[0].value.is_exact_for(raw.between(each.start, raw.end()))
  } else {
    given.is_empty()
  }
}

// The same, whatever the window holds.
pub spec fn is_on_time<V>(given: [Window<V>], owner: Feed?, now: Int) -> Bool {
  if owner is some(each) and each.start + each.schedule.length == now {
    given.size == 1 and given[0].start == each.start and given[0].end == now
  } else {
    given.is_empty()
  }
}

pub type Series<D: Digest> {
  pub readonly timeline: Timeline<D>,
  feeds: List<Feed> = [],
  cut_records: Table<FeedId, CutRecord> = Table(),
}
  claim every each in @feeds { is_served(each, @timeline) }
  claim has_distinct_ids(@feeds)
  claim every each in @feeds { is_remembered(each, @cut_records, @timeline) }

  // Whatever becomes of the feeds, no step drops much of the past, and at most a day of it is kept.
  claim every method { has_dropped_little(old @timeline, @timeline) }
  claim @timeline.now - @timeline.kept_from <= feed.max_seconds

spec fn has_dropped_little<D: Digest>(before: Timeline<D>, after: Timeline<D>) -> Bool {
  after.kept_from <= before.kept_from + max_dropped and every second: Int {
    if before.has_cut(second) and not after.has_cut(second) {
      before.kept_from <= second < after.kept_from
    }
  }
}

spec fn is_remembered<D: Digest>(
  owner: Feed,
  cut_records: Table<FeedId, CutRecord>,
  timeline: Timeline<D>,
) -> Bool {
  cut_records.get(owner.id) is some(known) and known.is_true(owner, timeline)
}

pub spec fn Series.cut_record_of(self, id: FeedId) -> CutRecord? { @cut_records.get(id) }

spec fn has_distinct_ids(feeds: [Feed]) -> Bool {
  every id: FeedId { with_id(feeds, id).size <= 1 }
}

spec fn with_id(feeds: [Feed], id: FeedId) -> [Feed] { feeds.filter(each => each.id == id) }

pub spec fn Series.feed(self, id: FeedId) -> Feed? {
  opaque

  claim if result is some(found) {
    found.id == id
      and @timeline.history.first <= found.start
      and @timeline.now < found.start + found.schedule.length
  }

  with_id(@feeds, id).first()
}

pub spec fn Series.has_same_feed(self, other: Series<D>, id: FeedId) -> Bool {
  @feed(id) == other.feed(id) and @cut_record_of(id) == other.cut_record_of(id)
}

// The feed has missed no window, and each window of its that has begun did so at a cut that's kept.
spec fn is_served<D: Digest>(served: Feed, timeline: Timeline<D>) -> Bool {
  timeline.now < served.start + served.schedule.length
    and cut_record.has_beginnings(timeline, served.start, served.schedule.step)
}

spec fn is_boundary(served: Feed, second: Int) -> Bool {
  second == served.start + served.schedule.length
    or (second >= served.start and (second - served.start) % served.schedule.step == 0)
}

pub fn Series.new<D: Digest>(now: Int) -> Series<D> {
  claim result.timeline.now == now and result.timeline.history.first == now
  claim every id: FeedId { result.feed(id) is none }

  Series { timeline: Timeline(now) }
}

pub fn Series.visit_tables(edit self, edit visitor: Visitor) {
  claim @feeds == old @feeds and @timeline.history == old @timeline.history
  claim every id: FeedId { @has_same_feed(old self, id) }

  @timeline.visit_tables(edit visitor)
  @cut_records.visit(edit visitor)
  prove every each in @feeds { is_remembered(each, @cut_records, @timeline) } by {
    cut_record.stays_true(@cut_records.at(each.id), each, old @timeline, @timeline)
  }
}

pub fn Series.has_feeds(self) -> Bool {
  claim result or every id: FeedId { @feed(id) is none }

  not @feeds.is_empty()
}

// Adds a feed, and returns the end of its first window.
pub fn Series.join(edit self, id: FeedId, schedule: Schedule) -> Int {
  proved require @feed(id) is none
  claim @feed(id) == Feed(id, schedule, @timeline.now)
  claim @cut_record_of(id) == CutRecord(Feed(id, schedule, @timeline.now), @timeline.now)
  claim every other: FeedId { other == id or @has_same_feed(old self, other) }
  claim @feeds == old @feeds + [Feed(id, schedule, @timeline.now)]
  claim result == Feed(id, schedule, @timeline.now).end()
  claim identical(@timeline, old @timeline)

  joined = Feed(id, schedule, @timeline.now)
  @feeds.push(joined)
  @cut_records.put(id, CutRecord(joined, @timeline.now))
  joined.end()
}

// Gives a feed a new length and step, and returns the end of its next window.
pub fn Series.resize(edit self, id: FeedId, schedule: Schedule) -> Int {
  spec now = old @timeline.now
  claim cut_record.is_resized(
    (old self).cut_record_of(id),
    (old self).feed(id),
    schedule,
    now,
    @feed(id),
    result,
  )
  claim every other: FeedId { other == id or @has_same_feed(old self, other) }
  claim @timeline.now == now and @timeline.history == old @timeline.history and @has_feeds()

  // The only new cut is where one of its new windows begins.
  claim every second: Int {
    if @timeline.has_cut(second) and not (old @timeline).has_cut(second) {
      second == now and @feed(id) is some(after) and is_boundary(after, second)
    }
  }

  at = @feeds.find_where(each => each.id == id) else panic("only a series' own feed is resized")
  spec (owner, was) = (@feeds[at], @cut_records.at(id))
  resized = @cut_records.at_to_edit(id).resize(@feeds[at], schedule, @timeline.now)
  proof cut_record.resize_is_timely(was, owner, schedule, resized, @timeline)
  if resized.begins_window_at(@timeline.now) { @timeline.cut_now() }
  @feeds[at] = resized

  prove every other: FeedId {
    with_id(@feeds, other) == if other == id { [resized] } else { with_id(old @feeds, other) }
  } by {
    replacing_keeps_others(old @feeds, @feeds, at, other)
  }

  prove with_id(old @feeds, id) == [owner]

  prove every i, each in @feeds {
    is_served(each, @timeline) and is_remembered(each, @cut_records, @timeline)
  } by {
    if i == at and schedule != owner.schedule {
      cut_record.resize_is_true(was, @cut_records.at(id), owner, resized, old @timeline, @timeline)
    } else {
      prove each == (old @feeds)[i]
      ids_differ(old @feeds, at, i)
      cut_record.stays_true((old @cut_records).at(each.id), each, old @timeline, @timeline)
    }
  }

  resized.end()
}

pub fn Series.leave(edit self, id: FeedId) {
  claim every other: FeedId {
    @feed(other) == if other == id { none } else { (old self).feed(other) }
  } by {
    leaving_keeps_others(old @feeds, id, other)
  }

  claim every other: FeedId {
    @cut_record_of(other) == if other == id { none } else { (old self).cut_record_of(other) }
  }

  claim @feeds == (old @feeds).filter(each => each.id != id)
  claim identical(@timeline, old @timeline)

  @feeds.retain(each => each.id != id)
  @cut_records.remove(id)
}

// Adds the next second's samples, and returns the windows that end with it.
pub fn Series.advance(edit self, samples: [D.Sample]) -> List<Window<D>> {
  claim @timeline.history == (old @timeline.history).with_second(samples)
  claim @timeline.now == old @timeline.now + 1

  // Figures depend on nothing but the raw samples in their window.
  claim every window in result {
    window.value.is_exact_for(@timeline.history.between(window.start, window.end))
  }

  claim every window in result { @timeline.history.first <= window.start < window.end }

  // A feed is sent its window when that ends, and then moves on by a step, whoever else is there.
  spec due = (old @feeds).filter(each => each.start + each.schedule.length == old @timeline.now + 1)
  claim result.size == due.size
  claim every i, window in result {
    window.feed == due[i].id and window.start == due[i].start and window.end == @timeline.now
  }

  claim @feeds == (old @feeds).map(each => each.moved_on(@timeline.now))

  // The same, as one feed sees it.
  claim every id: FeedId {
    is_owed(of_feed(result, id), (old self).feed(id), @timeline.history)
  }

  claim every id: FeedId {
    feed.has_moved_on((old self).feed(id), @feed(id), @timeline.now)
  }

  claim every id: FeedId { @cut_record_of(id) == (old self).cut_record_of(id) }

  // The only new cut is where a feed's window begins or ends.
  claim every second: Int {
    if @timeline.has_cut(second) and not (old @timeline).has_cut(second) {
      second == @timeline.now and any each in old @feeds { is_boundary(each, second) }
    }
  }

  // None is kept from before the earliest window that's still to be reported, unless as much has
  // been dropped as one step may.
  claim @timeline.kept_from == old @timeline.kept_from + max_dropped or every second: Int {
    if @timeline.has_cut(second) and second < @timeline.now {
      any each in @feeds { each.start <= second }
    }
  }

  now = @timeline.now + 1
  @timeline.add_second(samples, is_cut: @feeds.any(each => each.needs_cut_at(now)))
  reports = @feeds.filter(each => each.end() == now).map(each => window_of(each, @timeline))
  prove every id: FeedId {
    is_owed(of_feed(reports, id), with_id(@feeds, id).first(), @timeline.history)
  } by {
    due_feeds_are_paid(@feeds, reports, id, @timeline.history)
  }

  @feeds = @feeds.map(each => each.moved_on(now))
  prove every id: FeedId {
    with_id(@feeds, id).size == with_id(old @feeds, id).size
      and feed.has_moved_on(with_id(old @feeds, id).first(), with_id(@feeds, id).first(), now)
  } by {
    moving_keeps_ids(old @feeds, @feeds, id, now)
  }

  needed_from = min(@feeds.map(each => each.start).min() else now, now)
  @timeline.forget_before(min(needed_from, @timeline.kept_from + max_dropped))
  prove every i, each in @feeds { is_remembered(each, @cut_records, @timeline) } by {
    cut_record.stays_true_in_time(
      @cut_records.at(each.id),
      (old @feeds)[i],
      each,
      old @timeline,
      @timeline,
    )
  }

  reports
}

fn window_of<D: Digest>(ended: Feed, timeline: Timeline<D>) -> Window<D> {
  proved require timeline.has_cut(ended.start) and timeline.has_cut(ended.end())

  value = timeline.combine(ended.start, ended.end())
  Window { feed: ended.id, start: ended.start, end: ended.end(), value }
}

proof fn leaving_keeps_others(feeds: [Feed], id: FeedId, other: FeedId) {
  claim with_id(feeds.filter(each => each.id != id), other)
    == if other == id { [] } else { with_id(feeds, other) }
}

proof fn ids_differ(feeds: [Feed], a: Int, b: Int) {
  require 0 <= a < feeds.size and 0 <= b < feeds.size and with_id(feeds, feeds[a].id).size <= 1
  claim a == b or feeds[a].id != feeds[b].id
}

proof fn replacing_keeps_others(before: [Feed], after: [Feed], at: Int, id: FeedId) {
  require before.size == after.size and 0 <= at < before.size and before[at].id == after[at].id
  require every i in 0..before.size { i == at or after[i] == before[i] }
  require with_id(before, id).size <= 1
  claim with_id(after, id) == if id == after[at].id { [after[at]] } else { with_id(before, id) }
}

proof fn moving_keeps_ids(before: [Feed], after: [Feed], id: FeedId, now: Int) {
  require before.size == after.size
  require every i in 0..before.size { feed.has_moved_on(before[i], after[i], now) }
  claim with_id(after, id).size == with_id(before, id).size
  claim feed.has_moved_on(with_id(before, id).first(), with_id(after, id).first(), now)

  if before.size > 0 {
    moving_keeps_ids(before[..before.size - 1], after[..after.size - 1], id, now)
  }
}

proof fn due_feeds_are_paid<D: Digest>(
  feeds: [Feed],
  reports: [Window<D>],
  id: FeedId,
  raw: History<D.Sample>,
) {
  spec due = feeds.filter(each => each.start + each.schedule.length == raw.end())

  require with_id(feeds, id).size <= 1 and reports.size == due.size
  require every i, window in reports { window.feed == due[i].id and is_owed([window], due[i], raw) }

  claim is_owed(of_feed(reports, id), with_id(feeds, id).first(), raw)

  if feeds.last() is some(last) {
    is_due = last.start + last.schedule.length == raw.end()
    earlier = if is_due { reports[..reports.size - 1] } else { reports }
    due_feeds_are_paid(feeds[..feeds.size - 1], earlier, id, raw)
  }
}

// Windows that are given other values still go to the same feeds.
pub proof fn same_windows_reach_feed<D: Copy + Equal, E: Copy + Equal>(
  before: [Window<D>],
  after: [Window<E>],
  id: FeedId,
) {
  require before.size == after.size
  require every i, window in after { window.feed == before[i].feed }
  claim of_feed(after, id).size == of_feed(before, id).size
  claim if of_feed(after, id).size > 0 {
    any i in 0..after.size {
      after[i] == of_feed(after, id)[0] and before[i] == of_feed(before, id).first()
    }
  }

  if before.size > 0 {
    same_windows_reach_feed(before[..before.size - 1], after[..after.size - 1], id)
  }
}
