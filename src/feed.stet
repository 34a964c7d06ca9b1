// One subscription's windows: where they begin and end, and which is next.

// A series has at most one slice a second, so this limit bounds its memory whoever subscribes.
pub const max_seconds = 24 * 60 * 60

pub type Seconds = Int where 1 <= it <= max_seconds

// A window of `length` ends at every multiple of `step`.
pub data Schedule { length: Seconds, step: Seconds }

pub type FeedId = Int

// Each change to a series copies its list of feeds, so a Feed holds nothing that owns memory.
pub data Feed {
  id: FeedId,
  schedule: Schedule,
  start: Int,  // Where the first window that hasn't been reported begins.
}

// The first window is the first that begins after `now`. An earlier one would need cuts in the
// past, which are only there if another feed happened to need them.
pub fn Feed.new(id: FeedId, schedule: Schedule, now: Int) -> Feed {
  claim result.id == id and result.schedule == schedule
  claim now < result.start <= now + schedule.step
  claim (result.start + schedule.length) % schedule.step == 0

  end = ((now + schedule.length).floor_div(schedule.step) + 1) * schedule.step
  Feed { id, schedule, start: end - schedule.length }
}

pub fn Feed.end(self) -> Int { @start + @schedule.length }

// Returns the feed with its next window in place of one that ends at `now`.
pub fn Feed.moved_on(self, now: Int) -> Feed {
  claim result.id == @id and result.schedule == @schedule
  claim result.start - @start == if @start + @schedule.length == now { @schedule.step } else { 0 }

  if @end() == now { Feed { ..self, start: @start + @schedule.step } } else { self }
}

// Whether a feed is as it was, except that it has gone on by one step if its window ended at `now`.
pub spec fn has_moved_on(before: Feed?, after: Feed?, now: Int) -> Bool {
  was = before else return after is none
  step = if was.start + was.schedule.length == now { was.schedule.step } else { 0 }
  after is some(moved)
    and moved.id == was.id
    and moved.schedule == was.schedule
    and moved.start == was.start + step
}

pub fn Feed.begins_window_at(self, second: Int) -> Bool {
  second >= @start and (second - @start) % @schedule.step == 0
}

// Later windows' ends are left out, since `start` moves on before time reaches them.
pub fn Feed.needs_cut_at(self, second: Int) -> Bool {
  @begins_window_at(second) or second == @end()
}

test "the first window is the first to begin in the future" {
  expect Feed(1, Schedule { length: 60, step: 10 }, 1009).start == 1010
  expect Feed(1, Schedule { length: 60, step: 10 }, 1010).start == 1020
  expect Feed(1, Schedule { length: 7, step: 5 }, 1000).end() == 1010
  expect Feed(1, Schedule { length: 2, step: 60 }, 1000).start == 1018
}
