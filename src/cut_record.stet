// What a resize has to know to work out a feed's own cuts. It's kept apart from the Feed, since
// each change to a series copies all of those, and a larger Feed would slow every subscription
// down.
import ./cuts { Cuts }
import ./digest { Digest }
import ./feed { Feed, Schedule, Seconds }
import ./timeline { Timeline }

pub data CutRecord {
  joined: Int,     // The time that was settled when the feed was started.
  sized_at: Int,   // The same, for when it got its present size.
  earlier: Cuts,   // What it could count on then. No slice is dropped until a second is settled.
  ends_from: Int,  // From here on, a window ends at each multiple of its step.
}

pub fn CutRecord.new(started: Feed, now: Int) -> CutRecord {
  claim result.joined == now

  earlier = Cuts { step: started.schedule.step, first: started.start, ends_from: started.end() }
  CutRecord { joined: now, sized_at: now, earlier, ends_from: started.end() }
}

// Returns the cuts that `owner` had when the last second was settled.
pub fn CutRecord.cuts(self, owner: Feed, now: Int) -> Cuts {
  if now == @sized_at { return @earlier }
  Cuts { step: owner.schedule.step, first: owner.start, ends_from: @ends_from }
}

// Whether `after` is `before` with that size. Its next window is the first that ends after `now`
// and begins after it was started, and from which none begins in the past but at one of its own
// cuts.
pub spec fn CutRecord.gives(self, before: Feed, schedule: Schedule, now: Int, after: Feed) -> Bool {
  opaque

  if schedule == before.schedule { return after == before }
  (start, end, step) = (after.start, after.start + schedule.length, schedule.step)
  own = @cuts(before, now)
  is_possible = end % step == 0 and end > now and start > @joined and own.covers(start, step, now)
  lacks_cut = start - step < now and not own.includes(start - step)
  is_first = end - step <= now or start - step <= @joined or lacks_cut
  after.id == before.id and after.schedule == schedule and is_possible and is_first
}

// The same for a feed that may not exist. `end` is what its client is told.
pub spec fn is_resized(
  known: CutRecord?,
  before: Feed?,
  schedule: Schedule,
  now: Int,
  after: Feed?,
  end: Int,
) -> Bool {
  known is some(record)
    and before is some(was)
    and after is some(resized)
    and record.gives(was, schedule, now, resized)
    and resized.schedule == schedule
    and end == resized.start + schedule.length
}

// Returns `owner` with its new size.
pub fn CutRecord.resize(edit self, owner: Feed, schedule: Schedule, now: Int) -> Feed {
  claim (old self).gives(owner, schedule, now, result) and @joined == old @joined
  claim if schedule == owner.schedule {
    self == old self
  } else {
    @has_resumed(old self, owner, result, now)
  }

  if schedule == owner.schedule { return owner }

  earlier = @cuts(owner, now)
  wanted = Feed(owner.id, schedule, max(@joined, now - schedule.length))
  resized = Feed { ..wanted, start: earlier.first_unbroken(wanted.start, schedule.step, now) }

  // The earlier ends still count if the new ones follow them without a break.
  is_unbroken = schedule.step == earlier.step and resized.end() - schedule.step <= now
  ends_from = if is_unbroken { min(earlier.ends_from, resized.end()) } else { resized.end() }
  self = CutRecord { joined: @joined, sized_at: now, earlier, ends_from }
  resized
}

// Resizing never costs more of a wait than unsubscribing and asking again would.
pub proof fn beats_starting_over(
  record: CutRecord,
  before: Feed,
  schedule: Schedule,
  now: Int,
  after: Feed,
) {
  require record.gives(before, schedule, now, after)
    and record.joined <= now
    and before.schedule != schedule
  claim now < after.start + schedule.length and after.start <= now + schedule.step
}

// The mechanic's case: a running feed that's made shorter by whole steps doesn't wait at all.
pub proof fn shortening_carries_on(
  record: CutRecord,
  before: Feed,
  schedule: Schedule,
  now: Int,
  after: Feed,
) {
  spec (end, step) = (before.start + before.schedule.length, before.schedule.step)
  spec less = before.schedule.length - schedule.length

  require record.gives(before, schedule, now, after) and record.sized_at < now
  require record.joined < before.start and end % step == 0 and end - step <= now < end
  require schedule.step == step and less >= 0 and less % step == 0

  claim after.start + schedule.length == end
}

pub spec fn CutRecord.has_resumed(
  self,
  was: CutRecord,
  before: Feed,
  after: Feed,
  now: Int,
) -> Bool {
  (end, step) = (after.start + after.schedule.length, after.schedule.step)
  follows_on = step == @earlier.step and end - step <= now and @ends_from == @earlier.ends_from
  @joined == was.joined
    and @sized_at == now
    and @earlier == was.cuts(before, now)
    and (@ends_from == end or follows_on)
}

// Whether the timeline has each cut that this says `owner` can count on, now and later.
pub spec fn CutRecord.is_true<D: Digest>(self, owner: Feed, timeline: Timeline<D>) -> Bool {
  opaque

  (end, step) = (owner.start + owner.schedule.length, owner.schedule.step)
  timeline.history.first <= @joined <= @sized_at <= timeline.now
    and @joined < owner.start
    and end % step == 0
    and (end - step <= timeline.now or end <= @ends_from)
    and has_ends(timeline, @ends_from, step)
    and if @sized_at == timeline.now {
      has_beginnings(timeline, @earlier.first, @earlier.step)
        and has_ends(timeline, @earlier.ends_from, @earlier.step)
    }
}

pub spec fn has_beginnings<D: Digest>(timeline: Timeline<D>, first: Int, step: Seconds) -> Bool {
  timeline.kept_from <= first and every second in first..timeline.now + 1 {
    if (second - first) % step == 0 { timeline.has_cut(second) }
  }
}

spec fn has_ends<D: Digest>(timeline: Timeline<D>, from: Int, step: Seconds) -> Bool {
  every second in max(from, timeline.kept_from)..timeline.now + 1 {
    if second % step == 0 { timeline.has_cut(second) }
  }
}

// Whether `after` is at the same second, and has lost no cut.
pub spec fn keeps_cuts<D: Digest>(before: Timeline<D>, after: Timeline<D>) -> Bool {
  after.now == before.now
    and after.kept_from == before.kept_from
    and after.history.first == before.history.first
    and every second: Int {
      if before.has_cut(second) { after.has_cut(second) }
    }
}

pub proof fn stays_true<D: Digest>(
  record: CutRecord,
  owner: Feed,
  before: Timeline<D>,
  after: Timeline<D>,
) {
  require record.is_true(owner, before) and keeps_cuts(before, after)
  claim record.is_true(owner, after)
}

pub proof fn stays_true_in_time<D: Digest>(
  record: CutRecord,
  owner: Feed,
  moved: Feed,
  before: Timeline<D>,
  after: Timeline<D>,
) {
  spec end = owner.start + owner.schedule.length

  require record.is_true(owner, before) and feed.has_moved_on(owner, moved, after.now)
  require after.now == before.now + 1 and after.history.first == before.history.first
  require after.kept_from >= before.kept_from and end >= after.now
  require every second: Int {
    if second >= after.kept_from and before.has_cut(second) { after.has_cut(second) }
  }

  require end != after.now or after.has_cut(end)

  claim record.is_true(moved, after)
}

// A resized feed has the cuts that it needs, once time has been cut where it's settled.
pub proof fn resize_is_true<D: Digest>(
  was: CutRecord,
  record: CutRecord,
  owner: Feed,
  resized: Feed,
  before: Timeline<D>,
  after: Timeline<D>,
) {
  spec now = before.now
  spec step = resized.schedule.step

  require was.is_true(owner, before) and has_beginnings(before, owner.start, owner.schedule.step)
  require was.gives(owner, resized.schedule, now, resized) and resized.schedule != owner.schedule
  require record.has_resumed(was, owner, resized, now) and keeps_cuts(before, after)
  require if resized.start <= now and (now - resized.start) % step == 0 { after.has_cut(now) }

  claim record.is_true(resized, after) and has_beginnings(after, resized.start, step)

  own = record.earlier
  prove resized.start >= now or own.includes(resized.start)
}

pub proof fn resize_is_timely<D: Digest>(
  was: CutRecord,
  owner: Feed,
  schedule: Schedule,
  resized: Feed,
  timeline: Timeline<D>,
) {
  require was.is_true(owner, timeline) and was.gives(owner, schedule, timeline.now, resized)
  require timeline.now < owner.start + owner.schedule.length
  claim resized.id == owner.id and resized.schedule == schedule
  claim timeline.history.first < resized.start and timeline.now < resized.start + schedule.length
  claim schedule != owner.schedule or resized == owner
}
