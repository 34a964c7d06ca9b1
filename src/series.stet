// The feeds of one source, and the slices that they share.
//
// No cut is planned ahead. As each second ends, it's cut there if one of the present feeds needs
// that. So the future is recut whenever a feed comes or goes, and the past is left alone.
import shared_state { Visitor }
import ./feed { Feed, FeedId, Schedule }
import ./summary { Summary }
import ./timeline { Timeline }
import ./turbine { Sample }

// One window of one feed. It includes the second `start`, and not the second `end`.
pub data Figures { feed: FeedId, start: Int, end: Int, summary: Summary }

pub type Series { timeline: Timeline, feeds: List<Feed> = [] }

pub fn Series.new(now: Int) -> Series { Series { timeline: Timeline(now) } }

pub fn Series.visit_tables(edit self, edit visitor: Visitor) {
  @timeline.visit_tables(edit visitor)
}

// Adds a feed, and returns the end of its first window.
pub fn Series.join(edit self, id: FeedId, schedule: Schedule) -> Int {
  joined = Feed(id, schedule, @timeline.now)
  @feeds.push(joined)
  joined.end()
}

pub fn Series.leave(edit self, id: FeedId) { @feeds.retain(each => each.id != id) }

// Adds the next second's samples, and returns the figures of the windows that end with it.
pub fn Series.advance(edit self, samples: [Sample]) -> List<Figures> {
  @timeline.add_second(samples)
  now = @timeline.now
  if @feeds.any(each => each.needs_cut_at(now)) { @timeline.cut() }

  var reports = List<Figures>(), needed_from = now
  for edit each in @feeds {
    if each.end() == now {
      summary = @timeline.combine(each.start, now)
      reports.push(Figures { feed: each.id, start: each.start, end: now, summary })
      each.start += each.schedule.step
    }

    needed_from = min(needed_from, each.start)
  }

  @timeline.forget_before(needed_from)
  reports
}
