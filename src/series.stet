// The feeds of one source, and the slices that they share.
//
// No cut is planned ahead. As each second ends, it's cut there if one of the present feeds needs
// that. So the future is recut whenever a feed comes or goes, and the past is left alone.
import shared_state { Visitor }
import ./feed { Feed, FeedId, Schedule }
import ./summary { Summary }
import ./timeline { Timeline }
import ./turbine { Sample }

// One window of one feed. It includes the second `start`, and not the second `end`.
pub data Figures { feed: FeedId, start: Int, end: Int, summary: Summary }

pub type Series { timeline: Timeline, feeds: List<Feed> = [] }
  claim every each in @feeds { is_served(each, @timeline) }

// The feed has missed no window, and each window of its that has begun did so at a cut that's kept.
spec fn is_served(served: Feed, timeline: Timeline) -> Bool {
  timeline.kept_from <= served.start
    and timeline.now < served.start + served.schedule.length
    and every second in served.start..timeline.now + 1 {
      if (second - served.start) % served.schedule.step == 0 { timeline.has_cut(second) }
    }
}

pub fn Series.new(now: Int) -> Series { Series { timeline: Timeline(now) } }

pub fn Series.visit_tables(edit self, edit visitor: Visitor) {
  claim @feeds == old @feeds and @timeline.history == old @timeline.history

  @timeline.visit_tables(edit visitor)
}

// Adds a feed, and returns the end of its first window.
pub fn Series.join(edit self, id: FeedId, schedule: Schedule) -> Int {
  claim @feeds == old @feeds + [Feed(id, schedule, @timeline.now)]
  claim result == Feed(id, schedule, @timeline.now).end()
  claim identical(@timeline, old @timeline)

  joined = Feed(id, schedule, @timeline.now)
  @feeds.push(joined)
  joined.end()
}

pub fn Series.leave(edit self, id: FeedId) {
  claim @feeds == (old @feeds).filter(each => each.id != id)
  claim identical(@timeline, old @timeline)

  @feeds.retain(each => each.id != id)
}

// Adds the next second's samples, and returns the figures of the windows that end with it.
pub fn Series.advance(edit self, samples: [Sample]) -> List<Figures> {
  claim @timeline.history == (old @timeline.history).with_second(samples)
  claim @timeline.now == old @timeline.now + 1

  // Figures depend on nothing but the raw samples in their window.
  claim every figures in result {
    figures.summary.is_exact_for(@timeline.history.between(figures.start, figures.end))
  }

  // A feed is sent its window when that ends, and then moves on by a step, whoever else is there.
  spec due = (old @feeds).filter(each => each.start + each.schedule.length == old @timeline.now + 1)
  claim result.size == due.size
  claim every i, figures in result {
    figures.feed == due[i].id and figures.start == due[i].start and figures.end == @timeline.now
  }

  claim @feeds == (old @feeds).map(each => each.moved_on(@timeline.now))

  now = @timeline.now + 1
  @timeline.add_second(samples, is_cut: @feeds.any(each => each.needs_cut_at(now)))
  reports = @feeds.filter(each => each.end() == now).map(each => figures_of(each, @timeline))

  @feeds = @feeds.map(each => each.moved_on(now))
  @timeline.forget_before(min(@feeds.map(each => each.start).min() else now, now))
  reports
}

fn figures_of(ended: Feed, timeline: Timeline) -> Figures {
  proved require timeline.has_cut(ended.start) and timeline.has_cut(ended.end())

  summary = timeline.combine(ended.start, ended.end())
  Figures { feed: ended.id, start: ended.start, end: ended.end(), summary }
}
