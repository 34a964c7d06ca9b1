// The feeds of groups. A group's series comes with its first feed and goes with its last, and is
// given the group's power in each millisecond.
import shared_state { Visitor }
import ./coverage { Coverage }
import ./feed { FeedId, Schedule }
import ./group { Group }
import ./ledger { Ledger }
import ./power { Power }
import ./series { Window, is_on_time, of_feed }
import ./series_table { SeriesTable }
import ./standing

// A group costs work in every second, and memory for its slices.
const max_groups = 32

// What a group made in a window, and which of its turbines lacked a standing reading in it.
pub data Production { power: Power, absent: Group }

// Whether this is what the accepted readings give, for the seconds from `start` up to `end`.
pub spec fn Production.is_exact_for(
  self,
  accepted: Ledger,
  members: Group,
  start: Int,
  end: Int,
) -> Bool {
  opaque

  turbines = standing.turbines_in(members, accepted.entries)
  standing.gives_power(accepted, turbines, start * 1000, end * 1000, @power)
    and standing.gives_absent(accepted, members, start * 1000, end * 1000, @absent)
}

pub type Combiner {
  pub readonly groups: SeriesTable<Group, Power>,

  // The last second in which each turbine lacked a standing reading. A window is reported just as
  // it ends, so this says who was absent in it, and slices don't have to.
  last_gaps: Frozen<List<Int>>,
}
  // A group is only kept while it has a feed.
  claim every members: Group {
    if @groups.has(members) { @groups.is_in_use(members) }
  }

// Whether it has been given just what the accepted readings say, up to now.
pub spec fn Combiner.holds_settled(self, accepted: Ledger) -> Bool {
  standing.gives_gaps(accepted, @groups.now, @last_gaps.value) and every members: Group {
    if @groups.history_of(members) is some(raw) { standing.has_fed(accepted, members, raw) }
  }
}

pub proof fn settled_stays_held(holder: Combiner, before: Ledger, after: Ledger) {
  require holder.holds_settled(before) and after.has_same_readings_before(before, holder.groups.now)
  claim holder.holds_settled(after)

  standing.settled_keeps_its_gaps(before, after, holder.groups.now, holder.last_gaps.value)
  prove every members: Group {
    if holder.groups.history_of(members) is some(raw) { standing.has_fed(after, members, raw) }
  } by {
    if holder.groups.history_of(members) is some(raw) {
      standing.settled_stays_fed(before, after, members, raw)
    }
  }
}

pub fn Combiner.new(turbine_count: Size, now: Int) -> Combiner {
  claim result.groups.now == now and every id: FeedId { not result.groups.has_feed(id) }
  claim every accepted: Ledger {
    if accepted.watts.is_empty() and accepted.entries.size == turbine_count {
      result.holds_settled(accepted)
    }
  }

  Combiner { groups: SeriesTable(now), last_gaps: Frozen.of(List.filled(turbine_count, now - 1)) }
}

pub fn Combiner.visit_tables(edit self, edit visitor: Visitor) {
  @groups.visit_tables(edit visitor)
}

pub fn Combiner.has_room_for(self, members: Group) -> Bool {
  @groups.size() < max_groups or @groups.has(members)
}

pub fn Combiner.join(edit self, id: FeedId, members: Group, schedule: Schedule) -> Int {
  proved require not @groups.has_feed(id)
  claim every accepted: Ledger {
    if (old self).holds_settled(accepted) { @holds_settled(accepted) }
  }

  if not @groups.has(members) { @groups.add(members) }
  @groups.join(id, members, schedule)
}

pub fn Combiner.resize(edit self, id: FeedId, schedule: Schedule) -> Int {
  @groups.resize(id, schedule)
}

pub fn Combiner.leave(edit self, id: FeedId) {
  members: Group = @groups.key_of(id) else panic("only a group's feed leaves it")
  @groups.leave(id)
  if not @groups.is_in_use(members) { @groups.remove(members) }
}

// Whether a window is what the accepted readings give for its feed's group.
pub spec fn Combiner.gives(self, window: Window<Production>, accepted: Ledger) -> Bool {
  @groups.key_of(window.feed) is some(members)
    and window.value.is_exact_for(accepted, members, window.start, window.end)
}

// Adds the next second, and returns the windows that end with it. `coverages` has every turbine's,
// in the roster's order.
pub fn Combiner.advance(
  edit self,
  coverages: [Coverage],
  accepted: ProofOnly<Ledger>,
) -> List<Window<Production>> {
  proved require @holds_settled(accepted)
  proved require standing.gives_coverages(accepted, accepted.entries, @groups.now, coverages)
  spec before = old @groups
  claim @groups.now == before.now + 1 and @holds_settled(accepted)
  claim every id: FeedId { @groups.has_advanced_feed(before, id) }
  claim every id: FeedId {
    is_on_time(of_feed(result, id), before.feed(id), @groups.now)
  }

  claim every window in result { @gives(window, accepted) }

  now = @groups.now
  last_gaps = List.filled_by(coverages.size, at => {
    earlier = @last_gaps.value[at]
    if coverages[at].has_gap { now } else { earlier }
  })

  in_use = @groups.keys()
  instants = in_use.map(members => coverage.instants_of(members, coverages, now))
  windows = @groups.advance(in_use, instants)
  @last_gaps = Frozen.of(last_gaps)
  prove every at, members in in_use {
    @groups.history_of(members) is some(raw) and standing.has_fed(accepted, members, raw)
  } by {
    if before.history_of(members) is some(raw) {
      standing.one_more_is_fed(accepted, members, raw, coverages, instants[at])
    }
  }

  ended = windows.map(window => @with_absent(window, accepted))
  prove every id: FeedId { is_on_time(of_feed(ended, id), before.feed(id), @groups.now) } by {
    series.same_windows_reach_feed(windows, ended, id)
  }

  ended
}

// Adds who was absent to a window that has just ended.
fn Combiner.with_absent(
  self,
  window: Window<Power>,
  accepted: ProofOnly<Ledger>,
) -> Window<Production> {
  proved require @holds_settled(accepted) and @groups.gives(window)
  claim result.feed == window.feed and result.start == window.start and result.end == window.end
  claim @gives(result, accepted)

  members = @groups.key_of(window.feed) else panic("a window is some feed's")
  absent = absent_since(window.start, members, @last_gaps.value)
  proof standing.gaps_agree(accepted, members, window.start, window.end, @last_gaps.value, absent)
  production = Production { power: window.value, absent }
  prove production.is_exact_for(accepted, members, window.start, window.end) by {
    if @groups.history_of(members) is some(raw) {
      standing.windows_agree(accepted, members, raw, window.start, window.value)
    }
  }

  window.holding(production)
}

fn absent_since(start: Int, members: Group, last_gaps: [Int]) -> Group {
  claim every at, last_gap in last_gaps {
    result.includes(at) == (members.includes(at) and last_gap >= start)
  }

  var absent = Group.empty(last_gaps.size)
  for at, last_gap in last_gaps {
    invariant every each in 0..last_gaps.size {
      absent.has(each) == (each < at and members.has(each) and last_gaps[each] >= start)
    }

    if last_gap >= start and members.has(at) { absent.add(at) }
  }

  absent
}
