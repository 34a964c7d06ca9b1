// The groups that are in use. Each has one series, whose slices its feeds share.
import shared_state { Table, Visitor }
import ./coverage { Coverage }
import ./feed { Feed, FeedId, Schedule, has_moved_on }
import ./group { Group }
import ./ledger { Ledger }
import ./cut_record { CutRecord }
import ./power { Power }
import ./series { Series, Window, of_feed }
import ./standing

// A group costs work in every second, and memory for its slices.
const max_groups = 32

// What a group made in a window, and which of its turbines lacked a standing reading in it.
pub data Production { power: Power, absent: Group }

// Whether this is what the accepted readings give, for the seconds from `start` up to `end`.
pub spec fn Production.is_exact_for(
  self,
  accepted: Ledger,
  members: Group,
  start: Int,
  end: Int,
) -> Bool {
  opaque

  turbines = standing.turbines_in(members, accepted.entries)
  standing.gives_power(accepted, turbines, start * 1000, end * 1000, @power)
    and standing.gives_absent(accepted, members, start * 1000, end * 1000, @absent)
}

pub type Combiner {
  pub readonly now: Int,  // The first second that isn't settled.
  groups: Table<Group, Series<Power>> = Table(),
  feed_groups: Table<FeedId, Group> = Table(),

  // The last second in which each turbine lacked a standing reading. A window is reported just as
  // it ends, so this says who was absent in it, and slices don't have to.
  last_gaps: Frozen<List<Int>>,
}
  // Each group is at the same second, and is only kept while it has a feed.
  claim every members: Group {
    if @groups.get(members) is some(shared) { shared.timeline.now == @now and shared.has_feeds() }
  }

  // A feed is in the group that it asked for, and no other.
  claim every id: FeedId {
    every members: Group {
      (@feed_groups.get(id) == members) == (feed_in(@groups, members, id) is not none)
    }
  }

pub spec fn Combiner.group_of(self, id: FeedId) -> Group? {
  opaque

  @feed_groups.get(id)
}

pub spec fn Combiner.feed(self, id: FeedId) -> Feed? {
  opaque

  claim (result is none) == (@group_of(id) is none)

  if @feed_groups.get(id) is some(members) { feed_in(@groups, members, id) } else { none }
}

spec fn feed_in(groups: Table<Group, Series<Power>>, members: Group, id: FeedId) -> Feed? {
  if groups.get(members) is some(shared) { shared.feed(id) } else { none }
}

pub spec fn Combiner.cut_record_of(self, id: FeedId) -> CutRecord? {
  opaque

  if @feed_groups.get(id) is some(members) and @groups.get(members) is some(shared) {
    shared.cut_record_of(id)
  } else {
    none
  }
}

pub spec fn Combiner.has_same_feed(self, other: Combiner, id: FeedId) -> Bool {
  @feed(id) == other.feed(id)
    and @group_of(id) == other.group_of(id)
    and @cut_record_of(id) == other.cut_record_of(id)
}

// Whether it has been given just what the accepted readings say, up to now.
pub spec fn Combiner.holds_settled(self, accepted: Ledger) -> Bool {
  opaque

  standing.gives_gaps(accepted, @now, @last_gaps.value) and every members: Group {
    if @groups.get(members) is some(shared) {
      standing.has_fed(accepted, members, shared.timeline.history)
    }
  }
}

pub proof fn settled_stays_held(holder: Combiner, before: Ledger, after: Ledger) {
  require holder.holds_settled(before) and after.has_same_readings_before(before, holder.now)
  claim holder.holds_settled(after)

  standing.settled_keeps_its_gaps(before, after, holder.now, holder.last_gaps.value)
  prove every members: Group {
    if holder.groups.get(members) is some(shared) {
      standing.has_fed(after, members, shared.timeline.history)
    }
  } by {
    standing.settled_stays_fed(before, after, members, holder.groups.at(members).timeline.history)
  }
}

// Whether `given` is just what a feed is to get when the next second is added.
pub spec fn Combiner.owes(self, id: FeedId, given: [Window<Production>], accepted: Ledger) -> Bool {
  if @feed(id) is some(each) and each.start + each.schedule.length == @now + 1 {
    given.size == 1
      and given[0].start == each.start
      and given[0].end == @now + 1
      and @group_of(id) is some(members)
      and given[0].value.is_exact_for(accepted, members, each.start, @now + 1)
  } else {
    given.is_empty()
  }
}

pub fn Combiner.new(turbine_count: Size, now: Int) -> Combiner {
  claim result.now == now and every id: FeedId { result.feed(id) is none }
  claim every accepted: Ledger {
    if accepted.watts.is_empty() and accepted.entries.size == turbine_count {
      result.holds_settled(accepted)
    }
  }

  Combiner { now, last_gaps: Frozen.of(List.filled(turbine_count, now - 1)) }
}

pub fn Combiner.visit_tables(edit self, edit visitor: Visitor) {
  claim @now == old @now and every id: FeedId { @has_same_feed(old self, id) }
  claim every accepted: Ledger {
    if (old self).holds_settled(accepted) { @holds_settled(accepted) }
  }

  visit_groups(edit @groups, edit visitor)
  @feed_groups.visit(edit visitor)
}

fn visit_groups(edit groups: Table<Group, Series<Power>>, edit visitor: Visitor) {
  claim every members: Group { groups.has(members) == (old groups).has(members) }
  claim every members: Group {
    if groups.get(members) is some(each) and (old groups).get(members) is some(was) {
      each.timeline.history == was.timeline.history
        and each.has_feeds() == was.has_feeds()
        and every id: FeedId { each.has_same_feed(was, id) }
    }
  }

  groups.visit_with_rows(edit visitor, Series.visit_tables)
}

pub fn Combiner.has_room_for(self, members: Group) -> Bool {
  @groups.size() < max_groups or @groups.has(members)
}

// Adds a feed, and returns the end of its first window.
pub fn Combiner.join(edit self, id: FeedId, members: Group, schedule: Schedule) -> Int {
  proved require @feed(id) is none
  claim @now == old @now and @feed(id) == Feed(id, schedule, @now) and @group_of(id) == members
  claim result == Feed(id, schedule, @now).end()
    and @cut_record_of(id) == CutRecord(Feed(id, schedule, @now), @now)
  claim every other: FeedId { other == id or @has_same_feed(old self, other) }
  claim every accepted: Ledger {
    if (old self).holds_settled(accepted) { @holds_settled(accepted) }
  }

  @feed_groups.put(id, members)
  @groups.get_or_insert(members, Series(@now)).join(id, schedule)
}

// Returns the end of the feed's next window, or none if it has no such feed.
pub fn Combiner.resize(edit self, id: FeedId, schedule: Schedule) -> Int? {
  claim @now == old @now and @group_of(id) == (old self).group_of(id)
  claim if result is some(end) {
    cut_record.is_resized(
      (old self).cut_record_of(id),
      (old self).feed(id),
      schedule,
      @now,
      @feed(id),
      end,
    )
  } else {
    @feed(id) is none and identical(self, old self)
  }

  claim every other: FeedId { other == id or @has_same_feed(old self, other) }
  claim every accepted: Ledger {
    if (old self).holds_settled(accepted) { @holds_settled(accepted) }
  }

  members = try @feed_groups.get(id)
  @groups.at_to_edit(members).resize(id, schedule)
}

// Does nothing if it has no such feed. A group's slices go with its last feed.
pub fn Combiner.leave(edit self, id: FeedId) {
  claim @now == old @now and @feed(id) is none
  claim every other: FeedId { other == id or @has_same_feed(old self, other) }
  claim every accepted: Ledger {
    if (old self).holds_settled(accepted) { @holds_settled(accepted) }
  }

  members = @feed_groups.get(id) else return
  edit shared = @groups.at_to_edit(members)
  shared.leave(id)
  if not shared.has_feeds() { @groups.remove(members) }
  @feed_groups.remove(id)
}

// Adds the next second, and returns the windows that end with it. `coverages` has every turbine's,
// in the roster's order.
pub fn Combiner.advance(
  edit self,
  coverages: [Coverage],
  accepted: ProofOnly<Ledger>,
) -> List<Window<Production>> {
  proved require @holds_settled(accepted)
  proved require standing.gives_coverages(accepted, accepted.entries, @now, coverages)
  claim @now == old @now + 1 and @holds_settled(accepted)
  claim every id: FeedId { (old self).owes(id, of_feed(result, id), accepted) }
  claim every id: FeedId {
    has_moved_on((old self).feed(id), @feed(id), @now) and @group_of(id) == (old self).group_of(id)
  }

  claim every id: FeedId { @cut_record_of(id) == (old self).cut_record_of(id) }

  last_gaps = List.filled_by(coverages.size, at => {
    earlier = @last_gaps.value[at]
    if coverages[at].has_gap { @now } else { earlier }
  })

  in_use = @groups_in_use()
  var ended = List<Window<Production>>()
  for at, members in in_use {
    spec done = in_use[..at]

    // The groups that are done are a second on, and their feeds have their windows.
    invariant every each: Group {
      if done.has(each) {
        (old self).has_advanced(@groups, each, accepted)
      } else {
        identical(@groups.get(each), (old @groups).get(each))
      }
    }

    invariant every id: FeedId {
      if @feed_groups.get(id) is some(each) and done.has(each) {
        (old self).owes(id, of_feed(ended, id), accepted)
      } else {
        of_feed(ended, id).is_empty()
      }
    }

    prove not done.has(members)
    added =
      advance_group(edit @groups, members, coverages, last_gaps, proof_only(old self), accepted)
    prove every id: FeedId {
      of_feed(ended + added, id) == of_feed(ended, id) + of_feed(added, id)
    }

    ended.append(added)
  }

  @last_gaps = Frozen.of(last_gaps)
  @now += 1
  ended
}

fn Combiner.groups_in_use(self) -> List<Group> {
  claim every each: Group { result.has(each) == @groups.has(each) }
  claim every at, each in result { not result[..at].has(each) }

  @groups.keys()
}

// Whether a group in `after` is this combiner's, a second later.
spec fn Combiner.has_advanced(
  self,
  after: Table<Group, Series<Power>>,
  members: Group,
  accepted: Ledger,
) -> Bool {
  after.get(members) is some(shared)
    and shared.timeline.now == @now + 1
    and shared.has_feeds()
    and standing.has_fed(accepted, members, shared.timeline.history)
    and every id: FeedId {
      has_moved_on(feed_in(@groups, members, id), shared.feed(id), @now + 1)
        and @groups.get(members) is some(was)
        and shared.cut_record_of(id) == was.cut_record_of(id)
    }
}

// Gives one group its second, and returns its feeds' windows. `before` is the combiner as that
// second began.
fn advance_group(
  edit groups: Table<Group, Series<Power>>,
  members: Group,
  coverages: [Coverage],
  last_gaps: [Int],
  before: ProofOnly<Combiner>,
  accepted: ProofOnly<Ledger>,
) -> List<Window<Production>> {
  proved require before.holds_settled(accepted)
    and identical(groups.get(members), before.groups.get(members))
  proved require standing.gives_coverages(accepted, accepted.entries, before.now, coverages)
  proved require standing.gives_gaps(accepted, before.now + 1, last_gaps)
  claim before.has_advanced(groups, members, accepted)
  claim every other: Group {
    other == members or identical(groups.get(other), (old groups).get(other))
  }

  claim every id: FeedId {
    if before.feed_groups.get(id) == members {
      before.owes(id, of_feed(result, id), accepted)
    } else {
      of_feed(result, id).is_empty()
    }
  }

  edit shared = groups.at_to_edit(members)
  instants = coverage.instants_of(members, coverages, shared.timeline.now)
  proof standing.one_more_is_fed(accepted, members, shared.timeline.history, coverages, instants)
  windows = shared.advance(instants)

  spec raw = shared.timeline.history
  added = windows.map(window => window.holding(Production {
    power: window.value,
    absent: absent_since(window.start, members, last_gaps),
  }))

  prove every at, window in added {
    window.value.is_exact_for(accepted, members, window.start, window.end)
  } by {
    prove raw.first <= windows[at].start <= windows[at].end and windows[at].end == raw.end()
    standing.windows_agree(accepted, members, raw, window.start, window.value.power)
    standing.gaps_agree(accepted, members, window.start, window.end, last_gaps, window.value.absent)
  }

  prove every id: FeedId {
    series.is_owed(of_feed(windows, id), feed_in(before.groups, members, id), raw)
  }

  prove every id: FeedId {
    if before.feed_groups.get(id) == members {
      before.owes(id, of_feed(added, id), accepted)
    } else {
      of_feed(added, id).is_empty()
    }
  } by {
    series.same_windows_reach_feed(windows, added, id)
  }

  added
}

fn absent_since(start: Int, members: Group, last_gaps: [Int]) -> Group {
  claim every at, last_gap in last_gaps {
    result.includes(at) == (members.includes(at) and last_gap >= start)
  }

  var absent = Group.empty(last_gaps.size)
  for at, last_gap in last_gaps {
    invariant every each in 0..last_gaps.size {
      absent.has(each) == (each < at and members.has(each) and last_gaps[each] >= start)
    }

    if last_gap >= start and members.has(at) { absent.add(at) }
  }

  absent
}
