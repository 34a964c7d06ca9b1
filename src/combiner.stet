// The groups that are in use. Each has one series, whose slices its feeds share.
import shared_state { Table, Visitor }
import ./coverage { Coverage }
import ./feed { Feed, FeedId, Schedule }
import ./group { Group }
import ./power { Power }
import ./series { Series, Window }

// A group costs work in every second, and memory for its slices.
const max_groups = 32

// What a group made in a window, and which of its turbines lacked a standing reading in it.
pub data Production { power: Power, absent: Group }

pub type Combiner {
  pub readonly now: Int,  // The first second that isn't settled.
  groups: Table<Group, Series<Power>> = Table(),
  feed_groups: Table<FeedId, Group> = Table(),

  // The last second in which each turbine lacked a standing reading. A window is reported just as
  // it ends, so this says who was absent in it, and slices don't have to.
  last_gaps: Frozen<List<Int>>,
}

pub spec fn Combiner.group_of(self, id: FeedId) -> Group? { @feed_groups.get(id) }

pub spec fn Combiner.feed(self, id: FeedId) -> Feed? {
  if @feed_groups.get(id) is some(members) { feed_in(@groups, members, id) } else { none }
}

spec fn feed_in(groups: Table<Group, Series<Power>>, members: Group, id: FeedId) -> Feed? {
  if groups.get(members) is some(shared) { shared.feed(id) } else { none }
}

pub fn Combiner.new(turbine_count: Size, now: Int) -> Combiner {
  Combiner { now, last_gaps: Frozen.of(List.filled(turbine_count, now - 1)) }
}

pub fn Combiner.visit_tables(edit self, edit visitor: Visitor) {
  @groups.visit_with_rows(edit visitor, Series.visit_tables)
  @feed_groups.visit(edit visitor)
}

pub fn Combiner.has_room_for(self, members: Group) -> Bool {
  @groups.size() < max_groups or @groups.has(members)
}

// Adds a feed, and returns the end of its first window.
pub fn Combiner.join(edit self, id: FeedId, members: Group, schedule: Schedule) -> Int {
  @feed_groups.put(id, members)
  @groups.get_or_insert(members, Series(@now)).join(id, schedule)
}

// Does nothing if it has no such feed. A group's slices go with its last feed.
pub fn Combiner.leave(edit self, id: FeedId) {
  members = @feed_groups.get(id) else return
  edit shared = @groups.at_to_edit(members)
  shared.leave(id)
  if not shared.has_feeds() { @groups.remove(members) }
  @feed_groups.remove(id)
}

// Adds the next second, and returns the windows that end with it. `coverages` has every turbine's,
// in the roster's order.
pub fn Combiner.advance(edit self, coverages: [Coverage]) -> List<Window<Production>> {
  last_gaps = List.filled_by(coverages.size, at => if coverages[at].has_gap {
    @now
  } else {
    @last_gaps.value[at]
  })

  var ended = List<Window<Production>>()
  for members in @groups.keys() {
    instants = coverage.instants_of(members, coverages, @now)
    windows = @groups.at_to_edit(members).advance(instants)
    ended.append(windows.map(window => with_absent(window, members, last_gaps)))
  }

  @last_gaps = Frozen.of(last_gaps)
  @now += 1
  ended
}

fn with_absent(window: Window<Power>, members: Group, last_gaps: [Int]) -> Window<Production> {
  var absent = Group.empty(last_gaps.size)
  for at, last_gap in last_gaps {
    if last_gap >= window.start and members.has(at) { absent.add(at) }
  }

  window.holding(Production { power: window.summary, absent })
}
