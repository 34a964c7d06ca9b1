// The turbines, their sources and their groups, which move on together a second at a time. Readings
// go in, and feeds' figures come out. It doesn't know whose the feeds are.
import shared_state { Table, Visitor }
import ./combiner { Combiner }
import ./coverage { Coverage }
import ./feed { Feed, FeedId, Schedule, has_moved_on }
import ./history
import ./ledger { Ledger }
import ./cut_record { CutRecord }
import ./roster { Entry, Period, Roster, island }
import ./series { Series, Window, is_owed, of_feed }
import ./subject { Content, EndedWindow, Subject }
import ./standing
import ./summary { Summary }
import ./turbine { Sample, Turbine, due_time }

pub type Farm {
  pub readonly entries: Frozen<Roster>,
  pub readonly now: Int,  // The first second that isn't settled.
  turbines: Table<Text, Turbine>,
  sources: Table<Text, Series<Summary>>,  // Each turbine, and the island.
  feed_sources: Table<FeedId, Text> = Table(),
  combiner: Combiner,
  pub readonly accepted: ProofOnly<Ledger>,
}
  // It has the roster's turbines, and a source for each of them and for the island.
  claim @accepted.entries == @entries.value and roster.has_own_names(@entries.value)
  claim has_roster(@turbines, @sources, @entries.value)

  // Each turbine is at the same second, and holds the accepted readings from there on.
  claim every name: Text {
    if @turbines.get(name) is some(each) { holds_unsettled(each, name, @accepted, @now) }
  }

  // So is each source, which has been given the accepted readings up to there.
  claim every name: Text {
    if @sources.get(name) is some(each) { holds_settled(each, name, @accepted, @now) }
  }

  // A feed is in the source that it asked for, and no other.
  claim every id: FeedId {
    every name: Text {
      (@feed_sources.get(id) == name) == (feed_in(@sources, name, id) is not none)
    }
  }

  // The groups have been given the same readings, and their feeds are no source's.
  claim @combiner.groups.now == @now and @combiner.holds_settled(@accepted)
  claim every id: FeedId {
    if @feed_sources.has(id) { @combiner.groups.feed(id) is none }
  }

  // Nothing else adds a reading, changes one or settles a second.
  claim every method except [accept] { identical(@accepted, old @accepted) }
  claim every method except [settle_second] { @now == old @now }

spec fn lists(entries: [Entry], name: Text) -> Bool {
  any entry in entries { entry.name == name }
}

spec fn has_roster(
  turbines: Table<Text, Turbine>,
  sources: Table<Text, Series<Summary>>,
  entries: [Entry],
) -> Bool {
  (every entry in entries { turbines.get(entry.name)?.period == entry.period })
    and every name: Text {
      turbines.has(name) == lists(entries, name)
        and sources.has(name) == (name == island or turbines.has(name))
    }
}

spec fn holds_unsettled(holder: Turbine, name: Text, accepted: Ledger, now: Int) -> Bool {
  holder.now == now and every time: Int {
    if time >= now * 1000 {
      holder.waiting(time) == accepted.reading(name, time)
        and holder.standing(time) == accepted.reading(name, due_time(holder.period, time))
    }
  }
}

spec fn holds_settled(holder: Series<Summary>, name: Text, accepted: Ledger, now: Int) -> Bool {
  holder.timeline.now == now and accepted.has_fed(name, holder.timeline.history)
}

spec fn feed_in(sources: Table<Text, Series<Summary>>, name: Text, id: FeedId) -> Feed? {
  if sources.get(name) is some(source) { source.feed(id) } else { none }
}

pub spec fn Farm.subject_of(self, id: FeedId) -> Subject? {
  if @feed_sources.get(id) is some(name) { return :readings(name) }
  if @combiner.groups.key_of(id) is some(members) { :output(members) } else { none }
}

pub spec fn Farm.feed(self, id: FeedId) -> Feed? {
  if @feed_sources.get(id) is some(name) {
    feed_in(@sources, name, id)
  } else {
    @combiner.groups.feed(id)
  }
}

spec fn cut_record_in(sources: Table<Text, Series<Summary>>, name: Text, id: FeedId) -> CutRecord? {
  if sources.get(name) is some(source) { source.cut_record_of(id) } else { none }
}

pub spec fn Farm.cut_record_of(self, id: FeedId) -> CutRecord? {
  if @feed_sources.get(id) is some(name) {
    cut_record_in(@sources, name, id)
  } else {
    @combiner.groups.cut_record_of(id)
  }
}

pub spec fn Farm.has_same_feed(self, other: Farm, id: FeedId) -> Bool {
  @feed(id) == other.feed(id)
    and @subject_of(id) == other.subject_of(id)
    and @cut_record_of(id) == other.cut_record_of(id)
}

// Whether `given` is just what a feed is to get when the next second is settled. If its window ends
// there, that's the figures of the readings that were accepted for its subject and that window.
pub spec fn Farm.owes(self, id: FeedId, given: [EndedWindow]) -> Bool {
  if @feed(id) is some(each) and each.start + each.schedule.length == @now + 1 {
    given.size == 1
      and given[0].start == each.start
      and given[0].end == @now + 1
      and @subject_of(id) is some(subject)
      and is_exact(given[0].value, subject, @accepted, each.start, @now + 1)
  } else {
    given.is_empty()
  }
}

spec fn is_exact(
  content: Content,
  subject: Subject,
  accepted: Ledger,
  start: Int,
  end: Int,
) -> Bool {
  match subject {
    :readings(name) =>
      content is :readings(summary) and summary.is_exact_for(accepted.between(name, start, end))
    :output(members) =>
      content is :output(production) and production.is_exact_for(accepted, members, start, end)
  }
}

pub fn Farm.new(take entries: Frozen<Roster>, now: Int) -> Farm {
  claim result.now == now
    and result.entries.value == entries.value
    and result.accepted.watts.is_empty()
  claim every id: FeedId { result.feed(id) is none }

  spec empty = Ledger { entries: entries.value, watts: SpecMap() }
  prove every name: Text {
    empty.has_fed(name, history.History { first: now, seconds: [] })
  } by {
    ledger.nothing_is_fed(empty, name, history.History { first: now, seconds: [] })
  }

  var turbines = Table<Text, Turbine>(), sources = Table<Text, Series<Summary>>()
  sources.put(island, Series(now))
  for at, entry in entries.value {
    invariant has_roster(turbines, sources, entries.value[..at])
    invariant every name: Text {
      if turbines.get(name) is some(each) { holds_unsettled(each, name, empty, now) }
    }

    invariant every name: Text {
      if sources.get(name) is some(each) {
        holds_settled(each, name, empty, now) and every id: FeedId { each.feed(id) is none }
      }
    }

    turbines.put(entry.name, Turbine(entry.period, now))
    sources.put(entry.name, Series(now))
  }

  combiner = Combiner(entries.value.size, now)
  Farm { entries, now, turbines, sources, combiner, accepted: proof_only(empty) }
}

pub fn Farm.visit_tables(edit self, edit visitor: Visitor) {
  claim every id: FeedId { @has_same_feed(old self, id) }

  visit_turbines(edit @turbines, edit visitor)
  visit_sources(edit @sources, edit visitor)
  @feed_sources.visit(edit visitor)
  @combiner.visit_tables(edit visitor)
}

fn visit_turbines(edit turbines: Table<Text, Turbine>, edit visitor: Visitor) {
  claim every name: Text { turbines.has(name) == (old turbines).has(name) }
  claim every name: Text {
    if turbines.get(name) is some(each) and (old turbines).get(name) is some(was) {
      each.now == was.now and each.period == was.period and every time: Int {
        each.waiting(time) == was.waiting(time) and each.standing(time) == was.standing(time)
      }
    }
  }

  turbines.visit_with_rows(edit visitor, Turbine.visit_tables)
}

fn visit_sources(edit sources: Table<Text, Series<Summary>>, edit visitor: Visitor) {
  claim every name: Text { sources.has(name) == (old sources).has(name) }
  claim every name: Text {
    if sources.get(name) is some(each) and (old sources).get(name) is some(was) {
      each.timeline.history == was.timeline.history
        and every id: FeedId { each.has_same_feed(was, id) }
    }
  }

  sources.visit_with_rows(edit visitor, Series.visit_tables)
}

// Returns none if the roster has no such turbine.
pub fn Farm.period_of(self, name: Str) -> Period? {
  claim every entry in @entries.value {
    if entry.name == name { result == entry.period }
  }

  claim (result is not none) == lists(@entries.value, name)

  @turbines.get(name)?.period
}

pub fn Farm.has_subject(self, subject: Subject) -> Bool {
  claim result == if subject is :readings(name) { name == island or lists(@entries.value, name) }

  match subject {
    :readings(name) => @sources.has(name)
    :output(_) => true
  }
}

// Whether a feed of this subject would be within the limit on groups.
pub fn Farm.has_room_for(self, subject: Subject) -> Bool {
  match subject {
    :readings(_) => true
    :output(members) => @combiner.has_room_for(members)
  }
}

// Takes a reading from a turbine that's on the roster.
pub fn Farm.accept(edit self, name: Str, time: Int, watts: Int) {
  claim succeeds
    == ((old self).period_of(name) is some(period)
      and time % period == 0
      and time >= @now * 1000
      and (old @accepted).reading(name, time) is none)
  claim identical(
    @accepted,
    if succeeds { (old @accepted).with_reading(name, time, watts) } else { old @accepted },
  )
  claim every id: FeedId { @has_same_feed(old self, id) }

  @turbines.at_to_edit(name).accept(time, watts)
  @accepted = proof_only(@accepted.with_reading(name, time, watts))
  prove every source: Text {
    if @sources.get(source) is some(each) { holds_settled(each, source, @accepted, @now) }
  } by {
    ledger.settled_stays_fed(old @accepted, @accepted, source, @sources.at(source).timeline.history)
  }

  proof combiner.settled_stays_held(@combiner, old @accepted, @accepted)
}

// Adds a feed, and returns the end of its first window.
pub fn Farm.join(edit self, id: FeedId, subject: Subject, schedule: Schedule) -> Int {
  proved require @feed(id) is none
  claim @feed(id) == Feed(id, schedule, @now) and @subject_of(id) == subject
  claim result == Feed(id, schedule, @now).end()
    and @cut_record_of(id) == CutRecord(Feed(id, schedule, @now), @now)
  claim every other: FeedId { other == id or @has_same_feed(old self, other) }

  match subject {
    :readings(name) => {
      @feed_sources.put(id, name)
      @sources.at_to_edit(name).join(id, schedule)
    }
    :output(members) => @combiner.join(id, members, schedule)
  }
}

// Returns the end of the feed's next window, or none if there's no such feed.
pub fn Farm.resize(edit self, id: FeedId, schedule: Schedule) -> Int? {
  claim @subject_of(id) == (old self).subject_of(id)
  claim if result is some(end) {
    cut_record.is_resized(
      (old self).cut_record_of(id),
      (old self).feed(id),
      schedule,
      @now,
      @feed(id),
      end,
    )
  } else {
    @feed(id) is none and @has_same_feed(old self, id)
  }

  claim every other: FeedId { other == id or @has_same_feed(old self, other) }

  if @combiner.groups.has_feed(id) { return @combiner.resize(id, schedule) }
  source = try @feed_sources.get(id)
  @sources.at_to_edit(source).resize(id, schedule)
}

// There's no such feed if the broker has started afresh since it joined.
pub fn Farm.leave(edit self, id: FeedId) {
  claim @feed(id) is none
  claim every other: FeedId { other == id or @has_same_feed(old self, other) }

  if @combiner.groups.has_feed(id) { return @combiner.leave(id) }
  source = @feed_sources.get(id) else return
  @sources.at_to_edit(source).leave(id)
  @feed_sources.remove(id)
}

// Settles the next second, and returns the figures of the windows that end with it.
pub fn Farm.settle_second(edit self) -> List<EndedWindow> {
  claim @now == old @now + 1
  claim every id: FeedId { (old self).owes(id, of_feed(result, id)) }
  claim every id: FeedId {
    has_moved_on((old self).feed(id), @feed(id), @now)
      and @subject_of(id) == (old self).subject_of(id)
      and @cut_record_of(id) == (old self).cut_record_of(id)
  }

  coverages = @coverages()
  figures = advance_sources(edit @turbines, edit @sources, @entries.value, proof_only(old self))
  windows = @combiner.advance(coverages, @accepted)
  outputs = windows.map(window => window.holding(Content.output(window.value)))
  prove every id: FeedId {
    if @feed_sources.has(id) {
      of_feed(outputs, id).is_empty()
    } else {
      (old self).owes(id, of_feed(outputs, id))
    }
  } by {
    series.same_windows_reach_feed(windows, outputs, id)
  }

  @now += 1
  figures + outputs
}

// Returns what stands in the next second, for each turbine in the roster's order.
fn Farm.coverages(self) -> List<Coverage> {
  claim standing.gives_coverages(@accepted, @entries.value, @now, result)

  @entries.value.map(entry => @coverage_of(entry))
}

fn Farm.coverage_of(self, entry: Entry) -> Coverage {
  claim if @turbines.get(entry.name)?.period == entry.period {
    standing.gives_coverage(@accepted, entry, @now, result)
  }

  @turbines.at(entry.name).coverage()
}

// Settles each turbine's second, gives the sources their samples, and returns their feeds' figures.
// `before` is the farm as that second began.
fn advance_sources(
  edit turbines: Table<Text, Turbine>,
  edit sources: Table<Text, Series<Summary>>,
  entries: [Entry],
  before: ProofOnly<Farm>,
) -> List<EndedWindow> {
  proved require identical(turbines, before.turbines) and identical(sources, before.sources)
  proved require entries == before.entries.value
  claim has_roster(turbines, sources, entries)
  claim every name: Text {
    if turbines.get(name) is some(each) {
      holds_unsettled(each, name, before.accepted, before.now + 1)
    }
  }

  claim every name: Text {
    if sources.has(name) { before.has_advanced(sources, name) }
  }

  claim every id: FeedId {
    if before.feed_sources.has(id) {
      before.owes(id, of_feed(result, id))
    } else {
      of_feed(result, id).is_empty()
    }
  }

  var pooled = List<Sample>(), ended = List<EndedWindow>()
  for at, entry in entries {
    spec done = entries[..at]

    // The island gets the samples of each turbine that's done, once.
    invariant pooled == before.accepted.of_first(at, island, before.now)

    // Those turbines and their sources are a second on, and their feeds have their figures. The
    // rest haven't been touched.
    invariant has_roster(turbines, sources, entries)
    invariant every name: Text {
      if turbines.get(name) is some(each) {
        holds_unsettled(
          each,
          name,
          before.accepted,
          if lists(done, name) { before.now + 1 } else { before.now },
        )
      }
    }

    invariant every name: Text {
      if lists(done, name) {
        before.has_advanced(sources, name)
      } else {
        identical(sources.get(name), before.sources.get(name))
      }
    }

    invariant every id: FeedId {
      if before.feed_sources.get(id) is some(name) and lists(done, name) {
        before.owes(id, of_feed(ended, id))
      } else {
        of_feed(ended, id).is_empty()
      }
    }

    prove not lists(done, entry.name)
    samples = turbines.at_to_edit(entry.name).settle_second()
    prove samples == before.accepted.of_turbine(entry, before.now)
    proof ledger.own_source(before.accepted, entries.size, at, before.now)
    advance(edit sources, edit ended, entry.name, samples, before)
    pooled.append(samples)
  }

  prove not lists(entries, island)
  advance(edit sources, edit ended, island, pooled, before)
  ended
}

// Whether a source in `after` is this farm's, a second later.
spec fn Farm.has_advanced(self, after: Table<Text, Series<Summary>>, name: Text) -> Bool {
  after.get(name) is some(each)
    and holds_settled(each, name, @accepted, @now + 1)
    and every id: FeedId {
      has_moved_on(feed_in(@sources, name, id), each.feed(id), @now + 1)
        and each.cut_record_of(id) == cut_record_in(@sources, name, id)
    }
}

// Gives one source its samples for the second, and adds its feeds' figures to `ended`. `before` is
// the farm as that second began.
fn advance(
  edit sources: Table<Text, Series<Summary>>,
  edit ended: List<EndedWindow>,
  name: Str,
  samples: [Sample],
  before: ProofOnly<Farm>,
) {
  proved require identical(sources.get(name), before.sources.get(name))
  proved require samples == before.accepted.of_source(name, before.now)
  claim before.has_advanced(sources, name) and (old sources).has(name)
  claim every other: Text {
    other == name or identical(sources.get(other), (old sources).get(other))
  }

  claim every id: FeedId {
    if before.feed_sources.get(id) != name {
      of_feed(ended, id) == of_feed(old ended, id)
    } else if of_feed(old ended, id).is_empty() {
      before.owes(id, of_feed(ended, id))
    }
  }

  edit source = sources.at_to_edit(name)
  proof ledger.one_more_is_fed(before.accepted, name, source.timeline.history)
  windows = source.advance(samples)
  added = windows.map(window => window.holding(Content.readings(window.value)))

  spec raw = source.timeline.history
  prove every start in raw.first..raw.end() {
    raw.between(start, raw.end()) == before.accepted.between(name, start, raw.end())
  } by {
    ledger.windows_agree(before.accepted, name, raw, start, raw.end())
  }

  prove every id: FeedId {
    if before.feed_sources.get(id) == name {
      before.owes(id, of_feed(added, id))
    } else {
      of_feed(added, id).is_empty()
    }
  } by {
    series.same_windows_reach_feed(windows, added, id)
  }

  ended.append(added)
}
