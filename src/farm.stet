// The turbines and the feeds, which move on together a second at a time. Readings go in, and
// windows come out. The summarizer has the sources' feeds, and the combiner the groups'. None of
// them knows whose the feeds are.
import shared_state { Table, Visitor }
import ./combiner { Combiner }
import ./coverage { Coverage }
import ./cut_record { CutRecord }
import ./feed { Feed, FeedId, Schedule, has_moved_on }
import ./ledger { Ledger }
import ./roster { Entry, Period, Roster, island, lists }
import ./series { is_on_time, of_feed }
import ./standing
import ./subject { Content, EndedWindow, Subject }
import ./summarizer { Summarizer }
import ./turbine { Sample, Turbine, due_time }

pub type Farm {
  pub readonly entries: Frozen<Roster>,
  pub readonly now: Int,  // The first second that isn't settled.
  turbines: Table<Text, Turbine>,
  summarizer: Summarizer,
  combiner: Combiner,
  pub readonly accepted: ProofOnly<Ledger>,
}
  // It has the roster's turbines.
  claim @accepted.entries == @entries.value and roster.has_own_names(@entries.value)
  claim has_roster(@turbines, @entries.value)

  // Each turbine is at the same second, and holds the accepted readings from there on.
  claim every name: Text {
    if @turbines.get(name) is some(each) { holds_unsettled(each, name, @accepted, @now) }
  }

  // So is each source and group, which has been given the accepted readings up to there.
  claim @summarizer.sources.now == @now and @summarizer.holds_settled(@accepted)
  claim @combiner.groups.now == @now and @combiner.holds_settled(@accepted)

  // No feed is of both kinds.
  claim every id: FeedId {
    not (@summarizer.sources.has_feed(id) and @combiner.groups.has_feed(id))
  }

  // Nothing else adds a reading, changes one or settles a second.
  claim every method except [accept] { identical(@accepted, old @accepted) }
  claim every method except [settle_second] { @now == old @now }

spec fn has_roster(turbines: Table<Text, Turbine>, entries: [Entry]) -> Bool {
  (every entry in entries { turbines.get(entry.name)?.period == entry.period })
    and every name: Text { turbines.has(name) == lists(entries, name) }
}

spec fn holds_unsettled(holder: Turbine, name: Text, accepted: Ledger, now: Int) -> Bool {
  holder.now == now and every time: Int {
    if time >= now * 1000 {
      holder.waiting(time) == accepted.reading(name, time)
        and holder.standing(time) == accepted.reading(name, due_time(holder.period, time))
    }
  }
}

pub spec fn Farm.subject_of(self, id: FeedId) -> Subject? {
  if @summarizer.sources.key_of(id) is some(name) { return :readings(name) }
  if @combiner.groups.key_of(id) is some(members) { :output(members) } else { none }
}

pub spec fn Farm.feed(self, id: FeedId) -> Feed? {
  @summarizer.sources.feed(id) else @combiner.groups.feed(id)
}

pub spec fn Farm.cut_record_of(self, id: FeedId) -> CutRecord? {
  (sources, groups) = (@summarizer.sources, @combiner.groups)
  if sources.has_feed(id) { sources.cut_record_of(id) } else { groups.cut_record_of(id) }
}

pub spec fn Farm.has_same_feed(self, other: Farm, id: FeedId) -> Bool {
  @feed(id) == other.feed(id)
    and @subject_of(id) == other.subject_of(id)
    and @cut_record_of(id) == other.cut_record_of(id)
}

// Whether `given` is just what a feed is to get when the next second is settled. If its window ends
// there, that's the figures of the readings that were accepted for its subject and that window.
pub spec fn Farm.owes(self, id: FeedId, given: [EndedWindow]) -> Bool {
  if @feed(id) is some(each) and each.start + each.schedule.length == @now + 1 {
    given.size == 1
      and given[0].start == each.start
      and given[0].end == @now + 1
      and @subject_of(id) is some(subject)
      and is_exact(given[0].value, subject, @accepted, each.start, @now + 1)
  } else {
    given.is_empty()
  }
}

spec fn is_exact(
  content: Content,
  subject: Subject,
  accepted: Ledger,
  start: Int,
  end: Int,
) -> Bool {
  match subject {
    :readings(name) =>
      content is :readings(summary) and summary.is_exact_for(accepted.between(name, start, end))
    :output(members) =>
      content is :output(production) and production.is_exact_for(accepted, members, start, end)
  }
}

pub fn Farm.new(take entries: Frozen<Roster>, now: Int) -> Farm {
  claim result.now == now
    and result.entries.value == entries.value
    and result.accepted.watts.is_empty()
  claim every id: FeedId { result.feed(id) is none }

  spec empty = Ledger { entries: entries.value, watts: SpecMap() }
  var turbines = Table<Text, Turbine>()
  for at, entry in entries.value {
    invariant has_roster(turbines, entries.value[..at])
    invariant every name: Text {
      if turbines.get(name) is some(each) { holds_unsettled(each, name, empty, now) }
    }

    turbines.put(entry.name, Turbine(entry.period, now))
  }

  summarizer = Summarizer(entries.value, now)
  combiner = Combiner(entries.value.size, now)
  Farm { entries, now, turbines, summarizer, combiner, accepted: proof_only(empty) }
}

pub fn Farm.visit_tables(edit self, edit visitor: Visitor) {
  claim every id: FeedId { @has_same_feed(old self, id) }

  visit_turbines(edit @turbines, edit visitor)
  @summarizer.visit_tables(edit visitor)
  @combiner.visit_tables(edit visitor)
}

fn visit_turbines(edit turbines: Table<Text, Turbine>, edit visitor: Visitor) {
  claim every name: Text { turbines.has(name) == (old turbines).has(name) }
  claim every name: Text {
    if turbines.get(name) is some(each) and (old turbines).get(name) is some(was) {
      each.now == was.now and each.period == was.period and every time: Int {
        each.waiting(time) == was.waiting(time) and each.standing(time) == was.standing(time)
      }
    }
  }

  turbines.visit_with_rows(edit visitor, Turbine.visit_tables)
}

// Returns none if the roster has no such turbine.
pub fn Farm.period_of(self, name: Str) -> Period? {
  claim every entry in @entries.value {
    if entry.name == name { result == entry.period }
  }

  claim (result is not none) == lists(@entries.value, name)

  @turbines.get(name)?.period
}

pub fn Farm.has_subject(self, subject: Subject) -> Bool {
  claim result == if subject is :readings(name) { name == island or lists(@entries.value, name) }

  match subject {
    :readings(name) => @summarizer.sources.has(name)
    :output(_) => true
  }
}

// Whether a feed of this subject would be within the limit on groups.
pub fn Farm.has_room_for(self, subject: Subject) -> Bool {
  match subject {
    :readings(_) => true
    :output(members) => @combiner.has_room_for(members)
  }
}

// Takes a reading from a turbine that's on the roster.
pub fn Farm.accept(edit self, name: Str, time: Int, watts: Int) {
  claim succeeds
    == ((old self).period_of(name) is some(period)
      and time % period == 0
      and time >= @now * 1000
      and (old @accepted).reading(name, time) is none)
  claim identical(
    @accepted,
    if succeeds { (old @accepted).with_reading(name, time, watts) } else { old @accepted },
  )
  claim every id: FeedId { @has_same_feed(old self, id) }

  @turbines.at_to_edit(name).accept(time, watts)
  @accepted = proof_only(@accepted.with_reading(name, time, watts))
  proof summarizer.settled_stays_held(@summarizer, old @accepted, @accepted)
  proof combiner.settled_stays_held(@combiner, old @accepted, @accepted)
}

// Adds a feed, and returns the end of its first window.
pub fn Farm.join(edit self, id: FeedId, subject: Subject, schedule: Schedule) -> Int {
  proved require @feed(id) is none
  claim @feed(id) == Feed(id, schedule, @now) and @subject_of(id) == subject
  claim result == Feed(id, schedule, @now).end()
    and @cut_record_of(id) == CutRecord(Feed(id, schedule, @now), @now)
  claim every other: FeedId { other == id or @has_same_feed(old self, other) }

  match subject {
    :readings(name) => @summarizer.join(id, name, schedule)
    :output(members) => @combiner.join(id, members, schedule)
  }
}

// Returns the end of the feed's next window, or none if there's no such feed.
pub fn Farm.resize(edit self, id: FeedId, schedule: Schedule) -> Int? {
  claim @subject_of(id) == (old self).subject_of(id)
  claim if result is some(end) {
    cut_record.is_resized(
      (old self).cut_record_of(id),
      (old self).feed(id),
      schedule,
      @now,
      @feed(id),
      end,
    )
  } else {
    @feed(id) is none and @has_same_feed(old self, id)
  }

  claim every other: FeedId { other == id or @has_same_feed(old self, other) }

  match try @kind_of(id) {
    :readings => @summarizer.resize(id, schedule)
    :output => @combiner.resize(id, schedule)
  }
}

// There's no such feed if the broker has started afresh since it joined.
pub fn Farm.leave(edit self, id: FeedId) {
  claim @feed(id) is none
  claim every other: FeedId { other == id or @has_same_feed(old self, other) }

  match @kind_of(id) {
    some(:readings) => @summarizer.leave(id)
    some(:output) => @combiner.leave(id)
    none => {}
  }
}

type Kind = readings | output

// Returns none if there's no such feed.
fn Farm.kind_of(self, id: FeedId) -> Kind? {
  if @summarizer.sources.has_feed(id) { return :readings }
  if @combiner.groups.has_feed(id) { :output } else { none }
}

// Settles the next second, and returns the windows that end with it.
pub fn Farm.settle_second(edit self) -> List<EndedWindow> {
  claim @now == old @now + 1
  claim every id: FeedId { (old self).owes(id, of_feed(result, id)) }
  claim every id: FeedId {
    has_moved_on((old self).feed(id), @feed(id), @now)
      and @subject_of(id) == (old self).subject_of(id)
      and @cut_record_of(id) == (old self).cut_record_of(id)
  }

  coverages = @coverages()
  samples = settle_turbines(edit @turbines, @entries.value, @accepted, proof_only(@now))
  summaries = @summarizer.advance(@entries.value, samples, @accepted)
  productions = @combiner.advance(coverages, @accepted)
  @now += 1

  figures = summaries.map(window => window.holding(Content.readings(window.value)))
  outputs = productions.map(window => window.holding(Content.output(window.value)))
  prove every id: FeedId { (old self).owes(id, of_feed(figures + outputs, id)) } by {
    series.same_windows_reach_feed(summaries, figures, id)
    series.same_windows_reach_feed(productions, outputs, id)
  }

  figures + outputs
}

// Returns what stands in the next second, for each turbine in the roster's order.
fn Farm.coverages(self) -> List<Coverage> {
  claim standing.gives_coverages(@accepted, @entries.value, @now, result)

  @entries.value.map(entry => @coverage_of(entry))
}

fn Farm.coverage_of(self, entry: Entry) -> Coverage {
  claim if @turbines.get(entry.name)?.period == entry.period {
    standing.gives_coverage(@accepted, entry, @now, result)
  }

  @turbines.at(entry.name).coverage()
}

// Settles the second `now` for each turbine, and returns their samples in the roster's order.
fn settle_turbines(
  edit turbines: Table<Text, Turbine>,
  entries: [Entry],
  accepted: ProofOnly<Ledger>,
  now: ProofOnly<Int>,
) -> List<List<Sample>> {
  proved require entries == accepted.entries and roster.has_own_names(entries)
  proved require has_roster(turbines, entries) and every name: Text {
    if turbines.get(name) is some(each) { holds_unsettled(each, name, accepted, now) }
  }

  claim has_roster(turbines, entries) and accepted.gives_samples(now, result)
  claim every name: Text {
    if turbines.get(name) is some(each) { holds_unsettled(each, name, accepted, now + 1) }
  }

  var samples = List<List<Sample>>()
  for at, entry in entries {
    spec done = entries[..at]

    // The turbines that are done have given their samples.
    invariant samples.size == at
      and every i, each in done { samples[i] == accepted.of_turbine(each, now) }

    // They're a second on, and the rest aren't.
    invariant has_roster(turbines, entries)
    invariant every name: Text {
      if turbines.get(name) is some(each) {
        holds_unsettled(each, name, accepted, if lists(done, name) { now + 1 } else { now })
      }
    }

    prove not lists(done, entry.name)
    own = turbines.at_to_edit(entry.name).settle_second()
    prove own == accepted.of_turbine(entry, now)
    samples.push(own)
  }

  samples
}
