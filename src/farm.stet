// The turbines and their sources, which move on together a second at a time. Readings go in, and
// feeds' figures come out. It doesn't know whose the feeds are.
import shared_state { Table, Visitor }
import ./feed { FeedId, Schedule }
import ./roster { Period, Roster, island }
import ./series { Figures, Series }
import ./turbine { Sample, Turbine }

pub type Farm {
  pub readonly entries: Frozen<Roster>,
  pub readonly now: Int,  // The first second that isn't settled.
  turbines: Table<Text, Turbine>,
  sources: Table<Text, Series>,  // Each turbine, and the island.
  feed_sources: Table<FeedId, Text> = Table(),
}

pub fn Farm.new(take entries: Frozen<Roster>, now: Int) -> Farm {
  var turbines = Table<Text, Turbine>(), sources = Table<Text, Series>()
  sources.put(island, Series(now))
  for entry in entries.value {
    turbines.put(entry.name, Turbine(entry.period, now))
    sources.put(entry.name, Series(now))
  }

  Farm { entries, now, turbines, sources }
}

pub fn Farm.visit_tables(edit self, edit visitor: Visitor) {
  @turbines.visit_with_rows(edit visitor, Turbine.visit_tables)
  @sources.visit_with_rows(edit visitor, Series.visit_tables)
  @feed_sources.visit(edit visitor)
}

// Returns none if the roster has no such turbine.
pub fn Farm.period_of(self, name: Str) -> Period? { @turbines.get(name)?.period }

pub fn Farm.has_source(self, name: Str) -> Bool { @sources.has(name) }

// Takes a reading from a turbine that's on the roster.
pub fn Farm.accept(edit self, name: Str, time: Int, watts: Int) {
  @turbines.at_to_edit(name).accept(time, watts)
}

// Adds a feed, and returns the end of its first window.
pub fn Farm.join(edit self, id: FeedId, source: Str, schedule: Schedule) -> Int {
  @feed_sources.put(id, source)
  @sources.at_to_edit(source).join(id, schedule)
}

// There's no such feed if the broker has started afresh since it joined.
pub fn Farm.leave(edit self, id: FeedId) {
  source = @feed_sources.get(id) else return
  @sources.at_to_edit(source).leave(id)
  @feed_sources.remove(id)
}

// Settles the next second, and returns the figures of the windows that end with it.
pub fn Farm.settle_second(edit self) -> List<Figures> {
  var pooled = List<Sample>(), ended = List<Figures>()
  for entry in @entries.value {
    samples = @turbines.at_to_edit(entry.name).settle_second()
    ended.append(@sources.at_to_edit(entry.name).advance(samples))
    pooled.append(samples)
  }

  ended.append(@sources.at_to_edit(island).advance(pooled))
  @now += 1
  ended
}
