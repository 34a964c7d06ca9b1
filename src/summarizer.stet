// The feeds of sources, which are the turbines and the island. A source always has a series, even
// with no feed, and it's given the readings themselves.
import shared_state { Visitor }
import ./feed { FeedId, Schedule }
import ./ledger { Ledger }
import ./roster { Entry, island, lists }
import ./series { Window, is_on_time, of_feed }
import ./series_table { SeriesTable }
import ./summary { Summary }
import ./turbine { Sample }

pub type Summarizer { pub readonly sources: SeriesTable<Text, Summary> }

// Whether it has each source, and has given it just its accepted readings up to now.
pub spec fn Summarizer.holds_settled(self, accepted: Ledger) -> Bool {
  every name: Text {
    @sources.has(name) == (name == island or lists(accepted.entries, name))
      and if @sources.history_of(name) is some(raw) { accepted.has_fed(name, raw) }
  }
}

pub proof fn settled_stays_held(holder: Summarizer, before: Ledger, after: Ledger) {
  require holder.holds_settled(before)
    and after.has_same_readings_before(before, holder.sources.now)
  claim holder.holds_settled(after)

  prove every name: Text {
    if holder.sources.history_of(name) is some(raw) { after.has_fed(name, raw) }
  } by {
    if holder.sources.history_of(name) is some(raw) {
      ledger.settled_stays_fed(before, after, name, raw)
    }
  }
}

pub fn Summarizer.new(entries: [Entry], now: Int) -> Summarizer {
  proved require roster.has_own_names(entries)
  claim result.sources.now == now and every id: FeedId { not result.sources.has_feed(id) }
  claim every accepted: Ledger {
    if accepted.entries == entries { result.holds_settled(accepted) }
  }

  var sources = SeriesTable<Text, Summary>(now)
  sources.add(island)
  for at, entry in entries {
    invariant every name: Text {
      sources.has(name) == (name == island or lists(entries[..at], name))
        and if sources.history_of(name) is some(raw) { raw.seconds.is_empty() }
    }

    sources.add(entry.name)
  }

  Summarizer { sources }
}

pub fn Summarizer.visit_tables(edit self, edit visitor: Visitor) {
  @sources.visit_tables(edit visitor)
}

pub fn Summarizer.join(edit self, id: FeedId, name: Text, schedule: Schedule) -> Int {
  proved require not @sources.has_feed(id)

  @sources.join(id, name, schedule)
}

pub fn Summarizer.resize(edit self, id: FeedId, schedule: Schedule) -> Int {
  @sources.resize(id, schedule)
}

pub fn Summarizer.leave(edit self, id: FeedId) { @sources.leave(id) }

// Whether a window is what the accepted readings give for its feed's source.
pub spec fn Summarizer.gives(self, window: Window<Summary>, accepted: Ledger) -> Bool {
  @sources.key_of(window.feed) is some(name)
    and window.value.is_exact_for(accepted.between(name, window.start, window.end))
}

// Adds the next second, and returns the windows that end with it. `samples` has every turbine's, in
// the order of `entries`.
pub fn Summarizer.advance(
  edit self,
  entries: [Entry],
  take samples: List<List<Sample>>,
  accepted: ProofOnly<Ledger>,
) -> List<Window<Summary>> {
  proved require @holds_settled(accepted)
  proved require entries == accepted.entries and roster.has_own_names(entries)
  proved require accepted.gives_samples(@sources.now, samples)
  spec before = old @sources
  claim @sources.now == before.now + 1 and @holds_settled(accepted)
  claim every id: FeedId { @sources.has_advanced_feed(before, id) }
  claim every id: FeedId {
    is_on_time(of_feed(result, id), before.feed(id), @sources.now)
  }

  claim every window in result { @gives(window, accepted) }

  names = source_names(entries)
  samples.push(pooled(samples, accepted, proof_only(before.now)))
  prove every at, name in names { samples[at] == accepted.of_source(name, before.now) } by {
    if at < entries.size { ledger.own_source(accepted, entries.size, at, before.now) }
  }

  ended = @sources.advance(names, samples)
  prove every name in names {
    @sources.history_of(name) is some(raw) and accepted.has_fed(name, raw)
  } by {
    if before.history_of(name) is some(raw) { ledger.one_more_is_fed(accepted, name, raw) }
  }

  prove every window in ended { @gives(window, accepted) } by {
    if @sources.key_of(window.feed) is some(name) and @sources.history_of(name) is some(raw) {
      ledger.windows_agree(accepted, name, raw, window.start, window.end)
    }
  }

  ended
}

// The turbines come in their order, and then the island.
fn source_names(entries: [Entry]) -> List<Text> {
  claim result.size == entries.size + 1 and result[entries.size] == island
  claim every at, entry in entries { result[at] == entry.name }

  var names: List<Text> = entries.map(entry => entry.name)
  names.push(island)
  names
}

// The island gets the samples of each turbine, once.
fn pooled(
  samples: [List<Sample>],
  accepted: ProofOnly<Ledger>,
  second: ProofOnly<Int>,
) -> List<Sample> {
  proved require accepted.gives_samples(second, samples)
  claim result == accepted.of_source(island, second)

  var all = List<Sample>()
  for own in samples { all.extend(own) }

  all
}
