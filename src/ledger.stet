// Every reading that has been accepted. This is what "the raw readings" means in the claims. Only
// proofs use it, and the broker never stores it.
import ./history { History }
import ./roster { Entry, has_own_names, island }
import ./turbine { Sample, times_due }

// `watts` has each reading, by its turbine's name and its time.
pub spec data Ledger { entries: List<Entry>, watts: SpecMap<(Text, Int), Int> }

pub spec fn Ledger.reading(self, name: Text, time: Int) -> Sample {
  if Int.min_value() <= time <= Int.max_value() { @watts.get((name, time)) } else { none }
}

pub spec fn Ledger.with_reading(self, name: Text, time: Int, watts: Int) -> Ledger {
  require Int.min_value() <= time <= Int.max_value(), Int.min_value() <= watts <= Int.max_value()

  Ledger { entries: @entries, watts: @watts.with_entry((name, time), watts) }
}

// A sample for each reading that was due from one turbine in one second.
pub spec fn Ledger.of_turbine(self, entry: Entry, second: Int) -> [Sample] {
  times_due(entry.period, second).map(time => @reading(entry.name, time))
}

// Whether these are the samples of one second, for each turbine in the roster's order.
pub spec fn Ledger.gives_samples(self, second: Int, samples: [List<Sample>]) -> Bool {
  samples.size == @entries.size
    and every at, entry in @entries { samples[at] == @of_turbine(entry, second) }
}

// A source's samples in one second, from those of the first `count` turbines that belong to it.
pub spec fn Ledger.of_first(self, count: Int, source: Text, second: Int) -> [Sample] {
  decreases count

  if not (0 < count <= @entries.size) { return [] }
  entry = @entries[count - 1]
  earlier = @of_first(count - 1, source, second)
  if source == island or source == entry.name {
    earlier + @of_turbine(entry, second)
  } else {
    earlier
  }
}

pub spec fn Ledger.of_source(self, source: Text, second: Int) -> [Sample] {
  @of_first(@entries.size, source, second)
}

// A source's samples for the seconds from `start` up to `end`.
pub spec fn Ledger.between(self, source: Text, start: Int, end: Int) -> [Sample] {
  claim every sample in result {
    if sample is some(watts) { Int.min_value() <= watts <= Int.max_value() }
  }

  decreases end - start

  if end <= start { return [] }
  @between(source, start, end - 1) + @of_source(source, end - 1)
}

// Whether a source has been given just its own samples, each once and in the right second.
pub spec fn Ledger.has_fed(self, source: Text, raw: History<Sample>) -> Bool {
  opaque

  every i, samples in raw.seconds { samples == @of_source(source, raw.first + i) }
}

pub proof fn nothing_is_fed(ledger: Ledger, source: Text, raw: History<Sample>) {
  require raw.seconds.is_empty()
  claim ledger.has_fed(source, raw)
}

pub proof fn one_more_is_fed(ledger: Ledger, source: Text, raw: History<Sample>) {
  require ledger.has_fed(source, raw)
  claim ledger.has_fed(source, raw.with_second(ledger.of_source(source, raw.end())))
}

pub proof fn windows_agree(
  ledger: Ledger,
  source: Text,
  raw: History<Sample>,
  start: Int,
  end: Int,
) {
  require ledger.has_fed(source, raw) and raw.first <= start and end <= raw.end()
  claim raw.between(start, end) == ledger.between(source, start, end)
  decreases end - start

  if start < end { windows_agree(ledger, source, raw, start, end - 1) }
}

// A turbine's own source has its samples and no others.
pub proof fn own_source(ledger: Ledger, count: Int, at: Int, second: Int) {
  require has_own_names(ledger.entries)
    and 0 <= at < ledger.entries.size
    and 0 <= count <= ledger.entries.size

  spec entry = ledger.entries[at]
  claim ledger.of_first(count, entry.name, second)
    == if at < count { ledger.of_turbine(entry, second) } else { [] }

  decreases count

  if count > 0 { own_source(ledger, count - 1, at, second) }
}

// Whether two ledgers have the same readings before the second `now`.
pub spec fn Ledger.has_same_readings_before(self, other: Ledger, now: Int) -> Bool {
  @entries == other.entries and every name: Text {
    every time: Int {
      time >= now * 1000 or @reading(name, time) == other.reading(name, time)
    }
  }
}

pub proof fn settled_stays_fed(before: Ledger, after: Ledger, source: Text, raw: History<Sample>) {
  require before.has_fed(source, raw) and after.has_same_readings_before(before, raw.end())
  claim after.has_fed(source, raw)
}
