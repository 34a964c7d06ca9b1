// What the accepted readings say of a group's output, a millisecond at a time. Only proofs use
// this.
import ./coverage { Coverage }
import ./group { Group }
import ./history { History }
import ./ledger { Ledger }
import ./power { Extremes, Instant, Power }
import ./roster { Entry }
import ./turbine { Sample, due_time }

// A reading stands from its time until its turbine's next is due.
pub spec fn reading_at(accepted: Ledger, entry: Entry, time: Int) -> Sample {
  accepted.reading(entry.name, due_time(entry.period, time))
}

// Whether a turbine lacked a standing reading in any millisecond from `from` up to `to`.
pub spec fn was_absent(accepted: Ledger, entry: Entry, from: Int, to: Int) -> Bool {
  any time in from..to { reading_at(accepted, entry, time) is none }
}

// The turbines of a roster that are in a group.
pub spec fn turbines_in(members: Group, entries: [Entry]) -> [Entry] {
  decreases entries.size

  last = entries.last() else return []
  earlier = turbines_in(members, entries[..entries.size - 1])
  if members.includes(entries.size - 1) { earlier + [last] } else { earlier }
}

spec fn watts_at(accepted: Ledger, turbines: [Entry], time: Int) -> Int {
  turbines.sum(entry => reading_at(accepted, entry, time) else 0)
}

spec fn is_known_at(accepted: Ledger, turbines: [Entry], time: Int) -> Bool {
  every entry in turbines { reading_at(accepted, entry, time) is not none }
}

spec fn energy_of(accepted: Ledger, turbines: [Entry], from: Int, to: Int) -> Int {
  range_list(from, to).sum(time => watts_at(accepted, turbines, time))
}

// Whether these are the figures of those turbines, for the milliseconds from `from` up to `to`.
pub spec fn gives_power(
  accepted: Ledger,
  turbines: [Entry],
  from: Int,
  to: Int,
  power: Power,
) -> Bool {
  opaque

  times = range_list(from, to)
  power.known == times.count(time => is_known_at(accepted, turbines, time))
    and power.known_energy == times.sum(time => if is_known_at(accepted, turbines, time) {
      watts_at(accepted, turbines, time)
    } else {
      0
    })
    and power.energy == energy_of(accepted, turbines, from, to)
    and gives_extremes(accepted, turbines, from, to, power.extremes)
}

spec fn gives_extremes(
  accepted: Ledger,
  turbines: [Entry],
  from: Int,
  to: Int,
  extremes: Extremes?,
) -> Bool {
  found = extremes else return every time in from..to { not is_known_at(accepted, turbines, time) }
  from <= found.peak_at < to
    and is_known_at(accepted, turbines, found.peak_at)
    and watts_at(accepted, turbines, found.peak_at) == found.peak
    and from <= found.low_at < to
    and is_known_at(accepted, turbines, found.low_at)
    and watts_at(accepted, turbines, found.low_at) == found.low
    and every time in from..to {
      if is_known_at(accepted, turbines, time) {
        found.allows(time, watts_at(accepted, turbines, time))
      }
    }
}

// Whether `absent` has just those of a group's turbines that lacked a reading in that time.
pub spec fn gives_absent(
  accepted: Ledger,
  members: Group,
  from: Int,
  to: Int,
  absent: Group,
) -> Bool {
  opaque

  every at, entry in accepted.entries {
    absent.includes(at) == (members.includes(at) and was_absent(accepted, entry, from, to))
  }
}

// A group's energy is the sum of its turbines' own.
pub proof fn energy_adds_up(accepted: Ledger, turbines: [Entry], from: Int, to: Int) {
  claim energy_of(accepted, turbines, from, to)
    == turbines.sum(entry => energy_of(accepted, [entry], from, to))

  if turbines.last() is some(last) {
    energy_adds_up(accepted, turbines[..turbines.size - 1], from, to)
    energies_join(accepted, turbines[..turbines.size - 1], [last], from, to)
  }
}

proof fn energies_join(accepted: Ledger, some_of: [Entry], rest: [Entry], from: Int, to: Int) {
  claim energy_of(accepted, some_of + rest, from, to)
    == energy_of(accepted, some_of, from, to) + energy_of(accepted, rest, from, to)
}

// A window is complete exactly when none of the group's turbines was absent from it.
pub proof fn completeness_is_exact(
  accepted: Ledger,
  turbines: [Entry],
  start: Int,
  seconds: Size,
  power: Power,
) {
  spec from = start * 1000
  spec to = (start + seconds) * 1000

  require gives_power(accepted, turbines, from, to, power)

  claim power.is_complete(seconds)
    == every entry in turbines { not was_absent(accepted, entry, from, to) }

  prove (power.known == to - from)
      == every time in from..to { is_known_at(accepted, turbines, time) } by {
    all_are_counted(accepted, turbines, from, to)
  }
}

proof fn all_are_counted(accepted: Ledger, turbines: [Entry], from: Int, to: Int) {
  spec known = range_list(from, to).count(time => is_known_at(accepted, turbines, time))

  require from <= to

  claim (known == to - from) == every time in from..to { is_known_at(accepted, turbines, time) }

  decreases to - from

  if from < to { all_are_counted(accepted, turbines, from, to - 1) }
}

// Whether this is just what stands for a turbine in that second.
pub spec fn gives_coverage(accepted: Ledger, entry: Entry, second: Int, covered: Coverage) -> Bool {
  opaque

  covered.has_gap == was_absent(accepted, entry, second * 1000, (second + 1) * 1000)
    and every ms in 0..1000 {
      covered.shows(ms, reading_at(accepted, entry, second * 1000 + ms))
    }
}

pub spec fn gives_coverages(
  accepted: Ledger,
  entries: [Entry],
  second: Int,
  coverages: [Coverage],
) -> Bool {
  coverages.size == entries.size
    and every at, entry in entries { gives_coverage(accepted, entry, second, coverages[at]) }
}

// Whether `last_gap` is the last second before `now` in which a turbine lacked a reading.
spec fn is_last_gap(accepted: Ledger, entry: Entry, now: Int, last_gap: Int) -> Bool {
  last_gap < now
    and was_absent(accepted, entry, last_gap * 1000, (last_gap + 1) * 1000)
    and not was_absent(accepted, entry, (last_gap + 1) * 1000, now * 1000)
}

pub spec fn gives_gaps(accepted: Ledger, now: Int, last_gaps: [Int]) -> Bool {
  opaque

  last_gaps.size == accepted.entries.size
    and every at, entry in accepted.entries { is_last_gap(accepted, entry, now, last_gaps[at]) }
}

pub proof fn settled_keeps_its_gaps(before: Ledger, after: Ledger, now: Int, last_gaps: [Int]) {
  require gives_gaps(before, now, last_gaps) and after.has_same_readings_before(before, now)
  claim gives_gaps(after, now, last_gaps)
}

pub proof fn gaps_agree(
  accepted: Ledger,
  members: Group,
  start: Int,
  end: Int,
  last_gaps: [Int],
  absent: Group,
) {
  require gives_gaps(accepted, end, last_gaps)
  require every at, last_gap in last_gaps {
    absent.includes(at) == (members.includes(at) and last_gap >= start)
  }

  claim gives_absent(accepted, members, start * 1000, end * 1000, absent)
}

// Whether these are those turbines' milliseconds, from `from` on.
pub spec fn gives_instants(
  accepted: Ledger,
  turbines: [Entry],
  from: Int,
  instants: [Instant],
) -> Bool {
  every ms, instant in instants {
    instant.time == from + ms
      and instant.watts == watts_at(accepted, turbines, instant.time)
      and instant.is_known == is_known_at(accepted, turbines, instant.time)
  }
}

proof fn coverages_add_up(
  accepted: Ledger,
  members: Group,
  entries: [Entry],
  second: Int,
  coverages: [Coverage],
  ms: Int,
) {
  spec turbines = turbines_in(members, entries)
  spec time = second * 1000 + ms

  require gives_coverages(accepted, entries, second, coverages) and 0 <= ms < 1000

  claim coverage.total_watts(members, coverages, ms) == watts_at(accepted, turbines, time)
  claim coverage.total_lacking(members, coverages, ms) >= 0
  claim (coverage.total_lacking(members, coverages, ms) == 0)
    == is_known_at(accepted, turbines, time)

  decreases entries.size

  if entries.size > 0 {
    last = entries.size - 1
    coverages_add_up(accepted, members, entries[..last], second, coverages[..last], ms)
    prove coverages[last].shows(ms, reading_at(accepted, entries[last], time))
  }
}

// Whether a group has been given just its own milliseconds, each once and in the right second.
pub spec fn has_fed(accepted: Ledger, members: Group, raw: History<Instant>) -> Bool {
  opaque

  turbines = turbines_in(members, accepted.entries)
  every i, instants in raw.seconds {
    instants.size == 1000 and gives_instants(accepted, turbines, (raw.first + i) * 1000, instants)
  }
}

pub proof fn one_more_is_fed(
  accepted: Ledger,
  members: Group,
  raw: History<Instant>,
  coverages: [Coverage],
  instants: [Instant],
) {
  require has_fed(accepted, members, raw)
  require gives_coverages(accepted, accepted.entries, raw.end(), coverages)
  require coverage.are_instants_of(instants, members, coverages, raw.end())
  claim has_fed(accepted, members, raw.with_second(instants))

  turbines = turbines_in(members, accepted.entries)
  prove every ms, instant in instants {
    instant.watts == watts_at(accepted, turbines, instant.time)
      and instant.is_known == is_known_at(accepted, turbines, instant.time)
  } by {
    coverages_add_up(accepted, members, accepted.entries, raw.end(), coverages, ms)
  }
}

proof fn settled_is_the_same(
  before: Ledger,
  after: Ledger,
  turbines: [Entry],
  now: Int,
  time: Int,
) {
  require after.has_same_readings_before(before, now) and time < now * 1000
  claim watts_at(after, turbines, time) == watts_at(before, turbines, time)
  claim is_known_at(after, turbines, time) == is_known_at(before, turbines, time)
}

pub proof fn settled_stays_fed(
  before: Ledger,
  after: Ledger,
  members: Group,
  raw: History<Instant>,
) {
  require has_fed(before, members, raw) and after.has_same_readings_before(before, raw.end())
  claim has_fed(after, members, raw)

  turbines = turbines_in(members, after.entries)
  prove every time: Int {
    if time < raw.end() * 1000 {
      watts_at(after, turbines, time) == watts_at(before, turbines, time)
        and is_known_at(after, turbines, time) == is_known_at(before, turbines, time)
    }
  } by {
    settled_is_the_same(before, after, turbines, raw.end(), time)
  }
}

proof fn seconds_join(
  accepted: Ledger,
  members: Group,
  raw: History<Instant>,
  start: Int,
  end: Int,
) {
  require has_fed(accepted, members, raw) and raw.first <= start <= end <= raw.end()
  claim raw.between(start, end).size == (end - start) * 1000
  claim gives_instants(
    accepted,
    turbines_in(members, accepted.entries),
    start * 1000,
    raw.between(start, end),
  )
  decreases end - start

  if start < end { seconds_join(accepted, members, raw, start, end - 1) }
}

proof fn totals_agree(accepted: Ledger, turbines: [Entry], from: Int, instants: [Instant]) {
  spec times = range_list(from, from + instants.size)

  require gives_instants(accepted, turbines, from, instants)

  claim instants.count(instant => instant.is_known)
    == times.count(time => is_known_at(accepted, turbines, time))
  claim instants.sum(instant => if instant.is_known { instant.watts } else { 0 })
    == times.sum(time => if is_known_at(accepted, turbines, time) {
      watts_at(accepted, turbines, time)
    } else {
      0
    })

  claim instants.sum(instant => instant.watts)
    == energy_of(accepted, turbines, from, from + instants.size)

  decreases instants.size

  if instants.size > 0 {
    totals_agree(accepted, turbines, from, instants[..instants.size - 1])
  }
}

proof fn figures_agree(
  accepted: Ledger,
  turbines: [Entry],
  from: Int,
  instants: [Instant],
  power: Power,
) {
  require gives_instants(accepted, turbines, from, instants) and power.is_exact_for(instants)
  claim gives_power(accepted, turbines, from, from + instants.size, power)

  totals_agree(accepted, turbines, from, instants)
  prove every time in from..from + instants.size {
    instants[time - from].time == time
      and instants[time - from].watts == watts_at(accepted, turbines, time)
      and instants[time - from].is_known == is_known_at(accepted, turbines, time)
  }
}

// Figures that are exact for what a group was given are exact for the accepted readings.
pub proof fn windows_agree(
  accepted: Ledger,
  members: Group,
  raw: History<Instant>,
  start: Int,
  power: Power,
) {
  spec turbines = turbines_in(members, accepted.entries)

  require has_fed(accepted, members, raw) and raw.first <= start <= raw.end()
  require power.is_exact_for(raw.between(start, raw.end()))

  claim gives_power(accepted, turbines, start * 1000, raw.end() * 1000, power)

  seconds_join(accepted, members, raw, start, raw.end())
  figures_agree(accepted, turbines, start * 1000, raw.between(start, raw.end()), power)
}
