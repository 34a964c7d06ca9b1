// Which of a turbine's readings stand when, during one second, and what a group's add up to.
// Milliseconds here are counted from the start of that second.
import ./group { Group }
import ./power { Instant }
import ./turbine { Sample }

// A reading stands in the millisecond `from`, and not in `to`.
pub data Stand { from: Int, to: Int, watts: Int } where 0 <= from < to <= 1000

spec fn Stand.covers(self, ms: Int) -> Bool { @from <= ms < @to }

pub data Coverage { stands: List<Stand> = [], has_gap: Bool = false }

spec fn watts_at(stands: [Stand], ms: Int) -> Int {
  stands.sum(stand => if stand.covers(ms) { stand.watts } else { 0 })
}

spec fn count_at(stands: [Stand], ms: Int) -> Int { stands.count(stand => stand.covers(ms)) }

// Whether this reading stands in that millisecond, and no other does.
pub spec fn Coverage.shows(self, ms: Int, sample: Sample) -> Bool {
  watts_at(@stands, ms) == (sample else 0) and count_at(@stands, ms) == Int(sample is not none)
}

// How each millisecond differs from the one before. So a reading costs a group the same however
// long it stands.
type Changes {
  watts: List<i128> = List.filled(1001, i128(0)),
  lacking: List<Int> = List.filled(1001, 0),  // The turbines that have no standing reading.
}
  claim @watts.size == 1001 and @lacking.size == 1001

spec fn Changes.watts_at(self, ms: Int) -> Int {
  require 0 <= ms < 1000

  @watts[..ms + 1].sum()
}

spec fn Changes.lacking_at(self, ms: Int) -> Int {
  require 0 <= ms < 1000

  @lacking[..ms + 1].sum()
}

fn Changes.add_stand(edit self, stand: Stand) {
  claim every ms in 0..1000 {
    @watts_at(ms) == (old self).watts_at(ms) + if stand.covers(ms) { stand.watts } else { 0 }
  }

  claim every ms in 0..1000 {
    @lacking_at(ms) == (old self).lacking_at(ms) - Int(stand.covers(ms))
  }

  @watts[stand.from] += stand.watts
  @watts[stand.to] -= stand.watts
  @lacking[stand.from] -= 1
  @lacking[stand.to] += 1
}

fn Changes.add_turbine(edit self, stands: [Stand]) {
  claim every ms in 0..1000 { @has_added(old self, stands, ms) }

  @lacking[0] += 1
  for at, stand in stands {
    invariant every ms in 0..1000 { @has_added(old self, stands[..at], ms) }

    @add_stand(stand)
  }
}

spec fn Changes.has_added(self, before: Changes, stands: [Stand], ms: Int) -> Bool {
  require 0 <= ms < 1000

  @watts_at(ms) == before.watts_at(ms) + watts_at(stands, ms)
    and @lacking_at(ms) == before.lacking_at(ms) + 1 - count_at(stands, ms)
}

// The sum of a group's standing readings.
pub spec fn total_watts(members: Group, coverages: [Coverage], ms: Int) -> Int {
  decreases coverages.size

  last = coverages.last() else return 0
  own = if members.includes(coverages.size - 1) { watts_at(last.stands, ms) } else { 0 }
  total_watts(members, coverages[..coverages.size - 1], ms) + own
}

// How many of its turbines have none.
pub spec fn total_lacking(members: Group, coverages: [Coverage], ms: Int) -> Int {
  decreases coverages.size

  last = coverages.last() else return 0
  own = if members.includes(coverages.size - 1) { 1 - count_at(last.stands, ms) } else { 0 }
  total_lacking(members, coverages[..coverages.size - 1], ms) + own
}

spec fn Changes.are_of(self, members: Group, coverages: [Coverage]) -> Bool {
  every ms in 0..1000 {
    @watts_at(ms) == total_watts(members, coverages, ms)
      and @lacking_at(ms) == total_lacking(members, coverages, ms)
  }
}

fn Changes.of(members: Group, coverages: [Coverage]) -> Changes {
  claim result.are_of(members, coverages)

  var changes = Changes {}
  for at, coverage in coverages {
    if members.has(at) { changes.add_turbine(coverage.stands) }
  }

  changes
}

pub spec fn are_instants_of(
  instants: [Instant],
  members: Group,
  coverages: [Coverage],
  second: Int,
) -> Bool {
  instants.size == 1000 and every ms, instant in instants {
    instant.time == second * 1000 + ms
      and instant.watts == total_watts(members, coverages, ms)
      and instant.is_known == (total_lacking(members, coverages, ms) == 0)
  }
}

// Returns each of a group's milliseconds. `coverages` has every turbine's, in the roster's order.
pub fn instants_of(members: Group, coverages: [Coverage], second: Int) -> List<Instant> {
  claim are_instants_of(result, members, coverages, second)

  changes = Changes.of(members, coverages)
  var instants = List<Instant>(), watts = i128(0), lacking = 0
  for ms in 0..1000 {
    invariant watts == changes.watts[..ms].sum() and lacking == changes.lacking[..ms].sum()
    invariant instants.size == ms and every done, instant in instants {
      instant.time == second * 1000 + done
        and instant.watts == changes.watts_at(done)
        and instant.is_known == (changes.lacking_at(done) == 0)
    }

    watts += changes.watts[ms]
    lacking += changes.lacking[ms]
    instants.push(Instant { time: second * 1000 + ms, watts, is_known: lacking == 0 })
  }

  instants
}
