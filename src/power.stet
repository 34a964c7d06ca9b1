// A group's figures for some stretch of time, worked out from its power in each millisecond.
import ./digest { Digest }
import ./summary

// One millisecond of a group. `watts` adds up the readings that stand then, and is only the group's
// power if that's known, because each of its turbines has one.
pub data Instant { time: Int, watts: i128, is_known: Bool }

// The highest and the lowest known power, each with its earliest time.
pub data Extremes { peak: i128, peak_at: Int, low: i128, low_at: Int }

// Energy is in millijoules, which are watts times milliseconds.
pub data Power {
  known: Int = 0,          // The milliseconds whose power is known.
  known_energy: i128 = 0,  // The energy of just those.
  energy: i128 = 0,
  extremes: Extremes? = none,
}

pub Power is Digest {
  spec fn is_exact_for(self, samples: [Instant]) -> Bool {
    @known == samples.count(instant => instant.is_known)
      and @known_energy == samples.sum(instant => if instant.is_known { instant.watts } else { 0 })
      and @energy == samples.sum(instant => instant.watts)
      and are_extremes_of(@extremes, samples)
  }

  fn of(samples: [Instant]) -> Power {
    claim result.is_exact_for(samples)

    var power = Power {}
    for at, instant in samples {
      invariant power.is_exact_for(samples[..at])

      power = power.plus(of_one(instant))
    }

    power
  }

  fn plus(self, other: Power) -> Power {
    Power {
      known: @known + other.known,
      known_energy: @known_energy + other.known_energy,
      energy: @energy + other.energy,
      extremes: wider(@extremes, other.extremes),
    }
  }
}

// Whether a known power is within the extremes, and isn't an earlier time of either.
pub spec fn Extremes.allows(self, time: Int, watts: Int) -> Bool {
  (watts < @peak or (watts == @peak and time >= @peak_at))
    and (watts > @low or (watts == @low and time >= @low_at))
}

spec fn are_extremes_of(extremes: Extremes?, instants: [Instant]) -> Bool {
  found = extremes else return every instant in instants { not instant.is_known }
  instants.has(Instant { time: found.peak_at, watts: found.peak, is_known: true })
    and instants.has(Instant { time: found.low_at, watts: found.low, is_known: true })
    and every instant in instants {
      if instant.is_known { found.allows(instant.time, instant.watts) }
    }
}

fn of_one(instant: Instant) -> Power {
  claim result.is_exact_for([instant])

  Instant { time, watts, is_known } = instant
  if not is_known { return Power { energy: watts } }
  extremes = Extremes { peak: watts, peak_at: time, low: watts, low_at: time }
  Power { known: 1, known_energy: watts, energy: watts, extremes }
}

fn wider(first: Extremes?, second: Extremes?) -> Extremes? {
  a = first else return second
  b = second else return first
  high = if a.peak > b.peak or (a.peak == b.peak and a.peak_at <= b.peak_at) { a } else { b }
  low = if a.low < b.low or (a.low == b.low and a.low_at <= b.low_at) { a } else { b }
  Extremes { peak: high.peak, peak_at: high.peak_at, low: low.low, low_at: low.low_at }
}

pub fn Power.is_complete(self, seconds: Int) -> Bool { @known == seconds * 1000 }

// The mean power of the known milliseconds, in thousandths of a watt.
pub fn Power.average_milliwatts(self) -> i128? {
  claim summary.is_rounded_mean(result, @known_energy, @known)

  summary.mean_milliwatts(@known_energy, @known)
}
