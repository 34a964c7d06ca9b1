// The figures for some stretch of time. Two summaries combine into the one for both stretches.
import ./digest { Digest }
import ./turbine { Sample }

pub data Summary {
  count: Int = 0,    // The readings that arrived.
  missing: Int = 0,  // The readings that were due, and didn't.
  total: i128 = 0,   // This is wide enough for any count of 64-bit readings.
  peak: Int? = none,
}

pub Summary is Digest {
  spec fn is_exact_for(self, samples: [Sample]) -> Bool {
    @count == samples.count(sample => sample is not none)
      and @missing == samples.count(sample => sample is none)
      and @total == samples.sum(sample => sample else 0)
      and is_peak_of(@peak, samples)
  }

  fn of(samples: [Sample]) -> Summary {
    claim result.is_exact_for(samples)

    var summary = Summary {}
    for at, sample in samples {
      // The summary is exact for the samples so far.
      invariant summary.is_exact_for(samples[..at])

      summary = summary.plus(of_one(sample))
    }

    summary
  }

  fn plus(self, other: Summary) -> Summary {
    Summary {
      count: @count + other.count,
      missing: @missing + other.missing,
      total: @total + other.total,
      peak: higher(@peak, other.peak),
    }
  }
}

pub spec fn is_peak_of(peak: Int?, samples: [Sample]) -> Bool {
  highest = peak else return every sample in samples { sample is none }
  samples.has(peak) and every sample in samples {
    if sample is some(watts) { watts <= highest }
  }
}

fn of_one(sample: Sample) -> Summary {
  claim result.is_exact_for([sample])

  watts = sample else return Summary { missing: 1 }
  Summary { count: 1, total: watts, peak: watts }
}

pub proof fn plus_is_exact(a: Summary, b: Summary, xs: [Sample], ys: [Sample]) {
  require a.is_exact_for(xs), b.is_exact_for(ys)
  claim a.plus(b).is_exact_for(xs + ys)
}

// Exact figures depend only on the samples, and so not on where other feeds had time cut.
pub proof fn exact_figures_are_unique(a: Summary, b: Summary, samples: [Sample]) {
  require a.is_exact_for(samples), b.is_exact_for(samples)
  claim a == b
}

fn higher(first: Int?, second: Int?) -> Int? {
  if first is some(a) and second is some(b) { max(a, b) } else { first else second }
}

pub fn Summary.is_complete(self) -> Bool { @missing == 0 }

// A window is incomplete exactly when a reading that was due in it is missing.
pub proof fn completeness_is_exact(summary: Summary, samples: [Sample]) {
  require summary.is_exact_for(samples)
  claim summary.is_complete() == every sample in samples { sample is not none }
}

// The mean of the readings that arrived, in thousandths of a watt.
pub fn Summary.average_milliwatts(self) -> i128? {
  claim is_rounded_mean(result, @total, @count)

  mean_milliwatts(@total, @count)
}

// A mean is rounded to the nearest thousandth, and a half away from zero.
pub spec fn is_rounded_mean(thousandths: i128?, total: Int, count: Int) -> Bool {
  (thousandths is none) == (count == 0)
    and if thousandths is some(mean) and count > 0 {
      if total >= 0 {
        -count < 2 * (mean * count - 1000 * total) <= count
      } else {
        -count <= 2 * (mean * count - 1000 * total) < count
      }
    }
}

pub fn mean_milliwatts(total: i128, count: Int) -> i128? {
  if count == 0 { return none }
  total.mul_div(1000, count, :half_up) else panic("a mean is no larger than its readings")
}
