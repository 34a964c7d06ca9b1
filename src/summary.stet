// The figures for some stretch of time. Two summaries combine into the one for both stretches.
import ./turbine { Sample }

pub data Summary {
  count: Int = 0,    // The readings that arrived.
  missing: Int = 0,  // The readings that were due, and didn't.
  total: i128 = 0,   // This is wide enough for any count of 64-bit readings.
  peak: Int? = none,
}

pub fn Summary.of(sample: Sample) -> Summary {
  watts = sample else return Summary { missing: 1 }
  Summary { count: 1, total: watts, peak: watts }
}

pub fn Summary.plus(self, other: Summary) -> Summary {
  Summary {
    count: @count + other.count,
    missing: @missing + other.missing,
    total: @total + other.total,
    peak: higher(@peak, other.peak),
  }
}

fn higher(first: Int?, second: Int?) -> Int? {
  if first is some(a) and second is some(b) { max(a, b) } else { first else second }
}

pub fn Summary.is_complete(self) -> Bool { @missing == 0 }

// The mean of the readings that arrived, in thousandths of a watt. A half rounds away from zero.
pub fn Summary.average_milliwatts(self) -> i128? {
  if @count == 0 { return none }
  @total.mul_div(1000, @count, :half_up) else panic("a mean is no larger than its readings")
}
