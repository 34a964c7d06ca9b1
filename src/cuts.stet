// The past cuts that one feed can count on, whoever else comes and goes. A resize may begin a
// window at no other, since what's between two cuts has been summarized, and can't be taken apart.
import ./feed { Seconds }

// This says nothing of the seconds that aren't settled.
pub data Cuts {
  step: Seconds,
  first: Int,      // A window begins here, and at each step after it. Nothing earlier is kept.
  ends_from: Int,  // From here on, a window has ended at each multiple of the step.
}

pub spec fn Cuts.includes(self, second: Int) -> Bool {
  is_beginning = (second - @first) % @step == 0
  is_end = second >= @ends_from and second % @step == 0
  second >= @first and (is_beginning or is_end)
}

// Whether `from` and each stride after it is a cut, as far as they're before `now`.
pub spec fn Cuts.covers(self, from: Int, stride: Seconds, now: Int) -> Bool {
  every second in from..now {
    if (second - from) % stride == 0 { @includes(second) }
  }
}

fn Cuts.has(self, second: Int) -> Bool {
  claim result == @includes(second)

  second >= @first
    and ((second - @first) % @step == 0 or (second >= @ends_from and second % @step == 0))
}

// Returns the first of `earliest`, `earliest + stride` and so on from which all those before `now`
// are cuts.
pub fn Cuts.first_unbroken(self, earliest: Int, stride: Seconds, now: Int) -> Int {
  claim result >= earliest and (result - earliest) % stride == 0 and @covers(result, stride, now)
  claim result == earliest or (result - stride < now and not @includes(result - stride))

  if earliest >= now { return earliest }

  // This is a binary search for the number of strides.
  var low = 0, high = (now - earliest).ceil_div(stride)
  while low < high {
    // There's no break from `high` strides on, and there's one from a stride before `low`.
    invariant 0 <= low <= high and @covers(earliest + stride * high, stride, now)
    invariant low == 0 or not @covers(earliest + stride * (low - 1), stride, now)

    middle = (low + high) / 2
    if @has_all(earliest + stride * middle, stride, now) { high = middle } else { low = middle + 1 }
  }

  earliest + stride * low
}

// Three in a row are enough. Two of them are then the same kind of cut, and so whole steps apart,
// which makes the pattern repeat. Trying all of a day's would let resizes make readings late.
fn Cuts.has_all(self, from: Int, stride: Seconds, now: Int) -> Bool {
  claim result == @covers(from, stride, now)

  prove every second in from..now {
    if @begins_well(from, stride, now) and (second - from) % stride == 0 { @includes(second) }
  } by {
    three_are_enough(self, from, stride, now, second)
  }

  [from, from + stride, from + 2 * stride].all(second => second >= now or @has(second))
}

spec fn Cuts.begins_well(self, from: Int, stride: Int, now: Int) -> Bool {
  (from >= now or @includes(from))
    and (from + stride >= now or @includes(from + stride))
    and (from + 2 * stride >= now or @includes(from + 2 * stride))
}

proof fn three_are_enough(cuts: Cuts, from: Int, stride: Seconds, now: Int, second: Int) {
  require from <= second < now
  claim if cuts.begins_well(from, stride, now) and (second - from) % stride == 0 {
    cuts.includes(second)
  }

  decreases second - from

  if second >= from + 3 * stride and cuts.begins_well(from, stride, now) {
    pattern_repeats(cuts, from, stride)
    three_are_enough(cuts, from + stride, stride, now, second)
  }
}

proof fn pattern_repeats(cuts: Cuts, from: Int, stride: Seconds) {
  require cuts.includes(from), cuts.includes(from + stride), cuts.includes(from + 2 * stride)
  claim cuts.includes(from + 3 * stride)

  (first, step) = (cuts.first, cuts.step)
  prove (2 * stride) % step == 0 by {
    multiples_combine(from + 2 * stride, from, step)
    multiples_combine(from + 2 * stride, from + stride, step)
    multiples_combine(from + 2 * stride - first, from - first, step)
    multiples_combine(from + 2 * stride - first, from + stride - first, step)
  }

  multiples_combine(from + stride - first, 2 * stride, step)
}

proof fn multiples_combine(a: Int, b: Int, step: Seconds) {
  claim if a % step == 0 and b % step == 0 { (a + b) % step == 0 and (a - b) % step == 0 }
}
