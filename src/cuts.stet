// The past cuts that one feed can count on, whoever else comes and goes. A resize may begin a
// window at no other, since what's between two cuts has been summarized, and can't be taken apart.
import ./feed { Seconds }

// This says nothing of the seconds that aren't settled.
pub data Cuts {
  step: Seconds,
  first: Int,      // A window begins here, and at each step after it. Nothing earlier is kept.
  ends_from: Int,  // From here on, a window has ended at each multiple of the step.
}

pub fn Cuts.has(self, second: Int) -> Bool {
  second >= @first
    and ((second - @first) % @step == 0 or (second >= @ends_from and second % @step == 0))
}

// Returns the first of `earliest`, `earliest + stride` and so on from which all those before `now`
// are cuts.
pub fn Cuts.first_unbroken(self, earliest: Int, stride: Seconds, now: Int) -> Int {
  if earliest >= now { return earliest }
  count = (now - earliest).ceil_div(stride)
  earliest + stride * count.partition_point(i => not @has_all(earliest + stride * i, stride, now))
}

// Three in a row are enough. Two of them are then the same kind of cut, and so whole steps apart,
// which makes the pattern repeat. Trying all of a day's would let resizes make readings late.
fn Cuts.has_all(self, from: Int, stride: Seconds, now: Int) -> Bool {
  [from, from + stride, from + 2 * stride].all(second => second >= now or @has(second))
}
