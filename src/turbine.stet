// One turbine's readings, from when they arrive until their second is settled.
//
// Times of readings are in milliseconds since 1970. Everything after this module counts whole
// seconds since then.
import shared_state { Table, Visitor }
import ./coverage { Coverage, Stand }
import ./refusal { Refusal }
import ./roster { Period }

// What became of a reading that was due: its watts, or none if it's missing.
pub type Sample = Int?

pub type Turbine {
  pub readonly period: Period,
  pub readonly now: Int,               // The first second that isn't settled.
  pending: Table<Int, Int> = Table(),  // The watts of each reading that's waiting, by its time.
  latest: Sample = none,               // The last that was due before `now`, which may still stand.
}
  // Each reading that's waiting is due in a second that's still to be settled, so none is stranded.
  claim every time: Int {
    if @pending.has(time) { time % @period == 0 and time >= @now * 1000 }
  }

// Returns the watts of the reading that's waiting with this time, if there is one.
pub spec fn Turbine.waiting(self, time: Int) -> Sample { @pending.get(time) }

// When the reading that would stand at this time was due.
pub spec fn due_time(period: Period, time: Int) -> Int {
  opaque

  claim result <= time < result + period

  time - time.floor_mod(period)
}

// Returns the reading that stands at a time that isn't settled, if there is one.
pub spec fn Turbine.standing(self, time: Int) -> Sample {
  opaque

  due = due_time(@period, time)
  if due < @now * 1000 { return @latest }
  if Int.min_value() <= due <= Int.max_value() { @waiting(due) } else { none }
}

pub fn Turbine.new(period: Period, now: Int) -> Turbine {
  claim result.period == period and result.now == now
  claim every time: Int { result.waiting(time) is none }
  claim every time: Int { result.standing(time) is none }

  Turbine { period, now }
}

pub fn Turbine.visit_tables(edit self, edit visitor: Visitor) {
  claim @now == old @now and @period == old @period
  claim every time: Int { @waiting(time) == (old self).waiting(time) }
  claim every time: Int { @standing(time) == (old self).standing(time) }

  @pending.visit(edit visitor)
}

// Whether a reading is late doesn't depend on where time is cut. If it did, a subscriber who joined
// could make a reading late, and so change another's figures.
pub fn Turbine.accept(edit self, time: Int, watts: Int) {
  // A reading is accepted exactly when it's due, in time and new.
  claim succeeds
    == (time % @period == 0 and time >= @now * 1000 and (old self).waiting(time) is none)
  claim @waiting(time) == if succeeds { some(watts) } else { (old self).waiting(time) }
  claim every other: Int {
    other == time or @waiting(other) == (old self).waiting(other)
  }

  claim every other: Int {
    @standing(other)
      == if succeeds and due_time(@period, other) == time {
        some(watts)
      } else {
        (old self).standing(other)
      }
  }

  claim @now == old @now and @period == old @period

  if time.floor_mod(@period) != 0 { fail Refusal.off_schedule }
  if time.floor_div(1000) < @now { fail Refusal.late }
  if @pending.has(time) { fail Refusal.duplicate }
  @pending.put(time, watts)
}

// Returns what stands in the next second to be settled.
pub fn Turbine.coverage(self) -> Coverage {
  claim Int.min_value() <= @now * 1000 and (@now + 1) * 1000 <= Int.max_value()
  claim every ms in 0..1000 { result.shows(ms, @standing(@now * 1000 + ms)) }
  claim result.has_gap == any time in @now * 1000..(@now + 1) * 1000 { @standing(time) is none }

  (start, end) = (@now * 1000, (@now + 1) * 1000)
  var covered = Coverage {}, from = start
  while from < end {
    invariant every ms in 0..1000 {
      covered.shows(ms, if start + ms < from { @standing(start + ms) } else { none })
    }

    invariant covered.has_gap == any time in start..from { @standing(time) is none }

    due = from - from.floor_mod(@period)
    to = min(due + @period, end)
    sample: Sample = if due < start { @latest } else { @pending.get(due) }
    prove every time in from..to { @standing(time) == sample } by {
      same_reading_is_due(@period, from, time)
    }

    if sample is some(watts) {
      covered.stands.push(Stand { from: from - start, to: to - start, watts })
    } else {
      covered.has_gap = true
    }

    from = to
  }

  covered
}

// Settles the next second, and returns a sample for each reading that was due in it.
pub fn Turbine.settle_second(edit self) -> List<Sample> {
  claim result == due_times(@period, old @now).map(time => (old self).waiting(time))
  claim @now == old @now + 1 and @period == old @period
  claim every time: Int {
    time < @now * 1000 or @waiting(time) == (old self).waiting(time)
  }

  claim every time: Int {
    if time >= @now * 1000 { @standing(time) == (old self).standing(time) }
  } by {
    prove due_time(@period, time) % @period == 0
  }

  times = due_times(@period, @now)
  samples = times.map(time => @pending.get(time))
  for time in times { @pending.remove(time) }
  if samples.last() is some(last) { @latest = last }
  @now += 1
  samples
}

proof fn same_reading_is_due(period: Period, time: Int, other: Int) {
  spec due = time - time.floor_mod(period)

  require due <= other < due + period

  claim due_time(period, other) == due
}

// The milliseconds of a second at which a reading is due.
pub spec fn times_due(period: Period, second: Int) -> [Int] {
  opaque

  claim every time in result { second * 1000 <= time < (second + 1) * 1000 }

  range_list(second * 1000, (second + 1) * 1000).filter(time => time % period == 0)
}

fn due_times(period: Period, second: Int) -> List<Int> {
  claim result == times_due(period, second)
  claim every time: Int {
    result.has(time) == (time % period == 0 and second * 1000 <= time < (second + 1) * 1000)
  }

  claim every i in 0..result.size {
    every j in 0..i { result[j] < result[i] }
  }

  first = (second * 1000).ceil_div(period)
  end = ((second + 1) * 1000).ceil_div(period)
  times = List.filled_by(end - first, index => (first + index) * period)
  prove every time: Int {
    if time % period == 0 and second * 1000 <= time < (second + 1) * 1000 {
      first <= time / period < end and times[time / period - first] == time
    }
  }

  proof multiples_are_listed(period, second * 1000, (second + 1) * 1000, first, times)
  times
}

proof fn multiples_are_listed(period: Period, from: Int, to: Int, first: Int, times: [Int]) {
  require from <= to and (first - 1) * period < from <= first * period
  require (first + times.size - 1) * period < to <= (first + times.size) * period
  require every i, time in times { time == (first + i) * period }
  claim times == range_list(from, to).filter(time => time % period == 0)
  decreases to - from

  if from == to { return }
  is_due = to - 1 == (first + times.size - 1) * period
  multiples_are_listed(
    period,
    from,
    to - 1,
    first,
    if is_due { times[..times.size - 1] } else { times },
  )
}
