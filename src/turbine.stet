// One turbine's readings, from when they arrive until their second is settled.
//
// Times of readings are in milliseconds since 1970. Everything after this module counts whole
// seconds since then.
import shared_state { Table, Visitor }
import ./coverage { Coverage, Stand }
import ./refusal { Refusal }
import ./roster { Period }

// What became of a reading that was due: its watts, or none if it's missing.
pub type Sample = Int?

pub type Turbine {
  pub readonly period: Period,
  pub readonly now: Int,               // The first second that isn't settled.
  pending: Table<Int, Int> = Table(),  // The watts of each reading that's waiting, by its time.
  latest: Sample = none,               // The last that was due before `now`, which may still stand.
}
  // Each reading that's waiting is due in a second that's still to be settled, so none is stranded.
  claim every time: Int {
    if @pending.has(time) { time % @period == 0 and time >= @now * 1000 }
  }

// Returns the watts of the reading that's waiting with this time, if there is one.
pub spec fn Turbine.waiting(self, time: Int) -> Sample { @pending.get(time) }

pub fn Turbine.new(period: Period, now: Int) -> Turbine {
  claim result.period == period and result.now == now
  claim every time: Int { result.waiting(time) is none }

  Turbine { period, now }
}

pub fn Turbine.visit_tables(edit self, edit visitor: Visitor) {
  claim @now == old @now and @period == old @period
  claim every time: Int { @waiting(time) == (old self).waiting(time) }

  @pending.visit(edit visitor)
}

// Whether a reading is late doesn't depend on where time is cut. If it did, a subscriber who joined
// could make a reading late, and so change another's figures.
pub fn Turbine.accept(edit self, time: Int, watts: Int) {
  // A reading is accepted exactly when it's due, in time and new.
  claim succeeds
    == (time % @period == 0 and time >= @now * 1000 and (old self).waiting(time) is none)
  claim @waiting(time) == if succeeds { some(watts) } else { (old self).waiting(time) }
  claim every other: Int {
    other == time or @waiting(other) == (old self).waiting(other)
  }

  claim @now == old @now and @period == old @period

  if time.floor_mod(@period) != 0 { fail Refusal.off_schedule }
  if time.floor_div(1000) < @now { fail Refusal.late }
  if @pending.has(time) { fail Refusal.duplicate }
  @pending.put(time, watts)
}

// Returns what stands in the next second to be settled.
pub fn Turbine.coverage(self) -> Coverage {
  start = @now * 1000
  var covered = Coverage {}, from = 0
  while from < 1000 {
    due = from - (start + from).floor_mod(@period)
    to = min(due + @period, 1000)
    sample: Sample = if due < 0 { @latest } else { @pending.get(start + due) }
    if sample is some(watts) {
      covered.stands.push(Stand { from, to, watts })
    } else {
      covered.has_gap = true
    }

    from = to
  }

  covered
}

// Settles the next second, and returns a sample for each reading that was due in it.
pub fn Turbine.settle_second(edit self) -> List<Sample> {
  claim result == due_times(@period, old @now).map(time => (old self).waiting(time))
  claim @now == old @now + 1 and @period == old @period
  claim every time: Int {
    time < @now * 1000 or @waiting(time) == (old self).waiting(time)
  }

  times = due_times(@period, @now)
  samples = times.map(time => @pending.get(time))
  for time in times { @pending.remove(time) }
  if samples.last() is some(last) { @latest = last }
  @now += 1
  samples
}

// The milliseconds of a second at which a reading is due.
pub spec fn times_due(period: Period, second: Int) -> [Int] {
  opaque

  claim every time in result { second * 1000 <= time < (second + 1) * 1000 }

  range_list(second * 1000, (second + 1) * 1000).filter(time => time % period == 0)
}

fn due_times(period: Period, second: Int) -> List<Int> {
  claim result == times_due(period, second)
  claim every time: Int {
    result.has(time) == (time % period == 0 and second * 1000 <= time < (second + 1) * 1000)
  }

  claim every i in 0..result.size {
    every j in 0..i { result[j] < result[i] }
  }

  first = (second * 1000).ceil_div(period)
  end = ((second + 1) * 1000).ceil_div(period)
  times = List.filled_by(end - first, index => (first + index) * period)
  prove every time: Int {
    if time % period == 0 and second * 1000 <= time < (second + 1) * 1000 {
      first <= time / period < end and times[time / period - first] == time
    }
  }

  proof multiples_are_listed(period, second * 1000, (second + 1) * 1000, first, times)
  times
}

proof fn multiples_are_listed(period: Period, from: Int, to: Int, first: Int, times: [Int]) {
  require from <= to and (first - 1) * period < from <= first * period
  require (first + times.size - 1) * period < to <= (first + times.size) * period
  require every i, time in times { time == (first + i) * period }
  claim times == range_list(from, to).filter(time => time % period == 0)
  decreases to - from

  if from == to { return }
  is_due = to - 1 == (first + times.size - 1) * period
  multiples_are_listed(
    period,
    from,
    to - 1,
    first,
    if is_due { times[..times.size - 1] } else { times },
  )
}
