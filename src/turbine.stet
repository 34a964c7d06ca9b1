// One turbine's readings, from when they arrive until their second is settled.
//
// Times of readings are in milliseconds since 1970. Everything after this module counts whole
// seconds since then.
import shared_state { Table, Visitor }
import ./refusal { Refusal }
import ./roster { Period }

// What became of a reading that was due: its watts, or none if it's missing.
pub type Sample = Int?

pub type Turbine {
  pub readonly period: Period,
  pub readonly now: Int,               // The first second that isn't settled.
  pending: Table<Int, Int> = Table(),  // The watts of each reading that's waiting, by its time.
}

pub fn Turbine.new(period: Period, now: Int) -> Turbine { Turbine { period, now } }

pub fn Turbine.visit_tables(edit self, edit visitor: Visitor) { @pending.visit(edit visitor) }

// Whether a reading is late doesn't depend on where time is cut. If it did, a subscriber who joined
// could make a reading late, and so change another's figures.
pub fn Turbine.accept(edit self, time: Int, watts: Int) {
  if time.floor_mod(@period) != 0 { fail Refusal.off_schedule }
  if time.floor_div(1000) < @now { fail Refusal.late }
  if @pending.has(time) { fail Refusal.duplicate }
  @pending.put(time, watts)
}

// Settles the next second, and returns a sample for each reading that was due in it.
pub fn Turbine.settle_second(edit self) -> List<Sample> {
  var samples = List<Sample>()
  for time in due_times(@period, @now) {
    samples.push(@pending.get(time))
    @pending.remove(time)
  }

  @now += 1
  samples
}

fn due_times(period: Period, second: Int) -> List<Int> {
  first = (second * 1000).ceil_div(period)
  end = ((second + 1) * 1000).ceil_div(period)
  List.filled_by(end - first, index => (first + index) * period)
}
