// The state that all connections share, and its rules. A change runs on a draft, so if it fails or
// panics, the state stays as it was and the other connections carry on.
import shared_state { SharedState, Table, Visitor }
import ./refusal { Refusal }
import ./roster { Period, Roster }
import ./turbine { Turbine }

// How far ahead of the clock a reading may be stamped. This bounds the readings that are waiting.
const max_lead = 1m

pub shared port Shared = SharedState<Broker>

pub type Broker {
  pub readonly now: Int,  // The first second that isn't settled.
  turbines: Table<Text, Turbine> = Table(),
}

fn Broker.visit_tables(edit self, edit visitor: Visitor) {
  @turbines.visit_with_rows(edit visitor, Turbine.visit_tables)
}

pub fn Broker.new(entries: Roster, now: Int) -> Broker {
  var broker = Broker { now }
  for entry in entries { broker.turbines.put(entry.name, Turbine(entry.period, now)) }
  broker
}

pub fn Broker.into_shared(take self) -> SharedState<Broker> {
  shared_state.new(self, Broker.visit_tables)
}

// Returns none if the roster has no such turbine.
pub fn Broker.period_of(self, name: Str) -> Period? { @turbines.get(name)?.period }

// Takes a reading from a turbine that's on the roster.
pub fn Broker.publish(edit self, name: Str, time: Int, watts: Int, clock: Moment) {
  if time > (clock + max_lead).ms() { fail Refusal.early }
  @turbines.at_to_edit(name).accept(time, watts)
}

// Settles one second, if any before `open_second` is left.
pub fn Broker.step_toward(edit self, open_second: Int) {
  if @now < open_second { @settle_second() }
}

fn Broker.settle_second(edit self) {
  for name in @turbines.keys() { _ = @turbines.at_to_edit(name).settle_second() }
  @now += 1
}
