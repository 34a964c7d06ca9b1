// The state that all connections share, and its rules. A change runs on a draft, so if it fails or
// panics, the state stays as it was and the other connections carry on.
import shared_state { SharedState, Table, Visitor }
import ./roster { Period, Roster }
import ./turbine { Turbine }

pub shared port Shared = SharedState<Broker>

pub type Broker { turbines: Table<Text, Turbine> = Table() }

fn Broker.visit_tables(edit self, edit visitor: Visitor) { @turbines.visit(edit visitor) }

pub fn Broker.new(entries: Roster) -> Broker {
  var broker = Broker {}
  for entry in entries { broker.turbines.put(entry.name, Turbine(entry.period)) }
  broker
}

pub fn Broker.into_shared(take self) -> SharedState<Broker> {
  shared_state.new(self, Broker.visit_tables)
}

// Returns none if the roster has no such turbine.
pub fn Broker.period_of(self, name: Str) -> Period? { @turbines.get(name)?.period }
