// The state that all connections share, and its rules. A change runs on a draft, so if it fails or
// panics, the state stays as it was and the other connections carry on.
import shared_state { SharedState, Tx, Visitor }
import ./audience { Audience }
import ./client { Output }
import ./farm { Farm }
import ./feed { Schedule }
import ./refusal { Refusal }
import ./roster { Period, Roster }

// How far ahead of the clock a reading may be stamped. This bounds the readings that are waiting.
const max_lead = 1m

// If the clock is set by more seconds than this, the broker starts afresh. Otherwise a clock that
// jumped by years would have it report windows for hours, or refuse every reading for years.
const max_clock_jump = 60 * 60

pub shared port Shared = SharedState<Broker>

pub type Broker { farm: Farm, audience: Audience }

fn Broker.visit_tables(edit self, edit visitor: Visitor) {
  @farm.visit_tables(edit visitor)
  @audience.visit_tables(edit visitor)
}

pub fn Broker.new(take entries: Roster, now: Int) -> Broker {
  Broker { farm: Farm(Frozen.of(entries), now), audience: Audience() }
}

pub fn Broker.into_shared(take self) -> SharedState<Broker> {
  shared_state.new(self, Broker.visit_tables)
}

// Returns the first second that isn't settled.
pub fn Broker.now(self) -> Int { @farm.now }

// Returns none if the roster has no such turbine.
pub fn Broker.period_of(self, name: Str) -> Period? { @farm.period_of(name) }

// Takes a reading from a turbine that's on the roster.
pub fn Broker.publish(edit self, name: Str, time: Int, watts: Int, clock: Moment) {
  if time > (clock + max_lead).ms() { fail Refusal.early }
  @farm.accept(name, time, watts)
}

// Returns the new client's id. It's dismissed if more than `max_unsent` figures have to wait.
pub fn Broker.connect(edit self, max_unsent: Size) -> Int { @audience.connect(max_unsent) }

// This is safe to repeat, since it's a cleanup.
pub fn Broker.disconnect(edit self, client_id: Int) {
  feed_ids = @audience.disconnect(client_id)
  for id in feed_ids { @farm.leave(id) }
}

// Returns the end of the feed's first window.
pub fn Broker.subscribe(
  edit self,
  client_id: Int,
  name: Str,
  source: Str,
  schedule: Schedule,
) -> Int {
  if not @farm.has_source(source) { fail Refusal.unknown_source }
  id = @audience.add_feed(client_id, name)
  @farm.join(id, source, schedule)
}

pub fn Broker.unsubscribe(edit self, client_id: Int, name: Str) {
  id = @audience.remove_feed(client_id, name)
  @farm.leave(id)
}

pub fn Broker.has_feeds(self, client_id: Int) -> Bool {
  not @audience.clients.at(client_id).feeds.is_empty()
}

pub fn Broker.has_output(self, client_id: Int) -> Bool {
  @audience.clients.at(client_id).has_output()
}

pub fn Broker.take_output(edit self, client_id: Int) -> Output { @audience.take_output(client_id) }

// Settles one second, if any before `open_second` is left.
pub fn Broker.step_toward(edit self, edit tx: Tx, open_second: Int) {
  // Even with a steady clock, there's one second to settle.
  if not (@now() - max_clock_jump <= open_second <= @now() + 1 + max_clock_jump) {
    @start_afresh(edit tx, open_second)
  } else if @now() < open_second {
    @settle_second(edit tx)
  }
}

// As in a restart, every reading and feed is dropped, and every connection ends.
fn Broker.start_afresh(edit self, edit tx: Tx, now: Int) {
  tx.log_after_commit("the clock jumped by {now - @now()} s, so the broker is starting afresh")
  @farm = Farm(@farm.entries, now)
  @audience.dismiss_all(edit tx, :clock_changed)
}

fn Broker.settle_second(edit self, edit tx: Tx) {
  ended = @farm.settle_second()
  @audience.deliver(edit tx, ended)
}
