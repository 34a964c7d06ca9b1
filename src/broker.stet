// The state that all connections share, and its rules. A change runs on a draft, so if it fails or
// panics, the state stays as it was and the other connections carry on.
import shared_state { SharedState, Table, Tx, Visitor }
import tasks
import ./client { Client, Output, Report }
import ./feed { FeedId, Schedule }
import ./refusal { Refusal }
import ./roster { Period, Roster, island }
import ./series { Series }
import ./turbine { Sample, Turbine }

// How far ahead of the clock a reading may be stamped. This bounds the readings that are waiting.
const max_lead = 1m

// If the clock is set by more seconds than this, the broker starts afresh. Otherwise a clock that
// jumped by years would have it report windows for hours, or refuse every reading for years.
const max_clock_jump = 60 * 60

// All clients' feeds together. This keeps a second's work well under a second.
const max_feeds = 10_000

// This is derived by a client's id.
pub const output_added = tasks.Notify.new()

pub shared port Shared = SharedState<Broker>

data Subscription { client_id: Int, name: Text, source: Text }

pub type Broker {
  pub readonly now: Int,  // The first second that isn't settled.
  turbines: Table<Text, Turbine> = Table(),
  sources: Table<Text, Series> = Table(),  // Each turbine, and the island.
  clients: Table<Int, Client> = Table(),
  subscriptions: Table<FeedId, Subscription> = Table(),
  last_client_id: Int = 0,
  last_feed_id: FeedId = 0,
}

fn Broker.visit_tables(edit self, edit visitor: Visitor) {
  @turbines.visit_with_rows(edit visitor, Turbine.visit_tables)
  @sources.visit_with_rows(edit visitor, Series.visit_tables)
  @clients.visit_with_rows(edit visitor, Client.visit_tables)
  @subscriptions.visit(edit visitor)
}

pub fn Broker.new(entries: Roster, now: Int) -> Broker {
  var broker = Broker { now }
  broker.sources.put(island, Series(now))
  for entry in entries { broker.start_turbine(entry.name, entry.period) }
  broker
}

fn Broker.start_turbine(edit self, name: Str, period: Period) {
  @turbines.put(name, Turbine(period, @now))
  @sources.put(name, Series(@now))
}

pub fn Broker.into_shared(take self) -> SharedState<Broker> {
  shared_state.new(self, Broker.visit_tables)
}

// Returns none if the roster has no such turbine.
pub fn Broker.period_of(self, name: Str) -> Period? { @turbines.get(name)?.period }

// Takes a reading from a turbine that's on the roster.
pub fn Broker.publish(edit self, name: Str, time: Int, watts: Int, clock: Moment) {
  if time > (clock + max_lead).ms() { fail Refusal.early }
  @turbines.at_to_edit(name).accept(time, watts)
}

// Returns the new client's id. It's dismissed if it ever has more than `max_unsent` figures
// waiting.
pub fn Broker.connect(edit self, max_unsent: Size) -> Int {
  @last_client_id += 1
  @clients.put(@last_client_id, Client(max_unsent))
  @last_client_id
}

// This is safe to repeat, since it's a cleanup.
pub fn Broker.disconnect(edit self, client_id: Int) {
  feed_ids = @clients.get(client_id)?.feeds.values() else return
  for id in feed_ids { @end_feed(id) }
  @clients.remove(client_id)
}

// Returns the end of the feed's first window.
pub fn Broker.subscribe(
  edit self,
  client_id: Int,
  name: Str,
  source: Str,
  schedule: Schedule,
) -> Int {
  if not @sources.has(source) { fail Refusal.unknown_source }
  if @subscriptions.size() >= max_feeds { fail Refusal.too_many_feeds }

  id = @last_feed_id + 1
  @clients.at_to_edit(client_id).add_feed(name, id)
  @last_feed_id = id
  @subscriptions.put(id, Subscription { client_id, name, source })
  @sources.at_to_edit(source).join(id, schedule)
}

pub fn Broker.unsubscribe(edit self, client_id: Int, name: Str) {
  id = @clients.at_to_edit(client_id).remove_feed(name)
  @end_feed(id)
}

fn Broker.end_feed(edit self, id: FeedId) {
  @sources.at_to_edit(@subscriptions.at(id).source).leave(id)
  @subscriptions.remove(id)
}

pub fn Broker.has_feeds(self, client_id: Int) -> Bool {
  not @clients.at(client_id).feeds.is_empty()
}

pub fn Broker.has_output(self, client_id: Int) -> Bool { @clients.at(client_id).has_output() }

pub fn Broker.take_output(edit self, client_id: Int) -> Output {
  @clients.at_to_edit(client_id).take_output()
}

// Settles one second, if any before `open_second` is left.
pub fn Broker.step_toward(edit self, edit tx: Tx, open_second: Int) {
  // Even with a steady clock, there's one second to settle.
  if not (@now - max_clock_jump <= open_second <= @now + 1 + max_clock_jump) {
    @start_afresh(edit tx, open_second)
  } else if @now < open_second {
    @settle_second(edit tx)
  }
}

// As in a restart, every reading and feed is dropped, and every connection ends.
fn Broker.start_afresh(edit self, edit tx: Tx, now: Int) {
  tx.log_after_commit("the clock jumped by {now - @now} s, so the broker is starting afresh")
  @now = now
  @sources.put(island, Series(now))
  for name in @turbines.keys() { @start_turbine(name, @turbines.at(name).period) }
  for client_id in @clients.keys() {
    @clients.at_to_edit(client_id).dismiss(:clock_changed)
    tx.wake_all(output_added.derive(client_id))
  }
}

fn Broker.settle_second(edit self, edit tx: Tx) {
  var pooled = List<Sample>()
  for name in @turbines.keys() {
    samples = @turbines.at_to_edit(name).settle_second()
    @advance_source(edit tx, name, samples)
    pooled.append(samples)
  }

  @advance_source(edit tx, island, pooled)
  @now += 1
}

fn Broker.advance_source(edit self, edit tx: Tx, source: Str, samples: [Sample]) {
  reports = @sources.at_to_edit(source).advance(samples)
  for figures in reports {
    subscription = @subscriptions.at(figures.feed)
    @clients.at_to_edit(subscription.client_id).deliver(Report { name: subscription.name, figures })
    tx.wake_all(output_added.derive(subscription.client_id))
  }
}
