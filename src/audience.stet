// The connected clients, and whose each feed is.
import shared_state { Table, Tx, Visitor }
import tasks
import ./client { Client, Dismissal, Output }
import ./feed { FeedId }
import ./outbox { Report }
import ./refusal { Refusal }
import ./series { Figures }

// All clients' feeds together. This keeps a second's work well under a second.
const max_feeds = 10_000

// This is derived by a client's id.
pub const output_added = tasks.Notify.new()

pub data Subscription { client_id: Int, name: Text }

pub type Audience {
  pub readonly clients: Table<Int, Client> = Table(),
  pub readonly subscriptions: Table<FeedId, Subscription> = Table(),
  last_client_id: Int = 0,
  last_feed_id: FeedId = 0,
}

pub fn Audience.new() -> Audience { Audience {} }

pub fn Audience.visit_tables(edit self, edit visitor: Visitor) {
  @clients.visit_with_rows(edit visitor, Client.visit_tables)
  @subscriptions.visit(edit visitor)
}

// Returns the new client's id.
pub fn Audience.connect(edit self, max_unsent: Size) -> Int {
  @last_client_id += 1
  @clients.put(@last_client_id, Client(max_unsent))
  @last_client_id
}

// Returns the feeds that the client had.
pub fn Audience.disconnect(edit self, client_id: Int) -> List<FeedId> {
  feed_ids = @clients.get(client_id)?.feeds.values() else return []
  for id in feed_ids { @subscriptions.remove(id) }
  @clients.remove(client_id)
  feed_ids
}

pub fn Audience.add_feed(edit self, client_id: Int, name: Str) -> FeedId {
  if @subscriptions.size() >= max_feeds { fail Refusal.too_many_feeds }

  id = @last_feed_id + 1
  @clients.at_to_edit(client_id).add_feed(name, id)
  @last_feed_id = id
  @subscriptions.put(id, Subscription { client_id, name })
  id
}

pub fn Audience.remove_feed(edit self, client_id: Int, name: Str) -> FeedId {
  id = @clients.at_to_edit(client_id).remove_feed(name)
  @subscriptions.remove(id)
  id
}

pub fn Audience.take_output(edit self, client_id: Int) -> Output {
  @clients.at_to_edit(client_id).take_output()
}

pub fn Audience.deliver(edit self, edit tx: Tx, ended: [Figures]) {
  for figures in ended {
    subscription = @subscriptions.at(figures.feed)
    @clients.at_to_edit(subscription.client_id).deliver(Report { name: subscription.name, figures })
    tx.wake_all(output_added.derive(subscription.client_id))
  }
}

pub fn Audience.dismiss_all(edit self, edit tx: Tx, reason: Dismissal) {
  for client_id in @clients.keys() {
    @clients.at_to_edit(client_id).dismiss(reason)
    tx.wake_all(output_added.derive(client_id))
  }
}
