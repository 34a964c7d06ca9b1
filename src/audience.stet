// The connected clients, and whose each feed is.
import shared_state { Table, Tx, Visitor }
import tasks
import ./client { Client, Dismissal, Mail }
import ./delivery
import ./feed { FeedId }
import ./outbox { Report }
import ./refusal { Refusal }
import ./subject { EndedWindow }

// This keeps a second's work well under a second. A client that's
// exempt may go past it, though its feeds count when any other asks.
const max_feeds_in_all = 10_000

// Derived by a client's id, this is woken when that client has mail or is turned away.
pub const news = tasks.Notify.new()

pub data Subscription { client_id: Int, name: Text }

pub type Audience {
  pub readonly clients: Table<Int, Client> = Table(),
  pub readonly subscriptions: Table<FeedId, Subscription> = Table(),
  last_client_id: Int = 0,
  last_feed_id: FeedId = 0,
}
  claim every client_id: Int {
    if @clients.has(client_id) { client_id <= @last_client_id }
  }
  claim every id: FeedId {
    if @subscriptions.has(id) { id <= @last_feed_id }
  }

  // The subscriptions and the clients agree, so each feed is one client's, under one name.
  claim every id: FeedId {
    if @subscriptions.get(id) is some(each) { @feed_named(each.client_id, each.name) == id }
  }
  claim every client_id: Int {
    every name: Text {
      if @feed_named(client_id, name) is some(id) {
        @subscriptions.get(id) == Subscription { client_id, name }
      }
    }
  }

pub spec fn Audience.feed_named(self, client_id: Int, name: Text) -> FeedId? {
  if @clients.get(client_id) is some(owner) { owner.feeds.get(name) } else { none }
}

pub spec fn Audience.has_same_client(self, other: Audience, client_id: Int) -> Bool {
  was = other.clients.get(client_id) else return not @clients.has(client_id)
  @clients.get(client_id) is some(each) and each.is_same_as(was)
}

pub fn Audience.new() -> Audience {
  claim every client_id: Int { not result.clients.has(client_id) }

  Audience {}
}

pub fn Audience.visit_tables(edit self, edit visitor: Visitor) {
  claim every client_id: Int { @has_same_client(old self, client_id) }

  @clients.visit_with_rows(edit visitor, Client.visit_tables)
  @subscriptions.visit(edit visitor)
}

// Returns the new client's id.
pub fn Audience.connect(edit self, max_unsent: Size) -> Int {
  claim not (old @clients).has(result)
  claim @clients.get(result) is some(added)
    and added.feeds.is_empty()
    and added.dismissal is none
    and added.max_unsent == max_unsent
  claim every other: Int { other == result or @has_same_client(old self, other) }

  @last_client_id += 1
  @clients.put(@last_client_id, Client(max_unsent))
  @last_client_id
}

// Returns the feeds that the client had.
pub fn Audience.disconnect(edit self, client_id: Int) -> List<FeedId> {
  claim not @clients.has(client_id)
  claim every other: Int { other == client_id or @has_same_client(old self, other) }
  claim every id: FeedId {
    result.has(id) == ((old @subscriptions).get(id)?.client_id == client_id)
  }

  feed_ids = @clients.get(client_id)?.feeds.values() else return []
  prove every name, id in @clients.at(client_id).feeds { @feed_named(client_id, name) == id }
  prove every id in feed_ids { @subscriptions.get(id)?.client_id == client_id }
  prove every id: FeedId {
    if @subscriptions.get(id)?.client_id == client_id { feed_ids.has(id) }
  }

  for at, id in feed_ids {
    invariant every each: FeedId {
      @subscriptions.get(each)
        == if feed_ids[..at].has(each) { none } else { (old @subscriptions).get(each) }
    }

    @subscriptions.remove(id)
  }

  @clients.remove(client_id)
  feed_ids
}

// Whether a new feed would be within the quotas that apply, and its name is free.
pub spec fn Audience.has_room(self, client_id: Int, name: Text, is_exempt: Bool) -> Bool {
  owner = @clients.get(client_id) else return false
  (is_exempt or @subscriptions.size() < max_feeds_in_all)
    and owner.feeds.size < client.max_feeds_per_client
    and not owner.feeds.has(name)
}

pub fn Audience.check_room(self, client_id: Int, name: Str, is_exempt: Bool) {
  claim succeeds == @has_room(client_id, name, is_exempt)

  if not is_exempt and @subscriptions.size() >= max_feeds_in_all { fail Refusal.too_many_feeds }
  @clients.at(client_id).check_room(name)
}

pub fn Audience.add_feed(edit self, client_id: Int, name: Str, is_exempt: Bool) -> FeedId {
  claim succeeds == (old self).has_room(client_id, name, is_exempt)
  claim if succeeds {
    not (old @subscriptions).has(result) and @feed_named(client_id, name) == result
  } else {
    @has_same_client(old self, client_id)
  }

  claim every other: Text {
    other == name or @feed_named(client_id, other) == (old self).feed_named(client_id, other)
  }

  claim if (old @clients).get(client_id) is some(was) {
    @clients.get(client_id) is some(each)
      and each.unsent() == was.unsent()
      and each.dismissal == was.dismissal
  }

  claim every other: Int { other == client_id or @has_same_client(old self, other) }
  claim every id: FeedId {
    @subscriptions.has(id) == ((old @subscriptions).has(id) or (succeeds and id == result))
  }

  @check_room(client_id, name, is_exempt)
  id = @last_feed_id + 1
  @clients.at_to_edit(client_id).add_feed(name, id)
  @last_feed_id = id
  @subscriptions.put(id, Subscription { client_id, name })
  id
}

pub fn Audience.remove_feed(edit self, client_id: Int, name: Str) -> FeedId {
  claim succeeds == ((old self).feed_named(client_id, name) is not none)
  claim if succeeds {
    (old self).feed_named(client_id, name) == result
  } else {
    @has_same_client(old self, client_id)
  }

  claim every other: Text {
    @feed_named(client_id, other)
      == if other == name { none } else { (old self).feed_named(client_id, other) }
  }

  claim if succeeds and (old @clients).get(client_id) is some(was) {
    @clients.get(client_id) is some(each)
      and each.unsent() == was.unsent().filter(report => report.name != name)
      and each.dismissal == was.dismissal
  }

  claim every other: Int { other == client_id or @has_same_client(old self, other) }

  id = @clients.at_to_edit(client_id).remove_feed(name)
  @subscriptions.remove(id)
  id
}

pub fn Audience.take_mail(edit self, client_id: Int) -> Mail {
  claim (old @clients).get(client_id) is some(was)
    and @clients.get(client_id) is some(each)
    and each.has_handed_over(was, result)
  claim every other: Int { other == client_id or @has_same_client(old self, other) }

  @clients.at_to_edit(client_id).take_mail()
}

pub spec fn Audience.has_shared(self, before: Audience, ended: [EndedWindow]) -> Bool {
  every client_id: Int {
    if before.clients.get(client_id) is some(was) {
      @clients.get(client_id) is some(each) and delivery.has_share(each, was, ended)
    } else {
      not @clients.has(client_id)
    }
  }
}

pub fn Audience.deliver(edit self, edit tx: Tx, ended: [EndedWindow]) {
  proved require every window in ended { @subscriptions.has(window.feed) }
  claim @has_shared(old self, ended) and identical(@subscriptions, old @subscriptions)

  prove every client_id: Int {
    if @clients.has(client_id) {
      delivery.has_share(@clients.at(client_id), @clients.at(client_id), [])
    }
  } by {
    delivery.share_of_nothing(@clients.at(client_id))
  }

  for at, window in ended {
    // Each client has had its share of the windows so far.
    invariant @has_shared(old self, ended[..at]) and identical(@subscriptions, old @subscriptions)

    @deliver_one(edit tx, window, proof_only(old self), proof_only(ended[..at]))
  }
}

// `earlier` has the windows that have been delivered since the audience was `before`.
fn Audience.deliver_one(
  edit self,
  edit tx: Tx,
  window: EndedWindow,
  before: ProofOnly<Audience>,
  earlier: ProofOnly<List<EndedWindow>>,
) {
  proved require @has_shared(before, earlier)
  claim @has_shared(before, earlier + [window]) and identical(@subscriptions, old @subscriptions)

  Subscription { client_id, name } = @subscriptions.at(window.feed)
  @clients.at_to_edit(client_id).deliver(Report { name, window })
  tx.wake_all(news.derive(client_id))

  prove every id: Int {
    if @clients.has(id) {
      delivery.has_share(@clients.at(id), before.clients.at(id), earlier + [window])
    }
  } by {
    (after, middle, first) = (@clients.at(id), (old @clients).at(id), before.clients.at(id))
    if id == client_id and after.dismissal is none {
      delivery.share_with(after, middle, first, earlier, Report { name, window })
    } else {
      delivery.share_without(after, middle, first, earlier, window)
    }
  }
}

pub spec fn is_dismissed(now: Client?, was: Client?, reason: Dismissal) -> Bool {
  before = was else return now is none
  after = now else return false
  after.dismissal == (before.dismissal else reason)
    and after.unsent() == before.unsent()
    and identical(after.feeds, before.feeds)
}

pub fn Audience.dismiss_all(edit self, edit tx: Tx, reason: Dismissal) {
  claim every client_id: Int {
    is_dismissed(@clients.get(client_id), (old @clients).get(client_id), reason)
  }

  client_ids = @clients.keys()
  prove every each: Int {
    if @clients.has(each) { client_ids.has(each) }
  }

  for at, client_id in client_ids {
    invariant every each: Int {
      if client_ids[..at].has(each) {
        is_dismissed(@clients.get(each), (old @clients).get(each), reason)
      } else {
        identical(@clients.get(each), (old @clients).get(each))
      }
    }

    @clients.at_to_edit(client_id).dismiss(reason)
    tx.wake_all(news.derive(client_id))
  }
}
