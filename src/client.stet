// One connection's feeds, and the reports that it has yet to be sent.
import shared_state { Visitor }
import ./feed { FeedId }
import ./outbox { Outbox, Report }
import ./refusal { Refusal }

pub const max_feeds_per_client = 100

// Why the broker ends a connection. The client is sent `bye` and the case's name.
pub type Dismissal = too_slow | clock_changed

// What a client is to be sent. If there's a dismissal, it comes last.
pub data Mail { reports: List<Report>, dismissal: Dismissal? }

pub type Client {
  pub readonly max_unsent: Size,
  pub readonly feeds: Map<Text, FeedId> = Map(),
  outbox: Outbox = Outbox(),
  pub readonly dismissal: Dismissal? = none,
}
  // Only reports of its own feeds are waiting, each with the name that it gave that feed.
  claim every report in @outbox.reports { @feeds.get(report.name) == report.window.feed }
  claim @outbox.reports.size <= @max_unsent

  // A dismissal is for good.
  claim every method {
    @max_unsent == old @max_unsent and (old @dismissal is none or @dismissal == old @dismissal)
  }

pub spec fn Client.unsent(self) -> [Report] { @outbox.reports }

pub spec fn Client.is_same_as(self, other: Client) -> Bool {
  identical(@feeds, other.feeds)
    and @unsent() == other.unsent()
    and @dismissal == other.dismissal
    and @max_unsent == other.max_unsent
}

pub fn Client.new(max_unsent: Size) -> Client {
  claim result.max_unsent == max_unsent and result.feeds.is_empty()
  claim result.unsent().is_empty() and result.dismissal is none

  Client { max_unsent }
}

pub fn Client.visit_tables(edit self, edit visitor: Visitor) {
  claim @is_same_as(old self)

  @outbox.visit_tables(edit visitor)
}

pub fn Client.check_room(self, name: Str) {
  if @feeds.has(name) { fail Refusal.feed_exists }
  if @feeds.size >= max_feeds_per_client { fail Refusal.too_many_feeds }
}

pub fn Client.add_feed(edit self, name: Str, id: FeedId) {
  claim succeeds == (not (old @feeds).has(name) and old @feeds.size < max_feeds_per_client)
  claim if succeeds { @feeds.get(name) == id } else { identical(self, old self) }
  claim every other: Text {
    other == name or @feeds.get(other) == (old @feeds).get(other)
  }

  claim @unsent() == old @unsent() and @dismissal == old @dismissal

  @check_room(name)
  @feeds[name] = id
}

// The feed's unsent reports go too, or they could pass for those of a later feed with its name.
pub fn Client.remove_feed(edit self, name: Str) -> FeedId {
  claim succeeds == (old @feeds).has(name)
  claim if succeeds { (old @feeds).get(name) == result } else { identical(self, old self) }
  claim not @feeds.has(name) and @dismissal == old @dismissal
  claim every other: Text {
    other == name or @feeds.get(other) == (old @feeds).get(other)
  }

  claim if succeeds {
    @unsent() == (old @unsent()).filter(report => report.name != name)
  }

  id = @feeds.swap_remove(name) else fail Refusal.unknown_feed
  @outbox.drop_feed(name)
  id
}

// Once some reports haven't fit, no later ones are added, so a client never sees a gap.
pub fn Client.deliver(edit self, take report: Report) {
  proved require @feeds.get(report.name) == report.window.feed
  claim @unsent() == if @dismissal is none { old @unsent() + [report] } else { old @unsent() }
  claim (@dismissal is none) == (old @dismissal is none and old @unsent().size < @max_unsent)
  claim identical(@feeds, old @feeds) and (@dismissal == old @dismissal or @dismissal == :too_slow)

  if @outbox.size() >= @max_unsent { @dismiss(:too_slow) }
  if @dismissal is none { @outbox.push(report) }
}

pub fn Client.dismiss(edit self, reason: Dismissal) {
  claim @dismissal == ((old @dismissal) else reason)
  claim @unsent() == old @unsent() and identical(@feeds, old @feeds)

  @dismissal = @dismissal else reason
}

pub fn Client.has_mail(self) -> Bool {
  claim result == (not @unsent().is_empty() or @dismissal is not none)

  @outbox.size() > 0 or @dismissal is not none
}

pub fn Client.count_unsent_ending_at(self, end: Int) -> Size { @outbox.count_ending_at(end) }

// Whether `mail` has all that was waiting, none of which is left to be sent again.
pub spec fn Client.has_handed_over(self, before: Client, mail: Mail) -> Bool {
  mail.reports == before.unsent()
    and @unsent().is_empty()
    and mail.dismissal == before.dismissal
    and @dismissal == before.dismissal
    and identical(@feeds, before.feeds)
}

pub fn Client.take_mail(edit self) -> Mail {
  claim @has_handed_over(old self, result)

  Mail { reports: @outbox.take_all(), dismissal: @dismissal }
}
