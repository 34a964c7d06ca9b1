// One connection's feeds, and the figures that it has yet to be sent.
import shared_state { Queue, Visitor }
import ./feed { FeedId }
import ./refusal { Refusal }
import ./series { Figures }

pub const max_feeds = 100

// Why the broker ends a connection. The client is sent `bye` and the case's name.
pub type Dismissal = too_slow | clock_changed

// Figures, with the name that their client gave the feed.
pub data Report { name: Text, figures: Figures }

// What a client is to be sent. If there's a dismissal, it comes last.
pub data Output { reports: List<Report>, dismissal: Dismissal? }

pub type Client {
  max_unsent: Size,
  pub readonly feeds: Map<Text, FeedId> = Map(),
  outbox: Queue<Report> = Queue(),
  dismissal: Dismissal? = none,
}

pub fn Client.new(max_unsent: Size) -> Client { Client { max_unsent } }

pub fn Client.visit_tables(edit self, edit visitor: Visitor) { @outbox.visit(edit visitor) }

pub fn Client.add_feed(edit self, name: Str, id: FeedId) {
  if @feeds.has(name) { fail Refusal.feed_exists }
  if @feeds.size >= max_feeds { fail Refusal.too_many_feeds }
  @feeds[name] = id
}

// The feed's unsent figures go too, or they could pass for those of a later feed with its name.
pub fn Client.remove_feed(edit self, name: Str) -> FeedId {
  id = @feeds.swap_remove(name) else fail Refusal.unknown_feed
  @outbox.retain(report => report.figures.feed != id)
  id
}

// Once some figures haven't fit, no later ones are added, so a client never sees a gap.
pub fn Client.deliver(edit self, take report: Report) {
  if @outbox.size() >= @max_unsent { @dismiss(:too_slow) }
  if @dismissal is none { @outbox.push_back(report) }
}

pub fn Client.dismiss(edit self, reason: Dismissal) { @dismissal = @dismissal else reason }

pub fn Client.has_output(self) -> Bool { not @outbox.is_empty() or @dismissal is not none }

pub fn Client.take_output(edit self) -> Output {
  var reports = List<Report>()
  while @outbox.pop_front() is some(report) { reports.push(report) }
  Output { reports, dismissal: @dismissal }
}
