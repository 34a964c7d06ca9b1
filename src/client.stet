// One connection's feeds, and the figures that it has yet to be sent.
import shared_state { Queue, Visitor }
import ./refusal { Refusal }
import ./series { Figures }

pub const max_feeds = 100

// A client that has more figures than this waiting is dismissed, so that it can't fill the memory.
pub const max_unsent = 2000

// Why the broker ends a connection. The client is sent `bye` and the case's name.
pub type Dismissal = too_slow | clock_changed

// What a client is to be sent. If there's a dismissal, it comes last.
pub data Output { reports: List<Figures>, dismissal: Dismissal? }

pub type Client {
  pub readonly sources: Map<Text, Text> = Map(),  // The source of each feed, by the feed's name.
  outbox: Queue<Figures> = Queue(),
  dismissal: Dismissal? = none,
}

pub fn Client.new() -> Client { Client {} }

pub fn Client.visit_tables(edit self, edit visitor: Visitor) { @outbox.visit(edit visitor) }

pub fn Client.add_feed(edit self, name: Str, source: Str) {
  if @sources.has(name) { fail Refusal.feed_exists }
  if @sources.size >= max_feeds { fail Refusal.too_many_feeds }
  @sources[name] = source
}

// Returns the feed's source. Its unsent figures go too, or they could pass for those of a later
// feed with the same name.
pub fn Client.remove_feed(edit self, name: Str) -> Text {
  source = @sources.swap_remove(name) else panic("the client has this feed")
  @outbox.retain(figures => figures.feed.name != name)
  source
}

// Once some figures haven't fit, no later ones are added, so a client never sees a gap.
pub fn Client.deliver(edit self, take figures: Figures) {
  if @outbox.size() >= max_unsent { @dismiss(:too_slow) }
  if @dismissal is none { @outbox.push_back(figures) }
}

pub fn Client.dismiss(edit self, reason: Dismissal) { @dismissal = @dismissal else reason }

pub fn Client.has_output(self) -> Bool { not @outbox.is_empty() or @dismissal is not none }

pub fn Client.take_output(edit self) -> Output {
  var reports = List<Figures>()
  while @outbox.pop_front() is some(figures) { reports.push(figures) }
  Output { reports, dismissal: @dismissal }
}
