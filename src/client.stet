// One connection's feeds, and the figures that it has yet to be sent.
import shared_state { Queue, Visitor }
import ./refusal { Refusal }
import ./series { Figures }

pub type Client {
  pub readonly sources: Map<Text, Text> = Map(),  // The source of each feed, by the feed's name.
  outbox: Queue<Figures> = Queue(),
}

pub fn Client.new() -> Client { Client {} }

pub fn Client.visit_tables(edit self, edit visitor: Visitor) { @outbox.visit(edit visitor) }

pub fn Client.add_feed(edit self, name: Str, source: Str) {
  if @sources.has(name) { fail Refusal.feed_exists }
  @sources[name] = source
}

// Returns the feed's source. Its unsent figures go too, or they could pass for those of a later
// feed with the same name.
pub fn Client.remove_feed(edit self, name: Str) -> Text {
  source = @sources.swap_remove(name) else panic("the client has this feed")
  @outbox.retain(figures => figures.feed.name != name)
  source
}

pub fn Client.deliver(edit self, take figures: Figures) { @outbox.push_back(figures) }

pub fn Client.has_output(self) -> Bool { not @outbox.is_empty() }

pub fn Client.take_output(edit self) -> List<Figures> {
  var output = List<Figures>()
  while @outbox.pop_front() is some(figures) { output.push(figures) }
  output
}
