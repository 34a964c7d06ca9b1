// Follows a subscriber's feeds for the scripts in this folder, so that each window has to arrive
// once, and in order. Times are in milliseconds.
import ./built { Peer }

// Returns END from the reply `ok END`.
pub fn end_in(reply: Str) -> Int {
  reply.trim_prefix("ok ").to_int() else panic("a subscriber got {reply}")
}

// The subscriber has asked for a hundred feeds, named by their numbers, and not read the replies.
pub type Follower {
  kind: Text,  // The first word of their lines.
  steps: List<Int>,
  next_ends: List<Int> = [],
}

pub fn Follower.new(kind: Str, seconds_per_step: fn(Int) -> Int) -> Follower {
  Follower { kind, steps: List.filled_by(100, feed => 1000 * seconds_per_step(feed)) }
}

// `end` is where the feed's window is due to end, which the caller has to check against the line.
pub type Arrival = window(line: Text, feed: Int, end: Int) | other(line: Text)

// Reads on to the next line that isn't a feed's `ok END`.
pub fn Follower.next(edit self, edit subscriber: Peer) -> Arrival {
  loop {
    line = subscriber.next_line()
    match line.words().list() {
      ["ok", _] => @next_ends.push(end_in(line))
      [kind, name, ..] if kind == @kind => {
        feed = name.to_int() else panic("no feed in {line}")
        end = @next_ends[feed]
        @next_ends[feed] += @steps[feed]
        return :window(line, feed, end)
      }
      else => return :other(line)
    }
  }
}

fn Follower.is_owed_before(self, time: Int) -> Bool {
  @next_ends.size < @steps.size or @next_ends.any(end => end < time)
}

// Reads the lines of `Peer.with_busy_feeds` as they come, up to `until`.
pub fn watch_busy_feeds(edit subscriber: Peer, until: Moment) {
  var follower = Follower("output", _ => 1)
  while follower.is_owed_before(until.ms()) {
    match follower.next(edit subscriber) {
      :window(line, feed, end) => if not line.starts_with("output {feed} {end - 1000} {end} ") {
        panic("{end} was due")
      }
      :other("error unknown_feed") => {}
      :other("bye too_slow") => panic("a subscriber who reads at once was dismissed as too slow")
      :other(line) => panic("a subscriber who reads at once got {line}")
    }
  }
}

// Compares each whole line with `line_for(feed, end)`, for the windows that end by `last_end`. All
// the subscribers have the same feeds, so each line is worked out once. Returns those lines.
pub fn check_lines(
  edit subscribers: [Peer],
  feeds: Follower,
  last_end: Int,
  line_for: fn(Int, Int) -> Text,
) -> List<Text> {
  var expected = Map<(Int, Int), Text>()
  for edit subscriber in subscribers {
    var follower = copy feeds
    while follower.is_owed_before(last_end + 1) {
      match follower.next(edit subscriber) {
        :window(line, feed, end) => {
          wanted = expected.get_or_insert_by((feed, end), () => line_for(feed, end))
          if line != wanted { panic("got {line} in place of {wanted}") }
        }
        :other(line) => panic("a subscriber got {line}")
      }
    }
  }

  expected.values()
}

// Reads so many windows of a subscriber's only feed, which is `x` with a length and step of `1s`.
pub fn watch_one_feed(edit subscriber: Peer, kind: Str, first_end: Int, count: Int) {
  for end in first_end..first_end + count * 1000 by 1000 {
    line = subscriber.next_line()
    if not line.starts_with("{kind} x {end - 1000} {end} ") { panic("the reader got {line}") }
  }
}
