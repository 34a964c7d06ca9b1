// Runs the built broker on real sockets and the real clock, with its whole quota of feeds and ten
// turbines at their fastest. Each line of figures is compared with the readings that were sent.
import ./built { Peer }

const turbine_count = 10
const subscriber_count = 100
const feeds_each = 100
const published_seconds = 4

fn watts_of(turbine: Int, time: Int) -> Int { (time * 7919 + turbine * 104_729) % 1_000_003 - 5000 }

// Turbine 0 loses one reading in every other second.
fn is_sent(turbine: Int, time: Int, first_second: Int) -> Bool {
  is_lost = turbine == 0 and time % 2000 == 500
  0 <= time - first_second * 1000 < published_seconds * 1000 and not is_lost
}

// A feed's source is a turbine's number, and the number after the last turbine's means all of them.
fn source_of(feed: Int) -> Int { feed % (turbine_count + 1) }

fn length_of(feed: Int) -> Int { 1 + feed % 3 }

fn step_of(feed: Int) -> Int { 1 + feed / 50 }

// A half thousandth rounds away from zero.
fn average_of(watts: [Int]) -> Text {
  if watts.is_empty() { return "none" }
  thousandths = (watts.sum().abs() * 2000 / watts.size + 1) / 2
  sign = if watts.sum() < 0 and thousandths > 0 { "-" } else { "" }
  "{sign}{thousandths / 1000}.{(thousandths % 1000).zero_pad(3)}"
}

fn expected_line(feed: Int, end: Int, first_second: Int) -> Text {
  start = end - length_of(feed) * 1000
  var watts = List<Int>(), missing = 0
  for turbine in 0..turbine_count {
    if source_of(feed) != turbine and source_of(feed) != turbine_count { continue }
    for time in start..end {
      if is_sent(turbine, time, first_second) {
        watts.push(watts_of(turbine, time))
      } else {
        missing += 1
      }
    }
  }

  mark = if missing == 0 { "complete" } else { "incomplete" }
  peak = watts.max().map(highest => "{highest}") else "none"
  "figures {feed} {start} {end} {mark} count={watts.size} missing={missing}"
    + " total={watts.sum()} peak={peak} average={average_of(watts)}"
}

fn subscribe() -> Peer {
  var subscriber = Peer()
  for feed in 0..feeds_each {
    source = if source_of(feed) == turbine_count { "all" } else { "t{source_of(feed)}" }
    subscriber.send("subscribe {feed} {source} {length_of(feed)}s {step_of(feed)}s\n")
  }

  subscriber
}

fn publish(turbine: Int, first_second: Int) {
  var peer = Peer.logged_in(turbine)
  for second in first_second..first_second + published_seconds {
    peer.publish_second(second, time => {
      if is_sent(turbine, time, first_second) { watts_of(turbine, time) } else { none }
    })
  }
}

// Reads until each feed has had a window that ends after the last reading. `expected` holds the
// lines that have been worked out, since all subscribers have the same feeds.
fn check_figures(edit subscriber: Peer, first_second: Int, edit expected: Map<(Int, Int), Text>) {
  var next_ends = List<Int>()
  last_end = (first_second + published_seconds) * 1000
  while next_ends.size < feeds_each or next_ends.any(end => end <= last_end) {
    line = subscriber.next_line()
    match line.words().list() {
      ["ok", end] => next_ends.push(end.to_int() else panic("no time in {line}"))
      ["figures", name, ..] => {
        feed = name.to_int() else panic("no feed in {line}")
        end = next_ends[feed]
        wanted =
          expected.get_or_insert_by((feed, end), () => expected_line(feed, end, first_second))
        if line != wanted { panic("got {line} in place of {wanted}") }
        next_ends[feed] += step_of(feed) * 1000
      }
      else => panic("a subscriber got {line}")
    }
  }
}

fn run_farm() {
  var subscribers = List.filled_by(subscriber_count, _ => subscribe())

  // The readings are sent well ahead of their time, so that none is late on a slow machine.
  first_second = Clock.now().seconds() + 10
  for turbine in 0..turbine_count { publish(turbine, first_second) }

  var expected = Map<(Int, Int), Text>()
  for edit subscriber in subscribers { check_figures(edit subscriber, first_second, edit expected) }
  if not expected.any((_, line) => line.contains(" complete ")) { panic("no window was complete") }
}

fn main() {
  built.with_broker(built.Setup { turbine_count, grace: 1s }, run_farm)
}
