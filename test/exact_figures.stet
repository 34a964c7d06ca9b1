// Runs the built broker on real sockets and the real clock, with its whole quota of feeds and ten
// turbines at their fastest. Each line of figures is compared with the readings that were sent.
import ./built { Peer }
import ./follower { Follower, check_lines }

const turbine_count = 10
const subscriber_count = 100
const feeds_each = 100
const published_seconds = 4

fn watts_of(turbine: Int, time: Int) -> Int { (time * 7919 + turbine * 104_729) % 1_000_003 - 5000 }

// Turbine 0 loses one reading in every other second.
fn is_sent(turbine: Int, time: Int, first_second: Int) -> Bool {
  is_lost = turbine == 0 and time % 2000 == 500
  0 <= time - first_second * 1000 < published_seconds * 1000 and not is_lost
}

// A feed's source is a turbine's number, and the number after the last turbine's means all of them.
fn source_of(feed: Int) -> Int { feed % (turbine_count + 1) }

fn length_of(feed: Int) -> Int { 1 + feed % 3 }

fn step_of(feed: Int) -> Int { 1 + feed / 50 }

// A half thousandth rounds away from zero.
fn average_of(watts: [Int]) -> Text {
  if watts.is_empty() { return "none" }
  thousandths = (watts.sum().abs() * 2000 / watts.size + 1) / 2
  sign = if watts.sum() < 0 and thousandths > 0 { "-" } else { "" }
  "{sign}{thousandths / 1000}.{(thousandths % 1000).zero_pad(3)}"
}

fn expected_line(feed: Int, end: Int, first_second: Int) -> Text {
  start = end - length_of(feed) * 1000
  var watts = List<Int>(), missing = 0
  for turbine in 0..turbine_count {
    if source_of(feed) != turbine and source_of(feed) != turbine_count { continue }
    for time in start..end {
      if is_sent(turbine, time, first_second) {
        watts.push(watts_of(turbine, time))
      } else {
        missing += 1
      }
    }
  }

  mark = if missing == 0 { "complete" } else { "incomplete" }
  peak = watts.max().map(highest => "{highest}") else "none"
  "figures {feed} {start} {end} {mark} count={watts.size} missing={missing}"
    + " total={watts.sum()} peak={peak} average={average_of(watts)}"
}

fn subscribe() -> Peer {
  var subscriber = Peer()
  for feed in 0..feeds_each {
    source = if source_of(feed) == turbine_count { "all" } else { "t{source_of(feed)}" }
    subscriber.send("subscribe {feed} {source} {length_of(feed)}s {step_of(feed)}s\n")
  }

  subscriber
}

fn publish(turbine: Int, first_second: Int) {
  var peer = Peer.logged_in(turbine)
  for second in first_second..first_second + published_seconds {
    peer.publish_second(second, time => {
      if is_sent(turbine, time, first_second) { watts_of(turbine, time) } else { none }
    })
  }
}

fn run_farm() {
  var subscribers = List.filled_by(subscriber_count, _ => subscribe())

  // The readings are sent well ahead of their time, so that none is late on a slow machine.
  first_second = Clock.now().seconds() + 10
  for turbine in 0..turbine_count { publish(turbine, first_second) }

  last_end = (first_second + published_seconds) * 1000
  lines = check_lines(edit subscribers, Follower("figures", step_of), last_end, (feed, end) => {
    expected_line(feed, end, first_second)
  })

  if not lines.any(line => line.contains(" complete ")) { panic("no window was complete") }
}

fn main() {
  built.with_broker(built.Setup { turbine_count, grace: 1s }, run_farm)
}
