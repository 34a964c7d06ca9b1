// Runs the built broker with little memory, and as many subscribers that stop reading as it lets
// in. One that does read has to keep getting its figures while their queues fill.
import exec
import ./built { Peer }
import ./follower { end_in, watch_one_feed }

const stalled_count = 95
const watched_seconds = 30

// Each has all the feeds that it may, with the longest names. Returns none if there's no room.
fn stall() -> Peer? {
  requests = List.filled_by(100, feed => "subscribe {feed.zero_pad(64)} t0 1s 1s")
  var subscriber = Peer.with_small_buffers()
  for request in requests {
    reply = subscriber.ask(request)
    if reply == "bye full" { return none }
    if reply.starts_with("error ") { panic("a subscriber got {reply}") }
  }

  subscriber
}

fn main() {
  setup = built.Setup { env: [exec.Variable { name: "STET_MEMORY", value: "32M" }] }
  built.with_broker(setup, () => {
    var grid = Peer()
    first_end = end_in(grid.ask("subscribe x t0 1s 1s"))
    stalled = List.filled_by(stalled_count, _ => stall())
    if stalled.count(each => each is not none) < 8 { panic("too few subscribers got in") }

    watch_one_feed(edit grid, "figures", first_end, watched_seconds)
    _ = Peer.logged_in(0)
  })
}
