// Runs the built broker with lines of 20 KB, and as many subscribers that stop reading them as it
// lets in. Their queues' lines would fill its memory twice over. One that reads again at last has
// to get all that was waiting, without a gap.
import exec
import ./built { Peer }
import ./follower { Follower, end_in, watch_one_feed }

const silent_turbines = built.longest_names(300)
const stalled_count = 95
const watched_seconds = 35

// Returns false if there's no room for the subscriber.
fn ask_for_feeds(edit subscriber: Peer) -> Bool {
  if subscriber.ask("unsubscribe x") == "bye full" { return false }
  subscriber.send(built.longest_names(100).map(name => "combine {name} all 1s 1s\n").join(""))
  true
}

fn catch_up(edit subscriber: Peer) {
  rest = "incomplete known=0 energy=0.000 average=none peak=none peak_at=none low=none low_at=none"
    + " absent=t0+{silent_turbines.join("+")}"
  var follower = Follower("output", _ => 1), count = 0
  loop {
    match follower.next(edit subscriber) {
      :window(line, feed, end) => {
        wanted = "output {feed.zero_pad(64)} {end - 1000} {end} {rest}"
        if line != wanted { panic("{end} was due, not {line}") }
        count += 1
        if count > 100 * (watched_seconds + 10) { panic("the latecomer wasn't dismissed") }
      }
      :other("bye too_slow") if count > 2000 => return
      :other(line) => panic("after {count} lines, the latecomer got {line}")
    }
  }
}

fn main() {
  memory = exec.Variable { name: "STET_MEMORY", value: "1200M" }
  built.with_broker(built.Setup { silent_turbines, env: [memory] }, () => {
    var grid = Peer(), latecomer = Peer(), stalled = List<Peer>()
    _ = grid.ask("unsubscribe x")
    if not ask_for_feeds(edit latecomer) { panic("the latecomer was refused") }
    for _ in 0..stalled_count {
      var subscriber = Peer.with_small_buffers()
      if ask_for_feeds(edit subscriber) { stalled.push(subscriber) }
    }

    if stalled.size < 65 { panic("only {stalled.size} subscribers got in") }
    first_end = end_in(grid.ask("combine x t0 1s 1s"))
    watch_one_feed(edit grid, "output", first_end, watched_seconds)

    catch_up(edit latecomer)
    _ = Peer.logged_in(0)
  })
}
