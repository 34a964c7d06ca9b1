// Runs the built broker with its whole quota of feeds on one source, while strangers resize theirs
// to day-long windows as fast as it lets them. No reading may be late, and a mechanic who keeps
// resizing has to get each window once, with the figures of its readings.
import tasks
import ./built { Peer }
import ./follower { end_in }

const published_seconds = 10

// Each reading has as many watts as there are whole seconds since `first_second`.
fn publish(first_second: Int) {
  var turbine = Peer.logged_in(0)
  for watts in 0..published_seconds {
    second = first_second + watts
    built.sleep_until(second)
    turbine.publish_second(second, _ => watts)
  }
}

fn is_right(line: Str, length: Int, end: Int, first_second: Int) -> Bool {
  watts = List
    .filled_by(length, i => end - length + i - first_second)
    .filter(each => 0 <= each < published_seconds)
  mark = if watts.size == length { "complete" } else { "incomplete" }
  line.starts_with(
    "figures x {(end - length) * 1000} {end * 1000} {mark} count={watts.size * 1000}"
      + " missing={(length - watts.size) * 1000} total={watts.sum() * 1000} "
  )
}

// Shortens the feed by a second after every other window. Returns its last length.
fn watch(edit mechanic: Peer, first_end: Int, first_second: Int) -> Int {
  var length = 5, asked = length, end = first_end
  var change_at: Int? = none
  while end <= first_second + published_seconds {
    line = mechanic.next_line()
    if line.starts_with("ok ") {
      change_at = end_in(line) / 1000
      continue
    }

    if change_at == end { length = asked }
    if not is_right(line, length, end, first_second) { panic("the mechanic got {line}") }
    end += 1
    if end % 2 == 0 and asked == length and length > 1 {
      asked -= 1
      mechanic.send("resize x {asked}s 1s\n")
    }
  }

  length
}

fn main() {
  built.with_broker(built.Setup {}, () => {
    var mechanic = Peer()
    var holders = List.filled_by(100, i => Peer.holding_feeds(if i == 0 { 99 } else { 100 }))
    first_end = end_in(mechanic.ask("subscribe x all 5s 1s")) / 1000
    for edit holder in holders {
      holder.send("resize 98 24h 1s\nresize 98 23h 1s\n".repeat(350))
    }

    first_second = Clock.now().seconds() + 1
    (length, _) =
      tasks.all(() => watch(edit mechanic, first_end, first_second), () => publish(first_second))
    if length == 5 { panic("the mechanic's feed was never resized") }
  })
}
