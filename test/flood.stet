// Runs the built broker while guests subscribe and unsubscribe as fast as it lets them. None of a
// punctual turbine's readings may be late.
import ./built { Peer }

const flooder_count = 300
const published_seconds = 10

// A subscription costs the most when its source has nearly all the feeds that there may be.
fn hold_feeds() -> Peer {
  var holder = Peer()
  holder.send(List.filled_by(100, feed => "subscribe {feed} all 24h 24h\n").join(""))
  for _ in 0..100 {
    if not holder.next_line().starts_with("ok ") { panic("a subscription was refused") }
  }

  holder
}

fn main() {
  built.with_broker(built.Setup {}, () => {
    var turbine = Peer.logged_in(0)
    _holders = List.filled_by(90, _ => hold_feeds())
    var flooders = List.filled_by(flooder_count, _ => Peer())
    for edit flooder in flooders {
      flooder.send("subscribe x all 1h 1h\nunsubscribe x\n".repeat(1500))
    }

    first_second = Clock.now().seconds()
    for second in first_second..first_second + published_seconds {
      turbine.send(List.filled_by(1000, i => "reading {second * 1000 + i} 5\n").join(""))
      for _ in 0..1000 {
        reply = turbine.next_line()
        if reply != "ok" { panic("a reading got {reply}") }
      }
    }
  })
}
