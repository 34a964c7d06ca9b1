// Runs the built broker while guests subscribe and unsubscribe as fast as it lets them. None of a
// punctual turbine's readings may be late.
import ./built { Peer }

const flooder_count = 300
const published_seconds = 10

fn main() {
  built.with_broker(built.Setup {}, () => {
    var turbine = Peer.logged_in(0)

    // A subscription costs the most when its source has nearly all the feeds that there may be.
    _holders = List.filled_by(90, _ => Peer.holding_feeds(100))
    var flooders = List.filled_by(flooder_count, _ => Peer())
    for edit flooder in flooders {
      flooder.send("subscribe x all 1h 1h\nunsubscribe x\n".repeat(1500))
    }

    first_second = Clock.now().seconds()
    for second in first_second..first_second + published_seconds {
      turbine.publish_second(second, _ => 5)
    }
  })
}
