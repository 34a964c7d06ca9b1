// Pauses the built broker for half a minute, while strangers hold all of its feeds but the
// operator's, and ten of them have stopped reading. The operator reads each line as it comes, and
// has to get every window of every feed, once and in order.
import tasks
import ./built { Peer }
import ./follower { watch_busy_feeds }

fn main() {
  setup = built.Setup { silent_turbines: built.longest_names(40), subscriber_count: 1 }
  built.with_process(setup, broker => {
    readers = List.filled_by(89, _ => Peer().with_busy_feeds())
    _stalled = List.filled_by(10, _ => Peer.with_small_buffers().with_busy_feeds())
    var operator = Peer.known_subscriber(0).with_busy_feeds()
    tasks.cancel_when(
      () => watch_busy_feeds(edit operator, Clock.now() + 36s),
      () => {
        _ = tasks.all(
          () => tasks.each_index(readers.size, i => readers[i].discard_all()),
          () => {
            _ = tasks.sleep(4s)
            built.pause(broker, 30s)
          },
        )

        _ = tasks.sleep(forever)
      },
    )
  })
}
