// Runs the built broker while 8,000 strangers send commands without waiting for replies. A
// subscriber whose own commands wait among theirs still has to get every window after a pause. One
// who logs in has to get its feeds promptly, and can't make a reading late by flooding too.
import exec
import tasks
import ./built { Peer }
import ./follower { watch_busy_feeds }

const crowd_size = 8000

fn gather_crowd() -> List<Peer> {
  var crowd = List.filled_by(crowd_size, _ => Peer())
  for edit stranger in crowd {
    reply = stranger.ask("unsubscribe x")
    if reply != "error unknown_feed" { panic("a stranger got {reply}") }
  }

  for edit stranger in crowd { stranger.send("unsubscribe x\n".repeat(400)) }
  crowd
}

fn bring_operator() -> Peer {
  var operator = Peer.known_subscriber(0)
  operator.send(List.filled_by(100, feed => "subscribe {feed} all 1h 1h\n").join(""))
  answered = tasks.within(
    2s,
    () => for _ in 0..100 {
      reply = operator.next_line() catch _ { return }
      if not reply.starts_with("ok ") { panic("the operator got {reply}") }
    },
  )

  if answered is :cut_short(_) { panic("the operator had to wait for its feeds") }
  operator
}

fn publish_for(seconds: Int) {
  var turbine = Peer.logged_in(0)
  first_second = Clock.now().seconds()
  for second in first_second..first_second + seconds {
    built.sleep_until(second)
    turbine.publish_second(second, _ => 5)
  }
}

fn main() {
  memory = exec.Variable { name: "STET_MEMORY", value: "24G" }
  built.with_process(built.Setup { subscriber_count: 1, env: [memory] }, broker => {
    var guest = Peer().with_busy_feeds()
    _crowd = gather_crowd()
    guest.send("unsubscribe x\n".repeat(400))
    var operator = bring_operator()
    operator.send("unsubscribe 0\nsubscribe 0 all 1h 1h\n".repeat(3000))
    _ = tasks.all(
      () => watch_busy_feeds(edit guest, Clock.now() + 29s),
      () => {
        publish_for(seconds: 4)
        built.pause(broker, 25s)
      },
    )
  })
}
