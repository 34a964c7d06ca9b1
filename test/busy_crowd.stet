// Runs the built broker while 8,000 strangers send commands without waiting for replies. A
// subscriber whose own commands wait among theirs still has to get every window after a pause.
import exec
import tasks
import ./built { Peer }

const crowd_size = 8000

fn gather_crowd() -> List<Peer> {
  var crowd = List.filled_by(crowd_size, _ => Peer())
  for edit stranger in crowd {
    reply = stranger.ask("unsubscribe x")
    if reply != "error unknown_feed" { panic("a stranger got {reply}") }
  }

  for edit stranger in crowd { stranger.send("unsubscribe x\n".repeat(400)) }
  crowd
}

fn main() {
  memory = exec.Variable { name: "STET_MEMORY", value: "24G" }
  built.with_process(built.Setup { env: [memory] }, broker => {
    var guest = Peer().with_busy_feeds()
    _crowd = gather_crowd()
    guest.send("unsubscribe x\n".repeat(400))
    _ = tasks.all(
      () => guest.watch_busy_feeds(Clock.now() + 27s),
      () => {
        _ = tasks.sleep(2s)
        built.pause(broker, 25s)
      },
    )
  })
}
