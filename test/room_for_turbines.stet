// Runs the built broker with few file descriptors, and more subscribers than those. A turbine that
// comes after them still has to get in.
import exec
import ./built { Peer }

const file_limit = 512
const crowd_size = 600

fn main() {
  limit = exec.ResourceLimit { resource: :files, soft: file_limit, hard: file_limit }
  built.with_broker(built.Setup { limits: [limit] }, () => {
    var subscribers = List<Peer>()
    for _ in 0..crowd_size {
      var subscriber = Peer()
      reply = subscriber.ask("subscribe x t0 1h 1h")
      if reply.starts_with("ok ") {
        subscribers.push(subscriber)
      } else if reply != "bye full" {
        panic("a subscriber got {reply}")
      }
    }

    if subscribers.size < file_limit / 3 { panic("only {subscribers.size} subscribers got in") }
    _ = Peer.logged_in(0)
  })
}
