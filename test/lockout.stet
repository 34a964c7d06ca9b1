// Runs the built broker while strangers hold every feed, every guest's place and, in silence, every
// other slot. Each subscriber with a token still has to get in twice, and be sent all its figures.
import exec
import ./built { Peer }

const file_limit = 512
const subscriber_count = 5

// Returns how many of a connection's hundred feeds it got, or none if it had no place.
fn ask_for_feeds(edit peer: Peer, window: Str) -> Int? {
  var count = 0
  for feed in 0..100 {
    var reply = peer.ask("subscribe {feed} all {window} {window}")
    while reply.starts_with("figures ") { reply = peer.next_line() }
    if reply == "bye full" { return none }
    if reply == "error too_many_feeds" { break }
    if not reply.starts_with("ok ") { panic("a subscription got {reply}") }
    count += 1
  }

  count
}

fn gather_strangers() -> List<Peer> {
  var strangers = List<Peer>(), held = 0
  loop {
    var stranger = Peer()
    count = ask_for_feeds(edit stranger, "24h") else break
    held += count
    strangers.push(stranger)
  }

  if held != 10_000 { panic("strangers got {held} feeds") }
  while strangers.size < file_limit { strangers.push(Peer()) }
  strangers
}

fn wait_for_every_feed(edit peer: Peer) {
  var names = Set<Text>()
  while names.size < 100 {
    line = peer.next_line()
    ["figures", name, ..] = line.words().list() else panic("a subscriber got {line}")
    names.add(name)
  }
}

fn main() {
  limit = exec.ResourceLimit { resource: :files, soft: file_limit, hard: file_limit }
  built.with_broker(built.Setup { subscriber_count, limits: [limit] }, () => {
    _strangers = gather_strangers()
    var known = List.filled_by(2 * subscriber_count, i => Peer.known_subscriber(i / 2))
    for edit peer in known {
      if ask_for_feeds(edit peer, "2s") != 100 { panic("a known subscriber was refused a feed") }
    }

    _turbine = Peer.logged_in(0)
    for edit peer in known { wait_for_every_feed(edit peer) }
  })
}
