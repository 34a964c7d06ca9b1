// What the scenes of several subjects send to the broker, and expect back.
import net
import server/scenarios { checkpoint, wait, write_bytes, write_bytes_until }

// Each scene begins at this time, in milliseconds. It's 2027-03-01 09:01 UTC.
pub const start = 1_803_891_660_000

pub fn wait_until(offset: Duration) { wait(Duration.from_ms(start - checkpoint().at) + offset) }

pub fn token_of(turbine: Str) -> Text { "{turbine}-0123456789abcdef" }

// The value of a variable that gives each name its own token.
pub fn tokens_for(names: [Str]) -> Text { names.map(name => "{name}:{token_of(name)}").join(",") }

// Sends text on the named connection, which stays open, and returns what arrives at once.
pub fn send(connection: Str, text: Str) -> Text {
  write_bytes(connection, text, 200ms).bytes().utf8_lossy()
}

pub fn receive(connection: Str) -> Text { send(connection, "") }

// Sends a command, and returns its reply apart from the figures that came with it.
pub fn ask(connection: Str, request: Str) -> Text {
  send(connection, "{request}\n").lines().filter(line => not line.starts_with("figures ")).join("")
}

// Logs a turbine in, on a connection that has its name.
pub fn log_in(turbine: Str) {
  expect send(turbine, "login {token_of(turbine)}\n").starts_with("ok {turbine} ")
}

pub fn log_in_subscriber(connection: Str, name: Str) {
  expect send(connection, "login {token_of(name)}\n") == "ok {name} subscriber\n"
}

// Local addresses aren't limited. An address is read twice for a connection, and once for a login.
pub fn come_from_public_address(connections: Int, logins: Int, address: u32 = 7) {
  for _ in 0..2 * connections + logins {
    Net.peer_key.answer_next(net.PeerKey { network: address, subnet: address, is_public: true })
  }
}

pub fn reading(offset: Duration, watts: Int) -> Text { "reading {start + offset.ms()} {watts}\n" }

pub fn subscribe(connection: Str, request: Str) {
  expect send(connection, "subscribe {request}\n").starts_with("ok ")
}

pub fn combine(connection: Str, request: Str) {
  expect send(connection, "combine {request}\n").starts_with("ok ")
}

// Subscribes to as many feeds as a connection may have, each with a window every second.
pub fn subscribe_to_many(connection: Str) {
  requests = List.filled_by(100, i => "subscribe feed-{i} south 1s 1s\n").join("")
  expect send(connection, requests).count("ok ") == 100
}

pub fn hold_feeds(connections: Int) {
  requests = List.filled_by(100, i => "subscribe feed-{i} south 24h 24h\n").join("")
  for i in 0..connections { expect send("client-{i}", requests).count("ok ") == 100 }
}

pub fn hold_every_feed() { hold_feeds(connections: 100) }

// The line for a feed's window, whose ends are counted from the start of the scene.
pub fn figures(name: Str, from: Duration, to: Duration, rest: Str) -> Text {
  "figures {name} {start + from.ms()} {start + to.ms()} {rest}\n"
}

pub fn output(name: Str, from: Duration, to: Duration, parts: [Text]) -> Text {
  "output {name} {start + from.ms()} {start + to.ms()} {parts.join(" ")}\n"
}

pub fn extremes(peak: i128, peak_at: Duration, low: i128, low_at: Duration) -> Text {
  "peak={peak} peak_at={start + peak_at.ms()} low={low} low_at={start + low_at.ms()}"
}

pub const no_power = "average=none peak=none peak_at=none low=none low_at=none"

// Reads each line as it comes, until `subscribe_to_many`'s feeds have had their windows up to
// `end`. Returns how long that took, and expects each window once, in order.
pub fn follow_many(connection: Str, end: Duration, requests: Str = "") -> Duration {
  since = checkpoint()
  last = "figures feed-99 {start + (end - 1s).ms()} "
  reply = write_bytes_until(connection, requests, 1m, got => got.bytes().contains(last))
  took = Duration.from_ms(checkpoint().at - since.at)

  text = reply.bytes().utf8_lossy()
  lines = text.lines().filter(line => line != "error unknown_feed")
  expect not reply.is_closed() and lines.size >= 100 * (end.seconds() + 1)
  for i, line in lines {
    expect line.starts_with("figures feed-{i % 100} {start + (i / 100 - 1) * 1000} ")
  }

  took
}

pub const long_names: List<Text> = List.filled_by(100, i => i.zero_pad(64))
