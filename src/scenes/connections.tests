// Bad lines, long lines, silence, slow readers and shutdown.
import net
import tasks
import server/scenarios { checkpoint, send_sigterm, wait, write_bytes, write_bytes_until }
import ../main { Setup, grid_is_known, long_roster, with_broker }
import ./steps {
  ask, combine, figures, log_in, log_in_subscriber, long_names, no_power, output, reading, receive,
  send, start, subscribe, subscribe_to_many, token_of, wait_until,
}

with scenarios

test "a line that isn't a command closes the connection" {
  with_broker(Setup {}, () => {
    line = each(
      "",
      "hello",
      "login",
      "login a b",
      "subscribe x north 1m",
      "subscribe X! north 1m 1s",
      "subscribe x north soon 1s",
      "combine x north 1m",
      "combine X! north 1m 1s",
      "combine x north + south 1m 1s",
      "resize x 1m",
      "resize X! 1m 1s",
      "resize x 1m soon",
      "resize x north 1m 1s",
      "reading 0 1.5",
      "reading 0 9223372036854775808",
      "login {"x".repeat(600)}",
    )
    reply = write_bytes("a", "{line}\nlogin {token_of("north")}\n", 1s)
    expect reply.bytes() == "bye bad_command\n"
    expect reply.is_closed()
  })
}

test "a line may have 512 bytes and a name 64, and it has to be UTF-8" {
  with_broker(Setup {}, () => {
    expect ask("a", "unsubscribe x".pad_end(512)) == "error unknown_feed"
    expect ask("b", "unsubscribe x".pad_end(513)) == "bye bad_command"
    expect ask("c", "subscribe {"x".repeat(64)} all 1s 1s") == "ok {start}"
    expect ask("d", "subscribe {"x".repeat(65)} all 1s 1s") == "bye bad_command"
    expect write_bytes("e", concat(["unsubscribe ", [0xFF], "\n"]), 1s).bytes()
      == "bye bad_command\n"
  })
}

test "only a `combine` may have a longer line, and that has an end too" {
  with_broker(long_roster, () => {
    beginning = each(
      "login {"x".repeat(600)}",
      "subscribe a {"x".repeat(600)}",
      "combine a {"x".repeat(7100)}",
    )
    reply = write_bytes("a", beginning + each("", " 1s 1s\n"), 1s)
    expect reply.bytes() == "bye bad_command\n" and reply.is_closed()
  })
}

test "subscribers whose lines take many batches at the same time each get them all" {
  with_broker(long_roster, () => {
    requests = List.filled_by(12, feed => "combine {feed} all 1s 1m\n").join("")
    for i in 0..3 {
      expect send("guest-{i}", requests) == "ok {start}\n".repeat(12)
    }

    wait_until(2.5s)
    parts: List<Text> = [
      "incomplete known=0 energy=0.000",
      no_power,
      "absent={long_names.join("+")}",
    ]
    lines = List.filled_by(12, feed => output("{feed}", -1s, 0s, parts)).join("")
    expect tasks.map_index(3, i => receive("guest-{i}")).all(arrived => arrived == lines)
  })
}

// Sends text on a new connection and closes its sending side. Returns all that arrives before the
// broker closes it.
fn send_and_finish(text: Str) -> Text {
  socket = net.connect("127.0.0.1", 8090) catch _ { panic("the broker isn't listening") }
  expect Net.write(socket, text) == :sent
  Net.shutdown(socket)

  var arrived = List<u8>()
  while Net.read(socket, edit arrived, 4096) is :ok(_) {}
  arrived.utf8_lossy()
}

test "a reading that's cut short by a closed connection doesn't count" {
  with_broker(Setup.listing(["north=500ms", "south=250ms"]), () => {
    log_in_subscriber("grid", "grid")
    subscribe("grid", "a north 1s 1s")
    unfinished = reading(1.5s, 12).trim_end()
    expect send_and_finish("login {token_of("north")}\n" + reading(1s, 7) + unfinished)
      == "ok north 500\nok\n"
    log_in("north")
    expect send("north", reading(1.5s, 12_345)) == "ok\n"

    wait_until(4.5s)
    rest = "complete count=2 missing=0 total=12352 peak=12345 average=6176.000"
    expect receive("grid").ends_with(figures("a", 1s, 2s, rest))
  })
}

test "a connection that closes its sending side gets all its replies, and loses its feeds" {
  with_broker(Setup.listing(List.filled_by(33, i => "t{i}=1s")), () => {
    requests = List.filled_by(32, i => "combine g{i} t{i} 1h 1h\n").join("")
    expect send_and_finish(requests) == "ok {start + (59m + 1h).ms()}\n".repeat(32)
    combine("other", "x t32 1h 1h")
  })
}

test "a subscriber that stops reading is dismissed without a gap, and delays nobody" {
  with_broker(grid_is_known, () => {
    if each(false, true) { log_in_subscriber("stalled", "grid") }
    subscribe_to_many("stalled")
    subscribe("grid", "x south 1s 1s")
    wait_until(50.5s)
    expect receive("grid").lines().size == 49

    reply = write_bytes_until("stalled", [], 5s, _ => false)
    expect reply.is_closed()
    text = reply.bytes().utf8_lossy()
    lines = text.lines()
    expect lines.size > 2000 and lines.last() == "bye too_slow"
    for i, line in lines[..lines.size - 1] {
      expect line.starts_with("figures feed-{i % 100} {start + (i / 100 - 1) * 1000} ")
    }
  })
}

test "turbines and subscribers may be silent, and nobody else may" {
  with_broker(Setup {}, () => {
    log_in("north")
    subscribe("mechanic", "x north 1h 1m")
    expect receive("loiterer") == ""
    wait(2m)
    expect receive("loiterer") == "bye idle\n"
    expect send("mechanic", "unsubscribe x\n") == "ok\n"
    expect send("north", reading(2m, 1)) == "ok\n"
  })
}

test "a subscriber that has logged in may only be silent if it has a feed" {
  with_broker(grid_is_known, () => {
    for connection in ["a", "b"] { log_in_subscriber(connection, "grid") }
    subscribe("a", "x north 1h 1m")
    wait(2m)
    expect receive("b") == "bye idle\n"
    expect send("a", "unsubscribe x\n") == "ok\n"
    log_in_subscriber("c", "grid")
  })
}

test "a shutdown doesn't wait for an idle client" {
  with_broker(Setup {}, () => {
    _ = send("north", "login {token_of("north")}\n")
    since = checkpoint()
    send_sigterm()
    expect since.exit_codes() == [0]
    expect checkpoint().at - since.at < 1000
    expect receive("north") == "bye shutting_down\n"
  })
}
