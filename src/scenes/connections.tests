// Bad lines, long lines, silence, slow readers and shutdown.
import tasks
import server/scenarios { checkpoint, send_sigterm, wait, write_bytes, write_bytes_until }
import ../main { Setup, grid_is_known, long_roster, with_broker }
import ./steps {
  log_in, log_in_subscriber, long_names, no_power, output, reading, receive, send, start, subscribe,
  subscribe_to_many, token_of, wait_until,
}

with scenarios

test "a line that isn't a command closes the connection" {
  with_broker(Setup {}, () => {
    line = each(
      "",
      "hello",
      "login",
      "login a b",
      "subscribe x north 1m",
      "subscribe X! north 1m 1s",
      "subscribe x north soon 1s",
      "combine x north 1m",
      "combine X! north 1m 1s",
      "combine x north + south 1m 1s",
      "resize x 1m",
      "resize X! 1m 1s",
      "resize x 1m soon",
      "resize x north 1m 1s",
      "reading 0 1.5",
      "reading 0 9223372036854775808",
      "login {"x".repeat(600)}",
    )
    reply = write_bytes("a", "{line}\nlogin {token_of("north")}\n", 1s)
    expect reply.bytes() == "bye bad_command\n"
    expect reply.is_closed()
  })
}

test "no other line may be that long, and a group's has an end too" {
  with_broker(long_roster, () => {
    beginning = each(
      "login {"x".repeat(600)}",
      "subscribe a {"x".repeat(600)}",
      "combine a {"x".repeat(7100)}",
    )
    reply = write_bytes("a", beginning + each("", " 1s 1s\n"), 1s)
    expect reply.bytes() == "bye bad_command\n" and reply.is_closed()
  })
}

test "subscribers whose lines take many batches at the same time each get them all" {
  with_broker(long_roster, () => {
    requests = List.filled_by(12, feed => "combine {feed} all 1s 1m\n").join("")
    for i in 0..3 {
      expect send("guest-{i}", requests) == "ok {start}\n".repeat(12)
    }

    wait_until(2.5s)
    parts: List<Text> = [
      "incomplete known=0 energy=0.000",
      no_power,
      "absent={long_names.join("+")}",
    ]
    lines = List.filled_by(12, feed => output("{feed}", -1s, 0s, parts)).join("")
    expect tasks.map_index(3, i => receive("guest-{i}")).all(arrived => arrived == lines)
  })
}

test "a subscriber that stops reading is dismissed without a gap, and delays nobody" {
  with_broker(grid_is_known, () => {
    if each(false, true) { log_in_subscriber("stalled", "grid") }
    subscribe_to_many("stalled")
    subscribe("grid", "x south 1s 1s")
    wait_until(50.5s)
    expect receive("grid").lines().size == 49

    reply = write_bytes_until("stalled", [], 5s, _ => false)
    expect reply.is_closed()
    text = reply.bytes().utf8_lossy()
    lines = text.lines()
    expect lines.size > 2000 and lines.last() == "bye too_slow"
    for i, line in lines[..lines.size - 1] {
      expect line.starts_with("figures feed-{i % 100} {start + (i / 100 - 1) * 1000} ")
    }
  })
}

test "turbines and subscribers may be silent, and nobody else may" {
  with_broker(Setup {}, () => {
    log_in("north")
    subscribe("mechanic", "x north 1h 1m")
    expect receive("loiterer") == ""
    wait(2m)
    expect receive("loiterer") == "bye idle\n"
    expect send("mechanic", "unsubscribe x\n") == "ok\n"
    expect send("north", reading(2m, 1)) == "ok\n"
  })
}

test "a subscriber that has logged in may only be silent if it has a feed" {
  with_broker(grid_is_known, () => {
    for connection in ["a", "b"] { log_in_subscriber(connection, "grid") }
    subscribe("a", "x north 1h 1m")
    wait(2m)
    expect receive("b") == "bye idle\n"
    expect send("a", "unsubscribe x\n") == "ok\n"
    log_in_subscriber("c", "grid")
  })
}

test "a shutdown doesn't wait for an idle client" {
  with_broker(Setup {}, () => {
    _ = send("north", "login {token_of("north")}\n")
    since = checkpoint()
    send_sigterm()
    expect since.exit_codes() == [0]
    expect checkpoint().at - since.at < 1000
    expect receive("north") == "bye shutting_down\n"
  })
}
