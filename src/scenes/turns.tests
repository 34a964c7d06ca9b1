// How connections share the broker when they send many commands.
import tasks
import server/scenarios { checkpoint, send_sigterm, wait, write_bytes_until }
import ../main { Setup, long_roster, with_broker }
import ./steps {
  figures, log_in_subscriber, reading, receive, subscribe, token_of, tokens_for, wait_until,
}

with scenarios

// Sends all the requests at once, and returns how long it took until each had been answered.
fn time_to_answer(connection: Str, requests: Str) -> Duration {
  since = checkpoint()
  count = requests.count("\n")
  reply = write_bytes_until(
    connection,
    requests,
    5s,
    got => got.bytes().count(byte => byte == '\n') >= count,
  )
  expect reply.bytes().utf8_lossy().lines().size == count and not reply.is_closed()
  Duration.from_ms(checkpoint().at - since.at)
}

test "whatever guests send, they share 5,000 commands a second, and a turbine waits for none" {
  set_time_limit(120s)
  pair = each(
    "subscribe x all 1h 1h\nunsubscribe x\n",
    "combine x north+south 1h 1h\nunsubscribe x\n",
    "subscribe x all 1h 1h\nresize x 1h 1m\n",
    "subscribe x east 1h 1h\nsubscribe x all 0s 0s\n",
    "unsubscribe x\nreading 0 0\n",
    "login {token_of("west")}\n".repeat(2),
  )
  guest_count = each(1, 10)
  with_broker(Setup {}, () => {
    // A scene takes this long over any exchange, give or take a millisecond or two.
    overhead = time_to_answer("south", "login {token_of("south")}\n")
    (guest_times, turbine_time) = tasks.all(
      () => tasks.map_index(
        guest_count,
        i => time_to_answer("guest-{i}", pair.repeat(500 / guest_count)),
      ),
      () => {
        wait(50ms)
        time_to_answer("north", "login {token_of("north")}\n" + reading(0s, 1).repeat(200))
      },
    )

    // Of their thousand commands, the first hundred needn't wait.
    expect guest_times.max() is some(longest) and 175ms <= longest - overhead <= 185ms
    expect turbine_time - overhead <= 5ms
  })
}

test "subscribers that log in share 1,000 commands a second, which guests neither take nor get" {
  set_time_limit(120s)
  pair = each("subscribe x all 1h 1h\nunsubscribe x\n", "unsubscribe x\nreading 0 0\n")
  names: List<Str> = each(["grid"], ["grid", "grid", "mechanic", "mechanic"])
  guest_count = each(0, 1, 50)
  with_broker(Setup { subscriber_tokens: tokens_for(["grid", "mechanic"]) }, () => {
    // The first guest is one that has lost its login.
    overhead = time_to_answer("guest-0", "login {token_of("grid")}\n")
    for connection in ["a", "b"] { log_in_subscriber(connection, "grid") }
    for i, name in names { log_in_subscriber("known-{i}", name) }
    (guest_times, known_times) = tasks.all(
      () => tasks.map_index(
        guest_count,
        i => time_to_answer("guest-{i}", pair.repeat(500 / guest_count)),
      ),
      () => tasks.map_index(
        names.size,
        i => time_to_answer("known-{i}", pair.repeat(100 / names.size)),
      ),
    )

    // Each has a fifth of a second's commands, of which the first tenth needn't wait.
    expect known_times.max() is some(longest) and 175ms <= longest - overhead <= 185ms
    if guest_times.max() is some(longest) { expect 175ms <= longest - overhead <= 185ms }
  })
}

test "a `combine` costs another turn for each 4 KB of its line" {
  with_broker(long_roster, () => {
    overhead = time_to_answer("guest", "unsubscribe x\n")
    (size, turns) = each((4095, 1), (4096, 2))
    request = "combine x {"x".repeat(size - 16)} 1h 1h\n"

    // There are a hundred turns in each 20 ms.
    waited = time_to_answer("guest", request.repeat(60)) - overhead
    expect (waited >= 15ms) == (60 * turns > 100)
  })
}

test "a guest that's waiting for turns still gets its figures, and a goodbye at a shutdown" {
  with_broker(Setup {}, () => {
    subscribe("busy", "x south 1s 1m")
    wait_until(1.8s)
    first = write_bytes_until("busy", "unsubscribe y\n".repeat(3000), 1s, _ => true).bytes()
    since = checkpoint()
    send_sigterm()
    expect since.exit_codes() == [0]

    text = first.utf8_lossy() + receive("busy")
    refusal = "error unknown_feed\n"
    line = figures("x", -1s, 0s, "incomplete count=0 missing=1 total=0 peak=none average=none")
    expect text.contains(refusal + line + refusal)
    expect text.replace(refusal, "") == line + "bye shutting_down\n"
  })
}
