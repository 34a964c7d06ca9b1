// These tests run the real main on a simulated network and clock.
import tasks
import server/scenarios { checkpoint, send_sigterm, wait, write_bytes }

with scenarios

fn token_of(turbine: Str) -> Text { "{turbine}-0123456789abcdef" }

// Each scene begins at this time, in milliseconds. It's 2027-03-01 09:01 UTC.
const start = 1_803_891_660_000

fn wait_until(offset: Duration) { wait(Duration.from_ms(start - checkpoint().at) + offset) }

// North has two readings a second, and south has one. West has a token, but isn't on the roster.
fn with_server(scenario: fn()) {
  tokens = ["north", "south", "west"].map(name => "{name}:{token_of(name)}").join(",")
  scenarios.run(
    main,
    settings: ["TURBINE_TOKENS={tokens}", "--listen", "127.0.0.1:8090", "north=500ms", "south=1s"],
    () => {
      wait_until(0s)
      scenario()
    },
  )
}

// Sends text on the named connection, which stays open, and returns what arrives at once.
fn send(connection: Str, text: Str) -> Text {
  write_bytes(connection, text, 200ms).bytes().utf8_lossy()
}

fn receive(connection: Str) -> Text { send(connection, "") }

// Logs a turbine in, on a connection that has its name.
fn log_in(turbine: Str) {
  expect send(turbine, "login {token_of(turbine)}\n").starts_with("ok {turbine} ")
}

fn reading(offset: Duration, watts: Int) -> Text { "reading {start + offset.ms()} {watts}\n" }

test "a turbine logs in with its token, and is told its period" {
  with_server(() => {
    expect send("north", "login {token_of("north")}\n") == "ok north 500\n"
    expect send("west", "login {token_of("west")}\n") == "error unknown_turbine\n"
  })
}

test "a wrong token closes the connection" {
  with_server(() => {
    reply = write_bytes("thief", "login {token_of("east")}\nlogin {token_of("north")}\n", 1s)
    expect reply.bytes() == "bye bad_token\n"
    expect reply.is_closed()
  })
}

test "only a turbine that has logged in may publish" {
  with_server(() => {
    expect send("thief", reading(0s, 5)) == "error not_logged_in\n"
    _ = send("west", "login {token_of("west")}\n")
    expect send("west", reading(0s, 5)) == "error not_logged_in\n"
    log_in("north")
    expect send("north", reading(0s, 5)) == "ok\n"
  })
}

test "a reading has to be on its turbine's schedule, new, and not far ahead" {
  with_server(() => {
    log_in("north")
    expect send("north", reading(500ms, 5) + reading(500ms, 5)) == "ok\nerror duplicate\n"
    expect send("north", reading(501ms, 5)) == "error off_schedule\n"
    expect send("north", reading(1m, 5) + reading(62s, 5)) == "ok\nerror early\n"
    expect send("north", "reading {Int.max_value()} 5\n") == "error early\n"
    expect send("north", "reading -9223372036854775000 5\n") == "error late\n"
  })
}

test "a reading is late once the grace after its second has passed" {
  with_server(() => {
    log_in("north")
    wait_until(2.9s)
    expect send("north", reading(0s, 5)) == "ok\n"
    wait_until(3.1s)
    expect send("north", reading(500ms, 5) + reading(1s, 5)) == "error late\nok\n"
  })
}

// With `only: []` there are no faults, and just the order of the server's tasks changes.
test "when a turbine's connections send the same reading at once, one of them is accepted" {
  with_server(() => {
    for i in 0..3 { _ = send("north-{i}", "login {token_of("north")}\n") }
    replies = simulate(only: [], () => tasks.map_index(3, i => send("north-{i}", reading(9s, i))))
    expect replies.sorted() == ["error duplicate\n", "error duplicate\n", "ok\n"]
  })
}

test "a line that isn't a command closes the connection" {
  with_server(() => {
    line = each(
      "",
      "hello",
      "login",
      "login a b",
      "reading 0 1.5",
      "reading 0 9223372036854775808",
      "login {"x".repeat(600)}",
    )
    reply = write_bytes("a", "{line}\nlogin {token_of("north")}\n", 1s)
    expect reply.bytes() == "bye bad_command\n"
    expect reply.is_closed()
  })
}

test "a shutdown doesn't wait for an idle client" {
  with_server(() => {
    _ = send("north", "login {token_of("north")}\n")
    since = checkpoint()
    send_sigterm()
    expect since.exit_codes() == [0]
    expect checkpoint().at - since.at < 1000
    expect receive("north") == "bye shutting_down\n"
  })
}
