// These tests run the real main on a simulated network and clock.
import server/scenarios { checkpoint, send_sigterm, write_bytes }

with scenarios

fn token_of(turbine: Str) -> Text { "{turbine}-0123456789abcdef" }

// North has two readings a second, and south has one. West has a token, but isn't on the roster.
fn with_server(scenario: fn()) {
  tokens = ["north", "south", "west"].map(name => "{name}:{token_of(name)}").join(",")
  scenarios.run(
    main,
    settings: ["TURBINE_TOKENS={tokens}", "--listen", "127.0.0.1:8090", "north=500ms", "south=1s"],
    scenario,
  )
}

// Sends text on the named connection, which stays open, and returns what arrives at once.
fn send(connection: Str, text: Str) -> Text {
  write_bytes(connection, text, 200ms).bytes().utf8_lossy()
}

fn receive(connection: Str) -> Text { send(connection, "") }

test "a turbine logs in with its token, and is told its period" {
  with_server(() => {
    expect send("north", "login {token_of("north")}\n") == "ok north 500\n"
    expect send("west", "login {token_of("west")}\n") == "error unknown_turbine\n"
  })
}

test "a wrong token closes the connection" {
  with_server(() => {
    reply = write_bytes("thief", "login {token_of("east")}\nlogin {token_of("north")}\n", 1s)
    expect reply.bytes() == "bye bad_token\n"
    expect reply.is_closed()
  })
}

test "a line that isn't a command closes the connection" {
  with_server(() => {
    line = each("", "hello", "login", "login a b", "login {"x".repeat(600)}")
    reply = write_bytes("a", "{line}\nlogin {token_of("north")}\n", 1s)
    expect reply.bytes() == "bye bad_command\n"
    expect reply.is_closed()
  })
}

test "a shutdown doesn't wait for an idle client" {
  with_server(() => {
    _ = send("north", "login {token_of("north")}\n")
    since = checkpoint()
    send_sigterm()
    expect since.exit_codes() == [0]
    expect checkpoint().at - since.at < 1000
    expect receive("north") == "bye shutting_down\n"
  })
}
