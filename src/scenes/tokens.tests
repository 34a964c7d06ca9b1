// What a token lets a connection do, and what a wrong one doesn't.
import tasks
import server/scenarios { checkpoint, write_bytes }
import ../main { Setup, grid_is_known, with_broker }
import ./steps {
  come_from_public_address, figures, log_in, log_in_subscriber, reading, receive, send, start,
  subscribe, token_of, wait_until,
}

with scenarios

test "a turbine logs in with its token, and is told its period" {
  with_broker(Setup {}, () => {
    expect send("north", "login {token_of("north")}\n") == "ok north 500\n"
    expect send("west", "login {token_of("west")}\n") == "error unknown_turbine\n"
  })
}

test "only a turbine that has logged in may publish" {
  with_broker(Setup {}, () => {
    expect send("thief", reading(0s, 5)) == "error not_logged_in\n"
    _ = send("west", "login {token_of("west")}\n")
    expect send("west", reading(0s, 5)) == "error not_logged_in\n"
    log_in("north")
    expect send("north", reading(0s, 5)) == "ok\n"
  })
}

test "a connection publishes for the turbine that it last logged in as, and no other" {
  with_broker(Setup {}, () => {
    subscribe("n", "x north 1s 10s")
    subscribe("s", "x south 1s 10s")
    log_in("north")
    expect send("north", reading(-1s, 3) + "login {token_of("south")}\n" + reading(-1s, 8))
      == "ok\nok south 1000\nok\n"
    expect send("n", reading(-0.5s, 100)) == "error not_logged_in\n"

    wait_until(2.5s)
    expect receive("n")
      == figures("x", -1s, 0s, "incomplete count=1 missing=1 total=3 peak=3 average=3.000")
    expect receive("s")
      == figures("x", -1s, 0s, "complete count=1 missing=0 total=8 peak=8 average=8.000")
  })
}

test "readings after a refused login don't count for the turbine that was logged in before" {
  with_broker(Setup {}, () => {
    subscribe("grid", "x south 1s 10s")
    log_in("south")
    expect send("south", "login {token_of("west")}\n" + reading(-1s, 777))
      == "error unknown_turbine\nerror not_logged_in\n"

    wait_until(2.5s)
    expect receive("grid")
      == figures("x", -1s, 0s, "incomplete count=0 missing=1 total=0 peak=none average=none")
  })
}

test "a subscriber's token publishes nothing, and logging in changes nobody's figures" {
  with_broker(grid_is_known, () => {
    for connection in ["north", "other"] { subscribe(connection, "a north 1s 1s") }
    log_in("north")
    expect send("north", reading(0s, 5)) == "ok\n"
    log_in_subscriber("north", "grid")
    expect send("north", reading(0.5s, 7)) == "error not_logged_in\n"

    wait_until(4.5s)
    empty = "incomplete count=0 missing=2 total=0 peak=none average=none"
    for connection in ["north", "other"] {
      expect receive(connection)
        == [
          figures("a", -1s, 0s, empty),
          figures("a", 0s, 1s, "incomplete count=1 missing=1 total=5 peak=5 average=5.000"),
          figures("a", 1s, 2s, empty),
        ].join("")
    }
  })
}

test "a wrong token closes the connection" {
  with_broker(Setup {}, () => {
    reply = write_bytes(
      "thief",
      "login {token_of(each("east", "grid"))}\nlogin {token_of("north")}\n",
      1s,
    )
    expect reply.bytes() == "bye bad_token\n"
    expect reply.is_closed()
  })
}

test "a public address that keeps guessing is told to try later, and its turbine still gets in" {
  with_broker(Setup {}, () => {
    come_from_public_address(connections: 41, logins: 41)
    replies = tasks.map_index(40, i => send("thief-{i}", "login guess-{i}\n"))
    expect replies.count(reply => reply == "bye bad_token\n") == 30
    expect replies.count(reply => reply == "bye try_later\n") == 10
    log_in("north")
  })
}

test "a right token of either kind isn't a wrong guess, and isn't logged" {
  with_broker(grid_is_known, () => {
    come_from_public_address(connections: 41, logins: 120)
    since = checkpoint()
    expect send("owner", "login {token_of("north")}\nlogin {token_of("grid")}\n".repeat(40))
      == "ok north 500\nok grid subscriber\n".repeat(40)
    replies = tasks.map_index(40, i => send("thief-{i}", "login guess-{i}\n"))
    expect replies.count(reply => reply == "bye bad_token\n") == 30
    expect replies.count(reply => reply == "bye try_later\n") == 10
    expect not since.was_logged(token_of(""))
  })
}

test "nothing that an outsider is sent depends on a token, and no token is logged" {
  // The first is nearly what the outsider guesses, and the second is nothing like it.
  secret = each("north-0123456789abcdeg", "zq7".repeat(12))
  with_broker(Setup { turbines: ["north=1s"], turbine_tokens: "north:{secret}" }, () => {
    since = checkpoint()
    expect send("north", "login {secret}\n" + reading(-1s, 5)) == "ok north 1000\nok\n"
    requests = "subscribe x north 1s 1m\nsubscribe y east 1s 1s\nunsubscribe y\n" + reading(0s, 1)
    expect send("spy", requests)
      == "ok {start}\nerror unknown_source\nerror unknown_feed\nerror not_logged_in\n"
    for ending in ["", "f", "G", "gh"] {
      expect send("spy-{ending}", "login north-0123456789abcde{ending}\n") == "bye bad_token\n"
    }

    wait_until(5s)
    expect receive("spy")
      == figures("x", -1s, 0s, "complete count=1 missing=0 total=5 peak=5 average=5.000")
    expect not since.was_logged(secret)
  })
}
