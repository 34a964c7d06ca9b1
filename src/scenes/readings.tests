// Which readings are accepted.
import tasks
import server/scenarios
import ../main { Setup, with_broker }
import ./steps { figures, log_in, reading, receive, send, start, token_of, wait_until }

with scenarios

test "a reading has to be on its turbine's schedule, new, and not far ahead" {
  with_broker(Setup {}, () => {
    log_in("north")
    expect send("north", reading(500ms, 5) + reading(500ms, 5)) == "ok\nerror duplicate\n"
    expect send("north", reading(501ms, 5)) == "error off_schedule\n"
    expect send("north", reading(1m, 5) + reading(62s, 5)) == "ok\nerror early\n"
    expect send("north", "reading {Int.max_value()} 5\n") == "error early\n"
    expect send("north", "reading -9223372036854775000 5\n") == "error late\n"
  })
}

test "a reading is late once the grace after its second has passed" {
  with_broker(Setup {}, () => {
    log_in("north")
    wait_until(2.9s)
    expect send("north", reading(0s, 5)) == "ok\n"
    wait_until(3.1s)
    expect send("north", reading(500ms, 5) + reading(1s, 5)) == "error late\nok\n"
  })
}

test "whatever the grace, a reading counts until it ends, and figures are sent when it does" {
  grace = each(0s, 250ms, 1.5s, 7s, 1m)
  is_in_time = each(true, false)
  with_broker(Setup { grace: "{grace.ms()}ms" }, () => {
    log_in("south")
    wait_until(90s)
    expect send("grid", "subscribe x south 1s 3m\n") == "ok {start + 120_000}\n"

    wait_until(2m + grace + if is_in_time { -5ms } else { 5ms })
    expect send("south", reading(119s, 5)) == if is_in_time { "ok\n" } else { "error late\n" }
    rest = if is_in_time {
      "complete count=1 missing=0 total=5 peak=5 average=5.000"
    } else {
      "incomplete count=0 missing=1 total=0 peak=none average=none"
    }

    expect receive("grid") == figures("x", 119s, 2m, rest)
  })
}

test "a reading may be a minute ahead of the clock, whatever the grace" {
  with_broker(Setup { grace: each("0s", "1m") }, () => {
    log_in("south")
    is_early = each(true, false)
    wait_until(10s + if is_early { -5ms } else { 5ms })
    expect send("south", reading(70s, 5)) == if is_early { "error early\n" } else { "ok\n" }
  })
}

// With `only: []` there are no faults, and just the order of the server's tasks changes.
test "when a turbine's connections send the same reading at once, one of them is accepted" {
  with_broker(Setup {}, () => {
    for i in 0..3 { _ = send("north-{i}", "login {token_of("north")}\n") }
    replies = simulate(only: [], () => tasks.map_index(3, i => send("north-{i}", reading(9s, i))))
    expect replies.sorted() == ["error duplicate\n", "error duplicate\n", "ok\n"]
  })
}
