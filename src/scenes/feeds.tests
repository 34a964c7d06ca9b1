// Starting and ending feeds, and their quotas.
import server/scenarios { close, wait }
import ../main { Setup, grid_is_known, with_broker }
import ./steps {
  ask, figures, hold_every_feed, log_in_subscriber, receive, send, subscribe, subscribe_to_many,
  token_of, wait_until,
}

with scenarios

test "a feed's name belongs to its connection, and ends when it's unsubscribed" {
  with_broker(Setup {}, () => {
    subscribe("a", "x south 1s 5s")
    subscribe("b", "x south 1s 5s")
    expect send("a", "subscribe x north 1s 1s\n") == "error feed_exists\n"
    expect send("a", "unsubscribe x\nunsubscribe x\n") == "ok\nerror unknown_feed\n"

    wait_until(3s)
    expect receive("a") == ""
    expect receive("b")
      == figures("x", -1s, 0s, "incomplete count=0 missing=1 total=0 peak=none average=none")
  })
}

test "a subscription needs a source on the roster, and whole seconds up to a day" {
  with_broker(Setup {}, () => {
    expect send("a", "subscribe x west 1s 1s\n") == "error unknown_source\n"
    expect send("a", "subscribe x north 1500ms 1s\n") == "error bad_window\n"
    expect send("a", "subscribe x north 1m 0s\n") == "error bad_window\n"
    subscribe("a", "x north 24h 24h")
  })
}

test "a length or a step may be written in any units, and needs one" {
  with_broker(Setup {}, () => {
    for (first, second) in [
      ("a north 1h30m 1.5m", "b north 5400s 90s"),
      ("c north 1d 1h", "d north 24h 3600000ms"),
    ] {
      reply = ask("grid", "subscribe {first}")
      expect reply.starts_with("ok ") and ask("grid", "subscribe {second}") == reply
    }

    expect ask("grid", "resize a 86401s 1s") == "error bad_window"
    expect ask("grid", "resize a 60 10") == "bye bad_command"
  })
}

test "a connection has a quota of feeds, which doesn't affect the others" {
  with_broker(Setup {}, () => {
    subscribe_to_many("greedy")
    expect send("greedy", "subscribe more north 1s 1s\n") == "error too_many_feeds\n"
    subscribe("grid", "more north 1s 1s")
  })
}

test "the feeds of a connection that closes make room for others" {
  set_time_limit(480s)
  with_broker(Setup {}, () => {
    hold_every_feed()
    expect send("grid", "subscribe x north 1m 10s\n") == "error too_many_feeds\n"

    close("client-0")
    wait(100ms)
    subscribe("grid", "x north 1m 10s")
  })
}

test "a subscriber that logs in gets its feeds, though strangers hold all 10,000" {
  set_time_limit(480s)
  with_broker(grid_is_known, () => {
    hold_every_feed()
    expect send("grid", "subscribe g0 all 1m 10s\n") == "error too_many_feeds\n"
    log_in_subscriber("grid", "grid")
    for i in 0..100 { subscribe("grid", "g{i} all 1m 10s") }
    expect send("grid", "subscribe g100 all 1m 10s\n") == "error too_many_feeds\n"

    // Its feeds count when anyone else asks.
    expect send("client-0", "unsubscribe feed-0\nsubscribe feed-0 south 24h 24h\n")
      == "ok\nerror too_many_feeds\n"

    // Only its latest login counts, and a turbine has no such right.
    expect send("grid", "unsubscribe g0\nlogin {token_of("north")}\nsubscribe g0 all 1m 10s\n")
      == "ok\nok north 500\nerror too_many_feeds\n"
  })
}
