// A subscriber's two logins, and what becomes of a connection that loses one.
import random
import tasks
import server/scenarios { close, wait, write_bytes_until }
import ../main { Setup, grid_is_known, with_broker }
import ./steps {
  combine, no_power, output, ask, figures, follow_many, hold_every_feed, log_in, log_in_subscriber,
  receive, send, start, subscribe, subscribe_to_many, token_of, tokens_for, wait_until,
}

with scenarios

// Seven slots leave one place for a guest, and a stranger has it.
fn with_no_place_left(scene: fn()) {
  with_broker(Setup { ..grid_is_known, slots: 7 }, () => {
    subscribe("stranger", "x all 1h 1h")
    scene()
  })
}

fn is_sent_away(connection: Str) -> Bool {
  reply = write_bytes_until(connection, [], 5s, _ => false)
  reply.is_closed() and reply.bytes().utf8_lossy().lines().last() == "bye full"
}

test "however a subscriber's login ends, the next one ends no other" {
  with_no_place_left(() => {
    for connection in ["a", "b"] { log_in_subscriber(connection, "grid") }
    ending: Str? = each(none, "south", "west", "thief")
    if ending is some(owner) { _ = send("b", "login {token_of(owner)}\n") } else { close("b") }
    wait(100ms)
    log_in_subscriber("c", "grid")
    subscribe("a", "x all 1h 1h")

    log_in_subscriber("d", "grid")
    expect is_sent_away("a")
  })
}

test "when a subscriber's connections log in at once, each gets in, and two of them stay" {
  with_no_place_left(() => {
    replies = simulate(
      only: [],
      () => tasks.map_index(4, i => send("grid-{i}", "login {token_of("grid")}\n")),
    )
    expect replies.count(reply => reply == "ok grid subscriber\n") == 2
    expect replies.count(reply => reply == "ok grid subscriber\nbye full\n") == 2
  })
}

test "a subscriber's login frees its place as a guest, and one that's refused needs such a place" {
  with_broker(Setup { ..grid_is_known, slots: 7 }, () => {
    for connection in ["a", "b"] {
      subscribe(connection, "x all 1h 1h")
      log_in_subscriber(connection, "grid")
    }

    login = "login {token_of("west")}\n"
    expect send("c", login + login) == "error unknown_turbine\n".repeat(2)
    expect send("d", login) == "bye full\n"
  })
}

test "the oldest login gives way to a third, and its connection keeps its feeds" {
  set_time_limit(480s)
  with_broker(grid_is_known, () => {
    hold_every_feed()
    wait_until(1m)
    for connection in ["a", "b"] { log_in_subscriber(connection, "grid") }
    expect send("b", "subscribe b north 1s 1s\n") == "ok {start + 60_000}\n"
    for connection in ["a", "c"] { log_in_subscriber(connection, "grid") }

    wait_until(1m + 4.5s)
    empty = "incomplete count=0 missing=2 total=0 peak=none average=none"
    expect receive("b")
      == List.filled_by(3, i => figures("b", 59s + 1s * i, 1m + 1s * i, empty)).join("")
    expect ask("b", "subscribe x north 1s 1s") == "error too_many_feeds"
    for connection in ["a", "c"] { subscribe(connection, "x north 1s 1s") }
  })
}

test "a connection that loses its login keeps its groups, and can't add one until it logs in again" {
  with_broker(Setup.listing(List.filled_by(34, i => "t{i}=1s")), () => {
    requests = List.filled_by(32, i => "combine g{i} t{i} 1h 1h\n").join("")
    expect send("stranger", requests).count("ok ") == 32
    log_in_subscriber("a", "grid")
    expect ask("a", "combine x t32 1s 1s") == "ok {start}"
    for connection in ["b", "c"] { log_in_subscriber(connection, "grid") }

    wait_until(4.1s)
    parts: List<Text> = ["incomplete known=0 energy=0.000", no_power, "absent=t32"]
    expect receive("a") == List.filled_by(3, i => output("x", 1s * (i - 1), 1s * i, parts)).join("")
    expect ask("a", "combine y t33 1h 1h") == "error too_many_groups"
    combine("a", "z t32 1h 1h")
    expect ask("a", "resize z 2h 1h").starts_with("ok ")

    log_in_subscriber("a", "grid")
    combine("a", "y t33 1h 1h")
    expect ask("b", "combine w t0+t1 1h 1h") == "error too_many_groups"
    combine("c", "w t0+t1 1h 1h")
  })
}

test "a subscriber's dead connections make way for new ones, though strangers hold every place" {
  with_broker(Setup { ..grid_is_known, slots: 40 }, () => {
    for i in 0..26 { subscribe("stranger-{i}", "x all 1h 1h") }
    for i in 0..42 {
      log_in_subscriber("grid-{i}", "grid")
      subscribe("grid-{i}", "x all 1s 1s")
    }

    log_in("north")
    log_in("south")
    for i in 0..40 { expect is_sent_away("grid-{i}") }
    for i in 0..26 { expect send("stranger-{i}", "unsubscribe x\n") == "ok\n" }
  })
}

test "a connection that loses its login while it isn't reading is cut off only if it has no place" {
  has_place = each(false, true)
  with_broker(Setup { ..grid_is_known, slots: 7 }, () => {
    if not has_place { subscribe("stranger", "x all 1h 1h") }
    log_in_subscriber("a", "grid")
    subscribe_to_many("a")
    wait(15s)  // Its link is full by now.
    for connection in ["b", "c"] { log_in_subscriber(connection, "grid") }

    wait(1.5s)
    if has_place {
      _ = follow_many("a", 14s)
      expect send("latecomer", "subscribe x all 1h 1h\n") == "bye full\n"
    } else {
      // Its slot is free again, though it still hasn't read.
      for i in 0..4 {
        expect send("north-{i}", "login {token_of("north")}\n") == "ok north 500\n"
      }

      expect write_bytes_until("a", [], 1s, _ => false).is_closed()
    }
  })
}

// Who is connected, going by README.md's words alone. There are three places for guests.
type Attendance {
  logins: List<(Text, Text)> = [],  // Each connection and its name, with the oldest login first.
  guests: List<Text> = [],
}

fn Attendance.forget(edit self, connection: Str) {
  @logins.retain(login => login.0 != connection)
  @guests.retain(guest => guest != connection)
}

// Returns the connection that this login sends away, if there is one.
fn Attendance.log_in(edit self, connection: Str, name: Str) -> Text? {
  @forget(connection)
  @logins.push((connection, name))
  [(oldest, _), _, _] = @logins.filter(login => login.1 == name) else return none
  @forget(oldest)
  if @guests.size == 3 { return oldest }
  @guests.push(oldest)
  none
}

test "whoever logs in, leaves or stays, the newest login wins, and ends only what it has to" {
  var rng = random.new(each(0..6)), present = Attendance {}
  with_broker(
    Setup { subscriber_tokens: tokens_for(["grid", "mechanic"]), slots: 12 },
    () => for _ in 0..60 {
      connection = "peer-{rng.below(9)}"
      is_present =
        present.guests.has(connection) or present.logins.any(login => login.0 == connection)
      var sent_away: Text? = none
      match rng.below(8) {
        0 if is_present => {
          close(connection)
          wait(100ms)
          present.forget(connection)
        }
        1..=2 if not is_present => if present.guests.size < 3 {
          subscribe(connection, "x all 1h 1h")
          present.guests.push(connection)
        } else {
          expect send(connection, "subscribe x all 1h 1h\n") == "bye full\n"
          close(connection)
        }
        else => {
          name = if rng.below(3) == 0 { "mechanic" } else { "grid" }
          log_in_subscriber(connection, name)
          if not is_present { subscribe(connection, "x all 1h 1h") }
          sent_away = present.log_in(connection, name)
        }
      }

      if sent_away is some(loser) {
        expect is_sent_away(loser)
        close(loser)
      }

      for other in present.guests + present.logins.map(login => login.0) {
        expect send(other, "subscribe x all 1h 1h\n") == "error feed_exists\n"
      }
    },
  )
}
