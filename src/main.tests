// Starts the real main on a simulated network and clock, and tests which settings it starts with.
// The tests of a running broker are in scenes/, with a file for each subject.
import json
import tasks
import server/scenarios
import ./scenes/steps {
  combine, extremes, figures, hold_feeds, log_in, long_names, output, reading, receive, send, start,
  subscribe, token_of, tokens_for, wait_until,
}

with scenarios

// How a broker is started. As it stands, north has two readings a second, and south has one. West
// has a token, but isn't listed. A variable or an option that's none is left out.
pub data Setup {
  turbines: List<Text> = ["north=500ms", "south=1s"],
  turbine_tokens: Text? = tokens_for(["north", "south", "west"]),
  subscriber_tokens: Text? = none,
  grace: Text? = none,
  slots: Int? = none,
}

// The same, and the grid operator has a token.
pub const grid_is_known = Setup { subscriber_tokens: tokens_for(["grid"]) }

// Each of these turbines has a token, and so has the grid operator.
pub fn Setup.listing(turbines: [Text]) -> Setup {
  turbine_tokens = tokens_for(turbines.map(entry => entry.cut('=').0))
  Setup { ..grid_is_known, turbines, turbine_tokens }
}

pub const long_roster = Setup.listing(long_names.map(name => "{name}=1s"))

fn Setup.variables(self) -> List<Text> {
  var variables = List<Text>()
  if @turbine_tokens is some(value) { variables.push("TURBINE_TOKENS={value}") }
  if @subscriber_tokens is some(value) { variables.push("SUBSCRIBER_TOKENS={value}") }
  variables
}

fn Setup.arguments(self) -> List<Text> {
  var options: List<Text> = ["--listen", "127.0.0.1:8090"]
  if @grace is some(grace) { options += ["--grace", grace] }
  if @slots is some(slots) { options += ["--max-connections", "{slots}"] }
  options + @turbines
}

// Starts a broker, and plays the scene from `start` on.
pub fn with_broker(setup: Setup, scene: fn()) {
  scenarios.run(main, settings: setup.variables() + setup.arguments(), () => {
    wait_until(0s)
    scene()
  })
}

// Expects the broker to exit with 2 before it listens, and returns its standard error.
fn refusal_to_start(setup: Setup) -> Text {
  var stderr = ""
  scenarios.run(main, autostart: false, settings: setup.variables(), () => {
    ended = scenarios.run_command(setup.arguments().join(" "))
    expect ended.exit_code == 2 and ended.stdout == ""
    stderr = ended.stderr
  })

  expect not stderr.contains(token_of(""))  // Every token ends with this.
  stderr
}

test "the broker doesn't start if it has no room for a subscriber" {
  setup = Setup { turbines: ["north=1s"], turbine_tokens: tokens_for(["north"]), slots: 2 }
  expect refusal_to_start(setup).contains("no room for subscribers")
}

test "the broker doesn't start if the places that it keeps leave none for a guest" {
  expect refusal_to_start(Setup { ..grid_is_known, slots: 6 }).contains("no room for subscribers")
}

test "the broker doesn't start if a turbine's name is mistyped beside its token" {
  turbine_tokens = "north:{token_of("north")},suoth:{token_of("south")}"
  expect refusal_to_start(Setup { turbine_tokens }).contains("south")
}

test "the broker doesn't start if a turbine is named `all` or `none`" {
  name = each("all", "none")
  expect refusal_to_start(Setup.listing(["north=1s", "{name}=1s"])).contains("isn't all or none")
}

test "a turbine's name may begin with `none`" {
  with_broker(Setup.listing(["north=1s", "none-1=1s"]), () => log_in("none-1"))
}

test "either every listed turbine can log in, or the broker names each that can't and exits" {
  listed: List<Str> = ["north", "south", "reef"]
  given = listed.filter(_ => each(true, false))
  spare: List<Str> = if each(true, false) { ["west"] } else { [] }
  turbines = listed.map(name => "{name}=1s")
  setup = Setup { turbines, turbine_tokens: tokens_for(given + spare) }
  if given == listed {
    with_broker(setup, () => for name in listed { log_in(name) })
  } else {
    stderr = refusal_to_start(setup)
    for name in listed { expect stderr.contains(name) == not given.has(name) }
  }
}

test "each turbine that has no token is named, however many there are" {
  names = List.filled_by(300, i => i.zero_pad(64))
  stderr =
    refusal_to_start(Setup { turbines: names.map(name => "{name}=1s"), turbine_tokens: none })
  expect names.all(name => stderr.contains(name))
}

test "the broker says what's wrong with SUBSCRIBER_TOKENS, and gives no token away" {
  (north, west, grid) = (token_of("north"), token_of("west"), token_of("grid"))
  (value, reason) = each(
    ("grid:{north}", "shares a token"),
    ("grid:{grid},mechanic:{west}", "shares a token"),
    ("north:{grid}", "shares a name"),
    ("west:{grid}", "shares a name"),
    ("Grid Op:{grid}", "a name has to be"),
    ("{"g".repeat(65)}:{grid}", "a name has to be"),
    ("{token_of("GRID")}:{"g".repeat(16)}", "a name has to be"),
    ("{grid}", "name:token pairs"),
    ("grid:{grid},mechanic:{grid}", "no token can be repeated"),
  )
  stderr = refusal_to_start(Setup { subscriber_tokens: value })
  expect stderr.contains("SUBSCRIBER_TOKENS") and stderr.contains(reason)
}

// Expects the broker not to start, and to say which variable is wrong and why, but none of what's
// in it.
fn expect_bad_token(setup: Setup, variable: Str, reason: Str) {
  stderr = refusal_to_start(setup)
  expect stderr.lines().last() is some(line) and line.contains(variable) and line.contains(reason)
  for part in ["zq7", "0123456789", "grid", "north", "west"] { expect not stderr.contains(part) }
}

test "the broker doesn't start if a name and its token are swapped" {
  (north, south) = (tokens_for(["north"]), tokens_for(["south"]))
  (setup, variable) = each(
    (Setup { subscriber_tokens: "grid-secret-0123456789abcdef:grid" }, "SUBSCRIBER_TOKENS"),
    (Setup { subscriber_tokens: "{token_of("GRID")}:grid" }, "SUBSCRIBER_TOKENS"),
    (Setup { turbine_tokens: "{north},{south},west-secret-0123456789:west" }, "TURBINE_TOKENS"),
    (Setup { turbine_tokens: "{token_of("north")}:north,{south}" }, "TURBINE_TOKENS"),
  )
  expect_bad_token(setup, variable, "under 16 bytes")
}

// Each token, and why README.md doesn't allow it, if it doesn't. An é has two bytes.
const candidate_tokens: List<(Text, Text?)> = [
  ("zq7", "under 16 bytes"),
  ("zq7".pad_end(15, 'x'), "under 16 bytes"),
  ("zq7".pad_end(16, 'x'), none),
  ("zq7".pad_end(500, 'x'), none),
  ("zq7".pad_end(501, 'x'), "over 500 bytes"),
  ("zq7" + "é".repeat(6), "under 16 bytes"),
  ("zq7" + "é".repeat(7), none),
  ("zq7" + "é".repeat(249), "over 500 bytes"),
  ("zq7:a:b:c:d:e:f:", none),
  ("zq7-0123456789 abcdef", "whitespace"),
  ("zq7-0123456789\u{a0}abcdef", "whitespace"),

  // Among name:token pairs, the library refuses these first, in its own words.
  ("zq7-0123456789\tabcdef", "space"),
  ("zq7-0123456789abcdef ", "space"),
]

test "wherever and however a token is given, it can log in, or the broker doesn't start" {
  set_time_limit(120s)
  ((token, fault), is_turbine) = (each(candidate_tokens), each(false, true))
  (variable, other, name) = if is_turbine {
    ("TURBINE_TOKENS", "south", "north")
  } else {
    ("SUBSCRIBER_TOKENS", "mechanic", "grid")
  }

  var pairs: List<(Text, Text)> = [(other, token_of(other)), (name, token)]
  if each(false, true) { pairs.reverse() }
  value = if each(false, true) {
    json.encode(Map.of(pairs, pair => (pair.1, pair.0)))
  } else {
    pairs.map(pair => "{pair.0}:{pair.1}").join(",")
  }

  setup = if is_turbine {
    Setup { turbine_tokens: value }
  } else {
    Setup { subscriber_tokens: value }
  }

  if fault is some(reason) {
    expect_bad_token(setup, variable, reason)
  } else {
    with_broker(setup, () => {
      expect send("owner", "login {token}\n").starts_with("ok {name} ")
    })
  }
}

test "a token may have 16 bytes, or 500" {
  (north, grid) = ("n".repeat(16), "g".repeat(500))
  turbine_tokens = "north:{north},south:{token_of("south")}"
  with_broker(Setup { turbine_tokens, subscriber_tokens: "grid:{grid}" }, () => {
    expect send("north", "login {north}\n") == "ok north 500\n"
    expect send("grid", "login {grid}\r\n") == "ok grid subscriber\n"
  })
}

// In the scenes of resizing, the readings begin this long after the start.
const t = 1m

// From `t` on, north sends 1, 2, 3 and so on. South sends 100, but misses 9.5 s after `t`.
fn send_readings() {
  wait_until(t - 10s)
  for turbine in ["north", "south"] { log_in(turbine) }
  north = List.filled_by(30, i => reading(t + 1s * i, i + 1))
  south = List.filled_by(60, i => i).filter(i => i != 19).map(i => reading(t + 500ms * i, 100))
  expect send("north", north.join("")) == "ok\n".repeat(30)
  expect send("south", south.join("")) == "ok\n".repeat(59)
}

// The grid operator asks for the feeds, and then the turbines send their readings.
fn with_feeds(requests: [Str], scene: fn()) {
  with_broker(Setup.listing(["north=1s", "south=500ms"]), () => {
    for request in requests { expect send("grid", "{request}\n").starts_with("ok ") }
    send_readings()
    scene()
  })
}

// Waits until time is settled up to `offset` after `t`, and returns what the connection was sent.
fn lines_until(offset: Duration, connection: Str = "grid") -> Text {
  wait_until(t + offset + 2.1s)
  receive(connection)
}

fn ok_at(offset: Duration) -> Text { "ok {start + (t + offset).ms()}\n" }

// The line for a complete window of north, whose ends are in seconds after `t`.
fn north_line(name: Str, from: Int, to: Int, total: Int, average: Str) -> Text {
  rest = "complete count={to - from} missing=0 total={total} peak={to} average={average}"
  figures(name, t + 1s * from, t + 1s * to, rest)
}

test "a feed that's made shorter carries straight on" {
  with_feeds(["subscribe a north 6s 1s"], () => {
    expect lines_until(10s).ends_with(north_line("a", 4, 10, 45, "7.500"))
    expect send("grid", "resize a 2s 1s\n") == ok_at(11s)
    expect lines_until(12s)
      == north_line("a", 9, 11, 21, "10.500") + north_line("a", 10, 12, 23, "11.500")
  })
}

test "a feed that's given a longer step gets no more of its old windows" {
  with_feeds(["subscribe a north 8s 2s"], () => {
    expect lines_until(11s).ends_with(north_line("a", 2, 10, 52, "6.500"))
    expect send("grid", "resize a 8s 4s\n") == ok_at(12s)
    expect lines_until(16s)
      == north_line("a", 4, 12, 68, "8.500") + north_line("a", 8, 16, 100, "12.500")
  })
}

test "a group's feed that's resized still knows who was absent before that" {
  with_feeds(["combine g south+north 6s 2s"], () => {
    _ = lines_until(10s)
    expect send("grid", "resize g 4s 2s\n") == ok_at(12s)
    first = "incomplete known=3500 energy=392.000 average=110.571"
    second = "complete known=4000 energy=450.000 average=112.500"
    expect lines_until(14s)
      == [
        output("g", t + 8s, t + 12s, [first, extremes(112, t + 11s, 109, t + 8s), "absent=south"]),
        output("g", t + 10s, t + 14s, [
          second,
          extremes(114, t + 13s, 111, t + 10s),
          "absent=none",
        ]),
      ].join("")
  })
}

test "a young feed's resized windows begin after it was started" {
  with_feeds([], () => {
    wait_until(t + 2.1s)
    expect send("grid", "subscribe a north 1m 2s\n") == ok_at(62s)
    expect lines_until(5s) == ""
    expect send("grid", "resize a 6s 2s\n") == ok_at(8s)
    expect lines_until(10s)
      == north_line("a", 2, 8, 33, "5.500") + north_line("a", 4, 10, 45, "7.500")
  })
}

test "a feed's own size changes nothing, and of two resizes the last stands" {
  with_feeds(["subscribe a north 6s 1s", "subscribe b north 6s 1s"], () => {
    _ = lines_until(10s)
    expect send("grid", "resize a 6s 1s\nresize b 4s 1s\nresize b 2s 1s\n") == ok_at(11s).repeat(3)
    expect lines_until(11s)
      == north_line("a", 5, 11, 51, "8.500") + north_line("b", 9, 11, 21, "10.500")
  })
}

test "a resize that's refused, or is another connection's, leaves the feed as it was" {
  with_feeds(["subscribe a north 6s 1s"], () => {
    _ = lines_until(10s)
    expect send("grid", "resize a 0s 1s\nresize a 2s 25h\nresize z 1500ms 1s\nresize z 2s 1s\n")
      == "error bad_window\n".repeat(3) + "error unknown_feed\n"
    expect send("other", "resize a 2s 1s\nresize a 2s\n") == "error unknown_feed\nbye bad_command\n"
    expect lines_until(11s) == north_line("a", 5, 11, 51, "8.500")
  })
}

test "a stranger may resize a feed, though every feed and group is taken" {
  set_time_limit(480s)
  others = List.filled_by(4, i => "t{i}=1s")
  with_broker(Setup.listing(others + ["north=1s", "south=500ms"]), () => {
    combine("grid", "g south+north 6s 2s")
    var groups: List<List<Text>> = [[]]
    for name in ["north", "t0", "t1", "t2", "t3"] { groups += groups.map(names => names + [name]) }
    requests = groups[1..].map(names => "combine {names.join("-")} {names.join("+")} 24h 24h\n")
      + List.filled_by(68, i => "subscribe feed-{i} north 24h 24h\n")
    expect send("grid", requests.join("")).count("ok ") == 99
    expect send("other", "combine x all 1s 1s\n") == "error too_many_groups\n"
    hold_feeds(connections: 99)

    _ = lines_until(10s)
    expect send("grid", "resize g 4s 2s\n") == ok_at(12s)
    expect send("latecomer", "subscribe x north 1s 1s\n") == "error too_many_feeds\n"
  })
}

test "a resize that lacks cuts waits just as long, whoever else has them or resizes at once" {
  with_feeds(["subscribe a north 4s 2s"], () => {
    visitor_count = each(0, 3)
    for i in 0..visitor_count { subscribe("visitor-{i}", "a north 20s 1s") }
    _ = lines_until(10s)
    replies = simulate(only: [], () => tasks.map_index(1 + visitor_count, i => {
      if i == 0 {
        send("grid", "resize a 6s 1s\n")
      } else {
        send("visitor-{i - 1}", "resize a {i}s 1s\n")
      }
    }))

    expect replies[0] == ok_at(16s) and replies[1..].all(reply => reply.ends_with(ok_at(11s)))
    expect lines_until(17s)
      == north_line("a", 10, 16, 81, "13.500") + north_line("a", 11, 17, 87, "14.500")
  })
}
