// Starts the real main on a simulated network and clock, and tests which settings it starts with.
// The tests of a running broker are in scenes/, with a file for each subject.
import json
import server/scenarios
import ./scenes/steps { log_in, long_names, send, token_of, tokens_for, wait_until }

with scenarios

// How a broker is started. As it stands, north has two readings a second, and south has one. West
// has a token, but isn't listed. A variable or an option that's none is left out.
pub data Setup {
  turbines: List<Text> = ["north=500ms", "south=1s"],
  turbine_tokens: Text? = tokens_for(["north", "south", "west"]),
  subscriber_tokens: Text? = none,
  grace: Text? = none,
  slots: Int? = none,
}

// The same, and the grid operator has a token.
pub const grid_is_known = Setup { subscriber_tokens: tokens_for(["grid"]) }

// Each of these turbines has a token, and so has the grid operator.
pub fn Setup.listing(turbines: [Text]) -> Setup {
  turbine_tokens = tokens_for(turbines.map(entry => entry.cut('=').0))
  Setup { ..grid_is_known, turbines, turbine_tokens }
}

pub const long_roster = Setup.listing(long_names.map(name => "{name}=1s"))

fn Setup.variables(self) -> List<Text> {
  var variables = List<Text>()
  if @turbine_tokens is some(value) { variables.push("TURBINE_TOKENS={value}") }
  if @subscriber_tokens is some(value) { variables.push("SUBSCRIBER_TOKENS={value}") }
  variables
}

fn Setup.arguments(self) -> List<Text> {
  var options: List<Text> = ["--listen", "127.0.0.1:8090"]
  if @grace is some(grace) { options += ["--grace", grace] }
  if @slots is some(slots) { options += ["--max-connections", "{slots}"] }
  options + @turbines
}

// Starts a broker, and plays the scene from `start` on.
pub fn with_broker(setup: Setup, scene: fn()) {
  scenarios.run(main, settings: setup.variables() + setup.arguments(), () => {
    wait_until(0s)
    scene()
  })
}

// Expects the broker to exit with 2 before it listens, and returns its standard error.
fn refusal_to_start(setup: Setup) -> Text {
  var stderr = ""
  scenarios.run(main, autostart: false, settings: setup.variables(), () => {
    ended = scenarios.run_command(setup.arguments().join(" "))
    expect ended.exit_code == 2 and ended.stdout == ""
    stderr = ended.stderr
  })

  expect not stderr.contains(token_of(""))  // Every token ends with this.
  stderr
}

test "the broker needs a grace of up to a minute, and turbines of whole milliseconds, each once" {
  north = Setup.listing(["north=1s"])
  _ = refusal_to_start(
    each(
      Setup { ..north, grace: "61s" },
      Setup { ..north, turbines: ["north=1.5ms"] },
      Setup { ..north, turbines: ["north=1s", "north=2s"] },
      Setup { ..north, turbines: [] },
    )
  )
}

test "the broker starts with the longest grace and the shortest period" {
  with_broker(Setup { ..Setup.listing(["north=1ms"]), grace: "1m" }, () => log_in("north"))
}

test "the broker doesn't start if it has no room for a subscriber" {
  setup = Setup { turbines: ["north=1s"], turbine_tokens: tokens_for(["north"]), slots: 2 }
  expect refusal_to_start(setup).contains("no room for subscribers")
}

test "the broker doesn't start if the places that it keeps leave none for a guest" {
  expect refusal_to_start(Setup { ..grid_is_known, slots: 6 }).contains("no room for subscribers")
}

test "the broker doesn't start if a turbine's name is mistyped beside its token" {
  turbine_tokens = "north:{token_of("north")},suoth:{token_of("south")}"
  expect refusal_to_start(Setup { turbine_tokens }).contains("south")
}

test "the broker doesn't start if a turbine is named `all` or `none`" {
  name = each("all", "none")
  expect refusal_to_start(Setup.listing(["north=1s", "{name}=1s"])).contains("isn't all or none")
}

test "a turbine's name may begin with `none`" {
  with_broker(Setup.listing(["north=1s", "none-1=1s"]), () => log_in("none-1"))
}

test "either every listed turbine can log in, or the broker names each that can't and exits" {
  listed: List<Str> = ["north", "south", "reef"]
  given = listed.filter(_ => each(true, false))
  spare: List<Str> = if each(true, false) { ["west"] } else { [] }
  turbines = listed.map(name => "{name}=1s")
  setup = Setup { turbines, turbine_tokens: tokens_for(given + spare) }
  if given == listed {
    with_broker(setup, () => for name in listed { log_in(name) })
  } else {
    stderr = refusal_to_start(setup)
    for name in listed { expect stderr.contains(name) == not given.has(name) }
  }
}

test "each turbine that has no token is named, however many there are" {
  names = List.filled_by(300, i => i.zero_pad(64))
  stderr =
    refusal_to_start(Setup { turbines: names.map(name => "{name}=1s"), turbine_tokens: none })
  expect names.all(name => stderr.contains(name))
}

test "the broker says what's wrong with SUBSCRIBER_TOKENS, and gives no token away" {
  (north, west, grid) = (token_of("north"), token_of("west"), token_of("grid"))
  (value, reason) = each(
    ("grid:{north}", "shares a token"),
    ("grid:{grid},mechanic:{west}", "shares a token"),
    ("north:{grid}", "shares a name"),
    ("west:{grid}", "shares a name"),
    ("Grid Op:{grid}", "a name has to be"),
    ("{"g".repeat(65)}:{grid}", "a name has to be"),
    ("{token_of("GRID")}:{"g".repeat(16)}", "a name has to be"),
    ("{grid}", "name:token pairs"),
    ("grid:{grid},mechanic:{grid}", "no token can be repeated"),
  )
  stderr = refusal_to_start(Setup { subscriber_tokens: value })
  expect stderr.contains("SUBSCRIBER_TOKENS") and stderr.contains(reason)
}

// Expects the broker not to start, and to say which variable is wrong and why, but none of what's
// in it.
fn expect_bad_token(setup: Setup, variable: Str, reason: Str) {
  stderr = refusal_to_start(setup)
  expect stderr.lines().last() is some(line) and line.contains(variable) and line.contains(reason)
  for part in ["zq7", "0123456789", "grid", "north", "west"] { expect not stderr.contains(part) }
}

test "the broker doesn't start if a name and its token are swapped" {
  (north, south) = (tokens_for(["north"]), tokens_for(["south"]))
  (setup, variable) = each(
    (Setup { subscriber_tokens: "grid-secret-0123456789abcdef:grid" }, "SUBSCRIBER_TOKENS"),
    (Setup { subscriber_tokens: "{token_of("GRID")}:grid" }, "SUBSCRIBER_TOKENS"),
    (Setup { turbine_tokens: "{north},{south},west-secret-0123456789:west" }, "TURBINE_TOKENS"),
    (Setup { turbine_tokens: "{token_of("north")}:north,{south}" }, "TURBINE_TOKENS"),
  )
  expect_bad_token(setup, variable, "under 16 bytes")
}

// Each token, and why README.md doesn't allow it, if it doesn't. An é has two bytes.
const candidate_tokens: List<(Text, Text?)> = [
  ("zq7", "under 16 bytes"),
  ("zq7".pad_end(15, 'x'), "under 16 bytes"),
  ("zq7".pad_end(16, 'x'), none),
  ("zq7".pad_end(500, 'x'), none),
  ("zq7".pad_end(501, 'x'), "over 500 bytes"),
  ("zq7" + "é".repeat(6), "under 16 bytes"),
  ("zq7" + "é".repeat(7), none),
  ("zq7" + "é".repeat(249), "over 500 bytes"),
  ("zq7:a:b:c:d:e:f:", none),
  ("zq7-0123456789 abcdef", "whitespace"),
  ("zq7-0123456789\u{a0}abcdef", "whitespace"),

  // Among name:token pairs, the library refuses these first, in its own words.
  ("zq7-0123456789\tabcdef", "space"),
  ("zq7-0123456789abcdef ", "space"),
]

test "wherever and however a token is given, it can log in, or the broker doesn't start" {
  set_time_limit(120s)
  ((token, fault), is_turbine) = (each(candidate_tokens), each(false, true))
  (variable, other, name) = if is_turbine {
    ("TURBINE_TOKENS", "south", "north")
  } else {
    ("SUBSCRIBER_TOKENS", "mechanic", "grid")
  }

  var pairs: List<(Text, Text)> = [(other, token_of(other)), (name, token)]
  if each(false, true) { pairs.reverse() }
  value = if each(false, true) {
    json.encode(Map.of(pairs, pair => (pair.1, pair.0)))
  } else {
    pairs.map(pair => "{pair.0}:{pair.1}").join(",")
  }

  setup = if is_turbine {
    Setup { turbine_tokens: value }
  } else {
    Setup { subscriber_tokens: value }
  }

  if fault is some(reason) {
    expect_bad_token(setup, variable, reason)
  } else {
    with_broker(setup, () => {
      expect send("owner", "login {token}\n").starts_with("ok {name} ")
    })
  }
}

test "a token may have 16 bytes, or 500" {
  (north, grid) = ("n".repeat(16), "g".repeat(500))
  turbine_tokens = "north:{north},south:{token_of("south")}"
  with_broker(Setup { turbine_tokens, subscriber_tokens: "grid:{grid}" }, () => {
    expect send("north", "login {north}\n") == "ok north 500\n"
    expect send("grid", "login {grid}\r\n") == "ok grid subscriber\n"
  })
}
