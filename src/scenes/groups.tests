// What `combine` accepts, and a group's output.
import tasks
import server/scenarios { close, wait }
import ../main { Setup, long_roster, with_broker }
import ./steps {
  combine, extremes, figures, log_in, log_in_subscriber, long_names, no_power, output, reading,
  receive, send, start, subscribe, subscribe_to_many, wait_until,
}

with scenarios

const three_turbines = Setup.listing(["north=500ms", "south=250ms", "reef=1500ms"])

// Sends a turbine's readings in the order that they're due, from the start of the scene on.
fn publish(turbine: Str, period: Duration, samples: [Int?]) {
  log_in(turbine)
  var lines = ""
  for i, sample in samples {
    if sample is some(watts) { lines += reading(period * i, watts) }
  }

  expect send(turbine, lines) == "ok\n".repeat(lines.count("\n"))
}

fn expect_once_each(connection: Str, lines: [Text]) {
  arrived = receive(connection)
  for line in lines { expect arrived.count(line) == 1 }
}

test "a group's output adds its turbines up, where `all` pools their readings" {
  with_broker(Setup.listing(["north=100ms", "south=250ms"]), () => {
    expect send("grid", "combine grid all 2s 1s\nsubscribe old all 2s 1s\n")
      == "ok {start + 1000}\n".repeat(2)
    publish("north", 100ms, List.filled(20, some(100_000)))
    publish("south", 250ms, List.filled(8, some(500_000)))

    wait_until(4.5s)
    totals = "complete known=2000 energy=1200000.000 average=600000.000"
    pooled = "complete count=28 missing=0 total=6000000 peak=500000 average=214285.714"
    expect_once_each("grid", [
      output("grid", 0s, 2s, [totals, extremes(600_000, 0s, 600_000, 0s), "absent=none"]),
      figures("old", 0s, 2s, pooled),
    ])
  })
}

test "each group has its own peak and low, and none if one of its turbines is silent" {
  with_broker(three_turbines, () => {
    for request in ["a south+north", "b south", "c all"] { combine("grid", "{request} 1s 1s") }
    publish("north", 500ms, [10, 40])
    publish("south", 250ms, [30, 5, -50, 0])

    wait_until(3.5s)
    both = "complete known=1000 energy=21.250 average=21.250"
    south = "complete known=1000 energy=-3.750 average=-3.750"
    expect_once_each("grid", [
      output("a", 0s, 1s, [both, extremes(40, 0s, -10, 500ms), "absent=none"]),
      output("b", 0s, 1s, [south, extremes(30, 0s, -50, 500ms), "absent=none"]),
      output("c", 0s, 1s, ["incomplete known=0 energy=21.250", no_power, "absent=reef"]),
    ])
  })
}

test "missing readings are left out and named, whoever else comes and goes in the group" {
  with_broker(three_turbines, () => {
    has_visitor = each(false, true)
    combine("grid", "a south+north 2s 1s")
    if has_visitor { combine("visitor", "x north+south 1s 1s") }
    publish("north", 500ms, [100, 200, 100, none])
    publish("south", 250ms, [10, none, 30, 21, 5, 5, 5, 5])
    if has_visitor {
      wait_until(3.1s)
      expect receive("visitor").contains("output x {start} {start + 1000} ")
      close("visitor")
    }

    wait_until(4.5s)
    totals = "incomplete known=1250 energy=220.250 average=154.200"
    expect_once_each("grid", [
      output("a", 0s, 2s, [totals, extremes(230, 500ms, 105, 1s), "absent=north+south"]),
    ])
  })
}

test "a reading counts in each window where it stands, and no longer" {
  with_broker(three_turbines, () => {
    combine("grid", "a north+reef 1s 1s")
    subscribe("grid", "b reef 1s 1s")
    publish("north", 500ms, [1, 2, 3, 4, 5, 6])
    publish("reef", 1500ms, [1000, none])

    wait_until(5.5s)
    whole = "complete known=1000 energy=1001.500 average=1001.500"
    half = "incomplete known=500 energy=503.500 average=1003.000"
    expect_once_each("grid", [
      output("a", 0s, 1s, [whole, extremes(1002, 500ms, 1001, 0s), "absent=none"]),
      output("a", 1s, 2s, [half, extremes(1003, 1s, 1003, 1s), "absent=reef"]),
      output("a", 2s, 3s, ["incomplete known=0 energy=5.500", no_power, "absent=reef"]),
      figures("b", 2s, 3s, "complete count=0 missing=0 total=0 peak=none average=none"),
    ])
  })
}

test "a reading still stands for a feed that was asked for after it was settled" {
  with_broker(Setup.listing(["slow=20s"]), () => {
    publish("slow", 20s, [7])
    wait_until(7s)
    combine("grid", "a slow 1s 1s")

    wait_until(23.5s)
    totals = "complete known=1000 energy=7.000 average=7.000"
    expect_once_each("grid", [
      output("a", 8s, 9s, [totals, extremes(7, 8s, 7, 8s), "absent=none"]),
      output("a", 20s, 21s, ["incomplete known=0 energy=0.000", no_power, "absent=slow"]),
    ])
  })
}

test "the largest and the smallest readings are combined exactly" {
  with_broker(three_turbines, () => {
    (most, least) = (Int.max_value(), Int.min_value())
    combine("grid", "a north+south 1s 1s")
    publish("north", 500ms, [most, least])
    publish("south", 250ms, [most, most, least, least])

    wait_until(3.5s)
    totals = "complete known=1000 energy=-1.000 average=-1.000"
    range =
      "peak=18446744073709551614 peak_at={start} low=-18446744073709551616 low_at={start + 500}"
    expect_once_each("grid", [output("a", 0s, 1s, [totals, range, "absent=none"])])
  })
}

test "`combine` gives the first refusal that applies, and shares its names with `subscribe`" {
  with_broker(three_turbines, () => {
    script: List<(Str, Text)> = [
      ("combine a north+ 0s 1s", "error bad_window"),
      ("combine a north+ 1s 1s", "error bad_group"),
      ("combine a north++south 1s 1s", "error bad_group"),
      ("combine a north+north 1s 1s", "error bad_group"),
      ("combine a west+west 1s 1s", "error bad_group"),
      ("combine a all+north 1s 1s", "error bad_group"),
      ("combine a north+west 1s 1s", "error unknown_source"),
      ("subscribe a north+south 1s 1s", "error unknown_source"),
      ("subscribe a north 1s 1s", "ok {start}"),
      ("combine a west 1s 1s", "error unknown_source"),
      ("combine a all 1s 1s", "error feed_exists"),
      ("unsubscribe a", "ok"),
      ("combine a all 1s 1s", "ok {start}"),
      ("subscribe a north 1s 1s", "error feed_exists"),
      ("unsubscribe a", "ok"),
    ]
    expect send("grid", script.map(step => "{step.0}\n").join(""))
      == script.map(step => "{step.1}\n").join("")
    wait_until(5s)
    expect receive("grid") == ""

    subscribe_to_many("greedy")
    expect send("greedy", "combine more all 1s 1s\n") == "error too_many_feeds\n"
  })
}

const twenty: List<Text> = List.filled_by(20, i => "t{i}")

// A stranger holds `all`, the twenty groups that leave one out, and t0 with each of t1 to t11.
fn with_groups_held(scene: fn()) {
  with_broker(Setup.listing(twenty.map(name => "{name}=1ms")), () => {
    combine("first", "all all 1h 1h")
    for left_out in twenty {
      combine("first", "no-{left_out} {twenty.filter(name => name != left_out).join("+")} 1h 1h")
    }

    for i in 1..=11 { combine("first", "pair-{i} t0+t{i} 1h 1h") }
    scene()
  })
}

test "strangers share 32 groups, and a subscriber that logs in may go past them" {
  with_groups_held(() => {
    expect send("second", "combine a t5 1h 1h\n") == "error too_many_groups\n"
    combine("second", "a t1+t0 1h 1h")
    expect send("second", "combine a t5 1h 1h\n") == "error feed_exists\n"
    combine("second", "b {twenty.join("+")} 1h 1h")
    subscribe("second", "c t5 1h 1h")

    log_in("t3")
    expect send("t3", "combine a t5 1h 1h\n") == "error too_many_groups\n"
    log_in_subscriber("grid", "grid")
    combine("grid", "a t5 1h 1h")
    combine("second", "d t5 1h 1h")

    expect send("first", "unsubscribe pair-1\nunsubscribe pair-2\n") == "ok\nok\n"
    expect send("second", "combine e t6 1h 1h\n") == "error too_many_groups\n"
    expect send("first", "unsubscribe pair-3\n") == "ok\n"
    combine("second", "e t6 1h 1h")
  })
}

test "too many feeds come before too many groups, and a connection's groups end with it" {
  with_groups_held(() => {
    for i in 32..100 { subscribe("first", "feed-{i} t0 1h 1h") }
    expect send("first", "combine a t5 1h 1h\n") == "error too_many_feeds\n"

    close("first")
    wait(100ms)
    for name in twenty { combine("second", "{name} {name} 1h 1h") }
  })
}

test "strangers who ask for new groups at once get exactly the room that's left" {
  with_broker(Setup.listing(twenty[..11].map(name => "{name}=1s")), () => {
    thirty = List.filled_by(30, i => "combine {i} t{i / 6}+t{5 + i % 6} 1h 1h\n")
    expect send("first", thirty.join("")).count("ok ") == 30
    replies =
      simulate(only: [], () => tasks.map_index(4, i => send("guest-{i}", "combine a t{i} 1h 1h\n")))
    expect replies.count(reply => reply.starts_with("ok ")) == 2
    expect replies.count(reply => reply == "error too_many_groups\n") == 2
  })
}

test "a group may name every turbine, however long that makes its line" {
  with_broker(long_roster, () => {
    request = "combine a {long_names.reversed().join("+")} 1s 1m\n"
    cut = each(0, 512, 513, 3000)
    expect send("grid", request[..cut]) == ""
    expect send("grid", request[cut..]) == "ok {start}\n"

    wait_until(2.5s)
    absent = "absent={long_names.join("+")}"
    expect receive("grid")
      == output("a", -1s, 0s, ["incomplete known=0 energy=0.000", no_power, absent])
  })
}
