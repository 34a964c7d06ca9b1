// Giving a feed a new length and step.
import tasks
import server/scenarios
import ../main { Setup, with_broker }
import ./steps {
  combine, extremes, figures, hold_feeds, log_in, output, reading, receive, send, start, subscribe,
  wait_until,
}

with scenarios

// The readings begin this long after the start, so that feeds are running by then.
const first_reading = 1m

// From `first_reading` on, north sends 1, 2, 3 and so on. South sends 100, but misses 9.5 s after
// `first_reading`.
fn publish_half_a_minute() {
  wait_until(first_reading - 10s)
  for turbine in ["north", "south"] { log_in(turbine) }
  north = List.filled_by(30, i => reading(first_reading + 1s * i, i + 1))
  south = List
    .filled_by(60, i => i)
    .filter(i => i != 19)
    .map(i => reading(first_reading + 500ms * i, 100))
  expect send("north", north.join("")) == "ok\n".repeat(30)
  expect send("south", south.join("")) == "ok\n".repeat(59)
}

// The grid operator asks for the feeds, and then the turbines send their readings.
fn with_feeds_to_resize(requests: [Str], scene: fn()) {
  with_broker(Setup.listing(["north=1s", "south=500ms"]), () => {
    for request in requests { expect send("grid", "{request}\n").starts_with("ok ") }
    publish_half_a_minute()
    scene()
  })
}

// Waits until time is settled up to `offset` after `first_reading`, and returns what the connection
// was sent.
fn lines_until(offset: Duration, connection: Str = "grid") -> Text {
  wait_until(first_reading + offset + 2.1s)
  receive(connection)
}

fn ok_at(offset: Duration) -> Text { "ok {start + (first_reading + offset).ms()}\n" }

// The line for a complete window of north, whose ends are in seconds after `first_reading`.
fn north_line(name: Str, from: Int, to: Int, total: Int, average: Str) -> Text {
  rest = "complete count={to - from} missing=0 total={total} peak={to} average={average}"
  figures(name, first_reading + 1s * from, first_reading + 1s * to, rest)
}

test "a feed that's made shorter carries straight on" {
  with_feeds_to_resize(["subscribe a north 6s 1s"], () => {
    expect lines_until(10s).ends_with(north_line("a", 4, 10, 45, "7.500"))
    expect send("grid", "resize a 2s 1s\n") == ok_at(11s)
    expect lines_until(12s)
      == north_line("a", 9, 11, 21, "10.500") + north_line("a", 10, 12, 23, "11.500")
  })
}

test "a feed that's given a longer step gets no more of its old windows" {
  with_feeds_to_resize(["subscribe a north 8s 2s"], () => {
    expect lines_until(11s).ends_with(north_line("a", 2, 10, 52, "6.500"))
    expect send("grid", "resize a 8s 4s\n") == ok_at(12s)
    expect lines_until(16s)
      == north_line("a", 4, 12, 68, "8.500") + north_line("a", 8, 16, 100, "12.500")
  })
}

test "a group's feed that's resized still knows who was absent before that" {
  with_feeds_to_resize(["combine g south+north 6s 2s"], () => {
    _ = lines_until(10s)
    expect send("grid", "resize g 4s 2s\n") == ok_at(12s)
    first = "incomplete known=3500 energy=392.000 average=110.571"
    second = "complete known=4000 energy=450.000 average=112.500"
    expect lines_until(14s)
      == [
        output("g", first_reading + 8s, first_reading + 12s, [
          first,
          extremes(112, first_reading + 11s, 109, first_reading + 8s),
          "absent=south",
        ]),
        output("g", first_reading + 10s, first_reading + 14s, [
          second,
          extremes(114, first_reading + 13s, 111, first_reading + 10s),
          "absent=none",
        ]),
      ].join("")
  })
}

test "a young feed's resized windows begin after it was started" {
  with_feeds_to_resize([], () => {
    wait_until(first_reading + 2.1s)
    expect send("grid", "subscribe a north 1m 2s\n") == ok_at(62s)
    expect lines_until(5s) == ""
    expect send("grid", "resize a 6s 2s\n") == ok_at(8s)
    expect lines_until(10s)
      == north_line("a", 2, 8, 33, "5.500") + north_line("a", 4, 10, 45, "7.500")
  })
}

test "a feed's own size changes nothing, and of two resizes the last stands" {
  with_feeds_to_resize(["subscribe a north 6s 1s", "subscribe b north 6s 1s"], () => {
    _ = lines_until(10s)
    expect send("grid", "resize a 6s 1s\nresize b 4s 1s\nresize b 2s 1s\n") == ok_at(11s).repeat(3)
    expect lines_until(11s)
      == north_line("a", 5, 11, 51, "8.500") + north_line("b", 9, 11, 21, "10.500")
  })
}

test "a resize that's refused, or is another connection's, leaves the feed as it was" {
  with_feeds_to_resize(["subscribe a north 6s 1s"], () => {
    _ = lines_until(10s)
    expect send("grid", "resize a 0s 1s\nresize a 2s 25h\nresize z 1500ms 1s\nresize z 2s 1s\n")
      == "error bad_window\n".repeat(3) + "error unknown_feed\n"
    expect send("other", "resize a 2s 1s\nresize a 2s\n") == "error unknown_feed\nbye bad_command\n"
    expect lines_until(11s) == north_line("a", 5, 11, 51, "8.500")
  })
}

test "a stranger may resize a feed, though every feed and group is taken" {
  set_time_limit(480s)
  others = List.filled_by(4, i => "t{i}=1s")
  with_broker(Setup.listing(others + ["north=1s", "south=500ms"]), () => {
    combine("grid", "g south+north 6s 2s")
    var groups: List<List<Text>> = [[]]
    for name in ["north", "t0", "t1", "t2", "t3"] { groups += groups.map(names => names + [name]) }
    requests = groups[1..].map(names => "combine {names.join("-")} {names.join("+")} 24h 24h\n")
      + List.filled_by(68, i => "subscribe feed-{i} north 24h 24h\n")
    expect send("grid", requests.join("")).count("ok ") == 99
    expect send("other", "combine x all 1s 1s\n") == "error too_many_groups\n"
    hold_feeds(connections: 99)

    _ = lines_until(10s)
    expect send("grid", "resize g 4s 2s\n") == ok_at(12s)
    expect send("latecomer", "subscribe x north 1s 1s\n") == "error too_many_feeds\n"
  })
}

test "a resize that lacks cuts waits just as long, whoever else has them or resizes at once" {
  with_feeds_to_resize(["subscribe a north 4s 2s"], () => {
    visitor_count = each(0, 3)
    for i in 0..visitor_count { subscribe("visitor-{i}", "a north 20s 1s") }
    _ = lines_until(10s)
    replies = simulate(only: [], () => tasks.map_index(1 + visitor_count, i => {
      if i == 0 {
        send("grid", "resize a 6s 1s\n")
      } else {
        send("visitor-{i - 1}", "resize a {i}s 1s\n")
      }
    }))

    expect replies[0] == ok_at(16s) and replies[1..].all(reply => reply.ends_with(ok_at(11s)))
    expect lines_until(17s)
      == north_line("a", 10, 16, 81, "13.500") + north_line("a", 11, 17, 87, "14.500")
  })
}
