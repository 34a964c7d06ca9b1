// What a subscriber is sent for a turbine or for `all`.
import tasks
import server/scenarios { close, wait }
import ../main { Setup, with_broker }
import ./steps { figures, log_in, reading, receive, send, start, subscribe, wait_until }

with scenarios

test "a subscriber gets each window, and one with a missing reading is marked" {
  with_broker(Setup {}, () => {
    log_in("north")
    expect send("grid", "subscribe n north 2s 1s\n") == "ok {start + 1000}\n"
    _ = send("north", reading(-1s, 10) + reading(-0.5s, 30) + reading(0s, -5) + reading(0.5s, 2))
    _ = send("north", reading(1.5s, 7))

    wait_until(2.5s)
    expect receive("grid") == ""
    wait_until(6.5s)
    expect receive("grid")
      == [
        figures("n", -1s, 1s, "complete count=4 missing=0 total=37 peak=30 average=9.250"),
        figures("n", 0s, 2s, "incomplete count=3 missing=1 total=4 peak=7 average=1.333"),
        figures("n", 1s, 3s, "incomplete count=1 missing=3 total=7 peak=7 average=7.000"),
        figures("n", 2s, 4s, "incomplete count=0 missing=4 total=0 peak=none average=none"),
      ].join("")
  })
}

test "the largest and the smallest readings reach a subscriber unaltered" {
  with_broker(Setup {}, () => {
    subscribe("grid", "big north 1s 1s")
    log_in("north")
    _ = send("north", reading(0s, Int.max_value()) + reading(0.5s, Int.max_value()))
    _ = send("north", reading(1s, Int.min_value()) + reading(1.5s, Int.min_value()))

    wait_until(4.5s)
    highest = "total=18446744073709551614 peak=9223372036854775807 average=9223372036854775807.000"
    lowest =
      "total=-18446744073709551616 peak=-9223372036854775808 average=-9223372036854775808.000"
    expect receive("grid")
      == [
        figures("big", -1s, 0s, "incomplete count=0 missing=2 total=0 peak=none average=none"),
        figures("big", 0s, 1s, "complete count=2 missing=0 {highest}"),
        figures("big", 1s, 2s, "complete count=2 missing=0 {lowest}"),
      ].join("")
  })
}

test "the island's window pools the turbines, and is incomplete if one of them is silent" {
  with_broker(Setup {}, () => {
    log_in("north")
    log_in("south")
    subscribe("grid", "island all 1s 1s")
    _ = send("north", reading(-1s, 10) + reading(-0.5s, 30) + reading(0s, 1) + reading(0.5s, 2))
    _ = send("south", reading(-1s, 50))

    wait_until(3.5s)
    expect receive("grid")
      == [
        figures("island", -1s, 0s, "complete count=3 missing=0 total=90 peak=50 average=30.000"),
        figures("island", 0s, 1s, "incomplete count=2 missing=1 total=3 peak=2 average=1.500"),
      ].join("")
  })
}

test "subscribers who come and go at the same time don't change another's figures" {
  with_broker(Setup {}, () => {
    log_in("south")
    subscribe("grid", "x all 4s 4s")
    _ = send("south", List.filled_by(4, i => reading(1s * i, 10 * i)).join(""))

    simulate(only: [], () => {
      _ = tasks.map_index(3, i => {
        wait(1s * (i + 1))
        subscribe("visitor-{i}", "x all {i + 1}s 1s")
        wait(1s)
        if i == 0 { _ = send("visitor-{i}", "unsubscribe x\n") }
        if i == 1 { close("visitor-{i}") }
      })
    })

    wait_until(7s)
    expect receive("grid")
      == figures("x", 0s, 4s, "incomplete count=4 missing=8 total=60 peak=30 average=15.000")
  })
}
