// What happens when the clock is set.
import tasks
import server/scenarios { move_clock, wait, write_bytes_until }
import ../main { Setup, grid_is_known, with_broker }
import ./steps {
  figures, follow_many, log_in, log_in_subscriber, reading, receive, send, start, subscribe,
  subscribe_to_many, token_of, wait_until,
}

with scenarios

test "when the clock is set forward, the windows that it skipped are reported as incomplete" {
  with_broker(Setup {}, () => {
    subscribe("grid", "x south 1m 1m")
    move_clock(10m)
    wait(5s)
    empty = "incomplete count=0 missing=60 total=0 peak=none average=none"
    expect receive("grid")
      == List.filled_by(10, i => figures("x", 1m * i, 1m * (i + 1), empty)).join("")
  })
}

type Neighbors = nobody | readers | stalled | flooders

test "a subscriber who reads gets every window that the clock skipped, whatever others do" {
  set_time_limit(120s)
  (neighbors, is_known, link_delay) = (each(Neighbors.all), each(false, true), each(0s, 300ms))
  with_broker(grid_is_known, () => {
    if is_known { log_in_subscriber("grid", "grid") }
    subscribe_to_many("grid")
    if neighbors is :readers | :stalled {
      for i in 0..2 { subscribe_to_many("other-{i}") }
    }

    // The broker next looks at the clock as this second ends.
    wait_until(0.98s)
    move_clock(1m)
    (took, _) = tasks.all(
      () => {
        wait(10ms + link_delay)
        follow_many(
          "grid",
          59s,
          "unsubscribe x\n".repeat(if neighbors == :flooders { 3 } else { 0 }),
        )
      },
      () => match neighbors {
        :readers => tasks.each_index(2, i => { _ = follow_many("other-{i}", 59s) })
        :flooders =>
          tasks.each_index(300, i => { _ = send("other-{i}", "unsubscribe x\n".repeat(5)) })
        :nobody | :stalled => {}
      },
    )

    // Those who have stopped reading are dismissed, and not waited for.
    expect took < 1s
    if neighbors == :stalled {
      expect write_bytes_until("other-0", [], 5s, _ => false).bytes().ends_with("bye too_slow\n")
    }
  })
}

test "when the clock is set back, no window is reported twice" {
  with_broker(Setup {}, () => {
    log_in("south")
    subscribe("grid", "x south 1s 1s")
    wait_until(2.5s)
    expect receive("grid").starts_with("figures x {start - 1000} ")

    move_clock(-20s)
    expect send("south", reading(-1s, 5) + reading(0s, 6)) == "error late\nok\n"
    wait_until(3.5s)
    expect receive("grid")
      == figures("x", 0s, 1s, "complete count=1 missing=0 total=6 peak=6 average=6.000")
  })
}

test "a feed outlasts a clock that's set by exactly an hour" {
  with_broker(Setup {}, () => {
    jump = each(1h, -1h)
    subscribe("grid", "x south 1m 1h")
    move_clock(jump)
    wait_until(1h + 5s)
    expect receive("grid")
      == figures("x", 58m, 59m, "incomplete count=0 missing=60 total=0 peak=none average=none")
  })
}

test "when the clock is set by over an hour, the broker starts afresh" {
  with_broker(Setup {}, () => {
    jump = each(-2h, -1h - 5s, 1h + 5s, 2h, 24h * 3650)
    log_in("south")
    subscribe("grid", "x all 1h 1h")
    move_clock(jump)
    wait_until(jump + 2.5s)
    expect receive("grid") == "bye clock_changed\n"
    expect receive("south") == "bye clock_changed\n"

    _ = send("new-south", "login {token_of("south")}\n" + reading(jump + 4s, 6))
    subscribe("new-grid", "x south 1s 5s")
    wait_until(jump + 7.5s)
    expect receive("new-grid") == figures(
      "x",
      jump + 4s,
      jump + 5s,
      "complete count=1 missing=0 total=6 peak=6 average=6.000",
    )
  })
}
