// Moves the broker on with the clock, a second at a time.
import shared_state
import tasks
import ./broker { Broker, Shared }
import ./lane { Lanes }

// How long a second stays open after it ends, for readings that are still on their way.
pub type Grace = Duration where 0s <= it <= 1m, "must be from 0s to 1m"

// While the broker catches up, a client whose link is full is queued 4,000 lines a second. So one
// that has stopped reading fills its queue, and is dismissed, within half a second.
const time_per_line = 250us

// Returns the first second that's still open when the clock shows `moment`.
pub fn first_open_second(moment: Moment, grace: Grace) -> Int {
  // The grace of the second before it has passed, and its own hasn't.
  spec micros = moment.micros() - grace.micros()
  claim if micros >= 0 { result * 1_000_000 <= micros < (result + 1) * 1_000_000 }

  (moment - grace).ms().floor_div(1000)
}

// Runs until it's canceled. A panic here ends the process, which is better than subscribers who
// wait for figures that never come.
pub fn keep_time(grace: Grace) {
  // The broker is never sent past a second whose grace the clock hasn't seen end.
  claim before Broker.step_toward(open_second: second) {
    last Clock.now returned moment and second == first_open_second(moment, grace)
  }

  loop {
    began = Clock.monotonic()
    open_second = first_open_second(Clock.now(), grace)
    now = shared_state.change(Shared, (state, tx) => {
      state.step_toward(edit tx, open_second)
      state.now()
    })

    // The shortest sleep lets the connections run between seconds while the broker catches up. The
    // longest is so that it notices when the clock is set.
    due = Moment.from_seconds(now + 1) + grace
    if tasks.sleep(min(max(due - Clock.now(), 1ms), 1s)) is not :woke { return }
    while Clock.monotonic() - began < time_to_send() {
      if tasks.sleep(1ms) is not :woke { return }
    }
  }
}

// How long a second's lines are given to go out before the next is settled. Catching up could
// otherwise make lines faster than they're written, and so fill the queues of those who read at
// once. This is never over a second, so it can't put the broker further behind.
fn time_to_send() -> Duration {
  if Lanes.has_waiting_batch() { return 1s }
  time_per_line * shared_state.read(Shared, state => state.most_untaken())
}
