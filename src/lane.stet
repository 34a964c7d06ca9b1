// How connections share the processor. They wait in a lane for each turn to give a command, and to
// send each batch of lines. If they didn't, they could make a turbine's readings late.
import rate_limit
import semaphore
import tasks

// Logged-in subscribers have a lane of their own. So no guest's command is ahead of theirs, and
// they get half of the batches even if guests' feeds make more than the machine can write.
//
// A lane's turns are for all of its connections together, since anyone can open more. A command
// takes up to about 40 microseconds, so this leaves most of every 20 ms for readings and figures.
pub table Lane | turns_in_20ms: Size {
  guests       | 100
  subscribers  | 20
}

// A `combine` that names many turbines takes longer, so it costs another turn for each 4 KB.
pub fn extra_turns(line_size: Size) -> Size { line_size / 4096 }

pub fn Lane.take_turn(self) {
  rate_limit.wait_for_turn_from(request => Lanes.handle_turn(self, request))
}

// Call this between batches. If each connection just yielded, a turbine would wait for a batch from
// every one of them.
pub fn Lane.let_others_run(self) {
  _ = semaphore.with_permit_from(
    request => Lanes.handle_batch(self, request),
    () => tasks.sleep(0s),
  )
}

pub shared port Lanes = LaneQueues { handle_turn, handle_batch, has_waiting_batch }

type Queues { turns: rate_limit.Limiter, batches: semaphore.Semaphore }

// They're in the order of `Lane.all`.
pub type LaneQueues { queues: List<Queues> } where queues.size == Lane.all.size

pub fn LaneQueues.new() -> LaneQueues {
  queues = Lane.all.map(lane => Queues {
    turns: rate_limit.Limiter(
      rate_limit.WindowLimit { n: lane.turns_in_20ms, per: 20ms },
      margin: 0s,
    ),
    batches: semaphore.Semaphore(1),
  })

  LaneQueues { queues }
}

fn LaneQueues.handle_turn(
  edit self,
  lane: Lane,
  request: rate_limit.Request,
) -> rate_limit.Response {
  @queues[Int(lane)].turns.handle(request)
}

fn LaneQueues.handle_batch(
  edit self,
  lane: Lane,
  request: semaphore.Request,
) -> semaphore.Response {
  @queues[Int(lane)].batches.handle(request)
}

// A connection that's waiting for its client to read isn't in a lane.
fn LaneQueues.has_waiting_batch(self) -> Bool { @queues.any(each => not each.batches.is_idle()) }
