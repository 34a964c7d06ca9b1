shared port Sent = Tally { add }

type Tally { batches: Int = 0 }

fn Tally.add(edit self) -> Int {
  @batches += 1
  @batches
}

with Lanes = LaneQueues(), Sent = Tally {}

test "a logged-in subscriber gets half of the batches, however many strangers are in line" {
  stranger_count = each(1, 10, 100)
  totals = tasks.map_index(stranger_count + 1, i => {
    lane: Lane = if i == stranger_count { :subscribers } else { :guests }
    var total = 0
    for _ in 0..20 {
      lane.let_others_run()
      total = Sent.add()
    }

    total
  })

  expect totals[stranger_count] <= 40 and not Lanes.has_waiting_batch()
}
