shared port Sent = Tally { add }

type Tally { batches: Int = 0 }

fn Tally.add(edit self) -> Int {
  @batches += 1
  @batches
}

with Batches = semaphore.Semaphore(1), SubscriberBatches = semaphore.Semaphore(1), Sent = Tally {}

test "a logged-in subscriber gets half of the batches, however many strangers are in line" {
  stranger_count = each(1, 10, 100)
  totals = tasks.map_index(stranger_count + 1, i => {
    var total = 0
    for _ in 0..20 {
      let_others_run(is_subscriber: i == stranger_count)
      total = Sent.add()
    }

    total
  })

  expect totals[stranger_count] <= 40 and not is_anyone_waiting()
}
