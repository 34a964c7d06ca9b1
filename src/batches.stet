// The lines in which connections wait to send their next batch of figures.
import semaphore
import tasks

// Each has one permit. Logged-in subscribers have their own line, so that they get half of the
// batches even if strangers' feeds make more than the machine can write.
pub shared port Batches = semaphore.Semaphore
pub shared port SubscriberBatches = semaphore.Semaphore

// If each connection just yielded, a turbine would wait for a batch from every one of them.
pub fn let_others_run(is_subscriber: Bool) {
  if is_subscriber {
    _ = semaphore.with_permit(SubscriberBatches, () => tasks.sleep(0s))
  } else {
    _ = semaphore.with_permit(Batches, () => tasks.sleep(0s))
  }
}

// A connection that's waiting for its client to read isn't in line.
pub fn is_anyone_waiting() -> Bool { not Batches.is_idle() or not SubscriberBatches.is_idle() }
