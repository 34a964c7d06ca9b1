// The line in which connections wait to send their next batch of figures.
import semaphore
import tasks

// It has one permit.
pub shared port Batches = semaphore.Semaphore

// If each connection just yielded, a turbine would wait for a batch from every one of them.
pub fn let_others_run() { _ = semaphore.with_permit(Batches, () => tasks.sleep(0s)) }

// A connection that's waiting for its client to read isn't in the line.
pub fn is_anyone_waiting() -> Bool { not Batches.is_idle() }
