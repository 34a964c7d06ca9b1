// Has a connection wait for its turn to give a command.
import tasks
import server/listener
import ./directory { Directory }
import ./sending { send_mail }
import ./session { Session }

// The connection's feeds are served meanwhile, or a long wait could let its queue fill up. So one
// task waits in the lane, and another sends:
// - The turn ends the sending, once any write that has begun is done.
// - A dismissal ends only the sending, and the turn is still waited for.
// - A failed write or a shutdown ends both, and this fails.
pub fn wait_for_turn(session: Session, edit connection: listener.Connection, directory: Directory) {
  connection.flush()
  if not session.has_feeds() { return wait_in_lane(session) }

  // The turn may come at once, or during a write, so the watch begins before either task does.
  turn_came = tasks.Notify.new()
  _ = turn_came.watch(
    turn => tasks.all(
      () => send_until_turn(session, edit connection, directory, turn_came, turn),
      () => {
        wait_in_lane(session)
        turn_came.wake_all()
      },
    )
  )
}

// Only a shutdown interrupts this.
fn wait_in_lane(session: Session) {
  session.role().lane.take_turn() catch _ { fail listener.EndReason.draining }
}

fn send_until_turn(
  session: Session,
  edit connection: listener.Connection,
  directory: Directory,
  turn_came: tasks.Notify,
  turn: tasks.Watch,
) {
  while not turn.was_woken() {
    // The turn only cancels this wait, since a canceled write would end the connection.
    if not tasks.cancel_on_wake(turn_came, () => session.wait_for_mail()) { return }
    if send_mail(session, edit connection, directory) is not none { return }
    connection.flush()
  }
}
