// Writes to a connection: its replies, its feeds' lines and its last words.
import shared_state
import tasks
import server/listener
import ./broker { Shared }
import ./client { Dismissal }
import ./directory { Directory }
import ./outbox { Report }
import ./protocol
import ./session { Session }

// Lines are worded and sent about this many bytes at a time. A line that names every turbine is far
// larger than its report, so a whole queue's lines might not fit in the memory.
const batch_size = 32 << 10

// How long a connection that's being turned away may take to read what it's being sent.
const last_words_timeout = 1s

// A subscriber that's turned away may be dead, and would keep its slot while a write waited for it.
fn write(
  session: Session,
  edit connection: listener.Connection,
  send: fn(edit listener.Connection) fails listener.EndReason,
) {
  if session.role() is not :subscriber | :turned_away { return send(edit connection) }
  tasks.cancel_when(
    () => {
      send(edit connection)
      connection.flush()
    },
    () => if session.news().wait_until(() => session.role() == :turned_away) {
      _ = tasks.sleep(last_words_timeout)
    },
  )
}

pub fn send_reply(session: Session, edit connection: listener.Connection, reply: Str) {
  write(session, edit connection, to => to.send("{reply}\n"))
}

pub fn say_bye(session: Session, edit connection: listener.Connection, reason: Str) {
  write(session, edit connection, to => to.send("bye {reason}\n"))
}

// Sends the lines that are waiting, and returns the client's dismissal if it has one.
pub fn send_mail(
  session: Session,
  edit connection: listener.Connection,
  directory: Directory,
) -> Dismissal? {
  if not session.has_mail() { return none }
  mail = shared_state.change(Shared, (state, _) => state.take_mail(session.client_id))
  write(session, edit connection, to => send_reports(session, edit to, mail.reports, directory))
  connection.mark_idle()
  mail.dismissal
}

fn send_reports(
  session: Session,
  edit connection: listener.Connection,
  reports: [Report],
  directory: Directory,
) {
  var batch = ""
  for report in reports {
    if batch.size >= batch_size {
      connection.send(batch)
      batch.clear()
      session.role().lane.let_others_run() catch _ { fail listener.EndReason.draining }
    }

    batch += protocol.format_report(report, directory)
  }

  connection.send(batch)
}
