// Handles one connection: it answers each line, and sends its feeds' lines as they become ready.
import net
import tasks
import server/listener
import ./access { Access }
import ./broker { Broker }
import ./commands
import ./directory { Directory }
import ./group
import ./lane
import ./protocol
import ./refusal { Offense, Refusal }
import ./sending { say_bye, send_mail, send_reply }
import ./session { Session, owns_last_token }
import ./turns { wait_for_turn }

const options: listener.Options = listener.Options {
  files_per_connection: 0,
  // This turns off the listener's limit on each address's slots, which would turn away a login
  // unread. The guest list keeps room instead, and wrong tokens are still counted by address.
  behind_proxy: true,
  read_timeout: 60s,
  shutdown_timeout: 4s,
  limits: tasks.Limits { cpu: :per_slice(10s), memory: 8 << 20 },
}

pub fn options_for(directory: Directory) -> listener.Options {
  // A client that stops reading can have a full queue waiting, and another being written.
  queues = 2 * max_unsent * (memory_per_report + group.memory(directory.entries.size))

  // It can also have the longest line on its way in, and another on its way out.
  lines = 2 * directory.longest_name()
  listener.Options { ..options, memory_per_connection: queues + lines }
}

// A client that has more lines than this waiting is dismissed, so that it can't fill the memory.
const max_unsent = 2000

// In bytes, with the longest name, and apart from its absent turbines.
const memory_per_report = 256

pub fn handle_connection(
  edit connection: listener.Connection,
  access: Access,
  directory: Directory,
) {
  // A reading is only taken for the turbine whose token this connection gave last.
  claim before Broker.publish(name: name) { owns_last_token(:turbine(name)) }

  // Only a subscriber's token, given last, takes it past the broker's quotas.
  claim before Broker.subscribe(is_exempt: is_exempt) {
    if is_exempt { last Access.verify returned :valid(:subscriber(_)) }
  }

  // It only ever acts as the client that it connected as.
  claim before Broker.subscribe(client_id: id) { Broker.connect returned id }
  claim before Broker.resize(client_id: id) { Broker.connect returned id }
  claim before Broker.unsubscribe(client_id: id) { Broker.connect returned id }
  claim before Broker.take_mail(client_id: id) { Broker.connect returned id }

  var session = Session(max_unsent)
  var owed_turns = 0  // What its last line cost beyond its own turn.
  loop {
    invariant session.is_verified()

    if session.role() == :turned_away { return say_bye(session, edit connection, "full") }
    if send_mail(session, edit connection, directory) is some(dismissal) {
      return say_bye(session, edit connection, dismissal.name)
    }

    // A turbine or a subscriber may be silent for long. TCP keepalive drops one that's dead.
    may_be_silent = session.role() == :turbine or session.has_feeds()
    connection.idle_timeout = if may_be_silent { forever } else { options.idle_timeout }
    connection.mark_idle()  // A shutdown doesn't wait for a connection that is between requests.

    // These are paid one at a time, so that a dismissal doesn't wait for them all.
    if owed_turns > 0 {
      wait_for_turn(session, edit connection, directory)
      owed_turns -= 1
      continue
    }

    line = next_line(session, edit connection, directory) else continue

    if session.role().takes_turns { wait_for_turn(session, edit connection, directory) }
    if session.role() == :turned_away { continue }
    reply = commands.answer(edit session, line, connection.socket, access, directory) catch e {
      match e {
        Refusal(refusal) => "error {refusal.name}"
        Offense(offense) => return say_bye(session, edit connection, offense.name)
      }
    }

    // A newcomer's first line is always read, since it may be a login.
    if not session.find_place() { return say_bye(session, edit connection, "full") }
    send_reply(session, edit connection, reply)
    if session.role().takes_turns { owed_turns = lane.extra_turns(line.size) }
  }
}

// Returns none if there's news to be sent first.
fn next_line(
  session: Session,
  edit connection: listener.Connection,
  directory: Directory,
) -> List<u8>? {
  news = session.news()
  connection.read_line_or(protocol.max_line_size, news, () => session.has_news()) catch :too_long {
    if not protocol.may_be_longer(connection.buffered()) { fail listener.EndReason.too_long }
    max_size = protocol.max_line_size + directory.longest_name()
    connection.read_line_or(max_size, news, () => session.has_news())
  }
}

// The listener calls this whenever a connection ends, unless handle_connection returned normally.
pub fn send_goodbye(socket: net.Conn, reason: listener.EndReason) {
  word = match reason {
    :full => "full"
    :draining => "shutting_down"
    :idle => "idle"
    :too_long => "bad_command"
    :stopped(_) | :closed | :aborted => return
  }

  _ = Net.write(socket, "bye {word}\n")
}
