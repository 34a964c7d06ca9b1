// Carries out a connection's commands.
import net
import shared_state
import ./access { Access }
import ./broker { Broker, Shared }
import ./directory { Directory }
import ./feed { Schedule }
import ./places { Places }
import ./protocol { Command }
import ./refusal { Offense, Refusal }
import ./session { Session }
import ./subject { Subject }

// Returns the reply, or fails with a Refusal or an Offense.
pub fn answer(
  edit session: Session,
  line: [u8],
  socket: net.Conn,
  access: Access,
  directory: Directory,
) -> Text {
  // The broker is asked for just what the line says.
  spec parsed = protocol.parse_command(line)
  claim before Broker.publish(time: time, watts: watts, clock: clock) {
    parsed == Command.reading(time, watts) and Clock.now returned clock
  }

  claim before Broker.subscribe(name: name, subject: subject, schedule: schedule) {
    (length, step) = (1s * schedule.length, 1s * schedule.step)
    match subject {
      :readings(named) => parsed == Command.subscribe(name, named, length, step)
      :output(members) => parsed is some(:combine(_, group, _, _))
        and parsed == Command.combine(name, group, length, step)
        and Directory.group_named(name: group) returned members
    }
  }

  claim before Broker.resize(name: name, schedule: schedule) {
    parsed == Command.resize(name, 1s * schedule.length, 1s * schedule.step)
  }

  claim before Broker.unsubscribe(name: name) { parsed == Command.unsubscribe(name) }

  // A subscriber that's logged in is exempt from the broker's quotas, and nobody else is.
  claim before Broker.subscribe(is_exempt: is_exempt) {
    is_exempt
      == ((old session).has_subscriber_token() and last Places.held_by returned some(:login))
  }

  // A command only succeeds if the broker has carried it out.
  claim if succeeds {
    parsed is some(done) and match done {
      :login(_) => session.has_token()
      :reading(_, _) => Broker.publish returned _
      :subscribe(_, _, _, _) | :combine(_, _, _, _) => Broker.subscribe returned _
      :resize(_, _, _) => Broker.resize returned _
      :unsubscribe(_) => Broker.unsubscribe returned _
    }
  }

  // A bad line closes the connection, since the client may be speaking some other protocol.
  command = protocol.parse_command(line) else fail Offense.bad_command
  match command {
    :login(token) => session.log_in(token, socket, access)
    :reading(time, watts) => {
      name = session.turbine() else fail Refusal.not_logged_in
      shared_state.change(Shared, (state, _) => state.publish(name, time, watts, Clock.now()))
      "ok"
    }
    :subscribe(name, source, length, step) => {
      start_feed(session, name, :readings(source), protocol.schedule_of(length, step))
    }
    :combine(name, group, length, step) => {
      schedule = protocol.schedule_of(length, step)  // A bad window is refused before a bad group.
      start_feed(session, name, :output(directory.group_named(group)), schedule)
    }
    :resize(name, length, step) => {
      schedule = protocol.schedule_of(length, step)
      end = shared_state.change(
        Shared,
        (state, _) => state.resize(session.client_id, name, schedule),
      )
      "ok {protocol.format_second(end)}"
    }
    :unsubscribe(name) => {
      shared_state.change(Shared, (state, _) => state.unsubscribe(session.client_id, name))
      "ok"
    }
  }
}

fn start_feed(session: Session, name: Str, subject: Subject, schedule: Schedule) -> Text {
  is_exempt = session.role() == :subscriber
  end = shared_state.change(
    Shared,
    (state, _) => state.subscribe(session.client_id, name, subject, schedule, is_exempt),
  )
  "ok {protocol.format_second(end)}"
}
