// Handles one connection: it reads each line, runs its command, and sends the reply.
import net
import shared_state
import tasks
import server/auth_throttle
import server/config
import server/listener
import ./broker { Shared }
import ./protocol
import ./refusal { Refusal }

pub const options: listener.Options = listener.Options {
  files_per_connection: 0,
  shutdown_timeout: 4s,
  limits: tasks.Limits { cpu: :per_slice(10s), memory: 1 << 20 },
}

// What's known of the client at the other end.
type Session { turbine: Text? = none }

// Ends the connection, with a last line that gives the case's name.
type Offense = bad_command | bad_token | try_later

pub fn handle_connection(edit connection: listener.Connection, tokens: config.Tokens) {
  var session = Session {}
  loop {
    connection.mark_idle()  // A shutdown doesn't wait for a connection that is between requests.
    line = connection.read_line(protocol.max_line_size)
    reply = session.answer(line, connection.socket, tokens) catch e {
      match e {
        Refusal(refusal) => "error {refusal.name}"
        Offense(offense) => return connection.send("bye {offense.name}\n")
      }
    }

    connection.send("{reply}\n")
  }
}

fn Session.answer(edit self, line: [u8], socket: net.Conn, tokens: config.Tokens) -> Text {
  // A bad line closes the connection, since the client may be speaking some other protocol.
  command = protocol.parse_command(line) else fail Offense.bad_command
  match command {
    :login(token) => @log_in(token, socket, tokens)
    :reading(time, watts) => {
      name = @turbine else fail Refusal.not_logged_in
      shared_state.change(Shared, (state, _) => state.publish(name, time, watts, Clock.now()))
      "ok"
    }
  }
}

fn Session.log_in(edit self, token: Str, socket: net.Conn, tokens: config.Tokens) -> Text {
  name = match auth_throttle.verify_token_text(socket, token, tokens) {
    :valid(owner) => owner
    :invalid => fail Offense.bad_token
    :try_later => fail Offense.try_later
  }

  period =
    shared_state.read(Shared, state => state.period_of(name)) else fail Refusal.unknown_turbine
  @turbine = name
  "ok {name} {period}"
}

// The listener calls this whenever a connection ends, unless handle_connection returned normally.
pub fn send_goodbye(socket: net.Conn, reason: listener.EndReason) {
  word = match reason {
    :full => "full"
    :draining => "shutting_down"
    :idle => "idle"
    :too_long => "bad_command"
    :stopped(_) | :closed | :aborted => return
  }

  _ = Net.write(socket, "bye {word}\n")
}
