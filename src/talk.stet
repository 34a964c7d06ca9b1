// Handles one connection: it answers each line, and sends figures as they become ready.
import net
import shared_state
import tasks
import server/listener
import ./access { Access, Owner }
import ./audience
import ./broker { Broker, Shared }
import ./client { Dismissal }
import ./directory { Directory }
import ./feed { Schedule }
import ./group
import ./lane
import ./outbox { Report }
import ./places { Places }
import ./protocol { Command }
import ./refusal { Refusal }
import ./role { Role }
import ./source { Source }

const options: listener.Options = listener.Options {
  files_per_connection: 0,
  // This turns off the listener's limit on each address's slots, which would turn away a login
  // unread. The guest list keeps room instead, and wrong tokens are still counted by address.
  behind_proxy: true,
  read_timeout: 60s,
  shutdown_timeout: 4s,
  limits: tasks.Limits { cpu: :per_slice(10s), memory: 8 << 20 },
}

pub fn options_for(directory: Directory) -> listener.Options {
  // A client that stops reading can have a full queue waiting, and another being written.
  queues = 2 * max_unsent * (memory_per_report + group.memory(directory.entries.size))

  // It can also have the longest line on its way in, and another on its way out.
  lines = 2 * directory.longest_name()
  listener.Options { ..options, memory_per_connection: queues + lines }
}

// A client that has more figures than this waiting is dismissed, so that it can't fill the memory.
const max_unsent = 2000

// In bytes, with the longest name, and apart from its absent turbines.
const memory_per_report = 256

// Lines are worded and sent about this many bytes at a time. A line that names every turbine is far
// larger than its report, so a whole queue's lines might not fit in the memory.
const batch_size = 32 << 10

// How long a connection that's being turned away may take to read what it's being sent.
const last_words_timeout = 1s

// The client at the other end. However its connection ends, even in a panic, its feeds end too.
unique type Session { client_id: Int, last_token: Owner? = none } cleanup disconnect(client_id)

// Ask again after a wait, since another connection can take a subscriber's login at any time.
fn Session.role(self) -> Role {
  match @last_token {
    none => if Places.held_by(@client_id) is none { :newcomer } else { :guest }
    some(:turbine(_)) => :turbine
    some(:subscriber(_)) => match Places.held_by(@client_id) {
      some(:login) => :subscriber
      some(:guest) => :guest
      none => :turned_away
    }
  }
}

fn disconnect(client_id: Int) {
  Places.release(client_id)
  shared_state.change(Shared, (state, _) => state.disconnect(client_id))
}

// Ends the connection, with a last line that gives the case's name.
type Offense = bad_command | bad_token | try_later

spec fn owns_last_token(owner: Owner) -> Bool {
  last Access.verify returned :valid(found) and found == owner
}

pub fn handle_connection(
  edit connection: listener.Connection,
  access: Access,
  directory: Directory,
) {
  // A reading is only taken for the turbine whose token this connection gave last.
  claim before Broker.publish(name: name) { owns_last_token(:turbine(name)) }

  // Only a subscriber's token, given last, takes it past the broker's quotas.
  claim before Broker.subscribe(is_exempt: is_exempt) {
    if is_exempt { last Access.verify returned :valid(:subscriber(_)) }
  }

  // It only ever acts as the client that it connected as.
  claim before Broker.subscribe(client_id: id) { Broker.connect returned id }
  claim before Broker.resize(client_id: id) { Broker.connect returned id }
  claim before Broker.unsubscribe(client_id: id) { Broker.connect returned id }
  claim before Broker.take_output(client_id: id) { Broker.connect returned id }

  client_id = shared_state.change(Shared, (state, _) => state.connect(max_unsent))
  var session = Session { client_id }
  var owed_turns = 0  // What its last line cost beyond its own turn.
  loop {
    invariant if session.last_token is some(owner) { owns_last_token(owner) }

    if session.role() == :turned_away { return session.say_bye(edit connection, "full") }
    if session.send_figures(edit connection, directory) is some(dismissal) {
      return session.say_bye(edit connection, dismissal.name)
    }

    // A turbine or a subscriber may be silent for long. TCP keepalive drops one that's dead.
    connection.idle_timeout = if session.has_business() { forever } else { options.idle_timeout }
    connection.mark_idle()  // A shutdown doesn't wait for a connection that is between requests.

    // These are paid one at a time, so that a dismissal doesn't wait for them all.
    if owed_turns > 0 {
      session.wait_for_turn(edit connection, directory)
      owed_turns -= 1
      continue
    }

    line = session.next_line(edit connection, directory) else continue

    if session.role().takes_turns { session.wait_for_turn(edit connection, directory) }
    if session.role() == :turned_away { continue }
    reply = session.answer(line, connection.socket, access, directory) catch e {
      match e {
        Refusal(refusal) => "error {refusal.name}"
        Offense(offense) => return session.say_bye(edit connection, offense.name)
      }
    }

    // A newcomer's first line is always read, since it may be a login.
    if session.role() == :newcomer and not Places.admit_guest(client_id) {
      return session.say_bye(edit connection, "full")
    }

    session.write(edit connection, to => to.send("{reply}\n"))
    if session.role().takes_turns { owed_turns = lane.extra_turns(line.size) }
  }
}

// A subscriber that's turned away may be dead, and would keep its slot while a write waited for it.
fn Session.write(
  self,
  edit connection: listener.Connection,
  send: fn(edit listener.Connection) fails listener.EndReason,
) {
  if @role() is not :subscriber | :turned_away { return send(edit connection) }
  tasks.cancel_when(
    () => {
      send(edit connection)
      connection.flush()
    },
    () => if @news().wait_until(() => @role() == :turned_away) {
      _ = tasks.sleep(last_words_timeout)
    },
  )
}

fn Session.say_bye(self, edit connection: listener.Connection, reason: Str) {
  @write(edit connection, to => to.send("bye {reason}\n"))
}

// Sends the figures that are waiting, and returns the client's dismissal if it has one.
fn Session.send_figures(
  self,
  edit connection: listener.Connection,
  directory: Directory,
) -> Dismissal? {
  if not has_output(@client_id) { return none }
  output = shared_state.change(Shared, (state, _) => state.take_output(@client_id))
  @write(edit connection, to => @send_reports(edit to, output.reports, directory))
  connection.mark_idle()
  output.dismissal
}

fn Session.send_reports(
  self,
  edit connection: listener.Connection,
  reports: [Report],
  directory: Directory,
) {
  var batch = ""
  for report in reports {
    if batch.size >= batch_size {
      connection.send(batch)
      batch.clear()
      @role().lane.let_others_run() catch _ { fail listener.EndReason.draining }
    }

    batch += protocol.format_report(report, directory)
  }

  connection.send(batch)
}

// This is woken when the client has output, or is turned away.
fn Session.news(self) -> tasks.Notify { audience.output_added.derive(@client_id) }

fn Session.has_news(self) -> Bool { has_output(@client_id) or @role() == :turned_away }

// Returns none if there's news to be sent first.
fn Session.next_line(
  self,
  edit connection: listener.Connection,
  directory: Directory,
) -> List<u8>? {
  connection.read_line_or(protocol.max_line_size, @news(), () => @has_news()) catch :too_long {
    if not protocol.may_be_longer(connection.buffered()) { fail listener.EndReason.too_long }
    max_size = protocol.max_line_size + directory.longest_name()
    connection.read_line_or(max_size, @news(), () => @has_news())
  }
}

// Figures are sent meanwhile, or a long line of strangers could let the client's queue fill up.
fn Session.wait_for_turn(self, edit connection: listener.Connection, directory: Directory) {
  connection.flush()
  if not has_feeds(@client_id) { return @take_turn() }

  turn_came = tasks.Notify.new()
  _ = turn_came.watch(
    turn => tasks.all(
      () => while not turn.was_woken()
          and tasks.cancel_on_wake(turn_came, () => @wait_for_output())
          and @send_figures(edit connection, directory) is none {
        connection.flush()
      },
      () => {
        @take_turn()
        turn_came.wake_all()
      },
    )
  )
}

// Only a shutdown interrupts this.
fn Session.take_turn(self) {
  @role().lane.take_turn() catch _ { fail listener.EndReason.draining }
}

// Returns false if it's canceled first.
fn Session.wait_for_output(self) -> Bool { @news().wait_until(() => has_output(@client_id)) }

fn has_output(client_id: Int) -> Bool {
  shared_state.read(Shared, state => state.has_output(client_id))
}

fn has_feeds(client_id: Int) -> Bool {
  shared_state.read(Shared, state => state.has_feeds(client_id))
}

fn Session.has_business(self) -> Bool { @role() == :turbine or has_feeds(@client_id) }

fn Session.answer(
  edit self,
  line: [u8],
  socket: net.Conn,
  access: Access,
  directory: Directory,
) -> Text {
  // The broker is asked for just what the line says.
  spec parsed = protocol.parse_command(line)
  claim before Broker.publish(time: time, watts: watts, clock: clock) {
    parsed == Command.reading(time, watts) and Clock.now returned clock
  }

  claim before Broker.subscribe(name: name, source: source, schedule: schedule) {
    (length, step) = (1s * schedule.length, 1s * schedule.step)
    match source {
      :readings(named) => parsed == Command.subscribe(name, named, length, step)
      :output(members) => parsed is some(:combine(_, group, _, _))
        and parsed == Command.combine(name, group, length, step)
        and Directory.group_named(name: group) returned members
    }
  }

  claim before Broker.resize(name: name, schedule: schedule) {
    parsed == Command.resize(name, 1s * schedule.length, 1s * schedule.step)
  }

  claim before Broker.unsubscribe(name: name) { parsed == Command.unsubscribe(name) }

  // A subscriber that's logged in is exempt from the broker's quotas, and nobody else is.
  claim before Broker.subscribe(is_exempt: is_exempt) {
    is_exempt
      == (old @last_token is some(:subscriber(_)) and last Places.held_by returned some(:login))
  }

  // A command only succeeds if the broker has carried it out.
  claim if succeeds {
    parsed is some(done) and match done {
      :login(_) => @last_token is not none
      :reading(_, _) => Broker.publish returned _
      :subscribe(_, _, _, _) | :combine(_, _, _, _) => Broker.subscribe returned _
      :resize(_, _, _) => Broker.resize returned _
      :unsubscribe(_) => Broker.unsubscribe returned _
    }
  }

  // A bad line closes the connection, since the client may be speaking some other protocol.
  command = protocol.parse_command(line) else fail Offense.bad_command
  match command {
    :login(token) => @log_in(token, socket, access)
    :reading(time, watts) => {
      some(:turbine(name)) = @last_token else fail Refusal.not_logged_in
      shared_state.change(Shared, (state, _) => state.publish(name, time, watts, Clock.now()))
      "ok"
    }
    :subscribe(name, source, length, step) => {
      @start_feed(name, :readings(source), protocol.schedule_of(length, step))
    }
    :combine(name, group, length, step) => {
      schedule = protocol.schedule_of(length, step)  // A bad window is refused before a bad group.
      @start_feed(name, :output(directory.group_named(group)), schedule)
    }
    :resize(name, length, step) => {
      schedule = protocol.schedule_of(length, step)
      end = shared_state.change(Shared, (state, _) => state.resize(@client_id, name, schedule))
      "ok {protocol.format_second(end)}"
    }
    :unsubscribe(name) => {
      shared_state.change(Shared, (state, _) => state.unsubscribe(@client_id, name))
      "ok"
    }
  }
}

fn Session.start_feed(self, name: Str, source: Source, schedule: Schedule) -> Text {
  is_exempt = @role() == :subscriber
  end = shared_state.change(
    Shared,
    (state, _) => state.subscribe(@client_id, name, source, schedule, is_exempt),
  )
  "ok {protocol.format_second(end)}"
}

fn Session.log_in(edit self, token: Str, socket: net.Conn, access: Access) -> Text {
  // Logging in doesn't change the broker, so it changes nobody's figures.
  claim never uses shared_state.change

  // Nothing that other connections have done can keep a subscriber's token from logging in.
  claim if last Access.verify returned :valid(:subscriber(_)) { succeeds }

  outcome = access.verify(socket, token)

  // If this login is refused, the commands behind it mustn't pass for the last owner's. Nothing
  // from here on waits, so no other connection sees this one between two logins.
  @last_token = none
  Places.end_login(@client_id)

  owner = match outcome {
    :valid(found) => found
    :invalid => fail Offense.bad_token
    :try_later => fail Offense.try_later
  }

  match owner {
    :turbine(name) => {
      period =
        shared_state.read(Shared, state => state.period_of(name)) else fail Refusal.unknown_turbine
      @last_token = owner
      Places.release(@client_id)
      "ok {name} {period}"
    }
    :subscriber(name) => {
      @last_token = owner
      if Places.admit_login(@client_id, name) is some(turned_away) {
        audience.output_added.derive(turned_away).wake_all()
      }

      "ok {name} subscriber"
    }
  }
}

// The listener calls this whenever a connection ends, unless handle_connection returned normally.
pub fn send_goodbye(socket: net.Conn, reason: listener.EndReason) {
  word = match reason {
    :full => "full"
    :draining => "shutting_down"
    :idle => "idle"
    :too_long => "bad_command"
    :stopped(_) | :closed | :aborted => return
  }

  _ = Net.write(socket, "bye {word}\n")
}
