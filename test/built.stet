// Starts the built broker for the scripts in this folder, and talks to it.
//
// The program's path is in PROGRAM, and a free port is in PORT.
import exec { Exec }
import net
import settings
import sockets { Sockets }
import tasks

fn free_port() -> net.Port { settings.port("PORT") else panic("PORT isn't set") }

fn token_of(name: Str) -> Text { "{name}-0123456789abcdef" }

fn token_list(names: [Text]) -> Text { names.map(name => "{name}:{token_of(name)}").join(",") }

pub fn numbered(prefix: Str, count: Size) -> List<Text> {
  List.filled_by(count, i => "{prefix}{i}")
}

pub fn longest_names(count: Size) -> List<Text> { List.filled_by(count, i => i.zero_pad(64)) }

// The turbines are t0, t1 and so on, and each has a reading due every millisecond. The subscribers
// that have tokens are s0, s1 and so on.
pub data Setup {
  turbine_count: Size = 1,
  silent_turbines: List<Text> = [],  // These are listed too, with a reading due every second.
  subscriber_count: Size = 0,
  grace: Duration = 2s,
  env: List<exec.Variable> = [],
  limits: List<exec.ResourceLimit> = [],
}

pub fn with_broker<E>(setup: Setup, script: fn() fails E) { with_process(setup, _ => script()) }

pub fn with_process<E>(setup: Setup, script: fn(exec.Child) fails E) {
  program = Env.get("PROGRAM") else panic("PROGRAM isn't set")
  options: List<Text> = ["--listen", "127.0.0.1:{free_port()}", "--grace", "{setup.grace}"]
  turbines = numbered("t", setup.turbine_count)
  roster = turbines.map(name => "{name}=1ms") + setup.silent_turbines.map(name => "{name}=1s")
  tokens = [
    exec.Variable { name: "TURBINE_TOKENS", value: token_list(turbines + setup.silent_turbines) },
    exec.Variable {
      name: "SUBSCRIBER_TOKENS",
      value: token_list(numbered("s", setup.subscriber_count)),
    },
  ]
  start = exec.Start {
    output: :pipe,
    error: :inherit,
    env: setup.env + tokens,
    limits: setup.limits,
  }

  :started(server) = exec.start(exec.any_program(program, options + roster), start)
    else panic("the broker didn't start")
  if Exec.stream(server, :output)?.next() is none { panic("the broker didn't start") }
  script(server)
  if exec.stop(server, :term, 10s) is not :exited(0) { panic("the broker didn't stop cleanly") }
}

pub fn pause(broker: exec.Child, time: Duration) {
  if Exec.signal(broker, :stop, false) is not :done { panic("the broker wasn't stopped") }
  _ = tasks.sleep(time)
  if Exec.signal(broker, :cont, false) is not :done { panic("the broker wasn't continued") }
}

pub fn sleep_until(second: Int) { _ = tasks.sleep(Moment.from_seconds(second) - Clock.now()) }

pub type Peer { socket: net.Conn, unread: Text = "" }

pub fn Peer.new() -> Peer { Peer { socket: net.connect("127.0.0.1", free_port()) } }

// The system holds little for this peer, so if it doesn't read, the broker's writes soon wait.
pub fn Peer.with_small_buffers() -> Peer {
  :ok(socket) = Sockets.open(:ipv4) else panic("there's no socket to be had")
  is_ready = Sockets.set_option(socket, :receive_buffer, :number(1024)) is :done
    and Sockets.set_option(socket, :segment_size, :number(536)) is :done
    and Sockets.connect(socket, "127.0.0.1", free_port()) is :connected
  if not is_ready { panic("a socket with small buffers couldn't connect") }
  Peer { socket }
}

pub fn Peer.logged_in(turbine: Int) -> Peer { log_in("t{turbine}", "1") }

pub fn Peer.known_subscriber(subscriber: Int) -> Peer { log_in("s{subscriber}", "subscriber") }

fn log_in(name: Str, last_word: Str) -> Peer {
  var peer = Peer()
  reply = peer.ask("login {token_of(name)}")
  if reply != "ok {name} {last_word}" { panic("{name}'s login got {reply}") }
  peer
}

pub fn Peer.send(edit self, text: Str) { @socket.add(text.bytes) }

pub fn Peer.ask(edit self, request: Str) -> Text {
  @send("{request}\n")
  @next_line()
}

// Reads all that comes, and keeps none of it, until this is canceled or the connection ends.
pub fn Peer.discard_all(self) {
  while (@socket.next() catch _ { none }) is not none {}
}

pub fn Peer.next_line(edit self) -> Text {
  loop {
    if @unread.find('\n') is some(at) {
      line: Text = @unread[..at]
      @unread = copy @unread[at + 1..]
      return line
    }

    bytes = @socket.next() else panic("the broker closed a connection")
    @unread.add(bytes.utf8_lossy())
  }
}

// Sends a turbine's readings for one second, leaving out those that `watts_at` gives none for. Each
// has to be accepted.
pub fn Peer.publish_second(edit self, second: Int, watts_at: fn(Int) -> Int?) {
  times = List.filled_by(1000, ms => second * 1000 + ms)
  lines = times.filter_map(time => watts_at(time).map(watts => "reading {time} {watts}\n"))
  @send(lines.join(""))
  for _ in lines {
    reply = @next_line()
    if reply != "ok" { panic("a reading got {reply}") }
  }
}

// Returns a stranger that holds so many feeds of `all`, which have no line for a day.
pub fn Peer.holding_feeds(count: Size) -> Peer {
  var holder = Peer()
  holder.send(List.filled_by(count, feed => "subscribe {feed} all 24h 24h\n").join(""))
  for _ in 0..count {
    if not holder.next_line().starts_with("ok ") { panic("a subscription was refused") }
  }

  holder
}

// Asks for a hundred feeds with a line every second, and doesn't wait for the replies.
pub fn Peer.with_busy_feeds(take self) -> Peer {
  @send(List.filled_by(100, feed => "combine {feed} all 1s 1s\n").join(""))
  self
}
