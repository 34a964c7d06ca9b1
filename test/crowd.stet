// Runs the built broker with few file descriptors, and more subscribers than those. A turbine that
// comes after them still has to get in.
//
// The program's path is in PROGRAM, and a free port is in PORT.
import exec
import net
import settings

const file_limit = 512
const crowd_size = 600
const token = "north-0123456789abcdef"

fn ask(edit socket: net.Conn, request: Str) -> Text {
  socket.add("{request}\n".bytes)
  var reply = ""
  while not reply.contains("\n") {
    bytes = socket.next() else panic("the broker closed a connection without a word")
    reply.add(bytes.utf8_lossy())
  }

  reply
}

fn main() {
  program = Env.get("PROGRAM") else panic("PROGRAM isn't set")
  port = settings.port("PORT") else panic("PORT isn't set")
  command = exec.any_program(program, ["--listen", "127.0.0.1:{port}", "north=100ms"])
  start = exec.Start {
    output: :pipe,
    error: :inherit,
    env: [exec.Variable { name: "TURBINE_TOKENS", value: "north:{token}" }],
    limits: [exec.ResourceLimit { resource: :files, soft: file_limit, hard: file_limit }],
  }

  :started(server) = exec.start(command, start) else panic("the broker didn't start")
  if Exec.stream(server, :output)?.next() is none { panic("the broker didn't start") }

  var subscribers = List<net.Conn>()
  for _ in 0..crowd_size {
    var socket = net.connect("127.0.0.1", port)
    reply = ask(edit socket, "subscribe x north 1h 1h")
    if reply.starts_with("ok ") {
      subscribers.push(socket)
    } else if reply != "bye full\n" {
      panic("a subscriber got {reply}")
    }
  }

  if subscribers.size < file_limit / 3 { panic("only {subscribers.size} subscribers got in") }

  var turbine = net.connect("127.0.0.1", port)
  reply = ask(edit turbine, "login {token}")
  if reply != "ok north 100\n" { panic("the turbine got {reply}") }

  if exec.stop(server, :term, 10s) is not :exited(0) { panic("the broker didn't stop cleanly") }
}
