// The lines that clients send and are sent. README.md describes them.

pub const max_line_size = 512

pub type Command = login(token: Text) | reading(time: Int, watts: Int)

pub fn parse_command(line: [u8]) -> Command? {
  match (try line.utf8()).words().list() {
    ["login", token] => :login(token)
    ["reading", time, watts] => :reading(try time.to_int(), try watts.to_int())
    else => none
  }
}
