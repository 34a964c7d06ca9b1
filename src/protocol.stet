// The lines that clients send and are sent. README.md describes them.
import time
import ./combiner { Production }
import ./directory { Directory }
import ./feed { Schedule, Seconds }
import ./outbox { Report }
import ./power { Power }
import ./refusal { Refusal }
import ./roster { Name }
import ./summary { Summary }

pub const max_line_size = 512

// A `combine` has room for its group besides, or a large roster's groups couldn't all be asked for.
pub fn may_be_longer(beginning: [u8]) -> Bool {
  beginning.words().first() is some(word) and word == "combine"
}

pub type Command =
  | login(token: Text)
  | reading(time: Int, watts: Int)
  | subscribe(name: Name, source: Text, length: Duration, step: Duration)
  | combine(name: Name, group: Text, length: Duration, step: Duration)
  | resize(name: Name, length: Duration, step: Duration)
  | unsubscribe(name: Name)

// Whether each of a command's numbers is the one that's written in its place.
spec fn has_written_numbers(command: Command, words: [Str]) -> Bool {
  match command {
    :reading(stamp, watts) => words is ["reading", first, second]
      and parsed_int(first) == stamp
      and parsed_int(second) == watts
    :subscribe(_, _, length, step) =>
      words is ["subscribe", _, _, first, second] and spells(first, length) and spells(second, step)
    :combine(_, _, length, step) =>
      words is ["combine", _, _, first, second] and spells(first, length) and spells(second, step)
    :resize(_, length, step) =>
      words is ["resize", _, first, second] and spells(first, length) and spells(second, step)
    :login(_) | :unsubscribe(_) => true
  }
}

// Anything finer than a microsecond is dropped.
spec fn spells(word: Str, duration: Duration) -> Bool {
  time.written_duration(word) is some(nanos) and nanos.floor_div(1000) == duration.micros()
}

pub fn parse_command(line: [u8]) -> Command? {
  claim if result is some(command) {
    line.utf8() is some(text) and has_written_numbers(command, text.words().list())
  }

  // No reading is turned away for the size of its numbers, if they fit in 64 bits.
  claim if line.utf8() is some(text) and text.words().list() is ["reading", stamp, watts] {
    (result is not none) == (stamp.to_int() is not none and watts.to_int() is not none)
  }

  match (try line.utf8()).words().list() {
    ["login", token] => :login(token)
    ["reading", stamp, watts] => :reading(try stamp.to_int(), try watts.to_int())
    ["subscribe", name, source, length, step] => :subscribe(
      try Name.of(name),
      source,
      try time.parse_duration(length),
      try time.parse_duration(step),
    )
    ["combine", name, group, length, step] => :combine(
      try Name.of(name),
      group,
      try time.parse_duration(length),
      try time.parse_duration(step),
    )
    ["resize", name, length, step] =>
      :resize(try Name.of(name), try time.parse_duration(length), try time.parse_duration(step))
    ["unsubscribe", name] => :unsubscribe(try Name.of(name))
    else => none
  }
}

pub fn schedule_of(length: Duration, step: Duration) -> Schedule {
  Schedule { length: whole_seconds(length), step: whole_seconds(step) }
}

fn whole_seconds(duration: Duration) -> Seconds {
  if duration != Duration.from_seconds(duration.seconds()) { fail Refusal.bad_window }
  Seconds.of(duration.seconds()) else fail Refusal.bad_window
}

// All times are sent in milliseconds, as readings are stamped.
pub fn format_second(second: Int) -> Text { "{second * 1000}" }

pub fn format_report(report: Report, directory: Directory) -> Text {
  window = report.window
  heading = "{report.name} {format_second(window.start)} {format_second(window.end)}"
  match window.value {
    :readings(summary) => "figures {heading} {format_summary(summary)}\n"
    :output(Production { power, absent }) => {
      mark = format_mark(power.is_complete(window.end - window.start))
      names = directory.names_in(absent)
      absentees: Text = if names.is_empty() { roster.nobody } else { names.join("+") }
      "output {heading} {mark} {format_power(power)} absent={absentees}\n"
    }
  }
}

fn format_mark(is_complete: Bool) -> Str {
  if is_complete { "complete" } else { "incomplete" }
}

fn format_summary(summary: Summary) -> Text {
  peak = summary.peak.map(watts => "{watts}") else "none"
  "{format_mark(summary.is_complete())} count={summary.count} missing={summary.missing}"
    + " total={summary.total} peak={peak} average={format_average(summary.average_milliwatts())}"
}

fn format_power(power: Power) -> Text {
  extremes: Text = if power.extremes is some(found) {
    "peak={found.peak} peak_at={found.peak_at} low={found.low} low_at={found.low_at}"
  } else {
    "peak=none peak_at=none low=none low_at=none"
  }

  "known={power.known} energy={format_thousandths(power.energy)}"
    + " average={format_average(power.average_milliwatts())} {extremes}"
}

fn format_average(milliwatts: i128?) -> Text {
  milliwatts.map(mean => format_thousandths(mean)) else "none"
}

fn format_thousandths(thousandths: i128) -> Text {
  claim result == with_three_places(thousandths)

  sign = if thousandths < 0 { "-" } else { "" }
  "{sign}{thousandths.abs() / 1000}.{Int(thousandths.abs() % 1000).zero_pad(3)}"
}

spec fn with_three_places(thousandths: Int) -> [u8] {
  size = max(thousandths, -thousandths)
  places = decimal(size / 100 % 10) + decimal(size / 10 % 10) + decimal(size % 10)
  unsigned = decimal(size / 1000) + ['.'] + places
  if thousandths < 0 { ['-'] + unsigned } else { unsigned }
}

expect format_thousandths(12_050) == "12.050"
expect format_thousandths(-5) == "-0.005"
expect format_thousandths(0) == "0.000"
expect schedule_of(24h, 1s) == Schedule { length: 86_400, step: 1 }
expect schedule_of(each(0s, -1s, 1.5s, 24h + 1s, forever), 1s) fails :bad_window
expect schedule_of(1s, each(0s, 999ms, 25h)) fails :bad_window
