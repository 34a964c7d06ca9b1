// The turbines that the operator lists on the command line.
import time

// The source that pools every turbine's readings.
pub const island = "all"

// What a line of output says in place of its absent turbines' names, if there are none.
pub const nobody = "none"

// The time between a turbine's readings, in milliseconds.
pub type Period = Int where it >= 1

// Names are echoed to clients, so they can't hold a space or a control character.
pub type Name = Text where is_name(it)

fn is_name(text: Str) -> Bool {
  1 <= text.size <= 64 and text.bytes.all(byte => byte is 'a'..='z' | '0'..='9' | '-' | '_')
}

pub data Entry { name: Name, period: Period }

pub Entry is Shown {
  fn text(self) -> Text { "{@name}={@period}ms" }
}

pub Entry is FromText {
  misfit = "must be a lower-case name and whole milliseconds, as in north=100ms"

  fn read(text: Str) -> Entry? {
    // The period is the one that's written, to the microsecond.
    claim if result is some(entry) {
      text.cut('=').1 is some(written)
        and time.written_duration(written) is some(nanos)
        and nanos / 1000 == entry.period * 1000
    }

    (name, rest) = text.cut('=')
    period = try time.parse_duration(try rest)
    if period != Duration.from_ms(period.ms()) { return none }
    Entry { name: try Name.of(name), period: try Period.of(period.ms()) }
  }
}

pub type Roster = List<Entry>
  where is_roster(it), "needs at least one turbine, each with its own name that isn't all or none"

pub spec fn lists(entries: [Entry], name: Text) -> Bool {
  any entry in entries { entry.name == name }
}

pub spec fn has_own_names(entries: [Entry]) -> Bool {
  every i, entry in entries {
    entry.name != island and every j in 0..i { entries[j].name != entry.name }
  }
}

fn is_roster(entries: [Entry]) -> Bool {
  claim if result { has_own_names(entries) }

  names = Set.of(entries.map(entry => entry.name))
  not entries.is_empty()
    and names.size == entries.size
    and not names.has(island)
    and not names.has(nobody)
}

expect Entry.read("north=100ms") == Entry { name: "north", period: 100 }
expect Entry.read("reef-2=2s") == Entry { name: "reef-2", period: 2000 }

expect Entry.read(each("north", "north=0ms", "north=-1s", "north=1.5ms", "=1s", "No rth=1s"))
  is none

test "a roster's names are its own" {
  north = Entry { name: "north", period: 100 }
  expect is_roster([north, Entry { ..north, name: "south" }])
  expect not is_roster([])
  expect not is_roster([north, Entry { ..north, period: 200 }])
  expect not is_roster([north, Entry { ..north, name: each("all", "none") }])
}
