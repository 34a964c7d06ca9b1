// Turns a group's name, such as north+south, into its turbines, and back.
import ./group { Group }
import ./refusal { Refusal }
import ./roster { Entry, Roster, island }

pub type Directory { pub readonly entries: Roster, positions: Map<Text, Size>, everyone: Group }
  claim has_positions(@positions, @entries)
  claim @everyone.fits(@entries.size) and every at in 0..@entries.size { @everyone.has(at) }

spec fn has_positions(positions: Map<Text, Size>, entries: [Entry]) -> Bool {
  (every at, entry in entries { positions.get(entry.name) == at })
    and every name, at in positions { at < entries.size and entries[at].name == name }
}

pub fn Directory.new(take entries: Roster) -> Directory {
  claim result.entries == entries

  var positions = Map<Text, Size>(), everyone = Group.empty(entries.size)
  for at, entry in entries {
    invariant has_positions(positions, entries[..at])
    invariant everyone.fits(entries.size) and every done in 0..at { everyone.has(done) }

    positions[entry.name] = at
    everyone.add(at)
  }

  Directory { entries, positions, everyone }
}

// The bytes that it takes to name every turbine, and so the most that any group's name needs.
pub fn Directory.longest_name(self) -> Int { @entries.sum(entry => entry.name.size + 1) - 1 }

// Whether no part is empty, repeated or `all`.
spec fn is_well_formed(parts: [Str]) -> Bool {
  every i, part in parts {
    not part.is_empty() and part != "all" and every j in 0..i { parts[j] != part }
  }
}

pub fn Directory.group_named(self, name: Str) -> Group {
  spec written = name.split('+').list()
  claim if name == "all" {
    succeeds
  } else if not is_well_formed(written) {
    fails :bad_group
  } else if every part in written {
    any entry in @entries { entry.name == part }
  } {
    succeeds
  } else {
    fails :unknown_source
  }

  // It has just the turbines that were named.
  claim if succeeds {
    result.fits(@entries.size) and every at, entry in @entries {
      result.has(at) == (name == "all" or written.has(entry.name))
    }
  }

  if name == island { return @everyone }
  parts = name.split('+').list()
  if has_bad_part(parts) { fail Refusal.bad_group }
  @group_of(parts) else fail Refusal.unknown_source
}

fn has_bad_part(parts: [Str]) -> Bool {
  claim result == not is_well_formed(parts)

  var seen = Set<Str>()
  for at, part in parts {
    invariant every each: Str { seen.has(each) == parts[..at].has(each) }

    if part.is_empty() or part == island or not seen.add(part) { return true }
  }

  false
}

fn Directory.group_of(self, names: [Str]) -> Group? {
  claim (result is not none) == every name in names { @positions.has(name) }
  claim if result is some(found) {
    found.fits(@entries.size)
      and every at, entry in @entries { found.has(at) == names.has(entry.name) }
  }

  var members = Group.empty(@entries.size)
  for done, name in names {
    invariant every at, entry in @entries { members.has(at) == names[..done].has(entry.name) }

    members.add(try @positions.get(name))
  }

  members
}

// Returns them in the command line's order.
pub fn Directory.names_in(self, members: Group) -> List<Str> {
  claim result == range_list(0, @entries.size)
    .filter(at => members.has(at))
    .map(at => @entries.get(at)?.name else "")

  var names = List<Str>()
  for at, entry in @entries {
    if members.has(at) { names.push(entry.name) }
  }

  names
}
