fn directory_of(names: [Text]) -> Directory {
  Directory(names.map(name => Entry { name, period: 1000 }))
}

fn three() -> Directory { directory_of(["north", "south", "reef"]) }

test "groups with the same turbines are one group, however they're written" {
  expect three().group_named("south+north") == three().group_named("north+south")
  expect three().group_named("reef+north+south") == three().group_named("all")
  expect three().group_named("north") != three().group_named("south")
}

test "a bad part is refused before an unknown one, wherever it stands" {
  name = each("+", "+north", "north+", "west+", "west+north+west", "west+all", "all+all")
  expect three().group_named(name) fails :bad_group
}

expect three().group_named(each("west", "north+west", "North", "All")) fails :unknown_source

test "a group's names come back in the roster's order, however large the roster" {
  names = List.filled_by(each(1, 7, 8, 9, 64, 65, 300), i => "t{i}")
  spacing = each(1, 3, 8)
  chosen = List.filled_by(names.size.ceil_div(spacing), i => names[names.size - 1 - i * spacing])
  directory = directory_of(names)
  expect directory.names_in(directory.group_named(chosen.join("+"))).join(" ")
    == chosen.reversed().join(" ")
  expect directory.names_in(directory.group_named("all")).join(" ") == names.join(" ")
}
