import ./coverage { Stand }
import ./series_table

fn group_of(positions: [Size]) -> Group {
  var members = Group.empty(2)
  for at in positions { members.add(at) }
  members
}

fn steady(watts: Int) -> Coverage { Coverage { stands: [Stand { from: 0, to: 1000, watts }] } }

// Tests keep no proof-only values, so any ledger will do.
fn Combiner.add_second(edit self, coverages: [Coverage]) -> List<Window<Production>> {
  @advance(coverages, proof_only(Ledger { entries: [], watts: SpecMap() }))
}

test "a turbine is absent from just the windows that have its gap, in just its own groups" {
  var combiner = Combiner(2, -1), ended = List<Window<Production>>()
  _ = combiner.join(1, group_of([0, 1]), Schedule { length: 2, step: 1 })
  _ = combiner.join(2, group_of([0]), Schedule { length: 2, step: 1 })
  for second in -1..5 {
    ended.append(combiner.add_second([
      steady(3),
      if second == 2 { Coverage { has_gap: true } } else { steady(4) },
    ]))
  }

  expect ended.size == 8
  for window in ended {
    has_gap = window.feed == 1 and window.start is 1 | 2
    expect window.value.absent == if has_gap { group_of([1]) } else { group_of([]) }
    expect window.value.power.known == if has_gap { 1000 } else { 2000 }
  }
}

test "a group's feeds share its slices, which go with the last of them" {
  var combiner = Combiner(2, -1)
  _ = combiner.join(1, group_of([0, 1]), Schedule { length: 100, step: 10 })
  _ = combiner.join(2, group_of([1, 0]), Schedule { length: 100, step: 25 })
  for _ in -1..30 { _ = combiner.add_second([steady(3), steady(4)]) }

  combiner.leave(1)
  expect series_table.cuts_of(combiner.groups, group_of([0, 1])) == [0, 10, 20, 25, 30]
  combiner.leave(2)
  expect combiner.groups.size() == 0
}
