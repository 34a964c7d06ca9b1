test "a group's power adds up its own turbines, and is known where each has a reading" {
  coverages = [
    Coverage { stands: [Stand { from: 0, to: 1000, watts: Int.max_value() }] },
    Coverage { stands: [Stand { from: 0, to: 1, watts: 77 }], has_gap: true },
    Coverage { stands: [Stand { from: 250, to: 999, watts: 5 }], has_gap: true },
  ]
  var members = Group.empty(3)
  members.add(0)
  members.add(2)

  expect instants_of(members, coverages, 7) == List.filled_by(1000, ms => {
    is_known = 250 <= ms < 999
    Instant { time: 7000 + ms, watts: i128(Int.max_value()) + 5 * Int(is_known), is_known }
  })
}
