import ./plain
import ./subject { EndedWindow }
import ./summary { Summary }
import ./turbine { Sample }

fn check_line(samples: [Sample]) {
  window = EndedWindow { feed: 1, start: 7, end: 9, value: :readings(Summary.of(samples)) }
  watts = samples.filter_map(sample => sample)
  expect format_report(Report { name: "x", window }, Directory([
    roster.Entry { name: "north", period: 1 },
  ])) == "figures x 7000 9000 {plain.figures_of(watts, samples.size - watts.size)}\n"
}

test "a line has the figures of its raw readings" (samples: List<Sample>) { check_line(samples) }

// A mean only ends in half a thousandth if its count is a multiple of 16.
test "an average is written right at and beside each half, whatever its sign" {
  count = each(1, 3, 15, 16, 17, 80, 400, 1999, 2000, 2001)
  usual = each(0, 10, -10, Int.max_value() - 20, Int.min_value() + 20)
  for extra in -17..=17 {
    check_line(List.filled(count - 1, some(usual)) + [usual + extra])
  }
}
