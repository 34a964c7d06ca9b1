fn known(time: Int, watts: Int) -> Instant { Instant { time, watts, is_known: true } }

fn unknown(time: Int, watts: Int) -> Instant { Instant { time, watts, is_known: false } }

test "a millisecond whose power isn't known only adds to the energy" {
  power = Power.of([known(0, 5), unknown(1, 90), known(2, -2), unknown(3, -40)])
  extremes = Extremes { peak: 5, peak_at: 0, low: -2, low_at: 2 }
  expect power == Power { known: 2, known_energy: 3, energy: 53, extremes }
  expect power.average_milliwatts() == 1500
}

test "if no power is known, there are no extremes and no average" {
  expect Power.of([unknown(0, 7)]) == Power { energy: 7 }
  expect Power { energy: 7 }.average_milliwatts() is none
}

test "a peak or a low that comes again keeps its earliest time, wherever time was cut" {
  instants = [known(0, 2), known(1, 9), known(2, 1), known(3, 9), known(4, 1)]
  cut = each(0..=5)
  expect Power.of(instants[..cut]).plus(Power.of(instants[cut..])).extremes
    == Extremes { peak: 9, peak_at: 1, low: 1, low_at: 2 }
}
