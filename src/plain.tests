// Works out a line's figures from raw readings, as README.md describes them. The tests compare the
// broker with this, so it mustn't call any of the broker's code.

pub fn figures_of(watts: [Int], missing: Int) -> Text {
  mark = if missing > 0 { "incomplete" } else { "complete" }
  counts = "{mark} count={watts.size} missing={missing}"
  peak = watts.max() else return "{counts} total=0 peak=none average=none"
  var total = i128(0)
  for each in watts { total += each }
  "{counts} total={total} peak={peak} average={quotient(total, watts.size)}"
}

// `watts` has a turbine's accepted readings, by their times.
pub data Logbook { name: Text, period: Int, watts: Map<Int, Int> }

// Works out a line of output, for the milliseconds from `from` up to `to`.
pub fn output_of(group: [Logbook], from: Int, to: Int) -> Text {
  var powers = List.filled(to - from, i128(0)), present = List.filled(to - from, 0)
  var energy = i128(0), absent = List<Text>()
  for turbine in group {
    var stood = 0
    for stamp, watts in turbine.watts {
      for time in max(stamp, from)..min(stamp + turbine.period, to) {
        powers[time - from] += watts
        present[time - from] += 1
        energy += watts
        stood += 1
      }
    }

    if stood < to - from { absent.push(turbine.name) }
  }

  known = List.filled_by(to - from, ms => ms).filter(ms => present[ms] == group.size)
  var total = i128(0)
  for ms in known { total += powers[ms] }
  rest: Text = if known.min_by(ms => (-powers[ms], ms)) is some(high)
      and known.min_by(ms => (powers[ms], ms)) is some(low) {
    "average={quotient(total, known.size)} peak={powers[high]} peak_at={from + high}"
      + " low={powers[low]} low_at={from + low}"
  } else {
    "average=none peak=none peak_at=none low=none low_at=none"
  }

  mark = if absent.is_empty() { "complete" } else { "incomplete" }
  if absent.is_empty() { absent.push("none") }
  "{mark} known={known.size} energy={quotient(energy, 1000)} {rest} absent={absent.join("+")}"
}

// Divides to four places, and then rounds by the last digit.
fn quotient(total: i128, count: Int) -> Text {
  four_places = total.abs() * 10_000 / count
  rounded = four_places / 10 + if four_places % 10 >= 5 { 1 } else { 0 }
  var text = "{rounded}".pad_start(4, '0')
  text.insert(text.size - 3, ".")
  if total < 0 and rounded != 0 { "-{text}" } else { text }
}

test quotient {
  2, 3         => "0.667"
  1, 16        => "0.063"
  -1, 16       => "-0.063"
  -1, 2001     => "0.000"
  19_999, 2000 => "10.000"
}
