// Works out a line's figures from raw readings, as README.md describes them. The tests compare the
// broker with this, so it mustn't call any of the broker's code.

pub fn figures_of(watts: [Int], missing: Int) -> Text {
  mark = if missing > 0 { "incomplete" } else { "complete" }
  counts = "{mark} count={watts.size} missing={missing}"
  peak = watts.max() else return "{counts} total=0 peak=none average=none"
  var total = i128(0)
  for each in watts { total += each }
  "{counts} total={total} peak={peak} average={quotient(total, watts.size)}"
}

// Divides to four places, and then rounds by the last digit.
fn quotient(total: i128, count: Int) -> Text {
  four_places = total.abs() * 10_000 / count
  rounded = four_places / 10 + if four_places % 10 >= 5 { 1 } else { 0 }
  var text = "{rounded}".pad_start(4, '0')
  text.insert(text.size - 3, ".")
  if total < 0 and rounded != 0 { "-{text}" } else { text }
}

test quotient {
  2, 3         => "0.667"
  1, 16        => "0.063"
  -1, 16       => "-0.063"
  -1, 2001     => "0.000"
  19_999, 2000 => "10.000"
}
