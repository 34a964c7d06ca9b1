// A table whose keys are seconds, kept in pages. A plain Table moves all of its rows whenever it
// doubles. Series with a day of slices would all do that in the same second, and so keep the
// broker from its readings.
import shared_state { Table, Visitor }

// In seconds.
const page_size = 1024

pub type Paged<V: Plain> { pages: Table<Int, Table<Int, V>> = Table() }

fn page_of(second: Int) -> Int { second.floor_div(page_size) }

pub fn Paged.new<V: Plain>() -> Paged<V> {
  claim every second: Int { result.get(second) is none }

  Paged {}
}

pub fn Paged.visit_tables(edit self, edit visitor: Visitor) {
  claim every second: Int { identical(@get(second), (old self).get(second)) }

  @pages.visit_with_rows(edit visitor, Table.visit)
}

pub fn Paged.get(self, second: Int) -> V? { (try @pages.get(page_of(second))).get(second) }

pub fn Paged.has(self, second: Int) -> Bool { @get(second) is not none }

// Returns them in no particular order.
pub fn Paged.keys(self) -> List<Int> { @pages.keys().flat_map(page => @pages.at(page).keys()) }

pub fn Paged.put(edit self, second: Int, row: V) {
  claim identical(@get(second), some(row))
  claim every other: Int {
    other == second or identical(@get(other), (old self).get(other))
  }

  @pages.get_or_insert(page_of(second), Table()).put(second, row)
}

// Rows are removed oldest first, so a page goes with its last second.
pub fn Paged.remove_oldest(edit self, second: Int) {
  proved require every other: Int { other >= second or @get(other) is none }
  claim @get(second) is none
  claim every other: Int {
    other == second or identical(@get(other), (old self).get(other))
  }

  if second.floor_mod(page_size) == page_size - 1 {
    @pages.remove(page_of(second))
  } else if @has(second) {
    @pages.at_to_edit(page_of(second)).remove(second)
  }
}

test "a page holds only its own seconds, and goes with the last of them" {
  var squares = Paged<Int>()
  for second in -1500..1500 { squares.put(second, second * second) }
  expect squares.pages.size() == 4 and not squares.pages.any((_, page) => page.size() > page_size)

  for second in -2000..1030 { squares.remove_oldest(second) }
  expect squares.pages.size() == 1 and squares.get(1029) is none and squares.get(1100) == 1_210_000
  expect squares.keys().sorted() == List.filled_by(470, i => 1030 + i)
}
