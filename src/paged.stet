// A table whose keys are seconds, kept in pages. A plain Table moves all of its rows whenever it
// doubles. Sources with a day of slices would all do that in the same second, and so keep the
// broker from its readings.
import shared_state { Table, Visitor }

// In seconds.
const page_size = 1024

pub type Paged<V: Plain> { pages: Table<Int, Table<Int, V>> = Table() }

fn page_of(second: Int) -> Int { second.floor_div(page_size) }

pub fn Paged.new<V: Plain>() -> Paged<V> {
  claim every second: Int { result.get(second) is none }

  Paged {}
}

pub fn Paged.visit_tables(edit self, edit visitor: Visitor) {
  claim every second: Int { identical(@get(second), (old self).get(second)) }

  @pages.visit_with_rows(edit visitor, Table.visit)
}

pub fn Paged.get(self, second: Int) -> V? { (try @pages.get(page_of(second))).get(second) }

pub fn Paged.has(self, second: Int) -> Bool { @get(second) is not none }

// Returns them in no particular order.
pub fn Paged.keys(self) -> List<Int> { @pages.keys().flat_map(page => @pages.at(page).keys()) }

pub fn Paged.put(edit self, second: Int, row: V) {
  claim identical(@get(second), some(row))
  claim every other: Int {
    other == second or identical(@get(other), (old self).get(other))
  }

  @pages.get_or_insert(page_of(second), Table()).put(second, row)
}

// A page goes with its last row.
pub fn Paged.remove(edit self, second: Int) {
  claim @get(second) is none
  claim every other: Int {
    other == second or identical(@get(other), (old self).get(other))
  }

  if not @has(second) { return }
  edit page = @pages.at_to_edit(page_of(second))
  page.remove(second)
  if page.is_empty() { @pages.remove(page_of(second)) }
}

test "a page holds only its own seconds, and goes with the last of them" {
  var squares = Paged<Int>()
  for second in -1500..1500 { squares.put(second, second * second) }
  expect squares.pages.size() == 4 and not squares.pages.any((_, page) => page.size() > page_size)

  for second in -2000..1024 { squares.remove(second) }
  expect squares.pages.size() == 1 and squares.get(1023) is none and squares.get(1100) == 1_210_000
  expect squares.keys().sorted() == List.filled_by(476, i => 1024 + i)
}
