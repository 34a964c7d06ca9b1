// One source's past, cut into slices. Each slice is summarized once, and its readings aren't kept.
import shared_state { Table, Visitor }
import ./summary { Summary }
import ./turbine { Sample }

// The time from `start` up to an end that its owner knows.
data Span { start: Int, summary: Summary }

// A slice also keeps the summary of a run of slices that ends with itself. Runs have 1, 3, 7, 15…
// slices, as in a skew binary number. So a window of n slices is combined in about 2 log n steps,
// and one subscriber's fine cuts don't make another's long windows slow.
data Slice { own: Span, run: Span, run_size: Int }

pub type Timeline {
  pub readonly now: Int,                // The next second to be added.
  pub readonly kept_from: Int,          // Cuts before this are forgotten.
  open: Span,                           // The slice since the last cut.
  slices: Table<Int, Slice> = Table(),  // The others, each by the cut that ends it.
}

pub fn Timeline.new(now: Int) -> Timeline {
  Timeline { now, kept_from: now, open: Span { start: now, summary: Summary {} } }
}

pub fn Timeline.visit_tables(edit self, edit visitor: Visitor) { @slices.visit(edit visitor) }

// Returns the cuts that are kept, in order.
pub fn Timeline.cuts(self) -> List<Int> { @slices.keys().sorted() }

// Adds the next second to the open slice.
pub fn Timeline.add_second(edit self, samples: [Sample]) {
  for sample in samples { @open.summary = @open.summary.plus(Summary.of(sample)) }
  @now += 1
}

// Ends the open slice, and begins another.
pub fn Timeline.cut(edit self) {
  require @open.start < @now

  @slices.put(@now, @closed_slice())
  @open = Span { start: @now, summary: Summary {} }
}

// If the two runs before the open slice are the same size, its own run takes in both.
fn Timeline.closed_slice(self) -> Slice {
  if @slices.get(@open.start) is some(last)
      and @slices.get(last.run.start) is some(earlier)
      and earlier.run_size == last.run_size {
    summary = earlier.run.summary.plus(last.run.summary).plus(@open.summary)
    run = Span { start: earlier.run.start, summary }
    return Slice { own: @open, run, run_size: 2 * last.run_size + 1 }
  }

  Slice { own: @open, run: @open, run_size: 1 }
}

// Combines the slices between two cuts.
pub fn Timeline.combine(self, start: Int, end: Int) -> Summary {
  var summary = Summary {}, reached = end
  while reached > start {
    span = @longest_span(start, reached)
    summary = span.summary.plus(summary)
    reached = span.start
  }

  summary
}

// Returns the longest span that ends at the cut `end`, and doesn't begin before the cut `start`.
fn Timeline.longest_span(self, start: Int, end: Int) -> Span {
  slice = @slices.at(end)
  if slice.run.start >= start { slice.run } else { slice.own }
}

// Drops the slices that end before `second`. One that ends at it stays, to mark the cut.
pub fn Timeline.forget_before(edit self, second: Int) {
  require second <= @now

  while @kept_from < second {
    @slices.remove(@kept_from)
    @kept_from += 1
  }
}
