// One series' time, cut into slices. Each slice is summarized once, and its readings aren't kept.
import shared_state { Visitor }
import ./digest { Digest }
import ./history { History, past_is_unchanged, stretches_join }
import ./paged { Paged }

// The time from `start` up to an end that its owner knows.
data Span<D> { start: Int, digest: D }

// A slice also keeps the digest of a run of slices that ends with itself. Runs have 1, 3, 7, 15…
// slices, as in a skew binary number. So a window of n slices is combined in about 2 log n steps,
// and one subscriber's fine cuts don't make another's long windows slow.
data Slice<D> { own: Span<D>, run: Span<D>, run_size: Int }

pub type Timeline<D: Digest> {
  pub readonly now: Int,              // The next second to be added.
  pub readonly kept_from: Int,        // Cuts before this are forgotten.
  open: Span<D>,                      // The slice since the last cut.
  slices: Paged<Slice<D>> = Paged(),  // The others, each by the cut that ends it.
  pub readonly history: ProofOnly<History<D.Sample>>,
}
  claim @history.end() == @now and @history.first <= @kept_from <= @now

  // Each span begins at a cut, unless that's forgotten, and has the figures of its raw samples.
  claim @open.start <= @now and is_exact(@open, @now, @history)
  claim @open.start <= @kept_from or @slices.has(@open.start)
  claim @open.start < @now or @slices.has(@now) or @now == @history.first
  claim every end: Int {
    if @slices.get(end) is some(slice) {
      @kept_from <= end <= @open.start
        and slice.run.start <= slice.own.start < end
        and (slice.own.start <= @kept_from or @slices.has(slice.own.start))
        and (slice.run.start <= @kept_from or @slices.has(slice.run.start))
        and is_exact(slice.own, end, @history)
        and is_exact(slice.run, end, @history)
    }
  }

  // No cut is inside a slice.
  claim every end: Int {
    every inner: Int {
      if @slices.get(end) is some(slice) and slice.own.start < inner < end {
        not @slices.has(inner)
      }
    }
  }

spec fn is_exact<D: Digest>(span: Span<D>, end: Int, raw: History<D.Sample>) -> Bool {
  span.digest.is_exact_for(raw.between(span.start, end))
}

pub spec fn Timeline.has_cut(self, second: Int) -> Bool { @slices.has(second) }

pub fn Timeline.new<D: Digest>(now: Int) -> Timeline<D> {
  claim result.now == now and result.kept_from == now and result.history.first == now

  open = Span { start: now, digest: D.of([]) }
  Timeline { now, kept_from: now, open, history: proof_only(History { first: now, seconds: [] }) }
}

pub fn Timeline.visit_tables(edit self, edit visitor: Visitor) {
  claim @now == old @now and @kept_from == old @kept_from and @history == old @history
  claim every second: Int { @has_cut(second) == (old self).has_cut(second) }

  @slices.visit_tables(edit visitor)
}

// Returns the cuts that are kept, in order.
pub fn Timeline.cuts(self) -> List<Int> { @slices.keys().sorted() }

// Adds the next second to the open slice, and ends that slice there if `is_cut` is set.
pub fn Timeline.add_second(edit self, samples: [D.Sample], is_cut: Bool) {
  claim @history == (old @history).with_second(samples)
  claim @now == old @now + 1 and @kept_from == old @kept_from
  claim every second: Int {
    @has_cut(second) == ((old self).has_cut(second) or (is_cut and second == @now))
  }

  @extend(samples)
  if is_cut { @cut() }
}

// Ends the open slice at `now`, unless there's a cut there already.
pub fn Timeline.cut_now(edit self) {
  proved require @history.first < @now
  claim @now == old @now and @kept_from == old @kept_from and @history == old @history
  claim every second: Int {
    @has_cut(second) == ((old self).has_cut(second) or second == @now)
  }

  if @open.start < @now { @cut() }
}

fn Timeline.extend(edit self, samples: [D.Sample]) {
  claim @history == (old @history).with_second(samples)
  claim @now == old @now + 1 and @kept_from == old @kept_from and @open.start < @now
  claim identical(@slices, old @slices)

  spec longer = @history.with_second(samples)
  proof past_is_unchanged(@history, samples)

  added = D.of(samples)
  @open.digest = @open.digest.plus(added)

  // The open slice stays exact, since both of its parts are.
  prove @open.digest.is_exact_for(@history.between(@open.start, @now) + samples)
  @now += 1
  @history = proof_only(longer)
}

fn Timeline.cut(edit self) {
  proved require @open.start < @now
  claim @now == old @now and @kept_from == old @kept_from and @history == old @history
  claim every second: Int {
    @has_cut(second) == ((old self).has_cut(second) or second == @now)
  }

  @slices.put(@now, @closed_slice())
  @open = Span { start: @now, digest: D.of([]) }
}

// If the two runs before the open slice are the same size, its own run takes in both.
fn Timeline.closed_slice(self) -> Slice<D> {
  claim result.own == @open and result.run.start <= @open.start
  claim result.run.start <= @kept_from or @slices.has(result.run.start)
  claim is_exact(result.run, @now, @history)

  if @slices.get(@open.start) is some(last)
      and @slices.get(last.run.start) is some(earlier)
      and earlier.run_size == last.run_size {
    both = joined(earlier.run, last.run, proof_only(@open.start), @history)
    run = joined(both, @open, proof_only(@now), @history)
    return Slice { own: @open, run, run_size: 2 * last.run_size + 1 }
  }

  Slice { own: @open, run: @open, run_size: 1 }
}

// Joins a span to the one that follows it, and ends at `end`.
fn joined<D: Digest>(
  first: Span<D>,
  second: Span<D>,
  end: ProofOnly<Int>,
  raw: ProofOnly<History<D.Sample>>,
) -> Span<D> {
  proved require first.start <= second.start <= end
  proved require is_exact(first, second.start, raw) and is_exact(second, end, raw)
  claim result.start == first.start and is_exact(result, end, raw)

  proof stretches_join(raw, first.start, second.start, end)
  Span { start: first.start, digest: first.digest.plus(second.digest) }
}

// Combines the slices between two cuts.
pub fn Timeline.combine(self, start: Int, end: Int) -> D {
  proved require @has_cut(start) and @has_cut(end) and start <= end
  claim result.is_exact_for(@history.between(start, end))

  var covered = Span { start: end, digest: D.of([]) }
  while covered.start > start {
    // It walks back from cut to cut, and so lands exactly on `start`.
    invariant start <= covered.start <= end and @has_cut(covered.start)

    // What it has walked over is summarized exactly.
    invariant is_exact(covered, end, @history)

    covered = joined(@longest_span(start, covered.start), covered, proof_only(end), @history)
  }

  covered.digest
}

// Returns the longest span that ends at the cut `end`, and doesn't begin before the cut `start`.
fn Timeline.longest_span(self, start: Int, end: Int) -> Span<D> {
  proved require @has_cut(start) and @has_cut(end) and start < end
  claim start <= result.start < end and @has_cut(result.start) and is_exact(result, end, @history)
  claim never panics

  slice = @slices.get(end) else panic("a cut ends a slice")
  if slice.run.start >= start { slice.run } else { slice.own }
}

// Drops the slices that end before `second`. One that ends at it stays, to mark the cut.
pub fn Timeline.forget_before(edit self, second: Int) {
  require second <= @now
  claim @kept_from == max(second, old @kept_from) and @now == old @now and @history == old @history
  claim every end: Int { @has_cut(end) == ((old self).has_cut(end) and end >= second) }

  for end in @kept_from..second { @slices.remove_oldest(end) }
  @kept_from = max(second, @kept_from)
}
