// Every sample that a series has had. Only proofs use this, and the broker never stores it.

// The samples of each second, from the second `first` on.
pub spec data History<Sample> { first: Int, seconds: List<List<Sample>> }

pub spec fn History.end(self) -> Int { @first + @seconds.size }

pub spec fn History.with_second(self, samples: [Sample]) -> History<Sample> {
  History { first: @first, seconds: @seconds + [samples] }
}

// The raw samples of the seconds from `start` up to `end`.
pub spec fn History.between(self, start: Int, end: Int) -> [Sample] {
  decreases end - start

  if end <= start { return [] }
  @between(start, end - 1) + (@seconds.get(end - 1 - @first) else [])
}

pub proof fn stretches_join<Sample: Equal + Copy>(
  history: History<Sample>,
  start: Int,
  middle: Int,
  end: Int,
) {
  require start <= middle <= end
  claim history.between(start, end) == history.between(start, middle) + history.between(middle, end)
}

pub proof fn past_is_unchanged<Sample: Equal + Copy>(history: History<Sample>, samples: [Sample]) {
  claim every start: Int, end: Int {
    if end <= history.end() {
      history.with_second(samples).between(start, end) == history.between(start, end)
    }
  }
}
