type Watched { owner: Feed, record: CutRecord, now: Int = 0 }

fn started(length: feed.Seconds, step: feed.Seconds) -> Watched {
  owner = Feed(1, Schedule { length, step }, 0)
  Watched { owner, record: CutRecord(owner, 0) }
}

fn Watched.at(take self, second: Int) -> Watched {
  while @now < second {
    @now += 1
    @owner = @owner.moved_on(@now)
  }

  self
}

fn Watched.resized(take self, length: feed.Seconds, step: feed.Seconds) -> Watched {
  @owner = @record.resize(@owner, Schedule { length, step }, @now)
  self
}

fn Watched.end(self) -> Int { @owner.end() }

test "a resize carries straight on where the feed's own windows begin" {
  expect started(3600, 60).at(7230).resized(600, 60).end() == 7260
  expect started(3600, 60).at(7230).resized(1800, 600).end() == 7800
  expect started(60, 1).at(100).resized(70, 60).end() == 120
}

test "it also does where they ended, and just where time is settled" {
  expect started(90, 60).at(610).resized(60, 60).end() == 660
  expect started(101, 2).at(600).resized(50, 1).end() == 601
  expect started(630, 60).at(1000).resized(330, 60).at(1100).resized(240, 60).end() == 1140
  expect started(3600, 60).at(7230).resized(1, 1).end() == 7231
}

test "a young feed's windows begin after it was started" {
  expect started(60, 1).resized(1, 1).end() == 2
  expect started(60, 2).at(5).resized(6, 2).end() == 8
}

test "a resize waits for what was dropped or never cut, and no longer" {
  expect started(600, 60).at(7230).resized(3600, 60).end() == 6660 + 3600
  expect started(3600, 60).at(7235).resized(600, 10).end() == 7240 + 600
  expect started(3600, 60).at(7205).resized(600, 10).end() == 7200 + 600

  // No window of the old size has ended yet.
  expect started(3630, 60).at(610).resized(60, 60).end() == 720
}

test "a resize can be taken back until the next second is settled" {
  short = started(60, 1).at(100).resized(2, 1)
  expect short.resized(60, 1).end() == 101
  expect short.at(101).resized(60, 1).end() == 160
}
