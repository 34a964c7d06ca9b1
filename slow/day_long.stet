// Takes the broker's state through a whole day of day-long feeds, and times each change to it.
// Nobody's reading is read during a change, so a long one makes punctual readings late.
//
// A day can't be waited for, so this leaves out the sockets and the clock. It needs 6 GB and about
// ten minutes: `stet build slow/day_long.stet -o tmp/day_long && tmp/day_long`.
import shared_state { Tx }
import ../src/broker { Broker, Shared }
import ../src/directory { Directory }
import ../src/feed { Schedule }
import ../src/protocol
import ../src/roster { Entry }
import ../src/subject { Subject }

// A change of over a second can cost readings, so this leaves room for four times the turbines.
const longest_change = 250ms

const day = 24 * 60 * 60
const midnight = 20_000 * day

table Ending  | turbine_count: Size {
  close       | 200
  unsubscribe | 200
  resize      | 100
}

data FeedName { client_id: Int, name: Text }

type Trial {
  directory: Directory,
  feeds: List<FeedName> = [],  // The strangers', of whom each has a hundred.
  lines: List<Text> = [],      // What the strangers were sent while the turbines published.
  slow_changes: Int = 0,
}

fn settled() -> Int { shared_state.read(Shared, state => state.now()) }

fn connect() -> Int {
  shared_state.change(Shared, (state, _) => state.connect(2000))
}

fn subscribe(feed: FeedName, subject: Subject, schedule: Schedule) {
  _ = shared_state.change(
    Shared,
    (state, _) => state.subscribe(feed.client_id, feed.name, subject, schedule),
  )
}

fn Trial.hold(edit self, name: Str, subject: Subject, schedule: Schedule) {
  client_id = if @feeds.size % 100 == 0 { connect() } else { @feeds[@feeds.size - 1].client_id }
  subscribe(FeedName { client_id, name }, subject, schedule)
  @feeds.push(FeedName { client_id, name })
}

fn Trial.strangers(self) -> List<Int> { @feeds.chunks(100).map(own => own[0].client_id) }

fn Trial.take_lines(self, client_id: Int) -> List<Text> {
  mail = shared_state.change(Shared, (state, _) => state.take_mail(client_id))
  mail.reports.map(report => protocol.format_report(report, @directory))
}

fn Trial.timed<E>(edit self, change: pure fn(edit Broker, edit Tx) fails E) {
  since = Clock.monotonic()
  shared_state.change(Shared, (state, tx) => change(edit state, edit tx))
  shared_state.change(Shared, (_, _) => {})  // What a change removes is freed by the next.
  took = Clock.monotonic() - since
  if took > longest_change {
    Log.line("a change took {took}, {settled() - midnight} s into the day")
    @slow_changes += 1
  }
}

fn Trial.settle_second(edit self) {
  @timed((state, tx) => state.step_toward(edit tx, state.now() + 1))
}

fn Trial.pass_until(edit self, end: Int) {
  while settled() < end {
    @settle_second()
    for client_id in @strangers() {
      _ = shared_state.change(Shared, (state, _) => state.take_mail(client_id))
    }
  }
}

// Every turbine sends 100, and each of the operator's windows has to have all of those readings.
fn Trial.publish_until(edit self, end: Int, operator: Int) {
  count = 10 * @directory.entries.size
  for second in settled()..end {
    for entry in @directory.entries {
      for time in second * 1000..(second + 1) * 1000 by 100 {
        clock = Moment.from_ms(time)
        shared_state.change(Shared, (state, _) => state.publish(entry.name, time, 100, clock))
      }
    }

    @settle_second()
    for client_id in @strangers() { @lines.append(@take_lines(client_id)) }
    wanted = "figures grid {second * 1000} {(second + 1) * 1000} complete count={count} missing=0"
      + " total={100 * count} peak=100 average=100.000\n"
    if @take_lines(operator) != [wanted] { panic("the operator didn't get {wanted}") }
  }
}

// Returns the operator, whose first window begins at `start`.
fn Trial.bring_operator(edit self, start: Int) -> Int {
  @pass_until(start - 1)
  client_id = connect()
  subscribe(FeedName { client_id, name: "grid" }, :readings("all"), Schedule { length: 1, step: 1 })
  @pass_until(start)
  client_id
}

fn Trial.new(turbine_count: Size) -> Trial {
  entries = List.filled_by(turbine_count, i => Entry { name: "t{i}", period: 100 })
  Trial { directory: Directory(entries) }
}

fn Trial.total_the_day(edit self) {
  for i in 0..200 {
    @hold("d{i}", :readings("t{i}"), Schedule { length: day, step: day })
    @hold("s{i}", :readings("t{i}"), Schedule { length: 60, step: 1 })
  }

  operator = @bring_operator(midnight + day - 15)
  @publish_until(midnight + day + 20, operator)
  for i in 0..200 {
    wanted = "figures d{i} {midnight * 1000} {(midnight + day) * 1000} incomplete count=150"
      + " missing=863850 total=15000 peak=100 average=100.000\n"
    if not @lines.has(wanted) { panic("no stranger got {wanted}") }
  }

  @disconnect_all([operator])
  @pass_until(midnight + day + 600)
}

fn Trial.disconnect_all(edit self, client_ids: [Int]) {
  @timed((state, _) => for client_id in client_ids { state.disconnect(client_id) })
}

fn Trial.end_long_feeds(edit self, ending: Ending) {
  schedule = Schedule { length: day, step: 1 }
  for i in 0..ending.turbine_count { @hold("d{i}", :readings("t{i}"), schedule) }
  for i in 0..32 {
    @hold("g{i}", :output(@directory.group_named("t{i}")), schedule)
  }

  operator = @bring_operator(midnight + 86_000)
  @publish_until(midnight + 86_005, operator)
  feeds = copy @feeds
  match ending {
    :close => {
      @disconnect_all(@strangers())
      @feeds.clear()
    }
    :unsubscribe =>
      @timed((state, _) => for feed in feeds { state.unsubscribe(feed.client_id, feed.name) })
    :resize => @timed(
      (state, _) => for feed in feeds {
        _ = state.resize(feed.client_id, feed.name, Schedule { length: 600, step: 1 })
      }
    )
  }

  @publish_until(midnight + 86_605, operator)
}

// With no ending, the feeds run on through midnight. Returns how many changes took too long.
fn run_day(ending: Ending?) -> Int {
  Log.line("the feeds end by {ending?.name else "midnight"}")
  var trial = Trial(ending?.turbine_count else 200)
  with Shared = Broker(trial.directory.entries, midnight - 1).into_shared() {
    if ending is some(each) { trial.end_long_feeds(each) } else { trial.total_the_day() }
  }

  trial.slow_changes
}

fn main() {
  slow_changes = run_day(none) + Ending.all.sum(ending => run_day(ending))
  if slow_changes > 0 { panic("{slow_changes} changes took over {longest_change}") }
}
