import random
import ./directory { Directory }
import ./plain
import ./protocol

const max_unsent = 5
const every_second = Schedule { length: 1, step: 1 }

fn one_turbine() -> Broker { Broker([roster.Entry { name: "north", period: 1000 }], 0) }

test "the broker has a quota of feeds, and a client that disconnects frees its share" {
  var broker = one_turbine()
  for client_id in 1..=100 {
    expect broker.connect(max_unsent) == client_id
    for i in 0..100 {
      source = if i % 2 == 0 { "north" } else { "all" }
      _ = broker.subscribe(client_id, "feed-{i}", :readings(source), every_second)
    }
  }

  latecomer = broker.connect(max_unsent)
  expect broker.subscribe(latecomer, "x", :readings("north"), every_second) fails :too_many_feeds
  broker.disconnect(7)
  broker.disconnect(7)
  expect broker.audience.subscriptions.size() == 9900
  expect broker.subscribe(latecomer, "x", :readings("north"), every_second) == 2
}

test "a feed that reuses a name gets none of the old feed's figures" {
  var broker = one_turbine(), tx = Tx.for_test()
  client_id = broker.connect(max_unsent)
  _ = broker.subscribe(client_id, "x", :readings("north"), every_second)
  for _ in 0..3 { broker.step_toward(edit tx, 3) }
  expect broker.has_mail(client_id)

  broker.unsubscribe(client_id, "x")
  _ = broker.subscribe(client_id, "x", :readings("all"), every_second)
  expect not broker.has_mail(client_id)
}

test "a feed that went when the broker started afresh can't be resized" {
  var broker = one_turbine(), tx = Tx.for_test()
  client_id = broker.connect(max_unsent)
  _ = broker.subscribe(client_id, "x", :readings("north"), every_second)
  broker.step_toward(edit tx, 10_000)
  expect broker.resize(client_id, "x", every_second) fails :unknown_feed
}

test "windows that are waiting at a resize are still sent, ahead of the new ones" {
  var broker = one_turbine(), tx = Tx.for_test()
  client_id = broker.connect(max_unsent)
  _ = broker.subscribe(client_id, "x", :readings("north"), Schedule { length: 3, step: 1 })
  for _ in 0..5 { broker.step_toward(edit tx, 5) }
  expect broker.resize(client_id, "x", Schedule { length: 2, step: 2 }) == 6

  for _ in 5..8 { broker.step_toward(edit tx, 8) }
  expect broker.take_mail(client_id).reports.map(each => (each.window.start, each.window.end))
    == [(1, 4), (2, 5), (4, 6), (6, 8)]
}

test "only the last second's untaken lines slow the broker, and not a dismissed client's" {
  var broker = one_turbine(), tx = Tx.for_test(), counts = List<Size>()
  for feed_count in [1, 2] {
    client_id = broker.connect(max_unsent)
    _ = broker.subscribe(client_id, "quiet", :readings("north"), Schedule { length: 60, step: 60 })
    for i in 0..feed_count {
      _ = broker.subscribe(client_id, "{i}", :readings("all"), every_second)
    }
  }

  for _ in 0..7 {
    broker.step_toward(edit tx, 7)
    counts.push(broker.most_untaken())
  }

  expect counts == [0, 2, 2, 1, 1, 1, 0]
}

// The model keeps every raw reading, and works each window out from them. It knows nothing of
// slices, and each of its feeds ignores the others.
table Place | source: Str {
  north     | "north"
  south     | "south"
  island    | "all"
}

type Member = Int where 0 <= it <= 2
type Short = Int where 1 <= it <= 12
type Tick = Int where -6 <= it <= 24

table Jump     | seconds: Int {
  forward      | 9
  back         | -4
  hour_forward | 3600
  hour_back    | -3600
  far_forward  | 3602
  far_back     | -3602
}

type Step =
  | publish(is_north: Bool, tick: Tick, watts: Int)
  | publish_a_minute_ahead(is_north: Bool, tick: Tick, watts: Int)
  | publish_all_due(watts: i32)
  | subscribe(member: Member, slot: Bool, place: Place, length: Short, step: Short)
  | combine(member: Member, slot: Bool, place: Place, length: Short, step: Short)
  | resize(member: Member, slot: Bool, length: Short, step: Short)
  | unsubscribe(member: Member, slot: Bool)
  | reconnect(member: Member)
  | stop_reading(member: Member, seconds: Short)
  | set_clock(jump: Jump)
  | pass(seconds: Short)

data RawReading { place: Place, time: Int, watts: Int }
data FeedName { client: Int, name: Text }

data ModelFeed {
  id: FeedName,
  place: Place,
  is_combined: Bool,
  length: Int,
  step: Int,
  joined: Int,
  waits_for: Int? = none,    // The first end, if its last resize lacked a cut.
  is_dropped: Bool = false,  // Whether the broker has started afresh since it joined.

  // These are as they were when the last second was settled.
  settled_step: Int = 0,
  ends: List<Int> = [],  // Where its latest windows ended, one step after another.
  cuts: List<Int> = [],  // Where a resize may begin a window in the past.
}

fn ModelFeed.has_window_ending(self, end: Int) -> Bool {
  end % @step == 0 and end - @length > @joined and end >= (@waits_for else end)
}

fn ModelFeed.next_end(self, now: Int) -> Int {
  var end = now + 1
  while not @has_window_ending(end) { end += 1 }
  end
}

fn ModelFeed.settle(edit self, now: Int) {
  if @step != @settled_step or @next_end(now - 1) >= now + @step { @ends.clear() }
  if @has_window_ending(now) { @ends.push(now) }
  @settled_step = @step

  start = @next_end(now) - @length
  @cuts = @ends.filter(end => end >= start)
  for second in start..=now by @step { @cuts.push(second) }
}

fn ModelFeed.resize(edit self, length: Short, step: Short, now: Int) {
  if length == @length and step == @step { return }
  self = ModelFeed { ..self, length, step, waits_for: none }
  for second in @next_end(now) - length..now by step {
    if not @cuts.has(second) { @waits_for = second + step + length }
  }
}

data ModelClient {
  id: Int,
  owed: List<Text> = [],
  dismissal: client.Dismissal? = none,
  stalled_seconds: Int = 0,
}

type Trial {
  broker: Broker,
  clients: List<ModelClient>,
  now: Int,                                   // The first second that isn't settled.
  clock: Int,                                 // The first second that's open. There's no grace.
  dismissals: Set<client.Dismissal> = Set(),  // Those that have been seen.
  readings: List<RawReading> = [],
  feeds: List<ModelFeed> = [],
}

const periods: List<(Place, Int)> = [(:north, 400), (:south, 1500)]

fn entries() -> Roster {
  periods.map(((place, period)) => roster.Entry { name: place.source, period })
}

fn Trial.new() -> Trial {
  var broker = Broker(entries(), 1000)
  clients = List.filled_by(3, _ => ModelClient { id: broker.connect(max_unsent) })
  Trial { broker, clients, now: 1000, clock: 1000 }
}

fn Trial.run(edit self, step: Step) {
  match step {
    :publish(is_north, tick, watts) => {
      @publish(if is_north { :north } else { :south }, @now * 1000 + tick * 100, watts)
    }
    :publish_a_minute_ahead(is_north, tick, watts) => {
      @publish(if is_north { :north } else { :south }, (@clock + 59) * 1000 + tick * 100, watts)
    }
    :publish_all_due(watts) => {
      for (place, period) in periods {
        for time in @now * 1000..(@now + 6) * 1000 by 100 {
          if time % period == 0 { @publish(place, time, Int(watts) + time % 7) }
        }
      }
    }
    :subscribe(member, slot, place, length, interval) => {
      @start_feed(member, slot, place, Schedule { length, step: interval }, is_combined: false)
    }
    :combine(member, slot, place, length, interval) => {
      @start_feed(member, slot, place, Schedule { length, step: interval }, is_combined: true)
    }
    :resize(member, slot, length, interval) => @resize(member, slot, length, interval)
    :unsubscribe(member, slot) => {
      id = FeedName { client: @clients[member].id, name: "{slot}" }
      expect @feeds.any(each => each.id == id)
        == was_done(() => @broker.unsubscribe(id.client, id.name))
      @feeds.retain(each => each.id != id)
      @clients[member].owed.retain(line => line.words().get(1) != id.name)
    }
    :reconnect(member) => @reconnect(member)
    :stop_reading(member, seconds) => @clients[member].stalled_seconds = 2 * seconds
    :set_clock(jump) => @clock += jump.seconds
    :pass(seconds) => for _ in 0..seconds { @pass_second() }
  }
}

fn Trial.start_feed(
  edit self,
  member: Member,
  slot: Bool,
  place: Place,
  schedule: Schedule,
  is_combined: Bool,
) {
  id = FeedName { client: @clients[member].id, name: "{slot}" }
  subject: Subject = if is_combined {
    :output(Directory(entries()).group_named(place.source))
  } else {
    :readings(place.source)
  }

  is_new = not @feeds.any(each => each.id == id)
  expect is_new == was_done(() => { _ = @broker.subscribe(id.client, id.name, subject, schedule) })

  Schedule { length, step } = schedule
  if is_new {
    @feeds.push(ModelFeed { id, place, is_combined, length, step, joined: @now })
  }
}

fn Trial.resize(edit self, member: Member, slot: Bool, length: Short, step: Short) {
  id = FeedName { client: @clients[member].id, name: "{slot}" }
  schedule = Schedule { length, step }
  at = @feeds.find_where(each => each.id == id and not each.is_dropped) else {
    expect @broker.resize(id.client, id.name, schedule) fails :unknown_feed
    return
  }

  @feeds[at].resize(length, step, @now)
  expect @broker.resize(id.client, id.name, schedule) == @feeds[at].next_end(@now)
}

fn Trial.reconnect(edit self, member: Member) {
  client_id = @clients[member].id
  @broker.disconnect(client_id)
  @feeds.retain(each => each.id.client != client_id)
  @clients[member] = ModelClient { id: @broker.connect(max_unsent) }
}

fn was_done(action: fn() fails Refusal) -> Bool {
  action() catch _ { return false }
  true
}

fn Trial.publish(edit self, place: Place, time: Int, watts: Int) {
  is_due = periods.any(((each, period)) => each == place and time % period == 0)
  is_new = not @readings.any(raw => raw.place == place and raw.time == time)
  is_wanted = is_due and is_new and @now * 1000 <= time <= (@clock + 60) * 1000
  clock = Moment.from_seconds(@clock)
  expect is_wanted == was_done(() => @broker.publish(place.source, time, watts, clock))
  if is_wanted { @readings.push(RawReading { place, time, watts }) }
}

// The clock waits while the broker catches up, so other steps can come in the middle of that.
fn Trial.pass_second(edit self) {
  var tx = Tx.for_test()
  if @clock <= @now { @clock += 1 }
  @broker.step_toward(edit tx, @clock)

  if @clock - @now > 3601 or @now - @clock > 3600 {
    @now = @clock
    @readings.clear()
    for edit each in @feeds { each.is_dropped = true }
    for edit each in @clients { each.dismissal = each.dismissal else :clock_changed }
  } else if @now < @clock {
    @now += 1
    for edit each in @feeds {
      if not each.is_dropped { each.settle(@now) }
    }

    for member in 0..3 { @add_owed(member) }
  }

  for member in 0..3 {
    if @clients[member].stalled_seconds > 0 {
      @clients[member].stalled_seconds -= 1
    } else {
      @read_mail(member)
    }
  }
}

fn Trial.add_owed(edit self, member: Member) {
  ModelClient { id, owed, dismissal, .. } = copy @clients[member]
  if dismissal is not none { return }
  ended = @feeds
    .filter(each => each.id.client == id)
    .filter(each => each.has_window_ending(@now))
    .map(each => if each.is_combined { @raw_output(each) } else { @raw_figures(each) })
  if owed.size + ended.size <= max_unsent { return @clients[member].owed.append(ended) }

  // It's up to the broker which of this second's lines get the room that's left.
  var preview = copy @broker
  waiting = lines_of(preview.take_mail(id))
  expect waiting.size == max_unsent
  @clients[member].owed.append(ended.filter(line => waiting.has(line)))
  @clients[member].dismissal = :too_slow
}

fn lines_of(mail: Mail) -> List<Text> {
  mail.reports.map(each => protocol.format_report(each, Directory(entries())))
}

fn Trial.read_mail(edit self, member: Member) {
  ModelClient { id, owed, dismissal, .. } = copy @clients[member]
  expect @broker.has_mail(id) == (not owed.is_empty() or dismissal is not none)
  mail = @broker.take_mail(id)
  expect lines_of(mail).sorted() == owed.sorted()
  expect mail.reports.map(each => each.window.end).is_sorted()
  expect mail.dismissal == dismissal

  @clients[member].owed.clear()
  if dismissal is some(reason) {
    @dismissals.add(reason)
    @reconnect(member)
  }
}

fn Trial.raw_figures(self, wanted: ModelFeed) -> Text {
  start = @now - wanted.length
  var watts = List<Int>(), missing = 0
  for (place, period) in periods {
    if wanted.place != :island and wanted.place != place { continue }
    for time in start * 1000..@now * 1000 by 100 {
      if @readings.first_where(raw => raw.place == place and raw.time == time) is some(raw) {
        watts.push(raw.watts)
      } else if time % period == 0 {
        missing += 1
      }
    }
  }

  "figures {wanted.id.name} {start * 1000} {@now * 1000} {plain.figures_of(watts, missing)}\n"
}

fn Trial.raw_output(self, wanted: ModelFeed) -> Text {
  (from, to) = ((@now - wanted.length) * 1000, @now * 1000)
  var group = List<plain.Logbook>()
  for (place, period) in periods {
    if wanted.place != :island and wanted.place != place { continue }
    watts = Map.of(@readings.filter(raw => raw.place == place), raw => (raw.time, raw.watts))
    group.push(plain.Logbook { name: place.source, period, watts })
  }

  "output {wanted.id.name} {from} {to} {plain.output_of(group, from, to)}\n"
}

test "every feed gets what the raw readings give, whoever comes and goes" (steps: List<Step>) {
  var trial = Trial()
  for step in steps {
    trial.run(step)
    trial.pass_second()
  }

  for _ in 0..25 { trial.pass_second() }
}

test "the same holds over a long and busy run" {
  var trial = Trial(), rng = random.new(each(1, 2, 3))
  has_groups = each(false, true)
  for _ in 0..250 {
    (member, slot) = (rng.below(3), rng.below(2) == 0)
    trial.run(match rng.below(12) {
      0..=1 if has_groups =>
        :combine(member, slot, Place.all[rng.below(3)], 1 + rng.below(12), 1 + rng.below(5))
      0..=2 =>
        :subscribe(member, slot, Place.all[rng.below(3)], 1 + rng.below(12), 1 + rng.below(5))
      3 => :unsubscribe(member, slot)
      4..=6 => :publish_all_due(i32(rng.below(2000) - 1000))
      7 => :publish(slot, rng.below(25), rng.below(5000))
      else => :pass(1 + rng.below(4))
    })
  }
}

test "the same holds while readings come early, subscribers fall behind and the clock is set" {
  var trial = Trial(), rng = random.new(each(1, 2, 3))
  has_groups = each(false, true)
  for i in 1..=400 {
    (member, slot) = (rng.below(3), rng.below(2) == 0)
    trial.run(match rng.below(16) {
      0..=1 if has_groups =>
        :combine(member, slot, Place.all[rng.below(3)], 1 + rng.below(6), 1 + rng.below(3))
      0..=3 => :subscribe(member, slot, Place.all[rng.below(3)], 1 + rng.below(6), 1 + rng.below(3))
      4 => :unsubscribe(member, slot)
      5..=6 => :publish_all_due(i32(rng.below(2000) - 1000))
      7..=9 => :publish_a_minute_ahead(slot, rng.below(25), rng.below(5000))
      10 => :stop_reading(member, 1 + rng.below(6))
      11 => :set_clock(if slot { :forward } else { :back })
      else => :pass(1 + rng.below(4))
    })

    if i % 150 == 0 {
      for _ in 0..2 {
        trial.run(:set_clock(if slot { :far_forward } else { :far_back }))
      }
    }
  }

  expect trial.dismissals.size == 2
}

test "the same holds while feeds are resized, often more than once in a second" {
  var trial = Trial(), rng = random.new(each(0..8))
  longest_step = each(2, 5)
  for _ in 0..400 {
    (member, slot, place) = (rng.below(3), rng.below(2) == 0, Place.all[rng.below(3)])
    (length, step) = (1 + rng.below(12), 1 + rng.below(longest_step))
    trial.run(match rng.below(32) {
      0..=1 => :subscribe(member, slot, place, length, step)
      2..=3 => :combine(member, slot, place, length, step)
      4 => :unsubscribe(member, slot)
      5 => :stop_reading(member, 1 + rng.below(2))
      6..=8 => :publish_all_due(i32(rng.below(2000) - 1000))
      9..=24 => :resize(member, slot, length, step)
      else => :pass(1 + rng.below(4))
    })
  }
}

test "a group's output is what the raw readings give, at periods that fit no second" {
  var rng = random.new(each(0..40)), tx = Tx.for_test()
  odd_periods = [1, 7, 333, 999, 1000, 1001, 2750, 86_400_000]
  sizes = [Int.min_value(), -1, 0, 2, Int.max_value()]
  listed: Roster = List.filled_by(3, i => roster.Entry {
    name: "t{i}",
    period: odd_periods[rng.below(odd_periods.size)],
  })

  var broker = Broker(listed, 0), group = List<plain.Logbook>()
  for entry in listed {
    var watts = Map<Int, Int>()
    for time in 0..12_000 by entry.period {
      if rng.below(3 + 6000 / entry.period) > 0 { watts[time] = sizes[rng.below(sizes.size)] }
    }

    for time, each in watts { broker.publish(entry.name, time, each, Moment.epoch()) }
    group.push(plain.Logbook { name: entry.name, period: entry.period, watts })
  }

  directory = Directory(listed)
  client_id = broker.connect(12)
  schedule = Schedule { length: 1 + rng.below(4), step: 1 + rng.below(3) }
  first_end = broker.subscribe(client_id, "x", :output(directory.group_named("all")), schedule)
  for _ in 0..12 { broker.step_toward(edit tx, 12) }

  var owed = List<Text>()
  for end in first_end..=12 by schedule.step {
    (from, to) = ((end - schedule.length) * 1000, end * 1000)
    owed.push("output x {from} {to} {plain.output_of(group, from, to)}\n")
  }

  expect broker.take_mail(client_id).reports.map(each => protocol.format_report(each, directory))
    == owed
}
