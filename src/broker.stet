// The state that all connections share, and its rules. A change runs on a draft, so if it fails or
// panics, the state stays as it was and the other connections carry on.
import shared_state { SharedState, Tx, Visitor }
import ./audience { Audience }
import ./client { Client, Mail }
import ./delivery { has_only_received, received }
import ./farm { Farm }
import ./feed { Feed, FeedId, Schedule, has_moved_on }
import ./cut_record { CutRecord }
import ./refusal { Refusal }
import ./roster { Period, Roster }
import ./series
import ./subject { Subject }

// How far ahead of the clock a reading may be stamped. This bounds the readings that are waiting.
const max_lead = 1m

// If the clock is set by more seconds than this, the broker starts afresh. Otherwise a clock that
// jumped by years would have it report windows for hours, or refuse every reading for years.
const max_clock_jump = 60 * 60

pub shared port Shared = SharedState<Broker>

pub type Broker { farm: Farm, audience: Audience }
  // Each feed that's worked out is some client's.
  claim every id: FeedId {
    if @farm.feed(id) is not none { @audience.subscriptions.has(id) }
  }

  // Each of a client's feeds is worked out, unless that client has been dismissed.
  claim every client_id: Int {
    every name: Text {
      if @audience.feed_named(client_id, name) is some(id) {
        @farm.feed(id) is not none
          or (@client(client_id) is some(owner) and owner.dismissal is not none)
      }
    }
  }

  // Nothing that a subscriber does changes the readings, or which of them are late.
  claim every method except [publish, step_toward, start_afresh] {
    identical(@farm.accepted, old @farm.accepted)
  }
  claim every method except [step_toward, start_afresh, settle_second] {
    @farm.now == old @farm.now
  }

spec fn Broker.client(self, client_id: Int) -> Client? { @audience.clients.get(client_id) }

// Whether a client's name for a feed stands for the same subject, next window and cuts.
spec fn Broker.has_same_feed(self, before: Broker, client_id: Int, name: Text) -> Bool {
  named = before.audience.feed_named(client_id, name)
  @audience.feed_named(client_id, name) == named
    and if named is some(id) { @farm.has_same_feed(before.farm, id) }
}

// Whether a client's feeds, its waiting reports and any dismissal are as they were.
spec fn Broker.leaves_alone(self, before: Broker, client_id: Int) -> Bool {
  @audience.has_same_client(before.audience, client_id)
    and every name: Text { @has_same_feed(before, client_id, name) }
}

fn Broker.visit_tables(edit self, edit visitor: Visitor) {
  claim every client_id: Int { @leaves_alone(old self, client_id) }

  @farm.visit_tables(edit visitor)
  @audience.visit_tables(edit visitor)
}

pub fn Broker.new(take entries: Roster, now: Int) -> Broker {
  claim result.farm.accepted.entries == entries and result.farm.accepted.watts.is_empty()
  claim result.farm.now == now

  Broker { farm: Farm(Frozen.of(entries), now), audience: Audience() }
}

pub fn Broker.into_shared(take self) -> SharedState<Broker> {
  shared_state.new(self, Broker.visit_tables)
}

// Returns the first second that isn't settled.
pub fn Broker.now(self) -> Int { @farm.now }

// Returns none if the roster has no such turbine.
pub fn Broker.period_of(self, name: Str) -> Period? { @farm.period_of(name) }

// Takes a reading from a turbine that's on the roster.
pub fn Broker.publish(edit self, name: Str, time: Int, watts: Int, clock: Moment) {
  // A reading is accepted exactly when it's on schedule, neither late nor early, and new.
  spec before = old @farm.accepted
  claim succeeds
    == ((old self).period_of(name) is some(period)
      and time % period == 0
      and old @farm.now * 1000 <= time <= (clock + 1m).ms()
      and before.reading(name, time) is none)

  // Only then is it among the readings that figures are made from.
  claim identical(
    @farm.accepted,
    if succeeds { before.with_reading(name, time, watts) } else { before },
  )
  claim every client_id: Int { @leaves_alone(old self, client_id) }

  if time > (clock + max_lead).ms() { fail Refusal.early }
  @farm.accept(name, time, watts)
}

// Returns the new client's id. It's dismissed if more than `max_unsent` reports have to wait.
pub fn Broker.connect(edit self, max_unsent: Size) -> Int {
  claim (old self).client(result) is none
  claim @client(result) is some(added)
    and added.feeds.is_empty()
    and added.dismissal is none
    and added.max_unsent == max_unsent
  claim every other: Int { other == result or @leaves_alone(old self, other) }

  @audience.connect(max_unsent)
}

// This is safe to repeat, since it's a cleanup.
pub fn Broker.disconnect(edit self, client_id: Int) {
  claim @client(client_id) is none
  claim every other: Int { other == client_id or @leaves_alone(old self, other) }

  feed_ids = @audience.disconnect(client_id)
  for at, id in feed_ids {
    invariant identical(@farm.accepted, old @farm.accepted) and @farm.now == old @farm.now
    invariant every each: FeedId {
      if feed_ids[..at].has(each) {
        @farm.feed(each) is none
      } else {
        @farm.has_same_feed(old @farm, each)
      }
    }

    @farm.leave(id)
  }
}

// Returns the end of the feed's first window. `is_exempt` waives the broker's quotas of feeds and
// groups, but not the client's own.
pub fn Broker.subscribe(
  edit self,
  client_id: Int,
  name: Str,
  subject: Subject,
  schedule: Schedule,
  is_exempt: Bool = false,
) -> Int {
  claim succeeds
    == ((old @farm).has_subject(subject)
      and (old @audience).has_room(client_id, name, is_exempt)
      and (is_exempt or (old @farm).has_room_for(subject)))

  // Nothing that other clients hold can cost an exempt one any of its hundred feeds.
  claim if is_exempt
      and (old @farm).has_subject(subject)
      and (old self).client(client_id) is some(asker) {
    succeeds == (asker.feeds.size < 100 and not asker.feeds.has(name))
  }

  // The new feed has the subject and the windows that were asked for.
  claim if succeeds {
    @audience.feed_named(client_id, name) is some(id)
      and @farm.subject_of(id) == subject
      and @farm.feed(id) == Feed(id, schedule, @farm.now)
      and @farm.cut_record_of(id) == CutRecord(Feed(id, schedule, @farm.now), @farm.now)
      and result == Feed(id, schedule, @farm.now).end()
  } else {
    @leaves_alone(old self, client_id)
  }

  // Nothing else changes, for this client or any other.
  claim if (old self).client(client_id) is some(before) {
    @client(client_id) is some(after)
      and after.unsent() == before.unsent()
      and after.dismissal == before.dismissal
  }

  claim every other: Text { other == name or @has_same_feed(old self, client_id, other) }
  claim every other: Int { other == client_id or @leaves_alone(old self, other) }

  if not @farm.has_subject(subject) { fail Refusal.unknown_source }
  if not is_exempt and not @farm.has_room_for(subject) {
    @audience.check_room(client_id, name, is_exempt)  // Its refusals come first.
    fail Refusal.too_many_groups
  }

  id = @audience.add_feed(client_id, name, is_exempt)
  @farm.join(id, subject, schedule)
}

// Returns the end of the feed's next window.
pub fn Broker.resize(edit self, client_id: Int, name: Str, schedule: Schedule) -> Int {
  spec before = old @farm
  spec named = (old @audience).feed_named(client_id, name)

  // Only a feed that isn't there is refused, so no quota stands in the way.
  claim succeeds == (named is some(id) and before.feed(id) is not none)

  // The feed keeps its subject, and its new windows depend on nothing but its own cuts.
  claim if succeeds and named is some(id) {
    @farm.subject_of(id) == before.subject_of(id)
      and cut_record.is_resized(
        before.cut_record_of(id),
        before.feed(id),
        schedule,
        @farm.now,
        @farm.feed(id),
        result,
      )
  } else {
    @leaves_alone(old self, client_id)
  }

  // The reports that are waiting stay, and nothing else changes, for this client or any other.
  claim identical(@audience, old @audience)
  claim every other: Text { other == name or @has_same_feed(old self, client_id, other) }
  claim every other: Int { other == client_id or @leaves_alone(old self, other) }

  id = @audience.clients.at(client_id).feeds.get(name) else fail Refusal.unknown_feed

  // A client still has its feeds' names after the broker has started afresh, until it's sent away.
  @farm.resize(id, schedule) else fail Refusal.unknown_feed
}

pub fn Broker.unsubscribe(edit self, client_id: Int, name: Str) {
  claim succeeds == ((old @audience).feed_named(client_id, name) is not none)
  claim @audience.feed_named(client_id, name) is none

  // That feed's waiting reports go, and nothing else changes, for this client or any other.
  claim if succeeds and (old self).client(client_id) is some(before) {
    @client(client_id) is some(after)
      and after.unsent() == before.unsent().filter(report => report.name != name)
      and after.dismissal == before.dismissal
  } else {
    @leaves_alone(old self, client_id)
  }

  claim every other: Text { other == name or @has_same_feed(old self, client_id, other) }
  claim every other: Int { other == client_id or @leaves_alone(old self, other) }

  id = @audience.remove_feed(client_id, name)
  @farm.leave(id)
}

pub fn Broker.has_feeds(self, client_id: Int) -> Bool {
  not @audience.clients.at(client_id).feeds.is_empty()
}

pub fn Broker.has_mail(self, client_id: Int) -> Bool {
  claim @client(client_id) is some(asker)
    and result == (not asker.unsent().is_empty() or asker.dismissal is not none)

  @audience.clients.at(client_id).has_mail()
}

// Returns the most lines of the last settled second that any one client has yet to take.
pub fn Broker.most_untaken(self) -> Size {
  counts =
    @audience.clients.keys().map(id => @audience.clients.at(id).count_unsent_ending_at(@now()))
  counts.max() else 0
}

pub fn Broker.take_mail(edit self, client_id: Int) -> Mail {
  claim (old self).client(client_id) is some(before)
    and @client(client_id) is some(after)
    and after.has_handed_over(before, result)
  claim every other: Int { other == client_id or @leaves_alone(old self, other) }

  @audience.take_mail(client_id)
}

// Whether one more second has been settled, and each client has been given what it was owed.
spec fn Broker.has_settled(self, before: Broker) -> Bool {
  @farm.now == before.farm.now + 1
    and identical(@farm.accepted, before.farm.accepted)
    and (every id: FeedId {
      has_moved_on(before.farm.feed(id), @farm.feed(id), @farm.now)
        and @farm.subject_of(id) == before.farm.subject_of(id)
        and @farm.cut_record_of(id) == before.farm.cut_record_of(id)
    })
    and every client_id: Int {
      is_paid(@client(client_id), before.client(client_id), before.farm)
    }
}

// Whether a client got just what `owing` owed each of its feeds. One that's dismissed may have got
// nothing, and then it gets nothing more.
spec fn is_paid(now: Client?, was: Client?, owing: Farm) -> Bool {
  before = was else return now is none
  after = now else return false
  has_only_received(after, before) and every name: Text {
    if before.feeds.get(name) is some(id) {
      owing.owes(id, received(after, before, id))
        or (after.dismissal is not none and received(after, before, id).is_empty())
    }
  }
}

// Whether the readings are gone, and so each client has been dismissed.
spec fn Broker.is_afresh(self, before: Broker, now: Int) -> Bool {
  @farm.now == now
    and @farm.accepted.watts.is_empty()
    and @farm.accepted.entries == before.farm.accepted.entries
    and every client_id: Int {
      audience.is_dismissed(@client(client_id), before.client(client_id), :clock_changed)
    }
}

// Settles one second, if any before `open_second` is left.
pub fn Broker.step_toward(edit self, edit tx: Tx, open_second: Int) {
  spec behind = open_second - old @farm.now
  claim if 1 <= behind <= 1 + 3600 { @has_settled(old self) }
  claim if -3600 <= behind <= 0 { identical(self, old self) }
  claim if behind < -3600 or behind > 1 + 3600 { @is_afresh(old self, open_second) }

  // Even with a steady clock, there's one second to settle.
  if not (@now() - max_clock_jump <= open_second <= @now() + 1 + max_clock_jump) {
    @start_afresh(edit tx, open_second)
  } else if @now() < open_second {
    @settle_second(edit tx)
  }
}

// As in a restart, every reading and feed is dropped, and every connection ends.
fn Broker.start_afresh(edit self, edit tx: Tx, now: Int) {
  claim @is_afresh(old self, now)

  tx.log_after_commit("the clock jumped by {now - @now()} s, so the broker is starting afresh")
  @farm = Farm(@farm.entries, now)
  @audience.dismiss_all(edit tx, :clock_changed)
}

fn Broker.settle_second(edit self, edit tx: Tx) {
  claim @has_settled(old self)

  ended = @farm.settle_second()

  // Each window is of a feed that exists, and so has a client to go to.
  prove every window in ended { not series.of_feed(ended, window.feed).is_empty() }
  prove every window in ended { (old @farm).feed(window.feed) is not none }
  @audience.deliver(edit tx, ended)
  prove every client_id: Int {
    is_paid(@client(client_id), (old self).client(client_id), old @farm)
  }

  // No feed has come, gone or changed hands.
  prove every client_id: Int {
    every name: Text {
      @audience.feed_named(client_id, name) == (old @audience).feed_named(client_id, name)
    }
  }

  prove every id: FeedId { (@farm.feed(id) is none) == ((old @farm).feed(id) is none) }
}
