// Runs the built broker with twenty turbines at their fastest, while strangers hold 32 groups and
// the whole quota of feeds. No reading may be late, and each line has to be what the readings give.
import ./built { Peer }
import ./follower { Follower, check_lines }

const turbine_count = 20
const group_count = 32
const subscriber_count = 100
const feeds_each = 100
const published_seconds = 5

// Turbine 3 loses one reading in every other second.
fn reading_of(turbine: Int, time: Int, first_second: Int) -> Int? {
  if not (0 <= time - first_second * 1000 < published_seconds * 1000) { return none }
  if turbine == 3 and time % 2000 == 500 { return none }
  (time * 7919 + turbine * 104_729) % 1_000_003
}

// The first twenty groups each leave one turbine out, the next has all, and the rest are pairs.
fn members_of(feed: Int) -> List<Int> {
  group = feed % group_count
  if group > turbine_count { return [0, group - turbine_count] }
  List.filled_by(turbine_count, turbine => turbine).filter(turbine => turbine != group)
}

fn length_of(feed: Int) -> Int { 1 + feed % 3 }

fn names_of(turbines: [Int]) -> Text { turbines.map(turbine => "t{turbine}").join("+") }

fn three_places(thousandths: Int) -> Text {
  "{thousandths / 1000}.{(thousandths % 1000).zero_pad(3)}"
}

fn expected_line(feed: Int, end: Int, first_second: Int) -> Text {
  (start, members) = (end - length_of(feed) * 1000, members_of(feed))
  var known = List<(Int, Int)>(), energy = 0, absent = Set<Int>()
  for time in start..end {
    watts = members.filter_map(turbine => reading_of(turbine, time, first_second))
    energy += watts.sum()
    if watts.size == members.size { known.push((watts.sum(), time)) }
    absent.extend(members.filter(turbine => reading_of(turbine, time, first_second) is none))
  }

  var power = "average=none peak=none peak_at=none low=none low_at=none"
  if known.min_by(((watts, time)) => (-watts, time)) is some(peak) and known.min() is some(low) {
    average = three_places((known.sum(each => each.0) * 2000 / known.size + 1) / 2)
    power = "average={average} peak={peak.0} peak_at={peak.1} low={low.0} low_at={low.1}"
  }

  mark = if absent.is_empty() { "complete" } else { "incomplete" }
  names: Text = if absent.is_empty() { "none" } else { names_of(absent.keys().sorted()) }
  "output {feed} {start} {end} {mark} known={known.size} energy={three_places(energy)}"
    + " {power} absent={names}"
}

fn combine() -> Peer {
  var subscriber = Peer()
  for feed in 0..feeds_each {
    members = members_of(feed)
    group: Text = if members.size == turbine_count { "all" } else { names_of(members) }
    subscriber.send("combine {feed} {group} {length_of(feed)}s 1s\n")
  }

  subscriber
}

// Sends each second's readings as that second begins.
fn publish(first_second: Int) {
  var peers = List.filled_by(turbine_count, turbine => Peer.logged_in(turbine))
  for second in first_second..first_second + published_seconds {
    built.sleep_until(second)
    for turbine in 0..turbine_count {
      peers[turbine].publish_second(second, time => reading_of(turbine, time, first_second))
    }
  }
}

fn main() {
  built.with_broker(built.Setup { turbine_count }, () => {
    var subscribers = List.filled_by(subscriber_count, _ => combine())
    first_second = Clock.now().seconds() + 3
    publish(first_second)

    last_end = (first_second + published_seconds) * 1000
    lines = check_lines(edit subscribers, Follower("output", _ => 1), last_end, (feed, end) => {
      expected_line(feed, end, first_second)
    })

    for ending in ["absent=none", "absent=t3"] {
      if not lines.any(line => line.ends_with(ending)) { panic("no line had {ending}") }
    }
  })
}
