// What a resize has to know of a feed's past. It's kept apart from the Feed, since each change to a
// source copies all of those, and a larger Feed would slow every subscription down.
import ./cuts { Cuts }
import ./feed { Feed, Schedule }

pub data Past {
  joined: Int,     // The time that was settled when the feed was started.
  sized_at: Int,   // The same, for when it got its present size.
  earlier: Cuts,   // What it could count on then. No slice is dropped until a second is settled.
  ends_from: Int,  // From here on, a window ends at each multiple of its step.
}

pub fn Past.new(started: Feed, now: Int) -> Past {
  earlier = Cuts { step: started.schedule.step, first: started.start, ends_from: started.end() }
  Past { joined: now, sized_at: now, earlier, ends_from: started.end() }
}

// Returns the cuts that `owner` had when the last second was settled.
pub fn Past.cuts(self, owner: Feed, now: Int) -> Cuts {
  if now == @sized_at { return @earlier }
  Cuts { step: owner.schedule.step, first: owner.start, ends_from: @ends_from }
}

// Returns `owner` with its new size. Its next window is the first that ends after `now` and begins
// after it was started, unless that or a later one begins in the past, and not at one of its cuts.
pub fn Past.resize(edit self, owner: Feed, schedule: Schedule, now: Int) -> Feed {
  if schedule == owner.schedule { return owner }

  earlier = @cuts(owner, now)
  wanted = Feed(owner.id, schedule, max(@joined, now - schedule.length))
  resized = Feed { ..wanted, start: earlier.first_unbroken(wanted.start, schedule.step, now) }

  // The earlier ends still count if the new ones follow them without a break.
  is_unbroken = schedule.step == earlier.step and resized.end() - schedule.step <= now
  ends_from = if is_unbroken { min(earlier.ends_from, resized.end()) } else { resized.end() }
  self = Past { joined: @joined, sized_at: now, earlier, ends_from }
  resized
}
