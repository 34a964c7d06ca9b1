// What it means for a client to be given its windows. Only proofs use this.
import ./client { Client }
import ./feed { FeedId }
import ./outbox { Report }
import ./series { of_feed }
import ./subject { EndedWindow }

// Whether all that has happened is that windows were added, until there was no room for more.
pub spec fn has_only_received(after: Client, before: Client) -> Bool {
  if before.dismissal is not none { return after.is_same_as(before) }
  is_full = after.unsent().size == after.max_unsent
  identical(after.feeds, before.feeds)
    and after.max_unsent == before.max_unsent
    and before.unsent().is_prefix_of(after.unsent())
    and (after.dismissal is none or (after.dismissal == :too_slow and is_full))
}

// The windows of one feed that have been added since `before`.
pub spec fn received(after: Client, before: Client, id: FeedId) -> [EndedWindow] {
  opaque

  added = after.unsent()[min(before.unsent().size, after.unsent().size)..]
  of_feed(added.map(report => report.window), id)
}

// Whether a client has been given all of its feeds' windows in `ended`, or else was dismissed at
// the first that it missed.
pub spec fn has_share(after: Client, before: Client, ended: [EndedWindow]) -> Bool {
  opaque

  has_only_received(after, before) and every name: Text {
    if before.feeds.get(name) is some(id) {
      received(after, before, id).is_prefix_of(of_feed(ended, id))
        and (after.dismissal is not none or received(after, before, id) == of_feed(ended, id))
    }
  }
}

pub proof fn share_of_nothing(before: Client) { claim has_share(before, before, []) }

// The next window was someone else's, or didn't fit.
pub proof fn share_without(
  after: Client,
  middle: Client,
  before: Client,
  ended: [EndedWindow],
  next: EndedWindow,
) {
  require has_share(middle, before, ended) and has_only_received(after, middle)
  require after.unsent() == middle.unsent()
  require after.dismissal is not none or every name: Text { middle.feeds.get(name) != next.feed }
  claim has_share(after, before, ended + [next])
}

// The next window was added.
pub proof fn share_with(
  after: Client,
  middle: Client,
  before: Client,
  ended: [EndedWindow],
  next: Report,
) {
  require has_share(middle, before, ended) and has_only_received(after, middle)
  require after.unsent() == middle.unsent() + [next] and after.dismissal is none
  claim has_share(after, before, ended + [next.window])

  prove has_only_received(after, before) and before.unsent().size <= middle.unsent().size
  prove every id: FeedId {
    received(after, before, id) == received(middle, before, id) + of_feed([next.window], id)
  }

  prove every id: FeedId {
    of_feed(ended + [next.window], id) == of_feed(ended, id) + of_feed([next.window], id)
  }
}
