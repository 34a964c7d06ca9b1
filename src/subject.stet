// The two kinds of feed: what each is of, and what its windows hold.
import ./combiner { Production }
import ./group { Group }
import ./series { Window }
import ./summary { Summary }

// `subscribe` asks for the readings of a source, which is a turbine or the island. `combine` asks
// for a group's output.
pub type Subject = readings(source: Text) | output(Group)

pub type Content = readings(Summary) | output(Production)

// A window of either kind of feed, as it goes to its client.
pub type EndedWindow = Window<Content>
