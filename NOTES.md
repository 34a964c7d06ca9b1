# Notes

## Open questions
- **How does the broker know that a reading is missing?** SPEC.md doesn't say. The operator lists the turbines, each with its period. A reading is due at every multiple of that period, and is stamped with that time. It's missing if it hasn't arrived when its second is settled, a short grace after that second ends.
- **What are the figures for the whole island?** The source `all` pools every turbine's readings. So its average is the mean reading, and its peak is the highest single reading. Neither is the island's combined output at some instant.
- **What does a new subscriber get before a whole window has passed?** Nothing, so an hour's window takes an hour to come. Older slices are only there if someone else needed them, and using them would make one subscriber's figures depend on another.
- **Who may connect?** A turbine needs its token to publish. Anyone who can reach the port may subscribe. There's no TLS.
- **Should turbines have a port of their own?** They share one with subscribers, and a quarter of its slots are kept for newcomers. Subscribers who stay can't keep a turbine out, but a burst or a flood of new connections can fill those slots too, and then a turbine has to wait or try again.
- **Should subscribers log in?** They don't, so the broker can't tell the grid operator from a stranger. One stranger can take all 10,000 feeds, or every place for a subscriber, and keep later subscribers out. Those who are already there keep their feeds.
- **Should long windows be refused when memory is short?** They aren't. Anyone can have a source keep a day of one-second slices, and a broker with less memory than README.md asks for can then run out and exit.
- **Should a broker that was stalled read its backlog before it settles?** It doesn't, so after a pause that's longer than the grace, readings that were sent in time can be refused as late. Waiting would save those, and delay everyone's figures.
- **Should anything outlast a restart?** Nothing does. Subscribers have to subscribe again.

## Rules that must always hold
1. Every total, count and peak that I'm sent is what the raw readings in that window give.
2. Someone else joining, leaving or falling behind never changes my figures.
3. A window is marked incomplete exactly when a reading that was due in it is missing.
4. While I'm subscribed I get each of my windows once, in order. If the broker can't do that, it ends my connection, and never skips one.
5. A reading that was answered `ok` counts once, in the second that it's stamped with. One that was refused counts nowhere.
6. Nobody publishes for a turbine without its token.
7. Time is cut only where a subscriber needs it, and a slice is dropped once no feed needs it.

## Other rules
- A feed's first window is the first that begins after the time that's settled. That can be up to a second more than the grace before the subscription.
- Readings may arrive in any order. If two have the same time, the first stands. Several connections may log in as one turbine.
- A connection may log in again, as another turbine. If that's refused, it's no longer logged in.
- A reading is late by when the broker reads it. If the broker is stalled, or flooded by connections that have logged in, for longer than the grace, readings can be refused as late, and their windows are incomplete.
- A length or a step is read to the microsecond, and so is a period. Anything finer is dropped.
- A window in which no reading was due is complete.
- An average's half thousandth rounds away from zero.
- Different feeds' windows that end in the same second come in no particular order.
- Unsubscribing drops the feed's figures that haven't been sent.
- A subscriber with more than 2,000 lines of figures waiting is sent those and `bye too_slow`. A client that reads nothing for a minute while the broker is writing to it is cut off.
- A connection that hasn't logged in and has no feed is closed after a silent minute. One that closes its sending side loses its feeds.
- If the clock is set forward by up to an hour, the skipped windows are still reported. If it's set back by up to an hour, figures pause until it has caught up, and settled seconds stay settled. After a larger jump, counted in whole seconds from the time that's settled, the broker drops everything as in a restart, and tells each client `bye clock_changed`.
