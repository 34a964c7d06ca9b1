# Notes

## Open questions
- **Should a resize always carry straight on, at the cost of rule 7?** It doesn't always. A longer window can reach back to slices that were dropped, and another length or step can begin a window where time was never cut. To be ready for any resize, the broker would have to cut every second and keep a day of them for each source and group in use, which rule 7 and SPEC.md rule out. Borrowing others' cuts would break rule 2. So just those resizes wait, and their END is later. `1h 1m` to `10m 1m` carries on, but `1h 1m` to `10m 10s` waits about ten minutes, and `10m 1m` to `1h 1m` about fifty.

## Rules that must always hold
1. Every total, count and peak that I'm sent is what the raw readings in that window give, for every signed 64-bit reading.
2. My lines of either kind are the same, whatever feeds and groups anyone else starts, resizes or ends, and whoever falls behind.
3. A window of `figures` is marked incomplete exactly when a reading that was due in it is missing.
4. While I'm subscribed I get each of my windows once, in order. If the broker can't do that, it ends my connection, and never skips one.
5. A reading that was answered `ok` counts once in `figures`, in the second that it's stamped with. One that was refused counts nowhere.
6. Nobody publishes for a turbine without its token.
7. Time is cut only where a subscriber needs it, and a slice is dropped within ten minutes once no feed needs it.
8. However many feeds, groups and places strangers keep, a subscriber with a token can log in and get its feeds.
9. A subscriber's token never publishes a reading, and no message or log gives a token away.
10. Logging in changes nobody's figures, including my own.
11. Every figure of an `output` line is what the accepted readings that stand in its window give, for every signed 64-bit reading. So a group's energy is the sum of its turbines' own.
12. A missing reading is never taken as zero, or as the one before it. Its turbine is named in `output`, and the window is incomplete.
13. Strangers' groups don't make readings late, and subscribers who stop reading don't use up the memory, however long their lines.
14. After a resize's `ok END`, I get each window of the new length and step from END on, once and in order.
15. A refused resize leaves my feed as it was.
16. Nobody's feeds make a punctual reading late, whether they run, end or are resized.

## Other rules
The owner has decided these:
- A reading is due at every multiple of its turbine's period. It's missing if it hasn't arrived when its second is settled.
- For `subscribe`, `all` pools every turbine's readings. So its average is the mean reading, and its peak is the highest single reading.
- A feed begins with a whole window, so an hour's window takes an hour to come.
- Turbines and subscribers share one port, and there's no TLS.
- Nothing outlasts a restart, so subscribers have to subscribe again.
- Long windows and groups aren't refused for memory, so long as README.md says what they need. A broker with less than README.md asks for can run out and exit.
- A broker that was stalled doesn't wait for its backlog before it settles.
- One public address isn't limited in its slots.
- A turbine may not be named `all` or `none`.

The program also keeps to these:
- A feed's first window is the first that begins after the time that's settled. That can be up to a second more than the grace before the subscription.
- A resize counts only on that feed's own cuts, even if the same connection has another feed with more. They're those of the size that it had when the last second was settled. So a resize can be taken back until the next second is settled, and after that the old size's cuts don't count.
- A resize gets `error unknown_feed` if the broker has just started afresh, and `bye clock_changed` follows.
- Readings may arrive in any order. If two have the same time, the first stands. Several connections may log in as one turbine.
- A connection whose login is refused needs a place among those that haven't logged in. If there's none, it gets `bye full` in place of `error too_many_logins` or `error unknown_turbine`.
- A connection keeps its feeds when its login as a subscriber ends, even those past the broker's 10,000 feeds or 32 groups.
- A subscriber's connection that has died without closing holds its login until the broker finds it dead.
- An empty `SUBSCRIBER_TOKENS` is the same as none. A name may have several tokens, which share its two places.
- A message about `SUBSCRIBER_TOKENS` doesn't say which name is at fault, since that could be a misplaced token.
- A reading is late by when the broker reads it. If the broker is stalled, or flooded by connections that have logged in as turbines, for longer than the grace, readings can be refused as late, and their windows are incomplete.
- A length or a step is read to the microsecond, and so is a period. Anything finer is dropped.
- A window of `figures` in which no reading was due is complete.
- A reading that was due before the broker started, or started afresh, is missing. So a slow turbine is absent from `output` until its next is due.
- A line may have 512 bytes, and a `combine` as many more as it takes to name every turbine. A longer one gets `bye bad_command`.
- `combine` with a part that isn't a valid name, such as `North`, gets `error unknown_source`.
- An average's half thousandth rounds away from zero.
- Different feeds' windows that end in the same second come in no particular order.
- Unsubscribing drops the feed's figures that haven't been sent.
- A subscriber with more than 2,000 lines of figures or output waiting is sent those and `bye too_slow`. A client that reads nothing for a minute while the broker is writing to it is cut off.
- A connection that isn't logged in as a turbine and has no feed is closed after a silent minute. One that closes its sending side loses its feeds.
- If the clock is set forward by up to an hour, the skipped windows are still reported. If it's set back by up to an hour, figures pause until it has caught up, and settled seconds stay settled. After a larger jump, counted in whole seconds from the time that's settled, the broker drops everything as in a restart, and tells each client `bye clock_changed`.
