# Notes

## Open questions
- **Is half a second too long to wait for a subscriber who has stopped reading?** While the broker catches up after a pause or a jump of the clock, it can't at first tell one from a subscriber whose link is briefly full. So it slows to 4,000 lines a second for either, and a stopped one can delay the backlog by half a second before it's dismissed. Without that, a link that's 20 ms behind gets a prompt reader dismissed. Figures that are on time are never delayed.
- **Who should give way if the feeds make more lines than the machine can write?** That took 10,000 lines of 90 KB a second, on a third of a core. Rule 17 can't then hold for everyone. Logged-in subscribers get half of the writing, and whoever falls 2,000 lines behind is dismissed. Waiting for everyone would put all figures further and further behind.
- **Should a connection that loses its login keep feeds past the broker's quotas?** It does, as the ticket says. So a subscriber that keeps logging in on new connections, and leaves the old ones open, can add 100 feeds or groups for each guest's place. Enough of those would break rule 16. Strangers can't do this.
- **Should a name be shorter than any token?** A swapped name and token are only noticed because the name is under 16 bytes. With a longer name, the broker starts, and `login NAME` gives the token away.

## Rules that must always hold
1. Every total, count and peak that I'm sent is what the raw readings in that window give, for every signed 64-bit reading.
2. My lines of either kind are the same, whatever feeds and groups anyone else starts, resizes or ends, and whoever falls behind.
3. A window of `figures` is marked incomplete exactly when a reading that was due in it is missing.
4. While I'm subscribed I get each of my windows once, in order. If the broker can't do that, it ends my connection, and never skips one.
5. A reading that was answered `ok` counts once in `figures`, in the second that it's stamped with. One that was refused counts nowhere.
6. Nobody publishes for a turbine without its token.
7. Time is cut only where a subscriber needs it, and a slice is dropped within ten minutes once no feed needs it.
8. With a subscriber's token I can log in and get my feeds promptly, whatever strangers keep or send, and whatever became of my earlier connections.
9. A subscriber's token never publishes a reading, and no message or log gives a token away.
10. Logging in changes nobody's figures, including my own. It only ends another's feeds if it takes that connection's login, and there's no guest's place for it.
11. Every figure of an `output` line is what the accepted readings that stand in its window give, for every signed 64-bit reading. So a group's energy is the sum of its turbines' own.
12. A missing reading is never taken as zero, or as the one before it. Its turbine is named in `output`, and the window is incomplete.
13. Strangers' groups don't make readings late, and subscribers who stop reading don't use up the memory, however long their lines.
14. After a resize's `ok END`, I get each window of the new length and step from END on, once and in order.
15. A refused resize leaves my feed as it was.
16. Nobody's feeds make a punctual reading late, whether they run, end or are resized.
17. If I read my lines as they come, other people's feeds never get me dismissed, even after a pause or a clock set forward by up to an hour.
18. A subscriber who stops reading is dismissed, and doesn't hold up anyone's figures, apart from the half second in the first open question.

## Other rules
The owner has decided these:
- A reading is due at every multiple of its turbine's period. It's missing if it hasn't arrived when its second is settled.
- For `subscribe`, `all` pools every turbine's readings. So its average is the mean reading, and its peak is the highest single reading.
- A feed begins with a whole window, so an hour's window takes an hour to come.
- Turbines and subscribers share one port, and there's no TLS.
- Nothing outlasts a restart, so subscribers have to subscribe again.
- Long windows and groups aren't refused for memory, so long as README.md says what they need. A broker with less than README.md asks for can run out and exit.
- A broker that was stalled doesn't wait for its backlog of readings before it settles. So readings can be late if the machine itself pauses the broker.
- After the clock is set back, readings in settled seconds are late.
- A resize doesn't always carry straight on, and can't be taken back once a second is settled.
- One public address isn't limited in its slots.
- A turbine may not be named `all` or `none`.

The program also keeps to these:
- A feed's first window is the first that begins after the time that's settled. That can be up to a second more than the grace before the subscription.
- A resize counts only on that feed's own cuts, even if the same connection has another feed with more. They're those of the size that it had when the last second was settled. So a resize can be taken back until the next second is settled, and after that the old size's cuts don't count.
- A resize gets `error unknown_feed` if the broker has just started afresh, and `bye clock_changed` follows.
- Readings may arrive in any order. If two have the same time, the first stands. Several connections may log in as one turbine.
- A connection whose login is refused needs a place among those that haven't logged in. If there's none, it gets `bye full` in place of `error unknown_turbine`.
- A connection keeps its feeds when its login as a subscriber ends, even those past the broker's 10,000 feeds or 32 groups.
- A connection that loses its login may take the guest's place that the winner has just left. If it has no place, it gets `bye full` without the figures that were still queued for it. If it's being written to and hasn't read that within a second, it's reset with no `bye`.
- A `login` that isn't a connection's first line waits for a turn like any other command, so among the strangers' if it isn't logged in.
- An empty `SUBSCRIBER_TOKENS` is the same as none. A name may have several tokens, which share its two places.
- A message about a bad token, or about `SUBSCRIBER_TOKENS`, doesn't say which name is at fault, since that could be a misplaced token.
- Whitespace in a token includes Unicode's, such as a no-break space.
- A reading is late by when the broker reads it. If the broker is stalled, or flooded by connections that have logged in as turbines, for longer than the grace, readings can be refused as late, and their windows are incomplete.
- A length or a step is read to the microsecond, and so is a period. Anything finer is dropped.
- A window of `figures` in which no reading was due is complete.
- A reading that was due before the broker started, or started afresh, is missing. So a slow turbine is absent from `output` until its next is due.
- A line may have 512 bytes, and a `combine` as many more as it takes to name every turbine. A longer one gets `bye bad_command`.
- `combine` with a part that isn't a valid name, such as `North`, gets `error unknown_source`.
- An average's half thousandth rounds away from zero.
- Different feeds' windows that end in the same second come in no particular order.
- Unsubscribing drops the feed's figures that haven't been sent.
- A subscriber with more than 2,000 lines of figures or output waiting is sent those and `bye too_slow`. A client that reads nothing for a minute while the broker is writing to it is cut off.
- A connection that isn't logged in as a turbine and has no feed is closed after a silent minute. One that closes its sending side loses its feeds.
- If the clock is set forward by up to an hour, the skipped windows are still reported. If it's set back by up to an hour, figures pause until it has caught up, and settled seconds stay settled. After a larger jump, counted in whole seconds from the time that's settled, the broker drops everything as in a restart, and tells each client `bye clock_changed`.
