# Notes

## Rules that must always hold
README.md explains the terms, and its section "Limits" has the exceptions.

1. Every figure that I'm sent is what the accepted readings give for its window, for every signed 64-bit reading. So a group's energy is the sum of its turbines' own.
2. A reading that was answered `ok` counts once in `figures`, in the second that it's stamped with, and in `output` wherever it stands. One that was refused counts nowhere.
3. A window is marked incomplete exactly when a reading that it needs is missing. That reading is never taken as zero, or as the one before it, and `output` names its turbine.
4. My lines are the same whoever logs in, including me, whoever falls behind, and whatever feeds anyone else starts, resizes or ends. A login only ends another's feeds if it takes that connection's login, and there's no guest's place for it.
5. While I'm subscribed I get each of my windows once, in order. If the broker can't do that, it ends my connection, and never skips one.
6. After a resize's `ok END`, my windows are those of the new length and step from END on. A refused resize leaves my feed as it was.
7. Nobody's feeds or groups make a punctual reading late, whether they run, end or are resized.
8. If I read my lines as they come, other people's feeds never get me dismissed, even after a pause or a clock set forward by up to an hour.
9. A subscriber who stops reading is dismissed. It doesn't hold up anyone's figures, or use up the memory, however long its lines.
10. With a subscriber's token I can log in and get my feeds promptly, whatever guests keep or send, and whatever became of my earlier connections.
11. Nobody publishes for a turbine without that turbine's token, so a subscriber's token never publishes. No message or log gives a token away.
12. Time is cut only where a subscriber needs it, and a slice is dropped within ten minutes once no feed needs it.

## Other rules
### Readings
- Readings may arrive in any order. If two have the same time, the first stands. Several connections may log in as one turbine.
- A reading is late by when the broker reads it, and a broker that was stalled settles before it reads its backlog. So a flood from connections that have logged in as turbines can make readings late.
- A reading that was due before the broker started, or started afresh, is missing. So a slow turbine is absent from `output` until its next is due.

### Feeds
- A length, a step or a period is read to the microsecond. Anything finer is dropped.
- A window of `figures` in which no reading was due is complete.
- Different feeds' windows that end in the same second come in no particular order.
- `combine` with a part that isn't a valid name, such as `North`, gets `error unknown_source`.
- Unsubscribing drops the feed's lines that haven't been sent.
- A resize counts only on that feed's own cuts, even if the same connection has another feed with more. They're those of the size that it had when the last second was settled. So a resize can be taken back until the next second is settled, and after that the old size's cuts don't count.
- A resize gets `error unknown_feed` if the broker has just started afresh, and `bye clock_changed` follows.

### Logins and tokens
- A connection whose login is refused needs a guest's place. If there's none, it gets `bye full` in place of `error unknown_turbine`.
- A connection keeps its feeds when its login as a subscriber ends, even those past the broker's quotas.
- A connection that loses its login may take the guest's place that the winner has just left. If it has no place, it gets `bye full` without the lines that were still queued for it. If it's being written to and hasn't read that within a second, it's reset with no `bye`.
- A `login` that isn't a connection's first line waits for a turn like any other command, so among the guests' if it isn't logged in.
- An empty `SUBSCRIBER_TOKENS` is the same as none. A name may have several tokens, which share its two places.
- A message about a bad token, or about `SUBSCRIBER_TOKENS`, doesn't say which name is at fault, since that could be a misplaced token.
- Whitespace in a token includes Unicode's, such as a no-break space.

### Connections
- One public address isn't limited in its slots.
- A line may have 512 bytes before its line end, and a `combine` as many more as it takes to name every turbine. A longer one gets `bye bad_command`.
- A subscriber with more than 2,000 lines waiting is sent those and `bye too_slow`. A client that reads nothing for a minute while the broker is writing to it is cut off.
- A connection that isn't logged in as a turbine and has no feed is closed after a silent minute.
- A connection that closes its sending side gets the replies to its whole lines, and is then closed with no `bye`. It loses its feeds.

### The clock
- If the clock is set back by up to an hour, figures pause until it has caught up.
- After a jump of over an hour either way, counted in whole seconds from the time that's settled, the broker starts afresh. It drops everything as in a restart, and tells each client `bye clock_changed`.
