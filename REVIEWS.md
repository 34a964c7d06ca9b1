# Reviews

## 2027-01-08, of 197bd67

### Bug: a subscriber who leaves or shortens day-long feeds makes others lose readings
**Input.** The broker has the default grace, and more memory than README.md asks for.
1. List `t0=100ms` to `t199=100ms`.
2. Two connections with no token send `subscribe dN tN 24h 1s`, one feed for each turbine.
3. Let 86,000 seconds pass. I moved the clock that the unchanged build sees, in steps of under an hour, and let it catch up. No readings need to be sent meanwhile.
4. The grid operator logs in and sends `subscribe grid all 1s 1s`. Every turbine now sends 100 on time, and reads its replies.
5. The two connections close.

**The right answer.** Every reading gets `ok`, and each of the operator's windows is `complete count=2000 missing=0 total=200000`, as in the seconds before step 5. SPEC.md says that one subscriber leaving never changes another's figures, and so does rule 2 of NOTES.md. The owner accepted late readings from a stalled broker, but here it's a subscriber, with no token and within the quotas, who stalls it.

**What it did.** It answered nobody for 4.4 s, and then refused 2,991 readings with `error late`, though each was sent within 20 ms of its time. They're lost to every feed. Its memory went from 2.5 GB to a peak of 5.0 GB. The operator got:

    figures grid 1799502081000 1799502082000 incomplete count=747 missing=1253 total=74700 peak=100 average=100.000
    figures grid 1799502082000 1799502083000 incomplete count=262 missing=1738 total=26200 peak=100 average=100.000

**`resize` and groups do it too,** against rules 2 and 13. With 100 turbines, strangers held a `24h 1s` feed of each and of 32 groups, and resized them all to `10m 1s`. There was no reply for 3.5 s, and 324 readings were late.

Smaller farms paused, but lost nothing in my runs: 2.7 s with 100 turbines and no groups, and 1.4 s with ten turbines, 32 groups and `--grace 500ms`.

### For the owner to decide
- **Many resizes don't carry straight on, though the ticket lets only a young feed wait.** This is the open question in NOTES.md. A feed that had run as `1h 1m` for over an hour was silent for ten minutes as `10m 10s`, and for an hour as `1h 10s` or `2h 1m`. So a mechanic who wants figures more often gains nothing over subscribing again.
- **A resize can't be taken back once a second has been settled.** `1h 1m` to `1h 10s`, and back two seconds later, cost an hour's figures. `1h 1m` to `10m 1m` and back cost fifty minutes. `1h 1m` to `30m 5m` and then to `10m 1m` waited ten minutes, though going straight there doesn't wait. Only END warns of it, and by then the resize is done.
- **A subscriber's name and token in the wrong order are accepted.** With `SUBSCRIBER_TOKENS=grid-secret-0123456789:grid`, the broker logs a warning and starts. Anyone's `login grid` then gets `ok grid-secret-0123456789 subscriber`, which gives away what was meant as the token (rule 9). Should it refuse a token under the 16 bytes that README.md asks for? It also starts with one that no `login` can carry, of 600 bytes or with a space in it.
- **A clock that's set back costs readings, as well as pausing figures.** After I set it back by fifty minutes, a reading stamped by that clock got `error late`. By the rule in NOTES.md, that goes on until the clock has caught up.

### Tried, with nothing wrong
All on the built broker:
- 3,642 random resizes of 120 feeds of both kinds on four connections, some several times in a second, with periods of 70 ms, 1 s and 2.3 s, missing readings, ties and the extreme 64-bit values. All 5,115 lines matched a separate model of the raw readings, with no gap or repeat.
- Two days of `24h 1s` feeds in the memory that README.md asks for, and `24h 24h` on 200 turbines across midnight.
- About 9,000 new connections a second, each subscribing beside 7,000 feeds, while turbines at 1 ms published. No reading was late.
- Logging in while strangers filled every slot: silent, with half a line, or still sending after `bye`.
- A reading cut short by a closed connection, a repeated one, lines of 512 and 513 bytes, CRLF, bad UTF-8, odd durations and groups, and bad tokens and rosters.
- A 6 s pause of the process with one slow turbine, a clock jump of over an hour, and README.md's first example.

I didn't try a connection that dies without closing, or callers with public addresses.

## 2027-01-08, of d653c11

The code is the same as in the review above, so its bug is still open.

### Bug 1: daily totals cost everyone readings at midnight, with nobody leaving or resizing
This is the pause from the review above, but here ordinary feeds bring it on just by running.

**Input.** The broker has the default grace, and more memory than README.md asks for.
1. List `t0=100ms` to `t199=100ms`.
2. Just before midnight UTC, four connections with no token ask for each turbine's daily total and its last minute: `subscribe dN tN 24h 24h` and `subscribe sN tN 1m 1s`. They read all that they're sent, and send nothing more.
3. Let the day pass, up to 20 s before its end. I moved the clock that the unchanged build sees, in steps of 3,000 s, and let it catch up. No readings need to be sent meanwhile.
4. The grid operator logs in and sends `subscribe grid all 1s 1s`. Every turbine now sends 100 on time, through midnight.

**The right answer.** Every reading gets `ok`, and each of the operator's windows is `complete count=2000 missing=0 total=200000`, as they were until then. Rule 2 of NOTES.md says that other people's feeds don't change my lines.

**What it did.** As the daily windows were settled, replies took up to 5.2 s, and memory went from 2.5 GB to a peak of 5.0 GB. It refused 4,929 readings with `error late`, though each was sent within 25 ms of its time. They're lost to every feed, including the new day's totals. The operator got:

    figures grid 1799539202000 1799539203000 incomplete count=745 missing=1255 total=74500 peak=100 average=100.000
    figures grid 1799539203000 1799539204000 incomplete count=326 missing=1674 total=32600 peak=100 average=100.000
    figures grid 1799539204000 1799539205000 incomplete count=0 missing=2000 total=0 peak=none average=none

With those two feeds on each of 100 turbines and 32 groups, it lost 324 readings. With `1m 10s` in place of `1m 1s` on 200 turbines, it paused for 1.2 s and lost none. README.md only warns of ending or shortening feeds.

### Bug 2: strangers' feeds get a subscriber who reads at once dismissed as `too_slow`
**Input.**
1. List `turbine-0=100ms` to `turbine-39=100ms`, and have them all publish.
2. 99 connections with no token each send `combine fN all 1s 1s` for 100 names, and read what they're sent.
3. The grid operator logs in, asks for the same 100 feeds, and reads each line as it comes.
4. Pause the broker for 30 s, with SIGSTOP and then SIGCONT.

**The right answer.** The operator gets every window and keeps its feeds, as it does when step 2 is left out. Rule 2 says that my lines are the same "whatever feeds and groups anyone else starts", and "whoever falls behind". Rule 4 lets the broker end a connection that it can't serve, but this one wasn't slow: it never had more than 34 KB to read at once.

**What it did.** As the broker caught up, the operator got `bye too_slow` and lost all of its feeds. That happened in both runs, and in one with a 60 s pause. Each time, 54 to 80 of the strangers were dismissed too.

Setting the clock forward does it too, though NOTES.md says that the skipped windows are still reported. With the turbines silent, two minutes and ten such strangers were enough, and without the strangers the operator got through. It also got through with only ten feeds of its own, or with only ten turbines.

### For the owner to decide
- **Two dead connections lock a known subscriber out for about 16 minutes.** NOTES.md says "until the broker finds it dead". I had both of the operator's connections drop every packet, as when its link fails and it has since restarted. With `1m 10s` feeds, its login was refused for 950 s, and with `1s 1s` for 940 s. With feeds that had nothing to send, it was 120 s. Should a new login replace the oldest?
- **Guessing a real token is never slowed down.** README.md asks for tokens of 16 bytes or more, and promises `bye try_later` to a public address that keeps guessing. But only guesses under 16 bytes are counted. In a scene that I didn't commit, 300 longer guesses from one public address all got `bye bad_token`. That's safe for random tokens, but README.md doesn't say that they have to be random, and its examples look like `north-secret-0123456789`.
- **Strangers can make a known subscriber wait minutes for its feeds.** While 8,000 of them kept sending commands, the operator logged in at once, but its 100 `subscribe`s took 173 s. README.md says that they share turns, and also that such a subscriber can't be crowded out. Should it have turns of its own?

### Tried, with nothing wrong
All on the built broker:
- A turbine at 1 ms sending an hour's backlog at full speed. No other turbine's reading was late.
- 118,000 readings out of order, from 59 s behind to 59 s ahead, with `--grace 1m`.
- Unsubscribing, resizing and closing feeds with a day of slices, on a farm of six turbines.
- 10,000 feeds with lines of 20 KB, all being read, for a minute.
- Logging in while strangers filled the slots with an unfinished long `combine`, or kept sending after `bye`.
- SIGKILL while busy and a restart on the same port, where the windows that lacked readings were marked. SIGTERM with 8,000 connections waiting for turns, where the operator got `bye shutting_down`.

I didn't check what README.md calls proved, since the issue left that out.
