# Reviews

## 2027-01-08, of 197bd67

### Bug: a subscriber who leaves or shortens day-long feeds makes others lose readings
**Input.** The broker has the default grace, and more memory than README.md asks for.
1. List `t0=100ms` to `t199=100ms`.
2. Two connections with no token send `subscribe dN tN 24h 1s`, one feed for each turbine.
3. Let 86,000 seconds pass. I moved the clock that the unchanged build sees, in steps of under an hour, and let it catch up. No readings need to be sent meanwhile.
4. The grid operator logs in and sends `subscribe grid all 1s 1s`. Every turbine now sends 100 on time, and reads its replies.
5. The two connections close.

**The right answer.** Every reading gets `ok`, and each of the operator's windows is `complete count=2000 missing=0 total=200000`, as in the seconds before step 5. SPEC.md says that one subscriber leaving never changes another's figures, and so does rule 2 of NOTES.md. The owner accepted late readings from a stalled broker, but here it's a subscriber, with no token and within the quotas, who stalls it.

**What it did.** It answered nobody for 4.4 s, and then refused 2,991 readings with `error late`, though each was sent within 20 ms of its time. They're lost to every feed. Its memory went from 2.5 GB to a peak of 5.0 GB. The operator got:

    figures grid 1799502081000 1799502082000 incomplete count=747 missing=1253 total=74700 peak=100 average=100.000
    figures grid 1799502082000 1799502083000 incomplete count=262 missing=1738 total=26200 peak=100 average=100.000

**`resize` and groups do it too,** against rules 2 and 13. With 100 turbines, strangers held a `24h 1s` feed of each and of 32 groups, and resized them all to `10m 1s`. There was no reply for 3.5 s, and 324 readings were late.

Smaller farms paused, but lost nothing in my runs: 2.7 s with 100 turbines and no groups, and 1.4 s with ten turbines, 32 groups and `--grace 500ms`.

### For the owner to decide
- **Many resizes don't carry straight on, though the ticket lets only a young feed wait.** This is the open question in NOTES.md. A feed that had run as `1h 1m` for over an hour was silent for ten minutes as `10m 10s`, and for an hour as `1h 10s` or `2h 1m`. So a mechanic who wants figures more often gains nothing over subscribing again.
- **A resize can't be taken back once a second has been settled.** `1h 1m` to `1h 10s`, and back two seconds later, cost an hour's figures. `1h 1m` to `10m 1m` and back cost fifty minutes. `1h 1m` to `30m 5m` and then to `10m 1m` waited ten minutes, though going straight there doesn't wait. Only END warns of it, and by then the resize is done.
- **A subscriber's name and token in the wrong order are accepted.** With `SUBSCRIBER_TOKENS=grid-secret-0123456789:grid`, the broker logs a warning and starts. Anyone's `login grid` then gets `ok grid-secret-0123456789 subscriber`, which gives away what was meant as the token (rule 9). Should it refuse a token under the 16 bytes that README.md asks for? It also starts with one that no `login` can carry, of 600 bytes or with a space in it.
- **A clock that's set back costs readings, as well as pausing figures.** After I set it back by fifty minutes, a reading stamped by that clock got `error late`. By the rule in NOTES.md, that goes on until the clock has caught up.

### Tried, with nothing wrong
All on the built broker:
- 3,642 random resizes of 120 feeds of both kinds on four connections, some several times in a second, with periods of 70 ms, 1 s and 2.3 s, missing readings, ties and the extreme 64-bit values. All 5,115 lines matched a separate model of the raw readings, with no gap or repeat.
- Two days of `24h 1s` feeds in the memory that README.md asks for, and `24h 24h` on 200 turbines across midnight.
- About 9,000 new connections a second, each subscribing beside 7,000 feeds, while turbines at 1 ms published. No reading was late.
- Logging in while strangers filled every slot: silent, with half a line, or still sending after `bye`.
- A reading cut short by a closed connection, a repeated one, lines of 512 and 513 bytes, CRLF, bad UTF-8, odd durations and groups, and bad tokens and rosters.
- A 6 s pause of the process with one slow turbine, a clock jump of over an hour, and README.md's first example.

I didn't try a connection that dies without closing, or callers with public addresses.
