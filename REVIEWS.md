# Reviews

## 2027-01-07, of 8a93e22
**No bug found.**

### What was tried
- 150 random histories of 90 steps, against a model written for this review: late and out-of-order
  swaps, corrections, runs, duties, cancellations and scrappings. Every status, distance and report
  that was compared agreed.
- Every route with each role, a wrong token and none. Repeats with an `Idempotency-Key`.
- Odd times (years 0 and 9999, a leap second, a 25-hour day), distances, serials, reasons and bodies.
  Requests of 200 swaps with the longest names, and paging through them.
- Races: a scrapping against a swap, a correction and a release; eight mechanics over one part or one
  position; eight duties over one part's life. No rule broke.
- Killing the server five times during 1,608 writes that were retried with keys. None was lost or doubled.
- 200 trams with ten years of history and 64 callers at once. With the duties settled, all succeeded
  within 2 s each.

### For the owner to decide
Each was seen, and follows from README.md or NOTES.md. The worst come first.

1. **A scrapped part that's really on a tram can't be recorded there, so the tram is released.** W1 is
   swapped for W2 on T1, and scrapped. A mechanic finds that the swap never happened, and voids it: 409
   `part_scrapped`. T1 is then released on W2's record. A late swap that put W1 on before its scrapping
   goes the same way. Should such a refusal hold the tram?
2. **A late swap can still put a scrapped part on,** though the ticket says that it gets `part_scrapped`.
   Scrap W1, and release T1. Then send one request that puts W1 on T1 last May and takes it off now: 201.
   The records now show a release with a scrapped part on the tram, and nothing flags it. This is
   NOTES.md's open question.
3. **Naming a duty in the day's first run frees all of it.** A part has 150 km left, and a duty of 140 km
   from 06:00 to 22:00. A second duty of 100 km is refused. Log 10 km from 06:00 to 07:00 with `settles`,
   and it's granted, though the part would end 90 km over its limit. Cancelling a past duty that isn't
   logged yet frees its distance too.
4. **A release with no duty reserves nothing, and isn't on the board.** A part with 1 km left is
   released. An expired part can then go on a released tram, with no warning in the swap's reply, and
   the board only shows that tram as unfit if it has an outstanding duty.
5. **A duty with the wrong year passes.** A part fitted in May 2026 has 10 km left. A duty of 160 km on
   2027-01-08 is refused, but is granted when mistyped as 2026-01-08, which is before the part went on.
6. **Distance during a stay in the workshop goes to no part.** With a run of 160 km from 06:00 to 22:00,
   and a required position empty from 10:00 to 18:00, its two parts get 40 km each, with no warning.
7. **Releases slow down if runs never name their duties.** With 200 trams, a duty a day and 8 releases at
   a time, the slowest took 0.3 s with the duties settled, 1.6 s after a year without `settles`, and 11 s
   after five. After ten it took 24 s, and one fit tram of 140 got 500 for its CPU limit (14 of 200 got
   500 or 503 under `stet run`). Those histories were loaded by SQL.

## 2027-01-07, of e4e2d12
**One small bug.** This review looked where the one above didn't.

### Bugs
1. **A swap that's stamped with the current time is often refused as being in the future.**
   - Input: tram T1 has an empty wheel position, `left`, and W1 is a spare wheel. A client on the
     server's machine reads the clock to the microsecond, as Python's
     `datetime.now(timezone.utc).isoformat()` does, and at once sends `POST /swaps` with
     `{"swaps":[{"tram":"T1","position":"left","on":"W1","at":"2027-01-07T09:37:35.829135+00:00"}]}`.
   - Right answer: 201. That time was read from the server's own clock before the request was sent, so
     it's past. README.md takes any RFC 3339 time, and NOTES.md only rules out a swap in the future.
   - What it did: 84 of 200 such swaps got 400 `in_the_future`, and 130 of 200 on a connection that was
     kept open. Each of the 84 got 201 when it was sent again unchanged. With times cut to the
     millisecond, all 200 were saved, and so were 200 runs whose `ended_at` was stamped to the microsecond.
   - No wrong record is saved, and it was only tried with a client on the same machine.

### What was tried
- Cutting the database's connections 1,715 times, often just after a commit, during 1,600 writes that
  were retried with keys. None was lost or doubled, and every total was right.
- Upgrading data from three earlier versions (64c227e, daec6bf and 35aeb7c), with the old copy still
  running. It couldn't fit a scrapped part. Three copies starting together, and a dump and restore.
- A database with another time zone, date style and interval style, and 25-hour runs as the clocks change.
- A depot of 100 trams built through the API alone, and run for 25 days by 16 callers. None failed.
- The ten-year depot with 50,000 scrapped parts: swaps, releases and reports were as fast as with none.
  Paging through its parts, 1,000 swaps at one position, and batches of 200 among other callers' writes.
  With two years of unsettled duties, the near-limit report took 1 s and the board 2.2 s.
- Misspelled, repeated and null fields, serials such as `A/scrapping`, other lists' cursors, a revoked
  token, one key from two callers or eight times at once, and README.md's example.

### For the owner to decide
Each was seen. The worst come first.

1. **A tram that comes in early can't be given another duty in the hours that are left.** Release it for
   06:00 to 22:00, and log a run from 06:00 to 10:00 that settles that. After a repair, a duty from 14:00
   to 22:00 gets `duty_overlaps`, and cancelling the first gets `not_outstanding`. A release with no duty
   is granted, but the afternoon's distance isn't checked. Should settling free the unused hours?
2. **A run that's dated before its tram's parts went on counts for none of them, with no warning.** A wheel
   with 1,000 km of life went on on 2026-01-02. A run of 1,000 km on 2027-01-01, mistyped as 2026-01-01,
   gets 201, and the tram is released.
3. **A misspelled margin is ignored.** `/reports/near-limit?within=20000` uses 5,000 km, and so leaves out
   a part with 10,000 km left. The reply doesn't say which margin it used. Likewise,
   `POST /trams/T1/releases?km=2000` is taken as a release with no duty. In a body, such a slip gets 400.
4. **A release that was granted can look refused.** If its reply is lost, a retry gets 409 `duty_overlaps`,
   as 67 of 320 did while connections were cut. That doesn't name the release, whose id the dispatcher
   needs. NOTES.md says that a release ignores its key, but README.md says that a key makes a retry safe.
5. **A mistyped position is added for good.** `PUT /trams/T4/positions/aa`, meant for `a`, gets the same 200
   as a change would. The tram is then refused until `aa` is marked as not required, and it can't be deleted.
