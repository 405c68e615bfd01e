# Tram component swaps

An HTTP service on Postgres that follows numbered parts from tram to tram, totals their mileage, and
blocks the release of trams that carry expired parts, or parts that their duties would use up.
[NOTES.md](NOTES.md) has the rules.

## Running it
Build it with `stet build`. It needs Postgres 14 or later, and creates its own tables.

    export ADMIN_TOKEN=$(openssl rand -hex 16)
    kit/bin/with-database tmp/main &

That serves http://127.0.0.1:8080, on a development database. To use a database of your own, set
`DATABASE_URL` and run the program directly. `HOST` and `PORT` say where it listens, and `HOSTS`
lists the names that it answers to. Several copies can share one database.

    call() { curl -s "127.0.0.1:8080$2" -H "Authorization: Bearer $1" ${3:+--json} ${3:+"$3"}; echo; }
    hire() { call $ADMIN_TOKEN /accounts "{\"name\":\"$1\",\"role\":\"$2\"}" | sed 's/.*"token":"\([^"]*\)".*/\1/'; }
    MO=$(hire Mo mechanic) DI=$(hire Di dispatcher) SUE=$(hire Sue supervisor)

    call $SUE /trams '{"number":"101","positions":[{"name":"front","kind":"brake"}]}'
    call $MO /parts '{"serial":"B-1","kind":"brake","limit_km":50000,"prior_km":49900}'
    call $MO /parts '{"serial":"B-2","kind":"brake","limit_km":50000}'
    call $MO /swaps '{"swaps":[{"tram":"101","position":"front","on":"B-1","at":"2027-01-04T05:00:00Z"}]}'
    call $DI /runs '{"tram":"101","started_at":"2027-01-04T06:00:00Z","ended_at":"2027-01-04T22:00:00Z","km":160}'
    call $SUE /reports/near-limit
    call $SUE /trams/101/releases '{}'   # 409: part B-1 at front has used up its life

    # The brake was changed at 14:00 that day, and the mechanic only enters it now.
    call $MO /swaps '{"swaps":[{"tram":"101","position":"front","off":"B-1","on":"B-2","at":"2027-01-04T14:00:00Z"}]}'
    call $SUE /parts/B-1                 # 49,980 km, with half of that day's distance
    call $SUE /trams/101/releases '{}'   # 201

    # Release it for the next day's work, which is pending until it's logged.
    call $SUE /trams/101/releases '{"duty":{"starts_at":"2027-01-05T06:00:00Z","ends_at":"2027-01-05T22:00:00Z","km":160}}'
    call $DI /reports/duties             # release 2
    call $DI /runs '{"tram":"101","started_at":"2027-01-05T06:00:00Z","ended_at":"2027-01-05T21:00:00Z","km":150,"settles":[2]}'

## Routes
A field with `?` is optional. Times are RFC 3339, and distances are in km, to three places. A kind
is `motor`, `brake` or `wheel`.

| Who | Route | Body, or what it shows |
|-|-|-|
| admin | `POST /accounts` | `name`, `role`. The reply has the token, which is shown once |
| | `GET /accounts`, `POST` or `DELETE /accounts/:id/token` | A page of the accounts, or replaces or revokes a token |
| mechanic | `POST /parts` | `serial`, `kind`, `limit_km`, `prior_km?` |
| | `POST /swaps` | `swaps`, each with `tram`, `position`, `off?`, `on?`, `at?`, `is_out_of_order?` |
| | `POST /swaps/correction` | `reason`, `void` (swaps' ids), `replacements?` (swaps, each with its `at`) |
| dispatcher | `POST /runs` | `tram`, `started_at`, `ended_at`, `km`, `settles?` (releases' ids) |
| | `POST /runs/:id/correction` | `reason`, `replacement?` (a run) |
| supervisor | `POST /trams` | `number`, `positions`, each with `name`, `kind`, `is_required?` |
| | `PUT /trams/:number/positions/:name` | `kind`, `is_required?`. Adds a position, or changes one |
| | `POST /parts/:serial/correction` | `reason`, `kind?`, `limit_km?`, `prior_km?` |
| | `POST /parts/:serial/scrapping` | `reason`. This can't be undone |
| | `POST /trams/:number/releases` | `duty?`, with `starts_at`, `ends_at`, `km`. 201, or 409 with the `obstacles` |
| | `POST /releases/:id/cancellation` | `reason` |
| | `GET /reports/near-limit?within_km=5000` | The trams that carry a part whose `remaining_km` less `unconfirmed_km` and `pending_km` is that much or less, least first. The default is 5,000 |
| any of them | `GET /trams/:number` | Its parts, their totals, and whether it can be released with no duty |
| | `GET /parts/:serial` | Its total, each fitting's share of that, its `open_swaps` and its corrections |
| | `GET /reports/duties` | The outstanding `duties`, by `starts_at` and then release |
| | `GET /trams`, `/parts`, `/trams/:number/swaps`, `/runs` or `/releases` | A page of `items`. Pass its `next` as `?after=` |

**Query names.** The near-limit report takes `within_km`. The six routes that give a page take `after`,
and `limit`, which is the most items to send: 1 to 100, and 100 if it's left out. No route takes any
other name. One that's sent gets 400 `unknown_name`, with that name in `field`, and nothing is saved.
Any 401 or 403 comes first.

A refusal has an `error` in words, and most have a `code`. To retry a write safely, send it with an
`Idempotency-Key` header.

**Swaps.** A swap says which part came `off`, which went `on`, and when. Leave out `off` if the
position was empty, `on` if it's left empty, and `at` if it has just happened. The swaps in one
request are saved together or not at all, which lets two parts trade places.

**Late swaps.** Give the swap its real time, and the totals follow. Each swap has to take off what
the one before it put on. If an earlier swap at that position is still to be entered, mark yours
`is_out_of_order`, and the earlier one will fit in when it comes. If the records have the part that
you took off on another tram, enter its removal from that one first, or in the same request.

A marked swap with no `at` gets 409 `repeated_swap`, with its `tram` and `position`, if its `off` and
`on`, given or left out, both match those of that position's latest swap that isn't void. Nothing in
that request is saved, though a retry with a key still gets the first reply. **To enter the same swap
again on purpose, give its `at`.**

**Open swaps.** A swap that isn't void is *open* while its `off` isn't what the position held just
before. The records can't say when that part went on, so the service assumes the worst. A part's
`unconfirmed_km` is the sum, over the open swaps that take it off, of what it would have earned there
since the position's previous swap, or since before the tram's first run if there's none. It's shown
beside every `total_km`, and isn't counted in that or in `remaining_km`. **A missing swap that no
other swap reveals still can't be counted.**

`is_out_of_order` only excuses a swap for as long as it has been open. An entry or a correction that
would open a saved swap is refused, just as if that swap had no mark, though lists show the mark as it
was entered. To reopen a swap, void it and enter a marked replacement in the same correction.

**Releases.** A release gets 409 `not_fit` if any of its `obstacles` has an entry:
- `expired` has the fitted parts whose total has reached their limit.
- `unconfirmed` has those that only reach it once `unconfirmed_km` is added, each with its
  `open_swaps`, earliest first. Enter the swaps that are missing before those to settle it.
- `insufficient` has those that only reach it once `pending_km` is added too. In a refusal,
  `pending_km` includes the duty that was refused.
- `empty_positions` has the required positions that are empty.

A release that's granted has `empty_positions` of its own, in the reply and the list. Those are all of
the positions that were empty then, in the tram's order. A release from before they were kept leaves
the field out.

**Duties.** A release's `duty` is the work that it's for, and has a run's limits on length and
distance. It may be past or future. **A release with no duty reserves nothing.** A duty is
*outstanding* unless it's settled or cancelled:
- It's settled while any run that isn't void has its release's id in `settles`. The duty has to be
  that tram's, uncancelled, and overlap the run, or the run gets 409 `wrong_release`. If a day is
  logged as several runs, **name the duty in the last,** since none of it is pending once it's settled.
- A supervisor may cancel it while it's outstanding, and otherwise gets 409 `not_outstanding`. The
  release stays in the list, with `cancelled_by`, `cancelled_at` and `cancel_reason`.

An outstanding duty *holds* all of its hours. A settled one holds them only until the latest end of the
runs that settle it, so a tram that comes in early can go out again. A cancelled one holds none, and
every release shows its duty as planned. Voiding or correcting a settling run can leave two duties
holding the same hours. Both then stand, and each that's outstanding adds its own pending distance.

A new duty is judged in this order, and then for fitness. If it's refused, nothing is saved.
1. It gets 409 `duty_overlaps` if it overlaps hours that another of that tram's holds.
2. It gets 409 `duty_too_early` unless it has some time that's after every part now on the tram went
   on, and that none of the tram's runs covers. Void runs don't count. Saved duties aren't judged
   again. **Other wrong dates can't be caught,** and a duty is only checked as far as it's pending.

**Pending distance.** An outstanding duty's distance is spread evenly over its time, and the hours that
its tram's runs cover are left out. A part's `pending_km` is its share of the rest, on every tram,
during its fittings and the periods that its unconfirmed distance covers. A part that's still fitted
is taken to stay on. It's shown beside every `unconfirmed_km`, and is in no other distance.

**The duty board** has each outstanding duty's `release`, `tram` and `duty`. `is_overdue` is true once
it has ended, and `is_fit` and `obstacles` are as on its tram's page now. Nothing cancels a release by
itself, so **hold back a tram that the board shows as unfit.**

**Daily mileage.** A run is a tram's distance for a day, with the times that it went out and came
in. A swap during a run splits the distance in proportion to time. For an exact split, log the day
as two runs, one on each side of the swap. Distance that's run while a position is empty goes to no
part. So **log two runs around a stay in the workshop,** or some of the day's distance is put down to
the hours when the tram stood there with a part off.

**Scrapping** takes a part out of use for good, as of that moment. **It can't be undone.** The reply,
the part's page and the list of parts then show `scrapped_by`, `scrapped_at` and `scrap_reason`. Its
serial stays taken, and its page keeps its distances, fittings and corrections.
- A part that's on a tram gets 409 `still_fitted`, with its `tram` and `position`, so have a mechanic
  take it off first. One that's already scrapped gets 409 `already_scrapped`.
- A swap that puts a scrapped part on a tram gets 409 `part_scrapped`, with its `serial`, and nothing
  in that request is saved. So does a correction that would leave it on one, as by voiding its removal.
- Its past can still be entered late or corrected, so that totals stay right. A swap that put it on
  before it was scrapped is saved if a later swap at that position is on record, or in the same request.

**Mistakes.** A correction voids swaps or a run, and adds what replaces them in the same step. What's
void stays in the lists, with who voided it and why.

## What's proved, and what isn't
### Proved
These rules are proved for the records as they were read. Reading the right records and saving the
results is done in SQL, which is only tested. The rules also go by what has been entered. Of the
distance that hasn't been logged, a release only counts its own duty and the outstanding ones, and it
can't count a missing swap that no other swap reveals.
- **Releases.** A tram is only released if no required position is empty, and every fitted part's
  total, unconfirmed and pending distance, with the new duty, add up to less than its limit. That's
  checked in the transaction that saves the release, on any route. The release keeps the names of
  exactly the positions that were empty.
- **Refusals.** A tram that fails that check gets 409. Its `obstacles` have exactly the expired,
  unconfirmed and insufficient parts and the empty required positions, and its `error` names each of
  those parts. A tram that passes is released. A request can still fail because it's invalid, its
  duty overlaps held hours or is too early, the database fails or it runs out of time. Reading the duty
  from the request is only tested.
- **A duty's hours.** A duty is only saved if none of its tram's other duties holds a moment of it, and
  is only refused as overlapping if one does. Finding those duties, and when their last runs ended, is
  only tested.
- **A duty's date.** A duty is only saved if it has a moment that no run covers, by which every part on
  the tram had gone on. One that has such a moment isn't refused as too early. Finding the runs, and
  when the parts went on, is only tested.
- **A tram's page** shows each of its positions, with the part that's there, its limit and its three
  distances. It gives the verdict and obstacles that a release with no duty would.
- **Totals.** A part's total is its prior distance, plus its share of its trams' runs during each of its
  fittings. Its unconfirmed distance is its share of the runs in the periods before its open swaps.
  Finding those periods, and adding up the whole runs in a fitting or a period, are only tested.
- **Shares.** A run is split by time, to within a meter. A part gets none of it if it wasn't there, and
  all of it if it was there throughout. Together, the parts at one position never add more than the
  run's distance to their totals. They add all of it if the position was filled before the run and has
  never been left empty.
- **Pending distance.** While a duty is outstanding, each moment of it is either covered by a run or
  pending, and never both. A part's `pending_km` is its share of the pending time, during its fittings
  and the periods before its open swaps. Until a run overlaps the duty, that's exactly its share of the
  planned run. None of it is in a total.
- **Fittings.** A part that a swap puts on is fitted until that position's next swap, so a position
  never holds two parts. That a serial is never in two positions isn't proved, but the database checks it.
- **The future.** A swap or a run is only refused as being in the future if its time is after the
  server's clock, as read during that request.
- **Scrapped parts.** No swap or correction can put a scrapped part on a tram and leave it there. A late
  entry can still show it on one in the past, even for a time after it was scrapped. That no tram is
  released with a scrapped part isn't proved: a release doesn't look for them, and relies on the
  database's rule below to keep them off trams.
- **The near-limit report** inspects every tram as a release does. It lists exactly the fitted parts that
  are within the margin, counting their unconfirmed and pending distance, each under its own tram. Its
  order is only tested.
- **The duty board** has each outstanding duty, with the verdict and obstacles that its tram's page would
  give. Its order and `is_overdue` are only tested.
- **Roles.** A route that asks for a mechanic, a dispatcher, a supervisor or the admin lets no other
  role in. Which role each route asks for, and finding a token's role, are only tested.

### Checked by the compiler
Code can only write swaps or fittings for a caller who's a mechanic, runs and what they settle for a
dispatcher, and releases, cancellations and scrappings for a supervisor. None can truncate a table.
No route can take the library's plain signed-in caller, which would skip the check of its query.

### Checked by the database, at every commit
These hold whichever route writes, and src/database.stet has them.
- A serial is in one position at a time, a position has one part at a time, a part's kind is its
  position's, and a tram's runs don't overlap.
- A new duty has no hours that another of its tram's holds.
- A part doesn't come off one position while it's in another, or off two at once. This is checked
  for each swap and fitting that's written, and not for those that are already stored.
- The fittings are exactly those that follow from the swaps that aren't void. Each of those takes off
  what the one before it put on, unless it's marked as out of order.
- No swap, run, part, part's correction or position is deleted. A swap or a run can only be changed
  by voiding it, once, with who did that and why. A part only changes along with a new correction
  that holds what it was, and that correction never changes.
- No release is deleted, and its only change is to be cancelled, once, with who did that and why.
- A run only names duties of its own tram's that it overlaps, and those stay on record. A duty is
  never both settled and cancelled. The table of outstanding duties has just those that are neither.
- A scrapped part is on no tram now, and has no fitting that began once it was scrapped. A scrapping
  is never changed or deleted.

### Only tested
- All of the SQL: finding a tram, its positions and its parts, adding up runs, finding its
  outstanding duties and the runs in them, finding the scrapped parts, and what each write saves. So
  it's only tested that a total doesn't depend on the order of entry, and that the reports and a
  release are given the same distances.
- Finding the open swaps and how far back each goes, listing them as `open_swaps`, and that a saved
  swap never becomes open.
- That a correction saves the right replacement, caller and reason; the other refusals; and
  retries.
- That a marked swap which is sent again is refused, even if both are sent together.
- That each route takes its own query names and refuses the rest.
- Races, including that supervisors who submit together can't promise a part's life twice. Swaps,
  runs, corrections, releases, cancellations and scrappings race in simulation, and through two real
  copies.

The server is compared with a plain model, over generated late entries and corrections of swaps, runs
and parts, over duties that are settled and cancelled, and over parts that are scrapped. That covers
totals, open swaps, pending distance, held hours, releases and both reports. The queries that find runs
are also tried at each boundary, and each of the database's rules is sent writes that break it.

slow/full_depot.py times 200 trams and 4,000 parts with ten years of history, a settled duty for every
run and three outstanding for each tram. There, on four cores, a release took about 20 ms and each
report 0.5 s. Releases with duties that are sent together may be retried by the service, even if
they're for different trams. With 8 at a time, all were granted, and the slowest took 1 s.

A report slows with the number of runs and with the number of fittings that the fitted parts have
had, and a request's limit is 30 s. With six times as many fittings, on different days, and no duties,
the near-limit report took 6 s and 180 MB.
