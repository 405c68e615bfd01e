# Tram component swaps

An HTTP service on Postgres that follows numbered parts from tram to tram, totals their mileage, and
blocks the release of trams that carry expired parts. [NOTES.md](NOTES.md) has the rules, and the
questions that the spec left open.

## Running it
Build it with `stet build`. It needs Postgres 14 or later, and creates its own tables.

    export ADMIN_TOKEN=$(openssl rand -hex 16)
    kit/bin/with-database tmp/main &

That serves http://127.0.0.1:8080, on a development database. To use a database of your own, set
`DATABASE_URL` and run the program directly. `HOST` and `PORT` say where it listens, and `HOSTS`
lists the names that it answers to. Several copies can share one database.

    call() { curl -s "127.0.0.1:8080$2" -H "Authorization: Bearer $1" ${3:+--json} ${3:+"$3"}; echo; }
    hire() { call $ADMIN_TOKEN /accounts "{\"name\":\"$1\",\"role\":\"$2\"}" | sed 's/.*"token":"\([^"]*\)".*/\1/'; }
    MO=$(hire Mo mechanic) DI=$(hire Di dispatcher) SUE=$(hire Sue supervisor)

    call $SUE /trams '{"number":"101","positions":[{"name":"front","kind":"brake"}]}'
    call $MO /parts '{"serial":"B-1","kind":"brake","limit_km":50000,"prior_km":49900}'
    call $MO /parts '{"serial":"B-2","kind":"brake","limit_km":50000}'
    call $MO /swaps '{"swaps":[{"tram":"101","position":"front","on":"B-1","at":"2027-01-04T05:00:00Z"}]}'
    call $DI /runs '{"tram":"101","started_at":"2027-01-04T06:00:00Z","ended_at":"2027-01-04T22:00:00Z","km":160}'
    call $SUE /reports/near-limit
    call $SUE /trams/101/releases '{}'   # 409: part B-1 at front has used up its life

    # The brake was changed at 14:00 that day, and the mechanic only enters it now.
    call $MO /swaps '{"swaps":[{"tram":"101","position":"front","off":"B-1","on":"B-2","at":"2027-01-04T14:00:00Z"}]}'
    call $SUE /parts/B-1                 # 49,980 km, with half of that day's distance
    call $SUE /trams/101/releases '{}'   # 201

## Routes
A field with `?` is optional. Times are RFC 3339, and distances are in km, to three places. A kind
is `motor`, `brake` or `wheel`.

| Who | Route | Body, or what it shows |
|-|-|-|
| admin | `POST /accounts` | `name`, `role`. The reply has the token, which is shown once |
| | `GET /accounts`, `POST` or `DELETE /accounts/:id/token` | Lists the accounts, or replaces or revokes a token |
| mechanic | `POST /parts` | `serial`, `kind`, `limit_km`, `prior_km?` |
| | `POST /swaps` | `swaps`, each with `tram`, `position`, `off?`, `on?`, `at?`, `is_out_of_order?` |
| | `POST /swaps/correction` | `reason`, `void` (swaps' ids), `replacements?` (swaps, each with its `at`) |
| dispatcher | `POST /runs` | `tram`, `started_at`, `ended_at`, `km` |
| | `POST /runs/:id/correction` | `reason`, `replacement?` (a run) |
| supervisor | `POST /trams` | `number`, `positions`, each with `name`, `kind`, `is_required?` |
| | `PUT /trams/:number/positions/:name` | `kind`, `is_required?`. Adds a position, or changes one |
| | `POST /parts/:serial/correction` | `reason`, `kind?`, `limit_km?`, `prior_km?` |
| | `POST /trams/:number/releases` | 201, or 409 with the `obstacles` |
| | `GET /reports/near-limit?within_km=5000` | The trams that carry a part with that much left, or less |
| any of them | `GET /trams/:number` | Its parts, their totals, and whether it can be released |
| | `GET /parts/:serial` | Its total, each fitting's share of that, and its corrections |
| | `GET /trams`, `/parts`, `/trams/:number/swaps`, `/runs` or `/releases` | A page of `items`. Pass its `next` as `?after=` |

A refusal has an `error` in words, and most have a `code`. To retry a write safely, send it with an
`Idempotency-Key` header.

**Swaps.** A swap says which part came `off`, which went `on`, and when. Leave out `off` if the
position was empty, `on` if it's left empty, and `at` if it has just happened. The swaps in one
request are saved together or not at all, which lets two parts trade places.

**Late swaps.** Give the swap its real time, and the totals follow. Each swap has to take off what
the one before it put on. If an earlier swap at that position is still to be entered, mark yours
`is_out_of_order`, and the earlier one will fit in when it comes.

**Daily mileage.** A run is a tram's distance for a day, with the times that it went out and came
in. A swap during a run splits the distance in proportion to time. For an exact split, log the day
as two runs, one on each side of the swap.

**Mistakes.** A correction voids swaps or a run, and adds what replaces them in the same step. What's
void stays in the lists, with who voided it and why.

## What's proved, and what isn't
Proved, for every input:
- A release is saved only if, in what was just read about that tram, every part is under its limit
  and no required position is empty. The obstacles list each expired part and no other, and there
  are none for a tram that's fit.
- From a tram's parts and their totals, the report picks those within the margin, and no others.
- From a position's swaps, each part's fitting lasts until the next swap, and no two overlap.
- A part's share of a run is within a meter of its share of the time. It's nothing if the part
  wasn't there, and the whole run if it was there throughout. The shares on the two sides of a swap
  add up exactly.
- The check of a caller's role passes no other role.

Checked by the database on every write: a serial is in one position at a time, a position has one
part at a time, a part's kind is its position's, and a tram's runs don't overlap.

Only tested: all of the SQL, including finding a tram's parts and adding up their totals; the wording
of a refusal; corrections; which role each route asks for; and retries. The server is compared with
a plain model over generated late entries and corrections, and mechanics race in simulation and
through two real copies.

slow/full_depot.py times 200 trams and 4,000 parts with ten years of history. There a release took
40 ms, and the report 4 to 5 s.
