#!/usr/bin/env python3
"""Times the service on 200 trams of 20 positions, with ten years of runs and a swap each year.

Each run settles a duty, and each tram has three more that are outstanding.

It needs psql, the built program in PROGRAM, a free port in PORT and an empty database in DATABASE_URL.
"""
import os
import subprocess
import sys
import time

sys.path.insert(0, os.path.join(os.path.dirname(os.path.abspath(__file__)), "..", "test"))
from service import hire, must, running

# Each position starts with a part of its own. Every 365 days at 14:00, half way through that day's
# run, it goes to the next tram. So every part has been on ten trams, and has run 3,650 * 200 km.
HISTORY = """
set timezone = 'UTC';
insert into tram (number) select 'T' || n from generate_series(1, 200) n;
insert into position (tram_id, name, kind, is_required)
  select n / 20 + 1, 'p' || n % 20, 'wheel', true from generate_series(0, 3999) n;
insert into part (serial, kind, limit_km, prior_km)
  select 'W' || n, 'wheel', 730000 + n * 100, 0 from generate_series(1, 4000) n;
begin;
insert into swap (position_id, happened_at, off_part_id, on_part_id, is_out_of_order, recorded_by, recorded_at)
  select id, timestamptz '2010-01-01' + case when year > 0 then year * interval '365 days' + '14 hours' else '0' end,
    case when year > 0 then (id + 3999 - (year - 1) * 20) % 4000 + 1 end,
    (id + 3999 - year * 20) % 4000 + 1, false, 1, now()
  from position, generate_series(0, 9) year;
insert into fitting (swap_id, position_id, part_id, fitted_at, removed_at)
  select id, position_id, on_part_id, happened_at,
    lead(happened_at) over (partition by position_id order by happened_at) from swap;
analyze position, part, swap, fitting;
commit;

-- The rules would take many minutes over this many rows in one commit.
alter table run disable trigger user;
alter table release disable trigger user;
alter table settlement disable trigger user;
insert into run (tram_id, started_at, ended_at, km, recorded_by, recorded_at)
  select id, timestamptz '2010-01-01 06:00' + day * interval '1 day',
    timestamptz '2010-01-01 22:00' + day * interval '1 day', 200, 1, now()
  from generate_series(0, 3649) day, tram order by day;
insert into release (tram_id, released_by, released_at, empty_positions, starts_at, ends_at, km)
  select tram_id, 1, started_at, '{}', started_at, ended_at, km from run order by id;
insert into settlement (run_id, release_id, tram_id)
  select run.id, release.id, run.tram_id
  from run join release on (release.tram_id, starts_at) = (run.tram_id, started_at);
alter table run enable trigger user;
alter table release enable trigger user;
alter table settlement enable trigger user;
analyze run, release, settlement;
with planned as (
  insert into release (tram_id, released_by, released_at, empty_positions, starts_at, ends_at, km)
    select id, 1, now(), '{}', timestamptz '2022-01-01 06:00' + day * interval '1 day',
      timestamptz '2022-01-01 22:00' + day * interval '1 day', 30
    from generate_series(0, 2) day, tram returning id, tram_id, starts_at, ends_at, km)
insert into outstanding select * from planned;
vacuum analyze tram, position, part, swap, fitting, run, release, settlement, outstanding;
"""


def timed(token, method, path, body=None):
    began = time.monotonic()
    reply = must(token, method, path, body)
    print(f"{time.monotonic() - began:7.3f} s  {method} {path}")
    return reply


with running():
    psql = ["psql", "--quiet", "--set=ON_ERROR_STOP=1", os.environ["DATABASE_URL"]]
    subprocess.run(psql, input=HISTORY, text=True, check=True)
    mechanic, dispatcher, supervisor = hire("mechanic"), hire("dispatcher"), hire("supervisor")

    part = timed(supervisor, "GET", "/parts/W1")
    assert part["total_km"] == 730_000 and len(part["fittings"]) == 10, part
    assert part["pending_km"] == 90, part
    for query, count in [("", 50), ("?within_km=1000000", 4000)]:
        report = timed(supervisor, "GET", f"/reports/near-limit{query}")
        assert sum(len(tram["parts"]) for tram in report["trams"]) == count

    board = timed(mechanic, "GET", "/reports/duties")["duties"]
    assert len(board) == 600 and all(entry["is_fit"] for entry in board)

    timed(supervisor, "POST", "/trams/T7/releases")
    duty = {"starts_at": "2021-01-01T06:00:00Z", "ends_at": "2021-01-01T22:00:00Z", "km": 9}
    release = timed(supervisor, "POST", "/trams/T7/releases", {"duty": duty})["id"]
    timed(supervisor, "POST", f"/releases/{release}/cancellation", {"reason": "snow"})
    release = timed(supervisor, "POST", "/trams/T7/releases", {"duty": duty})["id"]
    for tail in ["", "/swaps", "/runs", "/releases"]:
        timed(supervisor, "GET", f"/trams/T7{tail}")
    run = {"tram": "T7", "started_at": "2021-01-01T06:00:00Z", "ended_at": "2021-01-01T22:00:00Z", "km": 9}
    logged = timed(dispatcher, "POST", "/runs", {**run, "settles": [release]})["id"]
    timed(dispatcher, "POST", f"/runs/{logged}/correction", {"reason": "a slip", "replacement": run})
    swap = {"tram": "T10", "position": "p0", "off": "W1", "at": "2019-06-01T00:00:00Z"}
    timed(mechanic, "POST", "/swaps", {"swaps": [swap]})

    # W1 then comes off T11, where the records have had another part for 364.5 runs, and goes back on T10.
    marked = {"tram": "T11", "position": "p0", "off": "W1", "at": "2020-01-01T00:00:00Z", "is_out_of_order": True}
    timed(mechanic, "POST", "/swaps", {"swaps": [marked, {"tram": "T10", "position": "p0", "on": "W1"}]})
    first = timed(supervisor, "GET", "/reports/near-limit")["trams"][0]["parts"][0]
    assert first["serial"] == "W1" and first["unconfirmed_km"] == 364.5 * 200, first

    timed(mechanic, "POST", "/swaps", {"swaps": [{"tram": "T10", "position": "p0", "off": "W1"}]})
    timed(supervisor, "POST", "/parts/W1/scrapping", {"reason": "Cracked"})
    assert timed(mechanic, "GET", "/parts")["items"][0]["scrap_reason"] == "Cracked"
