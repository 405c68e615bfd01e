#!/usr/bin/env python3
"""Sends the largest tram, batch of swaps, correction, duty and run, and reads them after a restart."""
from service import call, hire, must, running

MOST = 200


def longest(name):
    return name.ljust(64, "x")


tram = longest("T")
names = [longest(f"p{i}") for i in range(MOST)]
serials = [longest(f"S{i}") for i in range(MOST)]

with running():
    mechanic, dispatcher, supervisor = hire("mechanic"), hire("dispatcher"), hire("supervisor")
    positions = [{"name": name, "kind": "wheel", "is_required": True} for name in names]
    must(supervisor, "POST", "/trams", {"number": tram, "positions": positions})
    for serial in serials:
        part = {"serial": serial, "kind": "wheel", "limit_km": 100_000_000, "prior_km": 99_995_000}
        must(mechanic, "POST", "/parts", part)

    fits = [{"tram": tram, "position": name, "on": serial, "at": "2020-01-01T00:00:00Z"}
            for name, serial in zip(names, serials)]
    fit_ids = [swap["id"] for swap in must(mechanic, "POST", "/swaps", {"swaps": fits})["swaps"]]

    # Every wheel moves along by one position, half way through the run.
    moves = [{"tram": tram, "position": names[i], "off": serials[i], "on": serials[i - 1],
              "at": "2020-01-03T00:00:00.000001+00:00", "is_out_of_order": False} for i in range(MOST)]
    ids = [swap["id"] for swap in must(mechanic, "POST", "/swaps", {"swaps": moves})["swaps"]]
    moves = [{**move, "at": "2020-01-02T12:30:00.000001+00:00"} for move in moves]
    correction = {"reason": "é" * 1000, "void": ids, "replacements": moves}
    move_ids = [swap["id"] for swap in must(mechanic, "POST", "/swaps/correction", correction)["replacements"]]
    must(supervisor, "POST", f"/trams/{tram}/releases")

    duty = {"starts_at": "2020-01-02T00:00:00Z", "ends_at": "2020-01-03T01:00:00Z", "km": 5000}
    status, refusal = call(supervisor, "POST", f"/trams/{tram}/releases", {"duty": duty})
    insufficient = refusal["obstacles"]["insufficient"]
    assert status == 409 and sorted(part["serial"] for part in insufficient) == sorted(serials)
    assert all(part["pending_km"] == 5000 and part["serial"] in refusal["error"] for part in insufficient)

    release = must(supervisor, "POST", f"/trams/{tram}/releases", {"duty": {**duty, "km": 4999.999}})["id"]
    must(supervisor, "POST", f"/releases/{release}/cancellation", {"reason": "é" * 1000})

    # One run settles a duty for every five minutes of its 25 hours.
    times = [f"2020-01-{2 + m // 1440:02}T{m // 60 % 24:02}:{m % 60:02}:00Z" for m in range(0, 1501, 5)]
    duties = [{"starts_at": start, "ends_at": end, "km": 16} for start, end in zip(times, times[1:])]
    status, refusal = call(supervisor, "POST", f"/trams/{tram}/releases", {"duty": duties[0]})
    assert status == 409 and refusal["code"] == "duty_too_early"

    # Half of them are before the moves, so those have to be entered afterward.
    must(mechanic, "POST", "/swaps/correction", {"reason": "a slip", "void": move_ids})
    releases = [must(supervisor, "POST", f"/trams/{tram}/releases", {"duty": duty})["id"] for duty in duties]
    move_ids = [swap["id"] for swap in must(mechanic, "POST", "/swaps", {"swaps": moves})["swaps"]]
    assert [entry["release"] for entry in must(mechanic, "GET", "/reports/duties")["duties"]] == releases

    run = {"tram": tram, "started_at": times[0], "ended_at": times[-1], "km": 5000}
    status, refusal = call(dispatcher, "POST", "/runs", {**run, "settles": list(range(1, 19_000))})
    assert status == 409 and refusal["code"] == "wrong_release"
    assert must(dispatcher, "POST", "/runs", {**run, "settles": releases})["settles"] == releases

with running():
    assert must(mechanic, "GET", "/reports/duties")["duties"] == []
    status, refusal = call(supervisor, "POST", f"/trams/{tram}/releases")
    expired = refusal["obstacles"]["expired"]
    assert status == 409 and sorted(part["serial"] for part in expired) == sorted(serials)
    assert all(part["remaining_km"] == 0 for part in expired)
    assert len(must(supervisor, "GET", "/reports/near-limit")["trams"][0]["parts"]) == MOST

    # Voiding the first fittings leaves every move open, and half of each wheel's run unconfirmed.
    marked = [{**move, "is_out_of_order": True} for move in moves]
    must(mechanic, "POST", "/swaps/correction", {"reason": "a slip", "void": move_ids})
    must(mechanic, "POST", "/swaps/correction", {"reason": "a slip", "void": fit_ids, "replacements": marked})
    status, refusal = call(supervisor, "POST", f"/trams/{tram}/releases")
    unconfirmed = refusal["obstacles"]["unconfirmed"]
    assert status == 409 and sorted(part["serial"] for part in unconfirmed) == sorted(serials)
    assert all(part["unconfirmed_km"] == 2500 and len(part["open_swaps"]) == 1 for part in unconfirmed)

    removals = [{"tram": tram, "position": move["position"], "off": move["on"], "is_out_of_order": True}
                for move in moves]
    must(mechanic, "POST", "/swaps", {"swaps": removals})
    status, refusal = call(mechanic, "POST", "/swaps", {"swaps": removals})
    assert status == 409 and refusal["code"] == "repeated_swap"
    for name in names:
        must(supervisor, "PUT", f"/trams/{tram}/positions/{name}", {"kind": "wheel", "is_required": False})
    assert must(supervisor, "POST", f"/trams/{tram}/releases")["empty_positions"] == names

    # Once every wheel is scrapped, none goes back on, though all can still be given a past fitting.
    for serial in serials:
        must(supervisor, "POST", f"/parts/{serial}/scrapping", {"reason": "é" * 1000})
    assert [part["scrap_reason"] for part in must(mechanic, "GET", "/parts")["items"]] == ["é" * 1000] * 100
    refits = [{"tram": tram, "position": name, "on": serial} for name, serial in zip(names, serials)]
    status, refusal = call(mechanic, "POST", "/swaps", {"swaps": refits})
    assert status == 409 and refusal["code"] == "part_scrapped"
    must(mechanic, "POST", "/swaps", {"swaps": fits})
    assert must(mechanic, "GET", f"/parts/{serials[0]}")["unconfirmed_km"] == 0
