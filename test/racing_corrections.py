#!/usr/bin/env python3
"""Corrections race each other, and releases, through two copies that share one database."""
from concurrent.futures import ThreadPoolExecutor

from service import PORT, call, hire, must, running

RACERS = 4
ROUNDS = 15


def race(kinds):
    """Sends every kind's bodies at once, half to each copy. Returns each kind's replies."""
    with ThreadPoolExecutor(RACERS * len(kinds)) as pool:
        turns = [[pool.submit(call, token, "POST", path, bodies[i], PORT + i % 2)
                  for token, path, bodies in kinds] for i in range(RACERS)]
    return [[reply.result() for reply in replies] for replies in zip(*turns)]


def winner(replies):
    """Returns the index of the one correction that was saved. The others find its row void."""
    statuses = [status for status, _ in replies]
    assert sorted(statuses) == [200] + [404] * (RACERS - 1), replies
    return statuses.index(200)


with running(PORT), running(PORT + 1):
    mechanic, dispatcher, supervisor = hire("mechanic"), hire("dispatcher"), hire("supervisor")
    for turn in range(ROUNDS):
        tram, serial = f"T{turn}", f"M{turn}"
        must(supervisor, "POST", "/trams", {"number": tram, "positions": [{"name": "p", "kind": "motor"}]})
        must(mechanic, "POST", "/parts", {"serial": serial, "kind": "motor", "limit_km": 100})
        swap = {"tram": tram, "position": "p", "on": serial, "at": "2020-01-01T00:00:00Z"}
        swap_id = must(mechanic, "POST", "/swaps", {"swaps": [swap]})["swaps"][0]["id"]
        run = {"tram": tram, "started_at": "2020-01-01T10:00:00Z", "ended_at": "2020-01-01T20:00:00Z", "km": 1000}
        run_id = must(dispatcher, "POST", "/runs", run)["id"]

        # Whichever of these are saved, the part has run at least 600 km, and has a limit of 204 or less.
        swaps, runs, parts, releases = race([
            (mechanic, "/swaps/correction", [
                {"reason": "a slip", "void": [swap_id], "replacements": [{**swap, "at": f"2020-01-01T{11 + i}:00:00Z"}]}
                for i in range(RACERS)]),
            (dispatcher, f"/runs/{run_id}/correction", [
                {"reason": "a slip", "replacement": {**run, "km": 1010 + 10 * i}} for i in range(RACERS)]),
            (supervisor, f"/parts/{serial}/correction", [
                {"reason": "a slip", "limit_km": 201 + i} for i in range(RACERS)]),
            (supervisor, f"/trams/{tram}/releases", [None] * RACERS),
        ])
        assert all(status == 200 for status, _ in parts), parts
        for status, refusal in releases:
            assert status == 409 and [part["serial"] for part in refusal["obstacles"]["expired"]] == [serial], refusal

        shown = must(supervisor, "GET", f"/parts/{serial}")
        assert shown["total_km"] == (101 + winner(runs)) * (9 - winner(swaps)), shown
        limits = [past["old_limit_km"] for past in shown["corrections"]] + [shown["limit_km"]]
        assert sorted(limits) == [100] + [201 + i for i in range(RACERS)], limits
