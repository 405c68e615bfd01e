#!/usr/bin/env python3
"""Supervisors and dispatchers race over duties, through two copies that share one database."""
from concurrent.futures import ThreadPoolExecutor

from service import PORT, call, hire, must, running

RACERS = 8
ROUNDS = 10


def race(requests):
    """Posts them at once, half to each copy. Returns each one's status and reply."""
    with ThreadPoolExecutor(len(requests)) as pool:
        sent = [pool.submit(call, token, "POST", path, body, PORT + i % 2)
                for i, (token, path, body) in enumerate(requests)]
    return [reply.result() for reply in sent]


def outcomes(replies):
    return sorted(reply.get("code", str(status)) for status, reply in replies)


def release(tram, day, km):
    duty = {"starts_at": f"2020-01-{day:02}T06:00:00Z", "ends_at": f"2020-01-{day:02}T22:00:00Z", "km": km}
    return supervisor, f"/trams/{tram}/releases", {"duty": duty}


with running(PORT), running(PORT + 1):
    mechanic, dispatcher, supervisor = hire("mechanic"), hire("dispatcher"), hire("supervisor")
    trams = [f"T{turn}" for turn in range(ROUNDS)]
    for tram in trams:
        must(supervisor, "POST", "/trams", {"number": tram, "positions": [{"name": "p", "kind": "motor"}]})
        must(mechanic, "POST", "/parts", {"serial": tram, "kind": "motor", "limit_km": 400})
        must(mechanic, "POST", "/swaps", {"swaps": [{"tram": tram, "position": "p", "on": tram, "at": "2020-01-01T00:00:00Z"}]})

        replies = race([release(tram, 1, 0)] * RACERS)
        assert outcomes(replies) == ["201"] + ["duty_overlaps"] * (RACERS - 1), replies

        # The part has room for three of these.
        replies = race([release(tram, 2 + i, 100) for i in range(RACERS)])
        assert outcomes(replies) == ["201"] * 3 + ["not_fit"] * (RACERS - 3), replies
        assert must(supervisor, "GET", f"/parts/{tram}")["pending_km"] == 300

        total = 0
        for granted in [reply for status, reply in replies if status == 201]:
            duty = granted["duty"]
            run = {"tram": tram, "started_at": duty["starts_at"], "ended_at": duty["ends_at"], "km": 7,
                   "settles": [granted["id"]]}
            ended = outcomes(race([(dispatcher, "/runs", run),
                                   (supervisor, f"/releases/{granted['id']}/cancellation", {"reason": "snow"})]))
            assert ended in (["201", "not_outstanding"], ["200", "wrong_release"]), ended
            total += 7 if "201" in ended else 0

        part = must(supervisor, "GET", f"/parts/{tram}")
        assert (part["total_km"], part["pending_km"]) == (total, 0), part

    # Each tram then comes in early from a duty, and the rest of its hours are only given out once.
    for tram in trams:
        _, path, body = release(tram, 15, 0)
        run = {"tram": tram, "started_at": "2020-01-15T06:00:00Z", "ended_at": "2020-01-15T10:00:00Z", "km": 0}
        must(dispatcher, "POST", "/runs", {**run, "settles": [must(supervisor, "POST", path, body)["id"]]})
        replies = race([(supervisor, path, {"duty": {**body["duty"], "starts_at": run["ended_at"]}})] * RACERS)
        assert outcomes(replies) == ["201"] + ["duty_overlaps"] * (RACERS - 1), replies

    # Trams that are released together don't stand in each other's way.
    replies = race([release(tram, 20, 100) for tram in trams])
    assert outcomes(replies) == ["201"] * ROUNDS, replies
    assert len(must(mechanic, "GET", "/reports/duties")["duties"]) == 3 * ROUNDS
