#!/usr/bin/env python3
"""Mechanics race through two copies of the server that share one database."""
from concurrent.futures import ThreadPoolExecutor

from service import PORT, call, hire, must, running

RACERS = 8
ROUNDS = 15


def race(mechanics, swaps):
    """Sends the swaps at once. Returns the one that was accepted, and the others' codes."""
    def send(i):
        return call(mechanics[i], "POST", "/swaps", {"swaps": [swaps[i]]}, PORT + i % 2)

    with ThreadPoolExecutor(RACERS) as pool:
        replies = list(pool.map(send, range(RACERS)))
    assert sorted(status for status, _ in replies) == [201] + [409] * (RACERS - 1), replies
    [winner] = [reply["swaps"][0] for status, reply in replies if status == 201]
    return winner, {reply["code"] for status, reply in replies if status == 409}


with running(PORT), running(PORT + 1):
    supervisor = hire("supervisor")
    mechanics = [hire("mechanic") for _ in range(RACERS)]
    names = [f"p{i}" for i in range(RACERS)]
    for turn in range(ROUNDS):
        tram, serials = f"T{turn}", [f"M{turn}-{i}" for i in range(RACERS + 1)]
        positions = [{"name": name, "kind": "motor"} for name in names]
        must(supervisor, "POST", "/trams", {"number": tram, "positions": positions})
        for serial in serials:
            must(mechanics[0], "POST", "/parts", {"serial": serial, "kind": "motor", "limit_km": 9})

        # One part, for every position.
        first, codes = race(mechanics, [{"tram": tram, "position": name, "on": serials[0]} for name in names])
        assert codes == {"part_elsewhere"}, codes

        # Every other part, for that part's position.
        place = {"tram": tram, "position": first["position"], "off": serials[0]}
        second, codes = race(mechanics, [{**place, "on": serial} for serial in serials[1:]])
        assert codes <= {"position_taken", "same_moment"}, codes

        shown = must(supervisor, "GET", f"/trams/{tram}")["positions"]
        fitted = [(each["position"], each["part"]["serial"]) for each in shown if "part" in each]
        assert fitted == [(first["position"], second["on"])], fitted
