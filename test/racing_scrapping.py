#!/usr/bin/env python3
"""Supervisors scrap a part as mechanics put it on, through two copies that share one database."""
import random
import time
from concurrent.futures import ThreadPoolExecutor

from service import PORT, call, hire, must, running

ROUNDS = 40


def race(requests):
    """Posts them within 20 ms, half to each copy. Returns each one's code, or else its status."""
    def send(i):
        time.sleep(random.uniform(0, 0.02))
        token, path, body = requests[i]
        status, reply = call(token, "POST", path, body, PORT + i % 2)
        return reply.get("code", str(status))

    with ThreadPoolExecutor(len(requests)) as pool:
        return list(pool.map(send, range(len(requests))))


with running(PORT), running(PORT + 1):
    mechanic, supervisor = hire("mechanic"), hire("supervisor")
    for turn in range(ROUNDS):
        tram, serial = f"T{turn}", f"W{turn}"
        must(supervisor, "POST", "/trams", {"number": tram, "positions": [{"name": "p", "kind": "wheel"}]})
        must(mechanic, "POST", "/parts", {"serial": serial, "kind": "wheel", "limit_km": 9})
        place = {"tram": tram, "position": "p"}
        past = [{**place, "on": serial, "at": "2020-01-01T00:00:00Z"}, {**place, "off": serial, "at": "2020-01-02T00:00:00Z"}]
        removal = must(mechanic, "POST", "/swaps", {"swaps": past})["swaps"][1]["id"]

        # The part goes back on by a new swap, or by voiding its removal.
        if turn % 2 == 0:
            fit, saved = (mechanic, "/swaps", {"swaps": [{**place, "on": serial}]}), "201"
        else:
            fit, saved = (mechanic, "/swaps/correction", {"reason": "a slip", "void": [removal]}), "200"
        reasons = ["Cracked", "Bent"]
        scraps = [(supervisor, f"/parts/{serial}/scrapping", {"reason": reason}) for reason in reasons]
        fitted, released, *scrapped = race([fit, (supervisor, f"/trams/{tram}/releases", {})] + scraps)

        part = must(supervisor, "GET", f"/parts/{serial}")
        is_on = "part" in must(supervisor, "GET", f"/trams/{tram}")["positions"][0]
        if is_on:
            assert (fitted, scrapped) == (saved, ["still_fitted"] * 2), (fitted, scrapped)
            assert released in ("201", "not_fit") and "scrapped_at" not in part, (released, part)
        else:
            assert (fitted, released) == ("part_scrapped", "not_fit"), (fitted, released)
            assert sorted(scrapped) == ["200", "already_scrapped"], scrapped
            assert part["scrap_reason"] == reasons[scrapped.index("200")], (scrapped, part)
