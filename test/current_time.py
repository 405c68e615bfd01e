#!/usr/bin/env python3
"""Stamps swaps with this machine's clock. A scene can't, since its requests take milliseconds."""
import time
from datetime import datetime, timedelta, timezone

from service import call, hire, must, running


def now(ahead=timedelta()):
    return (datetime.now(timezone.utc) + ahead).isoformat(timespec="microseconds")


def trade(off, on, at):
    return {"tram": "T3", "position": "left", "off": off, "on": on, "at": at}


with running():
    mechanic, supervisor = hire("mechanic"), hire("supervisor")
    must(supervisor, "POST", "/trams", {"number": "T3", "positions": [{"name": "left", "kind": "wheel"}]})
    for serial in "CD":
        must(mechanic, "POST", "/parts", {"serial": serial, "kind": "wheel", "limit_km": 50_000})
    must(mechanic, "POST", "/swaps", {"swaps": [trade(None, "C", "2020-05-01T00:00:00Z")]})

    for off, on in ["CD", "DC"] * 100:
        time.sleep(0.002)
        must(mechanic, "POST", "/swaps", {"swaps": [trade(off, on, now())]})

    status, refusal = call(mechanic, "POST", "/swaps", {"swaps": [trade("C", "D", now(timedelta(minutes=1)))]})
    assert status == 400 and refusal["code"] == "in_the_future", refusal

    # A swap with no time comes after one that was stamped just before it was sent.
    for _ in range(100):
        must(mechanic, "POST", "/swaps", {"swaps": [trade("C", "D", now()), trade("D", "C", None)]})
