#!/usr/bin/env python3
"""Clerks record at the same time, through two copies of the server on one database."""
import concurrent.futures
import pathlib
import sys

sys.path.insert(0, str(pathlib.Path(__file__).parent / "support"))
from server import PORT, call, running

ITEM = dict(price=160, cost=100, pack_size=4, shelf_capacity=60, shelf_life_hours=18)


def deliver(item, day, hour):
    entry = dict(hours=[dict(hour=hour, delivered=1)])
    call("PATCH", f"/stores/1/items/{item}/days/2025-09-0{day}", entry, port=PORT + hour % 2)


def sell(day):
    entry = dict(hours=[dict(hour=12, sold=20)])
    path = f"/stores/1/items/1/days/2025-09-{day}"
    return call("PATCH", path, entry, expect=(200, 409), port=PORT + day % 2).get("code")


with running(PORT), running(PORT + 1), concurrent.futures.ThreadPoolExecutor(12) as clerks:
    call("POST", "/stores", dict(name="Ueno", delivery_hours=[6]))
    items = [call("POST", "/stores/1/items", dict(ITEM, name=name))["id"] for name in "abc"]
    entries = [(item, day, hour) for item in items for hour in range(24) for day in (1, 2, 3)]
    list(clerks.map(lambda entry: deliver(*entry), entries))
    for item in items:
        assert call("GET", f"/stores/1/items/{item}/days/2025-09-03")["remaining"] == 72

    # There's enough for three of these twelve.
    refusals = list(clerks.map(sell, range(10, 22)))
    assert refusals.count(None) == 3, refusals
    assert set(refusals) <= {None, "overdrawn", "later_day_overdrawn"}, refusals
    assert call("PUT", "/stores/1/items/1/days/2025-09-30/count", dict(remaining=12))["is_closed"]
