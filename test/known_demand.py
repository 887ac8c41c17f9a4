#!/usr/bin/env python3
"""Plays shops whose true demand is known here, and hidden from the server. Its estimate of missed
sales has to be near the truth, and its orders have to lose less than the clerk's habit did, and
little more than those of someone who knows the demand."""
import datetime
import pathlib
import random
import sys

sys.path.insert(0, str(pathlib.Path(__file__).parent / "support"))
from server import call, running

# Customers in each hour from 06:00, with peaks at breakfast, lunch and supper.
USUAL = [2, 6, 6, 2, 1, 4, 10, 5, 2, 1, 1, 3, 5, 4, 3, 2, 1, 1, .5, .3, .2, .2, .3, .5]
DELIVERY_SLOTS = [0, 5, 11]
ITEM = dict(price=160, cost=100, pack_size=4, shelf_capacity=60, shelf_life_hours=18)
MONDAY = datetime.date(2025, 9, 1)
DAYS = 56

# The best week's orders that a search found, given 80 weeks of the true demand.
INFORMED = [[24, 20, 20], [24, 12, 20], [28, 16, 20], [24, 16, 20], [20, 20, 16], [16, 12, 12], [12, 12, 16]]


def play(orders, seed):
    """Returns each day's entries and count, the units missed, and the yen lost."""
    rng = random.Random(seed)
    days, expiries, missed, wasted = [], [], 0, 0
    for day in range(DAYS):
        busyness = rng.uniform(0.8, 1.2) * (0.7 if day % 7 >= 5 else 1)
        entries = []
        for slot, usual in enumerate(USUAL):
            now = day * 24 + slot
            delivered = orders[day % 7][DELIVERY_SLOTS.index(slot)] if slot in DELIVERY_SLOTS else 0
            expiries += [now + ITEM["shelf_life_hours"]] * delivered
            wanted = sum(rng.random() < usual * busyness / 100 for _ in range(100))
            sold = min(wanted, len(expiries))
            discarded = expiries[sold:].count(now + 1)
            expiries = expiries[sold + discarded:]
            missed, wasted = missed + wanted - sold, wasted + discarded
            entries.append(dict(hour=(6 + slot) % 24, delivered=delivered, sold=sold, discarded=discarded))
        days.append((entries, len(expiries)))
    return days, missed, wasted * ITEM["cost"] + missed * (ITEM["price"] - ITEM["cost"])


def try_habit(name, habit):
    item = call("POST", "/stores/1/items", dict(ITEM, name=name))["id"]
    days, missed, _ = play([habit] * 7, seed=1)
    for number, (entries, remaining) in enumerate(days):
        path = f"/stores/1/items/{item}/days/{MONDAY + datetime.timedelta(number)}"
        call("PATCH", path, dict(hours=entries))
        call("PUT", f"{path}/count", dict(remaining=remaining))

    query = f"item={item}&from={MONDAY}&to={MONDAY + datetime.timedelta(DAYS - 1)}"
    rows = call("GET", f"/stores/1/table?{query}")["items"][0]["rows"]
    estimate = sum(row["figures"]["missed"] for row in rows)
    units = [row["suggested"]["units"] for row in rows]

    # Both ways of ordering meet the same new customers.
    before = play([habit] * 7, seed=2)[2]
    after = play([units[at:at + 3] for at in range(0, 21, 3)], seed=2)[2]
    print(call("GET", f"/stores/1/table.txt?{query}"))
    print(f"{name}: missed {missed}, estimated {estimate:.0f}; lost {before} yen, and then {after}")
    assert abs(estimate - missed) <= max(0.25 * missed, 10)
    assert after < before and after <= 1.1 * play(INFORMED, seed=2)[2]


with running():
    call("POST", "/stores", dict(name="Ueno", delivery_hours=[6, 11, 17]))
    try_habit("too few at lunch", [16, 12, 24])
    try_habit("far too many", [28, 32, 28])
    try_habit("too few all day", [12, 16, 16])
