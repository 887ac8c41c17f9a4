#!/usr/bin/env python3
"""Sends the largest request of each kind. The comparison is of as many stores as the first
argument says, each with 100 items."""
import os
import pathlib
import subprocess
import sys
import time

sys.path.insert(0, str(pathlib.Path(__file__).parent / "support"))
from server import call, running

STORES = int(sys.argv[1]) if len(sys.argv) > 1 else 3
PERIOD = "from=2025-07-01&to=2025-09-30"

# Every fourth day has stock throughout, and the others sell out in their second half. The last
# item has an open record for each day of 25 years.
FILL = f"""
insert into store (name, delivery_hours)
  select 'store ' || n, array[0, 4, 8, 12, 16, 20] from generate_series(1, {STORES}) n;
insert into item (store_id, name, price, cost, pack_size, shelf_capacity, shelf_life_hours)
  select id, 'item ' || n, 100000, 50000, 1, 999, 168 from store, generate_series(1, 100) n
  order by id, n;
insert into sheet
  select store_id, id, date '2025-06-03' + n, price, cost, 0, came, went, went, went, waste, 0, true
  from item, generate_series(0, 147) n, lateral (select
    case when n % 4 = 0 then array_fill(999, array[24])
      else array_fill(999, array[12]) || array_fill(0, array[12]) end came,
    case when n % 4 = 0 then array_fill(998, array[24])
      else array_fill(999, array[12]) || array_fill(0, array[12]) end went,
    array_fill((n % 4 = 0)::int, array[24]) waste) hours;
insert into item values (0, 1, 'old', 150, 100, 1, 999, 24);
insert into sheet
  select 1, 0, date '2000-01-02' + n, 150, 100, 0, z, z, z, z, z, 0, false
  from generate_series(0, 9130) n, array_fill(0, array[24]) z;
analyze store, item, sheet
"""

# These take longest to trim. A wide margin fills the shelf whenever there's room, and then one
# week in 13 sells nothing.
OVERFILL = """
update item set cost = 1000, shelf_life_hours = 100 where store_id = 1 and id > 0;
insert into sheet
  select 1, id, date '2026-01-05' + n, price, cost, 0, array_fill(sold + 1, array[24]),
    array_fill(sold, array[24]), z, z, array_fill(1, array[24]), 0, true
  from item, generate_series(0, 91) n, array_fill(0, array[24]) z,
    lateral (select case when n < 7 then 0 else 160 end sold) hours
  where store_id = 1 and id > 0
"""

# Every delivery for two weeks on each side of 13 April has an order. That day's sheet starts a week
# early, and has to search for each of its six suggestions.
ORDERS = """
insert into placed_order
  select 1, id, date '2026-04-13' + n, hour, 1
  from item, generate_series(-14, 14) n, generate_series(0, 20, 4) hour
  where store_id = 1 and id > 0 and n <> 0;
update item set shelf_life_hours = 4 where store_id = 1 and id > 0
"""

# Each of those suggestions then takes a second search, to raise it.
FULL_DISPLAY = "update item set min_display = 999 where store_id = 1"

# No delivery's own hours are worth one of these packs, so a single pack is tried at all six.
LARGE_PACKS = """
update item set min_display = 0, pack_size = 999, cost = 86000, shelf_life_hours = 6
where store_id = 1 and id > 0
"""

# Every hour of those four weeks has the largest order, as if the deliveries had kept moving.
MOVED_ORDERS = """
delete from placed_order;
insert into placed_order
  select 1, id, date '2026-04-13' + n, hour, 999
  from item, generate_series(-14, 14) n, generate_series(0, 23) hour
  where store_id = 1 and id > 0
"""

# Every other day is bare, and the rest sell out in each hour, so there's no pattern.
HALF_BARE = """
insert into sheet
  select store_id, id, date '2024-06-03' + n, price, cost, 0, sold, sold, z, z, z, 0, true
  from item, generate_series(0, 147) n, array_fill(0, array[24]) z,
    array_fill(n % 2 * 999, array[24]) sold
  where id > 0
"""


def timed(what, *request):
    start = time.monotonic()
    reply = call(*request)
    print(f"{what}: {time.monotonic() - start:.1f} s")
    return reply


with running() as server:
    psql = ["psql", "-q", "-v", "ON_ERROR_STOP=1", os.environ["DATABASE_URL"]]
    subprocess.run(psql, input=FILL.encode(), check=True)

    table = timed("table", "GET", f"/stores/1/table?{PERIOD}")
    assert [len(item["rows"]) for item in table["items"]] == [42] * 100
    assert all(row["suggested"]["units"] == 999 for row in table["items"][0]["rows"])
    assert timed("text", "GET", f"/stores/1/table.txt?{PERIOD}").count("999 packs") == 4200

    stores = timed("comparison", "GET", f"/comparison?{PERIOD}")["stores"]
    assert [store["figures"]["days"] for store in stores] == [9200] * STORES
    sold = sum(row["figures"]["sold"] for item in table["items"] for row in item["rows"])
    assert stores[0]["figures"]["sold"] == sold

    full_day = dict(hours=[dict(hour=hour, delivered=999) for hour in range(24)])
    timed("correction", "PATCH", "/stores/1/items/0/days/2000-01-01", full_day)
    assert call("GET", "/stores/1/items/0/days/2024-12-31")["remaining"] == 24 * 999

    subprocess.run(psql, input=OVERFILL.encode(), check=True)
    table = timed("trimmed table", "GET", "/stores/1/table?from=2026-01-05&to=2026-04-06")
    weeks = [[row["suggested"] for row in item["rows"]] for item in table["items"]]
    assert [sum(order["units"] for order in week) for week in weeks] == [999] * 100
    assert all(order["on_shelf"] + order["units"] <= 999 for week in weeks for order in week)

    # The old item comes first, and has no start.
    subprocess.run(psql, input=ORDERS.encode(), check=True)
    query = "day=2026-04-13&from=2026-01-05&to=2026-04-06"
    sheet = timed("order sheet", "GET", f"/stores/1/order-sheet?{query}")
    assert [[row["units"] for row in item["rows"]] for item in sheet["items"][1:]] == [[640] * 6] * 99
    text = timed("order sheet's text", "GET", f"/stores/1/order-sheet.txt?{query}")
    assert text.count("suggested 640") == 6 * 99

    subprocess.run(psql, input=FULL_DISPLAY.encode(), check=True)
    sheet = timed("raised order sheet", "GET", f"/stores/1/order-sheet?{query}")
    assert [[row["units"] for row in item["rows"]] for item in sheet["items"][1:]] == [[999] * 6] * 99
    text = timed("raised order sheet's text", "GET", f"/stores/1/order-sheet.txt?{query}")
    assert text.count("suggested 999") == 6 * 99
    items = timed("items", "GET", "/stores/1/items")["items"]
    assert [item["min_display"] for item in items] == [999] * 100

    # In the week that sells nothing, the day before's last unit leaves no room at midnight.
    subprocess.run(psql, input=LARGE_PACKS.encode(), check=True)
    sheet = timed("order sheet of single packs", "GET", f"/stores/1/order-sheet?{query}")
    packs = [[row["packs"] for row in item["rows"]] for item in sheet["items"][1:]]
    assert packs == [[0, 1, 0, 0, 0, 0]] * 99

    subprocess.run(psql, input=MOVED_ORDERS.encode(), check=True)
    sheet = timed("order sheet of moved orders", "GET", f"/stores/1/order-sheet?{query}&through=22")
    units = [[row["units"] for row in item["rows"]] for item in sheet["items"][1:]]
    assert units == [[999 * orders for orders in (2, 4, 4, 4, 4, 6)]] * 99

    subprocess.run(psql, input=HALF_BARE.encode(), check=True)
    period = "from=2024-07-01&to=2024-09-30"
    table = timed("half-bare table", "GET", f"/stores/{STORES}/table?{period}")
    assert sum(row["figures"]["rough_days"] for row in table["items"][-1]["rows"]) == 92 * 6
    stores = timed("half-bare comparison", "GET", f"/comparison?{period}")["stores"]
    assert [store["figures"]["rough_days"] for store in stores] == [9200] * STORES
    assert all(store["missed_percent"] >= 50 for store in stores)
