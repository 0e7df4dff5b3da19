#!/usr/bin/env python3
"""Runs the built server over a large district, and times the routes that have the most to do."""
from concurrent.futures import ThreadPoolExecutor

from support.district import DEPTH, GATES, MAIN_GATES, MONTH, NOW, add_gate, close_month
from support.district import count_offers, head_peak, load_district, timed
from support.rows import HOUR, SECOND, add_one, insert_orders, insert_unordered_readings
from support.server import call, running_server, sql, wait_for

SHORT_GATES = 100


def load_readings():
    """Each gate on the long canal but the first has five unordered readings to bill."""
    sql(insert_unordered_readings(MAIN_GATES[1:], MONTH, HOUR, count=5))
    sql("analyze reading")


def check_busiest_gate():
    """The longest reading, across an order in each of its hours."""
    sql(insert_orders(1, NOW - 745 * HOUR, HOUR, count=744))
    reading = {"gate_id": 1, "starts_at": NOW - 745 * HOUR, "ends_at": NOW - HOUR, "flow": 10**7}
    credited = timed("the largest reading, across 744 orders", "POST", "/readings", reading)
    assert len(credited["credits"]) == 744
    assert credited["unordered"] == (10**7 - 100) * 744 * 3600

    earlier = {**reading, "starts_at": NOW - 746 * HOUR, "ends_at": NOW - 745 * HOUR}
    timed("a late reading before that one", "POST", "/readings", earlier)
    return credited["id"]


def check_finest_readings():
    """The longest order, read every quarter of an hour, and then its first reading arrives late."""
    start, quarter = NOW - 800 * HOUR, HOUR / 4
    sql(insert_unordered_readings(GATES, start + quarter, quarter, count=2975))
    order_id = add_one(insert_orders(GATES, start, 744 * HOUR))
    first = {"gate_id": GATES, "starts_at": start, "ends_at": start + quarter, "flow": 100}
    timed("a late reading before 2,975 others", "POST", "/readings", first)
    assert call("GET", f"/orders/{order_id}")[1]["fault"] == "nobody"


def check_largest_refusal():
    """The longest refusal, across orders four seconds apart. The first needs 450 of those gaps."""
    gate_id, start = GATES - 1, NOW - 746 * HOUR
    sql(insert_orders(gate_id, start, HOUR, count=743, every=HOUR + 4 * SECOND))
    late = start + HOUR / 2
    reading = {"gate_id": gate_id, "starts_at": late, "ends_at": late + 744 * HOUR, "flow": 0}
    reading["turned_away_flow"] = 10**7
    credits = timed("the largest refusal, across 743 orders", "POST", "/readings", reading)["credits"]
    assert [credit["turned_away"] for credit in credits] == [360000] * 743


def check_orders():
    order = {"gate_id": 1, "flow": 100, "starts_at": NOW + 900 * HOUR, "hours": 744}
    timed("the longest order", "POST", "/orders", order)

    # There's room for ten of these, whichever they are.
    def place(gate_id):
        return call("POST", "/orders", {**order, "gate_id": gate_id, "flow": 9990})[0]

    with ThreadPoolExecutor(16) as pool:
        statuses = sorted(pool.map(place, range(2, 42)))
    assert statuses == [201] * 10 + [409] * 30, statuses


def check_makeups():
    sql(insert_orders(range(2, SHORT_GATES + 2), NOW - 40 * HOUR, 10 * HOUR, review_at="now()"))
    wait_for(f"{SHORT_GATES} offers", 240, lambda: count_offers() == SHORT_GATES)

    owed = timed("what's owed along the canal", "GET", "/canals/1/owed")
    assert (owed["owed"], owed["without_makeup"]) == (SHORT_GATES * 3600000, 0)

    # The database checks this one against every run that it overlaps, since some are makeups.
    order = {"gate_id": add_gate(DEPTH), "flow": 1, "starts_at": NOW + 2 * HOUR, "hours": 744}
    timed("the longest order, beside the makeups", "POST", "/orders", order)

    timed("a cut that moves every makeup", "PUT", "/sections/1/capacity", {"capacity": 3000})
    wait_for("the new offers", 240, lambda: count_offers() == SHORT_GATES)
    assert head_peak() <= 3000


def check_bills():
    close_month("closing a month", price=100000)
    bill = timed("a farmer's bills", "GET", "/bills?farmer_id=3")["items"][0]
    assert (bill["unordered"], bill["total"]) == (1800000, 180000)
    assert sql("select count(*) from bill where farmer_id > 2") == str(GATES - 1)


with running_server():
    load_district()
    load_readings()
    longest = check_busiest_gate()
    check_finest_readings()
    check_largest_refusal()
    check_orders()
    check_makeups()
    check_bills()
    timed("voiding the largest reading", "POST", f"/readings/{longest}/void")
