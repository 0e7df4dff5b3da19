#!/usr/bin/env python3
"""Runs the built server over a large district, and times the routes that have the most to do."""
import datetime as dt
from concurrent.futures import ThreadPoolExecutor

from support.district import DEPTH, GATES, HOUR, NOW
from support.district import call, load_district, running_server, sql, timed, wait_for

SHORT_GATES = 100
MONTH = (NOW.replace(day=1, hour=0) - dt.timedelta(days=70)).replace(day=1)


def load_readings():
    """Each gate on the long canal but the first has five unordered readings to bill."""
    sql(f"""
        insert into reading
          (gate_id, starts_at, ends_at, flow, turned_away_flow, measured, unordered, recorded_by)
          select id, at, at + interval '1 hour', 100, 0, 360000, 360000, 1
          from gate, generate_series('{MONTH}'::timestamptz, '{MONTH + 4 * HOUR}', '1 hour') at
          where id between 2 and {GATES};
        analyze reading""")


def check_busiest_gate():
    """The longest reading, across an order in each of its hours."""
    sql(f"""
        insert into water_order (gate_id, flow, starts_at, ends_at, ordered)
        select 1, 100, at, at + interval '1 hour', 360000
        from generate_series('{NOW - 745 * HOUR}'::timestamptz, '{NOW - 2 * HOUR}', '1 hour') at""")
    reading = {"gate_id": 1, "starts_at": NOW - 745 * HOUR, "ends_at": NOW - HOUR, "flow": 10**7}
    credited = timed("the largest reading, across 744 orders", "POST", "/readings", reading)
    assert len(credited["credits"]) == 744
    assert credited["unordered"] == (10**7 - 100) * 744 * 3600

    earlier = {**reading, "starts_at": NOW - 746 * HOUR, "ends_at": NOW - 745 * HOUR}
    timed("a late reading before that one", "POST", "/readings", earlier)
    return credited["id"]


def check_finest_readings():
    """The longest order, read every quarter of an hour, and then its first reading arrives late."""
    start, quarter = NOW - 800 * HOUR, HOUR / 4
    order_id = sql(f"""
        insert into reading
          (gate_id, starts_at, ends_at, flow, turned_away_flow, measured, unordered, recorded_by)
          select {GATES}, at, at + interval '15 min', 100, 0, 90000, 90000, 1
          from generate_series(
            '{start + quarter}'::timestamptz, '{start + 744 * HOUR - quarter}', '15 min') at;
        insert into water_order (gate_id, flow, starts_at, ends_at, ordered)
          values ({GATES}, 100, '{start}', '{start + 744 * HOUR}', 267840000) returning id""")
    first = {"gate_id": GATES, "starts_at": start, "ends_at": start + quarter, "flow": 100}
    timed("a late reading before 2,975 others", "POST", "/readings", first)
    assert call("GET", f"/orders/{order_id}")[1]["fault"] == "nobody"


def check_largest_refusal():
    """The longest refusal, across orders four seconds apart. The first needs 450 of those gaps."""
    gate_id, start = GATES - 1, NOW - 746 * HOUR
    sql(f"""
        insert into water_order (gate_id, flow, starts_at, ends_at, ordered)
        select {gate_id}, 100, at, at + interval '1 hour', 360000
        from generate_series('{start}'::timestamptz, '{start + 743 * HOUR}', '3604 s') at""")
    late = start + HOUR / 2
    reading = {"gate_id": gate_id, "starts_at": late, "ends_at": late + 744 * HOUR, "flow": 0}
    reading["turned_away_flow"] = 10**7
    credits = timed("the largest refusal, across 743 orders", "POST", "/readings", reading)["credits"]
    assert [credit["turned_away"] for credit in credits] == [360000] * 743


def check_orders():
    order = {"gate_id": 1, "flow": 100, "starts_at": NOW + 900 * HOUR, "hours": 744}
    timed("the longest order", "POST", "/orders", order)

    # There's room for ten of these, whichever they are.
    def place(gate_id):
        return call("POST", "/orders", {**order, "gate_id": gate_id, "flow": 9990})[0]

    with ThreadPoolExecutor(16) as pool:
        statuses = sorted(pool.map(place, range(2, 42)))
    assert statuses == [201] * 10 + [409] * 30, statuses


def check_makeups():
    sql(f"""
        insert into water_order (gate_id, flow, starts_at, ends_at, ordered, review_at)
        select id, 100, '{NOW - 40 * HOUR}', '{NOW - 30 * HOUR}', 3600000, now()
        from gate where id between 2 and {SHORT_GATES + 1}""")
    offered = "select count(*) from makeup where status = 'offered'"
    wait_for(f"{SHORT_GATES} offers", 240, lambda: sql(offered) == str(SHORT_GATES))

    owed = timed("what's owed along the canal", "GET", "/canals/1/owed")
    assert (owed["owed"], owed["without_makeup"]) == (SHORT_GATES * 3600000, 0)

    # The database checks this one against every run that it overlaps, since some are makeups.
    gate = call("POST", "/gates", {"section_id": DEPTH, "farmer_id": 2, "name": "new"})[1]
    order = {"gate_id": gate["id"], "flow": 1, "starts_at": NOW + 2 * HOUR, "hours": 744}
    timed("the longest order, beside the makeups", "POST", "/orders", order)

    timed("a cut that moves every makeup", "PUT", "/sections/1/capacity", {"capacity": 3000})
    wait_for("the new offers", 240, lambda: sql(offered) == str(SHORT_GATES))
    assert sql("""
        with run as (
          select starts_at, ends_at, flow, false as is_makeup from water_order where ends_at > now()
          union all select starts_at, ends_at, flow, true from makeup where status = 'offered'),
        steps as (
          select starts_at as at, flow, is_makeup::int as makeups from run
          union all select ends_at, -flow, -is_makeup::int from run),
        levels as (
          select sum(flow) over (order by at) as flow, sum(makeups) over (order by at) as makeups
          from steps)
        select max(flow) <= 3000 from levels where makeups > 0""") == "t"


def check_bills():
    prices = {"ordered_price": 100000, "unordered_price": 100000}
    timed("closing a month", "POST", f"/months/{MONTH:%Y-%m}/close", prices)
    bill = timed("a farmer's bills", "GET", "/bills?farmer_id=3")["items"][0]
    assert (bill["unordered"], bill["total"]) == (1800000, 180000)
    assert sql("select count(*) from bill where farmer_id > 2") == str(GATES - 1)


with running_server():
    load_district()
    load_readings()
    longest = check_busiest_gate()
    check_finest_readings()
    check_largest_refusal()
    check_orders()
    check_makeups()
    check_bills()
    timed("voiding the largest reading", "POST", f"/readings/{longest}/void")
