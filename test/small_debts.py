#!/usr/bin/env python3
"""Gives terms to a large canal with a season of small debts, and bills their payoffs."""
import datetime as dt

from support.district import GATES, HOUR, NOW, call, load_district, running_server, sql, timed, wait_for

DAYS = 10
MONTH = (NOW.replace(day=1, hour=0) - dt.timedelta(days=70)).replace(day=1)


def load_debts():
    """Each gate had a dry hour on each of the month's first days, and has a makeup for the last.

    Half of the gates are one farmer's. The database's rules are off meanwhile, since they'd take
    minutes to check each row in turn.
    """
    sql(f"""
        alter table water_order disable trigger user;
        alter table makeup disable trigger user;
        alter table gate disable trigger user;
        update gate set farmer_id = 2 where id <= {GATES // 2};
        with dry as (
          insert into water_order (gate_id, flow, starts_at, ends_at, ordered, status)
          select id, 100, at, at + interval '1 hour', 360000, 'settled'
          from gate, generate_series('{MONTH}'::timestamptz, '{MONTH + (DAYS - 1) * 24 * HOUR}', '24 h') at
          where id <= {GATES}
          returning *)
        insert into makeup (order_id, gate_id, flow, starts_at, ends_at)
          select id, gate_id, flow, at, at + interval '1 hour'
          from dry, lateral (
            select '{NOW + 36 * HOUR}'::timestamptz + gate_id * interval '4 min') as start (at)
          where starts_at = '{MONTH + (DAYS - 1) * 24 * HOUR}';
        alter table water_order enable trigger user;
        alter table makeup enable trigger user;
        alter table gate enable trigger user;
        analyze gate, water_order, makeup""")


def set_terms(what, shortest_makeup):
    """Returns what's then owed along the canal."""
    terms = {"shortest_makeup": shortest_makeup, "payoff_price": 100000}
    timed(what, "PUT", "/canals/1/terms", terms)
    wait_for("the rest of its debts", 240, lambda: sql("select count(sweep_at) from canal") == "0")
    return timed("what's owed along the canal", "GET", "/canals/1/owed")["owed"]


def check_bills():
    prices = {"ordered_price": 1, "unordered_price": 1}
    timed("closing their month", "POST", f"/months/{MONTH:%Y-%m}/close", prices)
    assert sql(f"select count(*) from bill where total = {-36000 * DAYS}") == str(GATES // 2)
    assert call("GET", "/bills?farmer_id=2")[1]["items"][0]["total"] == -36000 * DAYS * GATES // 2
    payoffs = timed("a page of payoffs", "GET", "/payoffs?limit=200")["items"]
    assert [payoff["credited"] for payoff in payoffs] == [36000] * 200


def check_busiest_gate():
    """The longest reading, across an order in each of its hours, and each is left a little short."""
    start = NOW - 745 * HOUR
    sql(f"""
        insert into water_order (gate_id, flow, starts_at, ends_at, ordered)
        select 1, 100, at, at + interval '1 hour', 360000
        from generate_series('{start}'::timestamptz, '{start + 743 * HOUR}', '1 hour') at""")
    reading = {"gate_id": 1, "starts_at": start, "ends_at": start + 744 * HOUR, "flow": 99}
    saved = timed("a reading that leaves 744 small debts", "POST", "/readings", reading)
    timed("voiding it, which leaves 744 more", "POST", f"/readings/{saved['id']}/void")
    timed("a reading that shrinks 1,488 payoffs", "POST", "/readings", {**reading, "flow": 100})
    assert sql("select count(*) from payoff where litres = 0") == "1488"


def check_largest_payoff():
    order_id = sql(f"""
        insert into water_order (gate_id, flow, starts_at, ends_at, ordered, status)
        values (2, 1e7, '{NOW - 800 * HOUR}', '{NOW - 56 * HOUR}', 1e7 * 744 * 3600, 'settled')
        returning id""")
    payoff = timed("the largest payoff", "POST", f"/orders/{order_id}/payoff")
    assert (payoff["litres"], payoff["amount"]) == (10**7 * 744 * 3600, 10**6 * 744 * 3600)


with running_server():
    load_district()
    load_debts()
    assert set_terms("terms that leave every debt standing", 60) == GATES * DAYS * 360000
    assert set_terms(f"terms that pay off {GATES * DAYS:,} debts", 1440) == 0
    assert sql("select count(*) from makeup where status <> 'withdrawn'") == "0"
    check_bills()
    check_busiest_gate()
    check_largest_payoff()
