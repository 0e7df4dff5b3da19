#!/usr/bin/env python3
"""Gives terms to a large canal with a season of small debts, and bills their payoffs."""
from support.district import GATES, MAIN_GATES, MONTH, NOW, close_month, load_district, set_terms
from support.district import timed
from support.rows import DAY, HOUR, add_one, insert_debts, insert_offers, insert_orders
from support.rows import load_unchecked
from support.server import call, running_server, sql

DAYS = 10


def load_debts():
    """Each gate had a dry hour on each of the month's first days, and has a makeup for the last.

    Half of the gates are one farmer's.
    """
    starts_at = f"'{NOW + 36 * HOUR}'::timestamptz + gate_id * interval '4 min'"
    load_unchecked(
        ["water_order", "makeup", "gate"],
        f"update gate set farmer_id = 2 where id <= {GATES // 2}",
        insert_debts(MAIN_GATES, MONTH, HOUR, count=DAYS, every=DAY),
        insert_offers(starts_at, where="nth = 0"),
    )


def owed_after_terms(what, shortest_makeup):
    set_terms(what, shortest_makeup, payoff_price=100000)
    return timed("what's owed along the canal", "GET", "/canals/1/owed")["owed"]


def check_bills():
    close_month("closing their month", price=1)
    assert sql(f"select count(*) from bill where total = {-36000 * DAYS}") == str(GATES // 2)
    assert call("GET", "/bills?farmer_id=2")[1]["items"][0]["total"] == -36000 * DAYS * GATES // 2
    payoffs = timed("a page of payoffs", "GET", "/payoffs?limit=200")["items"]
    assert [payoff["credited"] for payoff in payoffs] == [36000] * 200


def check_busiest_gate():
    """The longest reading, across an order in each of its hours, and each is left a little short."""
    start = NOW - 745 * HOUR
    sql(insert_orders(1, start, HOUR, count=744))
    reading = {"gate_id": 1, "starts_at": start, "ends_at": start + 744 * HOUR, "flow": 99}
    saved = timed("a reading that leaves 744 small debts", "POST", "/readings", reading)
    timed("voiding it, which leaves 744 more", "POST", f"/readings/{saved['id']}/void")
    timed("a reading that shrinks 1,488 payoffs", "POST", "/readings", {**reading, "flow": 100})
    assert sql("select count(*) from payoff where litres = 0") == "1488"


def check_largest_payoff():
    order_id = add_one(insert_debts(2, NOW - 800 * HOUR, 744 * HOUR, flow=10**7))
    payoff = timed("the largest payoff", "POST", f"/orders/{order_id}/payoff")
    assert (payoff["litres"], payoff["amount"]) == (10**7 * 744 * 3600, 10**6 * 744 * 3600)


with running_server():
    load_district()
    load_debts()
    assert owed_after_terms("terms that leave every debt standing", 60) == GATES * DAYS * 360000
    assert owed_after_terms(f"terms that pay off {GATES * DAYS:,} debts", 1440) == 0
    assert sql("select count(*) from makeup where status <> 'withdrawn'") == "0"
    check_bills()
    check_busiest_gate()
    check_largest_payoff()
