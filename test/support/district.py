"""A large district for the built server to serve, and what the scripts ask of it."""
import datetime as dt
import itertools
import threading
import time
from concurrent.futures import ThreadPoolExecutor

from support.rows import DAY, HOUR, MINUTE, SECOND, WEEK, insert_debts, insert_offers, insert_orders
from support.rows import load_unchecked
from support.server import call, sql, wait_for

GATES, DEPTH, DRY_DAYS = 2000, 50, 3
MAIN_GATES, OTHER_GATE = range(1, GATES + 1), GATES + 1
NOW = dt.datetime.now(dt.timezone.utc).replace(minute=0, second=0, microsecond=0)
SEASON = NOW + 40 * DAY

# The start of a month that can be closed, and that ended before the scripts' other readings.
MONTH = (NOW.replace(day=1, hour=0) - 70 * DAY).replace(day=1)

turns = itertools.count()


def write_elsewhere(is_done):
    """A farmer and a rider keep working on another canal, and are never refused."""
    run, minute = {"gate_id": OTHER_GATE, "flow": 1}, HOUR / 60
    while not is_done.wait(0.1):
        turn = next(turns)
        start = NOW - 100 * HOUR + turn * minute
        for path, body in [
            ("/orders", {**run, "starts_at": NOW + (4000 + turn) * HOUR, "hours": 1}),
            ("/readings", {**run, "starts_at": start, "ends_at": start + minute}),
        ]:
            status, reply = call("POST", path, body)
            assert status == 201, (path, status, reply)


def timed(what, method, path, body=None):
    """However long a request takes, it has to succeed while others are writing."""
    began, is_done = time.monotonic(), threading.Event()
    with ThreadPoolExecutor(1) as pool:
        others = pool.submit(write_elsewhere, is_done)
        try:
            status, reply = call(method, path, body)
        finally:
            is_done.set()
        print(f"{time.monotonic() - began:6.2f} s  {what}", flush=True)
        others.result()
    assert status in (200, 201), (what, status, reply)
    return reply


def load_district(depth=DEPTH):
    """One long canal, where each gate has five orders to come, and another with one idle gate."""
    orders = insert_orders(
        MAIN_GATES, NOW + DAY, 12 * HOUR, count=5, every=WEEK, stagger=4 * MINUTE, review_at="ends_at"
    )
    sql(f"""
        insert into account (name, role) select 'farmer', 'farmer' from generate_series(1, {GATES});
        insert into canal (name) values ('Main');
        insert into section (canal_id, name, capacity, above)
          select 1, 'reach', 100000, array(select generate_series(1, n - 1))
          from generate_series(1, {depth}) n;
        insert into gate (section_id, farmer_id, name)
          select {depth} - (n - 1) % {depth}, n + 1, 'gate' from generate_series(1, {GATES}) n;
        {orders};
        insert into canal (name) values ('Other');
        insert into section (canal_id, name, capacity, above) values (2, 'reach', 1, '{{}}');
        insert into gate (section_id, farmer_id, name) values ({depth + 1}, 2, 'gate');
        analyze gate, section, water_order""")


AFTER_EACH_ORDER = f"""
    '{NOW}'::timestamptz + (36 + nth * 168) * interval '1 hour' + gate_id * interval '4 min'"""


def load_makeups(starts_at=AFTER_EACH_ORDER):
    """Each gate's last orders were dry, and a makeup is to follow each of its next ones."""
    debts = insert_debts(MAIN_GATES, NOW - 2 * DAY, 10 * HOUR, count=DRY_DAYS, every=-DAY)
    load_unchecked(["water_order", "makeup"], debts, insert_offers(starts_at))


def load_season(days):
    """Each gate books 20 L/s for 12 hours a day. No two of those start in the same second."""
    orders = insert_orders(
        MAIN_GATES, SEASON, 12 * HOUR, flow=20, count=days, every=DAY, stagger=43 * SECOND,
        review_at="ends_at",
    )
    load_unchecked(["water_order"], orders)


def add_gate(section_id):
    return call("POST", "/gates", {"section_id": section_id, "farmer_id": 2, "name": "new"})[1]["id"]


def set_terms(what, shortest_makeup, payoff_price):
    terms = {"shortest_makeup": shortest_makeup, "payoff_price": payoff_price}
    timed(what, "PUT", "/canals/1/terms", terms)
    wait_for_sweep()


def wait_for_sweep():
    wait_for("the rest of its debts", 240, lambda: sql("select count(sweep_at) from canal") == "0")


def close_month(what, price):
    prices = {"ordered_price": price, "unordered_price": price}
    timed(what, "POST", f"/months/{MONTH:%Y-%m}/close", prices)


def count_offers():
    return int(sql("select count(*) from makeup where status = 'offered'"))


def head_peak():
    """The most that the head carries while a makeup runs."""
    return int(sql(f"""
        select max(flow) from (
          select sum(sign * flow) over (order by at) as flow,
            sum(sign * makeups) over (order by at) as makeups
          from (
            select starts_at, ends_at, flow, 0 as makeups from water_order where gate_id <> {OTHER_GATE}
            union all select starts_at, ends_at, flow, 1 from makeup where status = 'offered') run,
            lateral (values (starts_at, 1), (ends_at, -1)) step (at, sign)) level
        where makeups > 0"""))
