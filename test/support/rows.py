"""Statements that add rows in bulk, or in the past, which the API can't do."""
import datetime as dt

from support.server import sql

SECOND, MINUTE, HOUR, DAY, WEEK = (dt.timedelta(seconds=n) for n in [1, 60, 3600, 86400, 604800])


def runs(gates, first, length, flow, count, every, stagger):
    """At each gate, `count` runs begin `every` so often from `first`, later by `stagger` times the
    gate's id. `gates` is one id or a range of them."""
    ids = gates if isinstance(gates, range) else [gates]
    return f"""(
        select gate_id, {flow} as flow, {flow * (length // SECOND)} as litres,
          starts_at, starts_at + interval '{length // SECOND} s' as ends_at
        from generate_series(0, {count - 1}) n, generate_series({ids[0]}, {ids[-1]}) gate_id, lateral (
          select '{first}'::timestamptz
            + n * interval '{every // SECOND} s' + gate_id * interval '{stagger // SECOND} s'
        ) start (starts_at)
        order by n, gate_id) run"""


def insert_orders(gates, first, length, flow=100, count=1, every=HOUR, stagger=0 * SECOND, **others):
    """An order for each of the `runs`. `others` has the SQL for any more columns."""
    return f"""
        insert into water_order (gate_id, flow, starts_at, ends_at, {", ".join(["ordered", *others])})
        select gate_id, flow, starts_at, ends_at, {", ".join(["litres", *others.values()])}
        from {runs(gates, first, length, flow, count, every, stagger)}"""


def insert_debts(gates, first, length, **options):
    """Settled orders that got no water."""
    return insert_orders(gates, first, length, status="'settled'", **options)


def insert_offers(starts_at, where="true"):
    """An offer for all of each debt. In the SQL for `starts_at` and `where`, `nth` numbers a gate's
    debts from 0, newest first."""
    return f"""
        insert into makeup (order_id, gate_id, flow, starts_at, ends_at)
        select id, gate_id, flow, at, at + (ends_at - starts_at)
        from (
          select *, rank() over (partition by gate_id order by starts_at desc) - 1 as nth
          from water_order where status = 'settled'
        ) debt, lateral (select {starts_at}) start (at)
        where {where}"""


def insert_unordered_readings(gates, first, length, count):
    """Readings of 100 L/s, each of which begins as the last one ends."""
    return f"""
        insert into reading
          (gate_id, starts_at, ends_at, flow, turned_away_flow, measured, unordered, recorded_by)
        select gate_id, starts_at, ends_at, flow, 0, litres, litres, 1
        from {runs(gates, first, length, 100, count, length, 0 * SECOND)}"""


def add_one(insert):
    """Returns the new row's id."""
    return int(sql(f"{insert} returning id"))


def load_unchecked(tables, *statements):
    """Runs one transaction with the tables' rules off, since checking each row would take minutes."""
    off = [f"alter table {table} disable trigger user" for table in tables]
    on = [f"alter table {table} enable trigger user" for table in tables]
    sql(";".join([*off, *statements, *on, f"analyze {', '.join(tables)}"]))
