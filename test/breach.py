#!/usr/bin/env python3
"""Changes the capacity of a large canal on which every gate has been offered makeups."""
from district import GATES, NOW, load_district, running_server, sql, timed

DRY_DAYS = 3


def load_makeups():
    """Each gate's last orders were dry, and a makeup is to follow each of its next ones.

    The database's rules are off meanwhile, since they'd take minutes to check each row in turn.
    """
    sql(f"""
        alter table water_order disable trigger user;
        alter table makeup disable trigger user;
        with dry as (
          insert into water_order (gate_id, flow, starts_at, ends_at, ordered, status)
          select id, 100, at, at + interval '10 hours', 3600000, 'settled'
          from gate, generate_series(1, {DRY_DAYS}) n,
            lateral (select '{NOW}'::timestamptz - (24 + n * 24) * interval '1 hour') as start (at)
          where id <= {GATES}
          returning *)
        insert into makeup (order_id, gate_id, flow, starts_at, ends_at)
          select id, gate_id, flow, at, at + interval '10 hours'
          from (select *, rank() over (partition by gate_id order by id) - 1 as week from dry) dry,
            lateral (
              select '{NOW}'::timestamptz + (36 + week * 168) * interval '1 hour'
                + gate_id * interval '4 min'
            ) as start (at);
        alter table water_order enable trigger user;
        alter table makeup enable trigger user;
        analyze water_order, makeup""")


def set_capacity(what, capacity):
    """Returns how many makeups are then on offer."""
    timed(what, "PUT", "/sections/1/capacity", {"capacity": capacity})
    return int(sql("select count(*) from makeup where status = 'offered'"))


def check_reports():
    along = timed("what's owed along the canal", "GET", "/canals/1/owed")
    total = timed("what's owed on every canal", "GET", "/owed")["items"][0]
    for report in [along, total]:
        assert (report["owed"], report["without_makeup"]) == (GATES * DRY_DAYS * 3600000, 0)


with running_server():
    load_district()
    load_makeups()
    check_reports()
    assert set_capacity("a cut that leaves room for every makeup", 50000) == GATES * DRY_DAYS
    assert set_capacity("a breach", 0) == 0
