#!/usr/bin/env python3
"""Changes the capacity of a large canal on which every gate has been offered a makeup."""
from district import GATES, NOW, load_district, running_server, sql, timed


def load_makeups():
    """Each gate's order was dry, and its makeup is to follow the gate's next order.

    The database's rules are off meanwhile, since they'd take minutes to check each row in turn.
    """
    sql(f"""
        alter table water_order disable trigger user;
        alter table makeup disable trigger user;
        with dry as (
          insert into water_order (gate_id, flow, starts_at, ends_at, ordered, status)
          select id, 100, at, at + interval '10 hours', 3600000, 'settled'
          from gate, lateral (select '{NOW}'::timestamptz - interval '40 hours') as start (at)
          where id <= {GATES}
          returning *)
        insert into makeup (order_id, gate_id, flow, starts_at, ends_at)
          select id, gate_id, flow, starts_at + delay, ends_at + delay
          from dry, lateral (select interval '76 hours' + gate_id * interval '4 min') as later (delay);
        alter table water_order enable trigger user;
        alter table makeup enable trigger user;
        analyze water_order, makeup""")


def set_capacity(what, capacity):
    """Returns how many makeups are then on offer."""
    timed(what, "PUT", "/sections/1/capacity", {"capacity": capacity})
    return int(sql("select count(*) from makeup where status = 'offered'"))


with running_server():
    load_district()
    load_makeups()
    assert set_capacity("a cut that leaves room for every makeup", 50000) == GATES
    assert set_capacity("a breach", 0) == 0
