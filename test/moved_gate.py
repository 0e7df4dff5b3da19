#!/usr/bin/env python3
"""Moves a fully booked gate to the end of a large canal, on which every gate has makeups."""
from support.district import DEPTH, DRY_DAYS, GATES, NOW
from support.district import call, load_district, load_makeups, running_server, sql, timed, wait_for

DEBTS = 20000
SPUR = DEPTH + 2


def add_busy_gate(flow, debts):
    """It's on a spur of the other canal. It has an order in each hour of the coming year."""
    gate_id = call("POST", "/gates", {"section_id": SPUR, "farmer_id": 2, "name": "busy"})[1]["id"]
    sql(f"""
        alter table water_order disable trigger user;
        insert into water_order (gate_id, flow, starts_at, ends_at, ordered, status)
          select {gate_id}, {flow}, at, at + interval '1 hour', {flow} * 3600::bigint,
            case when at > now() then 'booked' else 'settled' end
          from generate_series({-debts - 24}, 366 * 24) n,
            lateral (select '{NOW}'::timestamptz + n * interval '1 hour') as start (at)
          where n not between -24 and 1;
        alter table water_order enable trigger user;
        analyze water_order""")
    return gate_id


def move(what, gate_id, section_id):
    """Returns how many makeups have then been withdrawn."""
    timed(what, "PUT", f"/gates/{gate_id}/section", {"section_id": section_id})
    return int(sql("select count(*) from makeup where status = 'withdrawn'"))


with running_server():
    load_district()
    load_makeups()
    call("POST", "/sections", {"canal_id": 2, "name": "spur", "capacity": 10**7})
    call("PUT", "/canals/1/terms", {"shortest_makeup": 61, "payoff_price": 50})

    small = add_busy_gate(1, DEBTS)
    assert move(f"a move that fits, with {DEBTS:,} small debts", small, DEPTH) == 0
    wait_for("the rest of its debts", 240, lambda: sql("select count(sweep_at) from canal") == "0")
    assert sql("select count(*) from payoff") == str(DEBTS)
    assert move("a move off the canal", small, SPUR) == 0

    large = add_busy_gate(100000, 0)
    assert move("a move that pushes out every makeup", large, DEPTH) == GATES * DRY_DAYS
