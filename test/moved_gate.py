#!/usr/bin/env python3
"""Moves a fully booked gate to the end of a large canal, on which every gate has makeups."""
from support.district import DEPTH, DRY_DAYS, GATES, NOW, add_gate, load_district, load_makeups
from support.district import set_terms, timed, wait_for_sweep
from support.rows import DAY, HOUR, insert_debts, insert_orders, load_unchecked
from support.server import call, running_server, sql

DEBTS = 20000
SPUR = DEPTH + 2


def add_busy_gate(flow, debts):
    """It's on a spur of the other canal. It has an order in each hour of the coming year."""
    gate_id = add_gate(SPUR)
    load_unchecked(
        ["water_order"],
        insert_debts(gate_id, NOW - DAY - debts * HOUR, HOUR, flow=flow, count=debts),
        insert_orders(gate_id, NOW + 2 * HOUR, HOUR, flow=flow, count=366 * 24 - 1),
    )
    return gate_id


def move(what, gate_id, section_id):
    """Returns how many makeups have then been withdrawn."""
    timed(what, "PUT", f"/gates/{gate_id}/section", {"section_id": section_id})
    return int(sql("select count(*) from makeup where status = 'withdrawn'"))


with running_server():
    load_district()
    load_makeups()
    call("POST", "/sections", {"canal_id": 2, "name": "spur", "capacity": 10**7})
    set_terms("terms", shortest_makeup=61, payoff_price=50)

    small = add_busy_gate(1, DEBTS)
    assert move(f"a move that fits, with {DEBTS:,} small debts", small, DEPTH) == 0
    wait_for_sweep()
    assert sql("select count(*) from payoff") == str(DEBTS)
    assert move("a move off the canal", small, SPUR) == 0

    large = add_busy_gate(100000, 0)
    assert move("a move that pushes out every makeup", large, DEPTH) == GATES * DRY_DAYS
