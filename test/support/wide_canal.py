"""A heavily booked canal whose sections have room to spare, with its offers before the season."""
from support.district import DRY_DAYS, GATES, NOW, add_gate, count_offers, load_district
from support.district import load_makeups, load_season, timed
from support.rows import HOUR, add_one, insert_orders
from support.server import sql, wait_for


def check_short_order_is_offered(gate_id):
    order_id = add_one(insert_orders(gate_id, NOW - 31 * HOUR, 6 * HOUR, review_at="now()"))
    offered = f"select litres from makeup where order_id = {order_id}"
    wait_for("an unasked offer", 60, lambda: sql(offered) == "2160000")


def check_wide_canal(depth, days):
    load_district(depth)
    load_makeups()
    load_season(days)

    # `timed` goes on writing at the other canal's first gate, so this moves a second.
    timed("moving an idle gate", "PUT", f"/gates/{add_gate(depth + 1)}/section", {"section_id": depth})
    assert count_offers() == GATES * DRY_DAYS

    declined = timed("declining an offer", "POST", "/makeups/1/decline")
    timed("asking for another", "POST", "/makeups", {"order_id": declined["order_id"]})
    check_short_order_is_offered(1)
    assert count_offers() == GATES * DRY_DAYS + 1

    timed("a breach", "PUT", "/sections/1/capacity", {"capacity": 0})
    assert count_offers() == 0
