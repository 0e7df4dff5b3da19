"""A heavily booked canal whose sections have room to spare, with its offers before the season."""
from support.district import DRY_DAYS, GATES, HOUR, NOW
from support.district import add_gate, count_offers, load_district, load_makeups, load_season, timed
from support.district import sql, wait_for


def check_short_order_is_offered(gate_id):
    order_id = sql(f"""
        insert into water_order (gate_id, flow, starts_at, ends_at, ordered, review_at)
        values ({gate_id}, 100, '{NOW - 31 * HOUR}', '{NOW - 25 * HOUR}', 2160000, now()) returning id""")
    offered = f"select litres from makeup where order_id = {order_id}"
    wait_for("an unasked offer", 60, lambda: sql(offered) == "2160000")


def check_wide_canal(depth, days):
    load_district(depth)
    load_makeups()
    load_season(days)

    # `timed` goes on writing at the other canal's first gate, so this moves a second.
    timed("moving an idle gate", "PUT", f"/gates/{add_gate(depth + 1)}/section", {"section_id": depth})
    assert count_offers() == GATES * DRY_DAYS

    declined = timed("declining an offer", "POST", "/makeups/1/decline")
    timed("asking for another", "POST", "/makeups", {"order_id": declined["order_id"]})
    check_short_order_is_offered(1)
    assert count_offers() == GATES * DRY_DAYS + 1

    timed("a breach", "PUT", "/sections/1/capacity", {"capacity": 0})
    assert count_offers() == 0
