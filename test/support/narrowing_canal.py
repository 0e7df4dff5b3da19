"""The hard case of a heavily booked canal, in which no order or section can be passed over."""
from support.district import DRY_DAYS, GATES, NOW, OTHER_GATE, SEASON, add_gate, count_offers
from support.district import head_peak, load_district, load_makeups, load_season, timed
from support.rows import HOUR, WEEK, add_one, insert_debts, insert_orders, load_unchecked
from support.server import sql, wait_for


def add_debt(gate_id, flow):
    return add_one(insert_debts(gate_id, NOW - 40 * HOUR, 10 * HOUR, flow=flow))


def check_longest_unasked_offer(gate_id, flow, not_before, starts_at):
    order_id = add_one(insert_orders(
        gate_id, NOW - 774 * HOUR, 744 * HOUR, flow, asked_not_before=f"'{not_before}'", review_at="now()"
    ))
    offered = f"select litres from makeup where order_id = {order_id} and starts_at = '{starts_at}'"
    wait_for("the longest unasked offer", 60, lambda: sql(offered) == str(flow * 744 * 3600))


def check_narrowing_canal(depth, days):
    """No order or section can be passed over here. Each section is sized for the gates that it feeds,
    and there are offers all through the season."""
    load_district(depth)
    load_makeups(f"""
        '{SEASON + 12 * HOUR}'::timestamptz
          + ((gate_id + nth * {days // DRY_DAYS}) % {days} * 86400 + gate_id * 43) * interval '1 s'""")
    load_season(days)
    narrowest = 100 * GATES // depth + 1000
    load_unchecked(["section"], f"""
        update section set capacity = {narrowest} + 20 * {GATES // depth} * ({depth} - id)
        where canal_id = 1""")
    start = SEASON + 24 * HOUR

    # This one needs all of the last section, so it has to wait for the end of the season.
    widest = {"order_id": add_debt(add_gate(depth), narrowest), "not_before": start}
    offer = timed("an offer after the whole season", "POST", "/makeups", widest)
    assert sql(f"""
        select max(ends_at) = '{offer["starts_at"]}'
        from (select gate_id, ends_at from water_order where gate_id <> {OTHER_GATE}
          union all select gate_id, ends_at from makeup where id <> {offer["id"]}) run
          join gate on gate.id = gate_id
        where section_id = {depth}""") == "t"

    longest = {"order_id": add_debt(add_gate(depth), 100), "flow": 1, "not_before": start}
    assert timed("the longest makeup", "POST", "/makeups", longest)["litres"] == 744 * 3600
    check_longest_unasked_offer(add_gate(depth), narrowest, start, offer["ends_at"])
    order = {"gate_id": add_gate(depth), "flow": 1, "starts_at": start, "hours": 744}
    timed("the longest order", "POST", "/orders", order)

    # This gate fills the canal for an hour in each week.
    flooded = add_gate(depth + 1)
    sql(insert_orders(flooded, start, HOUR, flow=100000, count=len(range(1, days, 7)), every=WEEK))
    in_the_way = sql(f"""
        select distinct makeup.id from makeup join water_order flood on flood.gate_id = {flooded}
        where makeup.starts_at < flood.ends_at and flood.starts_at < makeup.ends_at order by 1""")
    timed("a move among the offers", "PUT", f"/gates/{flooded}/section", {"section_id": depth})
    assert sql("select id from makeup where status = 'withdrawn' order by 1") == in_the_way

    capacity = head_peak() - 200
    timed("a cut that leaves room for some", "PUT", "/sections/1/capacity", {"capacity": capacity})
    assert capacity - 100 < head_peak() <= capacity
    timed("a breach", "PUT", "/sections/1/capacity", {"capacity": 0})
    assert count_offers() == 0
