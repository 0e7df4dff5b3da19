"""The hard case of a heavily booked canal, in which no order or section can be passed over."""
from support.district import DRY_DAYS, GATES, NOW, OTHER_GATE, SEASON, add_gate, count_offers
from support.district import head_peak, load_district, load_makeups, load_season, timed
from support.rows import DAY, HOUR, WEEK, add_one, insert_debts, insert_orders, load_unchecked
from support.server import sql, wait_for

SECOND_DAY = SEASON + DAY


def narrowest(depth):
    """The capacity of the last section."""
    return 100 * GATES // depth + 1000


def load_narrowing_canal(depth, days):
    """Each section is sized for the gates that it feeds, and there are offers all through the season."""
    load_district(depth)
    load_makeups(f"""
        '{SEASON + 12 * HOUR}'::timestamptz
          + ((gate_id + nth * {days // DRY_DAYS}) % {days} * 86400 + gate_id * 43) * interval '1 s'""")
    load_season(days)
    load_unchecked(["section"], f"""
        update section set capacity = {narrowest(depth)} + 20 * {GATES // depth} * ({depth} - id)
        where canal_id = 1""")


def add_debt(section_id, flow):
    return add_one(insert_debts(add_gate(section_id), NOW - 40 * HOUR, 10 * HOUR, flow=flow))


def check_widest_makeup(depth):
    """It needs all of the last section, so it waits for the end of the season. Returns when it ends."""
    widest = {"order_id": add_debt(depth, narrowest(depth)), "not_before": SECOND_DAY}
    offer = timed("an offer after the whole season", "POST", "/makeups", widest)
    assert sql(f"""
        select max(ends_at) = '{offer["starts_at"]}'
        from (select gate_id, ends_at from water_order where gate_id <> {OTHER_GATE}
          union all select gate_id, ends_at from makeup where id <> {offer["id"]}) run
          join gate on gate.id = gate_id
        where section_id = {depth}""") == "t"
    return offer["ends_at"]


def check_longest_makeup(depth):
    longest = {"order_id": add_debt(depth, 100), "flow": 1, "not_before": SECOND_DAY}
    assert timed("the longest makeup", "POST", "/makeups", longest)["litres"] == 744 * 3600


def check_longest_unasked_offer(depth, starts_at):
    flow = narrowest(depth)
    order_id = add_one(insert_orders(
        add_gate(depth), NOW - 774 * HOUR, 744 * HOUR, flow,
        asked_not_before=f"'{SECOND_DAY}'", review_at="now()",
    ))
    offered = f"select litres from makeup where order_id = {order_id} and starts_at = '{starts_at}'"
    wait_for("the longest unasked offer", 60, lambda: sql(offered) == str(flow * 744 * 3600))


def check_longest_order(depth):
    order = {"gate_id": add_gate(depth), "flow": 1, "starts_at": SECOND_DAY, "hours": 744}
    timed("the longest order", "POST", "/orders", order)


def check_move(depth, days):
    """The gate comes from the other canal, and fills this one for an hour in each week."""
    flooded, weeks = add_gate(depth + 1), len(range(1, days, 7))
    sql(insert_orders(flooded, SECOND_DAY, HOUR, flow=100000, count=weeks, every=WEEK))
    in_the_way = sql(f"""
        select distinct makeup.id from makeup join water_order flood on flood.gate_id = {flooded}
        where makeup.starts_at < flood.ends_at and flood.starts_at < makeup.ends_at order by 1""")
    timed("a move among the offers", "PUT", f"/gates/{flooded}/section", {"section_id": depth})
    assert sql("select id from makeup where status = 'withdrawn' order by 1") == in_the_way


def check_cut():
    capacity = head_peak() - 200
    timed("a cut that leaves room for some", "PUT", "/sections/1/capacity", {"capacity": capacity})
    assert capacity - 100 < head_peak() <= capacity


def check_breach():
    timed("a breach", "PUT", "/sections/1/capacity", {"capacity": 0})
    assert count_offers() == 0


def check_narrowing_canal(depth, days):
    load_narrowing_canal(depth, days)
    widest_ends_at = check_widest_makeup(depth)
    check_longest_makeup(depth)
    check_longest_unasked_offer(depth, starts_at=widest_ends_at)
    check_longest_order(depth)
    check_move(depth, days)
    check_cut()
    check_breach()
