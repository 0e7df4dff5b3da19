"""The hard case of a heavily booked canal, in which no order or section can be passed over."""
from support.district import DRY_DAYS, GATES, HOUR, NOW, OTHER_GATE, SEASON
from support.district import add_gate, count_offers, load_district, load_makeups, load_season, timed
from support.district import sql, wait_for


def add_debt(gate_id, flow):
    return int(sql(f"""
        insert into water_order (gate_id, flow, starts_at, ends_at, ordered, status)
        values ({gate_id}, {flow}, '{NOW - 40 * HOUR}', '{NOW - 30 * HOUR}', {flow * 36000}, 'settled')
        returning id"""))


def check_longest_unasked_offer(gate_id, flow, not_before, starts_at):
    order_id = sql(f"""
        insert into water_order (gate_id, flow, starts_at, ends_at, ordered, asked_not_before, review_at)
        values ({gate_id}, {flow}, '{NOW - 774 * HOUR}', '{NOW - 30 * HOUR}', {flow * 744 * 3600},
          '{not_before}', now())
        returning id""")
    offered = f"select litres from makeup where order_id = {order_id} and starts_at = '{starts_at}'"
    wait_for("the longest unasked offer", 60, lambda: sql(offered) == str(flow * 744 * 3600))


def head_peak():
    """The most that the head carries while a makeup runs."""
    return int(sql(f"""
        select max(flow) from (
          select sum(sign * flow) over (order by at) as flow,
            sum(sign * makeups) over (order by at) as makeups
          from (
            select starts_at, ends_at, flow, 0 as makeups from water_order where gate_id <> {OTHER_GATE}
            union all select starts_at, ends_at, flow, 1 from makeup where status = 'offered') run,
            lateral (values (starts_at, 1), (ends_at, -1)) step (at, sign)) level
        where makeups > 0"""))


def check_narrowing_canal(depth, days):
    """No order or section can be passed over here. Each section is sized for the gates that it feeds,
    and there are offers all through the season."""
    load_district(depth)
    load_makeups(f"""
        '{SEASON + 12 * HOUR}'::timestamptz
          + ((gate_id + week * {days // DRY_DAYS}) % {days} * 86400 + gate_id * 43) * interval '1 s'""")
    load_season(days)
    narrowest = 100 * GATES // depth + 1000
    sql(f"""
        alter table section disable trigger user;
        update section set capacity = {narrowest} + 20 * {GATES // depth} * ({depth} - id) where canal_id = 1;
        alter table section enable trigger user""")
    start = SEASON + 24 * HOUR

    # This one needs all of the last section, so it has to wait for the end of the season.
    widest = {"order_id": add_debt(add_gate(depth), narrowest), "not_before": start}
    offer = timed("an offer after the whole season", "POST", "/makeups", widest)
    assert sql(f"""
        select max(ends_at) = '{offer["starts_at"]}'
        from (select gate_id, ends_at from water_order where gate_id <> {OTHER_GATE}
          union all select gate_id, ends_at from makeup where id <> {offer["id"]}) run
          join gate on gate.id = gate_id
        where section_id = {depth}""") == "t"

    longest = {"order_id": add_debt(add_gate(depth), 100), "flow": 1, "not_before": start}
    assert timed("the longest makeup", "POST", "/makeups", longest)["litres"] == 744 * 3600
    check_longest_unasked_offer(add_gate(depth), narrowest, start, offer["ends_at"])
    order = {"gate_id": add_gate(depth), "flow": 1, "starts_at": start, "hours": 744}
    timed("the longest order", "POST", "/orders", order)

    # This gate fills the canal for an hour in each week.
    flooded = add_gate(depth + 1)
    sql(f"""
        insert into water_order (gate_id, flow, starts_at, ends_at, ordered)
        select {flooded}, 100000, at, at + interval '1 hour', 360000000
        from generate_series('{start}'::timestamptz, '{SEASON + (days - 1) * 24 * HOUR}', '168 h') at""")
    in_the_way = sql(f"""
        select distinct makeup.id from makeup join water_order flood on flood.gate_id = {flooded}
        where makeup.starts_at < flood.ends_at and flood.starts_at < makeup.ends_at order by 1""")
    timed("a move among the offers", "PUT", f"/gates/{flooded}/section", {"section_id": depth})
    assert sql("select id from makeup where status = 'withdrawn' order by 1") == in_the_way

    capacity = head_peak() - 200
    timed("a cut that leaves room for some", "PUT", "/sections/1/capacity", {"capacity": capacity})
    assert capacity - 100 < head_peak() <= capacity
    timed("a breach", "PUT", "/sections/1/capacity", {"capacity": 0})
    assert count_offers() == 0
