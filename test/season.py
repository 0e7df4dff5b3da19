"""What the scripts about heavily booked canals share."""
from district import DRY_DAYS, GATES, HOUR, NOW, OTHER_GATE
from district import call, count_offers, load_district, load_makeups, sql, timed, wait_for

SEASON = NOW + 40 * 24 * HOUR


def load_season(days):
    """Each gate books 20 L/s for 12 hours a day. No two of those start in the same second."""
    sql(f"""
        alter table water_order disable trigger user;
        insert into water_order (gate_id, flow, starts_at, ends_at, ordered, review_at)
          select id, 20, at, at + interval '12 hours', 864000, at + interval '12 hours'
          from generate_series(0, {days - 1}) day, gate, lateral (
            select '{SEASON}'::timestamptz + (day * 86400 + id * 43) * interval '1 s') as start (at)
          where id <= {GATES};
        alter table water_order enable trigger user;
        analyze water_order""")


def check_short_order_is_offered(gate_id):
    order_id = sql(f"""
        insert into water_order (gate_id, flow, starts_at, ends_at, ordered, review_at)
        values ({gate_id}, 100, '{NOW - 31 * HOUR}', '{NOW - 25 * HOUR}', 2160000, now()) returning id""")
    offered = f"select litres from makeup where order_id = {order_id}"
    wait_for("an unasked offer", 60, lambda: sql(offered) == "2160000")


def check_booked_canal(depth, days):
    load_district(depth)
    load_makeups()
    load_season(days)

    # `timed` goes on writing at the other canal's first gate, so this moves a second.
    timed("moving an idle gate", "PUT", f"/gates/{add_gate(depth + 1)}/section", {"section_id": depth})
    assert count_offers() == GATES * DRY_DAYS

    declined = timed("declining an offer", "POST", "/makeups/1/decline")
    timed("asking for another", "POST", "/makeups", {"order_id": declined["order_id"]})
    check_short_order_is_offered(1)
    assert count_offers() == GATES * DRY_DAYS + 1

    timed("a breach", "PUT", "/sections/1/capacity", {"capacity": 0})
    assert count_offers() == 0


def add_gate(section_id):
    return call("POST", "/gates", {"section_id": section_id, "farmer_id": 2, "name": "new"})[1]["id"]


def add_debt(gate_id, flow):
    return int(sql(f"""
        insert into water_order (gate_id, flow, starts_at, ends_at, ordered, status)
        values ({gate_id}, {flow}, '{NOW - 40 * HOUR}', '{NOW - 30 * HOUR}', {flow * 36000}, 'settled')
        returning id"""))


def check_longest_unasked_offer(gate_id, flow, not_before, starts_at):
    order_id = sql(f"""
        insert into water_order (gate_id, flow, starts_at, ends_at, ordered, asked_not_before, review_at)
        values ({gate_id}, {flow}, '{NOW - 774 * HOUR}', '{NOW - 30 * HOUR}', {flow * 744 * 3600},
          '{not_before}', now())
        returning id""")
    offered = f"select litres from makeup where order_id = {order_id} and starts_at = '{starts_at}'"
    wait_for("the longest unasked offer", 60, lambda: sql(offered) == str(flow * 744 * 3600))


def head_peak():
    """The most that the head carries while a makeup runs."""
    return int(sql(f"""
        select max(flow) from (
          select sum(sign * flow) over (order by at) as flow,
            sum(sign * makeups) over (order by at) as makeups
          from (
            select starts_at, ends_at, flow, 0 as makeups from water_order where gate_id <> {OTHER_GATE}
            union all select starts_at, ends_at, flow, 1 from makeup where status = 'offered') run,
            lateral (values (starts_at, 1), (ends_at, -1)) step (at, sign)) level
        where makeups > 0"""))


def check_crowded_canal(depth, days):
    """No order or section can be passed over here. Each section is sized for the gates that it feeds,
    and there are offers all through the season."""
    load_district(depth)
    load_makeups(f"""
        '{SEASON + 12 * HOUR}'::timestamptz
          + ((gate_id + week * {days // DRY_DAYS}) % {days} * 86400 + gate_id * 43) * interval '1 s'""")
    load_season(days)
    narrowest = 100 * GATES // depth + 1000
    sql(f"""
        alter table section disable trigger user;
        update section set capacity = {narrowest} + 20 * {GATES // depth} * ({depth} - id) where canal_id = 1;
        alter table section enable trigger user""")
    start = SEASON + 24 * HOUR

    # This one needs all of the last section, so it has to wait for the end of the season.
    widest = {"order_id": add_debt(add_gate(depth), narrowest), "not_before": start}
    offer = timed("an offer after the whole season", "POST", "/makeups", widest)
    assert sql(f"""
        select max(ends_at) = '{offer["starts_at"]}'
        from (select gate_id, ends_at from water_order where gate_id <> {OTHER_GATE}
          union all select gate_id, ends_at from makeup where id <> {offer["id"]}) run
          join gate on gate.id = gate_id
        where section_id = {depth}""") == "t"

    longest = {"order_id": add_debt(add_gate(depth), 100), "flow": 1, "not_before": start}
    assert timed("the longest makeup", "POST", "/makeups", longest)["litres"] == 744 * 3600
    check_longest_unasked_offer(add_gate(depth), narrowest, start, offer["ends_at"])
    order = {"gate_id": add_gate(depth), "flow": 1, "starts_at": start, "hours": 744}
    timed("the longest order", "POST", "/orders", order)

    # This gate fills the canal for an hour in each week.
    flooded = add_gate(depth + 1)
    sql(f"""
        insert into water_order (gate_id, flow, starts_at, ends_at, ordered)
        select {flooded}, 100000, at, at + interval '1 hour', 360000000
        from generate_series('{start}'::timestamptz, '{SEASON + (days - 1) * 24 * HOUR}', '168 h') at""")
    in_the_way = sql(f"""
        select distinct makeup.id from makeup join water_order flood on flood.gate_id = {flooded}
        where makeup.starts_at < flood.ends_at and flood.starts_at < makeup.ends_at order by 1""")
    timed("a move among the offers", "PUT", f"/gates/{flooded}/section", {"section_id": depth})
    assert sql("select id from makeup where status = 'withdrawn' order by 1") == in_the_way

    capacity = head_peak() - 200
    timed("a cut that leaves room for some", "PUT", "/sections/1/capacity", {"capacity": capacity})
    assert capacity - 100 < head_peak() <= capacity
    timed("a breach", "PUT", "/sections/1/capacity", {"capacity": 0})
    assert count_offers() == 0
