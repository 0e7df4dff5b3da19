"""What the scripts about heavily booked canals share."""
from district import DRY_DAYS, GATES, HOUR, NOW
from district import load_district, load_makeups, sql, timed, wait_for

SEASON = NOW + 40 * 24 * HOUR


def load_season(days):
    """Each gate books 20 L/s for 12 hours a day. No two of those start in the same second."""
    sql(f"""
        alter table water_order disable trigger user;
        insert into water_order (gate_id, flow, starts_at, ends_at, ordered, review_at)
          select id, 20, at, at + interval '12 hours', 864000, at + interval '12 hours'
          from generate_series(0, {days - 1}) day, gate, lateral (
            select '{SEASON}'::timestamptz + (day * 86400 + id * 43) * interval '1 s') as start (at)
          where id <= {GATES};
        alter table water_order enable trigger user;
        analyze water_order""")


def count_offers():
    return int(sql("select count(*) from makeup where status = 'offered'"))


def check_short_order_is_offered(gate_id):
    order_id = sql(f"""
        insert into water_order (gate_id, flow, starts_at, ends_at, ordered, review_at)
        values ({gate_id}, 100, '{NOW - 31 * HOUR}', '{NOW - 25 * HOUR}', 2160000, now()) returning id""")
    offered = f"select litres from makeup where order_id = {order_id}"
    wait_for("an unasked offer", 60, lambda: sql(offered) == "2160000")


def check_booked_canal(depth, days):
    load_district(depth)
    load_makeups()
    load_season(days)

    # `timed` goes on writing at the other canal's first gate, so this moves a second.
    idle = timed("a gate", "POST", "/gates", {"section_id": depth + 1, "farmer_id": 2, "name": "idle"})
    timed("moving it", "PUT", f"/gates/{idle['id']}/section", {"section_id": depth})
    assert count_offers() == GATES * DRY_DAYS

    declined = timed("declining an offer", "POST", "/makeups/1/decline")
    timed("asking for another", "POST", "/makeups", {"order_id": declined["order_id"]})
    check_short_order_is_offered(1)
    assert count_offers() == GATES * DRY_DAYS + 1

    timed("a breach", "PUT", "/sections/1/capacity", {"capacity": 0})
    assert count_offers() == 0
