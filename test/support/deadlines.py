"""What the scripts about orders that reach their deadline share."""
import datetime as dt
import time

from support.district import GATES, MAIN_GATES, load_district, set_terms
from support.rows import HOUR, SECOND, insert_orders
from support.server import call, sql, wait_for


def reach_deadline(gates):
    """These gates each have an order of 40 L/s for the same six hours. At gate 1 and every tenth
    after it, all but ten minutes were read. This returns when riders' 24 hours are up."""
    deadline = dt.datetime.now(dt.timezone.utc).replace(microsecond=0) + 4 * SECOND
    orders = insert_orders(
        gates, deadline - 30 * HOUR, 6 * HOUR, flow=40, review_at=f"'{deadline}'",
        delivered="case when gate_id % 10 = 1 then 840000 else 0 end",
    )
    sql(f"""
        with placed as ({orders} returning *),
        recorded as (
          insert into reading (gate_id, starts_at, ends_at, flow, turned_away_flow, measured, recorded_by)
          select gate_id, starts_at, ends_at - interval '10 min', 40, 0, delivered, 1
          from placed where delivered > 0 returning *)
        insert into credit select recorded.id, placed.id, measured, 0
          from placed join recorded using (gate_id)""")
    time.sleep(max(deadline.timestamp() - time.time(), 0))


def count_payoffs():
    return int(sql("select count(*) from payoff where litres = 24000 and amount = 1.20"))


def is_all_settled():
    reports = [call("GET", "/owed")[1]["items"][0], call("GET", "/canals/1/owed")[1]]
    return (
        all(report["owed"] == 1555200000 for report in reports)
        and sql("select count(*) from water_order where status = 'settled'") == str(GATES)
        and count_payoffs() == 200
    )


def settle_together():
    load_district()
    set_terms("terms", shortest_makeup=30, payoff_price=50)
    reach_deadline(MAIN_GATES)
    wait_for("2,000 orders to settle", 30, is_all_settled)
