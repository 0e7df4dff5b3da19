#!/usr/bin/env python3
"""An order at every gate of a large canal reaches its deadline in the same second."""
from deadlines import count_payoffs, reach_deadline, set_terms
from district import GATES, call, count_offers, load_district, running_server, sql, wait_for


def is_all_settled():
    reports = [call("GET", "/owed")[1]["items"][0], call("GET", "/canals/1/owed")[1]]
    return (
        all(report["owed"] == 1555200000 for report in reports)
        and sql("select count(*) from water_order where status = 'settled'") == str(GATES)
        and count_payoffs() == 200
    )


with running_server():
    load_district()
    set_terms()
    reach_deadline(1, GATES)
    wait_for("2,000 orders to settle", 30, is_all_settled)
    wait_for("their offers", 480, lambda: count_offers() == 1800)
    assert sql("select count(*), count(distinct order_id) from makeup") == "1800|1800"
