#!/usr/bin/env python3
"""Orders reach their deadlines while 6,000 makeups are being offered again."""
from support.deadlines import count_payoffs, reach_deadline
from support.district import MAIN_GATES, count_offers, load_district, load_makeups, set_terms, timed
from support.server import running_server, wait_for

with running_server():
    load_district()
    set_terms("terms", shortest_makeup=30, payoff_price=50)
    load_makeups()
    timed("a breach", "PUT", "/sections/1/capacity", {"capacity": 0})
    timed("its repair", "PUT", "/sections/1/capacity", {"capacity": 100000})
    wait_for("the first new offer", 30, lambda: count_offers() > 0)
    reach_deadline(MAIN_GATES[:1])
    wait_for("the payoff", 30, lambda: count_payoffs() == 1)
    reach_deadline(MAIN_GATES[1:])
    wait_for("the payoffs among 1,999 more orders", 30, lambda: count_payoffs() == 200)
