"""Once 2,000 orders have settled together, each that wasn't paid off gets one offer."""
from support.deadlines import settle_together
from support.district import count_offers
from support.server import running_server, sql, wait_for

with running_server():
    settle_together()
    wait_for("their offers", 900, lambda: count_offers() == 1800)
    assert sql("select count(*), count(distinct order_id) from makeup") == "1800|1800"
