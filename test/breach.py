#!/usr/bin/env python3
"""Changes the capacity of a large canal on which every gate has been offered makeups."""
from support.district import DRY_DAYS, GATES, count_offers, load_district, load_makeups, timed
from support.server import running_server


def set_capacity(what, capacity):
    """Returns how many makeups are then on offer."""
    timed(what, "PUT", "/sections/1/capacity", {"capacity": capacity})
    return count_offers()


def check_reports():
    along = timed("what's owed along the canal", "GET", "/canals/1/owed")
    total = timed("what's owed on every canal", "GET", "/owed")["items"][0]
    for report in [along, total]:
        assert (report["owed"], report["without_makeup"]) == (GATES * DRY_DAYS * 3600000, 0)


with running_server():
    load_district()
    load_makeups()
    check_reports()
    assert set_capacity("a cut that leaves room for every makeup", 50000) == GATES * DRY_DAYS
    assert set_capacity("a breach", 0) == 0
