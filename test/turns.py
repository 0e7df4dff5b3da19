#!/usr/bin/env python3
"""While another copy of the server has the turn, a change waits and a read doesn't."""
import os
import subprocess
from concurrent.futures import ThreadPoolExecutor

from support.server import call, running_server, sql, wait_for


def locks(condition):
    return int(sql(f"""
        select count(*) from pg_locks join pg_database on pg_database.oid = database
        where locktype = 'advisory' and datname = current_database() and {condition}"""))


with running_server(), ThreadPoolExecutor(1) as pool:
    # It keeps the turn until its input is closed, at the end of this block.
    command = ["psql", os.environ["DATABASE_URL"], "-qAt"]
    with subprocess.Popen(command, stdin=subprocess.PIPE, text=True) as other:
        print("select pg_advisory_lock(hashtext('public.changes'));", file=other.stdin, flush=True)
        wait_for("the other copy's turn", 20, lambda: locks("granted") == 1)

        change = pool.submit(call, "POST", "/canals", {"name": "Main"})
        wait_for("the change to queue", 20, lambda: locks("not granted") == 1)
        for path in ["/canals", "/owed", "/bills"]:
            assert call("GET", path) == (200, {"items": []}), path

    assert change.result() == (201, {"id": 1, "name": "Main"})
