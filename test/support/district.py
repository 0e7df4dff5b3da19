"""What the scripts share: the built server, and a large district for it to serve.

The bulk of the rows are loaded by SQL, since orders can't be placed in the past through the API.
"""
import contextlib
import datetime as dt
import itertools
import json
import os
import subprocess
import threading
import time
import urllib.error
import urllib.request
from concurrent.futures import ThreadPoolExecutor

TOKEN = "the-admin-token-for-this-script"
GATES, DEPTH, DRY_DAYS = 2000, 50, 3
OTHER_GATE = GATES + 1
HOUR = dt.timedelta(hours=1)
NOW = dt.datetime.now(dt.timezone.utc).replace(minute=0, second=0, microsecond=0)
SEASON = NOW + 40 * 24 * HOUR

turns = itertools.count()


def call(method, path, body=None):
    request = urllib.request.Request(
        os.environ["URL"] + path,
        data=None if body is None else json.dumps(body, default=dt.datetime.isoformat).encode(),
        headers={"authorization": f"Bearer {TOKEN}", "content-type": "application/json"},
        method=method,
    )
    try:
        with urllib.request.urlopen(request, timeout=90) as reply:
            return reply.status, json.loads(reply.read())
    except urllib.error.HTTPError as refusal:
        return refusal.code, json.loads(refusal.read())


def write_elsewhere(is_done):
    """A farmer and a rider keep working on another canal, and are never refused."""
    run, minute = {"gate_id": OTHER_GATE, "flow": 1}, HOUR / 60
    while not is_done.wait(0.1):
        turn = next(turns)
        start = NOW - 100 * HOUR + turn * minute
        for path, body in [
            ("/orders", {**run, "starts_at": NOW + (4000 + turn) * HOUR, "hours": 1}),
            ("/readings", {**run, "starts_at": start, "ends_at": start + minute}),
        ]:
            status, reply = call("POST", path, body)
            assert status == 201, (path, status, reply)


def timed(what, method, path, body=None):
    """However long a request takes, it has to succeed while others are writing."""
    began, is_done = time.monotonic(), threading.Event()
    with ThreadPoolExecutor(1) as pool:
        others = pool.submit(write_elsewhere, is_done)
        try:
            status, reply = call(method, path, body)
        finally:
            is_done.set()
        print(f"{time.monotonic() - began:6.2f} s  {what}", flush=True)
        others.result()
    assert status in (200, 201), (what, status, reply)
    return reply


def sql(statement):
    command = ["psql", os.environ["DATABASE_URL"], "-qAt", "-v", "ON_ERROR_STOP=1", "-c", statement]
    return subprocess.run(command, check=True, stdout=subprocess.PIPE, text=True).stdout.strip()


def count_offers():
    return int(sql("select count(*) from makeup where status = 'offered'"))


def wait_for(what, seconds, is_done):
    began = time.monotonic()
    while not is_done():
        assert time.monotonic() - began < seconds, f"gave up waiting for {what}"
        time.sleep(0.2)
    print(f"{time.monotonic() - began:6.2f} s  {what}", flush=True)


def is_up():
    try:
        return call("GET", "/canals")[0] == 200
    except OSError:
        return False


@contextlib.contextmanager
def running_server():
    server = subprocess.Popen([os.environ["PROGRAM"]], env={**os.environ, "ADMIN_TOKEN": TOKEN})
    try:
        wait_for("the server", 60, is_up)
        yield
    finally:
        server.terminate()
        server.wait()


def load_district(depth=DEPTH):
    """One long canal, where each gate has five orders to come, and another with one idle gate."""
    sql(f"""
        insert into account (name, role) select 'farmer', 'farmer' from generate_series(1, {GATES});
        insert into canal (name) values ('Main');
        insert into section (canal_id, name, capacity, above)
          select 1, 'reach', 100000, array(select generate_series(1, n - 1))
          from generate_series(1, {depth}) n;
        insert into gate (section_id, farmer_id, name)
          select {depth} - (n - 1) % {depth}, n + 1, 'gate' from generate_series(1, {GATES}) n;
        insert into water_order (gate_id, flow, starts_at, ends_at, ordered, review_at)
          select id, 100, at, at + interval '12 hours', 4320000, at + interval '12 hours'
          from gate, generate_series(0, 4) week, lateral (
            select '{NOW}'::timestamptz + (24 + week * 168) * interval '1 hour' + id * interval '4 min'
          ) as start (at);
        insert into canal (name) values ('Other');
        insert into section (canal_id, name, capacity, above) values (2, 'reach', 1, '{{}}');
        insert into gate (section_id, farmer_id, name) values ({depth + 1}, 2, 'gate');
        analyze gate, section, water_order""")


AFTER_EACH_ORDER = f"""
    '{NOW}'::timestamptz + (36 + week * 168) * interval '1 hour' + gate_id * interval '4 min'"""


def load_makeups(starts_at=AFTER_EACH_ORDER):
    """Each gate's last orders were dry, and a makeup is to follow each of its next ones.

    The database's rules are off meanwhile, since they'd take minutes to check each row in turn.
    """
    sql(f"""
        alter table water_order disable trigger user;
        alter table makeup disable trigger user;
        with dry as (
          insert into water_order (gate_id, flow, starts_at, ends_at, ordered, status)
          select id, 100, at, at + interval '10 hours', 3600000, 'settled'
          from gate, generate_series(1, {DRY_DAYS}) n,
            lateral (select '{NOW}'::timestamptz - (24 + n * 24) * interval '1 hour') as start (at)
          where id <= {GATES}
          returning *)
        insert into makeup (order_id, gate_id, flow, starts_at, ends_at)
          select id, gate_id, flow, at, at + interval '10 hours'
          from (select *, rank() over (partition by gate_id order by id) - 1 as week from dry) dry,
            lateral (select {starts_at}) as start (at);
        alter table water_order enable trigger user;
        alter table makeup enable trigger user;
        analyze water_order, makeup""")


def load_season(days):
    """Each gate books 20 L/s for 12 hours a day. No two of those start in the same second."""
    sql(f"""
        alter table water_order disable trigger user;
        insert into water_order (gate_id, flow, starts_at, ends_at, ordered, review_at)
          select id, 20, at, at + interval '12 hours', 864000, at + interval '12 hours'
          from generate_series(0, {days - 1}) day, gate, lateral (
            select '{SEASON}'::timestamptz + (day * 86400 + id * 43) * interval '1 s') as start (at)
          where id <= {GATES};
        alter table water_order enable trigger user;
        analyze water_order""")


def add_gate(section_id):
    return call("POST", "/gates", {"section_id": section_id, "farmer_id": 2, "name": "new"})[1]["id"]
