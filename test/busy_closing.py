#!/usr/bin/env python3
"""Checks that a closing doesn't have to begin again because of other writes.

A lock stops the closing partway, which makes it as long as a large employer's.
"""
import contextlib
import itertools
import os
import subprocess
import sys
import time
import uuid
from concurrent.futures import ThreadPoolExecutor
from datetime import date, datetime, timedelta, timezone

sys.dont_write_bytecode = True
import employer
from employer import EMPLOYEES, RULES, WEEK, close, cost, work
from service import running, sql

FIRST = date(2025, 1, 6)
hours_in_2028 = (datetime(2028, 1, 1, tzinfo=timezone.utc) + timedelta(hours=n) for n in itertools.count())

# A sequence isn't rolled back, so it counts the tries that fail too.
COUNT_TRIES = """
    create sequence tries;
    create function count_try() returns trigger language plpgsql as $$
      begin perform nextval('tries'); return null; end $$;
    create trigger count_try after insert on closed_week execute function count_try()
"""
WAITING = "select count(*) from pg_stat_activity where datname = current_database() and wait_event_type = 'Lock'"


def wait_until(is_so):
    deadline = time.monotonic() + 60
    while not is_so():
        assert time.monotonic() < deadline
        time.sleep(0.01)


def new_key(has_keys):
    return str(uuid.uuid4()) if has_keys else None


@contextlib.contextmanager
def closing(week, stops_at, has_keys):
    """Closes the week, which can't write to the table `stops_at` until the block has ended."""
    sql("select setval('tries', 1, false)")
    command = ["psql", "-qAt", os.environ["DATABASE_URL"]]
    with subprocess.Popen(command, stdin=subprocess.PIPE, stdout=subprocess.PIPE, text=True) as holder:
        print(f"begin; lock table {stops_at} in share mode; select 'held';", file=holder.stdin, flush=True)
        assert holder.stdout.readline() == "held\n"
        closed = pool.submit(server.send, "POST", "/closed-weeks", {"week": str(week)}, key=new_key(has_keys))
        wait_until(lambda: sql(WAITING) == "1")
        yield
    status, tries = closed.result()[0], int(sql("select last_value from tries"))
    assert (status, tries) == (201, 1), f"{status} after {tries} tries"


def submit_for_2028(has_keys):
    """Everyone in `staff` submits shifts at once. Returns their ids."""
    def submit(token, start):
        body = {"department_id": 1, "starts_at": start.isoformat(), "ends_at": (start + timedelta(hours=1)).isoformat()}
        return server.call("POST", "/shifts", body, token, new_key(has_keys))["id"]

    return list(pool.map(submit, staff * 3, hours_in_2028))


with running() as server, ThreadPoolExecutor(6) as pool:
    employer.set_up(server)
    staff = [server.call("POST", f"/accounts/{employee}/token")["token"] for employee in range(2, 6)]
    work(FIRST, 5)
    for n in range(4):
        close(server, FIRST + n * WEEK)
    sql(COUNT_TRIES)

    server.call("PUT", f"/overtime-rules/{FIRST}", {**RULES, "daily_multiplier": 2})
    with closing(FIRST + 4 * WEEK, "recorded_cost", has_keys=True):
        submitted = submit_for_2028(has_keys=True)
    assert cost(server, FIRST + 4 * WEEK) == (EMPLOYEES * (1000 + 4 * 50), EMPLOYEES * 4 * 50)
    assert {each["id"] for each in server.call("GET", "/shifts?status=pending")["items"]} == set(submitted)
