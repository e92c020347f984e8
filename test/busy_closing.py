#!/usr/bin/env python3
"""Checks that a closing doesn't have to begin again because of other writes.

A lock stops each closing partway, which makes it as long as a large employer's. Writes that change
nobody's pay then have to go through without waiting. One that does may wait, but is paid just once.
"""
import contextlib
import itertools
import json
import sys
import time
import uuid
from concurrent.futures import ThreadPoolExecutor
from dataclasses import dataclass
from datetime import date, datetime, timedelta, timezone
from decimal import Decimal

sys.dont_write_bytecode = True
import employer
from employer import EMPLOYEES, RULES, WEEK, close, cost, work
from service import holding, running, sql

FIRST = date(2025, 1, 6)
hours_in_2028 = (datetime(2028, 1, 1, tzinfo=timezone.utc) + timedelta(hours=n) for n in itertools.count())

# A sequence isn't rolled back, so it counts the tries that fail too.
COUNT_TRIES = """
    create sequence tries;
    create function count_try() returns trigger language plpgsql as $$
      begin perform nextval('tries'); return null; end $$;
    create trigger count_try after insert on closed_week execute function count_try()
"""
EARLIEST = "select {} from shift where employee_id = 2 and status = '{}' order by starts_at limit 1"
WAITING = "select count(*) from pg_stat_activity where datname = current_database() and wait_event_type = 'Lock'"


def wait_until(is_so):
    deadline = time.monotonic() + 60
    while not is_so():
        assert time.monotonic() < deadline
        time.sleep(0.01)


def new_key(has_keys):
    return str(uuid.uuid4()) if has_keys else None


@contextlib.contextmanager
def closing(week, stops_at, has_keys):
    """Closes the week, which can't get at the table `stops_at` until the block has ended."""
    sql("select setval('tries', 1, false)")
    with holding(f"lock table {stops_at}"):
        closed = pool.submit(server.send, "POST", "/closed-weeks", {"week": str(week)}, key=new_key(has_keys))
        wait_until(lambda: sql(WAITING) == "1")
        yield
    status, tries = closed.result()[0], int(sql("select last_value from tries"))
    assert (status, tries) == (201, 1), f"{status} after {tries} tries, at {stops_at}, with has_keys={has_keys}"


def submit_for_2028(token, start, has_keys):
    body = {"department_id": 1, "starts_at": start.isoformat(), "ends_at": (start + timedelta(hours=1)).isoformat()}
    return server.call("POST", "/shifts", body, token, new_key(has_keys))["id"]


@dataclass
class Pay:
    """A model of all that has been earned. Every shift has one hour of daily overtime."""
    multiplier: Decimal = Decimal("1.5")
    rate: int = 20  # That of employee 2, who is the only one whose rate or shifts change.
    voided: int = 0

    def earned(self, weeks):
        return (8 + self.multiplier) * ((EMPLOYEES - 1) * weeks * 5 * 20 + (weeks * 5 - self.voided) * self.rate)


# Each of these changes the model, and returns the request that does the same.
def new_rules(pay):
    pay.multiplier += Decimal("0.05")
    return "PUT", f"/overtime-rules/{FIRST}", {**RULES, "daily_multiplier": float(pay.multiplier)}


def new_rate(pay):
    pay.rate += 1
    return "PUT", f"/accounts/2/rates/{FIRST}", {"hourly_rate": pay.rate}


def no_rate(pay):
    pay.rate = 20
    return "DELETE", f"/accounts/2/rates/{FIRST}"


def void(pay):
    pay.voided += 1
    return "POST", f"/shifts/{sql(EARLIEST.format('id', 'approved'))}/void"


def approval(pay):
    pay.voided -= 1
    times = json.loads(sql(EARLIEST.format("json_build_object('starts_at', starts_at, 'ends_at', ends_at)", "voided")))
    shift = server.call("POST", "/shifts", {"department_id": 1, **times}, staff[0])
    return "POST", f"/shifts/{shift['id']}/approve", None, supervisor


def writes_that_change_no_pay(has_keys):
    """Returns the ids of the shifts that they leave pending."""
    withdrawn, rejected, *pending = pool.map(submit_for_2028, staff * 3, hours_in_2028, itertools.repeat(has_keys))
    for request in [
        ("DELETE", f"/shifts/{withdrawn}", None, staff[0]),
        ("POST", f"/shifts/{rejected}/reject", None, supervisor),
        ("POST", "/accounts", {"name": "Newcomer", "role": "employee"}),
        ("PATCH", "/accounts/2", {"name": f"Employee {withdrawn}"}),
        ("POST", "/accounts/9/token"),
        ("POST", "/departments", {"name": f"New {withdrawn}"}),
        ("PATCH", "/departments/1", {"name": f"Renamed {withdrawn}"}),
    ]:
        server.call(*request, key=new_key(has_keys))
    return pending


cases = list(itertools.product(
    [False, True],
    ["closed_week", "rules_at_closing", "recorded_pay", "recorded_cost"],
    [new_rules, new_rate, no_rate, void, approval],
))

with running() as server, ThreadPoolExecutor(6) as pool:
    employer.set_up(server)
    supervisor = employer.add_supervisors(server)[0]
    staff = [server.call("POST", f"/accounts/{employee}/token")["token"] for employee in range(2, 6)]
    work(FIRST, len(cases) + 2)
    close(server, FIRST)
    sql(COUNT_TRIES)

    pay, paid, pending = Pay(), cost(server, FIRST)[0], []
    for n, (is_backdated, stops_at, change) in enumerate(cases, 1):
        week, has_keys = FIRST + n * WEEK, n % 2 == 0
        if is_backdated:
            server.call(*new_rules(pay))

        before = pay.earned(n + 1)
        with closing(week, stops_at, has_keys):
            pending += writes_that_change_no_pay(has_keys)
            request, key = change(pay), new_key(has_keys)
            changed = pool.submit(server.send, *request, key=key)
            wait_until(lambda: changed.done() or sql(WAITING) == "2")
        status = changed.result()[0]
        assert status in (200, 204, 503), (request, status)
        if status == 503:
            server.call(*request, key=key)

        # The closing has all of the change or none of it, and the next week has the rest.
        paid += cost(server, week)[0]
        assert paid in (before, pay.earned(n + 1)), (stops_at, change.__name__)
        assert paid + cost(server, week + WEEK)[1] == pay.earned(n + 1), (stops_at, change.__name__)

    # More writes than there are connections arrive during a long closing. They're refused, so a read gets one.
    week += WEEK
    with closing(week, "recorded_cost", has_keys=True), ThreadPoolExecutor(40) as crowd:
        request = new_rate(pay)
        assert set(crowd.map(lambda _: server.send(*request)[0], range(200))) == {503}
        server.call("GET", "/calendar")
    assert cost(server, week + WEEK)[1] == 0
    server.call(*request)
    assert paid + cost(server, week)[0] + cost(server, week + WEEK)[1] == pay.earned(len(cases) + 2)

    assert sql("select id from shift where status = 'pending' order by id").split() == [str(each) for each in sorted(pending)]
