#!/usr/bin/env python3
"""Enters and removes rates and rules at random, while shifts are approved and voided.

A few requests at a time go to two copies of the server at once. Their replies, and what's then
stored, have to be what a model gives for some order of them. The model looks at every day of every
approved shift.
"""
import itertools
import random
import sys
from collections import namedtuple
from concurrent.futures import ThreadPoolExecutor
from datetime import date, datetime, time, timedelta, timezone
from zoneinfo import ZoneInfo

sys.dont_write_bytecode = True
from service import running

ZONE = ZoneInfo("Pacific/Auckland")
DATES = [date(2025, 9, day) for day in (22, 23, 28, 29, 30)]  # The 22nd and the 29th are Mondays.

# The model's state is a set of the paths of the rates and rules, and of a Shift for each shift.
Shift = namedtuple("Shift", "id employee days status")
rng = random.Random(1)


def lack_in(state):
    """Returns what some approved day is without, if anything."""
    def has_begun(folder, day):
        return any(f"{folder}/{start}" in state for start in DATES if start <= day)

    approved = [each for each in state if isinstance(each, Shift) and each.status == "approved"]
    worked = [(shift.employee, day) for shift in approved for day in shift.days]
    if not all(has_begun("/overtime-rules", day - timedelta(day.weekday())) for _, day in worked):
        return "rules"
    if not all(has_begun(f"/accounts/{employee}/rates", day) for employee, day in worked):
        return "rate"


def step(state, method, path):
    """Returns the reply's status, or its code if that's 409, and the next state."""
    if method == "PUT":
        return 204, state | {path}
    if method == "DELETE":
        if path not in state:
            return 404, state
        lack = lack_in(state - {path})
        return (f"{lack}_in_use", state) if lack else (204, state - {path})

    [shift] = [each for each in state if isinstance(each, Shift) and path.startswith(f"/shifts/{each.id}/")]
    before, after = ("pending", "approved") if path.endswith("approve") else ("approved", "voided")
    if shift.status != before:
        return f"not_{before}", state
    changed = state - {shift} | {shift._replace(status=after)}
    refusal = {"rules": "no_overtime_rules", "rate": "no_rate"}.get(lack_in(changed))
    return (refusal, state) if refusal else (200, changed)


def played(state, requests):
    replies = {}
    for request in requests:
        replies[request], state = step(state, *request)
    return replies, state


def send(server, request):
    method, path = request
    body = {"hourly_rate": 20} if "rates" in path else {"daily_threshold_minutes": 480, "weekly_threshold_minutes": None}
    status, reply = server.send(method, path, body if method == "PUT" else None)
    return reply["code"] if status == 409 else status


def submit(server, employee, token, day):
    """The shift is in the morning, or ends at midnight, or runs past it."""
    start = datetime.combine(day, rng.choice([time(2), time(23), time(23, 59)]), ZONE).astimezone(timezone.utc)
    times = [start + timedelta(minutes=n) for n in range(61)]
    body = {"department_id": 1, "starts_at": start.isoformat(), "ends_at": times[-1].isoformat()}
    days = frozenset(minute.astimezone(ZONE).date() for minute in times[:-1])
    return Shift(server.call("POST", "/shifts", body, token)["id"], employee, days, "pending")


def stored(server, folders, shifts):
    entries = {f"{folder}/{each['effective_on']}" for folder in folders for each in server.call("GET", folder)["items"]}
    return entries | {shift._replace(status=server.call("GET", f"/shifts/{shift.id}")["status"]) for shift in shifts}


def draw(state, requests):
    """Favors an approval and a removal that each work alone, but not together."""
    clashes = [
        [approval, removal] for approval in requests if step(state, *approval)[0] == 200
        for removal in requests if step(state, *removal)[0] == 204
        if played(state, [approval, removal])[0][removal] != 204
    ]
    if clashes and rng.random() < 0.3:
        return rng.sample(rng.choice(clashes), 2)
    return rng.sample(requests, rng.randint(1, 3))


with running(0) as server, running(1) as other, ThreadPoolExecutor(3) as pool:
    server.call("PUT", "/calendar", {"time_zone": ZONE.key, "week_starts_on": "monday"})
    server.call("POST", "/departments", {"name": "Kitchen"})
    server.call("PUT", "/departments/1/supervisors/1")
    staff = [server.hire(name) for name in ("ann", "bo")]
    folders = ["/overtime-rules", *(f"/accounts/{employee}/rates" for employee, _ in staff)]
    edits = [(method, f"{folder}/{day}") for method in ("PUT", "DELETE") for folder in folders for day in DATES]

    seen = set()
    for _ in range(25):
        shifts = [submit(server, *person, day) for person in staff for day in rng.sample(DATES, 3)]
        decisions = [("POST", f"/shifts/{shift.id}/{action}") for shift in shifts for action in ("approve", "void")]
        state = stored(server, folders, shifts)
        for _ in range(20):
            requests = draw(state, edits + decisions)
            allowed = [played(state, order) for order in itertools.permutations(requests)]
            replies = dict(zip(requests, pool.map(send, [server, other, server], requests)))
            state = stored(server, folders, shifts)
            assert (replies, state) in allowed, (replies, [expected for expected, _ in allowed], state)
            seen |= set(replies.values())

            # Whatever the model says, every approved minute is priced.
            cost = server.call("GET", f"/reports/labor-cost?from={DATES[0]}&to={DATES[-1]}")
            assert cost["overall"]["minutes"] == 60 * sum(shift._replace(status="approved") in state for shift in shifts)

        # This frees their time for the next round, and leaves shifts that mustn't prevent a removal.
        for shift in shifts:
            for action in "reject", "void":
                server.send("POST", f"/shifts/{shift.id}/{action}")

    assert seen >= {200, 204, 404, "rate_in_use", "rules_in_use", "no_rate", "no_overtime_rules"}, seen
