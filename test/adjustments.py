#!/usr/bin/env python3
"""Closes week after week, while shifts, rates and rules change at random in the weeks before.

Its model works every closed week out again after each change, by model.py, a minute at a time.
Each closing goes to two copies of the server at once, together with a few changes. It may record
any of those, and the rest then have to turn up in the next week.
"""
import functools
import itertools
import random
import sys
from collections import Counter, namedtuple
from concurrent.futures import ThreadPoolExecutor
from datetime import date
from fractions import Fraction

sys.dont_write_bytecode = True
import model
from model import DAY, MINUTE, WEEK, ZONE, Person, Rules, midnight
from service import PAYROLL, running

WEEKS = [date(2025, 10, 19) + n * WEEK for n in range(24)]  # The first is never closed.
START = date(2025, 1, 1)
DEPARTMENTS = [1, 2, 3]
TOTALS = ["regular_minutes", "daily_overtime_minutes", "weekly_overtime_minutes", "base", "premium", "gross"]
PARTS = ["minutes", "overtime_minutes", "base", "premium"]
NO_TIME = {**dict.fromkeys(TOTALS, 0), "charges": [], "lines": []}
rng = random.Random(1)

# The model's state has a Shift for each approved one, a Rate for each rate, and the Rules, by
# their paths. A Change sets one of those, or removes it if its value is None.
Shift = namedtuple("Shift", "id employee department start minutes")
Rate = namedtuple("Rate", "employee start amount")
Change = namedtuple("Change", "method path body key value")


def after(state, changes):
    return {key: value for key, value in (state | {each.key: each.value for each in changes}).items() if value}


@functools.cache
def priced(week, shifts, rates, rules):
    minutes = list(model.classified([shift._asdict() for shift in shifts], week, rules))
    return model.expected_statement(Person(0, "", "", rates=dict(rates)), minutes, rules) if minutes else NO_TIME


def worked_out(state, person, week):
    theirs = [each for each in state.values() if getattr(each, "employee", None) == person.id]
    shifts = [each for each in theirs if isinstance(each, Shift) and -WEEK < each.start - midnight(week) < 2 * WEEK]
    rates = [(each.start, each.amount) for each in theirs if isinstance(each, Rate)]
    rules = {date.fromisoformat(path[-10:]): each for path, each in state.items() if isinstance(each, Rules)}
    return priced(week, frozenset(shifts), frozenset(rates), model.in_force(rules, week))


def figures(entries):
    """Adds up statements or adjustments, for the employee and for each department."""
    sums = Counter()
    for entry in entries:
        sums.update({total: Fraction(entry[total]) for total in TOTALS})
        for charge in entry["charges"]:
            sums.update({(charge["department_id"], part): Fraction(charge[part]) for part in PARTS})
    return sums


def paid_for(reports, person, week):
    """Returns the person's statement for the week, and its adjustments in any of the reports."""
    theirs = [(when, each) for when, report in reports.items() for each in report if each["employee_id"] == person.id]
    adjustments = [each for _, statement in theirs for each in statement["adjustments"] if each["week"] == str(week)]
    return [statement for when, statement in theirs if when == week] + adjustments


def expected_adjustment(state, closed, person, week):
    owed = figures([worked_out(state, person, week)])
    owed.subtract(figures(paid_for(closed, person, week)))
    charges = [{"department_id": d, **{part: owed[d, part] for part in PARTS}} for d in DEPARTMENTS]
    charges = [charge for charge in charges if any(charge[part] for part in PARTS)]
    if any(owed.values()):
        return {"week": str(week), **{total: owed[total] for total in TOTALS}, "charges": charges}


def expected_statements(state, closed, week):
    """`closed` has the statements of each closed week."""
    if week in closed:
        return closed[week]
    statements = []
    for person in staff:
        own = worked_out(state, person, week)
        adjusted = closed if week - WEEK in closed else []
        adjustments = list(filter(None, (expected_adjustment(state, closed, person, each) for each in adjusted)))
        if own["lines"] or adjustments:
            due = own["gross"] + sum(each["gross"] for each in adjustments)
            statements.append({**own, "employee_id": person.id, "name": person.name, "adjustments": adjustments, "total_due": due})
    return statements


def expected_cost(statements, departments):
    def cost(entries):
        sums = figures(entries)
        return {part: sum(sums[d, part] for d in departments) for part in ("minutes", "base", "premium")}

    own, adjustment = cost(statements), cost(each for statement in statements for each in statement["adjustments"])
    return {**own, "adjustment": adjustment, "total": sum(each["base"] + each["premium"] for each in (own, adjustment))}


def check(state, closed, weeks):
    expected = {week: expected_statements(state, closed, week) for week in weeks}
    reports = {}
    for reader in rng.choice(staff), payroll:
        for week in weeks:
            reply = other.call("GET", f"/reports/pay?week={week}", token=reader.token)
            visible = [each for each in expected[week] if reader.is_payroll or each["employee_id"] == reader.id]
            assert reply == {"week": str(week), "closed": week in closed, "statements": visible}, (reader, reply, visible)
            reports[week] = reply["statements"]

        def row(departments):
            by_week = [expected_cost(expected[week], departments) for week in weeks]
            return {"by_week": by_week, "overall": expected_cost(sum(expected.values(), []), departments)}

        cost = other.call("GET", f"/reports/labor-cost?from={weeks[0]}&to={weeks[-1]}", token=reader.token)
        rows = [{"department_id": d, "name": str(d), **row([d])} for d in reader.oversees]
        assert cost == {"weeks": [str(week) for week in weeks], "departments": rows, **row(reader.oversees)}, reader

    # Whatever the model's adjustments are, payroll's reports pay each week once, and charge what's due.
    for person, week in itertools.product(staff, weeks):
        assert figures(paid_for(reports, person, week)) == figures([worked_out(state, person, week)]), (person, week)
    assert [each["total"] for each in cost["by_week"]] == [sum(each["total_due"] for each in reports[week]) for week in weeks]


def approval(person, day):
    """Submits a shift, and returns the change that approves it, or None if it overlaps another."""
    start = midnight(day) + rng.choice([0, 480, 1439, rng.randrange(1440)]) * MINUTE
    return submit(person, rng.choice(DEPARTMENTS), start, rng.choice([1, 480, rng.randrange(1, 1500)]))


def submit(person, department, start, minutes):
    body = {"department_id": department, "starts_at": start.isoformat(), "ends_at": (start + minutes * MINUTE).isoformat()}
    status, reply = server.send("POST", "/shifts", body, person.token)
    if status != 201:
        assert reply["code"] == "overlap", reply
        return None
    path = f"/shifts/{reply['id']}"
    return Change("POST", f"{path}/approve", None, path, Shift(reply["id"], person.id, department, start, minutes))


def new_rate(person, day):
    path, amount = f"/accounts/{person.id}/rates/{day}", rng.choice(["15.25", "20", "33.33"])
    return Change("PUT", path, {"hourly_rate": float(amount)}, path, Rate(person.id, day, amount))


def new_rules(day):
    rules = Rules(rng.choice([None, 420, 480]), rng.choice([None, 900]), rng.choice(["1.5", "2"]), rng.choice(["1.5", "1.33"]), 60, 240)
    return Change("PUT", f"/overtime-rules/{day}", {
        "daily_threshold_minutes": rules.daily, "weekly_threshold_minutes": rules.weekly,
        "daily_multiplier": float(rules.daily_multiplier), "weekly_multiplier": float(rules.weekly_multiplier),
    }, f"/overtime-rules/{day}", rules)


def draw(state, weeks, count):
    """Returns changes that all succeed, in any order."""
    changes = {}
    while len(changes) < count:
        person, day = rng.choice(staff), rng.choice(weeks) + rng.choice([0, 1, 6, rng.randrange(7)]) * DAY
        kind = rng.choice([Shift, Shift, Rate, Rules])
        removable = [path for path, each in state.items() if isinstance(each, kind) and not path.endswith(str(START))]
        if removable and rng.random() < 0.4:
            path = rng.choice(removable)
            change = Change("POST", f"{path}/void", None, path, None) if kind is Shift else Change("DELETE", path, None, path, None)
        elif kind is Shift:
            change = approval(person, day)
        else:
            day = rng.choice([day] * 5 + [START])
            change = new_rate(person, day) if kind is Rate else new_rules(day)
        if change:
            changes[change.key] = change
    return list(changes.values())


def apply(state, changes):
    for change in filter(None, changes):
        server.call(*change[:3])
        state = after(state, [change])
    return state


def move_a_shift(state):
    """Voids a shift, and has its hours approved for another department, which costs the same."""
    path, shift = rng.choice([(path, each) for path, each in state.items() if isinstance(each, Shift)])
    [person] = [each for each in staff if each.id == shift.employee]
    state = apply(state, [Change("POST", f"{path}/void", None, path, None)])
    return apply(state, [submit(person, shift.department % len(DEPARTMENTS) + 1, shift.start, shift.minutes)])


with running(0) as server, running(1) as other, ThreadPoolExecutor(5) as pool:
    server.call("PUT", "/calendar", {"time_zone": ZONE.key, "week_starts_on": "sunday"})
    payroll = Person(1, "admin", PAYROLL, is_payroll=True, oversees=DEPARTMENTS)
    for department in DEPARTMENTS:
        server.call("POST", "/departments", {"name": str(department)})
        server.call("PUT", f"/departments/{department}/supervisors/{payroll.id}")
    staff = []
    for name, oversees in ("ann", []), ("ben", [1]), ("cy", [2, 3]):
        employee, token = server.hire(name)
        staff.append(Person(employee, name, token, oversees=oversees))
        for department in oversees:
            server.call("PUT", f"/departments/{department}/supervisors/{employee}")

    state, closed = apply({}, [new_rules(START), *(new_rate(person, START) for person in staff)]), {}
    for n, week in enumerate(WEEKS[1:-2], 1):
        weeks = WEEKS[:n + 3]
        state = apply(state, [approval(person, week + day * DAY) for person in staff for day in rng.sample(range(7), rng.randrange(6))])
        state = move_a_shift(state)
        for _ in range(3):
            state = apply(state, draw(state, weeks[:-1], 1))
            check(state, closed, weeks)

        racing = draw(state, weeks[:-1], 3)
        closings = [pool.submit(each.send, "POST", "/closed-weeks", {"week": str(week)}) for each in (server, other)]
        list(pool.map(lambda each, change: each.call(*change[:3]), [server, other, server], racing))
        assert {reply.get("code", status) for status, reply in (each.result() for each in closings)} == {201, "already_closed"}

        recorded = server.call("GET", f"/reports/pay?week={week}")["statements"]
        in_time = (some for size in range(4) for some in itertools.combinations(racing, size))
        assert any(recorded == expected_statements(after(state, some), closed, week) for some in in_time), (week, recorded)
        state, closed[week] = after(state, racing), recorded
        check(state, closed, weeks)

    # The run has met each kind of case.
    statements = sum(closed.values(), [])
    adjustments = [each for statement in statements for each in statement["adjustments"]]
    assert any(not statement["lines"] for statement in statements)
    assert any(statement["total_due"] < 0 for statement in statements)
    assert {(each["gross"] > 0) - (each["gross"] < 0) for each in adjustments} == {-1, 0, 1}
    assert any(len(paid_for(closed, person, week)) > 3 for person in staff for week in closed)
