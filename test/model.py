#!/usr/bin/env python3
"""Sends random shifts to two copies of the server at once, and compares the reports with a model.

The model goes a minute at a time, with exact fractions and Python's own time zones. The weeks
include a change of the clocks, of the rules, and of each employee's rate.
"""
import math
import random
import sys
from collections import Counter, defaultdict
from concurrent.futures import ThreadPoolExecutor
from datetime import date, datetime, timedelta, timezone
from fractions import Fraction
from zoneinfo import ZoneInfo

sys.dont_write_bytecode = True
from service import running

ZONE = ZoneInfo("America/New_York")
WEEKS = [date(2025, 10, 26) + timedelta(weeks=n) for n in range(4)]  # Sundays
RULES = {  # the daily and weekly thresholds, and their multipliers
    date(2025, 1, 1): (480, 2400, "1.5", "1.5"),
    date(2025, 11, 5): (605, 2111, "2", "1.33"),
    date(2025, 11, 16): (None, 2400, "1.5", "1.75"),
}
MINUTE = timedelta(minutes=1)
rng = random.Random(1)


def in_force(dated, day):
    return dated[max(start for start in dated if start <= day)]


def classified(shifts, week):
    """Yields the shift, date and class of each minute that one employee has in the week."""
    daily, weekly, _, _ = in_force(RULES, week)
    worked, regular = Counter(), 0
    for shift in sorted(shifts, key=lambda shift: shift["start"]):
        for n in range(shift["minutes"]):
            day = (shift["start"] + n * MINUTE).astimezone(ZONE).date()
            if not week <= day < week + timedelta(weeks=1):
                continue
            worked[day] += 1
            if daily is not None and worked[day] > daily:
                yield shift, day, "daily_overtime"
            elif regular == weekly:
                yield shift, day, "weekly_overtime"
            else:
                regular += 1
                yield shift, day, "regular"


def to_cent(amount):
    return Fraction(math.floor(amount * 100 + Fraction(1, 2)), 100)


def check_statement(statement, minutes, rates, week):
    _, _, daily, weekly = in_force(RULES, week)
    extra = {"regular": 0, "daily_overtime": Fraction(daily) - 1, "weekly_overtime": Fraction(weekly) - 1}
    counted = Counter((shift["id"], shift["department"], day, kind) for shift, day, kind in minutes)
    assert +counted == +Counter({
        (line["shift_id"], line["department_id"], date.fromisoformat(line["date"]), kind): line[f"{kind}_minutes"]
        for line in statement["lines"] for kind in extra
    })

    used, bases, premium = Counter(), Counter(), 0
    for (_, department, day, kind), n in counted.items():
        plain = n * Fraction(in_force(rates, day)) / 60
        used[department] += n
        bases[department] += plain
        premium += plain * extra[kind]

    exact_base = sum(bases.values())
    base, premium = to_cent(exact_base), to_cent(premium)
    assert [Fraction(statement[field]) for field in ("base", "premium", "gross")] == [base, premium, base + premium]
    assert sum(charge["base"] + charge["premium"] for charge in statement["charges"]) == statement["gross"]
    assert [(charge["department_id"], charge["minutes"]) for charge in statement["charges"]] == sorted(used.items())
    for charge in statement["charges"]:
        cent = Fraction(1, 100)
        assert abs(Fraction(charge["base"]) - base * bases[charge["department_id"]] / exact_base) < cent
        assert abs(Fraction(charge["premium"]) - premium * charge["minutes"] / len(minutes)) < cent


def expected_warnings(approved, projected, week):
    """Returns the level for the week, and for each day that has one. All of these days are over."""
    levels = {}
    if sum(kind != "daily_overtime" for _, _, kind in projected) >= in_force(RULES, week)[1] - 240:
        levels[None] = "approaching"
    for level, minutes in ("expected", projected), ("reached", approved):
        for _, day, kind in minutes:
            if kind != "regular":
                levels[str(day) if kind == "daily_overtime" else None] = level
    return levels


def work(servers, token, supervisor, departments):
    """Submits random shifts, of which some overlap, and decides them. Returns those that were taken."""
    first = datetime.combine(WEEKS[0], datetime.min.time(), ZONE).astimezone(timezone.utc)
    offered = [{
        "department": rng.choice(departments),
        "start": first + rng.randrange(-600, 28 * 1440) * MINUTE,
        "minutes": rng.choice([1, rng.randrange(1, 900), rng.randrange(300, 900), rng.randrange(1, 2000)]),
        "actions": rng.choice([["approve"]] * 5 + [[], [], ["reject"], ["approve", "void"]]),
    } for _ in range(rng.randrange(10, 90))]

    def submit(numbered):
        n, shift = numbered
        status, reply = servers[n % 2].send("POST", "/shifts", {
            "department_id": shift["department"],
            "starts_at": shift["start"].astimezone(ZONE).isoformat(),
            "ends_at": (shift["start"] + shift["minutes"] * MINUTE).isoformat(),
        }, token)
        assert status == 201 or (status, reply["code"]) == (409, "overlap"), (status, reply)
        return {**shift, "id": reply["id"]} if status == 201 else None

    with ThreadPoolExecutor(4) as pool:
        taken = sorted(filter(None, pool.map(submit, enumerate(offered))), key=lambda shift: shift["start"])
    for earlier, later in zip(taken, taken[1:]):
        assert earlier["start"] + earlier["minutes"] * MINUTE <= later["start"]
    for shift in taken:
        for action in shift["actions"]:
            caller = {} if action == "void" else {"token": supervisor}
            servers[0].call("POST", f"/shifts/{shift['id']}/{action}", **caller)
    return taken


with running(0) as server, running(1) as other:
    server.call("PUT", "/calendar", {"time_zone": ZONE.key, "week_starts_on": "sunday"})
    for start, (daily, weekly, daily_multiplier, weekly_multiplier) in RULES.items():
        server.call("PUT", f"/overtime-rules/{start}", {
            "daily_threshold_minutes": daily, "weekly_threshold_minutes": weekly,
            "daily_multiplier": float(daily_multiplier), "weekly_multiplier": float(weekly_multiplier),
        })

    supervisor_id, supervisor = server.hire("supervisor")
    departments = [server.call("POST", "/departments", {"name": name})["id"] for name in "abcd"]
    for department in departments:
        server.call("PUT", f"/departments/{department}/supervisors/{supervisor_id}")

    rates, shifts = {}, {}
    for n in range(12):
        employee, token = server.hire(f"employee {n}")
        starts = [date(2025, 1, 1)] + [WEEKS[0] + timedelta(days=rng.randrange(-3, 30)) for _ in range(3)]
        rates[employee] = {start: f"{rng.randrange(7, 90)}.{rng.randrange(100):02}" for start in starts}
        for start, rate in rates[employee].items():
            server.call("PUT", f"/accounts/{employee}/rates/{start}", {"hourly_rate": float(rate)})
        shifts[employee] = work([server, other], token, supervisor, departments)

    cost = other.call("GET", f"/reports/labor-cost?from={WEEKS[0]}&to={WEEKS[-1]}")
    seen, all_gross = set(), 0
    for column, week in enumerate(WEEKS):
        statements, overtime, warned = (
            {each["employee_id"]: each for each in other.call("GET", f"/reports/{report}?week={week}")[field]}
            for report, field in [("pay", "statements"), ("overtime", "employees"), ("warnings", "employees")]
        )
        charged = defaultdict(int)
        for employee, own in shifts.items():
            approved = list(classified([shift for shift in own if shift["actions"] == ["approve"]], week))
            projected = list(classified([shift for shift in own if shift["actions"] in (["approve"], [])], week))
            levels = {each.get("date"): each["level"] for each in warned.get(employee, {}).get("warnings", [])}
            assert levels == expected_warnings(approved, projected, week), (employee, week)
            assert (employee in statements) == bool(approved)
            assert (employee in overtime) == any(kind != "regular" for _, _, kind in approved)
            seen |= {kind for _, _, kind in approved} | set(levels.values())
            if approved:
                check_statement(statements[employee], approved, rates[employee], week)
                for charge in statements[employee]["charges"]:
                    charged[charge["department_id"]] += charge["base"] + charge["premium"]

        gross = sum(statement["gross"] for statement in statements.values())
        all_gross += gross
        assert cost["by_week"][column]["total"] == gross
        assert [row["by_week"][column]["total"] for row in cost["departments"]] == [charged[d] for d in departments]

    assert cost["overall"]["total"] == sum(row["overall"]["total"] for row in cost["departments"]) == all_gross
    assert seen >= {"regular", "daily_overtime", "weekly_overtime", "expected", "reached"}, seen
