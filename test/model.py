#!/usr/bin/env python3
"""Sends random shifts to two copies of the server at once, and compares the reports with a model.

The model goes a minute at a time, with exact fractions and Python's own time zones. The weeks
include a change of the clocks, of the rules, and of each employee's rate, and some aren't over yet.
Everyone reads every report, and each reply has to be just what the model says that they may see.
"""
import math
import random
import sys
from collections import Counter, namedtuple
from concurrent.futures import ThreadPoolExecutor
from dataclasses import dataclass, field
from datetime import date, datetime, timedelta, timezone
from fractions import Fraction
from zoneinfo import ZoneInfo

sys.dont_write_bytecode = True
from service import PAYROLL, running

ZONE = ZoneInfo("America/New_York")
MINUTE, DAY, WEEK = timedelta(minutes=1), timedelta(days=1), timedelta(weeks=1)
BEGAN = datetime.now(ZONE)
TODAY = BEGAN.date()

# Runs of weeks, by their Sundays. The second is around today, so that some days aren't over.
PAST = [date(2025, 10, 26) + n * WEEK for n in range(5)]
PRESENT = [TODAY - TODAY.isoweekday() % 7 * DAY + n * WEEK for n in (-1, 0, 1)]

Rules = namedtuple("Rules", "daily weekly daily_multiplier weekly_multiplier daily_margin weekly_margin")
RULES = {
    date(2025, 1, 1): Rules(480, 2400, "1.5", "1.5", 60, 240),
    date(2025, 11, 5): Rules(605, 2111, "2", "1.33", 0, 900),
    date(2025, 11, 16): Rules(None, 2400, "1.5", "1.75", 60, 240),
    date(2025, 11, 23): Rules(450, None, "1.25", "1.5", 60, 240),
    PRESENT[0]: Rules(480, 2100, "1.5", "2", 150, 700),
}
rng = random.Random(1)


@dataclass
class Person:
    id: int
    name: str
    token: str
    is_payroll: bool = False
    oversees: list = field(default_factory=list)
    rates: dict = field(default_factory=dict)
    shifts: list = field(default_factory=list)


def in_force(dated, day):
    return dated[max(start for start in dated if start <= day)]


def classified(shifts, week, rules):
    """Yields the shift, date and class of each minute that one employee has in the week."""
    daily, weekly, *_ = rules
    worked, regular = Counter(), 0
    for shift in sorted(shifts, key=lambda shift: shift["start"]):
        for n in range(shift["minutes"]):
            day = (shift["start"] + n * MINUTE).astimezone(ZONE).date()
            if not week <= day < week + WEEK:
                continue
            worked[day] += 1
            if daily is not None and worked[day] > daily:
                yield shift, day, "daily_overtime"
            elif regular == weekly:
                yield shift, day, "weekly_overtime"
            else:
                regular += 1
                yield shift, day, "regular"


class Timesheet:
    """One person's minutes in one week."""

    def __init__(self, person, week):
        self.person, self.week = person, week
        rules = in_force(RULES, week)
        self.approved = list(classified([each for each in person.shifts if each["actions"] == ["approve"]], week, rules))
        self.projected = list(classified([each for each in person.shifts if each["actions"] in (["approve"], [])], week, rules))
        self.statement = expected_statement(person, self.approved, rules) if self.approved else None
        self.charges = self.statement["charges"] if self.approved else []


def departments_of(minutes):
    return {shift["department"] for shift, _, _ in minutes}


def to_cent(amount):
    return Fraction(math.floor(amount * 100 + Fraction(1, 2)), 100)


def shared(amount, parts):
    """Rounds each exact part down. Odd cents go to the largest fractions of a cent, and in a tie to the lowest id."""
    exact = {department: part * 100 for department, part in parts.items()}
    cents = {department: math.floor(share) for department, share in exact.items()}
    while sum(cents.values()) < amount * 100:
        cents[max(sorted(cents), key=lambda department: exact[department] - cents[department])] += 1
    return {department: Fraction(n, 100) for department, n in cents.items()}


def expected_statement(person, minutes, rules):
    _, _, daily, weekly, _, _ = rules
    extra = {"regular": 0, "daily_overtime": Fraction(daily) - 1, "weekly_overtime": Fraction(weekly) - 1}
    counted = Counter((shift["id"], shift["department"], day, kind) for shift, day, kind in minutes)
    lines, used, overtime, costs, pay = {}, Counter(), Counter(), Counter(), 0
    for (shift, department, day, kind), n in counted.items():
        rate = Fraction(in_force(person.rates, day))
        lines[shift, day] = {
            "shift_id": shift, "department_id": department, "date": str(day), "hourly_rate": rate,
            **{f"{each}_minutes": counted[shift, department, day, each] for each in extra},
        }
        used[department] += n
        overtime[department] += 0 if kind == "regular" else n
        costs[department] += n * rate / 60
        pay += n * rate / 60 * (1 + extra[kind])

    base, gross = to_cent(sum(costs.values())), to_cent(pay)
    premium = gross - base
    bases = shared(base, costs)
    premiums = shared(premium, {department: premium * n / len(minutes) for department, n in used.items()})
    return {
        "employee_id": person.id, "name": person.name,
        **{f"{kind}_minutes": sum(each == kind for _, _, each in minutes) for kind in extra},
        "base": base, "premium": premium, "gross": gross,
        "charges": [
            {"department_id": d, "minutes": used[d], "overtime_minutes": overtime[d], "base": bases[d], "premium": premiums[d]}
            for d in sorted(used)
        ],
        "lines": list(lines.values()), "adjustments": [], "total_due": gross,
    }


def expected_overtime(reader, sheets):
    return [{
        "employee_id": sheet.person.id, "name": sheet.person.name, "premium": sheet.statement["premium"],
        "overtime_minutes": sum(charge["overtime_minutes"] for charge in sheet.charges),
        "departments": [{key: value for key, value in charge.items() if key != "base"} for charge in sheet.charges],
    } for sheet in sheets if any(charge["overtime_minutes"] for charge in sheet.charges)
        and any(charge["department_id"] in reader.oversees for charge in sheet.charges)]


def expected_cost(reader, names, sheets_by_week):
    def cost(departments, weeks):
        charges = [
            charge for week in weeks for sheet in sheets_by_week[week] for charge in sheet.charges
            if charge["department_id"] in departments
        ]
        sums = {key: sum(charge[key] for charge in charges) for key in ("minutes", "base", "premium")}
        return {**sums, "total": sums["base"] + sums["premium"], "adjustment": dict.fromkeys(sums, 0)}

    def row(departments):
        return {"by_week": [cost(departments, [week]) for week in sheets_by_week], "overall": cost(departments, sheets_by_week)}

    return {
        "weeks": [str(week) for week in sheets_by_week],
        "departments": [{"department_id": d, "name": names[d], **row([d])} for d in reader.oversees],
        **row(reader.oversees),
    }


def check_statement(statement, minutes, rates, week):
    """Checks the amounts without the rule for odd cents, in case `shared` and the server are both wrong."""
    _, _, daily, weekly, _, _ = in_force(RULES, week)
    extra = {"regular": 0, "daily_overtime": Fraction(daily) - 1, "weekly_overtime": Fraction(weekly) - 1}
    counted = Counter((shift["id"], shift["department"], day, kind) for shift, day, kind in minutes)
    assert +counted == +Counter({
        (line["shift_id"], line["department_id"], date.fromisoformat(line["date"]), kind): line[f"{kind}_minutes"]
        for line in statement["lines"] for kind in extra
    })

    used, bases, premium = Counter(), Counter(), 0
    for (_, department, day, kind), n in counted.items():
        plain = n * Fraction(in_force(rates, day)) / 60
        used[department] += n
        bases[department] += plain
        premium += plain * extra[kind]

    exact_base = sum(bases.values())
    base, gross = to_cent(exact_base), to_cent(exact_base + premium)
    premium = gross - base
    assert [Fraction(statement[field]) for field in ("base", "premium", "gross")] == [base, premium, gross]
    assert sum(charge["base"] + charge["premium"] for charge in statement["charges"]) == statement["gross"]
    assert [(charge["department_id"], charge["minutes"]) for charge in statement["charges"]] == sorted(used.items())
    for charge in statement["charges"]:
        cent = Fraction(1, 100)
        assert abs(Fraction(charge["base"]) - bases[charge["department_id"]]) < cent
        assert abs(Fraction(charge["premium"]) - premium * charge["minutes"] / len(minutes)) < cent


def expected_warnings(sheet, today):
    """The week comes first, and then each day. A threshold is passed if some minute is that kind of overtime."""
    rules = in_force(RULES, sheet.week)
    limits = [("weekly", None, rules.weekly, rules.weekly_margin)]
    limits += [("daily", sheet.week + n * DAY, rules.daily, rules.daily_margin) for n in range(7)]
    found = []
    for kind, day, threshold, margin in limits:
        approved, projected = (
            [paid_as for _, on, paid_as in minutes if (on == day if day else paid_as != "daily_overtime")]
            for minutes in (sheet.approved, sheet.projected)
        )
        if f"{kind}_overtime" in approved:
            level = "reached"
        elif f"{kind}_overtime" in projected:
            level = "expected"
        elif threshold and projected and len(projected) + margin >= threshold and not (day and day < today):
            level = "approaching"
        else:
            continue
        found.append({
            "kind": kind, **({"date": str(day)} if day else {}), "level": level,
            "threshold_minutes": threshold, "approved_minutes": len(approved), "projected_minutes": len(projected),
        })
    return found


def check_week(server, reader, week, sheets):
    """Reads the weekly reports as `reader`, by way of any date in the week."""
    def check(report, field, expected_on, query=""):
        path = f"/reports/{report}?week={week + rng.randrange(7) * DAY}{query}"
        today = None
        while today != datetime.now(ZONE).date():  # It asks again if midnight passes meanwhile.
            today = datetime.now(ZONE).date()
            reply = server.call("GET", path, token=reader.token)
        is_open = {"closed": False} if report == "pay" else {}
        assert reply == {"week": str(week), **is_open, field: expected_on(today)}, (reader.name, path, reply, expected_on(today))

    visible = [sheet.statement for sheet in sheets if sheet.approved and (reader.is_payroll or sheet.person is reader)]
    check("pay", "statements", lambda _: visible)
    for person in reader, rng.choice(sheets).person:
        chosen = [each for each in visible if each["employee_id"] == person.id]
        check("pay", "statements", lambda _: chosen, f"&employee_id={person.id}")
    check("overtime", "employees", lambda _: expected_overtime(reader, sheets))
    check("warnings", "employees", lambda today: [
        {"employee_id": sheet.person.id, "name": sheet.person.name, "warnings": warnings} for sheet in sheets
        if sheet.person is reader or departments_of(sheet.projected) & set(reader.oversees)
        if (warnings := expected_warnings(sheet, today))
    ])


def midnight(day):
    return datetime.combine(day, datetime.min.time(), ZONE).astimezone(timezone.utc)


def random_shifts(weeks, departments):
    """Some of them overlap."""
    shifts = [{
        "department": rng.choice(departments),
        "start": midnight(weeks[0]) + rng.randrange(-600, len(weeks) * 7 * 1440) * MINUTE,
        "minutes": rng.choice([1, rng.randrange(1, 900), rng.randrange(300, 900), rng.randrange(1, 2000)]),
        "actions": rng.choice([["approve"]] * 5 + [[], [], ["reject"], ["approve", "void"]]),
    } for _ in range(len(weeks) * rng.randrange(3, 23))]
    for shift in shifts:
        if "approve" in shift["actions"] and shift["start"] + shift["minutes"] * MINUTE > BEGAN:
            shift["actions"] = []
    return shifts


def work(servers, token, supervisor, offered):
    """Submits the shifts at once, and decides them. Returns those that were taken."""
    def submit(numbered):
        n, shift = numbered
        status, reply = servers[n % 2].send("POST", "/shifts", {
            "department_id": shift["department"],
            "starts_at": shift["start"].astimezone(ZONE).isoformat(),
            "ends_at": (shift["start"] + shift["minutes"] * MINUTE).isoformat(),
        }, token)
        assert status == 201 or (status, reply["code"]) == (409, "overlap"), (status, reply)
        return {**shift, "id": reply["id"]} if status == 201 else None

    with ThreadPoolExecutor(4) as pool:
        taken = sorted(filter(None, pool.map(submit, enumerate(offered))), key=lambda shift: shift["start"])
    for earlier, later in zip(taken, taken[1:]):
        assert earlier["start"] + earlier["minutes"] * MINUTE <= later["start"]
    for shift in taken:
        for action in shift["actions"]:
            caller = {} if action == "void" else {"token": supervisor}
            servers[0].call("POST", f"/shifts/{shift['id']}/{action}", **caller)
    return taken


def main():
    with running(0) as server, running(1) as other:
        server.call("PUT", "/calendar", {"time_zone": ZONE.key, "week_starts_on": "sunday"})
        for start, rules in RULES.items():
            server.call("PUT", f"/overtime-rules/{start}", {
                "daily_threshold_minutes": rules.daily, "weekly_threshold_minutes": rules.weekly,
                "daily_multiplier": float(rules.daily_multiplier), "weekly_multiplier": float(rules.weekly_multiplier),
                "daily_warning_minutes": rules.daily_margin, "weekly_warning_minutes": rules.weekly_margin,
            })

        supervisor_id, supervisor = server.hire("supervisor")
        names = {server.call("POST", "/departments", {"name": name})["id"]: name for name in "abcde"}
        departments = list(names)
        for department in departments:
            server.call("PUT", f"/departments/{department}/supervisors/{supervisor_id}")

        # Each works for a few departments, and now and then for the last. The first four also supervise.
        a, b, c, d, rare = departments
        staff = []
        for n, oversees in enumerate([[a], [b, c], [d], [rare]] + [[]] * 8):
            employee, token = server.hire(f"employee {n}")
            starts = [date(2025, 1, 1)] + [PAST[0] + rng.randrange(-3, 37) * DAY for _ in range(3)]
            rates = {start: f"{rng.randrange(7, 90)}.{rng.randrange(100):02}" for start in starts}
            for start, rate in rates.items():
                server.call("PUT", f"/accounts/{employee}/rates/{start}", {"hourly_rate": float(rate)})
            for department in oversees:
                server.call("PUT", f"/departments/{department}/supervisors/{employee}")
            usual = rng.sample([a, b, c, d], 1 + n % 4)
            served = usual * (12 // len(usual)) + [rare]
            shifts = work([server, other], token, supervisor, random_shifts(PAST, served) + random_shifts(PRESENT, served))
            staff.append(Person(employee, f"employee {n}", token, oversees=oversees, rates=rates, shifts=shifts))

        # Whatever day it is, someone is near the threshold yesterday, today and tomorrow.
        employee, token = server.hire("planner")
        planned = [
            {"department": a, "start": midnight(TODAY + n * DAY), "minutes": 450, "actions": []} for n in (-1, 0, 1)
        ]
        staff.append(Person(employee, "planner", token, shifts=work([server, other], token, supervisor, planned)))

        payroll = Person(1, "admin", PAYROLL, is_payroll=True, oversees=departments)
        readers = [payroll, Person(supervisor_id, "supervisor", supervisor, oversees=departments), *staff]
        all_sheets = []
        for weeks in PAST, PRESENT:
            sheets_by_week = {week: [Timesheet(person, week) for person in staff] for week in weeks}
            all_sheets += [sheet for sheets in sheets_by_week.values() for sheet in sheets]
            for reader in readers:
                cost = other.call("GET", f"/reports/labor-cost?from={weeks[0]}&to={weeks[-1]}", token=reader.token)
                assert cost == expected_cost(reader, names, sheets_by_week), reader.name
                for week, sheets in sheets_by_week.items():
                    check_week(other, reader, week, sheets)

        # The server's statements are the model's, and the run has met each kind of case.
        seen = set()
        for sheet in all_sheets:
            if sheet.approved:
                check_statement(sheet.statement, sheet.approved, sheet.person.rates, sheet.week)
            seen |= {kind for _, _, kind in sheet.approved}
            seen |= {f"{each['kind']} {each['level']}" for each in expected_warnings(sheet, TODAY)}
            if departments_of(sheet.projected) - departments_of(sheet.approved):
                seen.add("a department with only pending shifts")
        assert seen == {
            "regular", "daily_overtime", "weekly_overtime", "a department with only pending shifts",
            *(f"{kind} {level}" for kind in ("daily", "weekly") for level in ("approaching", "expected", "reached")),
        }, seen


if __name__ == "__main__":
    main()
