#!/usr/bin/env python3
"""Runs each report on a large employer's year, and on a week that has a shift for every minute.

It then closes some of the weeks, adjusts them all, and renames a person and a department.
"""
import os
import sys
import time

sys.dont_write_bytecode = True
import employer
from employer import DEPARTMENTS, RULES, SINCE
from service import PAYROLL, running, sql

EMPLOYEES = int(os.environ.get("EMPLOYEES", 500))
SUPERVISOR_ID = EMPLOYEES + 2


def load_year(server):
    """Everyone works on six days of the week, and moves to another department each day.

    Their rate is entered again each year. Returns the token of the first department's supervisor,
    who has a shift for every minute of a later week.
    """
    employer.set_up(server, EMPLOYEES)
    supervisor = employer.add_supervisor(server, [1])
    sql(f"""
        insert into wage_rate select id, date '{SINCE}' + n * 365, 20 from account, generate_series(0, 5) n
        on conflict do nothing
    """)
    employer.load(employer.daily_shifts("2024-01-01", 53 * 7, 6, f"1 + (id + day) % {DEPARTMENTS}", EMPLOYEES))
    employer.load(f"""
        select {SUPERVISOR_ID}, 1 + n % {DEPARTMENTS}, start, start + interval '1 minute' from generate_series(0, 10079) n,
          lateral (select timestamptz '2025-06-02 00:00Z' + n * interval '1 minute' as start) as times
    """)
    employer.analyze()
    return supervisor


def timed(server, path, token=PAYROLL, body=None, method="POST"):
    began = time.monotonic()
    reply = server.call(method if body else "GET", path, body, token)
    print(f"{time.monotonic() - began:6.2f} s  {path}")
    return reply


with running() as server:
    supervisor = load_year(server)

    weekly_gross = 40 * 20 + 14 * 30
    year = "/reports/labor-cost?from=2024-01-01&to=2024-12-31"
    cost = timed(server, year)
    assert cost["overall"]["total"] == EMPLOYEES * 53 * weekly_gross
    assert timed(server, year, supervisor)["departments"] == cost["departments"][:1]

    statements = timed(server, "/reports/pay?week=2024-06-03")["statements"]
    assert [statement["gross"] for statement in statements] == [weekly_gross] * EMPLOYEES
    for report in "overtime", "warnings":
        assert len(timed(server, f"/reports/{report}?week=2024-06-03")["employees"]) == EMPLOYEES
        assert len(timed(server, f"/reports/{report}?week=2024-06-03", supervisor)["employees"]) == EMPLOYEES * 6 // DEPARTMENTS
        assert len(timed(server, f"/reports/{report}?week=2025-06-02")["employees"]) == 1

    [crowded] = timed(server, "/reports/pay?week=2025-06-02", supervisor)["statements"]
    assert (len(crowded["lines"]), crowded["gross"]) == (10080, 40 * 20 + 128 * 30)
    for token in PAYROLL, supervisor:
        assert len(timed(server, "/shifts", token)["items"]) == 500
        assert timed(server, "/shifts?status=pending", token)["items"] == []
        assert len(timed(server, "/accounts", token)["items"]) == 500

    # Four weeks are closed as they are. Then overtime starts an hour sooner, which adjusts everyone's pay for each.
    for week in "2024-06-03", "2024-06-10", "2024-06-17", "2024-06-24":
        timed(server, "/closed-weeks", body={"week": week})
    assert timed(server, "/reports/pay?week=2024-06-03")["statements"] == statements
    assert timed(server, year) == cost

    server.call("PUT", "/overtime-rules/2024-06-03", {**RULES, "weekly_threshold_minutes": 2340})
    carrying, due = "/reports/pay?week=2024-07-01", weekly_gross + 5 * 10
    carried = timed(server, carrying)["statements"]
    assert [(len(each["adjustments"]), each["total_due"]) for each in carried] == [(4, due)] * EMPLOYEES
    cost = timed(server, year)
    assert cost["by_week"][26]["total"] == EMPLOYEES * due
    assert timed(server, year, supervisor)["departments"] == cost["departments"][:1]

    timed(server, "/closed-weeks", body={"week": "2024-07-01"})
    assert timed(server, carrying)["statements"] == carried
    assert timed(server, year) == cost

    # Account 2 is the first employee. Their closed statements keep the name, and the labor cost doesn't.
    longest = "\N{BAGEL}" * 100
    for path in "/accounts/2", "/departments/1":
        assert timed(server, path, body={"name": f" {longest} "}, method="PATCH")["name"] == longest
    assert timed(server, carrying)["statements"] == carried
    assert timed(server, "/reports/pay?week=2024-07-08")["statements"][0]["name"] == longest
    cost["departments"][0]["name"] = longest
    assert timed(server, year) == cost
