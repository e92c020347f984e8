#!/usr/bin/env python3
"""Runs each report on a large employer's year, and on a week that has a shift for every minute.

It then closes some of the weeks, adjusts them all, and renames a person and a department.
"""
import os
import subprocess
import sys
import time

sys.dont_write_bytecode = True
from service import PAYROLL, running

EMPLOYEES = int(os.environ.get("EMPLOYEES", 500))
DAYS = 53 * 7

# Everyone works nine hours on six days of the week, and moves to another department each day.
# The shifts are loaded already approved, which the table's rules would refuse, so those are off until the end.
YEAR = f"""
    alter table shift disable trigger user;
    insert into department (name) select 'Department ' || n from generate_series(1, 50) n;
    insert into account (name, role) select 'Employee ' || n, 'employee' from generate_series(1, {EMPLOYEES}) n;
    insert into wage_rate select id, date '2020-01-01' + n * 365, 20 from account, generate_series(0, 5) n;
    insert into shift (employee_id, department_id, starts_at, ends_at, status, decided_by)
    select id, 1 + (id + day) % 50, start, start + interval '9 hours', 'approved', 1
    from generate_series(0, {DAYS - 1}) day, account,
      lateral (select timestamptz '2024-01-01 09:00Z' + day * interval '24 hours' as start) as times
    where id > 2 and day % 7 < 6 order by day, id;
    insert into shift (employee_id, department_id, starts_at, ends_at, status, decided_by)
    select 2, 1 + n % 50, start, start + interval '1 minute', 'approved', 1
    from generate_series(0, 10079) n,
      lateral (select timestamptz '2025-06-02 00:00Z' + n * interval '1 minute' as start) as times;
    alter table shift enable trigger user;
    analyze account, department, shift, wage_rate
"""


def timed(server, path, token=PAYROLL, body=None, method="POST"):
    began = time.monotonic()
    reply = server.call(method if body else "GET", path, body, token)
    print(f"{time.monotonic() - began:6.2f} s  {path}")
    return reply


with running() as server:
    server.call("PUT", "/calendar", {"time_zone": "UTC", "week_starts_on": "monday"})
    server.call("PUT", "/overtime-rules/2020-01-01", {"daily_threshold_minutes": 480, "weekly_threshold_minutes": 2400})
    supervisor_id, supervisor = server.hire("supervisor")
    subprocess.run(["psql", "-q", "-v", "ON_ERROR_STOP=1", "-c", YEAR, os.environ["DATABASE_URL"]], check=True)
    server.call("PUT", f"/departments/1/supervisors/{supervisor_id}")

    weekly_gross = 40 * 20 + 14 * 30
    year = "/reports/labor-cost?from=2024-01-01&to=2024-12-31"
    cost = timed(server, year)
    assert cost["overall"]["total"] == EMPLOYEES * 53 * weekly_gross
    assert timed(server, year, supervisor)["departments"] == cost["departments"][:1]

    statements = timed(server, "/reports/pay?week=2024-06-03")["statements"]
    assert [statement["gross"] for statement in statements] == [weekly_gross] * EMPLOYEES
    for report in "overtime", "warnings":
        assert len(timed(server, f"/reports/{report}?week=2024-06-03")["employees"]) == EMPLOYEES
        assert len(timed(server, f"/reports/{report}?week=2024-06-03", supervisor)["employees"]) == EMPLOYEES * 6 // 50
        assert len(timed(server, f"/reports/{report}?week=2025-06-02")["employees"]) == 1

    [crowded] = timed(server, "/reports/pay?week=2025-06-02", supervisor)["statements"]
    assert (len(crowded["lines"]), crowded["gross"]) == (10080, 40 * 20 + 128 * 30)
    for token in PAYROLL, supervisor:
        assert len(timed(server, "/shifts", token)["items"]) == 500
        assert timed(server, "/shifts?status=pending", token)["items"] == []
        assert len(timed(server, "/accounts", token)["items"]) == 500

    # Four weeks are closed as they are. Then overtime starts an hour sooner, which adjusts everyone's pay for each.
    for week in "2024-06-03", "2024-06-10", "2024-06-17", "2024-06-24":
        timed(server, "/closed-weeks", body={"week": week})
    assert timed(server, "/reports/pay?week=2024-06-03")["statements"] == statements
    assert timed(server, year) == cost

    server.call("PUT", "/overtime-rules/2024-06-03", {"daily_threshold_minutes": 480, "weekly_threshold_minutes": 2340})
    carrying, due = "/reports/pay?week=2024-07-01", weekly_gross + 5 * 10
    carried = timed(server, carrying)["statements"]
    assert [(len(each["adjustments"]), each["total_due"]) for each in carried] == [(4, due)] * EMPLOYEES
    cost = timed(server, year)
    assert cost["by_week"][26]["total"] == EMPLOYEES * due
    assert timed(server, year, supervisor)["departments"] == cost["departments"][:1]

    timed(server, "/closed-weeks", body={"week": "2024-07-01"})
    assert timed(server, carrying)["statements"] == carried
    assert timed(server, year) == cost

    # Account 3 is the first employee. Their closed statements keep the name, and the labor cost doesn't.
    longest = "\N{BAGEL}" * 100
    for path in "/accounts/3", "/departments/1":
        assert timed(server, path, body={"name": f" {longest} "}, method="PATCH")["name"] == longest
    assert timed(server, carrying)["statements"] == carried
    assert timed(server, "/reports/pay?week=2024-07-08")["statements"][0]["name"] == longest
    cost["departments"][0]["name"] = longest
    assert timed(server, year) == cost
