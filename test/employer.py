"""An employer for the scripts beside this file. With EMPLOYEES=5000 it's the large one in README.md.

Everyone earns 20.00, and works from 09:00 to 18:00 on weekdays, always in the same department.
"""
import os
from datetime import timedelta

from service import PAYROLL, sql

EMPLOYEES, DEPARTMENTS = int(os.environ.get("EMPLOYEES", 100)), 50
STAFF = EMPLOYEES // DEPARTMENTS  # In each department.
WEEKLY_GROSS = 40 * 20 + 5 * 30
RULES = {"daily_threshold_minutes": 480, "weekly_threshold_minutes": 2400}
WEEK = timedelta(weeks=1)


def set_up(server):
    """Returns the supervisors' tokens, in the order of their departments. The employees' ids begin at 2."""
    server.call("PUT", "/calendar", {"time_zone": "UTC", "week_starts_on": "monday"})
    server.call("PUT", "/overtime-rules/2024-01-01", RULES)
    sql(f"""
        insert into account (name, role) select 'Employee ' || n, 'employee' from generate_series(1, {EMPLOYEES}) n;
        insert into wage_rate select id, '2024-01-01', 20 from account where role = 'employee'
    """)
    return [add_department(server, f"Department {n}") for n in range(DEPARTMENTS)]


def add_department(server, name):
    """Returns its supervisor's token."""
    department = server.call("POST", "/departments", {"name": name})["id"]
    supervisor, token = server.hire("Supervisor")
    server.call("PUT", f"/departments/{department}/supervisors/{supervisor}")
    return token


def work(first_week, weeks):
    """Enters and approves everyone's shifts for those weeks, with the database's rules and triggers on."""
    sql(f"""
        insert into shift (employee_id, department_id, starts_at, ends_at)
        select id, 1 + id % {DEPARTMENTS}, start, start + interval '9 hours'
        from generate_series(0, {weeks * 7 - 1}) day, generate_series(2, {EMPLOYEES + 1}) id,
          lateral (select timestamptz '{first_week} 09:00Z' + day * interval '24 hours' as start) as times
        where day % 7 < 5 order by day, id;
        update shift set status = 'approved', decided_by = supervisor.account_id from supervisor
        where supervisor.department_id = shift.department_id and status = 'pending'
          and starts_at between '{first_week} 00:00Z' and '{first_week + weeks * WEEK} 00:00Z'
    """, "vacuum analyze account, department, shift, shift_change, supervisor, wage_rate")


def close(server, week):
    server.call("POST", "/closed-weeks", {"week": str(week)})


def cost(server, week, token=PAYROLL):
    """Returns the week's labor cost, and how much of that is adjustments."""
    overall = server.call("GET", f"/reports/labor-cost?from={week}&to={week}", token=token)["overall"]
    return overall["total"], overall["adjustment"]["base"] + overall["adjustment"]["premium"]
