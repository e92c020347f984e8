"""Sets up an employer and its shifts, for the scripts beside this file.

Everyone earns 20.00, and a day's work is from 09:00 to 18:00. With EMPLOYEES=5000 it's the large
employer in README.md.
"""
import os
from datetime import date, timedelta

from service import PAYROLL, sql

EMPLOYEES, DEPARTMENTS = int(os.environ.get("EMPLOYEES", 100)), 50
STAFF = EMPLOYEES // DEPARTMENTS  # In each department.
WEEKLY_GROSS = 40 * 20 + 5 * 30
RULES = {"daily_threshold_minutes": 480, "weekly_threshold_minutes": 2400}
SINCE = date(2020, 1, 1)  # When the rules and the rates begin.
WEEK = timedelta(weeks=1)


def set_policy(server):
    server.call("PUT", "/calendar", {"time_zone": "UTC", "week_starts_on": "monday"})
    server.call("PUT", f"/overtime-rules/{SINCE}", RULES)


def set_up(server, employees=EMPLOYEES, departments=DEPARTMENTS):
    """The employees' ids begin at 2, and the departments' at 1."""
    set_policy(server)
    sql(f"""
        insert into department (name) select 'Department ' || n from generate_series(1, {departments}) n;
        insert into account (name, role) select 'Employee ' || n, 'employee' from generate_series(1, {employees}) n;
        insert into wage_rate select id, '{SINCE}', 20 from account where role = 'employee'
    """)


def add_supervisor(server, departments):
    """Returns the new account's token."""
    supervisor, token = server.hire("Supervisor")
    for department in departments:
        server.call("PUT", f"/departments/{department}/supervisors/{supervisor}")
    return token


def add_supervisors(server):
    """Gives each department its own. Returns their tokens, in the order of the departments."""
    return [add_supervisor(server, [department]) for department in range(1, DEPARTMENTS + 1)]


def daily_shifts(first_day, days, days_a_week, department, employees=EMPLOYEES):
    """Returns a query for everyone's shifts. `department` is SQL, which has their `id`, and the `day` from 0."""
    return f"""
        select id, {department}, start, start + interval '9 hours'
        from generate_series(0, {days - 1}) day, generate_series(2, {employees + 1}) id,
          lateral (select timestamptz '{first_day} 09:00Z' + day * interval '24 hours' as start) as times
        where day % 7 < {days_a_week} order by day, id
    """


def work(first_week, weeks):
    """Everyone works on weekdays, always for the same department, whose supervisor approves it."""
    sql(f"""
        insert into shift (employee_id, department_id, starts_at, ends_at)
        {daily_shifts(first_week, weeks * 7, 5, f"1 + id % {DEPARTMENTS}")};
        update shift set status = 'approved', decided_by = supervisor.account_id from supervisor
        where supervisor.department_id = shift.department_id and status = 'pending'
          and starts_at between '{first_week} 00:00Z' and '{first_week + weeks * WEEK} 00:00Z'
    """)
    analyze()


def load(shifts, approved_by=1):
    """Adds a query's shifts as already approved, which needs no supervisors. Only use it before the first closing."""
    without_rules(f"""
        insert into shift (employee_id, department_id, starts_at, ends_at, status, decided_by)
        select *, 'approved', {approved_by} from ({shifts}) as shifts
    """)


def without_rules(statements):
    """Turns off the triggers that would refuse a change to the shifts, or note it for the next closing."""
    sql(f"alter table shift disable trigger user; {statements}; alter table shift enable trigger user")


def analyze():
    sql("vacuum analyze account, department, shift, shift_change, supervisor, wage_rate")


def close(server, week):
    server.call("POST", "/closed-weeks", {"week": str(week)})


def cost(server, week, token=PAYROLL):
    """Returns the week's labor cost, and how much of that is adjustments."""
    overall = server.call("GET", f"/reports/labor-cost?from={week}&to={week}", token=token)["overall"]
    return overall["total"], overall["adjustment"]["base"] + overall["adjustment"]["premium"]
