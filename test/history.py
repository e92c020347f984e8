#!/usr/bin/env python3
"""Checks that a request for one week, one page, one removal or one closing doesn't read through the years.

It counts the shifts and records that Postgres reads, which unlike a time doesn't depend on the machine.
"""
import sys
from datetime import date, timedelta

sys.dont_write_bytecode = True
from effort import rows_read
from service import PAYROLL, running, sql

EMPLOYEES, DAYS, DEPARTMENTS = 60, 1700, 500
ALLOWED = EMPLOYEES * DAYS // 10  # For all the readers of one path together.
WEEK = timedelta(weeks=1)
RULES = {"daily_threshold_minutes": 480, "weekly_threshold_minutes": 2400}

# Each employee works every day, for two of the first four departments. The fifth was only used on
# the first day, and the rest never were. Only that day has shifts that aren't approved. They're
# loaded already decided, which the table's rules would refuse, so those are off until the end.
# The admin's only shift comes after all the others.
HISTORY = f"""
    alter table shift disable trigger user;
    insert into department (name) select 'Department ' || n from generate_series(1, {DEPARTMENTS}) n;
    insert into account (name, role) select 'Employee ' || n, 'employee' from generate_series(1, {EMPLOYEES}) n;
    insert into wage_rate select id, date '2020-01-01', 20 from account;
    insert into shift (employee_id, department_id, starts_at, ends_at, status, decided_by)
    select id, case day when 0 then 5 else 1 + (id + day % 2) % 4 end, start, start + interval '9 hours', 'approved', 1
    from generate_series(0, {DAYS - 1}) day, account,
      lateral (select timestamptz '2020-01-06 09:00Z' + day * interval '24 hours' as start) as times
    where name like 'Employee %' order by day, id;
    insert into shift (employee_id, department_id, starts_at, ends_at, status, decided_by)
    select 1, 1, max(ends_at), max(ends_at) + interval '1 hour', 'approved', 2 from shift;
    update shift set status = 'pending', decided_by = null where id = 1;
    update shift set status = 'rejected' where id = 2;
    update shift set status = 'voided', voided_by = 1 where id = 3;
    alter table shift enable trigger user
"""


def rows_read_for(statuses, path, method="GET", body=None):
    """Each reader calls the path once. `statuses` has the status that each one's token should get."""
    before = rows_read()
    with running() as server:
        assert {token: server.send(method, path, body, token)[0] for token in statuses} == statuses, path
    return rows_read() - before


with running() as server:
    server.call("PUT", "/calendar", {"time_zone": "UTC", "week_starts_on": "monday"})
    server.call("PUT", "/overtime-rules/2020-01-01", RULES)
    sql(HISTORY)
    employee = 50
    readers = {"payroll": PAYROLL, "employee": server.call("POST", f"/accounts/{employee}/token")["token"]}
    supervised = {"newcomer": [], "supervisor": [1], "idle supervisor": [5], "manager": range(1, DEPARTMENTS + 1)}
    for name, departments in supervised.items():
        account, readers[name] = server.hire(name)
        for department in departments:
            server.call("PUT", f"/departments/{department}/supervisors/{account}")
sql("vacuum analyze account, department, shift, supervisor, wage_rate")

rates = f"/accounts/{employee}/rates"
paths = [
    "/accounts",
    rates,
    "/shifts",
    *(f"/shifts?status={status}" for status in ("pending", "approved", "rejected", "voided")),
    *(f"/shifts?department_id={department}" for department in (2, 5)),
    f"/shifts?employee_id={employee}",
    *(f"/reports/{report}?week=2024-06-03" for report in ("pay", "overtime", "warnings")),
    "/reports/labor-cost?from=2024-06-03&to=2024-06-03",
]
refused_removals = [f"{path}/2020-01-01" for path in (rates, "/accounts/1/rates", "/overtime-rules")]

# Postgres plans a statement for its values at first, and may later use one plan for everybody's.
reads = {}
alter_role = f"alter role current_user in database {sql('select quote_ident(current_database())')}"
for plan in "custom", "generic":
    sql(f"{alter_role} set plan_cache_mode = force_{plan}_plan")
    for path in paths:
        statuses = {token: 404 if path == rates and name in supervised else 200 for name, token in readers.items()}
        reads[plan, path] = rows_read_for(statuses, path)
    for path in refused_removals:
        statuses = {token: 409 if name == "payroll" else 403 for name, token in readers.items()}
        reads[plan, path] = rows_read_for(statuses, path, "DELETE")
sql(f"{alter_role} reset plan_cache_mode")

# Four years are then closed. An old shift is voided before each closing, so each week has an adjustment.
week = date(2020, 1, 6)
with running() as server:
    for n in range(208):
        server.call("POST", f"/shifts/{100 + n * EMPLOYEES}/void")
        server.call("POST", "/closed-weeks", {"week": str(week)})
        week += WEEK
sql(
    "vacuum analyze shift, shift_change, closed_week, rate_at_closing, rules_at_closing",
    "vacuum analyze recorded_pay, recorded_name, recorded_cost",
)

closed_reads = {}
for n, plan in enumerate(["custom", "generic"]):
    # Two old weeks really change. The rest of these come to nothing, though they reach back for years.
    with running() as server:
        server.call("POST", f"/shifts/{50_000 + n}/void")
        for day, rate in (f"2021-0{n + 3}-01", 21), (f"2021-0{n + 3}-02", 20), ("2020-01-01", 20):
            server.call("PUT", f"{rates}/{day}", {"hourly_rate": rate})
        server.call("PUT", "/overtime-rules/2020-01-01", {**RULES, "daily_warning_minutes": n})
        server.call("PUT", "/overtime-rules/2020-01-02", {**RULES, "daily_multiplier": 2})
        server.call("DELETE", "/overtime-rules/2020-01-02")

    sql(f"{alter_role} set plan_cache_mode = force_{plan}_plan")
    for day in week - WEEK, week:
        for path in f"/reports/pay?week={day}", f"/reports/labor-cost?from={day}&to={day}":
            closed_reads[plan, path] = rows_read_for(dict.fromkeys(readers.values(), 200), path)
    closed_reads[plan, "/closed-weeks"] = rows_read_for({PAYROLL: 201}, "/closed-weeks", "POST", {"week": str(week)})
    week += WEEK
sql(f"{alter_role} reset plan_cache_mode")

for (plan, path), count in (reads | closed_reads).items():
    print(f"{count:7}  {plan:7}  {path}")

assert reads["custom", "/reports/pay?week=2024-06-03"] >= EMPLOYEES * 7, "Postgres isn't counting"
assert max(reads.values()) <= ALLOWED, {case: count for case, count in reads.items() if count > ALLOWED}
assert max(closed_reads.values()) <= ALLOWED, closed_reads
