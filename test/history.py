#!/usr/bin/env python3
"""Checks that a request for one week, one page, one removal or one closing doesn't read through the years.

It counts the shifts and records that Postgres reads, which unlike a time doesn't depend on the machine.
"""
import sys
from datetime import date

sys.dont_write_bytecode = True
import employer
from effort import rows_read
from employer import RULES, SINCE, WEEK, close
from service import PAYROLL, running, sql

EMPLOYEES, DAYS, DEPARTMENTS = 60, 1700, 500
ALLOWED = EMPLOYEES * DAYS // 10  # For all the readers of one path together.
FIRST = date(2020, 1, 6)


def load_history(server):
    """Each employee works every day, for two of the first four departments.

    The fifth was only used on the first day, and the rest never were. Only that day has shifts that
    aren't approved. The admin's only shift comes after all the others.
    """
    employer.set_up(server, EMPLOYEES, DEPARTMENTS)
    server.call("PUT", f"/accounts/1/rates/{SINCE}", {"hourly_rate": 20})
    department = "case day when 0 then 5 else 1 + (id + day % 2) % 4 end"
    employer.load(employer.daily_shifts(FIRST, DAYS, 7, department, EMPLOYEES))
    employer.load("select 1, 1, max(ends_at), max(ends_at) + interval '1 hour' from shift", approved_by=2)
    employer.without_rules("""
        update shift set status = 'pending', decided_by = null where id = 1;
        update shift set status = 'rejected' where id = 2;
        update shift set status = 'voided', voided_by = 1 where id = 3
    """)


def rows_read_for(statuses, path, method="GET", body=None):
    """Each reader calls the path once. `statuses` has the status that each one's token should get."""
    before = rows_read()
    with running() as server:
        assert {token: server.send(method, path, body, token)[0] for token in statuses} == statuses, path
    return rows_read() - before


with running() as server:
    load_history(server)
    employee = 50
    readers = {"payroll": PAYROLL, "employee": server.call("POST", f"/accounts/{employee}/token")["token"]}
    supervised = {"newcomer": [], "supervisor": [1], "idle supervisor": [5], "manager": range(1, DEPARTMENTS + 1)}
    readers |= {name: employer.add_supervisor(server, departments) for name, departments in supervised.items()}
employer.analyze()

rates = f"/accounts/{employee}/rates"
paths = [
    "/accounts",
    rates,
    "/shifts",
    *(f"/shifts?status={status}" for status in ("pending", "approved", "rejected", "voided")),
    *(f"/shifts?department_id={department}" for department in (2, 5)),
    f"/shifts?employee_id={employee}",
    *(f"/reports/{report}?week=2024-06-03" for report in ("pay", "overtime", "warnings")),
    "/reports/labor-cost?from=2024-06-03&to=2024-06-03",
]
refused_removals = [f"{path}/{SINCE}" for path in (rates, "/accounts/1/rates", "/overtime-rules")]

# Postgres plans a statement for its values at first, and may later use one plan for everybody's.
reads = {}
alter_role = f"alter role current_user in database {sql('select quote_ident(current_database())')}"
for plan in "custom", "generic":
    sql(f"{alter_role} set plan_cache_mode = force_{plan}_plan")
    for path in paths:
        statuses = {token: 404 if path == rates and name in supervised else 200 for name, token in readers.items()}
        reads[plan, path] = rows_read_for(statuses, path)
    for path in refused_removals:
        statuses = {token: 409 if name == "payroll" else 403 for name, token in readers.items()}
        reads[plan, path] = rows_read_for(statuses, path, "DELETE")
sql(f"{alter_role} reset plan_cache_mode")

# Four years are then closed. An old shift is voided before each closing, so each week has an adjustment.
week = FIRST
with running() as server:
    for n in range(208):
        server.call("POST", f"/shifts/{100 + n * EMPLOYEES}/void")
        close(server, week)
        week += WEEK
sql(
    "vacuum analyze shift, shift_change, closed_week, rate_at_closing, rules_at_closing",
    "vacuum analyze recorded_pay, recorded_name, recorded_cost",
)

closed_reads = {}
for n, plan in enumerate(["custom", "generic"]):
    # Two old weeks really change. The rest of these come to nothing, though they reach back for years.
    with running() as server:
        server.call("POST", f"/shifts/{50_000 + n}/void")
        for day, rate in (f"2021-0{n + 3}-01", 21), (f"2021-0{n + 3}-02", 20), (SINCE, 20):
            server.call("PUT", f"{rates}/{day}", {"hourly_rate": rate})
        server.call("PUT", f"/overtime-rules/{SINCE}", {**RULES, "daily_warning_minutes": n})
        server.call("PUT", "/overtime-rules/2020-01-02", {**RULES, "daily_multiplier": 2})
        server.call("DELETE", "/overtime-rules/2020-01-02")

    sql(f"{alter_role} set plan_cache_mode = force_{plan}_plan")
    for day in week - WEEK, week:
        for path in f"/reports/pay?week={day}", f"/reports/labor-cost?from={day}&to={day}":
            closed_reads[plan, path] = rows_read_for(dict.fromkeys(readers.values(), 200), path)
    closed_reads[plan, "/closed-weeks"] = rows_read_for({PAYROLL: 201}, "/closed-weeks", "POST", {"week": str(week)})
    week += WEEK
sql(f"{alter_role} reset plan_cache_mode")

for (plan, path), count in (reads | closed_reads).items():
    print(f"{count:7}  {plan:7}  {path}")

assert reads["custom", "/reports/pay?week=2024-06-03"] >= EMPLOYEES * 7, "Postgres isn't counting"
assert max(reads.values()) <= ALLOWED, {case: count for case, count in reads.items() if count > ALLOWED}
assert max(closed_reads.values()) <= ALLOWED, closed_reads
