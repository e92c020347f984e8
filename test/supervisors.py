#!/usr/bin/env python3
"""Checks that a supervisor's reports take effort in line with their own staff, and not with everyone's.

A year is closed, and then changed for everyone, in each way that it can be.
"""
import sys
from concurrent.futures import ThreadPoolExecutor
from datetime import date

sys.dont_write_bytecode = True
import employer
from effort import effort_of
from employer import DEPARTMENTS, EMPLOYEES, RULES, STAFF, WEEK, close, cost, work
from service import PAYROLL, running, sql

FIRST, WEEKS = date(2025, 1, 6), 52
CARRYING = FIRST + WEEKS * WEEK


def effort_of_reports(token, staff, own, adjusted):
    """Each of the reader's staff earns `own` in the carrying week, and has `adjusted` in adjustments."""
    def reports(server):
        assert cost(server, CARRYING, token) == (staff * (own + adjusted), staff * adjusted)
        for report in "pay", "overtime", "warnings":
            server.call("GET", f"/reports/{report}?week={CARRYING}", token=token)

    return effort_of(reports)


def check(name, own, adjusted):
    sql("vacuum analyze rate_at_closing, recorded_pay, shift, shift_change, wage_rate")
    payroll = effort_of_reports(PAYROLL, EMPLOYEES, own, adjusted)
    for token, staff in (supervisors[0], STAFF), (newcomer, 0):
        effort = effort_of_reports(token, staff, own, adjusted)
        print(f"{name}, {staff} staff: {effort}, and for payroll {payroll}")
        assert all(theirs <= whole / 10 for theirs, whole in zip(effort, payroll)), name


def set_multiplier(multiplier):
    with running() as server:
        server.call("PUT", f"/overtime-rules/{FIRST}", {**RULES, "daily_multiplier": multiplier})


with running() as server:
    employer.set_up(server, departments=DEPARTMENTS + 1)
    supervisors = employer.add_supervisors(server)
    newcomer = employer.add_supervisor(server, [DEPARTMENTS + 1])
    work(FIRST, WEEKS + 1)
    for n in range(WEEKS):
        close(server, FIRST + n * WEEK)

# Everyone has asked to work for the new department, but hasn't.
sql(f"""
    insert into shift (employee_id, department_id, starts_at, ends_at)
    select employee_id, {DEPARTMENTS + 1}, '2028-01-03 09:00Z', '2028-01-03 18:00Z' from wage_rate
""")

set_multiplier(2)
check("new rules", 1000, WEEKS * 50)

# All the supervisors ask at once, while shifts are submitted.
with running() as server, ThreadPoolExecutor(DEPARTMENTS) as pool:
    token = server.call("POST", "/accounts/2/token")["token"]
    costs = pool.map(lambda supervisor: cost(server, CARRYING, supervisor), supervisors)
    for day in range(10, 20):
        times = {"starts_at": f"2028-02-{day}T09:00:00Z", "ends_at": f"2028-02-{day}T18:00:00Z"}
        server.call("POST", "/shifts", {"department_id": 1, **times}, token)
    assert list(costs) == [(STAFF * 3600, STAFF * 2600)] * DEPARTMENTS

set_multiplier(1.5)
sql("update wage_rate set hourly_rate = 22")
check("new rates", 1045, WEEKS * 95)

sql("update wage_rate set hourly_rate = 20")
sql(f"update shift set status = 'voided', voided_by = 1 where starts_at < '{CARRYING} 00:00Z'")
check("voids", 950, WEEKS * -950)

work(FIRST, WEEKS)
check("late approvals", 950, 0)
