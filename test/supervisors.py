#!/usr/bin/env python3
"""Checks that a supervisor's reports take effort in line with their own staff, and not with everyone's."""
import sys
from datetime import date

sys.dont_write_bytecode = True
import employer
from effort import effort_of
from employer import EMPLOYEES, RULES, STAFF, WEEK, close, cost, work
from service import PAYROLL, running, sql

FIRST, WEEKS = date(2025, 1, 6), 52
CARRYING = FIRST + WEEKS * WEEK


def effort_of_cost(token, staff):
    def report(server):
        assert cost(server, CARRYING, token) == (staff * 3600, staff * 2600)

    return effort_of(report)


with running() as server:
    supervisors = employer.set_up(server)
    newcomer = employer.add_department(server, "New")
    work(FIRST, WEEKS + 1)
    for n in range(WEEKS):
        close(server, FIRST + n * WEEK)
    server.call("PUT", f"/overtime-rules/{FIRST}", {**RULES, "daily_multiplier": 2})
sql("vacuum analyze recorded_pay, shift_change")

payroll = effort_of_cost(PAYROLL, EMPLOYEES)
for effort in effort_of_cost(supervisors[0], STAFF), effort_of_cost(newcomer, 0):
    assert effort.rows_read <= payroll.rows_read / 5, (effort, payroll)
