#!/usr/bin/env python3
"""Checks that weeks can be reported and closed, however much is entered for earlier ones."""
import sys
from datetime import date

sys.dont_write_bytecode = True
import employer
from employer import EMPLOYEES, STAFF, WEEK, WEEKLY_GROSS, close, cost, work
from service import running, sql

FIRST = date(2026, 1, 5)

with running() as server:
    supervisor = employer.set_up(server)[0]
    work(FIRST, 3)
    close(server, FIRST)

    # The database notes each approval. The notes are repeated, until there are as many as for 5,000 employees.
    work(FIRST - 65 * WEEK, 65)
    sql(f"insert into shift_change select noted.* from shift_change noted, generate_series(2, {5000 // EMPLOYEES})")
    for week in FIRST + WEEK, FIRST + 2 * WEEK:
        assert cost(server, week) == (EMPLOYEES * WEEKLY_GROSS, 0)
        assert cost(server, week, supervisor) == (STAFF * WEEKLY_GROSS, 0)
        close(server, week)
