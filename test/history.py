#!/usr/bin/env python3
"""Checks that a request for one week or one page doesn't read through the years before it.

It counts the shifts that Postgres reads, which unlike a time doesn't depend on the machine.
"""
import os
import subprocess
import sys
import time

sys.dont_write_bytecode = True
from service import running

EMPLOYEES, DAYS = 100, 1000
ALLOWED = EMPLOYEES * DAYS // 10  # A tenth of the history, and a dozen weeks of everyone's shifts.
REPEATS = 10  # Postgres may plan a statement differently from its sixth use on.

# Each employee works every day, for two of four departments. The shifts are loaded already
# decided, which the table's rules would refuse, so those are off until the end.
HISTORY = f"""
    alter table shift disable trigger user;
    insert into department (name) select 'Department ' || n from generate_series(1, 4) n;
    insert into account (name, role) select 'Employee ' || n, 'employee' from generate_series(1, {EMPLOYEES}) n;
    insert into wage_rate select id, date '2020-01-01', 20 from account;
    insert into shift (employee_id, department_id, starts_at, ends_at, status, decided_by)
    select id, 1 + (id + day % 2) % 4, start, start + interval '9 hours', 'approved', 1
    from generate_series(0, {DAYS - 1}) day, account,
      lateral (select timestamptz '2022-01-03 09:00Z' + day * interval '24 hours' as start) as times
    where name like 'Employee %' order by day, id;
    alter table shift enable trigger user
"""


def sql(statement):
    command = ["psql", "-qAt", "-v", "ON_ERROR_STOP=1", "-c", statement, os.environ["DATABASE_URL"]]
    return subprocess.run(command, check=True, stdout=subprocess.PIPE, text=True).stdout.strip()


def shifts_read_so_far():
    """A connection's counts are only sure to be in once it has closed."""
    others = "datname = current_database() and usename = current_user and pid <> pg_backend_pid()"
    while sql(f"select count(*) from pg_stat_activity where {others}") != "0":
        time.sleep(0.02)
    return int(sql("""
        select seq_tup_read + (select sum(idx_tup_read) from pg_stat_user_indexes where relname = 'shift')
        from pg_stat_user_tables where relname = 'shift'
    """))


def shifts_read_by(token, path):
    before = shifts_read_so_far()
    with running() as server:
        for _ in range(REPEATS):
            server.call("GET", path, token=token)
    return (shifts_read_so_far() - before) // REPEATS


os.environ["SQL_POOL"] = "1"
with running() as server:
    server.call("PUT", "/calendar", {"time_zone": "UTC", "week_starts_on": "monday"})
    server.call("PUT", "/overtime-rules/2020-01-01", {"daily_threshold_minutes": 480, "weekly_threshold_minutes": 2400})
    supervisor_id, supervisor = server.hire("supervisor")
    sql(HISTORY)
    server.call("PUT", f"/departments/1/supervisors/{supervisor_id}")
sql("analyze account, department, shift, supervisor, wage_rate")

read = shifts_read_by(supervisor, "/reports/warnings?week=2024-06-03")
assert 0 < read <= ALLOWED, read
