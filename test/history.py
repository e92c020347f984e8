#!/usr/bin/env python3
"""Checks that a request for one week or one page doesn't read through the years before it.

It counts the shifts that Postgres reads, which unlike a time doesn't depend on the machine.
"""
import os
import subprocess
import sys

sys.dont_write_bytecode = True
from service import PAYROLL, running

EMPLOYEES, DAYS = 100, 1000
ALLOWED = EMPLOYEES * DAYS // 10  # A tenth of the history, and a dozen weeks of everyone's shifts.
REPEATS = 10  # Postgres may plan a statement differently from its sixth use on.

# Each employee works every day, for two of four departments. A fifth department was only used on
# the first day, and only that day has shifts that aren't approved. They're loaded already decided,
# which the table's rules would refuse, so those are off until the end.
HISTORY = f"""
    alter table shift disable trigger user;
    insert into department (name) select 'Department ' || n from generate_series(1, 5) n;
    insert into account (name, role) select 'Employee ' || n, 'employee' from generate_series(1, {EMPLOYEES}) n;
    insert into wage_rate select id, date '2020-01-01', 20 from account;
    insert into shift (employee_id, department_id, starts_at, ends_at, status, decided_by)
    select id, case day when 0 then 5 else 1 + (id + day % 2) % 4 end, start, start + interval '9 hours', 'approved', 1
    from generate_series(0, {DAYS - 1}) day, account,
      lateral (select timestamptz '2022-01-03 09:00Z' + day * interval '24 hours' as start) as times
    where name like 'Employee %' order by day, id;
    update shift set status = 'pending', decided_by = null where id = 1;
    update shift set status = 'rejected' where id = 2;
    update shift set status = 'voided', voided_by = 1 where id = 3;
    alter table shift enable trigger user
"""


# A connection's counts are only sure to be in once it has closed.
AWAIT_CLOSE = """
    do $$ begin
      while exists (
        select from pg_stat_activity
        where datname = current_database() and usename = current_user and pid <> pg_backend_pid())
      loop perform pg_sleep(0.005), pg_stat_clear_snapshot(); end loop;
    end $$
"""
SHIFTS_READ = """
    select seq_tup_read + (select sum(idx_tup_read) from pg_stat_user_indexes where relname = 'shift')
    from pg_stat_user_tables where relname = 'shift'
"""


def sql(*statements):
    command = ["psql", "-qAt", "-v", "ON_ERROR_STOP=1", *(f"--command={each}" for each in statements)]
    return subprocess.run([*command, os.environ["DATABASE_URL"]], check=True, stdout=subprocess.PIPE).stdout


def shifts_read_by(token, path, status):
    global read_so_far
    with running() as server:
        for _ in range(REPEATS):
            assert server.send("GET", path, token=token)[0] == status, path
    before, read_so_far = read_so_far, int(sql(AWAIT_CLOSE, SHIFTS_READ))
    return (read_so_far - before) // REPEATS


os.environ["SQL_POOL"] = "1"
with running() as server:
    server.call("PUT", "/calendar", {"time_zone": "UTC", "week_starts_on": "monday"})
    server.call("PUT", "/overtime-rules/2020-01-01", {"daily_threshold_minutes": 480, "weekly_threshold_minutes": 2400})
    sql(HISTORY)
    employee = 50
    readers = {"payroll": PAYROLL, "employee": server.call("POST", f"/accounts/{employee}/token")["token"]}
    supervised = {"newcomer": [], "supervisor": [1], "idle supervisor": [5], "manager": [1, 2, 3, 4, 5]}
    for name, departments in supervised.items():
        account, readers[name] = server.hire(name)
        for department in departments:
            server.call("PUT", f"/departments/{department}/supervisors/{account}")
sql("vacuum analyze account, department, shift, supervisor, wage_rate")
read_so_far = int(sql(AWAIT_CLOSE, SHIFTS_READ))

rates = f"/accounts/{employee}/rates"
paths = [
    "/accounts",
    rates,
    "/shifts",
    *(f"/shifts?status={status}" for status in ("pending", "approved", "rejected", "voided")),
    *(f"/shifts?department_id={department}" for department in (2, 5)),
    f"/shifts?employee_id={employee}",
    *(f"/reports/{report}?week=2024-06-03" for report in ("pay", "overtime", "warnings")),
    "/reports/labor-cost?from=2024-06-03&to=2024-06-03",
]
reads = {
    (name, path): shifts_read_by(token, path, 404 if path == rates and name in supervised else 200)
    for name, token in readers.items() for path in paths
}
assert reads["payroll", "/reports/pay?week=2024-06-03"] >= EMPLOYEES * 7, "Postgres isn't counting"
excessive = [f"{name}: {path} read {count}" for (name, path), count in reads.items() if count > ALLOWED]
assert not excessive, "\n".join(excessive)
