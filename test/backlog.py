#!/usr/bin/env python3
"""Checks that a week's reports and its closing take no more effort, however much is entered for other weeks.

One kind of backlog is entered before each closing. None of them makes an adjustment.
"""
import sys
from datetime import date

sys.dont_write_bytecode = True
import employer
from effort import effort_of
from employer import EMPLOYEES, STAFF, WEEK, WEEKLY_GROSS, close, cost, work
from service import running, sql

FIRST = date(2026, 1, 5)
EARLIER, LATER = FIRST - 65 * WEEK, FIRST + 12 * WEEK
open_weeks = (FIRST + n * WEEK for n in range(12))


def void(first_week, weeks):
    sql(f"""
        update shift set status = 'voided', voided_by = 1
        where status = 'approved' and starts_at between '{first_week} 00:00Z' and '{first_week + weeks * WEEK} 00:00Z'
    """)


def repeat_notes(first_week, weeks, times):
    """The database notes each approval and void. This leaves the notes of many more than were made."""
    sql(f"""
        insert into shift_change select noted.* from shift_change noted, generate_series(2, {times})
        where starts_at between '{first_week} 00:00Z' and '{first_week + weeks * WEEK} 00:00Z'
    """)


def set_daily_rates(first_day):
    sql(f"""
        insert into wage_rate select id, date '{first_day}' + day, 21 + day % 2
        from generate_series(2, {EMPLOYEES + 1}) id, generate_series(0, 100) day;
        insert into wage_rate select id, date '{first_day}' + 101, 20 from generate_series(2, {EMPLOYEES + 1}) id
    """)


def reenter_first_week(times):
    void(FIRST, 1)
    work(FIRST, 1)
    repeat_notes(FIRST, 1, times)


def report_and_close(server):
    week = next(open_weeks)
    statements = server.call("GET", f"/reports/pay?week={week}")["statements"]
    assert [(each["total_due"], each["adjustments"]) for each in statements] == [(WEEKLY_GROSS, [])] * EMPLOYEES
    assert cost(server, week) == (EMPLOYEES * WEEKLY_GROSS, 0)
    assert cost(server, week, supervisor) == (STAFF * WEEKLY_GROSS, 0)
    close(server, week)


def effort_after(name, enter):
    enter()
    # A vacuum that has little to do would leave deleted rows in the indexes, and those count as read.
    sql("vacuum (analyze, index_cleanup on) shift, shift_change, wage_rate")
    effort = effort_of(report_and_close)
    print(f"{effort.rows_read:9} rows {effort.bytes_sent:10} bytes  {name}")
    return effort


with running() as server:
    employer.set_up(server)
    supervisor = employer.add_supervisors(server)[0]
    work(FIRST, 12)
    close(server, next(open_weeks))

usual = effort_after("nothing", lambda: None)
assert usual.rows_read >= EMPLOYEES * 5 and usual.bytes_sent >= EMPLOYEES * 5 * 8, "nothing is being counted"
backlogs = {
    "earlier shifts": lambda: work(EARLIER, 65),
    "earlier voids": lambda: void(EARLIER, 30),
    "earlier rates": lambda: set_daily_rates(EARLIER),
    "later shifts": lambda: work(LATER, 26),
    "later rates": lambda: set_daily_rates(LATER),
}
efforts = {name: effort_after(name, enter) for name, enter in backlogs.items()}

# A closed week that has changed is worked out again. But that's done once, however often it changed.
once = effort_after("a closed week, entered again", lambda: reenter_first_week(1))
often = effort_after("a closed week, entered again and again", lambda: reenter_first_week(30))

too_much = [name for name, effort in efforts.items() if any(now > 1.5 * then for now, then in zip(effort, usual))]
assert not too_much and often.bytes_sent <= 1.5 * once.bytes_sent, too_much

# These notes are as many as for 5,000 employees, and wouldn't fit in a request's memory.
void(EARLIER, 65)
work(EARLIER, 65)
repeat_notes(EARLIER, 65, 5000 // EMPLOYEES)
with running() as server:
    for _ in range(2):
        report_and_close(server)
