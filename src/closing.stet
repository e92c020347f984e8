// Payroll closes the weeks that it has paid, one after another.
//
// A closing can be long. If it were serializable like every other write, Postgres would roll it
// back for writes that have nothing to do with it. So it runs on `for_closings`, which main.stet
// opens at read committed, and keeps other writes out by the two locks at the end of this file.
import error
import json { Json }
import sql { Row }
import time { Date }
import server/db { Db, Page, Tx }
import server/http { Created }
import server/repeats
import server/row
import server/verbs { Verbs }
import ./access { Bearer, Payroll, User }
import ./adjustments { Owed }
import ./changes
import ./labor_cost
import ./policy { CalendarChoice }
import ./queries { Only, Paging }
import ./records { Closed }
import ./reports
import ./statements { OwnWeek }
import ./timesheets
import ./weeks { Calendar, Week, WorkDate }

pub fn add_routes(edit router: access.Router, for_closings: db.Database) {
  from for_closings

  router.read("GET /closed-weeks", list_closed_weeks)

  // A closing covers every employee, as a report does.
  router.with(reports.time_limits, group => add_closing_route(edit group, for_closings))
}

data ClosedWeek is Json, Row { week: Date, closed_at: Moment, closed_by: Int }

fn list_closed_weeks(_: User, _: Only<Paging>, paging: Paging) -> Page<ClosedWeek> {
  db.page<ClosedWeek>(access.closed_weeks(), "week", paging.page())
}

// ## The route that closes a week
// All of this is `router.change("POST /closed-weeks", close)` written out, since that can't be
// given another database.

data Inputs { closing: Closing }

const closing_route = http.plan<http.Writes, Bearer, http.Staff<Bearer>>(
  "POST /closed-weeks",
  Payroll.checks,
  http.taken_by<Inputs>,
)

fn add_closing_route(edit router: access.Router, for_closings: db.Database) {
  from for_closings

  router.writes(closing_route, call => with Db = for_closings {
    verbs.change_once<access.Router, Payroll, Inputs, Created<ClosedWeek>>(
      call,
      repeats.key_sent(call),
      :optional,
      (payroll, tx) => close(payroll, edit tx, call.inputs<Inputs>().closing),
    )
  })
}

// ## Closing a week

data Closing is Json { week: WorkDate }

fn close(payroll: Payroll, edit tx: Tx, closing: Closing) -> Created<ClosedWeek> {
  calendar = lock_calendar(payroll, edit tx)
  (week, now) = (calendar.week_of(closing.week), Clock.now())
  already_closed = records.closed(edit tx)
  must_be_next(week, already_closed, now)

  closed_week = insert_and_lock_pay(payroll, edit tx, week, now)
  owed = if already_closed is some(closed) {
    Owed.find(edit tx, calendar, closed, access.payees_for_payroll(payroll))
  } else {
    Owed.nothing()
  }

  now_closed = Closed { first: already_closed?.first else week.first_day, last: week.first_day }
  changes.forget(payroll, edit tx, calendar, now_closed)
  record(payroll, edit tx, week, owed)
  Created(closed_week)
}

// Saves what the week's pay report and its labor cost show.
fn record(payroll: Payroll, edit tx: Tx, week: Week, owed: Owed) {
  paid = timesheets.paid_weeks(edit tx, week, access.shifts_for_payroll(payroll).read_only())
  records.save_own_weeks(payroll, edit tx, paid.map(each => OwnWeek.of(week, each)))

  column = labor_cost.column(edit tx, week, paid, owed, keep: (same_tx, adjustments) => {
    records.save_adjustments(payroll, edit same_tx, week, adjustments)
  })

  records.save_costs(payroll, edit tx, column)
}

fn must_be_next(week: Week, already_closed: Closed?, now: Moment) {
  if now < week.ends_at() {
    fail error.conflict("a week can't be closed until it has ended", code: "not_ended")
  }

  closed = already_closed else return
  if closed.has(week) {
    fail error.conflict("that week is closed", code: "already_closed")
  }

  if not closed.is_followed_by(week) {
    fail error.conflict(
      "only the week after the last closed one can be closed",
      code: "out_of_order",
    )
  }
}

// ## The two locks
// Each is held until the commit, so what a closing reads after taking it stays true. Any other
// write, such as a new shift or a renaming, goes ahead meanwhile.

// Keeps out another closing, and a new calendar. Both write the calendar's only row, and so wait.
//
// The update changes nothing, but `select … for update` wouldn't do. A new calendar is
// serializable, so after its wait it still sees the database as it was, with this week open.
// Postgres only makes it begin again, and so find the closed week, if the row that it waited for
// was written.
fn lock_calendar(payroll: Payroll, edit tx: Tx) -> Calendar {
  policy.calendar_of(
    tx.execute_one<CalendarChoice>(
      "update {access.calendar_for_payroll(payroll)} set time_zone = time_zone returning *"
    )
  )
}

// Keeps out whatever would change pay. The lock is taken by triggers, which are in database.stet:
// - `hold_off_changes` runs on this insert. It waits for the changes that are under way, and takes
//   the lock for this closing alone.
// - `wait_for_closing` has each change share that lock. It's on `wage_rate`, `overtime_rules` and
//   `shift_change`, which gets a row for each approval and void. Once the closing is five seconds
//   old, it gives up, and that change gets 503.
fn insert_and_lock_pay(payroll: Payroll, edit tx: Tx, week: Week, now: Moment) -> ClosedWeek {
  row.required(tx.execute_one<ClosedWeek>("""
    insert into {access.closed_weeks_for_payroll(payroll)} (week, closed_at, closed_by)
    values ({week.first_day}, {now}, {access.payroll_id(payroll)}) returning *
    """))
}
