// Payroll closes the weeks that it has paid, one after another.
//
// A closing can be long. If it were serializable, Postgres would roll it back for writes that have
// nothing to do with it. So it runs at read committed, and locks what it depends on.
import error
import json { Json }
import sql { Row }
import time { Date }
import server/db { Db, Page, Tx }
import server/http { Created }
import server/repeats
import server/row
import server/verbs { Verbs }
import ./access { Bearer, Payroll, User }
import ./adjustments { Owed }
import ./changes
import ./labor_cost
import ./policy
import ./queries { Only, Paging }
import ./records { Closed }
import ./statements { OwnWeek }
import ./timesheets
import ./weeks { Week, WorkDate }

pub fn add_routes(edit router: access.Router, read_committed: db.Database) {
  from read_committed

  router.read("GET /closed-weeks", list_closed_weeks)

  // A closing covers every employee, so it gets as much time as a report.
  router.with(http.Options { cpu: 5s, time_limit: 2m }, group => {
    // These are the steps of `change`, which can't be given another database.
    group.writes(closing_route, call => with Db = read_committed {
      verbs.change_once<access.Router, Payroll, Inputs, Created<ClosedWeek>>(
        call,
        repeats.key_sent(call),
        :optional,
        (payroll, tx) => close(payroll, edit tx, call.inputs<Inputs>().closing),
      )
    })
  })
}

data Inputs { closing: Closing }

const closing_route = http.plan<http.Writes, Bearer, http.Staff<Bearer>>(
  "POST /closed-weeks",
  Payroll.checks,
  http.taken_by<Inputs>,
)

data ClosedWeek is Json, Row { week: Date, closed_at: Moment, closed_by: Int }

fn list_closed_weeks(_: User, _: Only<Paging>, paging: Paging) -> Page<ClosedWeek> {
  db.page<ClosedWeek>(access.closed_weeks(), "week", paging.page())
}

data Closing is Json { week: WorkDate }

fn close(payroll: Payroll, edit tx: Tx, closing: Closing) -> Created<ClosedWeek> {
  calendar = policy.hold_calendar(payroll, edit tx)
  (week, now) = (calendar.week_of(closing.week), Clock.now())
  already_closed = records.closed(edit tx)
  must_be_next(week, already_closed, now)

  // From here until the commit, the database holds off every write that would change pay.
  closed_week = row.required(tx.execute_one<ClosedWeek>("""
    insert into {access.closed_weeks_for_payroll(payroll)} (week, closed_at, closed_by)
    values ({week.first_day}, {now}, {access.payroll_id(payroll)}) returning *
    """))

  owed = if already_closed is some(closed) {
    Owed.find(edit tx, calendar, closed, access.payees_for_payroll(payroll))
  } else {
    Owed.nothing()
  }

  now_closed = Closed { first: already_closed?.first else week.first_day, last: week.first_day }
  changes.forget(payroll, edit tx, calendar, now_closed)
  record(payroll, edit tx, week, owed)
  Created(closed_week)
}

// Saves what the week's pay report and its labor cost show.
fn record(payroll: Payroll, edit tx: Tx, week: Week, owed: Owed) {
  paid = timesheets.paid_weeks(edit tx, week, access.shifts_for_payroll(payroll).read_only())
  records.save_own_weeks(payroll, edit tx, paid.map(each => OwnWeek.of(week, each)))

  column = labor_cost.column(edit tx, week, paid, owed, keep: (same_tx, adjustments) => {
    records.save_adjustments(payroll, edit same_tx, week, adjustments)
  })

  records.save_costs(payroll, edit tx, column)
}

fn must_be_next(week: Week, already_closed: Closed?, now: Moment) {
  if now < week.ends_at() {
    fail error.conflict("a week can't be closed until it has ended", code: "not_ended")
  }

  closed = already_closed else return
  if closed.has(week) {
    fail error.conflict("that week is closed", code: "already_closed")
  }

  if not closed.is_followed_by(week) {
    fail error.conflict(
      "only the week after the last closed one can be closed",
      code: "out_of_order",
    )
  }
}
