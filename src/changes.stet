// Finds what may have changed in the closed weeks, without going through them all.
//
// A closing records every adjustment that's owed, so just after it none is. Only what has changed
// since then has to be worked out again.
import sql { Row }
import time { Date }
import server/db { Tx }
import ./access { Payees, Payroll }
import ./records { Closed }
import ./weeks { Calendar, Week }

// A closed week, and those whose pay for it may no longer be what was recorded.
pub data Changed { week: Week, payees: Payees }

data ShiftChange is Row { employee_id: Int, starts_at: Moment, ends_at: Moment }

// The weeks are oldest first.
pub fn since_closing(
  edit tx: Tx,
  calendar: Calendar,
  closed: Closed,
  payees: Payees,
) -> List<Changed> {
  var ids_by_week = Map<Date, Set<Int>>()
  shifts = tx.all<ShiftChange>("""
    select * from {payees.shift_changes()}
    where starts_at < {calendar.week_of(closed.last).ends_at()}
    """)
  for shift in shifts {
    (first, last) = (calendar.date_at(shift.starts_at), calendar.date_at(shift.ends_at - 1m))
    for week in closed.weeks_with(first, last) {
      ids_by_week.get_or_insert(week, Set()).add(shift.employee_id)
    }
  }

  changed = ids_by_week.map((week, ids) => Changed {
    week: calendar.week_of(week),
    payees: payees.among(ids.keys()),
  })

  changed.sorted_by(each => each.week.first_day)
}

// For a closing, which has to record what these changes come to. Its transaction doesn't see a
// change that arrives meanwhile, so it neither pays nor forgets that one.
pub fn forget(payroll: Payroll, edit tx: Tx) {
  tx.execute("delete from {access.shift_changes_for_payroll(payroll)}")
}
