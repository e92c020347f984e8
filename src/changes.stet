// Finds what may have changed in the closed weeks, without going through them all.
//
// A closing records every adjustment that's owed, so just after it none is. Only what has changed
// since then has to be worked out again. The database notes each shift that's approved or voided.
// Rates and rules are compared with a copy from the closing, since one entry can cover years, and
// may well be set as it was or taken back.
//
// Any amount may have been entered for other weeks, so Postgres has to leave that out.
import sql { Row }
import time { Date }
import server/db { Tx }
import ./access { Payees, Payroll, ShiftChanges }
import ./rates { Rate }
import ./records { Closed }
import ./weeks { Calendar, Week }

// A closed week, and those whose pay for it may no longer be what was recorded.
pub data Changed { week: Week, payees: Payees }

// From `first` through `last`. With no `last`, it has no end.
data Period { first: Date, last: Date? }

// The weeks are oldest first.
pub fn since_closing(
  edit tx: Tx,
  calendar: Calendar,
  closed: Closed,
  payees: Payees,
) -> List<Changed> {
  var ids_by_week = Map<Date, Set<Int>>()
  periods = of_shifts(edit tx, calendar, closed, payees) + of_rates(edit tx, closed, payees)
  for (id, period) in periods {
    for week in closed.weeks_with(period.first, period.last) {
      ids_by_week.get_or_insert(week, Set()).add(id)
    }
  }

  var payees_by_week = Map<Date, Payees>()
  for week, ids in ids_by_week { payees_by_week[week] = payees.among(ids.keys()) }

  // Rules are for everyone, and only for the weeks that start in their period.
  for period in of_rules(edit tx) {
    for week in closed.weeks_with(weeks.plus_days(period.first, 6), period.last) {
      payees_by_week[week] = payees
    }
  }

  changed =
    payees_by_week.map((week, whose) => Changed { week: calendar.week_of(week), payees: whose })
  changed.sorted_by(each => each.week.first_day)
}

// For a closing, which has to record what the changes come to. A change that arrives meanwhile
// waits for it, and so is neither paid nor forgotten. `closed` includes its own week.
pub fn forget(payroll: Payroll, edit tx: Tx, calendar: Calendar, closed: Closed) {
  noted = access.shift_changes_for_payroll(payroll)
  tx.execute("delete from {noted.where(may_reach(calendar, closed))}")

  rates = access.payees_for_payroll(payroll).rates()
  copied_rates = access.rates_at_closing_for_payroll(payroll)
  tx.execute("""
    delete from {copied_rates} where (employee_id, effective_on, hourly_rate) in (
      select copied.employee_id, copied.effective_on, copied.hourly_rate from {copied_rates} copied
      except select rate.employee_id, rate.effective_on, rate.hourly_rate from {rates} rate)
    """)
  tx.execute("""
    insert into {copied_rates} (employee_id, effective_on, hourly_rate)
    select employee_id, effective_on, hourly_rate from {rates}
    except select employee_id, effective_on, hourly_rate from {copied_rates}
    """)

  copied_rules = access.rules_at_closing_for_payroll(payroll)
  tx.execute("delete from {copied_rules}")
  tx.execute(
    "insert into {copied_rules} (effective_on, terms) select effective_on, terms from {rules_now()} rules"
  )
}

// ## Shifts

data ShiftChange is Row { employee_id: Int, starts_at: Moment, ends_at: Moment }

// A later shift's note waits for its own week's closing. An earlier one's is never looked at.
fn may_reach(calendar: Calendar, closed: Closed) -> sql.Where<ShiftChanges> {
  """
    starts_at > {calendar.week_of(closed.first).starts_at() - weeks.max_shift_length}
      and starts_at < {calendar.week_of(closed.last).ends_at()}
    """
}

fn of_shifts(
  edit tx: Tx,
  calendar: Calendar,
  closed: Closed,
  payees: Payees,
) -> List<(Int, Period)> {
  // An employee's changes in a week are read as one, however many there are.
  shifts = tx.all<ShiftChange>("""
    select employee_id, min(starts_at) as starts_at, max(ends_at) as ends_at
    from {payees.shift_changes().where(may_reach(calendar, closed))}
    group by employee_id,
      date_bin('7 days', starts_at, {calendar.week_of(closed.last).starts_at()}::timestamptz)
    """)
  shifts.map(shift => {
    (first, last) = (calendar.date_at(shift.starts_at), calendar.date_at(shift.ends_at - 1m))
    (shift.employee_id, Period { first, last })
  })
}

// ## Rates and rules

// A date's entry at the last closing, and its entry now. Either is none if the date had none then.
data Versions is Row { effective_on: Date, before: Text?, after: Text? }

// Takes the dates in order. An entry holds until the next date that has one.
fn periods_that_differ(dates: [Versions]) -> List<Period> {
  var periods = List<Period>(), before: Text? = none, after: Text? = none
  for at, date in dates {
    if date.before is not none { before = date.before }
    if date.after is not none { after = date.after }
    if before != after {
      last = dates.get(at + 1).map(next => weeks.plus_days(next.effective_on, -1))
      periods.push(Period { first: date.effective_on, last })
    }
  }

  periods
}

data RateVersions is Row { employee_id: Int, versions: Versions }

// Leaves out the rates that ended before the closed weeks, or begin after them.
fn in_force_during<T: sql.Named>(closed: Closed, all: sql.Rows<T>) -> sql.Rows<Rate> {
  """
    select employee_id, effective_on, hourly_rate from (
      select employee_id, effective_on, hourly_rate,
        lead(effective_on) over (partition by employee_id order by effective_on) as replaced_on
      from {all} where effective_on < {weeks.plus_days(closed.last, 7)}) begun
    where replaced_on is null or replaced_on > {closed.first}
    """
}

fn of_rates(edit tx: Tx, closed: Closed, payees: Payees) -> List<(Int, Period)> {
  rows = tx.all<RateVersions>("""
    select employee_id, effective_on, before::text, after::text from (
      select employee_id, effective_on, copied.hourly_rate as before, rate.hourly_rate as after,
        bool_or(copied.hourly_rate is distinct from rate.hourly_rate)
          over (partition by employee_id) as has_any_change
      from {in_force_during(closed, payees.rates_at_closing())} copied
        full join {in_force_during(closed, payees.rates())} rate
        using (employee_id, effective_on)) versions
    where has_any_change order by employee_id, effective_on
    """)

  var periods = List<(Int, Period)>()
  for id, theirs in rows.group_by(row => row.employee_id) {
    for period in periods_that_differ(theirs.map(row => row.versions)) {
      periods.push((id, period))
    }
  }

  periods
}

data Terms is Row { effective_on: Date, terms: Text }

// The terms have to have every column that affects pay.
fn rules_now() -> sql.Rows<Terms> {
  """
    select effective_on, row(
      daily_threshold_minutes, weekly_threshold_minutes, daily_multiplier, weekly_multiplier
    )::text as terms
    from {access.overtime_rules()}
    """
}

fn of_rules(edit tx: Tx) -> List<Period> {
  periods_that_differ(tx.all<Versions>("""
    select effective_on, copied.terms as before, rules.terms as after
    from {access.rules_at_closing()} copied full join {rules_now()} rules using (effective_on)
    order by effective_on
    """))
}
