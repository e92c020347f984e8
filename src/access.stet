// Which rows a caller may reach. A statement takes each table from one of these functions, and the
// library adds the owner's condition, so a handler can't forget it.
//
// The files in access/ are parts of this module. So the tables and a caller's role stay private to
// it, and package.stet's limits cover them all.
part access/callers, access/payees, access/tables

import error
import json { Json }
import keys
import sql { Row }
import time { Date }
import server/auth
import server/db { Tx }
import server/http { SignedIn }
import server/owned
import server/row_ids { Id }
import server/tables
import server/verbs
import ./weeks { Week }

// ## Accounts and departments

pub fn accounts_for_payroll(payroll: Payroll) -> sql.Writable<Accounts, sql.Everyone> {
  payroll.all_of(Accounts.whole())
}

fn all_accounts() -> sql.Rows<Accounts> { Accounts.whole().shared().read_only() }

// Payroll sees every account. Others see their own, and that of anyone whose shift they can see.
pub fn visible_accounts(user: User) -> sql.Rows<Accounts> {
  if user.is_payroll() { return all_accounts() }

  // It asks an index for one shift in each department. Given `in` or `any`, Postgres may read
  // every shift that the department or the account ever had.
  all_accounts().where("""
    id = {account_id(user)} or exists (
      select 1 from unnest({user.supervised_ids}::bigint[]) as supervised (id) where (
        select true from {Shifts.rows()}
        where shift.employee_id = account.id and shift.department_id = supervised.id limit 1))
    """)
}

pub fn departments() -> sql.Rows<Department> { Departments.readable() }

// Those whose costs the user may see: all for payroll, and otherwise those that they supervise.
pub fn overseen_departments(user: User) -> sql.Rows<Department> {
  if user.is_payroll() { return departments() }
  departments().where("id = any({user.supervised_ids})")
}

pub fn departments_for_payroll(payroll: Payroll) -> sql.Writable<Departments, sql.Everyone> {
  payroll.all_of(Departments.whole())
}

pub fn supervisors() -> sql.Rows<Supervisors> { Supervisors.rows().read_only() }

pub fn supervisors_for_payroll(_: Payroll) -> sql.Writable<Supervisors, sql.Everyone> {
  Supervisors.rows()
}

// ## Policy
// Everyone may read it, and only payroll may change it.

pub fn calendar() -> sql.Rows<Calendars> { Calendars.rows().read_only() }

pub fn calendar_for_payroll(_: Payroll) -> sql.Writable<Calendars, sql.Everyone> {
  Calendars.rows()
}

pub fn overtime_rules() -> sql.Rows<OvertimeRules> { OvertimeRules.rows().read_only() }

pub fn overtime_rules_for_payroll(_: Payroll) -> sql.Writable<OvertimeRules, sql.Everyone> {
  OvertimeRules.rows()
}

// ## Wage rates

pub fn rates_for_payroll(payroll: Payroll) -> sql.Writable<Rates, sql.Everyone> {
  payroll.all_of(Rates.whole())
}

// Returns none unless the user is in payroll, or is that employee.
pub fn rates_of(user: User, employee_id: Int) -> sql.Rows<Rates>? {
  if user.payroll is some(payroll) {
    return rates_for_payroll(payroll).read_only().where("employee_id = {employee_id}")
  }

  if employee_id == account_id(user) { Rates.readable(user.caller.owner()) } else { none }
}

fn all_rates() -> sql.Rows<Rates> { Rates.whole().shared().read_only() }

// Everyone's, with no caller. package.stet says who may use it.
pub fn rates_for_pricing() -> sql.Rows<Rates> { all_rates() }

// A supervisor may learn that there's a rate, without seeing it.
pub fn has_rate(edit tx: Tx, employee_id: Int, date: Date) -> Bool {
  tx.one<Int>("""
    select employee_id from {all_rates()}
    where employee_id = {employee_id} and effective_on <= {date} limit 1
    """)
    is not none
}

// ## Shifts

pub fn own_shifts(user: User) -> sql.Writable<Shifts, sql.Everyone> {
  Shifts.rows().restrict_to("employee_id = {account_id(user)}")
}

// Payroll sees every shift. Others see their own, and those of the departments that they supervise.
pub fn visible_shifts(user: User) -> sql.Rows<Shifts> {
  if user.is_payroll() { return Shifts.rows().read_only() }
  Shifts.rows().where_any(["employee_id = {account_id(user)}", is_supervised_by(user)]).read_only()
}

// Being in payroll doesn't let anyone approve a shift.
pub fn shifts_to_decide(user: User) -> sql.Writable<Shifts, sql.Everyone> {
  Shifts.rows().where(is_supervised_by(user)).where("employee_id <> {account_id(user)}")
}

pub fn shifts_for_payroll(_: Payroll) -> sql.Writable<Shifts, sql.Everyone> { Shifts.rows() }

fn is_supervised_by(user: User) -> sql.Where<Shifts> {
  "department_id = any({user.supervised_ids})"
}

// ## Shifts for reports

// Its last test follows from the others, and lets an index skip the earlier shifts.
pub fn is_in_week(week: Week) -> sql.Where<Shifts> {
  """
    starts_at < {week.ends_at()} and ends_at > {week.starts_at()}
      and starts_at > {week.starts_at() - weeks.max_shift_length}
    """
}

// Returns the user's own shifts, and all the shifts of anyone who works for one of their
// departments in that week. That includes other departments' shifts, so these are for totals and
// not to show.
pub fn shifts_of_staff(user: User, week: Week) -> sql.Rows<Shifts> {
  if user.is_payroll() { return Shifts.rows().read_only() }
  if user.supervised_ids.is_empty() { return own_shifts(user).read_only() }
  supervised = Shifts.rows().where(is_supervised_by(user)).where(is_in_week(week))
  Shifts.rows().read_only().where("""
    employee_id in (
      select {account_id(user)}::bigint union
      select theirs.employee_id from {supervised} theirs
      where theirs.status in ('pending', 'approved'))
    """)
}

// ## Closed weeks

pub fn closed_weeks() -> sql.Rows<ClosedWeeks> { ClosedWeeks.rows().read_only() }

pub fn closed_weeks_for_payroll(_: Payroll) -> sql.Writable<ClosedWeeks, sql.Everyone> {
  ClosedWeeks.rows()
}

pub fn recorded_pay_for_payroll(_: Payroll) -> sql.Writable<RecordedPay, sql.Everyone> {
  RecordedPay.rows()
}

pub fn recorded_costs_for_payroll(_: Payroll) -> sql.Writable<RecordedCosts, sql.Everyone> {
  RecordedCosts.rows()
}

pub fn overseen_costs(user: User) -> sql.Rows<RecordedCosts> {
  all = RecordedCosts.rows().read_only()
  if user.is_payroll() { all } else { all.where("department_id = any({user.supervised_ids})") }
}

pub fn shift_changes_for_payroll(_: Payroll) -> sql.Writable<ShiftChanges, sql.Everyone> {
  ShiftChanges.rows()
}

pub fn rates_at_closing_for_payroll(_: Payroll) -> sql.Writable<RatesAtClosing, sql.Everyone> {
  RatesAtClosing.rows()
}

pub fn rules_at_closing() -> sql.Rows<RulesAtClosing> { RulesAtClosing.rows().read_only() }

pub fn rules_at_closing_for_payroll(_: Payroll) -> sql.Writable<RulesAtClosing, sql.Everyone> {
  RulesAtClosing.rows()
}
