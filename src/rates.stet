// Each employee's hourly rate. A rate holds from its date until that of the next one.
import error
import json { Json }
import sql { Row }
import time { Date }
import server/db { Page, Tx }
import server/verbs { Verbs }
import ./access { Payroll, User }
import ./accounts
import ./policy
import ./pricing { HourlyRate }
import ./queries { Only, Paging }
import ./weeks { Week, WorkDate }

pub fn add_routes(edit router: access.Router) {
  router.query("GET /accounts/:id/rates", list_rates)
  router.change("PUT /accounts/:id/rates/:effective_on", set_rate)
  router.change("DELETE /accounts/:id/rates/:effective_on", remove_rate)
}

pub data Rate is Json, Row { employee_id: Int, effective_on: Date, hourly_rate: HourlyRate }

fn list_rates(user: User, edit tx: Tx, id: Int, _: Only<Paging>, paging: Paging) -> Page<Rate> {
  _ = error.found(tx.find<accounts.Account>(access.visible_accounts(user), id))
  tx.page<Rate>(error.found(access.rates_of(user, id)), "effective_on", paging.page())
}

data NewRate is Json { hourly_rate: HourlyRate }

fn set_rate(payroll: Payroll, edit tx: Tx, id: Int, effective_on: WorkDate, new: NewRate) {
  accounts.must_exist(payroll, edit tx, id)
  tx.execute("""
    insert into {access.rates_for_payroll(payroll)} (employee_id, effective_on, hourly_rate)
    values ({id}, {effective_on}, {new.hourly_rate})
    on conflict (employee_id, effective_on) do update set hourly_rate = excluded.hourly_rate
    """)
}

// If the employee's first approved day still has a rate, so does every later one. If it doesn't,
// failing undoes the removal.
fn remove_rate(payroll: Payroll, edit tx: Tx, id: Int, effective_on: WorkDate) {
  tx.must_change("""
    delete from {access.rates_for_payroll(payroll)}
    where employee_id = {id} and effective_on = {effective_on}
    """)

  theirs = access.shifts_for_payroll(payroll).read_only().where("employee_id = {id}")
  first_day = policy.first_approved_day(edit tx, theirs) else return
  if not access.has_rate(edit tx, id, first_day) {
    fail error.conflict("an approved shift would have no rate", code: "rate_in_use")
  }
}

// Returns each employee's rates, without those that ended before the week or begin after it.
pub fn in_week(edit tx: Tx, week: Week, employee_ids: [Int]) -> Map<Int, List<Rate>> {
  all = access.rates_for_pricing()
  found = tx.all<Rate>("""
    select * from {all}
    where employee_id = any({employee_ids}) and effective_on <= {week.date(6)} and not exists (
      select 1 from {all} later
      where later.employee_id = wage_rate.employee_id
        and later.effective_on > wage_rate.effective_on and later.effective_on <= {week.first_day})
    """)
  found.group_by(rate => rate.employee_id)
}

// Some rate of that amount has begun by that date, and no later one has.
pub spec fn is_in_force(amount: HourlyRate, rates: [Rate], date: Date) -> Bool {
  any rate in rates {
    rate.hourly_rate == amount and rate.effective_on <= date and every other in rates {
      other.effective_on <= rate.effective_on or other.effective_on > date
    }
  }
}

// Takes one employee's rates, in any order.
pub fn in_force(rates: [Rate], date: Date) -> HourlyRate? {
  claim (result is none) == every rate in rates { rate.effective_on > date }
  claim if result is some(amount) { is_in_force(amount, rates, date) }

  rates.filter(rate => rate.effective_on <= date).max_by(rate => rate.effective_on)?.hourly_rate
}
