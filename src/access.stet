// Who is calling, and which rows they may reach. A statement takes each table from one of these
// functions, and the library adds the owner's condition, so a handler can't forget it.

import error
import json { Json }
import keys
import sql { Row }
import time { Date }
import server/auth
import server/db { Tx }
import server/http { MaybeStaff, SignedIn, Staff }
import server/row_ids { Id }
import server/tables
import server/verbs
import ./weeks { Week }

// ## Callers

// Whom a request signed in as. The admin's token is a setting, and so has no stored hash.
pub type Bearer { account_id: Int, token_hash: [u8; 32]? }

pub type Router = http.Router<Bearer>

// The library's "staff" are those who may reach everyone's rows, which here is payroll.
pub check Payroll { staff: Staff<Bearer> }

pub Payroll is verbs.Caller<Bearer> {
  checks = ["current token"]
  fn admit(take by: Staff<Bearer>, _given: (), edit tx: Tx) -> Payroll {
    by.id.must_have_token(edit tx)
    Payroll { staff: by }
  }
}

// Anyone who's signed in, whether or not they're in payroll.
pub check User { caller: SignedIn<Bearer>, staff: Staff<Bearer>?, supervised_ids: List<Int> }

pub User is verbs.Caller<Bearer> {
  checks = ["current token"]
  fn admit(take by: MaybeStaff<Bearer>, _given: (), edit tx: Tx) -> User {
    by.caller.id.must_have_token(edit tx)
    supervised_ids = tx.all<Int>(
      "select department_id from {supervisors()} where account_id = {by.caller.id.account_id}"
    )
    User { caller: take by.caller, staff: take by.staff, supervised_ids }
  }
}

// A token can be revoked or replaced after `sign_in`, while its request is still arriving. So it's
// looked up again in the handler's own transaction.
fn Bearer.must_have_token(self, edit tx: Tx) {
  hash = @token_hash else return
  _ = tx.one<Int>(
    "select id from {all_accounts()} where id = {@account_id} and token_hash = {hash}"
  ) else fail error.new(401, code: "token_ended")
}

pub fn account_id(user: User) -> Int { user.caller.id.account_id }
pub fn payroll_id(payroll: Payroll) -> Int { payroll.staff.id.account_id }

// In order of rank, since the library knows a role by its number. Supervising isn't a role, since
// it's granted for one department at a time.
pub type Role = employee | payroll
pub Role is Json
pub Role is Row

// The first migration adds this account, which is in payroll.
const admin_id = 1

data TokenOwner is Row { id: Int, role: Role }

// The admin's token is a setting. Every other is stored, as its hash.
pub fn sign_in(request: http.SignInRequest, admin_token: keys.Key) -> auth.SignIn<Bearer> {
  proof = auth.verify_key("ADMIN_TOKEN", request.bearer(), admin_token) catch e {
    return auth.key_unavailable(e)
  }

  if proof is not none {
    admin = Bearer { account_id: admin_id, token_hash: none }
    return auth.by_proof_lookup_with_id(proof, _ => :found(admin, Int(Role.payroll)), id_text)
  }

  auth.by_hash_with_id(request.bearer(), hash => {
    owner = Accounts.whole().find_by_token<TokenOwner>("token_hash", hash) else return :unknown
    :found(Bearer { account_id: owner.id, token_hash: hash }, Int(owner.role))
  }, id_text)
}

// The library knows whose rows and idempotency keys are whose by this.
fn id_text(bearer: Bearer) -> Text { "{bearer.account_id}" }

// ## Tables

pub type Accounts {}

Accounts is tables.OfMember {
  name = "account"
  member_column = "id"
}

// This allows an `Id<Accounts>`, which a change needs if it replies with a row's text.
pub Accounts is row_ids.Table {
  Key = Int
  fn column() -> row_ids.Column { Accounts.whole().ids_in("id") }
}

pub type Departments {}
pub data Department is Json, Row { id: Id<Departments>, name: Text }

Departments is tables.Unowned {
  name = "department"
  Public = Department
}

pub Departments is row_ids.Table {
  Key = Int
  fn column() -> row_ids.Column { Departments.whole().ids_in("id") }
}

pub type Supervisors {}
Supervisors is tables.Shared { name = "supervisor" }

pub type Calendars {}
Calendars is tables.Shared { name = "calendar" }

pub type OvertimeRules {}
OvertimeRules is tables.Shared { name = "overtime_rules" }

pub type Rates {}

Rates is tables.OfMember {
  name = "wage_rate"
  member_column = "employee_id"
}

pub type Shifts {}

Shifts is tables.Shared {
  name = "shift"
  fixed = ["employee_id", "department_id", "starts_at", "ends_at"]
}

pub type ClosedWeeks {}
ClosedWeeks is tables.Shared { name = "closed_week" }

pub type RecordedPay {}
RecordedPay is tables.Shared { name = "recorded_pay" }

pub type RecordedNames {}
RecordedNames is tables.Shared { name = "recorded_name" }

pub type RecordedCosts {}
RecordedCosts is tables.Shared { name = "recorded_cost" }

pub type ShiftChanges {}
ShiftChanges is tables.Shared { name = "shift_change" }

pub type RatesAtClosing {}
RatesAtClosing is tables.Shared { name = "rate_at_closing" }

pub type RulesAtClosing {}
RulesAtClosing is tables.Shared { name = "rules_at_closing" }

// ## Accounts and departments

pub fn accounts_for_payroll(payroll: Payroll) -> sql.Writable<Accounts, sql.Everyone> {
  Accounts.whole().for_staff(payroll.staff)
}

fn all_accounts() -> sql.Rows<Accounts> { Accounts.whole().shared().read_only() }

// Payroll sees every account. Others see their own, and that of anyone whose shift they can see.
pub fn visible_accounts(user: User) -> sql.Rows<Accounts> {
  if user.staff is not none { return all_accounts() }

  // It asks an index for one shift in each department. Given `in` or `any`, Postgres may read
  // every shift that the department or the account ever had.
  all_accounts().where("""
    id = {account_id(user)} or exists (
      select 1 from unnest({user.supervised_ids}::bigint[]) as supervised (id) where (
        select true from {Shifts.rows()}
        where shift.employee_id = account.id and shift.department_id = supervised.id limit 1))
    """)
}

pub fn departments() -> sql.Rows<Department> { Departments.readable() }

// Those whose costs the user may see: all for payroll, and otherwise those that they supervise.
pub fn overseen_departments(user: User) -> sql.Rows<Department> {
  if user.staff is not none { return departments() }
  departments().where("id = any({user.supervised_ids})")
}

pub fn departments_for_payroll(payroll: Payroll) -> sql.Writable<Departments, sql.Everyone> {
  Departments.whole().for_staff(payroll.staff)
}

pub fn supervisors() -> sql.Rows<Supervisors> { Supervisors.rows().read_only() }

pub fn supervisors_for_payroll(_: Payroll) -> sql.Writable<Supervisors, sql.Everyone> {
  Supervisors.rows()
}

// ## Policy
// Everyone may read it, and only payroll may change it.

pub fn calendar() -> sql.Rows<Calendars> { Calendars.rows().read_only() }

pub fn calendar_for_payroll(_: Payroll) -> sql.Writable<Calendars, sql.Everyone> {
  Calendars.rows()
}

pub fn overtime_rules() -> sql.Rows<OvertimeRules> { OvertimeRules.rows().read_only() }

pub fn overtime_rules_for_payroll(_: Payroll) -> sql.Writable<OvertimeRules, sql.Everyone> {
  OvertimeRules.rows()
}

// ## Wage rates

pub fn rates_for_payroll(payroll: Payroll) -> sql.Writable<Rates, sql.Everyone> {
  Rates.whole().for_staff(payroll.staff)
}

// Returns none unless the user is in payroll, or is that employee.
pub fn rates_of(user: User, employee_id: Int) -> sql.Rows<Rates>? {
  if user.staff is some(staff) {
    return Rates.whole().for_staff(staff).read_only().where("employee_id = {employee_id}")
  }

  if employee_id == account_id(user) { Rates.readable(user.caller.owner()) } else { none }
}

// Everyone's, with no caller. package.stet says who may use it.
pub fn rates_for_pricing() -> sql.Rows<Rates> { Rates.whole().shared().read_only() }

// A supervisor may learn that there's a rate, without seeing it.
pub fn has_rate(edit tx: Tx, employee_id: Int, date: Date) -> Bool {
  tx.one<Int>("""
    select employee_id from {rates_for_pricing()}
    where employee_id = {employee_id} and effective_on <= {date} limit 1
    """)
    is not none
}

// ## Shifts

pub fn own_shifts(user: User) -> sql.Writable<Shifts, sql.Everyone> {
  Shifts.rows().restrict_to("employee_id = {account_id(user)}")
}

// Payroll sees every shift. Others see their own, and those of the departments that they supervise.
pub fn visible_shifts(user: User) -> sql.Rows<Shifts> {
  if user.staff is not none { return Shifts.rows().read_only() }
  Shifts.rows().where_any(["employee_id = {account_id(user)}", is_supervised_by(user)]).read_only()
}

// Being in payroll doesn't let anyone approve a shift.
pub fn shifts_to_decide(user: User) -> sql.Writable<Shifts, sql.Everyone> {
  Shifts.rows().where(is_supervised_by(user)).where("employee_id <> {account_id(user)}")
}

pub fn shifts_for_payroll(_: Payroll) -> sql.Writable<Shifts, sql.Everyone> { Shifts.rows() }

fn is_supervised_by(user: User) -> sql.Where<Shifts> {
  "department_id = any({user.supervised_ids})"
}

// ## Shifts for reports

// Its last test follows from the others, and lets an index skip the earlier shifts.
pub fn is_in_week(week: Week) -> sql.Where<Shifts> {
  """
    starts_at < {week.ends_at()} and ends_at > {week.starts_at()}
      and starts_at > {week.starts_at() - weeks.max_shift_length}
    """
}

// Returns the user's own shifts, and all the shifts of anyone who works for one of their
// departments in that week. That includes other departments' shifts, so these are for totals and
// not to show.
pub fn shifts_of_staff(user: User, week: Week) -> sql.Rows<Shifts> {
  if user.staff is not none { return Shifts.rows().read_only() }
  if user.supervised_ids.is_empty() { return own_shifts(user).read_only() }
  supervised = Shifts.rows().where(is_supervised_by(user)).where(is_in_week(week))
  Shifts.rows().read_only().where("""
    employee_id in (
      select {account_id(user)}::bigint union
      select theirs.employee_id from {supervised} theirs
      where theirs.status in ('pending', 'approved'))
    """)
}

// ## Closed weeks

pub fn closed_weeks() -> sql.Rows<ClosedWeeks> { ClosedWeeks.rows().read_only() }

pub fn closed_weeks_for_payroll(_: Payroll) -> sql.Writable<ClosedWeeks, sql.Everyone> {
  ClosedWeeks.rows()
}

pub fn recorded_pay_for_payroll(_: Payroll) -> sql.Writable<RecordedPay, sql.Everyone> {
  RecordedPay.rows()
}

pub fn recorded_costs_for_payroll(_: Payroll) -> sql.Writable<RecordedCosts, sql.Everyone> {
  RecordedCosts.rows()
}

pub fn overseen_costs(user: User) -> sql.Rows<RecordedCosts> {
  all = RecordedCosts.rows().read_only()
  if user.staff is not none { all } else { all.where("department_id = any({user.supervised_ids})") }
}

pub fn shift_changes_for_payroll(_: Payroll) -> sql.Writable<ShiftChanges, sql.Everyone> {
  ShiftChanges.rows()
}

pub fn rates_at_closing_for_payroll(_: Payroll) -> sql.Writable<RatesAtClosing, sql.Everyone> {
  RatesAtClosing.rows()
}

pub fn rules_at_closing() -> sql.Rows<RulesAtClosing> { RulesAtClosing.rows().read_only() }

pub fn rules_at_closing_for_payroll(_: Payroll) -> sql.Writable<RulesAtClosing, sql.Everyone> {
  RulesAtClosing.rows()
}

// ## Whose pay a report covers

// With no list of ids, it's everyone. Another module can only narrow it.
pub type Payees { ids: List<Int>? }

// A pay statement is for its employee and payroll alone.
pub fn payees_for_statements(user: User) -> Payees {
  Payees { ids: if user.staff is not none { none } else { some([account_id(user)]) } }
}

pub fn payees_for_payroll(_: Payroll) -> Payees { Payees { ids: none } }

// A department may have an adjustment for anyone who has had a shift approved for it, even one
// that's been voided. Their pay includes other departments', so it's for totals and not to show.
pub fn payees_for_costs(user: User, edit tx: Tx) -> Payees {
  if user.staff is not none { return Payees { ids: none } }

  // It asks `shift_worked` for each next employee, where `distinct` would read all of their shifts.
  ids = tx.all<Int>("""
    with recursive staff (department_id, employee_id) as (
      select id, 0::bigint from unnest({user.supervised_ids}::bigint[]) as supervised (id)
      union all
      select staff.department_id, next.employee_id from staff, lateral (
        select shift.employee_id from {Shifts.rows()}
        where shift.decided_by is not null and shift.status <> 'rejected'
          and shift.department_id = staff.department_id and shift.employee_id > staff.employee_id
        order by shift.employee_id limit 1) next)
    select distinct employee_id from staff where employee_id > 0
    """)
  Payees { ids }
}

pub fn Payees.among(self, employee_ids: [Int]) -> Payees {
  ids = @ids else return Payees { ids: copy employee_ids }
  wanted = Set.of(employee_ids)
  Payees { ids: ids.filter(id => wanted.has(id)) }
}

fn Payees.rows_in<T: sql.Named>(self, take all: sql.Rows<T>) -> sql.Rows<T> {
  if @ids is some(ids) { all.where("employee_id = any({ids})") } else { all }
}

pub fn Payees.recorded_pay(self) -> sql.Rows<RecordedPay> {
  @rows_in(RecordedPay.rows().read_only())
}

pub fn Payees.recorded_names(self) -> sql.Rows<RecordedNames> {
  @rows_in(RecordedNames.rows().read_only())
}

pub fn Payees.shifts(self) -> sql.Rows<Shifts> { @rows_in(Shifts.rows().read_only()) }

pub fn Payees.shift_changes(self) -> sql.Rows<ShiftChanges> {
  @rows_in(ShiftChanges.rows().read_only())
}

// package.stet says who may use these two.
pub fn Payees.rates(self) -> sql.Rows<Rates> { @rows_in(rates_for_pricing()) }

pub fn Payees.rates_at_closing(self) -> sql.Rows<RatesAtClosing> {
  @rows_in(RatesAtClosing.rows().read_only())
}
