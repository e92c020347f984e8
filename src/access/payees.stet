// Whose pay a report or a closing covers, and those people's rows.
part of access

// With no list of ids, it's everyone. Another module can only narrow it.
pub type Payees { ids: List<Int>? }

// A pay statement is for its employee and payroll alone.
pub fn payees_for_statements(user: User) -> Payees {
  Payees { ids: if user.is_payroll() { none } else { some([account_id(user)]) } }
}

pub fn payees_for_payroll(_: Payroll) -> Payees { Payees { ids: none } }

// A department may have an adjustment for anyone who has had a shift approved for it, even one
// that's been voided. Their pay includes other departments', so it's for totals and not to show.
pub fn payees_for_costs(user: User, edit tx: Tx) -> Payees {
  if user.is_payroll() { return Payees { ids: none } }

  // It asks `shift_worked` for each next employee, where `distinct` would read all of their shifts.
  ids = tx.all<Int>("""
    with recursive staff (department_id, employee_id) as (
      select id, 0::bigint from unnest({user.supervised_ids}::bigint[]) as supervised (id)
      union all
      select staff.department_id, next.employee_id from staff, lateral (
        select shift.employee_id from {Shifts.rows()}
        where shift.decided_by is not null and shift.status <> 'rejected'
          and shift.department_id = staff.department_id and shift.employee_id > staff.employee_id
        order by shift.employee_id limit 1) next)
    select distinct employee_id from staff where employee_id > 0
    """)
  Payees { ids }
}

pub fn Payees.among(self, employee_ids: [Int]) -> Payees {
  ids = @ids else return Payees { ids: copy employee_ids }
  wanted = Set.of(employee_ids)
  Payees { ids: ids.filter(id => wanted.has(id)) }
}

fn Payees.rows_in<T: sql.Named>(self, take all: sql.Rows<T>) -> sql.Rows<T> {
  ids = @ids else return all

  // Given a list of one, Postgres would plan the statement again for each request.
  if ids is [id] { all.where("employee_id = {id}") } else { all.where("employee_id = any({ids})") }
}

pub fn Payees.recorded_pay(self) -> sql.Rows<RecordedPay> {
  @rows_in(RecordedPay.rows().read_only())
}

pub fn Payees.recorded_names(self) -> sql.Rows<RecordedNames> {
  @rows_in(RecordedNames.rows().read_only())
}

pub fn Payees.shifts(self) -> sql.Rows<Shifts> { @rows_in(Shifts.rows().read_only()) }

pub fn Payees.shift_changes(self) -> sql.Rows<ShiftChanges> {
  @rows_in(ShiftChanges.rows().read_only())
}

// package.stet says who may use these two.
pub fn Payees.rates(self) -> sql.Rows<Rates> { @rows_in(all_rates()) }

pub fn Payees.rates_at_closing(self) -> sql.Rows<RatesAtClosing> {
  @rows_in(RatesAtClosing.rows().read_only())
}
