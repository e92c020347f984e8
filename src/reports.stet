// The reports. Each comes from one snapshot of the database. A closed week's pay and labor cost are
// read from its record, and everything else is worked out when it's asked for.
import error
import json { Json }
import time { Date }
import server/db { Tx }
import server/http
import server/verbs { Verbs }
import ./access { Department, Payees, User }
import ./accounts
import ./adjustments { Owed }
import ./labor_cost
import ./ledger { Entry }
import ./overtime { Overtime }
import ./pivot { Column }
import ./policy
import ./queries { Only }
import ./records { Standing }
import ./statements { OwnWeek, Statement }
import ./timesheets
import ./warnings { Warning }
import ./weeks { Week, WorkDate }

// A report can cover every employee, so it gets more time than other requests.
pub const time_limits = http.Options { cpu: 5s, time_limit: 2m }

pub fn add_routes(edit router: access.Router) {
  router.with(time_limits, group => {
    // Backdated rules can give every statement an adjustment for each of many weeks.
    group.with(http.Options { memory: 2 << 30 }, large => {
      large.query("GET /reports/pay", pay_report)
    })

    group.query("GET /reports/labor-cost", labor_cost_report)
    group.query("GET /reports/overtime", overtime_report)
    group.query("GET /reports/warnings", warnings_report)
  })
}

// Takes any date in the week, or none for the current week.
fn chosen_week(edit tx: Tx, date: WorkDate?) -> Week {
  calendar = policy.calendar(edit tx)
  calendar.week_of(date else calendar.date_at(Clock.now()))
}

// ## Pay statements

data PayQuery is http.Query { week: WorkDate?, employee_id: Int? }
data PayReport is Json { week: Date, closed: Bool, statements: List<Statement> }

fn pay_report(user: User, edit tx: Tx, _: Only<PayQuery>, query: PayQuery) -> PayReport {
  week = chosen_week(edit tx, query.week)
  var payees = access.payees_for_statements(user)
  if query.employee_id is some(id) { payees = payees.among([id]) }

  standing = Standing.of(week, records.closed(edit tx))
  statements = match standing {
    :closed => recorded_statements(edit tx, week, payees)
    :carrying(closed) => {
      owed = Owed.find(edit tx, policy.calendar(edit tx), closed, payees)
      open_statements(user, edit tx, week, payees, owed)
    }
    :open => open_statements(user, edit tx, week, payees, Owed.nothing())
  }

  PayReport { week: week.first_day, closed: standing is :closed, statements }
}

fn recorded_statements(edit tx: Tx, week: Week, payees: Payees) -> List<Statement> {
  own_weeks = records.own_weeks(edit tx, week, payees)
  carried = records.adjustments_in(edit tx, week, payees)
  statements_of(week, own_weeks, carried, records.names(edit tx, week, payees))
}

fn open_statements(
  user: User,
  edit tx: Tx,
  week: Week,
  payees: Payees,
  owed: Owed,
) -> List<Statement> {
  carried = owed.by_employee(edit tx)
  own_weeks =
    timesheets.paid_weeks(edit tx, week, payees.shifts()).map(paid => OwnWeek.of(week, paid))
  names = accounts.names_of(user, edit tx, own_weeks.map(own => own.employee_id) + carried.keys())
  statements_of(week, own_weeks, carried, names)
}

// Everyone with approved time or an adjustment gets one, in the order of their ids.
fn statements_of(
  week: Week,
  take own_weeks: List<OwnWeek>,
  take carried: Map<Int, List<Entry>>,
  names: accounts.Names,
) -> List<Statement> {
  worked = Set.of(own_weeks.map(own => own.employee_id))
  for id, _ in carried {
    if not worked.has(id) { own_weeks.push(OwnWeek.empty(week, id)) }
  }

  own_weeks.sort_by(own => own.employee_id)
  var found = List<Statement>()
  for own in own_weeks {
    found.push(
      Statement.of(own, carried.swap_remove(own.employee_id) else [], names.of(own.employee_id))
    )
  }

  found
}

// ## Labor cost by department and week

const max_days = 366

data CostQuery is http.Query { from: WorkDate, to: WorkDate }

fn labor_cost_report(user: User, edit tx: Tx, _: Only<CostQuery>, query: CostQuery) -> pivot.Table {
  error.check(query.from <= query.to, "`from` can't be after `to`")
  error.check(time.days_between(query.from, query.to) < max_days, "a report covers up to 366 days")

  calendar = policy.calendar(edit tx)
  any_closed = records.closed(edit tx)

  // Only one week's shifts are in memory at a time.
  var columns = List<Column>()
  for week in calendar.weeks_through(query.from, query.to) {
    columns.push(match Standing.of(week, any_closed) {
      :closed => records.costs(user, edit tx, week)
      :carrying(closed) => {
        payees = access.payees_for_costs(user, edit tx)
        owed = Owed.find(edit tx, calendar, closed, payees)
        open_column(user, edit tx, week, owed)
      }
      :open => open_column(user, edit tx, week, Owed.nothing())
    })
  }

  pivot.lay_out(overseen_departments(user, edit tx), columns)
}

fn open_column(user: User, edit tx: Tx, week: Week, owed: Owed) -> Column {
  paid = timesheets.paid_weeks(edit tx, week, access.shifts_of_staff(user, week))
  labor_cost.column(edit tx, week, paid, owed, keep: (_, _) => {})
}

fn overseen_departments(user: User, edit tx: Tx) -> List<Department> {
  tx.all<Department>("select * from {access.overseen_departments(user)} order by id")
}

// ## Who caused the overtime

data WeekQuery is http.Query { week: WorkDate? }
data OvertimeReport is Json { week: Date, employees: List<Overtime> }

// Lists those with overtime whose pay is partly charged to a department that the user oversees.
fn overtime_report(
  user: User,
  edit tx: Tx,
  _: Only<WeekQuery>,
  query: WeekQuery,
) -> OvertimeReport {
  week = chosen_week(edit tx, query.week)
  overseen = Set.of(overseen_departments(user, edit tx).map(department => department.id.value))
  var paid = timesheets.paid_weeks(edit tx, week, access.shifts_of_staff(user, week))
  paid.retain(each => each.pay.charges.any(charge => charge.overtime_minutes > 0))
  paid.retain(each => each.pay.charges.any(charge => overseen.has(charge.department_id)))

  names = accounts.names_of(user, edit tx, paid.map(each => each.employee_id))
  OvertimeReport {
    week: week.first_day,
    employees: paid.map(each => Overtime.of(each, names.of(each.employee_id))),
  }
}

// ## Warnings
// This is the only report that reads pending shifts, and it has no money in it.

data WarningsReport is Json { week: Date, employees: List<Warned> }
data Warned { employee_id: Int, name: Text, warnings: List<Warning> }

fn warnings_report(
  user: User,
  edit tx: Tx,
  _: Only<WeekQuery>,
  query: WeekQuery,
) -> WarningsReport {
  calendar = policy.calendar(edit tx)
  today = calendar.date_at(Clock.now())
  week = calendar.week_of(query.week else today)
  rules = policy.rules_for(edit tx, week)

  shifts = access.shifts_of_staff(user, week)
  projected =
    timesheets.spans_by_employee(edit tx, week, shifts.where("status in ('approved', 'pending')"))
  names = accounts.names_of(user, edit tx, projected.keys())

  var employees = List<Warned>()
  for employee_id, spans in projected {
    found = warnings.for_week(week, spans, rules, today)
    if not found.is_empty() {
      employees.push(Warned { employee_id, name: names.of(employee_id), warnings: found })
    }
  }

  WarningsReport { week: week.first_day, employees }
}
