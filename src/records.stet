// What has been recorded of the closed weeks. None of it ever changes.
import json { AsText }
import sql { Row }
import time { Date }
import server/db { Tx }
import ./access { Payees, Payroll, RecordedPay, User }
import ./accounts { Names }
import ./ledger { Entry }
import ./pivot { Column, Cost }
import ./statements { OwnWeek, StatementLine }
import ./weeks { Week }

// The first days of the first and last closed weeks. Every week between them is closed too.
pub data Closed is Row { first: Date, last: Date }

// Returns none if no week is closed.
pub fn closed(edit tx: Tx) -> Closed? {
  tx.one<Closed>("""
    select earliest.week as first, latest.week as last
    from (select week from {access.closed_weeks()} order by week limit 1) earliest,
      (select week from {access.closed_weeks()} order by week desc limit 1) latest
    """)
}

pub fn Closed.has(self, week: Week) -> Bool { @first <= week.first_day <= @last }

// Whether that's the first open week.
pub fn Closed.is_followed_by(self, week: Week) -> Bool {
  time.days_between(@last, week.first_day) == 7
}

// Returns the first day of each closed week that has one of the dates from `first` through `last`.
// With no `last`, those have no end.
pub fn Closed.weeks_with(self, first: Date, last: Date?) -> List<Date> {
  var found = List<Date>()
  for n in max(@number_of(first), 0)..=min(@number_of(last else @last), @number_of(@last)) {
    found.push(weeks.plus_days(@first, n * 7))
  }

  found
}

// The first closed week is number 0.
fn Closed.number_of(self, date: Date) -> Int { time.days_between(@first, date).floor_div(7) }

// Where a week's pay and labor cost come from.
pub type Standing =
  | closed            // They're read from its record.
  | carrying(Closed)  // It's the first open week, so it has those weeks' adjustments too.
  | open              // They're worked out from its own shifts alone.

pub fn Standing.of(week: Week, any_closed: Closed?) -> Standing {
  closed = any_closed else return :open
  if closed.has(week) { return :closed }
  if closed.is_followed_by(week) { :carrying(closed) } else { :open }
}

// ## Pay

data PayRow is Row {
  week: Date,
  employee_id: Int,
  carried_in: Date,
  entry: AsText<Entry>,
  lines: AsText<List<StatementLine>>,
}

pub fn save_own_weeks(payroll: Payroll, edit tx: Tx, own_weeks: [OwnWeek]) {
  rows = own_weeks.map(own => PayRow {
    week: own.entry.week,
    employee_id: own.employee_id,
    carried_in: own.entry.week,
    entry: AsText(own.entry),
    lines: AsText(own.lines),
  })

  _ = tx.insert_all(access.recorded_pay_for_payroll(payroll), rows)
}

pub fn own_weeks(edit tx: Tx, week: Week, payees: Payees) -> List<OwnWeek> {
  rows = tx.all<PayRow>("""
    select * from {payees.recorded_pay()}
    where week = {week.first_day} and carried_in = {week.first_day} order by employee_id
    """)
  rows.map(row => OwnWeek {
    employee_id: row.employee_id,
    entry: row.entry.value,
    lines: row.lines.value,
  })
}

// Takes each employee's adjustment for one earlier week.
pub fn save_adjustments(
  payroll: Payroll,
  edit tx: Tx,
  carried_in: Week,
  adjustments: Map<Int, Entry>,
) {
  rows = adjustments.map((employee_id, entry) => PayRow {
    week: entry.week,
    employee_id,
    carried_in: carried_in.first_day,
    entry: AsText(entry),
    lines: AsText([]),
  })

  _ = tx.insert_all(access.recorded_pay_for_payroll(payroll), rows)
}

// Returns the adjustments that a closed week carries, for each employee and oldest first.
pub fn adjustments_in(edit tx: Tx, week: Week, payees: Payees) -> Map<Int, List<Entry>> {
  entries_by_employee(
    edit tx,
    payees.recorded_pay().where("carried_in = {week.first_day} and week <> carried_in"),
  )
}

// Returns all that's been recorded for a week's work, which is its own pay and its adjustments.
pub fn entries_for(edit tx: Tx, week: Week, payees: Payees) -> Map<Int, List<Entry>> {
  entries_by_employee(edit tx, payees.recorded_pay().where("week = {week.first_day}"))
}

data EntryRow is Row { employee_id: Int, entry: AsText<Entry> }

fn entries_by_employee(edit tx: Tx, rows: sql.Rows<RecordedPay>) -> Map<Int, List<Entry>> {
  var entries = Map<Int, List<Entry>>()
  for row in tx.all<EntryRow>("select employee_id, entry from {rows} order by employee_id, week") {
    entries.get_or_insert(row.employee_id, []).push(row.entry.value)
  }

  entries
}

data NameRow is Row { employee_id: Int, name: Text }

// Returns the names on a closed week's statements, which are those that people had at its closing.
pub fn names(edit tx: Tx, week: Week, payees: Payees) -> Names {
  rows = tx.all<NameRow>("select * from {payees.recorded_names()} where week = {week.first_day}")
  Names { by_id: Map.of(rows, row => (row.employee_id, copy row.name)) }
}

// ## Labor cost

data CostRow is Row { week: Date, department_id: Int, cost: AsText<Cost> }

pub fn save_costs(payroll: Payroll, edit tx: Tx, column: Column) {
  rows = column.costs.map((department_id, cost) => CostRow {
    week: column.week,
    department_id,
    cost: AsText(cost),
  })

  _ = tx.insert_all(access.recorded_costs_for_payroll(payroll), rows)
}

// It only has the departments that the user oversees.
pub fn costs(user: User, edit tx: Tx, week: Week) -> Column {
  rows =
    tx.all<CostRow>("select * from {access.overseen_costs(user)} where week = {week.first_day}")
  Column.of(week.first_day, Map.of(rows, row => (row.department_id, row.cost.value)))
}
