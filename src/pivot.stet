// Lays labor cost out in a table, with a row for each department and a column for each week.
import json { Json }
import time { Date }
import ./access { Department }
import ./ledger { Entry }
import ./pricing { Charge, Money, Pay }

// The first three figures are for the week's own work. `total` has the adjustment's money too.
pub data Cost is Json {
  minutes: Int = 0,
  base: Money = 0,
  premium: Money = 0,
  total: Money = 0,
  adjustment: Adjustment = Adjustment {},
}

pub data Adjustment { minutes: Int = 0, base: Money = 0, premium: Money = 0 }

// ## The rules, for claims

type Figure = minutes | base | premium | total | adjusted_minutes | adjusted_base | adjusted_premium

// Money is in cents.
spec fn Cost.figure(self, figure: Figure) -> Int {
  match figure {
    :minutes => @minutes
    :base => @base.units
    :premium => @premium.units
    :total => @total.units
    :adjusted_minutes => @adjustment.minutes
    :adjusted_base => @adjustment.base.units
    :adjusted_premium => @adjustment.premium.units
  }
}

spec fn figure_of(charge: Charge, figure: Figure) -> Int {
  match figure {
    :minutes => charge.minutes
    :base => charge.base.units
    :premium => charge.premium.units
    :total => charge.base.units + charge.premium.units
    :adjusted_minutes | :adjusted_base | :adjusted_premium => 0
  }
}

spec fn adjusted_figure_of(charge: Charge, figure: Figure) -> Int {
  match figure {
    :minutes | :base | :premium => 0
    :total => charge.base.units + charge.premium.units
    :adjusted_minutes => charge.minutes
    :adjusted_base => charge.base.units
    :adjusted_premium => charge.premium.units
  }
}

spec fn charged_to(charges: [Charge], department_id: Int, figure: Figure) -> Int {
  charges.sum(charge => if charge.department_id == department_id {
    figure_of(charge, figure)
  } else {
    0
  })
}

spec fn adjusted_for(charges: [Charge], department_id: Int, figure: Figure) -> Int {
  charges.sum(charge => if charge.department_id == department_id {
    adjusted_figure_of(charge, figure)
  } else {
    0
  })
}

spec fn Column.cell(self, department_id: Int, figure: Figure) -> Int {
  if @costs.get(department_id) is some(cost) { cost.figure(figure) } else { 0 }
}

spec fn Column.cents(self) -> Int { @costs.values().sum(cost => cost.total.units) }

spec fn Column.is_covered_by(self, departments: [Department]) -> Bool {
  every id, _ in @costs {
    departments.count(department => department.id.value == id) == 1
  }
}

spec fn Cost.is_sum_of(self, costs: [Cost]) -> Bool {
  every figure: Figure { @figure(figure) == costs.sum(cost => cost.figure(figure)) }
}

// ## Adding up

fn Cost.add_charge(edit self, charge: Charge) {
  @minutes += charge.minutes
  @base += charge.base
  @premium += charge.premium
  @total += charge.base + charge.premium
}

fn Cost.adjust(edit self, charge: Charge) {
  @adjustment.minutes += charge.minutes
  @adjustment.base += charge.base
  @adjustment.premium += charge.premium
  @total += charge.base + charge.premium
}

fn sum_of(costs: [Cost]) -> Cost {
  claim result.is_sum_of(costs)

  Cost {
    minutes: costs.sum(cost => cost.minutes),
    base: costs.sum(cost => cost.base),
    premium: costs.sum(cost => cost.premium),
    total: costs.sum(cost => cost.total),
    adjustment: Adjustment {
      minutes: costs.sum(cost => cost.adjustment.minutes),
      base: costs.sum(cost => cost.adjustment.base),
      premium: costs.sum(cost => cost.adjustment.premium),
    },
  }
}

// One week's cost for each department that was charged in it.
pub type Column { pub readonly week: Date, pub readonly costs: Map<Int, Cost> = Map() }

pub fn Column.new(week: Date) -> Column {
  claim result.week == week and result.costs.is_empty()

  Column { week }
}

// For costs that were added up when the week was closed.
pub fn Column.of(week: Date, take costs: Map<Int, Cost>) -> Column { Column { week, costs } }

// Adds an employee's pay for the week.
pub fn Column.add(edit self, pay: Pay) {
  // The departments' costs rise by exactly the employee's gross pay.
  claim @cents() == (old self).cents() + pay.gross.units

  // Each department's cost rises by its own charge, and by nothing else.
  claim every id: Int {
    every figure: Figure {
      @cell(id, figure) == (old self).cell(id, figure) + charged_to(pay.charges, id, figure)
    }
  }

  claim @week == old @week

  for at, charge in pay.charges {
    invariant every id: Int {
      every figure: Figure {
        @cell(id, figure) == (old self).cell(id, figure) + charged_to(pay.charges[..at], id, figure)
      }
    }

    invariant @cents()
      == (old self).cents()
        + pay.charges[..at].sum(each => each.base.units)
        + pay.charges[..at].sum(each => each.premium.units)

    @costs.get_or_insert(charge.department_id, Cost {}).add_charge(charge)
  }
}

// Adds an employee's adjustment for an earlier week.
pub fn Column.adjust(edit self, entry: Entry) {
  // The departments' costs change by exactly what the employee is owed.
  claim @cents() == (old self).cents() + entry.gross.units

  // Each department's adjustment and total change by its own charge, and nothing else changes.
  claim every id: Int {
    every figure: Figure {
      @cell(id, figure) == (old self).cell(id, figure) + adjusted_for(entry.charges, id, figure)
    }
  }

  claim @week == old @week

  for at, charge in entry.charges {
    invariant every id: Int {
      every figure: Figure {
        @cell(id, figure)
          == (old self).cell(id, figure) + adjusted_for(entry.charges[..at], id, figure)
      }
    }

    invariant @cents()
      == (old self).cents()
        + entry.charges[..at].sum(each => each.base.units)
        + entry.charges[..at].sum(each => each.premium.units)

    @costs.get_or_insert(charge.department_id, Cost {}).adjust(charge)
  }
}

// Each list of costs has one for each of `weeks`, in that order.
pub data Table is Json {
  weeks: List<Date>,
  departments: List<Row>,
  by_week: List<Cost>,
  overall: Cost,
}

pub data Row { department_id: Int, name: Text, by_week: List<Cost>, overall: Cost }

// The totals cover only the departments that are given.
pub fn lay_out(departments: [Department], columns: [Column]) -> Table {
  // There's a row for each department, and a column for each week.
  claim result.weeks == columns.map(column => column.week)
  claim result.departments.size == departments.size and result.by_week.size == columns.size
  claim every i, row in result.departments {
    row.department_id == departments[i].id.value
      and row.name == departments[i].name
      and row.by_week.size == columns.size
  }

  // A cell is what its department was charged in its week.
  claim every row in result.departments {
    every i, cost in row.by_week {
      every figure: Figure {
        cost.figure(figure) == columns[i].cell(row.department_id, figure)
      }
    }
  }

  // Each total is the sum of its row or its column, and the last is the same both ways.
  claim every row in result.departments { row.overall.is_sum_of(row.by_week) }
  claim every i, cost in result.by_week {
    cost.is_sum_of(result.departments.map(row => row.by_week[i]))
  }

  claim result.overall.is_sum_of(result.by_week)
  claim result.overall.is_sum_of(result.departments.map(row => row.overall))

  // If no department is missing or repeated, a week's total is all the gross pay that was added.
  claim every i, column in columns {
    if column.is_covered_by(departments) { result.by_week[i].total.units == column.cents() }
  } by {
    if column.is_covered_by(departments) { no_cost_is_lost(departments, column) }
  }

  rows = departments.map(department => {
    department_id = department.id.value
    costs = columns.map(column => column.costs.get(department_id) else Cost {})
    Row { department_id, name: department.name, overall: sum_of(costs), by_week: costs }
  })

  by_week = List.filled_by(columns.size, i => sum_of(rows.map(row => row.by_week[i])))
  prove every figure: Figure {
    by_week.sum(cost => cost.figure(figure)) == rows.sum(row => row.overall.figure(figure))
  } by {
    adds_up_both_ways(rows, by_week, figure)
  }

  Table {
    weeks: columns.map(column => column.week),
    departments: rows,
    overall: sum_of(by_week),
    by_week,
  }
}

// ## Lemmas

proof fn adds_up_both_ways(rows: [Row], by_week: [Cost], figure: Figure) {
  require every row in rows {
    row.by_week.size == by_week.size and row.overall.is_sum_of(row.by_week)
  }

  require every i, cost in by_week { cost.is_sum_of(rows.map(row => row.by_week[i])) }

  claim by_week.sum(cost => cost.figure(figure)) == rows.sum(row => row.overall.figure(figure))

  sum_by_rows_or_columns(
    rows,
    range_list(0, by_week.size),
    (row, i) => figure_at(row.by_week, i, figure),
    row => row.overall.figure(figure),
    i => figure_at(by_week, i, figure),
  )
}

spec fn figure_at(costs: [Cost], i: Int, figure: Figure) -> Int {
  if costs.get(i) is some(cost) { cost.figure(figure) } else { 0 }
}

proof fn no_cost_is_lost(departments: [Department], column: Column) {
  require column.is_covered_by(departments)

  claim departments.sum(department => column.cell(department.id.value, :total)) == column.cents()

  sum_by_rows_or_columns(
    departments,
    column.costs.entry_list(),
    (department, entry) => if department.id.value == entry.key {
      entry.value.total.units
    } else {
      0
    },
    department => column.cell(department.id.value, :total),
    entry => entry.value.total.units,
  )
}
