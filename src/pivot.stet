// Lays labor cost out in a table, with a row for each department and a column for each week.
import json { Json }
import time { Date }
import ./access { Department }
import ./pricing { Charge, Money, Pay }

pub data Cost is Json { minutes: Int = 0, base: Money = 0, premium: Money = 0, total: Money = 0 }

fn Cost.add_charge(edit self, charge: Charge) {
  @minutes += charge.minutes
  @base += charge.base
  @premium += charge.premium
  @total += charge.base + charge.premium
}

fn sum_of(costs: [Cost]) -> Cost {
  Cost {
    minutes: costs.sum(cost => cost.minutes),
    base: costs.sum(cost => cost.base),
    premium: costs.sum(cost => cost.premium),
    total: costs.sum(cost => cost.total),
  }
}

// One week's cost for each department that was charged in it.
pub type Column { week: Date, costs: Map<Int, Cost> = Map() }

pub fn Column.new(week: Date) -> Column { Column { week } }

spec fn Column.cents(self) -> Int { @costs.values().sum(cost => cost.total.units) }

// Adds an employee's pay for the week.
pub fn Column.add(edit self, pay: Pay) {
  // The departments' costs rise by exactly the employee's gross pay.
  claim @cents() == (old self).cents() + pay.gross.units

  for at, charge in pay.charges {
    invariant @cents()
      == (old self).cents()
        + pay.charges[..at].sum(each => each.base.units)
        + pay.charges[..at].sum(each => each.premium.units)

    @costs.get_or_insert(charge.department_id, Cost {}).add_charge(charge)
  }
}

// Each list of costs has one for each of `weeks`, in that order.
pub data Table is Json {
  weeks: List<Date>,
  departments: List<Row>,
  by_week: List<Cost>,
  overall: Cost,
}

pub data Row { department_id: Int, name: Text, by_week: List<Cost>, overall: Cost }

// The totals cover only the departments that are given.
pub fn lay_out(departments: [Department], columns: [Column]) -> Table {
  rows = departments.map(department => {
    department_id = department.id.value
    costs = columns.map(column => column.costs.get(department_id) else Cost {})
    Row { department_id, name: department.name, overall: sum_of(costs), by_week: costs }
  })

  by_week = List.filled_by(columns.size, i => sum_of(rows.map(row => row.by_week[i])))
  Table {
    weeks: columns.map(column => column.week),
    departments: rows,
    overall: sum_of(by_week),
    by_week,
  }
}
