// The figures in which an employee's week is paid, and in which a closed week is corrected.
import json { Json }
import time { Date }
import ./pricing { Charge, Money }
import ./timesheets { PaidWeek }

// What an employee is owed for a week, and what each department is charged for it. In an
// adjustment, each figure is a difference.
pub type Entry {
  pub readonly week: Date,
  pub readonly regular_minutes: Int,
  pub readonly daily_overtime_minutes: Int,
  pub readonly weekly_overtime_minutes: Int,
  pub readonly base: Money,
  pub readonly premium: Money,
  pub readonly gross: Money,
  pub readonly charges: List<Charge>,
}
  // The departments are charged for just these minutes, and for exactly the gross pay.
  claim @charges.sum(charge => charge.minutes)
    == @regular_minutes + @daily_overtime_minutes + @weekly_overtime_minutes
  claim @charges.sum(charge => charge.base.units) == @base.units
  claim @charges.sum(charge => charge.premium.units) == @premium.units
  claim @gross.units == @base.units + @premium.units

pub Entry is Json

pub fn Entry.of(week: Date, paid: PaidWeek) -> Entry {
  // It has the amounts that were priced, and the minutes of the lines.
  claim result.week == week and result.charges == paid.pay.charges
  claim (result.base, result.premium, result.gross)
    == (paid.pay.base, paid.pay.premium, paid.pay.gross)
  claim result.regular_minutes == paid.lines.sum(line => line.time.regular)
  claim result.daily_overtime_minutes == paid.lines.sum(line => line.time.daily_overtime)
  claim result.weekly_overtime_minutes == paid.lines.sum(line => line.time.weekly_overtime)

  Entry {
    week,
    regular_minutes: paid.lines.sum(line => line.time.regular),
    daily_overtime_minutes: paid.lines.sum(line => line.time.daily_overtime),
    weekly_overtime_minutes: paid.lines.sum(line => line.time.weekly_overtime),
    base: paid.pay.base,
    premium: paid.pay.premium,
    gross: paid.pay.gross,
    charges: paid.pay.charges,
  }
}

pub fn Entry.empty(week: Date) -> Entry {
  claim result.week == week and result.is_empty()

  Entry {
    week,
    regular_minutes: 0,
    daily_overtime_minutes: 0,
    weekly_overtime_minutes: 0,
    base: 0,
    premium: 0,
    gross: 0,
    charges: [],
  }
}

// ## The rules, for claims

type Total = regular | daily_overtime | weekly_overtime | base | premium | gross
type Part = minutes | overtime_minutes | base | premium

// Money is in cents.
spec fn Entry.total(self, total: Total) -> Int {
  match total {
    :regular => @regular_minutes
    :daily_overtime => @daily_overtime_minutes
    :weekly_overtime => @weekly_overtime_minutes
    :base => @base.units
    :premium => @premium.units
    :gross => @gross.units
  }
}

spec fn part_of(charge: Charge, part: Part) -> Int {
  match part {
    :minutes => charge.minutes
    :overtime_minutes => charge.overtime_minutes
    :base => charge.base.units
    :premium => charge.premium.units
  }
}

spec fn charged_to(charges: [Charge], department_id: Int, part: Part) -> Int {
  charges.sum(charge => if charge.department_id == department_id {
    part_of(charge, part)
  } else {
    0
  })
}

// They're in the order of their departments, and none is all zeros.
spec fn are_tidy(charges: [Charge]) -> Bool {
  (every i in 1..charges.size { charges[i - 1].department_id < charges[i].department_id })
    and every charge in charges {
      any part: Part { part_of(charge, part) != 0 }
    }
}

// ## Adjustments

// Takes the week as it's worked out now, and every entry that has been recorded for it. Returns
// what's still owed, which may be negative.
pub fn adjustment(now: Entry, recorded: [Entry]) -> Entry {
  // Nothing is paid twice or lost, for the employee or for any department.
  claim every total: Total {
    recorded.sum(entry => entry.total(total)) + result.total(total) == now.total(total)
  }

  claim every id: Int {
    every part: Part {
      recorded.sum(entry => charged_to(entry.charges, id, part))
          + charged_to(result.charges, id, part)
        == charged_to(now.charges, id, part)
    }
  }

  claim result.week == now.week and are_tidy(result.charges)

  var charges = copy now.charges
  for entry in recorded { charges.append(entry.charges.map(charge => negated(charge))) }

  Entry {
    week: now.week,
    regular_minutes: now.regular_minutes - recorded.sum(entry => entry.regular_minutes),
    daily_overtime_minutes: now.daily_overtime_minutes
      - recorded.sum(entry => entry.daily_overtime_minutes),
    weekly_overtime_minutes: now.weekly_overtime_minutes
      - recorded.sum(entry => entry.weekly_overtime_minutes),
    base: now.base - recorded.sum(entry => entry.base),
    premium: now.premium - recorded.sum(entry => entry.premium),
    gross: now.gross - recorded.sum(entry => entry.gross),
    charges: net_by_department(charges),
  }
}

// An adjustment that's empty is left out.
pub fn Entry.is_empty(self) -> Bool {
  claim result == (@charges.is_empty() and every total: Total { @total(total) == 0 })

  // With no charges, there's no money either.
  @charges.is_empty()
    and (@regular_minutes, @daily_overtime_minutes, @weekly_overtime_minutes) == (0, 0, 0)
}

fn negated(charge: Charge) -> Charge {
  Charge {
    department_id: charge.department_id,
    minutes: -charge.minutes,
    overtime_minutes: -charge.overtime_minutes,
    base: -charge.base,
    premium: -charge.premium,
  }
}

fn no_charge(department_id: Int) -> Charge {
  Charge { department_id, minutes: 0, overtime_minutes: 0, base: 0, premium: 0 }
}

// Adds up each department's charges, and leaves out any that come to nothing.
fn net_by_department(charges: [Charge]) -> List<Charge> {
  var sums = Map<Int, Charge>()
  for charge in charges {
    edit sum = sums.get_or_insert(charge.department_id, no_charge(charge.department_id))
    sum.minutes += charge.minutes
    sum.overtime_minutes += charge.overtime_minutes
    sum.base += charge.base
    sum.premium += charge.premium
  }

  sums.values()
    .filter(sum => sum != no_charge(sum.department_id))
    .sorted_by(sum => sum.department_id)
}
