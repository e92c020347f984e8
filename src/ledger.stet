// The figures in which an employee's week is paid, and in which a closed week is corrected.
import json { Json }
import time { Date }
import ./pricing { Charge, Money }
import ./timesheets { PaidWeek }

// What an employee is owed for a week, and what each department is charged for it. In an
// adjustment, each figure is a difference.
pub type Entry {
  pub readonly week: Date,
  pub readonly regular_minutes: Int,
  pub readonly daily_overtime_minutes: Int,
  pub readonly weekly_overtime_minutes: Int,
  pub readonly base: Money,
  pub readonly premium: Money,
  pub readonly gross: Money,
  pub readonly charges: List<Charge>,
}
  // The departments are charged for just these minutes, and for exactly the gross pay.
  claim @charges.sum(charge => charge.minutes)
    == @regular_minutes + @daily_overtime_minutes + @weekly_overtime_minutes
  claim @charges.sum(charge => charge.base.units) == @base.units
  claim @charges.sum(charge => charge.premium.units) == @premium.units
  claim @gross.units == @base.units + @premium.units

pub Entry is Json

pub fn Entry.of(week: Date, paid: PaidWeek) -> Entry {
  // It has the amounts that were priced, and the minutes of the lines.
  claim result.week == week and result.charges == paid.pay.charges
  claim (result.base, result.premium, result.gross)
    == (paid.pay.base, paid.pay.premium, paid.pay.gross)
  claim result.regular_minutes == paid.lines.sum(line => line.time.regular)
  claim result.daily_overtime_minutes == paid.lines.sum(line => line.time.daily_overtime)
  claim result.weekly_overtime_minutes == paid.lines.sum(line => line.time.weekly_overtime)

  Entry {
    week,
    regular_minutes: paid.lines.sum(line => line.time.regular),
    daily_overtime_minutes: paid.lines.sum(line => line.time.daily_overtime),
    weekly_overtime_minutes: paid.lines.sum(line => line.time.weekly_overtime),
    base: paid.pay.base,
    premium: paid.pay.premium,
    gross: paid.pay.gross,
    charges: paid.pay.charges,
  }
}

pub fn Entry.empty(week: Date) -> Entry {
  claim result.week == week and result.is_empty()

  Entry {
    week,
    regular_minutes: 0,
    daily_overtime_minutes: 0,
    weekly_overtime_minutes: 0,
    base: 0,
    premium: 0,
    gross: 0,
    charges: [],
  }
}

// ## The rules, for claims

type Part = minutes | overtime_minutes | base | premium

// Money is in cents.
spec fn part_of(charge: Charge, part: Part) -> Int {
  match part {
    :minutes => charge.minutes
    :overtime_minutes => charge.overtime_minutes
    :base => charge.base.units
    :premium => charge.premium.units
  }
}

spec fn charged_to(charges: [Charge], department_id: Int, part: Part) -> Int {
  charges.sum(charge => if charge.department_id == department_id {
    part_of(charge, part)
  } else {
    0
  })
}

spec fn charged_in_all(charges: [Charge], part: Part) -> Int {
  charges.sum(charge => part_of(charge, part))
}

// They're in the order of their departments, and none is all zeros.
spec fn are_tidy(charges: [Charge]) -> Bool {
  (every i in 1..charges.size { charges[i - 1].department_id < charges[i].department_id })
    and every charge in charges {
      any part: Part { part_of(charge, part) != 0 }
    }
}

// ## Adjustments

// Takes the week as it's worked out now, and every entry that has been recorded for it. Returns
// what's still owed, which may be negative.
pub fn adjustment(now: Entry, recorded: [Entry]) -> Entry {
  // Nothing is paid twice or lost, for the employee or for any department.
  claim recorded.sum(entry => entry.regular_minutes) + result.regular_minutes == now.regular_minutes
  claim recorded.sum(entry => entry.daily_overtime_minutes) + result.daily_overtime_minutes
    == now.daily_overtime_minutes
  claim recorded.sum(entry => entry.weekly_overtime_minutes) + result.weekly_overtime_minutes
    == now.weekly_overtime_minutes
  claim recorded.sum(entry => entry.base.units) + result.base.units == now.base.units
  claim recorded.sum(entry => entry.premium.units) + result.premium.units == now.premium.units
  claim recorded.sum(entry => entry.gross.units) + result.gross.units == now.gross.units
  claim every id: Int {
    every part: Part {
      recorded.sum(entry => charged_to(entry.charges, id, part))
          + charged_to(result.charges, id, part)
        == charged_to(now.charges, id, part)
    }
  }

  claim result.week == now.week and are_tidy(result.charges)

  var charges = copy now.charges
  for at, entry in recorded {
    invariant every part: Part {
      charged_in_all(charges, part)
        == charged_in_all(now.charges, part)
          - recorded[..at].sum(each => charged_in_all(each.charges, part))
    }

    invariant every id: Int {
      every part: Part {
        charged_to(charges, id, part)
          == charged_to(now.charges, id, part)
            - recorded[..at].sum(each => charged_to(each.charges, id, part))
      }
    }

    charges.append(entry.charges.map(charge => negated(charge)))
  }

  net = net_by_department(charges)
  prove net.sum(charge => charge.minutes) == charged_in_all(net, :minutes)
  prove net.sum(charge => charge.base.units) == charged_in_all(net, :base)
  prove net.sum(charge => charge.premium.units) == charged_in_all(net, :premium)
  prove recorded.sum(each => charged_in_all(each.charges, :minutes)) == recorded.sum(
    each => each.regular_minutes + each.daily_overtime_minutes + each.weekly_overtime_minutes
  )
  prove recorded.sum(each => charged_in_all(each.charges, :base))
    == recorded.sum(each => each.base.units)
  prove recorded.sum(each => charged_in_all(each.charges, :premium))
    == recorded.sum(each => each.premium.units)

  Entry {
    week: now.week,
    regular_minutes: now.regular_minutes - recorded.sum(entry => entry.regular_minutes),
    daily_overtime_minutes: now.daily_overtime_minutes
      - recorded.sum(entry => entry.daily_overtime_minutes),
    weekly_overtime_minutes: now.weekly_overtime_minutes
      - recorded.sum(entry => entry.weekly_overtime_minutes),
    base: now.base - recorded.sum(entry => entry.base),
    premium: now.premium - recorded.sum(entry => entry.premium),
    gross: now.gross - recorded.sum(entry => entry.gross),
    charges: net,
  }
}

// An adjustment that's empty is left out.
pub fn Entry.is_empty(self) -> Bool {
  // No minute or cent is lost by that.
  claim if result {
    @regular_minutes == 0 and @daily_overtime_minutes == 0 and @weekly_overtime_minutes == 0
  }

  claim if result {
    @base == 0 and @premium == 0 and @gross == 0 and @charges.is_empty()
  }

  @charges.is_empty()
    and (@regular_minutes, @daily_overtime_minutes, @weekly_overtime_minutes) == (0, 0, 0)
}

fn negated(charge: Charge) -> Charge {
  Charge {
    department_id: charge.department_id,
    minutes: -charge.minutes,
    overtime_minutes: -charge.overtime_minutes,
    base: -charge.base,
    premium: -charge.premium,
  }
}

fn no_charge(department_id: Int) -> Charge {
  Charge { department_id, minutes: 0, overtime_minutes: 0, base: 0, premium: 0 }
}

// Adds up each department's charges, and leaves out any that come to nothing.
fn net_by_department(charges: [Charge]) -> List<Charge> {
  claim every part: Part {
    charged_in_all(result, part) == charged_in_all(charges, part)
  }

  claim every id: Int {
    every part: Part {
      charged_to(result, id, part) == charged_to(charges, id, part)
    }
  }

  claim are_tidy(result)

  var sums = Map<Int, Charge>()
  for at, charge in charges {
    invariant every id, sum in sums { sum.department_id == id }
    invariant every part: Part {
      charged_in_all(sums.values(), part) == charged_in_all(charges[..at], part)
    }

    invariant every id: Int {
      every part: Part {
        charged_to(sums.values(), id, part) == charged_to(charges[..at], id, part)
      }
    }

    edit sum = sums.get_or_insert(charge.department_id, no_charge(charge.department_id))
    sum.minutes += charge.minutes
    sum.overtime_minutes += charge.overtime_minutes
    sum.base += charge.base
    sum.premium += charge.premium
  }

  sums.values()
    .filter(sum => sum != no_charge(sum.department_id))
    .sorted_by(sum => sum.department_id)
}
