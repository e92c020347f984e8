// The figures in which an employee's week is paid.
import json { Json }
import time { Date }
import ./pricing { Charge, Money }
import ./timesheets { PaidWeek }

// What an employee is owed for a week, and what each department is charged for it.
pub type Entry {
  pub readonly week: Date,
  pub readonly regular_minutes: Int,
  pub readonly daily_overtime_minutes: Int,
  pub readonly weekly_overtime_minutes: Int,
  pub readonly base: Money,
  pub readonly premium: Money,
  pub readonly gross: Money,
  pub readonly charges: List<Charge>,
}
  // The departments are charged for just these minutes, and for exactly the gross pay.
  claim @charges.sum(charge => charge.minutes)
    == @regular_minutes + @daily_overtime_minutes + @weekly_overtime_minutes
  claim @charges.sum(charge => charge.base.units) == @base.units
  claim @charges.sum(charge => charge.premium.units) == @premium.units
  claim @gross.units == @base.units + @premium.units

pub Entry is Json

pub fn Entry.of(week: Date, paid: PaidWeek) -> Entry {
  // It has the amounts that were priced, and the minutes of the lines.
  claim result.week == week and result.charges == paid.pay.charges
  claim (result.base, result.premium, result.gross)
    == (paid.pay.base, paid.pay.premium, paid.pay.gross)
  claim result.regular_minutes == paid.lines.sum(line => line.time.regular)
  claim result.daily_overtime_minutes == paid.lines.sum(line => line.time.daily_overtime)
  claim result.weekly_overtime_minutes == paid.lines.sum(line => line.time.weekly_overtime)

  Entry {
    week,
    regular_minutes: paid.lines.sum(line => line.time.regular),
    daily_overtime_minutes: paid.lines.sum(line => line.time.daily_overtime),
    weekly_overtime_minutes: paid.lines.sum(line => line.time.weekly_overtime),
    base: paid.pay.base,
    premium: paid.pay.premium,
    gross: paid.pay.gross,
    charges: paid.pay.charges,
  }
}
