// An employee's pay statement for a week.
import json { Json }
import time { Date }
import ./ledger { Entry }
import ./pricing { Charge, HourlyRate, Line, Money }
import ./timesheets { PaidWeek }
import ./weeks { Week }

pub data Statement {
  employee_id: Int,
  name: Text,
  regular_minutes: Int,
  daily_overtime_minutes: Int,
  weekly_overtime_minutes: Int,
  base: Money,
  premium: Money,
  gross: Money,
  charges: List<Charge>,
  lines: List<StatementLine>,
  adjustments: List<Entry>,
  total_due: Money,
}

pub data StatementLine is Json {
  shift_id: Int,
  department_id: Int,
  date: Date,
  hourly_rate: HourlyRate,
  regular_minutes: Int,
  daily_overtime_minutes: Int,
  weekly_overtime_minutes: Int,
}

spec fn StatementLine.minutes(self) -> Int {
  @regular_minutes + @daily_overtime_minutes + @weekly_overtime_minutes
}

spec fn StatementLine.shows(self, line: Line, week: Week) -> Bool {
  @shift_id == line.time.stint.shift_id
    and @department_id == line.time.stint.department_id
    and time.days_between(week.first_day, @date) == line.time.stint.day
    and @hourly_rate == line.rate
    and @regular_minutes == line.time.regular
    and @daily_overtime_minutes == line.time.daily_overtime
    and @weekly_overtime_minutes == line.time.weekly_overtime
}

spec fn cents_in(charges: [Charge]) -> Int {
  charges.sum(charge => charge.base.units + charge.premium.units)
}

// What a statement shows of the time that was worked in its own week.
pub data OwnWeek { employee_id: Int, entry: Entry, lines: List<StatementLine> }

pub fn OwnWeek.of(week: Week, paid: PaidWeek) -> OwnWeek {
  // It shows the employee's own pay, and each line that was priced.
  claim result.employee_id == paid.employee_id and result.entry == Entry.of(week.first_day, paid)
  claim result.lines.size == paid.lines.size
  claim every i, line in result.lines { line.shows(paid.lines[i], week) }

  // Its totals are those of its lines, and its base is what they come to, to the nearest cent.
  claim result.entry.regular_minutes == result.lines.sum(line => line.regular_minutes)
  claim result.entry.daily_overtime_minutes == result.lines.sum(line => line.daily_overtime_minutes)
  claim result.entry.weekly_overtime_minutes
    == result.lines.sum(line => line.weekly_overtime_minutes)
  claim -30
    < result.entry.base.units * 60
      - result.lines.sum(line => line.minutes() * line.hourly_rate.units)
    <= 30

  lines = paid.lines.map(line => StatementLine {
    shift_id: line.time.stint.shift_id,
    department_id: line.time.stint.department_id,
    date: week.date(line.time.stint.day),
    hourly_rate: line.rate,
    regular_minutes: line.time.regular,
    daily_overtime_minutes: line.time.daily_overtime,
    weekly_overtime_minutes: line.time.weekly_overtime,
  })

  OwnWeek { employee_id: paid.employee_id, entry: Entry.of(week.first_day, paid), lines }
}

// For someone who has adjustments, and no approved time in the week that carries them.
pub fn OwnWeek.empty(week: Week, employee_id: Int) -> OwnWeek {
  OwnWeek { employee_id, entry: Entry.empty(week.first_day), lines: [] }
}

pub fn Statement.of(own: OwnWeek, take adjustments: List<Entry>, name: Str) -> Statement {
  // It shows that week as it is, whatever the adjustments.
  claim result.employee_id == own.employee_id and result.lines == own.lines
  claim result.regular_minutes == own.entry.regular_minutes
  claim result.daily_overtime_minutes == own.entry.daily_overtime_minutes
  claim result.weekly_overtime_minutes == own.entry.weekly_overtime_minutes
  claim (result.base, result.premium, result.gross)
    == (own.entry.base, own.entry.premium, own.entry.gross)
  claim result.charges == own.entry.charges

  // The departments are charged for just those minutes, and for exactly the gross pay.
  claim result.charges.sum(charge => charge.minutes)
    == result.regular_minutes + result.daily_overtime_minutes + result.weekly_overtime_minutes
  claim result.charges.sum(charge => charge.base.units + charge.premium.units) == result.gross.units

  // What's due is that and the adjustments, and is exactly what the departments are charged.
  claim result.adjustments == old adjustments
  claim result.total_due.units
    == result.gross.units + result.adjustments.sum(entry => entry.gross.units)
  claim result.total_due.units
    == cents_in(result.charges) + result.adjustments.sum(entry => cents_in(entry.charges))

  Statement {
    employee_id: own.employee_id,
    name,
    regular_minutes: own.entry.regular_minutes,
    daily_overtime_minutes: own.entry.daily_overtime_minutes,
    weekly_overtime_minutes: own.entry.weekly_overtime_minutes,
    base: own.entry.base,
    premium: own.entry.premium,
    gross: own.entry.gross,
    charges: own.entry.charges,
    lines: own.lines,
    total_due: own.entry.gross + adjustments.sum(entry => entry.gross),
    adjustments,
  }
}
