// Reads a week's shifts, and works out each employee's pay for it. Every report of money starts
// from `paid_weeks`.
import sql { Row }
import server/db { Tx }
import ./access { Shifts, User }
import ./classify { Classified, Stint, Thresholds }
import ./policy { Rules }
import ./pricing { Line, Multipliers, Pay }
import ./rates { Rate }
import ./weeks { Span, Week }

// An employee's spans in a week, in the order in which they're worked.
type Spans = List<Span>

pub type PaidWeek {
  pub readonly employee_id: Int,
  pub readonly lines: List<Line>,
  pub readonly pay: Pay,
}
  // The pay is for these lines.
  claim every line in @lines {
    line.time.regular + line.time.daily_overtime + line.time.weekly_overtime
      == line.time.stint.minutes
  }
  claim @pay.charges.sum(charge => charge.minutes) == pricing.minutes_in(@lines)
  claim @pay.charges.sum(charge => charge.overtime_minutes) == pricing.overtime_in(@lines)
  claim -30 < @pay.base.units * 60 - pricing.exact_base(@lines) <= 30

// Prices those of `shifts` that are approved. They have to include all of an employee's shifts in
// the week or none, since one department's hours change what the others pay.
pub fn paid_weeks(edit tx: Tx, week: Week, shifts: sql.Rows<Shifts>) -> List<PaidWeek> {
  // This filter saves reading the others, which `price_week` would leave out.
  approved = spans_by_employee(edit tx, week, shifts.where("status = 'approved'"))
  if approved.is_empty() { return [] }

  rules = policy.rules_for(edit tx, week)
  wages = rates.in_week(edit tx, week, approved.keys())
  approved.filter_map((employee_id, spans) => {
    price_week(employee_id, week, spans, wages.get(employee_id) else [], rules)
  })
}

spec fn approved_of(spans: [Span]) -> [Span] { spans.filter(span => span.is_approved) }

// Takes one employee's shifts, whatever their status, and that employee's rates. main.stet claims
// that nothing else sets a price.
fn price_week(
  employee_id: Int,
  week: Week,
  spans: [Span],
  own_rates: [Rate],
  rules: Rules,
) -> PaidWeek? {
  // There's pay if and only if some minute is approved, and just those minutes are charged.
  claim (result is none) == (week.minutes_of(approved_of(spans)) == 0)
  claim if result is some(paid) {
    paid.pay.charges.sum(charge => charge.minutes) == week.minutes_of(approved_of(spans))
  }

  // Whatever is paid for is part of an approved shift.
  claim if result is some(paid) {
    every line in paid.lines {
      any span in spans { span.is_approved and week.is_part_of(line.time.stint, span) }
    }
  }

  // The other shifts don't push an approved one into overtime, and it's these lines that are paid.
  claim if result is some(paid) {
    paid.employee_id == employee_id
      and paid.lines.map(line => line.time) == classify_week(week, approved_of(spans), Thresholds {
        daily: rules.daily_threshold_minutes,
        weekly: rules.weekly_threshold_minutes,
      })
      and paid.pay == pricing.price(paid.lines, Multipliers {
        daily: rules.daily_multiplier,
        weekly: rules.weekly_multiplier,
      })
  }

  // Each minute has the rate that's in force on its own day.
  claim if result is some(paid) {
    every line in paid.lines {
      rates.is_in_force(line.rate, own_rates, week.date(line.time.stint.day))
    }
  }

  approved = spans.filter(span => span.is_approved)
  lines = classify_week(week, approved, rules.thresholds()).map(time => Line {
    time,
    rate: rates.in_force(own_rates, week.date(time.stint.day))
      else panic("a shift is approved only if it has a rate"),
  })

  if lines.is_empty() { return none }
  PaidWeek { employee_id, pay: pricing.price(lines, rules.multipliers()), lines }
}

fn is_in_order(spans: [Span]) -> Bool {
  spans.all(span => span.start <= span.end)
    and every i in 1..spans.size { spans[i - 1].end <= spans[i].start }
}

pub fn classify_week(week: Week, spans: [Span], thresholds: Thresholds) -> List<Classified> {
  // In any other order, the overtime would fall on the wrong minutes.
  require is_in_order(spans)

  // Each line is one day of one shift, and each of its minutes is in exactly one class.
  claim every line in result {
    any span in spans { week.is_part_of(line.stint, span) }
  }

  claim every line in result {
    line.regular + line.daily_overtime + line.weekly_overtime == line.stint.minutes
  }

  // The three classes add up to the minutes that the shifts have in this week.
  claim result.sum(line => line.regular + line.daily_overtime + line.weekly_overtime)
    == week.minutes_of(spans)
  claim every day in 0..7 {
    classify.worked_on(result.map(line => line.stint), day) == week.minutes_on(day, spans)
  }

  // Daily overtime is what the shifts have over the daily threshold between two midnights.
  claim every day in 0..7 {
    classify.daily_overtime_on(result, day)
      == classify.excess(week.minutes_on(day, spans), thresholds.daily)
  }

  // Weekly overtime is what they have over the weekly threshold, without the daily overtime.
  claim result.sum(line => line.weekly_overtime) == classify.excess(
    week.minutes_of(spans) - result.sum(line => line.daily_overtime),
    thresholds.weekly,
  )

  // The lines are in the order of the clock, and the overtime is a day's or a week's last minutes.
  claim weeks.follow_one_another(result.map(line => line.stint))
  claim classify.daily_overtime_is_last(result)
  claim classify.weekly_overtime_is_last(result)

  var stints = List<Stint>()
  for at, span in spans {
    invariant stints.sum(stint => stint.minutes) == week.minutes_of(spans[..at])
    invariant every day in 0..7 {
      classify.worked_on(stints, day) == week.minutes_on(day, spans[..at])
    }

    invariant every stint in stints {
      any each in spans { week.is_part_of(stint, each) }
    }

    invariant every stint in stints { at > 0 and stint.start + stint.minutes <= spans[at - 1].end }
    invariant weeks.follow_one_another(stints)

    stints.append(week.stints_of(span))
  }

  classify.classify(stints, thresholds)
}

data Worked is Row {
  id: Int,
  employee_id: Int,
  department_id: Int,
  is_approved: Bool,
  starts_at: Moment,
  ends_at: Moment,
}

// The employees are in the order of their ids.
pub fn spans_by_employee(edit tx: Tx, week: Week, shifts: sql.Rows<Shifts>) -> Map<Int, Spans> {
  found = tx.all<Worked>("""
    select id, employee_id, department_id, status = 'approved' as is_approved, starts_at, ends_at
    from {shifts.where(access.is_in_week(week))} order by employee_id, starts_at
    """)

  var spans = Map<Int, Spans>()
  for shift in found {
    spans.get_or_insert(shift.employee_id, []).push(Span {
      shift_id: shift.id,
      department_id: shift.department_id,
      is_approved: shift.is_approved,
      start: weeks.minute_of(shift.starts_at),
      end: weeks.minute_of(shift.ends_at),
    })
  }

  spans
}
