// Sorts the minutes of one employee's week into pay classes.

// A day of the work week, counted from its first.
pub type Day = Int where 0 <= it < 7

// The part of a shift that falls on one day. Its start is in minutes since 1970.
pub data Stint { shift_id: Int, department_id: Int, day: Day, start: Int, minutes: Size }

// The minutes after which overtime begins. None means that there's no overtime of that kind.
pub data Thresholds { daily: Size?, weekly: Size? }

pub data Classified { stint: Stint, regular: Size, daily_overtime: Size, weekly_overtime: Size }

pub spec fn excess(minutes: Int, threshold: Size?) -> Int {
  if threshold is some(limit) { max(minutes - limit, 0) } else { 0 }
}

pub spec fn worked_on(stints: [Stint], day: Int) -> Int {
  stints.sum(stint => if stint.day == day { stint.minutes } else { 0 })
}

pub spec fn daily_overtime_on(lines: [Classified], day: Int) -> Int {
  lines.sum(line => if line.stint.day == day { line.daily_overtime } else { 0 })
}

// Once a day has had daily overtime, the rest of it is all daily overtime.
pub spec fn daily_overtime_is_last(lines: [Classified]) -> Bool {
  every later in 0..lines.size {
    every earlier in 0..later {
      if lines[earlier].daily_overtime > 0 and lines[earlier].stint.day == lines[later].stint.day {
        lines[later].daily_overtime == lines[later].stint.minutes
      }
    }
  }
}

// Once a week has had weekly overtime, none of the rest is regular time.
pub spec fn weekly_overtime_is_last(lines: [Classified]) -> Bool {
  every later in 0..lines.size {
    every earlier in 0..later {
      if lines[earlier].weekly_overtime > 0 { lines[later].regular == 0 }
    }
  }
}

// Returns how many of the next `minutes` fit under the threshold, if `used` already count toward
// it.
fn room_for(minutes: Size, used: Int, threshold: Size?) -> Size {
  limit = threshold else return minutes
  min(minutes, max(limit - used, 0))
}

// Takes the stints in the order in which they were worked, since a day's or a week's last minutes
// are its overtime.
pub fn classify(stints: [Stint], thresholds: Thresholds) -> List<Classified> {
  // Each minute lands in exactly one class.
  claim result.size == stints.size
  claim every i, line in result {
    line.stint == stints[i]
      and line.regular + line.daily_overtime + line.weekly_overtime == stints[i].minutes
  }

  // Daily overtime is what each day has over the daily threshold.
  claim every day in 0..7 {
    daily_overtime_on(result, day) == excess(worked_on(stints, day), thresholds.daily)
  }

  // Weekly overtime is what the week has over the weekly threshold, without its daily overtime.
  claim result.sum(line => line.weekly_overtime) == excess(
    stints.sum(stint => stint.minutes) - result.sum(line => line.daily_overtime),
    thresholds.weekly,
  )

  // Nobody works past the weekly threshold at the regular rate, and nobody is paid weekly overtime
  // until they've had all of it at that rate.
  claim if thresholds.weekly is some(limit) { result.sum(line => line.regular) <= limit }
  claim if result.sum(line => line.weekly_overtime) > 0 {
    thresholds.weekly is some(limit) and result.sum(line => line.regular) == limit
  }

  // Overtime is a day's or a week's last minutes.
  claim daily_overtime_is_last(result)
  claim weekly_overtime_is_last(result)

  var lines = List<Classified>(), toward_day: [Int; 7] = [0; 7], toward_week = 0
  for at, stint in stints {
    invariant lines.size == at

    invariant every day in 0..7 {
      toward_day[day] == worked_on(stints[..at], day)
        and daily_overtime_on(lines, day) == excess(toward_day[day], thresholds.daily)
    }

    // Daily overtime never counts toward the week.
    invariant toward_week
      == stints[..at].sum(each => each.minutes) - lines.sum(line => line.daily_overtime)
    invariant lines.sum(line => line.regular)
      == toward_week - excess(toward_week, thresholds.weekly)
    invariant daily_overtime_is_last(lines) and weekly_overtime_is_last(lines)
    invariant every line in lines {
      (if line.daily_overtime > 0 { excess(toward_day[line.stint.day], thresholds.daily) > 0 })
        and (if line.weekly_overtime > 0 { excess(toward_week, thresholds.weekly) > 0 })
    }

    within_day = room_for(stint.minutes, toward_day[stint.day], thresholds.daily)
    regular = room_for(within_day, toward_week, thresholds.weekly)
    toward_day[stint.day] += stint.minutes
    toward_week += within_day
    lines.push(Classified {
      stint,
      regular,
      daily_overtime: stint.minutes - within_day,
      weekly_overtime: within_day - regular,
    })
  }

  lines
}
