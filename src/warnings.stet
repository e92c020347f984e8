// Decides when an employee is near a threshold, or past it.
import json { Json }
import time { Date }
import ./classify { Classified, Day }
import ./policy { Rules }
import ./timesheets
import ./weeks { Span, Week }

pub type Kind = daily | weekly

pub type Level =
  | approaching  // With the pending shifts, they're within the margin but not past the threshold.
  | expected     // Approving the pending shifts would take them past it.
  | reached      // The approved shifts are already past it.

// The minutes are those that count toward the threshold. The projection adds the pending shifts.
pub data Warning is Json {
  kind: Kind,
  date: Date? = none,
  level: Level,
  threshold_minutes: Int,
  approved_minutes: Int,
  projected_minutes: Int,
}

data Progress { approved: Int, projected: Int }

spec fn has_weekly_overtime(lines: [Classified]) -> Bool {
  lines.sum(line => line.weekly_overtime) > 0
}

spec fn warns_of_overtime(warnings: [Warning], kind: Kind, date: Date?) -> Bool {
  any each in warnings {
    each.kind == kind and each.date == date and each.level != :approaching
  }
}

// Takes all of one employee's approved and pending shifts.
pub fn for_week(week: Week, projected: [Span], rules: Rules, today: Date) -> List<Warning> {
  // If approving every pending shift would leave overtime in the week or on a day, it's warned of.
  claim if has_weekly_overtime(timesheets.classify_week(week, projected, rules.thresholds())) {
    warns_of_overtime(result, :weekly, none)
  }

  claim every day in 0..7 {
    if classify.excess(week.minutes_on(day, projected), rules.daily_threshold_minutes) > 0 {
      warns_of_overtime(result, :daily, week.date(day))
    }
  }

  approved = projected.filter(span => span.is_approved)
  so_far = timesheets.classify_week(week, approved, rules.thresholds())
  planned = timesheets.classify_week(week, projected, rules.thresholds())

  var found = List<Warning>()
  if rules.weekly_threshold_minutes is some(threshold) {
    progress = Progress { approved: toward_week(so_far), projected: toward_week(planned) }
    if warning(:weekly, progress, threshold, rules.weekly_warning_minutes) is some(weekly) {
      found.push(weekly)
    }
  }

  threshold = rules.daily_threshold_minutes else return found
  for day in 0..7 {
    invariant if has_weekly_overtime(planned) { warns_of_overtime(found, :weekly, none) }
    invariant every earlier in 0..day {
      if week.minutes_on(earlier, projected) > threshold {
        warns_of_overtime(found, :daily, week.date(earlier))
      }
    }

    progress = Progress { approved: toward_day(so_far, day), projected: toward_day(planned, day) }
    daily = warning(:daily, progress, threshold, rules.daily_warning_minutes) else continue

    // Otherwise every ordinary full day would go on being reported after it was over.
    if daily.level == :approaching and week.date(day) < today { continue }
    found.push(Warning { ..daily, date: week.date(day) })
  }

  found
}

fn toward_week(lines: [Classified]) -> Int {
  lines.sum(line => line.regular + line.weekly_overtime)
}

fn toward_day(lines: [Classified], day: Day) -> Int {
  claim result == classify.worked_on(lines.map(line => line.stint), day)

  lines.filter(line => line.stint.day == day).sum(line => line.stint.minutes)
}

fn warning(kind: Kind, progress: Progress, threshold: Int, margin: Int) -> Warning? {
  Warning {
    kind,
    level: try progress.level(threshold, margin),
    threshold_minutes: threshold,
    approved_minutes: progress.approved,
    projected_minutes: progress.projected,
  }
}

fn Progress.level(self, threshold: Int, margin: Int) -> Level? {
  if @approved > threshold { return :reached }
  if @projected > threshold { return :expected }
  if @projected > 0 and threshold - @projected <= margin { :approaching } else { none }
}
