// Work weeks in the employer's time zone, and how a shift falls on their days.
import json { Json }
import sql { Row }
import time { Date }
import tzdata
import zone { Zone }
import ./classify { Day, Stint }

// The dates and times that the service accepts. Every zone's offset is whole minutes in these
// years.
pub type WorkDate = Date where 2000 <= it.year <= 2999, "must be in the years 2000 to 2999"

pub type WorkTime = Moment
  where is_work_time(it), "must be a whole minute in the years 2000 to 2999"

fn is_work_time(moment: Moment) -> Bool {
  moment.micros() % 60_000_000 == 0 and 946_684_800 <= moment.seconds() < 32_503_680_000
}

// The table of shifts has this limit too, and the search for a week's shifts relies on it.
pub const max_shift_length = 168h

pub type Weekday = monday | tuesday | wednesday | thursday | friday | saturday | sunday
pub Weekday is Json
pub Weekday is Row

pub type Calendar { zone: Zone, first_weekday: Weekday }

// Returns none if no time zone has that name.
pub fn Calendar.of(time_zone: Str, first_weekday: Weekday) -> Calendar? {
  Calendar { zone: try tzdata.load(time_zone), first_weekday }
}

// A day begins at its first midnight, even if the clocks then go back and show the day before.
pub fn Calendar.date_at(self, moment: Moment) -> Date {
  shown = @zone.to_local(moment).date
  next = plus_days(shown, 1)
  if moment < @zone.start_of_day(next) { shown } else { next }
}

pub fn Calendar.week_of(self, date: Date) -> Week {
  first_day = plus_days(date, -(date.weekday() - 1 - Int(@first_weekday)).floor_mod(7))
  midnights = List.filled_by(8, day => minute_of(@zone.start_of_day(plus_days(first_day, day))))
  Week { first_day, midnights }
}

// Returns each whole week that has one of the dates from `first` through `last`.
pub fn Calendar.weeks_through(self, first: Date, last: Date) -> List<Week> {
  var found = List<Week>(), week = @week_of(first)
  while week.first_day <= last {
    next = @week_of(plus_days(week.first_day, 7))
    found.push(replace(edit week, next))
  }

  found
}

pub fn plus_days(date: Date, days: Int) -> Date {
  date.plus_days(days) else panic("work dates are far from the ends of the calendar")
}

// In minutes since 1970.
pub fn minute_of(moment: Moment) -> Int { moment.seconds().floor_div(60) }

// Day `d` runs from `midnights[d]` to `midnights[d + 1]`, which isn't 24 hours if the clocks
// change.
pub type Week { pub readonly first_day: Date, pub readonly midnights: List<Int> }
  where midnights.size == 8 and midnights.is_sorted()

pub fn Week.date(self, day: Day) -> Date {
  claim time.days_between(@first_day, result) == day

  plus_days(@first_day, day)
}

pub fn Week.starts_at(self) -> Moment { Moment.from_seconds(@midnights[0] * 60) }
pub fn Week.ends_at(self) -> Moment { Moment.from_seconds(@midnights[7] * 60) }

// A shift's time, in minutes since 1970. It includes `start` and not `end`.
pub data Span { shift_id: Int, department_id: Int, is_approved: Bool, start: Int, end: Int }

pub spec fn minutes_between(span: Span, from: Int, to: Int) -> Int {
  max(min(span.end, to) - max(span.start, from), 0)
}

pub spec fn Week.minutes_of(self, spans: [Span]) -> Int {
  spans.sum(span => minutes_between(span, @midnights[0], @midnights[7]))
}

pub spec fn Week.minutes_on(self, day: Day, spans: [Span]) -> Int {
  spans.sum(span => minutes_between(span, @midnights[day], @midnights[day + 1]))
}

// The stint is all that the shift has on the stint's day, and isn't empty.
pub spec fn Week.is_part_of(self, stint: Stint, span: Span) -> Bool {
  stint.shift_id == span.shift_id
    and stint.department_id == span.department_id
    and stint.start == max(span.start, @midnights[stint.day])
    and stint.start + stint.minutes == min(span.end, @midnights[stint.day + 1])
    and stint.minutes > 0
}

// Each stint ends before any later one starts.
pub spec fn follow_one_another(stints: [Stint]) -> Bool {
  every later in 0..stints.size {
    every earlier in 0..later {
      stints[earlier].start + stints[earlier].minutes <= stints[later].start
    }
  }
}

// Cuts a shift at each midnight, and leaves out any part of it that's in another week.
pub fn Week.stints_of(self, span: Span) -> List<Stint> {
  // No minute of the week is lost or counted twice.
  claim result.sum(stint => stint.minutes) == minutes_between(span, @midnights[0], @midnights[7])
  claim every day in 0..7 {
    classify.worked_on(result, day) == minutes_between(span, @midnights[day], @midnights[day + 1])
  }

  claim every stint in result { @is_part_of(stint, span) }
  claim follow_one_another(result)

  var stints = List<Stint>()
  for day in 0..7 {
    invariant stints.sum(stint => stint.minutes)
      == minutes_between(span, @midnights[0], @midnights[day])
    invariant every each in 0..7 {
      classify.worked_on(stints, each)
        == if each < day {
          minutes_between(span, @midnights[each], @midnights[each + 1])
        } else {
          0
        }
    }

    invariant every stint in stints { stint.start + stint.minutes <= @midnights[day] }
    invariant follow_one_another(stints)

    (start, end) = (max(span.start, @midnights[day]), min(span.end, @midnights[day + 1]))
    if start < end {
      Span { shift_id, department_id, .. } = span
      stints.push(Stint { shift_id, department_id, day, start, minutes: end - start })
    }
  }

  stints
}
