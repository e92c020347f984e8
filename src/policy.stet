// What payroll sets for everyone: the calendar, and the overtime rules.
import error
import json { Json }
import sql { Row }
import time { Date }
import server/db { Page, Tx }
import server/verbs { Verbs }
import ./access { Payroll, Shifts, User }
import ./classify { Thresholds }
import ./pricing { Multiplier, Multipliers }
import ./queries { Only, Paging }
import ./weeks { Calendar, Week, Weekday, WorkDate }

pub fn add_routes(edit router: access.Router) {
  router.query("GET /calendar", show_calendar)
  router.change("PUT /calendar", set_calendar)
  router.read("GET /overtime-rules", list_rules)
  router.change("PUT /overtime-rules/:effective_on", set_rules)
  router.change("DELETE /overtime-rules/:effective_on", remove_rules)
}

// ## The calendar
// It has no default, since a wrong time zone would quietly move minutes to other days.

pub data CalendarChoice is Json, Row { time_zone: Text, week_starts_on: Weekday }

fn saved_choice(edit tx: Tx) -> CalendarChoice? {
  tx.one<CalendarChoice>("select * from {access.calendar()}")
}

fn show_calendar(_: User, edit tx: Tx) -> CalendarChoice { error.found(saved_choice(edit tx)) }

fn set_calendar(payroll: Payroll, edit tx: Tx, choice: CalendarChoice) {
  _ = error.check_field(
    "time_zone",
    Calendar.of(choice.time_zone, choice.week_starts_on),
    "must be an IANA name, such as America/Chicago",
  )
  if saved_choice(edit tx) == choice { return }

  // Another calendar would move approved minutes to other days and weeks, and so change their pay.
  all = access.shifts_for_payroll(payroll)
  if tx.one<Int>("select id from {all} where status = 'approved' limit 1") is not none {
    fail error.conflict(
      "the calendar can't change once a shift is approved",
      code: "calendar_in_use",
    )
  }

  if tx.one<Date>("select week from {access.closed_weeks()} limit 1") is not none {
    fail error.conflict("the calendar can't change once a week is closed", code: "calendar_in_use")
  }

  // If a closing is under way, this waits for it and begins again (see `closing.lock_calendar`).
  tx.execute("""
    insert into {access.calendar_for_payroll(payroll)} (time_zone, week_starts_on)
    values ({choice.time_zone}, {choice.week_starts_on})
    on conflict (is_only_row) do update
    set time_zone = excluded.time_zone, week_starts_on = excluded.week_starts_on
    """)
}

pub fn calendar(edit tx: Tx) -> Calendar { calendar_of(saved_choice(edit tx)) }

pub fn calendar_of(saved: CalendarChoice?) -> Calendar {
  choice = saved else fail error.conflict("payroll hasn't set the calendar", code: "no_calendar")
  Calendar.of(choice.time_zone, choice.week_starts_on) else panic("a saved time zone was checked")
}

// Returns the day of the earliest approved minute in `shifts`, or none if none is approved.
pub fn first_approved_day(edit tx: Tx, shifts: sql.Rows<Shifts>) -> Date? {
  start = try tx.one<Moment>(
    "select starts_at from {shifts} where status = 'approved' order by starts_at limit 1"
  )
  calendar(edit tx).date_at(start)
}

// ## Overtime rules

type DailyThreshold = Int where 1 <= it <= 24 * 60
type WeeklyThreshold = Int where 1 <= it <= 7 * 24 * 60
type DailyMargin = Int where 0 <= it <= 24 * 60
type WeeklyMargin = Int where 0 <= it <= 7 * 24 * 60

pub data Rules {
  effective_on: Date,
  daily_threshold_minutes: DailyThreshold?,
  weekly_threshold_minutes: WeeklyThreshold?,
  daily_multiplier: Multiplier,
  weekly_multiplier: Multiplier,
  daily_warning_minutes: DailyMargin,
  weekly_warning_minutes: WeeklyMargin,
}

Rules is Json { writes_null = true }
Rules is Row

pub fn Rules.thresholds(self) -> Thresholds {
  Thresholds { daily: @daily_threshold_minutes, weekly: @weekly_threshold_minutes }
}

pub fn Rules.multipliers(self) -> Multipliers {
  Multipliers { daily: @daily_multiplier, weekly: @weekly_multiplier }
}

// A threshold can be null but can't be left out, so that overtime isn't turned off by an oversight.
// The rest can be left out, but can't be null.
data NewRules {
  daily_threshold_minutes: DailyThreshold??,
  weekly_threshold_minutes: WeeklyThreshold??,
  daily_multiplier: Multiplier?,
  weekly_multiplier: Multiplier?,
  daily_warning_minutes: DailyMargin?,
  weekly_warning_minutes: WeeklyMargin?,
}

NewRules is Json { null_is_none = false }

fn list_rules(_: User, _: Only<Paging>, paging: Paging) -> Page<Rules> {
  db.page<Rules>(access.overtime_rules(), "effective_on", paging.page())
}

fn set_rules(payroll: Payroll, edit tx: Tx, effective_on: WorkDate, new: NewRules) {
  daily = error.check_field("daily_threshold_minutes", new.daily_threshold_minutes, "is needed")
  weekly = error.check_field("weekly_threshold_minutes", new.weekly_threshold_minutes, "is needed")

  // What's left out is copied from this entry, which may be the one that's replaced.
  latest = latest_rules(edit tx, effective_on)
  table = access.overtime_rules_for_payroll(payroll)
  tx.execute("delete from {table} where effective_on = {effective_on}")
  tx.insert(table, Rules {
    effective_on,
    daily_threshold_minutes: daily,
    weekly_threshold_minutes: weekly,
    daily_multiplier: new.daily_multiplier else latest?.daily_multiplier else 1.5,
    weekly_multiplier: new.weekly_multiplier else latest?.weekly_multiplier else 1.5,
    daily_warning_minutes: new.daily_warning_minutes else latest?.daily_warning_minutes else 60,
    weekly_warning_minutes: new.weekly_warning_minutes else latest?.weekly_warning_minutes else 240,
  })
}

// If the first week with an approved minute still has rules, so does every later one. If it
// doesn't, failing undoes the removal.
fn remove_rules(payroll: Payroll, edit tx: Tx, effective_on: WorkDate) {
  table = access.overtime_rules_for_payroll(payroll)
  tx.must_change("delete from {table} where effective_on = {effective_on}")

  all = access.shifts_for_payroll(payroll).read_only()
  first_day = first_approved_day(edit tx, all) else return
  first_week = calendar(edit tx).week_of(first_day)
  if latest_rules(edit tx, first_week.first_day) is none {
    fail error.conflict("an approved shift would have no overtime rules", code: "rules_in_use")
  }
}

// Returns the entry with the latest date on or before that one.
fn latest_rules(edit tx: Tx, date: Date) -> Rules? {
  tx.one<Rules>("""
    select * from {access.overtime_rules()} where effective_on <= {date}
    order by effective_on desc limit 1
    """)
}

// The rules that are in force on a week's first day hold for all of it.
pub fn rules_for(edit tx: Tx, week: Week) -> Rules {
  latest_rules(edit tx, week.first_day) else fail error.conflict(
    "payroll has no overtime rules in force on the first day of that week",
    code: "no_overtime_rules",
  )
}
