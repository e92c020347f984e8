type DayNumber = Int where 0 <= it < 12

fn date(day: Int) -> Date {
  weeks.plus_days(Date.parse("2026-02-01") else panic("that's a date"), day)
}

fn in_force(entries: Map<DayNumber, Bool>, day: Int) -> Bool? {
  entries.get(try entries.keys().filter(start => start <= day).max())
}

test "a day is in a period just if what's in force on it has changed" (
  before: Map<DayNumber, Bool>,
  after: Map<DayNumber, Bool>,
) {
  days = Set.of(before.keys() + after.keys()).keys().sorted()
  periods = periods_that_differ(days.map(day => Versions {
    effective_on: date(day),
    before: before.get(day).map(entry => "{entry}"),
    after: after.get(day).map(entry => "{entry}"),
  }))

  for day in -1..14 {
    is_covered = periods.any(period => period.first <= date(day) <= (period.last else date(99)))
    expect is_covered == (in_force(before, day) != in_force(after, day))
  }
}
